// What a student is sent doesn't depend on the correct number, or on a thread that they haven't
// entered. Each function makes one call in two states that look alike to the student
// (secrets.stet), and compares the replies, or the refusals. Nothing runs this code.
//
// test/every_export_is_covered.py fails until a new export is called here.
part of state

type Outcome<T, E> = replied(T) | refused(E)

fn outcome<T, E>(call: fn() -> T fails E) -> Outcome<T, E> {
  :replied(call() catch refusal { return :refused(refusal) })
}

spec fn are_alike(db: State, other: State, user_id: Text, rank: Int) -> Bool {
  rank < Role.assistant.rank() and db.looks_like(other, user_id)
}

// ## Queries

pub fn the_course_tells_nothing(db: State, other: State, user: User) -> ProofOnly<Bool>
    fails nothing {
  proved require are_alike(db, other, user.id, user.role) and db.is_valid() and other.is_valid()
  claim result

  listed = problems.listed_problems(db, Viewer(user)) catch _ { return proof_only(false) }
  others = problems.listed_problems(other, Viewer(user)) catch _ { return proof_only(false) }
  prove every i, one in listed { identical(one, others[i]) } by {
    same_own_threads(db, other, Viewer(user), one.id, one.own_threads, others[i].own_threads)
  }

  prove identical(listed, others)
  first = outcome(() => problems.list(user, db))
  second = outcome(() => problems.list(user, other))
  proof_only(identical(first, second))
}

pub fn a_problem_tells_nothing(db: State, other: State, user: User, id: Text) -> ProofOnly<Bool>
    fails nothing {
  proved require are_alike(db, other, user.id, user.role) and db.is_valid() and other.is_valid()
  claim result

  first = outcome(() => problems.show(user, db, id))
  second = outcome(() => problems.show(user, other, id))
  proof if first is :replied(a) and second is :replied(b) {
    same_own_threads(db, other, Viewer(user), id, a.own_threads, b.own_threads)
  }

  proof_only(identical(first, second))
}

// Two fields are meant to tell of other threads: the pointers, and how many classmates have since
// got it right. The claim on `threads.show` says exactly what those hold.
pub fn a_thread_tells_nothing(
  db: State,
  other: State,
  user: User,
  id: Text,
  number: Text,
) -> ProofOnly<Bool> fails nothing {
  proved require are_alike(db, other, user.id, user.role)
  claim result

  opened = outcome(() => db.open_address(Viewer(user), id, number))
  opened_other = outcome(() => other.open_address(Viewer(user), id, number))
  prove identical(opened, opened_other)
  first = outcome(() => threads.show(user, db, id, number))
  second = outcome(() => threads.show(user, other, id, number))
  :replied(pass) = opened else return proof_only(identical(first, second))
  (:replied(a), :replied(b)) = (first, second) else return proof_only(false)
  proof same_inside(db, other, pass)
  proof same_summary(db, other, Viewer(user), pass.thread, a.summary, b.summary)
  proof_only(
    identical(a, threads.ShownThread { ..b, pointers: a.pointers, solved_count: a.solved_count })
  )
}

pub fn replies_tell_nothing(
  db: State,
  other: State,
  user: User,
  id: Text,
  number: Text,
) -> ProofOnly<Bool> fails nothing {
  proved require are_alike(db, other, user.id, user.role)
  claim result

  prove every thread: ThreadId {
    if db.is_in(user.id, thread) { identical(db.said_in(thread), other.said_in(thread)) }
  } by {
    same_walks(db, other, user.id, thread)
  }

  first = outcome(() => replies.list(user, db, id, number))
  second = outcome(() => replies.list(user, other, id, number))
  proof_only(identical(first, second))
}

// ## Mutations

// Each mutation that lets a student as far as their own thread, apart from those of replies.
pub type Write =
  | enter(typed: NumberText, working: Working, unit: Unit?)
  | edit_working(change: Edit<Working>)
  | mark_read(position: Int, revision: Text?)
  | mark_verdict_seen(is_correct: Bool)
  | remove_working(seen: Seen<threads.SharedWorking>)

pub fn a_write_tells_nothing(
  edit db: State,
  edit other: State,
  edit tx: Tx,
  id: Text,
  number: Text,
  write: Write,
) -> ProofOnly<Bool> fails nothing {
  proved require are_alike(db, other, tx.user_id, tx.role)
  claim result

  proof same_pass(db, other, Viewer.making(tx), id, number)
  match write {
    :enter(typed, working, unit) => {
      first = outcome(() => results.enter(edit db, edit tx, id, typed, working, unit))
      second = outcome(() => results.enter(edit other, edit tx, id, typed, working, unit))
      proof_only(identical(first, second))
    }
    :edit_working(change) => {
      first = outcome(() => threads.edit_working(edit db, edit tx, id, number, change))
      second = outcome(() => threads.edit_working(edit other, edit tx, id, number, change))
      proof_only(identical(first, second))
    }
    :remove_working(seen) => {
      first = outcome(() => threads.remove_working(edit db, edit tx, id, number, seen))
      second = outcome(() => threads.remove_working(edit other, edit tx, id, number, seen))
      proof_only(identical(first, second))
    }
    :mark_read(position, revision) => {
      first = outcome(() => news.mark_read(edit db, edit tx, id, number, position, revision))
      second = outcome(() => news.mark_read(edit other, edit tx, id, number, position, revision))
      proof_only(identical(first, second))
    }
    :mark_verdict_seen(is_correct) => {
      first = outcome(() => news.mark_verdict_seen(edit db, edit tx, id, number, is_correct))
      second = outcome(() => news.mark_verdict_seen(edit other, edit tx, id, number, is_correct))
      proof_only(identical(first, second))
    }
  }
}

// The same, for the mutations of replies. They're apart from Write only to keep each proof short,
// since these alone need steps about a thread's room and a student's count of replies.
pub type ReplyWrite =
  | add_reply(text: Prose)
  | update_reply(position: Int, change: Edit<Prose>)
  | delete_reply(seen: Seen<replies.Words>)

pub fn writing_a_reply_tells_nothing(
  edit db: State,
  edit other: State,
  edit tx: Tx,
  id: Text,
  number: Text,
  write: ReplyWrite,
) -> ProofOnly<Bool> fails nothing {
  proved require are_alike(db, other, tx.user_id, tx.role)
  claim result

  proof same_pass(db, other, Viewer.making(tx), id, number)
  opened = outcome(() => db.open_address(Viewer.making(tx), id, number))
  opened_other = outcome(() => other.open_address(Viewer.making(tx), id, number))
  prove identical(opened, opened_other)
  prove if opened is :replied(pass) {
    db.room_taken_in(pass.thread) == other.room_taken_in(pass.thread)
      and db.replies_written(tx.user_id, id) == other.replies_written(tx.user_id, id)
  }

  match write {
    :add_reply(text) => {
      first = outcome(() => replies.add(edit db, edit tx, id, number, text))
      second = outcome(() => replies.add(edit other, edit tx, id, number, text))
      proof_only(identical(first, second))
    }
    :update_reply(position, change) => {
      first = outcome(() => replies.update(edit db, edit tx, id, number, position, change))
      second = outcome(() => replies.update(edit other, edit tx, id, number, position, change))
      proof_only(identical(first, second))
    }
    :delete_reply(seen) => {
      first = outcome(() => replies.delete(edit db, edit tx, id, number, seen))
      second = outcome(() => replies.delete(edit other, edit tx, id, number, seen))
      proof_only(identical(first, second))
    }
  }
}

// A student who can't enter a result gets the same refusal for any two numbers that aren't their
// own. So it says nothing of whether a guess is right, or of who else got it.
pub fn guesses_are_not_free(
  edit db: State,
  edit other: State,
  edit tx: Tx,
  id: Text,
  guess: NumberText,
  other_guess: NumberText,
  working: Working,
  unit: Unit?,
) -> ProofOnly<Bool> fails nothing {
  proved require are_alike(db, other, tx.user_id, tx.role)
  claim result

  problem = db.problems.get(id) else return proof_only(true)
  used = db.entries.count_by(it => it.student_and_problem, (tx.user_id, id))
  if used < problem.tries and not problem.is_closed { return proof_only(true) }
  thread = ThreadId { problem_id: id, number: value_of(guess).rounded(problem.digits) }
  other_thread = ThreadId { problem_id: id, number: value_of(other_guess).rounded(problem.digits) }
  if db.entries.has((thread, tx.user_id)) or db.entries.has((other_thread, tx.user_id)) {
    return proof_only(true)
  }

  first = outcome(() => results.enter(edit db, edit tx, id, guess, working, unit))
  second = outcome(() => results.enter(edit other, edit tx, id, other_guess, working, unit))
  proof_only(first is :refused(_) and identical(first, second))
}

// ## What's only for staff

// The calls about problems and crowds. PinCall has the rest.
pub type StaffCall =
  | worklist
  | crowds_of_problem
  | assignments
  | editing
  | add_problem(manage.Details)
  | update_problem(Edit<manage.Details>)
  | set_closed(Bool)
  | delete_problem(Seen<manage.EditableProblem>)

fn call_as_staff(user: User, edit db: State, edit tx: Tx, id: Text, call: StaffCall) {
  match call {
    :worklist => _ = crowds.worklist(user, db)
    :crowds_of_problem => _ = crowds.of_problem(user, db, id)
    :assignments => _ = manage.assignments(user, db)
    :editing => _ = manage.editing(user, db, id)
    :add_problem(details) => _ = manage.add(edit db, edit tx, details)
    :update_problem(change) => _ = manage.update(edit db, edit tx, id, change)
    :set_closed(is_closed) => manage.set_closed(edit db, edit tx, id, is_closed)
    :delete_problem(seen) => manage.delete(edit db, edit tx, seen)
  }
}

pub fn staff_calls_are_refused_alike(
  user: User,
  edit db: State,
  edit other: State,
  edit tx: Tx,
  id: Text,
  call: StaffCall,
) -> ProofOnly<Bool> fails nothing {
  proved require are_alike(db, other, user.id, user.role)
    and tx.user_id == user.id
    and tx.role == user.role
  claim result by { cases call }

  first = outcome(() => call_as_staff(user, edit db, edit tx, id, call))
  second = outcome(() => call_as_staff(user, edit other, edit tx, id, call))
  proof_only(first is :refused(_) and identical(first, second))
}

// These are apart from StaffCall because their proof says more. It holds of any two states, and not
// only of two that look alike to the student.
pub type PinCall = list | save(id: Text?, change: Edit<PinForm?>) | remove(Seen<EditablePin>)

fn call_about_pins(user: User, edit db: State, edit tx: Tx, id: Text, call: PinCall) {
  match call {
    :list => _ = pins.list(user, db, id)
    :save(pin_id, change) => _ = pins.save(edit db, edit tx, id, pin_id, change)
    :remove(seen) => pins.remove(edit db, edit tx, id, seen)
  }
}

// So a student can't find an explanation by trying a range that overlaps it.
pub fn pin_calls_are_refused_alike(
  user: User,
  edit db: State,
  edit other: State,
  edit tx: Tx,
  id: Text,
  call: PinCall,
) -> ProofOnly<Bool> fails nothing {
  proved require user.role < Role.assistant.rank() and tx.role == user.role
  claim result by { cases call }

  first = outcome(() => call_about_pins(user, edit db, edit tx, id, call))
  second = outcome(() => call_about_pins(user, edit other, edit tx, id, call))
  proof_only(first is :refused(_) and identical(first, second))
}
