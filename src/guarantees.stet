// The brief's rules, stated about the exports that the page calls. Nothing runs this code. Where a
// function says `claim result`, `stet prove` shows that it returns true for any saved rows, any
// user and any arguments.
part of state

// Results that round to the same value share a thread, and others don't. This is for any two
// results that are ever saved, since `State.invariants` keeps the state valid.
pub proof fn same_value_same_thread(db: State, first: EntryKey, second: EntryKey) {
  require db.is_valid()
  claim if db.entries.row(first) is some(one)
      and db.entries.row(second) is some(other)
      and first.0.problem_id == second.0.problem_id {
    db.problems.row(first.0.problem_id) is some(problem)
      and (first.0 == second.0)
        == (value_of(one.typed).rounded(problem.digits)
          == value_of(other.typed).rounded(problem.digits))
  }
}

// A student who has a try left on an open problem can enter any new result in its unit. One that's
// accepted is in no other unit, and leaves them in the thread that they're sent to.
pub fn a_result_lands_in_its_thread(
  edit db: State,
  edit tx: Tx,
  id: Text,
  typed: NumberText,
  working: Working,
  unit: Unit?,
) -> Bool fails nothing {
  claim result

  problem = db.problems.get(id) else return true
  is_in_unit = unit is none or unit == problem.unit
  is_owed = tx.role == 0
    and is_in_unit
    and not problem.is_closed
    and db.entries.count_by(it => it.student_and_problem, (tx.user_id, id)) < problem.tries
  thread = ThreadId { problem_id: id, number: value_of(typed).rounded(problem.digits) }
  is_new = not db.entries.has((thread, tx.user_id))
  landing = results.enter(edit db, edit tx, id, typed, working, unit) catch _ {
    return not (is_owed and is_new)
  }

  is_in_unit and landing.number == thread.number and db.entries.has((thread, tx.user_id))
}

// Entering one of your own numbers again leads back to its thread, even with no tries left.
pub fn the_same_number_leads_back(edit db: State, edit tx: Tx, id: Text, typed: NumberText) -> Bool
    fails nothing {
  proved require db.is_valid() and tx.role == Role.student.rank()
  claim result

  problem = db.problems.get(id) else return true
  thread = ThreadId { problem_id: id, number: value_of(typed).rounded(problem.digits) }
  if not db.entries.has((thread, tx.user_id)) { return true }
  landing = results.enter(edit db, edit tx, id, typed, "") catch _ { return false }
  landing.number == thread.number and not landing.is_new
}

// When a result is accepted, the working that came with it is the last paragraph of the student's
// working in that thread, and what they had there before is still at its start.
pub fn no_working_is_lost(
  edit db: State,
  edit tx: Tx,
  id: Text,
  typed: NumberText,
  working: Working,
  unit: Unit?,
) -> ProofOnly<Bool> fails nothing {
  claim result

  spec before = db
  landing = results.enter(edit db, edit tx, id, typed, working, unit) catch _ {
    return proof_only(true)
  }

  seat = (ThreadId { problem_id: id, number: landing.number }, tx.user_id)
  saved = db.entries.get(seat)?.working else return proof_only(false)
  spec earlier = before.entries.row(seat)?.working else ""
  proof_only(
    (working.is_blank() or saved == working or saved.ends_with("\n\n{working}"))
      and (earlier.is_blank() or saved.starts_with(earlier))
  )
}

// A new result adds one to its own thread's headcount, and nothing else that's entered moves any.
pub fn a_student_counts_once(
  edit db: State,
  edit tx: Tx,
  id: Text,
  typed: NumberText,
  working: Working,
  unit: Unit?,
  thread: ThreadId,
) -> ProofOnly<Bool> fails nothing {
  claim result

  spec before = db
  was_in = db.entries.has((thread, tx.user_id))
  landing = results.enter(edit db, edit tx, id, typed, working, unit) catch _ {
    return proof_only(true)
  }

  joined = ThreadId { problem_id: id, number: landing.number }
  proof one_more(before, db, (joined, tx.user_id), thread)
  proof_only(
    db.students_in(thread) == before.students_in(thread) + Int(thread == joined and not was_in)
  )
}

proof fn one_more(before: State, after: State, seat: EntryKey, thread: ThreadId) {
  require after.entries.differs_only_at(before.entries, seat), after.entries.row(seat) is not none
  claim after.students_in(thread)
    == before.students_in(thread) + Int(thread == seat.0 and before.entries.row(seat) is none)
}

// No student's mistake on an open problem is missing from the staff's list.
pub proof fn staff_see_every_wrong_result(db: State, staff: User, seat: EntryKey) {
  require db.is_valid()
  claim if db.entries.row(seat) is not none
      and db.is_open(seat.0.problem_id)
      and not db.is_right(seat.0)
      and crowds.worklist(staff, db) returns listed {
    any crowd in listed.wrong_answers { crowd.thread() == seat.0 }
  }
}

// A student is shown a thread, or its replies, only if they entered the number in its address.
pub fn only_insiders_read(db: State, user: User, id: Text, number: NumberText) -> Bool
    fails nothing {
  claim result

  problem = db.problems.get(id) else return true
  thread = ThreadId { problem_id: id, number: value_of(number).rounded(problem.digits) }
  if user.role >= Role.assistant.rank() or db.entries.has((thread, user.id)) { return true }
  is_refused(() => { _ = threads.show(user, db, id, number) })
    and is_refused(() => { _ = replies.list(user, db, id, number) })
    and is_refused(() => { _ = crowds.of_problem(user, db, id) })
    and is_refused(() => { _ = crowds.worklist(user, db) })
}

// Those who have entered a number are shown its thread and its replies, and can reply there until
// they have 100 replies on that problem, or the thread has no room for their reply.
pub fn insiders_are_let_in(
  edit db: State,
  edit tx: Tx,
  user: User,
  id: Text,
  number: NumberText,
  text: Prose,
) -> Bool fails nothing {
  proved require db.is_valid() and user.role == Role.student.rank() and tx.user_id == user.id
  claim result

  problem = db.problems.get(id) else return true
  thread = ThreadId { problem_id: id, number: value_of(number).rounded(problem.digits) }
  if not db.entries.has((thread, user.id)) { return true }
  shown = threads.show(user, db, id, number) catch _ { return false }
  _ = replies.list(user, db, id, number) catch _ { return false }
  has_room = db.room_taken(thread) <= 1_000_000 - max(text.char_count(), 500)
  if has_room and db.replies.count_by(it => it.author_and_problem, (user.id, id)) < 100 {
    replies.add(edit db, edit tx, id, number, text) catch _ { return false }
  }

  shown.summary.number == thread.number
}

// Staff can reply in any thread, however full it is.
pub fn staff_can_always_reply(
  edit db: State,
  edit tx: Tx,
  id: Text,
  number: NumberText,
  text: Prose,
) -> Bool fails nothing {
  proved require tx.role >= Role.assistant.rank()
  claim result

  problem = db.problems.get(id) else return true
  thread = ThreadId { problem_id: id, number: value_of(number).rounded(problem.digits) }
  if not db.threads.has(thread) { return true }
  replies.add(edit db, edit tx, id, number, text) catch _ { return false }
  true
}

// Whoever is shown a thread's replies is shown them all, in order, as they were saved.
pub proof fn every_reply_is_shown(db: State, user: User, id: Text, number: NumberText) {
  claim if db.problems.row(id) is some(problem)
      and replies.list(user, db, id, number) returns listed {
    said = db.said_in(ThreadId { problem_id: id, number: value_of(number).rounded(problem.digits) })
    listed.size == said.size and every i, (key, reply) in said {
      listed[i].words == replies.Words { position: key.1, text: reply.text }
        and listed[i].author == (db.names.row(reply.author_id) else "")
        and listed[i].is_from_staff == reply.is_from_staff
    }
  }
}

// A reply that's accepted is the last one in the thread that it was sent to.
pub fn a_reply_is_saved(
  edit db: State,
  edit tx: Tx,
  id: Text,
  number: NumberText,
  text: Prose,
) -> Bool fails nothing {
  claim result

  problem = db.problems.get(id) else return true
  thread = ThreadId { problem_id: id, number: value_of(number).rounded(problem.digits) }
  replies.add(edit db, edit tx, id, number, text) catch _ { return true }
  last = db.threads.get(thread)?.last_position else return false
  db.replies.get((thread, last))?.text == text
}

fn is_refused<E>(call: fn() fails E) -> Bool {
  call() catch _ { return true }
  false
}

// Whatever answer and margin the instructor last saved, nobody is sent a pointer to the number that
// it rounds to, or to one within the margin. This doesn't use `State.target`, so a slip there
// can't change the rule too.
pub fn no_pointer_to_the_answer(
  edit db: State,
  instructor: Viewer,
  id: Text,
  problem: Problem,
  answer: NumberText,
  user: User,
  number: Text,
) -> Bool fails nothing {
  claim result

  db.save_problem(instructor, id, problem, answer) catch _ { return true }
  right = value_of(answer).rounded(problem.digits)
  prove db.right_number(id) == right
  shown = threads.show(user, db, id, number) catch _ { return true }
  target = Target { correct: right, margin: problem.margin }
  shown.pointers.all(pointer => pointer.number != right and not target.accepts(pointer.number))
}

// ## Changed verdicts

// Marking a verdict as seen saves the one that the student was shown, and leaves their other
// threads' alone. `State.rules` keeps anyone else from changing it.
pub fn a_seen_verdict_is_saved(
  edit db: State,
  edit tx: Tx,
  id: Text,
  number: NumberText,
  shown: Bool,
  other: ThreadId,
) -> ProofOnly<Bool> fails nothing {
  proved require db.is_valid()
  claim result

  spec before = db
  problem = db.problems.get(id) else return proof_only(true)
  thread = ThreadId { problem_id: id, number: value_of(number).rounded(problem.digits) }
  is_opened = other == thread
  if not db.entries.has((thread, tx.user_id)) { return proof_only(true) }
  news.mark_verdict_seen(edit db, edit tx, id, number, shown) catch _ { return proof_only(false) }
  seat = (other, tx.user_id)
  proof_only(db.verdict_seen(seat) == if is_opened { shown } else { before.verdict_seen(seat) })
}

// ## Explanations

// No number is in two explanations' ranges. This is for any rows that are ever saved, since
// `State.invariants` keeps the ranges apart.
pub proof fn one_explanation_each(db: State, thread: ThreadId, first: ThreadId, second: ThreadId) {
  require are_apart(db.pins)
  claim if covers(db.pins, first, thread) and covers(db.pins, second, thread) { first == second }
}

// A wrong thread is sent with the explanation whose range has its number. It has none if there's no
// such range, and a right thread never has one.
pub proof fn a_thread_shows_its_explanation(
  db: State,
  user: User,
  id: Text,
  number: Text,
  key: ThreadId,
) {
  require are_apart(db.pins)
  claim if threads.show(user, db, id, number) returns shown {
    thread = ThreadId { problem_id: id, number: shown.summary.number }
    if not db.is_right(thread) and covers(db.pins, key, thread) {
      shown.pin?.slip == db.pins.row(key)?.slip
        and shown.pin?.text == db.pins.row(key)?.text
        and shown.summary.slip == shown.pin?.slip
    }
  }

  claim if threads.show(user, db, id, number) returns shown and shown.pin is not none {
    thread = ThreadId { problem_id: id, number: shown.summary.number }
    not db.is_right(thread) and any start: ThreadId { covers(db.pins, start, thread) }
  }
}

// An explanation that's accepted covers the range that was typed, rounded, with the words that were
// typed. Saving it changes no other table, so it makes no thread, pointer or headcount.
pub fn an_explanation_is_saved(
  edit db: State,
  edit tx: Tx,
  id: Text,
  pin_id: Text?,
  was: PinForm?,
  typed: PinForm,
) -> ProofOnly<Bool> fails nothing {
  claim result

  spec before = db
  problem = db.problems.get(id) else return proof_only(true)
  _ = pins.save(edit db, edit tx, id, pin_id, Edit.of(was, some(typed))) catch _ {
    return proof_only(true)
  }

  key = ThreadId { problem_id: id, number: value_of(typed.from).rounded(problem.digits) }
  pin = db.pins.get(key) else return proof_only(false)
  proof_only(
    pin.range(key).to == value_of(typed.to).rounded(problem.digits)
      and pin.slip == typed.slip
      and pin.text == typed.text
      and identical(db, State { ..before, pins: db.pins })
  )
}
