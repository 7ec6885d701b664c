// One thread, and the classmates who are in it.
import calls { Edit, Seen }
import server/backend { Tx, User }
import ./account
import ./pin_shapes { ShownPin }
import ./pins { pin_for_viewer }
import ./rows { Problem, ThreadId, Working }
import ./state { Pass, Pointer, State, Viewer }
import ./summaries { Summary }

// Someone's working, as staff saw it when they chose to remove it.
pub data SharedWorking { student_id: Text, text: Working }

pub data Classmate {
  name: Text,
  typed: Text,
  working: SharedWorking,
  entered_at: Moment,
  is_me: Bool,
  has_solved: Bool?,  // for staff only
}

pub data ShownThread {
  problem: Problem,
  summary: Summary,
  solved_count: Int,  // how many of its students have also entered a right answer
  pin: ShownPin?,
  classmates: List<Classmate>,
  pointers: List<Pointer>,
  answer: Text?,  // for staff only
  may_try_again: Bool,
  may_moderate: Bool,
}

// `number` is as it's written in the thread's address.
export query show(user: User, db: State, problem_id: Text, number: Text) -> ShownThread {
  claim if succeeds {
    thread = ThreadId { problem_id, number: result.summary.number }
    db.is_true_of(problem_id, result.summary)
      and db.is_true_note(Viewer(user).student_id(), thread, result.summary.note)
      and result.solved_count == db.students_in(thread) - db.stuck_in(thread)
      and db.are_true_pointers(Viewer(user), thread, result.pointers)
      and db.are_classmates(thread, result.classmates)
  }

  shown_thread(db, db.open_address(Viewer(user), problem_id, number))
}

fn shown_thread(db: State, pass: Pass) -> ShownThread {
  claim if pass.viewer.role is :student and db.problems.has(pass.thread.problem_id) { succeeds }
  claim if succeeds {
    db.is_summary(pass.viewer, pass.thread, result.summary)
      and result.solved_count == db.students_in(pass.thread) - db.stuck_in(pass.thread)
      and db.are_true_pointers(pass.viewer, pass.thread, result.pointers)
      and pin_for_viewer(db, pass) returns pin
      and identical(result.pin, pin)
      and classmates(db, pass) returns found
      and identical(result.classmates, found)
  }

  claim if succeeds and pass.viewer.role is :student {
    result.answer is none
      and not result.may_moderate
      and identical(db.problems.row(pass.thread.problem_id), some(result.problem))
      and db.why_no_try(pass.viewer, pass.thread.problem_id) returns why
      and result.may_try_again == (why is none)
  }

  problem_id = pass.thread.problem_id
  ShownThread {
    problem: db.problem(problem_id),
    summary: Summary(db, pass),
    solved_count: db.headcount(pass) - db.stuck_count(pass),
    pin: pin_for_viewer(db, pass),
    classmates: classmates(db, pass),
    pointers: db.pointers(pass),
    answer: if pass.viewer.may(:see_everything) {
      db.answer(pass.viewer, problem_id)
    } else {
      none
    },
    may_try_again: db.why_no_try(pass.viewer, problem_id) is none,
    may_moderate: pass.viewer.may(:moderate),
  }
}

// Those who have shared their working come first, in the order that they arrived.
pub fn classmates(db: State, pass: Pass) -> List<Classmate> {
  claim if pass.viewer.role is :student { succeeds }
  claim if succeeds { db.are_classmates(pass.thread, result) }

  solvers = db.solvers(pass.viewer, pass.thread.problem_id)
  found = db.entries_in(pass).map(((key, entry)) => Classmate {
    name: account.name_of(db, key.1),
    typed: entry.typed,
    working: SharedWorking { student_id: key.1, text: entry.working },
    entered_at: entry.entered_at,
    is_me: key.1 == pass.viewer.id,
    has_solved: solvers?.has(key.1),
  })

  found.sorted_by(classmate => (classmate.working.text.is_blank(), classmate.entered_at))
}

export mutation edit_working(
  edit db: State,
  edit tx: Tx,
  problem_id: Text,
  number: Text,
  change: Edit<Working>,
) -> Working {
  pass = db.open_address(Viewer.making(tx), problem_id, number)
  working = change.over(db.entry(pass, pass.viewer.id).working)
  db.set_working(pass, working)
  working
}

export mutation remove_working(
  edit db: State,
  edit tx: Tx,
  problem_id: Text,
  number: Text,
  seen: Seen<SharedWorking>,
) {
  pass = db.open_address(Viewer.making(tx), problem_id, number)
  student_id = seen.value.student_id
  seen.check_unchanged(SharedWorking { student_id, text: db.entry(pass, student_id).working })
  db.remove_working(pass, student_id)
}
