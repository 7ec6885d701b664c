// A thread, as it's shown in a list.
import ../share/note { Note }
import ../share/number { Number }
import ./state { Pass, State }

pub data Summary {
  number: Number,
  is_correct: Bool,
  note: Note?,
  headcount: Int,
  reply_count: Int,
  slip: Text?,
  unread: Int,
  has_unread_pin: Bool,
  has_new_verdict: Bool,
}

pub fn Summary.new(db: State, pass: Pass) -> Summary {
  claim succeeds == db.problems.has(pass.thread.problem_id)
  claim if succeeds { db.is_summary(pass.viewer, pass.thread, result) }

  Summary {
    number: pass.thread.number,
    is_correct: db.is_correct(pass),
    note: db.note(pass),
    headcount: db.headcount(pass),
    reply_count: db.reply_count(pass),
    slip: db.pin_without_range(pass)?.slip,
    unread: db.unread_count(pass),
    has_unread_pin: db.has_unread_pin(pass),
    has_new_verdict: db.has_new_verdict(pass),
  }
}
