// Entering a result.
import calls
import server/backend { Tx }
import ../share/notation { NumberText }
import ../share/number { Number }
import ./rows { Unit, Working }
import ./state { State, Viewer }

// `is_new` is false if the student was in that thread already.
pub data Landing { number: Number, is_new: Bool }

// `unit` is the one that the student was shown. Until there's a result, it may change at any time.
export mutation enter(
  edit db: State,
  edit tx: Tx,
  problem_id: Text,
  result: NumberText,
  working: Working = "",
  unit: Unit? = none,
) -> Landing {
  student = Viewer.making(tx)
  student.permit(:enter_results)
  if unit is some(shown) and shown != db.problem(problem_id).unit {
    fail calls.invalid(
      "This problem's unit has just changed. Check your result, and send it again."
    )
  }

  thread = db.thread_for(problem_id, result)
  is_new = not db.has_entered(student, thread)
  if is_new {
    db.add_entry(student, problem_id, result, working, tx.now)
  } else {
    add_working(edit db, student, thread, working)
  }

  Landing { number: thread.number, is_new }
}

// A student can't tell beforehand that they'll land in the same thread, so what they wrote is kept.
fn add_working(edit db: State, student: Viewer, thread: rows.ThreadId, more: Str) {
  pass = db.open_thread(student, thread)
  earlier = db.entry(pass, student.id).working
  is_repeat = earlier == more or earlier.ends_with("\n\n{more}")
  if more.is_blank() or is_repeat { return }
  joined = Working.of(if earlier.is_blank() { more } else { "{earlier}\n\n{more}" })
    else fail calls.invalid("You already have this number. Edit your working in its thread.")
  db.set_working(pass, joined)
}
