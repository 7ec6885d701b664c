// What's new in a thread since someone last read it.
import server/backend { Tx }
import ./state { State, Viewer }

// `position` is that of the newest reply on their screen, and `revision` that of the explanation
// there, so what's still on its way stays new.
export mutation mark_read(
  edit db: State,
  edit tx: Tx,
  problem_id: Text,
  number: Text,
  position: Int,
  revision: Text? = none,
) {
  pass = db.open_address(Viewer.making(tx), problem_id, number)
  db.mark_read(pass, position)
  if revision is some(shown) { db.mark_pin_read(pass, shown) }
}

// `is_correct` is the verdict that the thread opened with, so one that has changed since is new.
export mutation mark_verdict_seen(
  edit db: State,
  edit tx: Tx,
  problem_id: Text,
  number: Text,
  is_correct: Bool,
) {
  db.mark_verdict_seen(db.open_address(Viewer.making(tx), problem_id, number), is_correct)
}
