// What's new in a thread since someone last read it.
import server/backend { Tx }
import ./state { State, Viewer }

// `position` is that of the newest thing on their screen, so a reply that's still on its way there
// stays new.
export mutation mark_read(
  edit db: State,
  edit tx: Tx,
  problem_id: Text,
  number: Text,
  position: Int,
) {
  db.mark_read(db.open_address(Viewer.making(tx), problem_id, number), position)
}
