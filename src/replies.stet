// The discussion in a thread. `number` is always as it's written in the thread's address.
import calls { Edit, Seen }
import server/backend { Tx, User }
import ./account
import ./rows { Prose }
import ./state { State, Viewer }

// A reply, as someone saw it when they chose to delete it.
pub data Words { position: Int, text: Prose }

pub data ListedReply {
  words: Words,
  author: Text,
  is_from_staff: Bool,
  written_at: Moment,
  is_edited: Bool,
  may_edit: Bool,
  may_delete: Bool,
}

// Gives the oldest first.
export query list(user: User, db: State, problem_id: Text, number: Text) -> List<ListedReply> {
  pass = db.open_address(Viewer(user), problem_id, number)
  db.replies_in(pass).map(((key, reply)) => ListedReply {
    words: Words { position: key.1, text: reply.text },
    author: account.name_of(db, reply.author_id),
    is_from_staff: reply.is_from_staff,
    written_at: reply.written_at,
    is_edited: reply.is_edited,
    may_edit: pass.viewer.may_edit(reply),
    may_delete: pass.viewer.may_delete(reply),
  })
}

export mutation add(edit db: State, edit tx: Tx, problem_id: Text, number: Text, text: Prose) {
  db.add_reply(db.open_address(Viewer.making(tx), problem_id, number), text, tx.now)
}

export mutation update(
  edit db: State,
  edit tx: Tx,
  problem_id: Text,
  number: Text,
  position: Int,
  change: Edit<Prose>,
) -> Prose {
  pass = db.open_address(Viewer.making(tx), problem_id, number)
  text = change.over(db.reply(pass, position).text)
  db.reword_reply(pass, position, text)
  text
}

export mutation delete(
  edit db: State,
  edit tx: Tx,
  problem_id: Text,
  number: Text,
  seen: Seen<Words>,
) {
  pass = db.open_address(Viewer.making(tx), problem_id, number)
  position = seen.value.position
  seen.check_unchanged(Words { position, text: db.reply(pass, position).text })
  db.delete_reply(pass, position)
}
