// The explanation that staff pin to a wrong answer's thread.
import calls { Edit, Seen }
import server/backend { Tx }
import ./account
import ./rows { Pin, Prose, Title }
import ./state { Pass, State, Viewer }

pub data Explanation { slip: Title, text: Prose }
pub data ShownPin { explanation: Explanation, author: Text, pinned_at: Moment, revision: Text }

fn Explanation.new(pin: Pin) -> Explanation { Explanation { slip: pin.slip, text: pin.text } }

pub fn shown_pin(db: State, pass: Pass) -> ShownPin? {
  pin = try db.pin(pass)
  author = account.name_of(db, pin.author_id)
  ShownPin {
    explanation: Explanation(pin),
    author,
    pinned_at: pin.pinned_at,
    revision: pin.revision,
  }
}

// The Edit begins from none for a first explanation, so that when two assistants take the same
// thread, the second is shown the first one's before they replace it.
export mutation save(
  edit db: State,
  edit tx: Tx,
  problem_id: Text,
  number: Text,
  change: Edit<Explanation?>,
) -> Explanation? {
  pass = moderating(db, tx, problem_id, number)
  saved = db.pin(pass).map(pin => Explanation(pin))
  explanation = change.over(saved) else fail calls.invalid("Name the slip, and explain it.")
  if explanation != saved {
    db.set_pin(pass, explanation.slip, explanation.text, tx.new_id(), tx.now)
  }

  explanation
}

export mutation remove(
  edit db: State,
  edit tx: Tx,
  problem_id: Text,
  number: Text,
  seen: Seen<Explanation>,
) {
  pass = moderating(db, tx, problem_id, number)
  pin = db.pin(pass) else return
  seen.check_unchanged(Explanation(pin))
  db.remove_pin(pass)
}

fn moderating(db: State, tx: Tx, problem_id: Str, number: Text) -> Pass {
  viewer = Viewer.making(tx)
  viewer.permit(:moderate)
  db.open_address(viewer, problem_id, number)
}
