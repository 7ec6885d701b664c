// The explanations that staff pin to ranges of wrong answers. pin_shapes.stet has their types.
import calls { Edit, Seen }
import server/backend { Tx, User }
import ../share/notation { value_of }
import ./account
import ./pin_shapes { EditablePin, ListedPin, PinForm, RangedPin, ShownPin }
import ./ranges { Range }
import ./state { Pass, State, Viewer }

// The explanation that a thread shows. Only staff get its range.
pub fn pin_for_viewer(db: State, pass: Pass) -> ShownPin? {
  pin = try db.pin_without_range(pass)
  digits = db.problem(pass.thread.problem_id).digits
  ShownPin {
    slip: pin.slip,
    text: pin.text,
    author: account.name_of(db, pin.author_id),
    pinned_at: pin.pinned_at,
    revision: pin.revision,
    editable: db.ranged_pin(pass).map(ranged => EditablePin(ranged, digits)),
  }
}

// Gives the lowest range first.
export query list(user: User, db: State, problem_id: Text) -> List<ListedPin> {
  viewer = Viewer(user)
  all = db.ranged_pins(viewer, problem_id)
  digits = db.problem(problem_id).digits
  var shown_in = Map<Text, List<Pass>>()
  for pass in db.all_threads(viewer, problem_id) {
    if db.ranged_pin(pass) is some(ranged) { shown_in.get_or_insert(ranged.id, []).push(pass) }
  }

  all.map(ranged => ListedPin {
    editable: EditablePin(ranged, digits),
    reach: db.students_across(shown_in.get(ranged.id) else []),
  })
}

// A new explanation has no id yet, and its Edit begins from none. So does that of one which was
// removed during the edit, once its editor has been told.
export mutation save(
  edit db: State,
  edit tx: Tx,
  problem_id: Text,
  id: Text?,
  change: Edit<PinForm?>,
) -> PinForm? {
  viewer = Viewer.making(tx)
  saved = find(db, viewer, problem_id, id)
  digits = db.problem(problem_id).digits
  typed = change.over(saved.map(it => PinForm(it, digits)))
    else fail calls.invalid("Name the slip, and explain it.")
  range = Range {
    from: value_of(typed.from).rounded(digits),
    to: value_of(typed.to).rounded(digits),
  }

  revision = tx.new_id()
  ranged = RangedPin { id: saved?.id else tx.new_id(), range, slip: typed.slip, text: typed.text }
  db.set_pin(viewer, problem_id, ranged, revision, tx.now)
  PinForm(ranged, digits)
}

export mutation remove(edit db: State, edit tx: Tx, problem_id: Text, seen: Seen<EditablePin>) {
  viewer = Viewer.making(tx)
  saved = find(db, viewer, problem_id, seen.value.id) else return
  seen.check_unchanged(EditablePin(saved, db.problem(problem_id).digits))
  db.remove_pin(viewer, problem_id, saved)
}

fn find(db: State, viewer: Viewer, problem_id: Str, id: Text?) -> RangedPin? {
  viewer.permit(:moderate)
  db.ranged_pins(viewer, problem_id).first_where(it => it.id == id)
}
