// What an instructor does to problems.
import calls { Edit, Seen }
import unicode
import server/backend { Tx, User }
import ../share/margin { Margin }
import ../share/notation { NumberText, value_of }
import ../share/number { Digits }
import ./rows { Problem, Prose, Title, Tries, Unit }
import ./state { State, Viewer }

// A problem and its answer, as they are in the instructor's form.
pub data Details {
  assignment: Title,
  title: Title,
  statement: Prose,
  answer: NumberText,
  unit: Unit = "",
  digits: Digits = 3,
  margin: Margin = 0,
  tries: Tries = 6,
}

fn Details.problem(self, is_closed: Bool) -> Problem {
  Problem {
    // A stray space would start a second assignment of the same name.
    assignment: Title.of(unicode.trim(@assignment)) else @assignment,
    title: @title,
    statement: @statement,
    unit: @unit,
    digits: @digits,
    margin: @margin,
    tries: @tries,
    is_closed,
  }
}

fn saved_details(db: State, viewer: Viewer, id: Str) -> Details {
  viewer.permit(:manage_problems)
  Problem { assignment, title, statement, unit, digits, margin, tries, .. } = db.problem(id)
  answer = db.answer(viewer, id)
  Details { assignment, title, statement, answer, unit, digits, margin, tries }
}

// The names to suggest in the form, with the latest last.
export query assignments(user: User, db: State) -> List<Text> {
  Viewer(user).permit(:manage_problems)
  var names = List<Text>()
  for problem in db.problems.all().values() {
    if not names.has(problem.assignment) { names.push(problem.assignment) }
  }

  names
}

pub data EditableProblem { id: Text, details: Details }
pub data Editing { saved: EditableProblem, has_results: Bool, has_pins: Bool }

export query editing(user: User, db: State, id: Text) -> Editing {
  viewer = Viewer(user)
  saved = EditableProblem { id, details: saved_details(db, viewer, id) }
  Editing { saved, has_results: db.has_results(id), has_pins: db.has_pins(viewer, id) }
}

export mutation add(edit db: State, edit tx: Tx, details: Details) -> Text {
  claim if succeeds {
    db.right_number(result) == value_of(details.answer).rounded(details.digits)
      and db.margin_of(result) == details.margin
  }

  id = tx.new_id()
  db.save_problem(Viewer.making(tx), id, details.problem(is_closed: false), details.answer)
  id
}

export mutation update(edit db: State, edit tx: Tx, id: Text, change: Edit<Details>) -> Details {
  claim if succeeds {
    saved_details(old db, Viewer.making(tx), id) returns shown
      and change.over(shown) returns typed
      and db.right_number(id) == value_of(typed.answer).rounded(typed.digits)
      and db.margin_of(id) == typed.margin
  }

  viewer = Viewer.making(tx)
  details = change.over(saved_details(db, viewer, id))
  db.save_problem(viewer, id, details.problem(db.problem(id).is_closed), details.answer)
  saved_details(db, viewer, id)
}

export mutation set_closed(edit db: State, edit tx: Tx, id: Text, is_closed: Bool) {
  claim if succeeds { db.right_number(id) == (old db).right_number(id) }
  claim if succeeds { db.margin_of(id) == (old db).margin_of(id) }

  db.set_closed(Viewer.making(tx), id, is_closed)
}

export mutation delete(edit db: State, edit tx: Tx, seen: Seen<EditableProblem>) {
  (viewer, id) = (Viewer.making(tx), seen.value.id)
  seen.check_unchanged(EditableProblem { id, details: saved_details(db, viewer, id) })
  db.delete_problem(viewer, id)
}
