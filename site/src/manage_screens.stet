// The screens where an instructor adds a problem and edits one.
import calls
import editing { Draft }
import router
import widgets/dialog
import ../../share/margin { Target }
import ../../share/notation
import ../../src/manage { Details, EditableProblem, Editing }
import ./layout { Field, Shell }
import ./quantities { with_unit }

view NewProblem() at "/new-problem" in Shell {
  live assignments = await Server.manage.assignments()
  var draft = Draft<Details>.blank().preset((edit new) => {
    if @assignments.last() is some(latest) { new.assignment.set(latest) }
  })

  <title>"Add a problem"</title>
  <h1>"Add a problem"</h1>
  <form
    class="card problem-form"
    edits={edit @draft}
    key={1}
    on.submit={
      id = await Server.manage.add(form)
      router.push("/problems/{id}")
    }
  >
    <ProblemFields draft={edit @draft} assignments={@assignments}/>
    <footer>
      <button type="button" on.click={router.push("/")}>"Cancel"</button>
      <button class="primary">"Post problem"</button>
    </footer>
  </form>
}

view EditProblem(id: Text) at "/problems/{id}/edit" in Shell {
  live found = await Server.manage.editing(id)
  live assignments = await Server.manage.assignments()
  var draft = Draft.of(@found.saved.details)

  // A first result or explanation may arrive after the digits or the unit were retyped, and lock
  // the field with that in it.
  task restore_fixed_fields {
    run while why_fixed(@found) is not none

    @draft.digits.set(@found.saved.details.digits)
    @draft.unit.set(@found.saved.details.unit)
  }

  <title>"Edit a problem"</title>
  <h1>"Edit a problem"</h1>
  <form
    class="card problem-form"
    edits={edit @draft}
    key={id}
    on.submit={
      await Server.manage.update(id, form)
      router.push("/problems/{id}")
    }
  >
    <ProblemFields draft={edit @draft} assignments={@assignments} lock={why_fixed(@found)}/>
    if @found.has_results and changes_verdicts(@draft, @found.saved.details) {
      <p class="alert warning" role="alert">
        "Students who watch the pointers may work out the new answer. If this problem is marked, close it first."
      </p>
    }
    <footer>
      if not @found.has_results { <DeleteButton saved={@found.saved}/> }
      <button type="button" on.click={router.push("/problems/{id}")}>"Cancel"</button>
      <button class="primary">"Save"</button>
    </footer>
  </form>
}

// Says why the significant digits and the unit can't change, or none if they can.
fn why_fixed(found: Editing) -> Text? {
  if found.has_results { return "Fixed, now that there are results." }
  if found.has_pins { "Fixed while there are explanations." } else { none }
}

fn changes_verdicts(draft: Draft<Details>, saved: Details) -> Bool {
  (draft.answer.value() is some(answer) and rounds_differently(answer, saved))
    or (draft.margin.value() is some(typed) and typed != saved.margin)
}

fn rounds_differently(typed: notation.NumberText, saved: Details) -> Bool {
  notation.value_of(typed).rounded(saved.digits)
    != notation.value_of(saved.answer).rounded(saved.digits)
}

view ProblemFields(edit draft: Draft<Details>, assignments: List<Text>, lock: Text? = none) {
  <div class="field-row">
    <Field label="Assignment" value={edit @draft.assignment} list="assignments" required/>
    <Field label="Title" value={edit @draft.title} required/>
  </div>
  <datalist id="assignments">
    for name in assignments { <option value={name}></option> }
  </datalist>
  <div>
    <label>"Question" <textarea value={edit @draft.statement} rows="4" required></textarea></label>
  </div>
  <div class="field-row">
    <Field
      label="Correct number"
      value={edit @draft.answer}
      autocomplete="off"
      data-never-store=""
      required
    />
    <Field label="Unit" hint={lock else ""} value={edit @draft.unit} readonly={lock is not none}/>
  </div>
  <div class="field-row">
    <Field
      label="Significant digits"
      type="number"
      hint={lock else ""}
      value={edit @draft.digits}
      readonly={lock is not none}
      required
    />
    <Field
      label="Margin"
      hint="A percentage, from 0 to 10."
      inputmode="decimal"
      value={edit @draft.margin}
      required
    />
    <Field label="Tries per student" type="number" value={edit @draft.tries} required/>
  </div>
  <p class="muted" role="status">
    if right_numbers(@draft) is some(numbers) {
      "A result is right if it rounds to {numbers}."
    } else {
      "Results are rounded to this many significant digits, and then sorted into threads."
    }
  </p>
}

// Says which numbers the form would make right, or none if a field doesn't fit yet.
fn right_numbers(draft: Draft<Details>) -> Text? {
  digits = try draft.digits.value()
  correct = notation.value_of(try draft.answer.value()).rounded(digits)
  (lowest, highest) = Target { correct, margin: try draft.margin.value() }.ends(digits)
  from = with_unit(notation.write(lowest, digits), draft.unit.text())
  to = with_unit(notation.write(highest, digits), draft.unit.text())
  if lowest == highest { from } else { "a number from {from} to {to}" }
}

view DeleteButton(saved: EditableProblem) {
  live decision = calls.deciding_on(saved)

  <button
    type="button"
    class="ghost danger"
    on.click={
      if await dialog.confirm(
        "Delete “{saved.details.title}”?",
        detail: "Any explanations that it has will be deleted too.",
        accept: "Delete",
        is_destructive: true,
      ) {
        await Server.manage.delete(@decision.seen)
        router.replace("/")
      }
    }
  >
    "Delete problem"
  </button>
}
