// The explanation at the top of a wrong answer's thread, and the staff's controls for one.
import calls
import editing { Draft }
import icons { Icon }
import widgets/dialog
import widgets/relative_time { RelativeTime }
import ../../share/notation { NumberText }
import ../../src/pin_shapes { EditablePin, ListedPin, PinForm }
import ../../src/pins
import ../../src/threads { ShownThread }
import ./layout { Field }
import ./quantities { with_unit }

// What an open editor is for. It stays with one explanation, wherever that one's range moves.
pub type Subject = new | saved(id: Text)

pub view ThreadPin(problem_id: Text, thread: ShownThread) {
  var subject: Subject? = none

  if @subject is some(:saved(id)) {
    <SavedPinEditor problem_id={problem_id} id={id} on.close={@subject = none}/>
  } else if @subject is some(:new) {
    <PinEditor
      problem_id={problem_id}
      start={NumberText.of(notation.write(thread.summary.number, thread.problem.digits))}
      on.close={@subject = none}
    />
  } else if thread.pin is some(shown) {
    <article class="pin stack">
      <small class="pin-label"><Icon name={icons.pin}/>"The slip behind this number"</small>
      <h2>{shown.slip}</h2>
      <p class="words">{shown.text}</p>
      <div class="row">
        <small class="muted">
          "Pinned by {shown.author} · "
          <RelativeTime at={shown.pinned_at} is_past={true}/>
          if shown.editable is some(editable) {
            " · Covers {range_text(editable.explanation, thread.problem.unit)}"
          }
        </small>
        if shown.editable is some(editable) {
          <button class="small end" on.click={@subject = :saved(editable.id)}>
            "Edit explanation"
          </button>
          <UnpinButton problem_id={problem_id} editable={editable}/>
        }
      </div>
    </article>
  } else if thread.may_moderate {
    <div class="pin missing row">
      <p>"Nobody has explained this number yet."</p>
      <button class="primary end" on.click={@subject = :new}>
        <Icon name={icons.pin}/>"Explain the slip"
      </button>
    </div>
  }
}

pub fn range_text(explanation: PinForm, unit: Str) -> Text {
  with_unit("{explanation.from} to {explanation.to}", unit)
}

pub fn find(listed: [ListedPin], id: Str) -> EditablePin? {
  listed.first_where(it => it.editable.id == id)?.editable
}

// The explanation may leave this thread during the edit, so this follows it in the problem's list.
view SavedPinEditor(problem_id: Text, id: Text, on.close) {
  live found = Server.pins.list(problem_id)

  if @found is some(listed) {
    <PinEditor
      problem_id={problem_id}
      id={id}
      saved={find(listed, id)?.explanation}
      on.close={on.close()}
    />
  }
}

// A new explanation's range begins and ends at `start`.
pub view PinEditor(
  problem_id: Text,
  id: Text? = none,
  saved: PinForm? = none,
  start: NumberText? = none,
  on.close,
) {
  var draft = Draft.of(saved).preset((edit new) => {
    if start is some(number) {
      new.from.set(number)
      new.to.set(number)
    }
  })

  <form
    class="pin"
    edits={edit @draft}
    key={(problem_id, id)}
    on.submit={
      await Server.pins.save(problem_id, id, form)
      on.close()
    }
  >
    <Field label="The slip, in a line" value={edit @draft.slip} required autofocus/>
    <div>
      <label>
        "Explanation"
        <textarea value={edit @draft.text} rows="4" required></textarea>
      </label>
    </div>
    <div class="field-row">
      <Field label="From" value={edit @draft.from} autocomplete="off" required/>
      <Field label="To" value={edit @draft.to} autocomplete="off" required/>
    </div>
    <small class="muted">
      "It shows in every wrong thread in this range, including both ends. Editing or removing it acts on all of them."
    </small>
    <footer>
      <small class="muted">
        "Everyone in those threads will read it, so leave out the answer."
      </small>
      <button type="button" on.click={on.close()}>"Cancel"</button>
      <button class="primary">"Pin it"</button>
    </footer>
  </form>
}

pub view UnpinButton(problem_id: Text, editable: EditablePin, ...button) {
  live decision = calls.deciding_on(editable)

  <button
    class="small ghost"
    on.click={
      if await dialog.confirm(
        "Remove this explanation?",
        detail: "It will leave every thread from {range_text(editable.explanation, "")}.",
        accept: "Remove",
        is_destructive: true,
      ) {
        await Server.pins.remove(problem_id, @decision.seen)
      }
    }
    ...
  >
    "Unpin"
  </button>
}
