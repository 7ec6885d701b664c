// The explanation at the top of a wrong answer's thread.
import calls
import editing { Draft }
import icons { Icon }
import widgets/dialog
import widgets/relative_time { RelativeTime }
import ../../src/pins { Explanation, ShownPin }
import ./layout { Field }

pub view Pinned(problem_id: Text, number: Text, pin: ShownPin?, may_moderate: Bool) {
  var is_editing = false

  if @is_editing {
    <PinEditor
      problem_id={problem_id}
      number={number}
      saved={pin?.explanation}
      on.close={@is_editing = false}
    />
  } else if pin is some(shown) {
    <article class="pin stack">
      <small class="pin-label"><Icon name={icons.pin}/>"The slip behind this number"</small>
      <h2>{shown.explanation.slip}</h2>
      <p class="words">{shown.explanation.text}</p>
      <div class="row">
        <small class="muted">
          "Pinned by {shown.author} · "
          <RelativeTime at={shown.pinned_at} is_past={true}/>
        </small>
        if may_moderate {
          <button class="small end" on.click={@is_editing = true}>"Edit explanation"</button>
          <UnpinButton problem_id={problem_id} number={number} explanation={shown.explanation}/>
        }
      </div>
    </article>
  } else if may_moderate {
    <div class="pin missing row">
      <p>"Nobody has explained this number yet."</p>
      <button class="primary end" on.click={@is_editing = true}>
        <Icon name={icons.pin}/>"Explain the slip"
      </button>
    </div>
  }
}

view PinEditor(problem_id: Text, number: Text, saved: Explanation?, on.close) {
  var draft = Draft.of(saved)

  <form
    class="pin"
    edits={edit @draft}
    key={(problem_id, number)}
    on.submit={
      await Server.pins.save(problem_id, number, form)
      on.close()
    }
  >
    <Field label="The slip, in a line" value={edit @draft.slip} required autofocus/>
    <div>
      <label>
        "Explanation"
        <textarea value={edit @draft.text} rows="4" required></textarea>
      </label>
    </div>
    <footer>
      <small class="muted">
        "Everyone who gets this number will read it, so leave out the answer."
      </small>
      <button type="button" on.click={on.close()}>"Cancel"</button>
      <button class="primary">"Pin it"</button>
    </footer>
  </form>
}

view UnpinButton(problem_id: Text, number: Text, explanation: Explanation) {
  live decision = calls.deciding_on(explanation)

  <button
    class="small ghost"
    on.click={
      if await dialog.confirm("Remove this explanation?", accept: "Remove", is_destructive: true) {
        await Server.pins.remove(problem_id, number, @decision.seen)
      }
    }
  >
    "Unpin"
  </button>
}
