// Everyone's working in a thread, side by side.
import avatar { Avatar }
import calls
import editing { Draft }
import widgets/dialog
import widgets/relative_time { RelativeTime }
import ../../src/rows { Working }
import ../../src/threads { Classmate, ShownThread }

pub view Workings(problem_id: Text, number: Text, thread: ShownThread) {
  live own = thread.classmates.first_where(classmate => classmate.is_me)
  live others = thread.classmates.filter(classmate => not classmate.is_me)

  <div class="side-by-side" class.has-own={@own is not none}>
    if @own is some(me) {
      <div class="card stack working-card mine" tabindex="-1">
        <Byline classmate={me}/>
        <OwnWorking problem_id={problem_id} number={number} working={me.working.text}/>
      </div>
    }
    if @others.is_empty() {
      <p class="empty">"Classmates who get this number will appear here."</p>
    }
    <ul class="working-cards">
      for classmate in @others key classmate.working.student_id {
        <li class="card stack working-card" tabindex="-1">
          <Byline classmate={classmate}/>
          if not classmate.working.text.is_blank() {
            <p class="working paper">{classmate.working.text}</p>
            if thread.may_moderate {
              <RemoveButton problem_id={problem_id} number={number} classmate={classmate}/>
            }
          }
        </li>
      }
    </ul>
  </div>
}

view Byline(classmate: Classmate) {
  <div class="byline">
    <Avatar name={classmate.name}/>
    <div>
      <b>
        if classmate.is_me { "You" } else { {classmate.name} }
      </b>
      <small class="muted">
        <span class="typed">"Entered {classmate.typed}"</span>
        " · "
        <RelativeTime at={classmate.entered_at} is_past={true}/>
      </small>
    </div>
    if classmate.has_solved == true { <span class="badge success">"Solved"</span> }
  </div>
}

view OwnWorking(problem_id: Text, number: Text, working: Working) {
  var is_editing = false

  if @is_editing {
    <WorkingEditor
      problem_id={problem_id}
      number={number}
      working={working}
      on.close={@is_editing = false}
    />
  } else if working.is_blank() {
    <p class="muted">"Show your steps, so that the others can see what you have in common."</p>
    <button class="small" on.click={@is_editing = true}>"Add your working"</button>
  } else {
    <p class="working paper">{working}</p>
    <button class="small" on.click={@is_editing = true}>"Edit your working"</button>
  }
}

view WorkingEditor(problem_id: Text, number: Text, working: Working, on.close) {
  var draft = Draft.of(working)

  <form
    edits={edit @draft}
    key={(problem_id, number)}
    on.submit={
      await Server.threads.edit_working(problem_id, number, form)
      on.close()
    }
  >
    <div>
      <textarea
        class="working"
        aria-label="Your working"
        rows="4"
        value={edit @draft}
        autofocus
      ></textarea>
    </div>
    <footer>
      <button type="button" on.click={on.close()}>"Cancel"</button>
      <button class="primary">"Save working"</button>
    </footer>
  </form>
}

view RemoveButton(problem_id: Text, number: Text, classmate: Classmate) {
  live decision = calls.deciding_on(classmate.working)

  <button
    class="small ghost"
    aria-label="Remove {classmate.name}'s working"
    on.click={
      if await dialog.confirm(
        "Remove {classmate.name}'s working?",
        accept: "Remove",
        is_destructive: true,
      ) {
        await Server.threads.remove_working(problem_id, number, @decision.seen)
      }
    }
  >
    "Remove"
  </button>
}
