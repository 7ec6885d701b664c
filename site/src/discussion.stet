// A thread's replies, and the form for another.
import avatar { Avatar }
import calls
import editing { Draft }
import icons { Icon }
import widgets/dialog
import widgets/relative_time { RelativeTime }
import ../../src/replies { ListedReply, Words }

pub view Discussion(problem_id: Text, number: Text, listed: List<ListedReply>) {
  if listed.is_empty() {
    <p class="empty">"Nobody has written here yet. Which step were you least sure of?"</p>
  }
  <ol class="replies" tabindex="-1">
    for reply in listed key reply.words.position {
      <ReplyRow problem_id={problem_id} number={number} reply={reply}/>
    }
  </ol>
  <form
    key={(problem_id, number)}
    on.submit={
      await Server.replies.add(problem_id, number, form)
      form.reset()
    }
  >
    <div>
      <textarea
        name="text"
        aria-label="Your reply"
        placeholder="Write to this thread…"
        rows="3"
        required
      ></textarea>
    </div>
    <footer><button class="primary">"Reply"</button></footer>
  </form>
}

view ReplyRow(problem_id: Text, number: Text, reply: ListedReply) {
  live decision = calls.deciding_on(reply.words)
  var is_editing = false

  <li class="reply" tabindex="-1">
    <Avatar name={reply.author}/>
    <div class="reply-heading">
      <b>{reply.author}</b>
      if reply.is_from_staff { <span class="badge primary">"Staff"</span> }
      <small class="muted">
        <RelativeTime at={reply.written_at} is_past={true}/>
        if reply.is_edited { " · edited" }
      </small>
      <span class="reply-buttons">
        if reply.may_edit and not @is_editing {
          <button
            class="ghost icon small"
            aria-label="Edit your reply"
            on.click={@is_editing = true}
          >
            <Icon name={icons.pencil}/>
          </button>
        }
        if reply.may_delete {
          <button
            class="ghost icon small"
            aria-label="Delete {reply.author}'s reply"
            on.click={
              if await dialog.confirm(
                "Delete this reply?",
                accept: "Delete",
                is_destructive: true,
              ) {
                await Server.replies.delete(problem_id, number, @decision.seen)
              }
            }
          >
            <Icon name={icons.trash_2}/>
          </button>
        }
      </span>
    </div>
    if @is_editing {
      <ReplyEditor
        problem_id={problem_id}
        number={number}
        words={reply.words}
        on.close={@is_editing = false}
      />
    } else {
      <p class="words">{reply.words.text}</p>
    }
  </li>
}

view ReplyEditor(problem_id: Text, number: Text, words: Words, on.close) {
  var draft = Draft.of(words.text)

  <form
    edits={edit @draft}
    key={(problem_id, number, words.position)}
    on.submit={
      await Server.replies.update(problem_id, number, words.position, form)
      on.close()
    }
  >
    <div>
      <textarea aria-label="Edited reply" value={edit @draft} required autofocus></textarea>
    </div>
    <footer>
      <button type="button" on.click={on.close()}>"Cancel"</button>
      <button class="primary">"Save reply"</button>
    </footer>
  </form>
}
