// The thread for one number.
import avatar { Avatar }
import widgets/tabs
import ../../src/news
import ../../src/replies
import ../../src/threads { ShownThread }
import ./discussion { Discussion }
import ./layout { Shell }
import ./pin_parts { ThreadPin }
import ./pointers { Pointers }
import ./quantities { quantity, with_unit }
import ./thread_parts { NumberNote, Verdict, has_unread }
import ./workings { Workings }

type Section = discussion | working

view ThreadScreen(
  problem_id: Text,
  number: Text,
  edit section: Section = :discussion,
) at "/problems/{problem_id}/threads/{number}" in Shell {
  live thread = await Server.threads.show(problem_id, number)
  live listed = await Server.replies.list(problem_id, number)
  live problem = @thread.problem
  live heading = quantity(@thread.summary.number, @problem)
  live newest = (@listed.last()?.words.position else 0, @thread.pin?.revision)

  task mark_read {
    run while @section is :discussion and has_unread(@thread.summary)
    restart on @newest

    // If this fails, the thread is just still shown as new, which isn't worth an interruption.
    await Server.news.mark_read(problem_id, number, @newest.0, @newest.1) catch _ {}
  }

  // This only runs as the thread opens, since nobody may be looking at one that was left open.
  task mark_verdict_seen {
    if @thread.summary.has_new_verdict {
      await Server.news.mark_verdict_seen(problem_id, number, @thread.summary.is_correct) catch _ {}
    }
  }

  <title>"{@heading} · {@problem.title}"</title>
  <header class="thread-header">
    <p class="crumbs muted">
      <a href="/">{@problem.assignment}</a>
      " / "
      <a href="/problems/{problem_id}">{@problem.title}</a>
    </p>
    <div class="row">
      <h1>{@heading}</h1>
      <NumberNote summary={@thread.summary}/>
      <Verdict is_correct={@thread.summary.is_correct}/>
    </div>
    <div class="row company">
      <span class="faces" aria-hidden="true">
        for i, classmate in @thread.classmates if i < 6 key i { <Avatar name={classmate.name}/> }
      </span>
      <p>{company(@thread)}</p>
    </div>
  </header>
  <div class="with-aside">
    <div class="stack">
      if not @thread.summary.is_correct {
        <ThreadPin problem_id={problem_id} thread={@thread}/>
      }
      <tabs.Tabs
        id="thread"
        aria-label="Parts of the thread"
        items={Section.all}
        selected={@section}
        on.select={@section = value}
      >
        view label(item) {
          match item {
            :discussion => "Discussion ({@listed.size})"
            :working => "Working ({@thread.classmates.count(it => not it.working.text.is_blank())})"
          }
        }
      </tabs.Tabs>
      // Both stay drawn, so that a reply isn't lost when its author looks at someone's working.
      <tabs.Panel id="thread">
        <div class="stack" hidden={@section is not :discussion}>
          <Discussion problem_id={problem_id} number={number} listed={@listed}/>
        </div>
        <div hidden={@section is not :working}>
          <Workings problem_id={problem_id} number={number} thread={@thread}/>
        </div>
      </tabs.Panel>
    </div>
    <aside class="stack">
      <div class="card stack">
        <h2>"The question"</h2>
        <p class="statement">{@problem.statement}</p>
        if @thread.answer is some(answer) {
          <p><span class="badge success">"Answer: {with_unit(answer, @problem.unit)}"</span></p>
        }
        if @thread.may_try_again and not @thread.summary.is_correct {
          <p><a class="button" href="/problems/{problem_id}">"Try again"</a></p>
        }
      </div>
      <Pointers problem_id={problem_id} thread={@thread}/>
    </aside>
  </div>
}

// Says who else got this number, and how many of them have got past it.
fn company(thread: ShownThread) -> Text {
  who = match (thread.classmates.any(it => it.is_me), thread.summary.headcount) {
    (true, 1) => "You're the first to get this number."
    (true, all) => "You and {(all - 1).with_noun("classmate", "classmates")} got this number."
    (false, all) => "{all.with_noun("student", "students")} got this number."
  }

  solved = thread.solved_count
  if thread.summary.is_correct or solved == 0 { return who }
  "{who} {solved} {if solved == 1 { "has" } else { "have" }} also found the right answer."
}
