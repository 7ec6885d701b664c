// The ways that a thread is shown on more than one screen.
import icons { Icon }
import ../../src/rows { Problem }
import ../../src/summaries { Summary }
import ./quantities { note_text, quantity, thread_address }

pub view Verdict(is_correct: Bool) {
  if is_correct {
    <span class="badge success"><Icon name={icons.check}/>"Right answer"</span>
  } else {
    <span class="badge warning">"Wrong answer"</span>
  }
}

pub view NumberNote(summary: Summary) {
  if summary.note is some(note) { <span class="note">{note_text(note)}</span> }
}

pub fn has_unread(summary: Summary) -> Bool { summary.unread > 0 or summary.has_unread_pin }
pub fn has_news(summary: Summary) -> Bool { has_unread(summary) or summary.has_new_verdict }

pub view ThreadRow(
  problem_id: Text,
  problem: Problem,
  summary: Summary,
  names_problem: Bool = false,
) {
  <li class="thread-row">
    <div>
      <div class="noted">
        <a class="quantity" href={thread_address(problem_id, summary.number)}>
          {quantity(summary.number, problem)}
        </a>
        <NumberNote summary={summary}/>
      </div>
      if summary.slip is some(slip) { <p class="slip"><Icon name={icons.pin}/>{slip}</p> }
      <small>
        if names_problem { "{problem.title} · " }
        "{summary.headcount.with_noun("student", "students")} · "
        {summary.reply_count.with_noun("reply", "replies")}
      </small>
    </div>
    <span class="row facts">
      if summary.has_new_verdict {
        <span class="badge primary">
          if summary.is_correct { "Now right" } else { "Now wrong" }
        </span>
      }
      if summary.has_unread_pin { <span class="badge primary">"New explanation"</span> }
      if summary.unread > 0 {
        <span class="badge primary">{summary.unread.with_noun("new reply", "new replies")}</span>
      }
      <Verdict is_correct={summary.is_correct}/>
    </span>
  </li>
}
