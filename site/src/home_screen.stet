// The first screen lists the problems by assignment.
import icons { Icon }
import ../../src/problems { ListedProblem }
import ./layout { Shell }
import ./quantities { quantity, thread_address }
import ./thread_parts { NumberNote, ThreadRow, has_news }

view HomeScreen() at "/" in Shell {
  live course = await Server.problems.list()

  <header>
    <hgroup>
      <h1>"Problems"</h1>
      <p>"Each result has its own thread, for everyone who got the same number."</p>
    </hgroup>
    if @course.may_manage {
      <a class="button primary" href="/new-problem"><Icon name={icons.plus}/>"Add a problem"</a>
    }
  </header>
  if @course.assignments.is_empty() { <p class="empty">"No problems have been posted yet."</p> }
  <News problems={@course.assignments.flat_map(assignment => assignment.problems)}/>
  for assignment in @course.assignments {
    <section>
      <h2>{assignment.name}</h2>
      <ul class="problem-cards">
        for listed in assignment.problems { <ProblemCard listed={listed}/> }
      </ul>
    </section>
  }
}

view News(problems: List<ListedProblem>) {
  if problems.any(listed => listed.own_threads.any(has_news)) {
    <div class="card news">
      <h2>"New in your threads"</h2>
      <ul class="list">
        for listed in problems {
          for summary in listed.own_threads.filter(has_news) key summary.number {
            <ThreadRow
              problem_id={listed.id}
              problem={listed.problem}
              summary={summary}
              names_problem={true}
            />
          }
        }
      </ul>
    </div>
  }
}

view ProblemCard(listed: ListedProblem) {
  <li class="card problem-card">
    <h3><a href="/problems/{listed.id}">{listed.problem.title}</a></h3>
    <p class="muted excerpt">{listed.problem.statement}</p>
    <p class="row chips">
      if listed.problem.is_closed {
        <span class="badge"><Icon name={icons.lock}/>"Closed"</span>
      }
      if listed.progress is some(progress) {
        <span class="badge" class.success={progress.solved > 0}>
          "{progress.solved} got it right"
        </span>
        if progress.unexplained > 0 {
          <span class="badge primary">
            "{progress.unexplained.with_noun("wrong answer", "wrong answers")} to explain"
          </span>
        }
      }
      if listed.progress is none and listed.own_threads.is_empty() {
        <small class="muted">"Not tried"</small>
      }
      for summary in listed.own_threads key summary.number {
        <a
          class="badge chip-link"
          class.success={summary.is_correct}
          class.warning={not summary.is_correct}
          href={thread_address(listed.id, summary.number)}
        >
          if summary.is_correct {
            <Icon name={icons.check} aria-label="Right"/>
          } else {
            <Icon name={icons.message_circle} aria-label="Wrong"/>
          }
          {quantity(summary.number, listed.problem)}
          <NumberNote summary={summary}/>
        </a>
      }
    </p>
  </li>
}
