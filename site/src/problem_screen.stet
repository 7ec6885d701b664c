// One problem.
import icons { Icon }
import ../../src/crowds
import ../../src/manage
import ../../src/pins
import ../../src/problems { ShownProblem }
import ../../src/rows { Problem }
import ./crowd_table { CrowdTable }
import ./layout { Shell }
import ./pin_table { PinTable }
import ./quantities { percentage, with_unit }
import ./result_form { ResultForm }
import ./thread_parts { ThreadRow }

// A pointer's link fills in `result`.
view ProblemScreen(id: Text, result: Text = "") at "/problems/{id}" in Shell {
  live shown = await Server.problems.show(id)
  live problem = @shown.problem

  <title>{@problem.title}</title>
  <header>
    <hgroup>
      <p class="crumbs"><a href="/">{@problem.assignment}</a></p>
      <h1>{@problem.title}</h1>
    </hgroup>
    if @shown.may_manage {
      <div class="row">
        <button on.click={await Server.manage.set_closed(id, not @problem.is_closed)}>
          if @problem.is_closed { "Reopen" } else { "Close to new results" }
        </button>
        <a class="button" href="/problems/{id}/edit"><Icon name={icons.pencil}/>"Edit"</a>
      </div>
    }
  </header>
  <div class="card stack">
    <p class="statement">{@problem.statement}</p>
    <p class="row facts">
      if @shown.answer is some(answer) {
        <span class="badge success">"Answer: {with_unit(answer, @problem.unit)}"</span>
      }
      <span class="badge">
        {@problem.digits.with_noun("significant digit", "significant digits")}
      </span>
      if @problem.margin > 0 {
        <span class="badge">"{percentage(@problem.margin)} margin"</span>
      }
      <span class="badge">"{@problem.tries.with_noun("try", "tries")} each"</span>
      if @problem.is_closed {
        <span class="badge"><Icon name={icons.lock}/>"Closed"</span>
      }
    </p>
  </div>
  if @shown.is_student {
    <OwnResults id={id} shown={@shown} suggested={result}/>
  } else {
    <ClassResults id={id} problem={@problem}/>
  }
}

view OwnResults(id: Text, shown: ShownProblem, suggested: Text) {
  live tries_left = shown.problem.tries - shown.own_threads.size

  <div class="halves">
    if shown.why_no_try is some(reason) {
      <p class="empty">{reason}</p>
    } else {
      <ResultForm
        problem_id={id}
        problem={shown.problem}
        tries_left={@tries_left}
        suggested={suggested}
      />
    }
    <div class="stack">
      <h2>"Your threads"</h2>
      if shown.own_threads.is_empty() {
        <p class="empty">"Each result that you enter has its thread here."</p>
      }
      <ul class="list">
        for summary in shown.own_threads key summary.number {
          <ThreadRow problem_id={id} problem={shown.problem} summary={summary}/>
        }
      </ul>
    </div>
  </div>
}

view ClassResults(id: Text, problem: Problem) {
  live found = Server.crowds.of_problem(id)
  live explanations = Server.pins.list(id)

  <h2>"What the class got"</h2>
  if @found is some(all) {
    <CrowdTable
      crowds={all}
      problems={Map.of([problem], it => (id, it))}
      names_problem={false}
      empty="Nobody has entered a result yet."
    />
  }
  if @explanations is some(listed) {
    <PinTable problem_id={id} unit={problem.unit} listed={listed}/>
  }
}
