// One problem.
import icons { Icon }
import ../../src/crowds
import ../../src/problems { ShownProblem }
import ../../src/rows { Problem }
import ./crowd_table { CrowdTable }
import ./layout { Shell }
import ./quantities { with_unit }
import ./result_form { ResultForm }
import ./thread_parts { ThreadRow }

// A pointer's link fills in `result`.
view ProblemScreen(id: Text, result: Text = "") at "/problems/{id}" in Shell {
  live shown = await Server.problems.show(id)
  live problem = @shown.problem

  <title>{@problem.title}</title>
  <header>
    <hgroup>
      <p class="crumbs"><a href="/">{@problem.assignment}</a></p>
      <h1>{@problem.title}</h1>
    </hgroup>
    if @shown.may_manage {
      <a class="button" href="/problems/{id}/edit"><Icon name={icons.pencil}/>"Edit"</a>
    }
  </header>
  <div class="card stack">
    <p class="statement">{@problem.statement}</p>
    <p class="row facts">
      if @shown.answer is some(answer) {
        <span class="badge success">"Answer: {with_unit(answer, @problem.unit)}"</span>
      }
      <span class="badge">
        {@problem.digits.with_noun("significant digit", "significant digits")}
      </span>
      <span class="badge">"{@problem.tries.with_noun("try", "tries")} each"</span>
    </p>
  </div>
  if @shown.may_enter {
    <OwnResults id={id} shown={@shown} suggested={result}/>
  } else {
    <ClassResults id={id} problem={@problem}/>
  }
}

view OwnResults(id: Text, shown: ShownProblem, suggested: Text) {
  live tries_left = shown.problem.tries - shown.own_threads.size

  <div class="halves">
    if @tries_left > 0 {
      <ResultForm
        problem_id={id}
        problem={shown.problem}
        tries_left={@tries_left}
        suggested={suggested}
      />
    } else {
      <p class="empty">
        "You've used all your tries on this problem. Your threads are still open."
      </p>
    }
    <div class="stack">
      <h2>"Your threads"</h2>
      if shown.own_threads.is_empty() {
        <p class="empty">"Enter a result to see who else got it."</p>
      }
      <ul class="list">
        for summary in shown.own_threads key summary.number {
          <ThreadRow problem_id={id} problem={shown.problem} summary={summary}/>
        }
      </ul>
    </div>
  </div>
}

view ClassResults(id: Text, problem: Problem) {
  live found = Server.crowds.of_problem(id)

  <h2>"What the class got"</h2>
  if @found is some(all) {
    <CrowdTable
      crowds={all}
      problems={Map.of([problem], it => (id, it))}
      names_problem={false}
      empty="Nobody has entered a result yet."
    />
  }
}
