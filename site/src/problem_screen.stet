// One problem.
import icons { Icon }
import ../../src/problems
import ./layout { Shell }
import ./quantities { with_unit }

view ProblemScreen(id: Text) at "/problems/{id}" in Shell {
  live shown = await Server.problems.show(id)
  live problem = @shown.problem

  <title>{@problem.title}</title>
  <header>
    <hgroup>
      <p class="crumbs"><a href="/">{@problem.assignment}</a></p>
      <h1>{@problem.title}</h1>
    </hgroup>
    if @shown.may_manage {
      <a class="button" href="/problems/{id}/edit"><Icon name={icons.pencil}/>"Edit"</a>
    }
  </header>
  <div class="card stack">
    <p class="statement">{@problem.statement}</p>
    <p class="row facts">
      if @shown.answer is some(answer) {
        <span class="badge success">"Answer: {with_unit(answer, @problem.unit)}"</span>
      }
      <span class="badge">
        {@problem.digits.with_noun("significant digit", "significant digits")}
      </span>
      <span class="badge">"{@problem.tries.with_noun("try", "tries")} each"</span>
    </p>
  </div>
}
