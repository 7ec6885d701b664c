// The staff's list of wrong answers, across all the problems.
import ../../src/crowds
import ./crowd_table { CrowdTable }
import ./layout { Shell }

view WorklistScreen() at "/wrong-answers" in Shell {
  live worklist = await Server.crowds.worklist()
  live unexplained = @worklist.wrong_answers.filter(crowd => crowd.summary.slip is none)

  <title>"Wrong answers"</title>
  <header>
    <hgroup>
      <h1>"Wrong answers"</h1>
      <p>"The most crowded come first. One explanation reaches everyone who got that number."</p>
    </hgroup>
  </header>
  <dl class="stats">
    <div><dt>"Wrong answers"</dt><dd>"{@worklist.wrong_answers.size}"</dd></div>
    <div><dt>"Not explained yet"</dt><dd>"{@unexplained.size}"</dd></div>
    <div>
      <dt>"Shared and not explained"</dt>
      <dd>"{@unexplained.count(crowd => crowd.summary.headcount > 1)}"</dd>
    </div>
  </dl>
  <CrowdTable
    crowds={@worklist.wrong_answers}
    problems={@worklist.problems}
    names_problem={true}
    empty="There are no wrong answers so far."
  />
}
