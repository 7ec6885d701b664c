// The staff's list of wrong answers, across all the problems.
import ../../src/crowds { Crowd }
import ./crowd_table { CrowdTable }
import ./layout { Shell }

view WorklistScreen() at "/wrong-answers" in Shell {
  live worklist = await Server.crowds.worklist()
  live unexplained = @worklist.wrong_answers.filter(crowd => crowd.summary.slip is none)
  live all_results = headcount(@worklist.wrong_answers)

  <title>"Wrong answers"</title>
  <header>
    <hgroup>
      <h1>"Wrong answers"</h1>
      <p>"The most crowded come first. One explanation reaches everyone who got that number."</p>
    </hgroup>
  </header>
  <dl class="stats wide-only">
    <div><dt>"Different wrong answers"</dt><dd>"{@worklist.wrong_answers.size}"</dd></div>
    <div><dt>"Not explained yet"</dt><dd>"{@unexplained.size}"</dd></div>
    <div>
      <dt>"Wrong results that have an explanation"</dt>
      <dd>"{@all_results - headcount(@unexplained)} of {@all_results}"</dd>
    </div>
  </dl>
  <CrowdTable
    crowds={@worklist.wrong_answers}
    problems={@worklist.problems}
    names_problem={true}
    empty="No open problem has a wrong answer."
  />
}

fn headcount(threads: [Crowd]) -> Int { threads.sum(crowd => crowd.summary.headcount) }
