// Where a student enters a result.
import router
import widgets/toasts
import ../../share/notation { NumberText }
import ../../src/results
import ../../src/rows { Problem, Working }
import ./quantities { quantity, thread_address }

pub view ResultForm(problem_id: Text, problem: Problem, tries_left: Int, suggested: Text) {
  var typed = suggested

  action enter(result: NumberText, working: Working) {
    skip if running

    landing = await Server.results.enter(problem_id, result, working, problem.unit)
    if not landing.is_new {
      toasts.show("You already had this number, so it didn't use a try.")
    }

    @typed = ""
    router.push(thread_address(problem_id, landing.number))
  }

  <form class="card" key={problem_id} on.submit={enter(form)}>
    <h2>"What did you get?"</h2>
    <div>
      <label>
        "Your result"
        <span class="input result-input">
          <input
            name="result"
            aria-label="Your result"
            value={edit @typed}
            autocomplete="off"
            required
          />
          {problem.unit}
        </span>
      </label>
    </div>
    // A misread number would cost a try, so the student sees how it's read before they send it.
    <p class="muted reading" role="status">
      if notation.read(@typed) is some(number) {
        "You'll join the thread for {quantity(number, problem)}."
      } else {
        "Write it as 0.0250, 2.5e-2 or 2.5 x 10^-2, without the unit."
      }
    </p>
    <div>
      <label>
        "Your working (optional)"
        <textarea name="working" class="working" rows="4"></textarea>
      </label>
    </div>
    <footer>
      <span class="muted">"{tries_left.with_noun("try", "tries")} left"</span>
      <button class="primary">"Find my thread"</button>
    </footer>
  </form>
}
