// The page. Each screen is a view with an address, and is only served if its file is imported here.
import calls { CallError }
import icons { Icon }
import site
import ./layout { Layout }
import ./account_screen
import ./home_screen
import ./manage_screens
import ./people_screen
import ./problem_screen
import ./reset_screens
import ./sign_in { Welcome }
import ./thread_screen
import ./worklist_screen

const config = site.Config {}

// This takes a screen's place if there's no such address, or if a query that the screen awaits is
// refused.
view ErrorPage(error: CallError) at else in Layout {
  // If a session has just ended, the layout is already offering a sign-in.
  if error.kind is :signed_out and not Server.session_ended {
    <Welcome/>
  } else {
    <div class="refusal">
      <Icon name={if error.kind is :forbidden { icons.lock } else { icons.flask_conical_off }}/>
      <h1>{error.message}</h1>
      <a class="button" href="/">"Back to the problems"</a>
    </div>
  }
}
