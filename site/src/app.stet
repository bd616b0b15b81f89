// The page. Each screen is a view with an address, in one of the files that's imported here.
import calls { CallError }
import site
import ./layout { Layout }
import ./account_screen
import ./case_screen
import ./evidence_screen
import ./home_screen
import ./line_screen
import ./people_screen
import ./reset_screens
import ./review_screen
import ./setup_screen
import ./trip_screens
import ./welcome { NotLetIn, Welcome }

// Phones are shared, and a draft of a trip would tell the next person whose it was.
const config = site.Config { erase_unsent_at_sign_out: true }

// This takes a screen's place if there's no such address, or if a query that the screen awaits is
// refused.
view ErrorPage(error: CallError) at else in Layout {
  // If a session has just ended, the layout is already offering a sign-in.
  if error.kind is :signed_out and not Server.session_ended {
    <Welcome/>
  } else if error.code == "not_let_in" {
    <NotLetIn/>
  } else {
    <div class="empty">
      <h1>{error.message}</h1>
      <a href="/">"Go to your trips"</a>
    </div>
  }
}
