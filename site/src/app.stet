// The page. Each screen is a view with an address, in one of the files that are imported here.
import calls { CallError }
import site
import ./layout { Layout, Masthead }
import ./account_screen
import ./archive_screen
import ./circle_screen
import ./desk_screen
import ./handover_screen
import ./journey_screen
import ./people_screen
import ./reset_screens
import ./shift_screens
import ./sign_in { SignInForm }
import ../../src/handover

// No screen accepts a newer list than the one that the person has read.
claim before Server.handover.accept(_, revision) {
  any handover_screen.Reading.revision_read() returned read { revision.value == read }
}

// The page's settings, which are all Stet's defaults.
const config = site.Config {}

// This takes a screen's place if there's no such address, or if a query that the screen awaits is
// refused.
view ErrorPage(error: CallError) at else in Layout {
  // If a session has just ended, the layout is already offering a sign-in.
  if error.kind is :signed_out and not Server.session_ended {
    <Masthead>
      <SignInForm/>
      <p class="muted">"New here? Ask your supervisor for an invitation."</p>
    </Masthead>
  } else {
    <div class="empty">
      <h1>{error.message}</h1>
      <a class="button" href="/">"Go to the desk"</a>
    </div>
  }
}
