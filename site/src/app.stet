// The page. Each screen is a view with an address, in one of the files that's imported here.
import calls { CallError }
import site
import ./account_screen
import ./balance_screen
import ./board_screen
import ./family_screen
import ./join_screen
import ./landing { Landing }
import ./layout { Layout }
import ./need_screen
import ./plan_screens
import ./reset_screens
import ./routine_forms
import ./share_screen

const config = site.Config {}

// This takes a screen's place if there's no such address, or if a query that the screen awaits is
// refused.
view ErrorPage(error: CallError) at else in Layout {
  // If a session has just ended, the layout is already offering a sign-in.
  if error.kind is :signed_out and not Server.session_ended {
    <Landing/>
  } else {
    <div class="empty stack">
      <h1>{error.message}</h1>
      <a href="/">"Go to your share"</a>
    </div>
  }
}
