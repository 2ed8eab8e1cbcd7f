// The page. Each screen is a view with an address, in one of the files that's imported here.
import calls { CallError }
import site
import ./layout { Layout, UnderPubSign }
import ./account_screen
import ./board_screen
import ./game_screen
import ./landlord_screen
import ./people_screen
import ./reset_screens
import ./season_screens
import ./sign_in { SignInForm }

const config = site.Config {}

// This takes a screen's place if there's no such address, or if a query that the screen awaits is
// refused.
view ErrorPage(error: CallError) at else in Layout {
  <UnderPubSign><Refusal error={error}/></UnderPubSign>
}

view Refusal(error: CallError) {
  // If a session has just ended, the layout is already offering a sign-in.
  if error.kind is :signed_out and not Server.session_ended {
    <SignInForm/>
  } else {
    <div class="card stack">
      <h1>{error.message}</h1>
      if error.code == "waiting" {
        <p class="muted">"The board will open here as soon as they do."</p>
        <a href="/account">"Your account"</a>
      } else {
        <a href="/">"Back to the board"</a>
      }
    </div>
  }
}
