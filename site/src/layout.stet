// What the screens share.
import avatar { Avatar }
import icons { Icon }
import router
import widgets/dialog
import widgets/toasts
import ../../src/account
import ./dartboard { Dartboard }
import ./sign_in { SignInAgain }

// Goes around every screen.
pub view Layout(children: view()) {
  // This is how a turn reaches the opponent's screen.
  task live { await Server.follow_changes() }

  <title>"Moving Starts"</title>
  if Server.session_ended { <SignInAgain/> }

  // An invisible screen keeps its typing and its scroll position.
  <div class.signed-out={Server.session_ended}>children()</div>
  <dialog.ConfirmDialog/>
  <toasts.ToastList/>

  // The last title wins, and the screen's may be private.
  if Server.session_ended { <title>"Sign in again"</title> }
}

// Goes around the screens that someone sees before they're in.
pub view Doorstep(children: view()) in Layout { <UnderPubSign>children()</UnderPubSign> }

// The error page draws this itself, since it only gets layouts that the refused screen was in.
pub view UnderPubSign(children: view()) {
  <main class="flow doorstep">
    <div class="pub-sign">
      <Dartboard/>
      <strong>"Moving Starts"</strong>
      <p class="muted">"Every win makes your next start longer."</p>
    </div>
    children()
  </main>
}

// Goes around the screens that need an account.
pub view Shell(children: view()) in Layout {
  live me = await Server.account.me()

  <div class="shell">
    <header class="dark">
      <a class="brand" href="/"><Dartboard/>"Moving Starts"</a>
      <nav>
        <NavLink section="" href="/"><Icon name={icons.target}/>"Board"</NavLink>
        if @me.game_id is some(id) {
          <NavLink section="games" href="/games/{id}" class="your-game">
            <Icon name={icons.swords}/>"Your game"
          </NavLink>
        }
        <NavLink section="seasons" href="/seasons"><Icon name={icons.trophy}/>"Seasons"</NavLink>
        if @me.role is :landlord {
          <NavLink section="landlord" href="/landlord">
            <Icon name={icons.sliders_horizontal}/>"Limits"
          </NavLink>
          <NavLink section="people" href="/people"><Icon name={icons.users}/>"People"</NavLink>
        }
      </nav>
      <a class="row me" href="/account" aria-label="Your account">
        <Avatar name={@me.name}/>
        <span class="wide-only">{@me.name}</span>
      </a>
    </header>
    children()
  </div>
}

// `section` is the first part of the addresses under this link.
view NavLink(section: Str, children: view(), ...a) {
  <a aria-current={if (router.segments().first() else "") == section { "page" }} ...>
    children()
  </a>
}

// An input and its label. If what's typed is refused, Stet puts the reason after the label, inside
// the div.
pub view Field(label: Str, ...input) {<div><label>{label} <input .../></label></div>}
