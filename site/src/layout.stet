// The frames that go around the screens.
import avatar { Avatar }
import icons { Icon }
import router
import widgets/dialog
import widgets/toasts
import ../../src/account
import ./mention_check { MentionsDialog }
import ./sign_in { SignInAgain }

// Goes around every screen.
view Layout(children: view()) {
  <title>"Even Footing"</title>
  if Server.session_ended { <SignInAgain/> }

  // An invisible screen keeps its typing and its scroll position.
  <div class.signed-out={Server.session_ended}>children()</div>
  <dialog.ConfirmDialog/>
  <toasts.ToastList/>

  // The last title wins, and the screen's may be private.
  if Server.session_ended { <title>"Sign in again"</title> }
}

// Goes around the screens that a visitor can see.
pub view Lobby(children: view()) in Layout { <main class="flow narrow lobby">children()</main> }

// Goes around the screens that need an account.
pub view Shell(children: view()) in Layout {
  live me = await Server.account.me()

  task live { await Server.follow_changes() }

  <div class="shell">
    <header class="dark masthead">
      <Brand/>
      if @me.is_on_team {
        <nav>
          <NavLink section="planes"><Icon name={icons.plane}/>"Planes"</NavLink>
          <NavLink section="bidders">
            <Icon name={icons.building}/>"Bidders"
          </NavLink>
          <NavLink section="questions"><Icon name={icons.message_circle}/>"Questions"</NavLink>
          <NavLink section="record"><Icon name={icons.scroll_text}/>"Record"</NavLink>
          <NavLink section="team"><Icon name={icons.users}/>"Team"</NavLink>
        </nav>
      }
      <div class="row">
        <a class="row account-link" href="/account" aria-label="Your account">
          <Avatar name={@me.name} class="light"/>
          <span class="wide-only">{@me.name}</span>
        </a>
        <button class="ghost small" on.click={Server.sign_out("/")}>"Sign out"</button>
      </div>
    </header>
    <main class="flow">children()</main>
    <MentionsDialog/>
  </div>
}

// The link is marked as current on any address that's under its own.
view NavLink(section: Str, children: view()) {
  live is_current = router.segments().first() == section

  <a href="/{section}" aria-current={if @is_current { "page" }}>
    children()
  </a>
}

pub view Brand() {
  <a class="brand" href="/"><Icon name={icons.scale}/>"Even Footing"</a>
}

// An input and its label. If what's typed is refused, Stet puts the reason after the label, inside
// the div.
pub view Field(label: Str, ...input) {<div><label>{label} <input .../></label></div>}

// A link from a screen up to the one that lists it.
pub view BackLink(label: Str, ...a) {
  <a class="back-link" ...><Icon name={icons.arrow_left}/>{label}</a>
}
