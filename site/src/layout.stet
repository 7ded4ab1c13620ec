// What the screens share.
import avatar { Avatar }
import icons { Icon }
import router
import widgets/toasts
import ../../src/account
import ./keys { KeyFrame, WayBack }
import ./received_messages { NewMessagesTitle }
import ./sign_in { SignInAgain }

// Goes around every screen.
pub view Layout(children: view()) {
  <title>"Fewest Presses"</title>
  if Server.session_ended { <SignInAgain/> }

  // An invisible screen keeps its typing and its scroll position.
  <div class.signed-out={Server.session_ended}>children()</div>

  // The last title wins, and the screen's may be private.
  if Server.session_ended { <title>"Sign in again"</title> }
}

// Goes around the screens that need no account.
pub view Lobby(children: view()) in Layout {
  <main class="flow narrow">children()</main>
}

// Goes around the screens of someone who has signed in.
pub view Shell(children: view()) in Layout {
  live me = await Server.account.me()

  task live { await Server.follow_changes() }

  <KeyFrame is_hers={@me.is_answerer}>
    view top_bar() {
      <a class="brand" href="/"><Logo/>"Fewest Presses"</a>
      <nav>
        if @me.is_answerer {
          <NavLink to="/inbox"><Icon name={icons.inbox}/>"Inbox"</NavLink>
          <NavLink to="/favorites"><Icon name={icons.heart}/>"Favorites"</NavLink>
          <NavLink to="/phrases"><Icon name={icons.message_circle}/>"Phrases"</NavLink>
          <NavLink to="/buttons"><Icon name={icons.sliders_horizontal}/>"Buttons"</NavLink>
        } else {
          <NavLink to="/"><Icon name={icons.message_circle}/>"Questions"</NavLink>
        }
        if @me.is_organizer {
          <NavLink to="/people"><Icon name={icons.users}/>"People"</NavLink>
        }
      </nav>
      <a class="row account-link" href="/account" aria-label="Your account">
        <Avatar name={@me.name}/>
        <span class="wide-only">{@me.name}</span>
      </a>
    }
    children()
    if @me.is_answerer { <WayBack/> }
    if not @me.is_answerer and @me.answerer_name is some(her_name) {
      <NewMessagesTitle her_name={her_name}/>
    }
    <toasts.ToastList/>
  </KeyFrame>
}

view NavLink(to: Href, children: view()) {
  live is_current = to == "/{router.segments().first() else ""}"

  <a href={to} aria-current={if @is_current { "page" }}>
    children()
  </a>
}

// Her two buttons.
pub view Logo() {
  <svg class="logo" viewBox="0 0 44 20" aria-hidden="true">
    <circle class="left" cx="10" cy="10" r="10"/>
    <circle class="right" cx="34" cy="10" r="10"/>
  </svg>
}

// An input and its label. If what's typed is refused, Stet puts the reason after the label, inside
// the div.
pub view Field(label: Str, ...input) {<div><label>{label} <input .../></label></div>}
