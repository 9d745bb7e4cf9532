// What the screens share.
import avatar { Avatar }
import icons { Icon }
import router
import widgets/dialog
import widgets/menus
import widgets/toasts
import ../../src/account { Me }
import ./sign_in { SignInAgain }

// Goes around every screen.
pub view Layout(children: view()) {
  <title>"Match Day Switch-Off Plan"</title>
  if Server.session_ended { <SignInAgain/> }

  // An invisible screen keeps its typing and its scroll position.
  <div class.signed-out={Server.session_ended}>
    children()
    <dialog.ConfirmDialog/>
  </div>

  // The last title wins, and the screen's may be private.
  if Server.session_ended { <title>"Sign in again"</title> }
}

// Goes around the screens that a visitor can reach.
pub view Lobby(children: view()) in Layout { <FrontDoor>children()</FrontDoor> }

pub view FrontDoor(children: view()) {
  <main class="flow lobby">
    <div class="pitch dark">
      <p class="wordmark"><Icon name={icons.toggle_left}/>"Match Day Switch-Off Plan"</p>
      <p class="muted">"Agree what goes off first, before the crowd arrives."</p>
    </div>
    children()
  </main>
}

// Goes around the screens that need an account.
pub view Shell(children: view()) in Layout {
  live me = await Server.account.me()

  task live { await Server.follow_changes() }

  <div class="shell">
    <header>
      <a class="brand" href="/"><Icon name={icons.toggle_left}/>"Switch-Off Plan"</a>
      <nav>
        <a href="/" aria-current={current("matches")}><Icon name={icons.trophy}/>"Matches"</a>
        <a href="/features" aria-current={current("features")}>
          <Icon name={icons.blocks}/>"Features"
        </a>
        <a href="/ranking" aria-current={current("ranking")}>
          <Icon name={icons.list_ordered}/>"Ranking"
        </a>
        <a href="/history" aria-current={current("history")}>
          <Icon name={icons.scroll_text}/>"History"
        </a>
        if @me.is_admin {
          <a href="/people" aria-current={current("people")}><Icon name={icons.users}/>"People"</a>
        }
      </nav>
      <div class="row"><AccountMenu me={@me}/></div>
    </header>
    <main class="flow">children()</main>
  </div>
  <toasts.ToastList/>
}

// A link's `aria-current`, which marks the section that's open.
fn current(section: Str) -> Literal? {
  if (router.segments().first() else "matches") == section { "page" } else { none }
}

view AccountMenu(me: Me) {
  <menus.Menu aria-label="Account" class="ghost">
    view label() {
      <Avatar name={me.name}/>
      <span class="wide-only">{me.name}</span>
      <span class="badge">{me.role.title}</span>
    }
    <menus.MenuLink href="/account">"Change your password"</menus.MenuLink>
    <menus.MenuItem on.click={Server.sign_out("/")}>"Sign out"</menus.MenuItem>
  </menus.Menu>
}

// An input and its label. If what's typed is refused, Stet puts the reason after the label, inside
// the div.
pub view Field(label: Str, hint: Str = "", ...input) {
  <div class="field">
    <label>{label} <input .../></label>
    if not hint.is_empty() { <small class="muted">{hint}</small> }
  </div>
}
