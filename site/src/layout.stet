// What the screens share.
import avatar { Avatar }
import icons { Icon }
import router
import widgets/dialog
import widgets/menus
import widgets/toasts
import ../../src/account
import ../../src/circles
import ./sign_in { SignInAgain }

// Goes around every screen.
pub view Layout(children: view()) {
  <title>"A Place in a Mahber"</title>
  if Server.session_ended { <SignInAgain/> }

  // An invisible screen keeps its typing and its scroll position.
  <div class.signed-out={Server.session_ended}>
    children()
    <dialog.ConfirmDialog/>
    <toasts.ToastList/>
  </div>

  // The last title wins, and the screen's may be private.
  if Server.session_ended { <title>"Sign in again"</title> }
}

// Goes around the screens that a visitor can open.
pub view VisitorLayout(children: view()) in Layout {
  <div class="woven-band"></div>
  <main class="flow narrow">children()</main>
}

// Goes around the screens that need an account.
pub view Shell(children: view()) in Layout {
  live name = await Server.account.my_name()
  live is_staff = await Server.account.is_staff()
  live leadership = await Server.circles.leadership()

  task live { await Server.follow_changes() }

  <div class="shell">
    <header>
      <a class="brand" href="/"><Icon name={icons.church}/>"A Place in a Mahber"</a>
      <nav>
        <a href="/" aria-current={current("")}><Icon name={icons.users}/>"Mahber"</a>
        if @leadership is :leads(waiting) {
          <a href="/lead" aria-current={current("lead")}>
            <Icon name={icons.hand_heart}/>
            if waiting > 0 { "Lead ({waiting} waiting)" } else { "Lead" }
          </a>
        } else if @leadership is :may_start {
          <a href="/start" aria-current={current("start")}>
            <Icon name={icons.plus}/>"Start a circle"
          </a>
        }
        <a href="/household" aria-current={current("household")}>
          <Icon name={icons.house}/>"Household"
        </a>
        if @is_staff {
          <a href="/parish" aria-current={current("parish")}>
            <Icon name={icons.landmark}/>"Parish"
          </a>
        }
      </nav>
      <div class="row">
        <menus.Menu aria-label="Account menu" class="ghost">
          view label() {
            <Avatar name={@name}/><span class="wide-only">{@name}</span>
          }
          <menus.MenuLink href="/account">"Email reminders"</menus.MenuLink>
          <menus.MenuLink href="/account">"Change password"</menus.MenuLink>
          <menus.MenuItem on.click={Server.sign_out("/")}>"Sign out"</menus.MenuItem>
        </menus.Menu>
      </div>
    </header>
    <main class="flow">children()</main>
  </div>
}

// The `aria-current` of a link to the screens whose paths begin with `section`.
fn current(section: Str) -> Literal? {
  if (router.segments().first() else "") == section { "page" } else { none }
}

// An input and its label. If what's typed is refused, Stet puts the reason after the label, inside
// the div.
pub view Field(label: Str, hint: Str = "", ...input) {
  <div class="field">
    <label>{label} <input .../></label>
    if not hint.is_empty() { <small class="muted">{hint}</small> }
  </div>
}
