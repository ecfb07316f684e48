// What the screens share.
import avatar { Avatar }
import icons { Icon }
import router
import widgets/dialog
import widgets/toasts
import widgets/tooltips
import ../../src/account
import ../../src/office
import ./sign_in { SignInAgain }

// Goes around every screen.
pub view Layout(children: view()) {
  <title>"Can Everyone Get Out"</title>
  if Server.session_ended { <SignInAgain/> }

  // An invisible screen keeps its typing and its scroll position.
  <div class.signed-out={Server.session_ended}>children()</div>
  <dialog.ConfirmDialog/>
  <toasts.ToastList/>
  <tooltips.Tooltips/>

  // The last title wins, and the screen's may be private.
  if Server.session_ended { <title>"Sign in again"</title> }
}

// Goes around the screens that need no account.
pub view Lobby(children: view()) in Layout { <main class="flow narrow">children()</main> }

// Goes around the screens that need one.
pub view Shell(children: view()) in Layout {
  live me = await Server.account.me()

  task live { await Server.follow_changes() }

  <div class="shell">
    <header>
      <a class="brand" href="/">
        <span class="exit-sign"><Icon name={icons.door_open}/></span>
        <span class="wide-only">"Can Everyone Get Out"</span>
        <span class="sr-only">"Home"</span>
      </a>
      <nav>
        if @me.role is not :applicant { <OfficeLink/> }
        <a href="/worksheets" aria-current={current("worksheets")}>
          <Icon name={icons.files}/>"My worksheets"
        </a>
        <a href="/capacity-rule" aria-current={current("capacity-rule")}>
          <Icon name={icons.ruler}/>"Capacity rule"
        </a>
        if @me.role is not :applicant {
          <a href="/people" aria-current={current("people")}>
            <Icon name={icons.users}/>"People"
          </a>
        }
      </nav>
      <div class="row">
        <a class="account" href="/account"><Avatar name={@me.name}/>{@me.name}</a>
        // This waits for unfinished saves itself, and holds even if the tab is closed meanwhile.
        <button class="ghost" on.click={Server.sign_out("/")}>"Sign out"</button>
      </div>
    </header>
    <main class="flow">children()</main>
  </div>
}

view OfficeLink() {
  live waiting = Server.office.waiting_count()

  <a href="/office" aria-current={current("office")}>
    <Icon name={icons.clipboard_check}/>"Inspections"
    if @waiting is some(count) and count > 0 { <span class="badge primary">{count}</span> }
  </a>
}

// Marks a link in the bar as the current one, if the address is in its section.
fn current(section: Str) -> Str? {
  if router.segments().first() == section { "page" } else { none }
}

// An input and its label. If what's typed is refused, Stet puts the reason after the label, inside
// the div.
pub view Field(label: Str, hint: Str = "", ...input) {
  <div>
    <label>{label} <input .../></label>
    if not hint.is_empty() { <small class="hint muted">{hint}</small> }
  </div>
}
