// What the screens share.
import avatar { Avatar }
import icons { Icon }
import router
import widgets/dialog
import widgets/menus
import widgets/toasts
import widgets/tooltips
import ../../src/account
import ./sign_in { SignInAgain }

// Goes around every screen, including the sign-in form.
pub view Layout(children: view()) {
  <title>"Reread"</title>
  if Server.session_ended { <SignInAgain/> }

  // An invisible screen keeps its typing and its scroll position.
  <div class.signed-out={Server.session_ended}>children()</div>

  // The last title wins, and the screen's may be private.
  if Server.session_ended { <title>"Sign in again"</title> }
}

// Goes around a form that needs no account.
pub view VisitorLayout(children: view()) in Layout { <main class="flow narrow">children()</main> }

// Goes around the screens that need an account.
pub view Shell(children: view()) in Layout {
  live name = await Server.account.my_name()
  live is_staff = await Server.account.is_staff()

  task live { await Server.follow_changes() }

  <div class="shell">
    <header>
      <a class="brand" href="/"><Icon name={icons.pilcrow}/>"Reread"</a>
      <nav>
        <a href="/" aria-current={if router.segments().is_empty() { "page" }}>
          <Icon name={icons.inbox}/>"Your desk"
        </a>
        <a href="/new" aria-current={if router.segments() == ["new"] { "page" }}>
          <Icon name={icons.pen_line}/>"Write"
        </a>
        if @is_staff {
          <a href="/people" aria-current={if router.segments() == ["people"] { "page" }}>
            <Icon name={icons.users}/>"People"
          </a>
        }
      </nav>
      <div class="row">
        <menus.Menu class="ghost" aria-label="Your account">
          view label() {
            <Avatar name={@name}/> <span class="wide-only">{@name}</span>
          }
          <menus.MenuLink href="/account">"Change your password"</menus.MenuLink>
          <menus.MenuItem on.click={Server.sign_out("/")}>"Sign out"</menus.MenuItem>
        </menus.Menu>
      </div>
    </header>
    <main class="flow">children()</main>
  </div>
  <dialog.ConfirmDialog/>
  <toasts.ToastList/>
  <tooltips.Tooltips/>
}

// An input and its label. If what's typed is refused, Stet puts the reason after the label, inside
// the div.
pub view Field(label: Str, ...input) {<div><label>{label} <input .../></label></div>}

// With type="email", Chromium would refuse zoë@example.com, and respell zed@bücher.example.
pub view EmailField(label: Str, ...input) {
  <div>
    <label>
      {label} <input inputmode="email" autocapitalize="none" spellcheck="false" .../>
    </label>
  </div>
}
