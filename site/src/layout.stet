// What the screens share.
import avatar { Avatar }
import icons { Icon }
import router
import widgets/dialog
import widgets/menus
import widgets/toasts
import ../../src/account
import ./sieve { Sieve }
import ./sign_in { SignInAgain }

// Goes around every screen, including the sign-in form.
pub view Layout(children: view()) {
  <title>"Fine, Medium and Coarse"</title>
  if Server.session_ended { <SignInAgain/> }

  // An invisible screen keeps its typing and its scroll position.
  <div class.signed-out={Server.session_ended}>children()</div>

  // The last title wins, and the screen's may be private.
  if Server.session_ended { <title>"Sign in again"</title> }
}

// Goes around the screens that need no account.
pub view Plain(children: view()) in Layout { <main class="flow narrow">children()</main> }

// Goes around the screens that need an account.
pub view Shell(children: view()) in Layout {
  live name = await Server.account.my_name()
  live is_manager = await Server.account.is_manager()

  // Offers come and go with other people's orders.
  task live { await Server.follow_changes() }

  <div class="shell">
    <header>
      <a class="brand" href="/"><Sieve grade={:coarse}/>"Fine, Medium and Coarse"</a>
      <Sections is_manager={@is_manager}/>
      <div class="row">
        <menus.Menu class="ghost" aria-label="Account menu">
          view label() {
            <Avatar name={@name}/><span class="wide-only my-name">{@name}</span>
          }
          <menus.MenuLink href="/account">"Your account"</menus.MenuLink>
          <menus.MenuItem on.click={Server.sign_out("/")}>"Sign out"</menus.MenuItem>
        </menus.Menu>
      </div>
    </header>
    <main class="flow">children()</main>
  </div>
  <dialog.ConfirmDialog/>
  <toasts.ToastList/>
}

view Sections(is_manager: Bool) {
  live section = router.segments().first() else "weeks"

  <nav>
    <a href="/" aria-current={if @section == "weeks" { "page" }}>
      <Icon name={icons.calendar_days}/>"Weeks"
    </a>
    if is_manager {
      <a href="/store" aria-current={if @section == "store" { "page" }}>
        <Icon name={icons.warehouse}/>"Store"
      </a>
      <a href="/people" aria-current={if @section == "people" { "page" }}>
        <Icon name={icons.users}/>"People"
      </a>
    } else {
      <a href="/orders" aria-current={if @section == "orders" { "page" }}>
        <Icon name={icons.receipt_text}/>"My orders"
      </a>
    }
  </nav>
}

// An input and its label. If what's typed is refused, Stet puts the reason after the label, inside
// the div.
pub view Field(label: Str, ...input) {<div><label>{label} <input .../></label></div>}

// The same, for a whole number that has to be given.
pub view NumberField(label: Str, ...input) {
  <div><label>{label} <input inputmode="numeric" autocomplete="off" required .../></label></div>
}
