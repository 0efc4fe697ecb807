// What the screens share.
import avatar { Avatar }
import icons { Icon }
import router
import widgets/dialog
import widgets/menus
import widgets/toasts
import ../../src/account
import ./sign_in { SignInAgain }

// Goes around every screen, including those that a visitor sees.
pub view Layout(children: view()) {
  <title>"Whose Calculator Is This"</title>
  if Server.session_ended { <SignInAgain/> }

  // An invisible screen keeps its typing and its scroll position.
  <div class.signed-out={Server.session_ended}>children()</div>

  // The last title wins, and the screen's may be private.
  if Server.session_ended { <title>"Sign in again"</title> }
}

// Goes around the short forms that need no account.
pub view Doorway(children: view()) in Layout { <main class="flow narrow">children()</main> }

// Goes around the screens that need an account.
pub view Shell(children: view()) in Layout {
  live me = await Server.account.me()

  task live { await Server.follow_changes() }

  <div class="shell">
    <header>
      <a class="brand" href="/"><Icon name={icons.calculator}/>"Whose Calculator"</a>
      if @me.role is not :student { <TeacherNav/> }
      <div class="row end"><AccountMenu name={@me.name}/></div>
    </header>
    <main class="flow">children()</main>
  </div>
  <dialog.ConfirmDialog/>
  <toasts.ToastList/>
}

view TeacherNav() {
  live section = router.segments().first() else ""

  <nav>
    <a href="/check" aria-current={if @section == "check" { "page" }}>
      <Icon name={icons.shuffle}/>
      "Check day"
    </a>
    <a href="/whose" aria-current={if @section == "whose" { "page" }}>
      <Icon name={icons.search}/>
      "Look up"
    </a>
    <a href="/loans" aria-current={if @section == "loans" { "page" }}>
      <Icon name={icons.list}/>
      "Loan list"
    </a>
    <a href="/missing" aria-current={if @section == "missing" { "page" }}>
      <Icon name={icons.search_x}/>
      "Missing"
    </a>
    <a href="/classes" aria-current={if @section == "classes" { "page" }}>
      <Icon name={icons.school}/>
      "Classes"
    </a>
    <a href="/people" aria-current={if @section == "people" { "page" }}>
      <Icon name={icons.users}/>
      "People"
    </a>
  </nav>
}

view AccountMenu(name: Str) {
  <menus.Menu class="ghost" aria-label="Your account">
    view label() {
      <Avatar name={name}/>
      <span class="wide-only account-name">{name}</span>
    }
    <menus.MenuLink href="/account">"Name and password"</menus.MenuLink>
    <menus.MenuItem on.click={Server.sign_out("/")}>"Sign out"</menus.MenuItem>
  </menus.Menu>
}

// An input and its label. If what's typed is refused, Stet puts the reason after the label, inside
// the div.
pub view Field(label: Str, ...input) {<div><label>{label} <input .../></label></div>}
