// What the screens share.
import avatar { Avatar }
import icons { Icon }
import router
import tab
import widgets/dialog
import widgets/menus
import widgets/toasts
import ../../src/account { Me }
import ./sign_in { SignInAgain }

// Goes around every screen, including the sign-in form.
pub view Layout(children: view()) {
  <title>"Calling Tree"</title>
  if Server.session_ended { <SignInAgain/> }

  // An invisible screen keeps its typing and its scroll position.
  <div class.signed-out={Server.session_ended}>children()</div>
  <dialog.ConfirmDialog/>
  <toasts.ToastList/>

  // The last title wins, and the screen's may be private.
  if Server.session_ended { <title>"Sign in again"</title> }
}

// Goes around the screens that a visitor can use.
pub view Doorway(children: view()) in Layout {
  <main class="flow doorway"><Brand/> children()</main>
}

// Goes around the screens that need an account.
pub view Shell(children: view()) in Layout {
  live me = await Server.account.me()

  task live { await Server.follow_changes() }

  // That rests while the tab is hidden, but its title should still count a caller's new calls.
  task refresh_while_hidden {
    run while not tab.visible

    loop {
      await sleep(30s)
      Server.refresh()
    }
  }

  <div class="shell">
    <header>
      <Brand/>
      if @me.is_planner {
        <nav>
          <NavLink to="board"><Icon name={icons.gauge}/>"Board"</NavLink>
          <NavLink to="check-in"><Icon name={icons.hand}/>"Check in"</NavLink>
          <NavLink to="staff"><Icon name={icons.users}/>"Staff"</NavLink>
          <NavLink to="branches"><Icon name={icons.landmark}/>"Branches"</NavLink>
          <NavLink to="history"><Icon name={icons.archive}/>"History"</NavLink>
        </nav>
      }
      <AccountMenu me={@me}/>
    </header>
    children()
  </div>
}

pub view Brand() {
  <a class="brand" href="/"><Icon name={icons.activity}/>"Calling Tree"</a>
}

view NavLink(to: Str, children: view()) {
  <a href="/{to}" aria-current={if router.segments().first() == to { "page" }}>
    children()
  </a>
}

view AccountMenu(me: Me) {
  <div class="row end">
    <menus.Menu aria-label="Your account" class="ghost">
      view label() {
        <Avatar name={me.name}/>
        <span class="wide-only">{me.name}</span>
      }
      if me.is_planner {
        <menus.MenuLink href="/people">"Planners and accounts"</menus.MenuLink>
      }
      <menus.MenuLink href="/account">"Your password"</menus.MenuLink>
      <menus.MenuItem on.click={Server.sign_out("/")}>"Sign out"</menus.MenuItem>
    </menus.Menu>
  </div>
}

// An input and its label. If what's typed is refused, Stet puts the reason after the label, inside
// the div.
pub view Field(label: Str, ...input) {<div><label>{label} <input .../></label></div>}

// The buttons that end a form in a dialog.
pub view FormButtons(submit: Str, on.cancel) {
  <footer>
    <button type="button" on.click={on.cancel()}>"Cancel"</button>
    <button class="primary">{submit}</button>
  </footer>
}
