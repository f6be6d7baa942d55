// What the screens share.
import avatar { Avatar }
import icons { Icon }
import router
import widgets/dialog
import widgets/menus
import widgets/toasts
import widgets/tooltips
import ../../src/account
import ../../src/board
import ./sign_in { SignInAgain }

// Goes around every screen.
pub view Layout(children: view()) {
  <title>"Passed Along Again"</title>
  if Server.session_ended { <SignInAgain/> }

  // An invisible screen keeps its typing and its scroll position.
  <div class.signed-out={Server.session_ended}>children()</div>

  // The last title wins, and the screen's may be private.
  if Server.session_ended { <title>"Sign in again"</title> }
}

// Goes around the screens that a visitor can see.
pub view Lobby(children: view()) in Layout { <Masthead>children()</Masthead> }

// The sign-in form draws this itself, since it takes a screen's place and has no say in its layout.
pub view Masthead(children: view()) {
  <main class="flow narrow lobby">
    <hgroup>
      <Icon name={icons.concierge_bell}/>
      <p class="wordmark">"Passed Along Again"</p>
      <p>"The front desk's handover board, which notices when a loose end comes back around."</p>
    </hgroup>
    children()
  </main>
}

// Goes around the screens that need an account.
pub view Shell(children: view()) in Layout {
  live name = await Server.account.my_name()
  live is_supervisor = await Server.account.is_supervisor()
  live red_count = await Server.board.red_count()

  task live { await Server.follow_changes() }

  <div class="shell">
    <header>
      <a class="brand" href="/"><Icon name={icons.concierge_bell}/>"Passed Along Again"</a>
      <nav>
        <NavLink section=""><Icon name={icons.clipboard_list}/>"Desk"</NavLink>
        <NavLink section="full-circle">
          <Icon name={icons.rotate_cw}/>"Full circle"
          if @red_count > 0 { <span class="badge danger">"{@red_count}"</span> }
        </NavLink>
        <NavLink section="loose-ends"><Icon name={icons.search}/>"Loose ends"</NavLink>
        <NavLink section="shifts"><Icon name={icons.calendar_clock}/>"Shifts"</NavLink>
        if @is_supervisor {
          <NavLink section="people"><Icon name={icons.users}/>"People"</NavLink>
        }
      </nav>
      <div class="row"><AccountMenu name={@name}/></div>
    </header>
    <main class="flow">children()</main>
  </div>
  <dialog.ConfirmDialog/>
  <toasts.ToastList/>
  <tooltips.Tooltips/>
}

view NavLink(section: Str, children: view()) {
  live is_current = (router.segments().first() else "") == section

  <a
    href={if section.is_empty() { "/" } else { "/{section}" }}
    aria-current={if @is_current { "page" }}
  >
    children()
  </a>
}

view AccountMenu(name: Str) {
  <menus.Menu class="ghost" aria-label="Your menu">
    view label() {
      <Avatar name={name}/><span class="own-name wide-only">{name}</span>
    }
    <menus.MenuLink href="/account">"Your account"</menus.MenuLink>
    <menus.MenuItem on.click={Server.sign_out("/")}>"Sign out"</menus.MenuItem>
  </menus.Menu>
}

// An input and its label. If what's typed is refused, Stet puts the reason after the label, inside
// the div.
pub view Field(label: Str, ...input) {<div><label>{label} <input .../></label></div>}

// A click beside it does nothing, so that what was typed isn't lost. Escape sends `on.close`.
pub view FormDialog(on.close, children: view(), ...dialog) {
  // A screen reader would otherwise announce the form as an alert.
  <dialog.AlertDialog role="dialog" on.close={on.close()} ...>children()</dialog.AlertDialog>
}

// The two buttons that end the form in a FormDialog.
pub view FormFooter(submit_label: Str, on.cancel) {
  <footer>
    <button type="button" on.click={on.cancel()}>"Cancel"</button>
    <button class="primary">{submit_label}</button>
  </footer>
}
