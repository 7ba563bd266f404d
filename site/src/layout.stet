// The frame around the screens.
import icons { Icon }
import router
import widgets/dialog
import widgets/toasts
import widgets/tooltips
import ../../src/account
import ../../src/inbox
import ./sign_in { SignInAgain }

// Goes around every screen, including the sign-in form.
pub view Layout(children: view()) {
  <title>"Patch Test Device Library"</title>
  if Server.session_ended { <SignInAgain/> }

  // An invisible screen keeps its typing and its scroll position.
  <div class="site" class.signed-out={Server.session_ended}>
    <header class="masthead">
      <div class="width">
        <span class="county"><Icon name={icons.landmark}/>"County IT"</span>
        <a href="/">"Patch Test Device Library"</a>
      </div>
    </header>
    children()
    <footer class="site-footer">
      <p class="width">
        "Collect and return devices at the lab desk. They're for testing only, so keep county data off them."
      </p>
    </footer>
  </div>
  <dialog.ConfirmDialog/>
  <toasts.ToastList/>
  <tooltips.Tooltips/>

  // The last title wins, and the screen's may be private.
  if Server.session_ended { <title>"Sign in again"</title> }
}

// Goes around the screens that need an account.
pub view Shell(children: view()) in Layout {
  live name = await Server.account.my_name()
  live is_keeper = await Server.account.is_keeper()
  live messages = await Server.inbox.list()
  live unread = @messages.count(it => it.is_new)

  task live { await Server.follow_changes() }

  <div class="service-bar">
    <div class="width">
      <nav aria-label="Service">
        <NavLink section="">"Find a device"</NavLink>
        <NavLink section="bookings">"Your bookings"</NavLink>
        <NavLink section="patches">"Patches"</NavLink>
        <NavLink section="messages">
          if @unread > 0 { "Messages ({@unread})" } else { "Messages" }
        </NavLink>
        if @is_keeper {
          <NavLink section="desk">"Lab desk"</NavLink>
          <NavLink section="inventory">"Inventory"</NavLink>
          <NavLink section="people">"People"</NavLink>
        }
      </nav>
      <div class="row">
        <a href="/account">{@name}</a>
        <button class="link" on.click={Server.sign_out("/")}>"Sign out"</button>
      </div>
    </div>
  </div>
  <main class="width page">children()</main>
}

// Goes around the screens that a visitor may open.
pub view VisitorShell(children: view()) in Layout { <main class="width page">children()</main> }

view NavLink(section: Str, children: view()) {
  live is_current = (router.segments().first() else "") == section

  // A hole in a path can't be empty.
  address: Href = if section.is_empty() { "/" } else { "/{section}" }

  <a href={address} aria-current={if @is_current { "page" }}>
    children()
  </a>
}
