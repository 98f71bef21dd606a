// The frames that go around the screens.
import avatar { Avatar }
import drafts
import icons { Icon }
import router
import widgets/menus
import widgets/toasts
import widgets/tooltips
import ../../src/account
import ./sign_in { SignInAgain }

// Goes around every screen.
pub view Layout(children: view()) {
  <title>"It Happened Again"</title>
  if Server.session_ended { <SignInAgain/> }

  // An invisible screen keeps its typing and its scroll position.
  <div class.signed-out={Server.session_ended}>children()</div>

  // The last title wins, and the screen's may be private.
  if Server.session_ended { <title>"Sign in again"</title> }
}

// Goes around the screens that need no account.
pub view Lobby(children: view()) in Layout { <main class="flow narrow">children()</main> }

// Goes around the screens that need one.
pub view Shell(children: view()) in Layout {
  live me = await Server.account.me()

  task live { await Server.follow_changes() }

  <div class="shell">
    <header>
      <a class="brand" href="/">
        <span class="logo"><Icon name={icons.repeat_2}/></span>
        "It Happened Again"
      </a>
      <nav>
        <NavLink section="" href="/"><Icon name={icons.list_ordered}/>"Ranking"</NavLink>
        <NavLink section="incidents" href="/incidents">
          <Icon name={icons.siren}/>"Incidents"
        </NavLink>
        <NavLink section="fixes" href="/fixes"><Icon name={icons.wrench}/>"Fixes"</NavLink>
        <NavLink section="causes" href="/causes"><Icon name={icons.tags}/>"Causes"</NavLink>
        if @me.is_lead {
          <NavLink section="people" href="/people"><Icon name={icons.users}/>"People"</NavLink>
        }
      </nav>
      <div class="row"><AccountMenu name={@me.name}/></div>
    </header>
    <main class="flow">
      children()
      <drafts.UnsavedDrafts/>
    </main>
  </div>
  <toasts.ToastList/>
  <tooltips.Tooltips/>
}

view NavLink(section: Str, href: Href, children: view()) {
  live is_current = (router.segments().first() else "") == section

  <a href={href} aria-current={if @is_current { "page" }}>
    children()
  </a>
}

view AccountMenu(name: Str) {
  <menus.Menu class="ghost" aria-label="Account of {name}">
    view label() {
      <Avatar name={name}/>
      <span class="own-name">{name}</span>
    }
    <menus.MenuLink href="/account">"Your account"</menus.MenuLink>
    <menus.MenuItem on.click={Server.sign_out("/")}>"Sign out"</menus.MenuItem>
  </menus.Menu>
}
