// What the screens share.
import avatar { Avatar }
import icons { Icon }
import router
import widgets/dialog
import widgets/menus
import widgets/toasts
import ../../src/account { Me }
import ./sign_in { SignInAgain }

// Goes around every screen, including the sign-in form.
pub view Layout(children: view()) {
  // Shows what the rest of the family does, as they do it.
  task live { await Server.follow_changes() }

  <title>"Family Circle"</title>
  if Server.session_ended { <SignInAgain/> }

  // An invisible screen keeps its typing and its scroll position.
  <div class.signed-out={Server.session_ended}>children()</div>
  <dialog.ConfirmDialog/>
  <toasts.ToastList/>

  // The last title wins, and the screen's may be private.
  if Server.session_ended { <title>"Sign in again"</title> }
}

// Goes around the screens that need no account.
pub view Plain(children: view()) in Layout { <main class="flow narrow">children()</main> }

// Goes around the screens that need an account.
pub view Shell(children: view()) in Layout {
  live me = await Server.account.me()

  <div class="shell">
    <header>
      <a class="brand" href="/"><Icon name={icons.tree_deciduous}/>"Family Circle"</a>
      if not @me.is_waiting { <MainNav me={@me}/> }
      <menus.Menu aria-label="Your account" class="ghost">
        view label() {
          <Avatar name={@me.profile.name}/>
          <span class="wide-only">{@me.profile.name}</span>
        }
        <menus.MenuLink href="/account">"Name and password"</menus.MenuLink>
        <menus.MenuItem on.click={Server.sign_out("/")}>"Sign out"</menus.MenuItem>
      </menus.Menu>
    </header>
    <main class="flow">children()</main>
  </div>
}

view MainNav(me: Me) {
  <nav aria-label="Main">
    <NavLink section="" href="/"><Icon name={icons.book_user}/>"Directory"</NavLink>
    <NavLink section="diagram" href="/diagram"><Icon name={icons.network}/>"Diagram"</NavLink>
    <NavLink section="ties" href="/ties">
      <Icon name={icons.heart_handshake}/>
      "Ties"
      <Count count={me.requests} title="Waiting for your answer"/>
    </NavLink>
    <NavLink section="sharing" href="/sharing">
      <Icon name={icons.shield_check}/>"Sharing"
    </NavLink>
    if me.is_organizer {
      <NavLink section="organize" href="/organize">
        <Icon name={icons.clipboard_list}/>
        "Organize"
        <Count count={me.newcomers} title="Waiting to be let in"/>
      </NavLink>
    }
  </nav>
}

// `section` is how the addresses of the screens behind this link begin.
view NavLink(section: Str, children: view(), ...a) {
  <a aria-current={if (router.segments().first() else "") == section { "page" }} ...>
    children()
  </a>
}

view Count(count: Int, ...span) {if count > 0 { <span class="count" ...>"{count}"</span> }}

// An input and its label. If what's typed is refused, Stet puts the reason after the label, inside
// the div.
pub view Field(label: Str, ...input) {<div><label>{label} <input .../></label></div>}
