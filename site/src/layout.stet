// What the screens share.
import avatar { Avatar }
import icons { Icon }
import locale
import router
import tab
import widgets/dialog
import widgets/menus
import widgets/toasts
import widgets/tooltips
import ../../src/account { Me }
import ../../src/service
import ./sign_in { SignInAgain }

// Goes around everything.
view Layout(children: view()) {
  if Server.session_ended { <SignInAgain/> }

  // An invisible screen keeps its typing and its scroll position.
  <div class.signed-out={Server.session_ended}>children()</div>
  <dialog.ConfirmDialog/>
  <toasts.ToastList/>
  <tooltips.Tooltips/>

  // The last title wins, and the screen's may be private.
  if Server.session_ended { <title>"Sign in again"</title> }
}

pub view Shell(children: view()) in Layout {
  live me = await Server.account.me()
  live service_name = await Server.service.name()

  task live { await Server.follow_changes() }

  // That rests while the tab is hidden, but a responder may be watching its title.
  task refresh_title {
    run while @me is not none and not tab.visible

    loop {
      await sleep(30s)
      Server.refresh()
    }
  }

  <title>"{@service_name} status"</title>
  <div class="shell">
    <header>
      <a class="brand" href="/">
        <Icon name={icons.clock}/><span class="excerpt">{@service_name}</span>
      </a>
      <nav>
        <a href="/" aria-current={current("")}><Icon name={icons.activity}/>"Status"</a>
        <a href="/record" aria-current={current("record")}>
          <Icon name={icons.list_checks}/>"Record"
        </a>
        if @me is not none {
          <a href="/desk" aria-current={current("desk")}><Icon name={icons.siren}/>"Desk"</a>
        }
        if @me?.is_manager == true {
          <a href="/people" aria-current={current("people")}><Icon name={icons.users}/>"People"</a>
        }
      </nav>
      <div class="row">
        if @me is some(me) {
          <AccountMenu me={me}/>
        } else {
          <a class="button ghost small" href="/desk">"Team sign-in"</a>
        }
      </div>
    </header>
    <main class="flow">
      children()
      <p class="zone muted">"Times are in {locale.zone_name() else "UTC"}."</p>
    </main>
  </div>
}

fn current(section: Str) -> Literal? {
  if (router.segments().first() else "") == section { "page" } else { none }
}

view AccountMenu(me: Me) {
  <menus.Menu class="ghost" aria-label="Your account">
    view label() {
      <Avatar name={me.name}/> <span class="wide-only">{me.name}</span>
    }
    <menus.MenuLink href="/account">"Settings"</menus.MenuLink>
    <menus.MenuItem on.click={Server.sign_out("/")}>"Sign out"</menus.MenuItem>
  </menus.Menu>
}

// An input and its label. If what's typed is refused, Stet puts the reason after the label, inside
// the div.
pub view Field(label: Str, ...input) {<div><label>{label} <input .../></label></div>}
