// What the screens share.
import avatar { Avatar }
import icons { Icon }
import router
import widgets/dialog
import widgets/menus
import widgets/toasts
import widgets/tooltips
import ../../src/account { Me }
import ./sign_in { SignInAgain }

// Goes around every screen.
pub view Layout(children: view()) {
  <title>"Will We Use It"</title>
  if Server.session_ended { <SignInAgain/> }

  // An invisible screen keeps its typing and its scroll position.
  <div class.signed-out={Server.session_ended}>children()</div>

  // The last title wins, and the screen's may be private.
  if Server.session_ended { <title>"Sign in again"</title> }
}

// Goes around the screens that a visitor can see.
pub view VisitorLayout(children: view()) in Layout {
  <main class="visitor stack">children()</main>
}

// Goes around the screens that need an account.
pub view KitchenLayout(children: view()) in Layout {
  live me = await Server.account.me()

  task live { await Server.follow_changes() }

  // Nothing is saved at midnight, so a tablet on the kitchen wall would keep yesterday's forecast.
  task follow_the_date {
    loop {
      await sleep(5m)
      Server.refresh()
    }
  }

  <div class="shell">
    <header>
      <a class="brand" href="/"><Icon name={icons.carrot}/>"Will We Use It"</a>
      <nav>
        <NavLink sections={["", "foods"]} href="/">
          <Icon name={icons.refrigerator}/>"Pantry"
        </NavLink>
        <NavLink sections={["plan"]} href="/plan"><Icon name={icons.cooking_pot}/>"Plan"</NavLink>
        <NavLink sections={["surplus"]} href="/surplus">
          <Icon name={icons.hand_heart}/>"Surplus"
        </NavLink>
        <NavLink sections={["week"]} href="/week">
          <Icon name={icons.calendar_days}/>"Normal week"
        </NavLink>
        <NavLink sections={["log"]} href="/log"><Icon name={icons.notebook_text}/>"Log"</NavLink>
      </nav>
      <div class="row"><AccountMenu me={@me}/></div>
    </header>
    <main class="flow">children()</main>
  </div>
  <dialog.ConfirmDialog/>
  <toasts.ToastList/>
  <tooltips.Tooltips/>
}

view NavLink(sections: [Str], children: view(), ...a) {
  <a aria-current={if sections.has(router.segments().first() else "") { "page" }} ...>
    children()
  </a>
}

view AccountMenu(me: Me) {
  <menus.Menu class="ghost" aria-label="Account">
    view label() {
      <Avatar name={me.name}/><span class="wide-only">{me.name}</span>
    }
    if me.is_manager { <menus.MenuLink href="/people">"People"</menus.MenuLink> }
    <menus.MenuLink href="/account">"Your account"</menus.MenuLink>
    <menus.MenuItem on.click={Server.sign_out("/")}>"Sign out"</menus.MenuItem>
  </menus.Menu>
}
