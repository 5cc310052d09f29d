// What the screens share.
import icons { Icon }
import router
import widgets/dialog
import widgets/toasts
import ../../src/roles { Role }
import ./reminder_parts { WaitingCount }
import ./sign_in { SignInAgain }
import ../../src/account

// Goes around every screen.
pub view Layout(children: view()) {
  <title>"Remembrance Book"</title>
  if Server.session_ended { <SignInAgain/> }

  // An invisible screen keeps its typing and its scroll position.
  <div class.signed-out={Server.session_ended}>children()</div>
  <dialog.ConfirmDialog/>
  <toasts.ToastList/>

  // The last title wins, and the screen's may be private.
  if Server.session_ended { <title>"Sign in again"</title> }
}

// Goes around the screens that a visitor may use.
pub view Plain(children: view()) in Layout { <main class="flow narrow">children()</main> }

// Goes around the screens that need an account.
pub view Shell(children: view()) in Layout {
  live me = await Server.account.me()

  task live { await Server.follow_changes() }

  <div class="shell side">
    <header>
      <a class="brand" href="/"><Icon name={icons.flame}/>"Remembrance Book"</a>
      <Navigation role={@me.role}/>
      <div class="row">
        <a class="account" href="/account" aria-label="Your account, {@me.name}">
          <Icon name={icons.circle_user} class="narrow-only"/>
          <span class="wide-only">{@me.name}</span>
        </a>
        <button class="ghost small" on.click={Server.sign_out("/")}>"Sign out"</button>
      </div>
    </header>
    <main class="flow">children()</main>
  </div>
}

view Navigation(role: Role) {
  <nav>
    if role is not :guest {
      <NavLink section="reading"><Icon name={icons.book_open_text}/>"Reading"</NavLink>
      <NavLink section="calendar"><Icon name={icons.calendar_days}/>"Calendar"</NavLink>
    }
    if role is :guest_master {
      <NavLink section="requests"><Icon name={icons.inbox}/>"Requests" <WaitingCount/></NavLink>
      <NavLink section="book"><Icon name={icons.book_heart}/>"Book"</NavLink>
      <NavLink section="letters"><Icon name={icons.mail}/>"Letters"</NavLink>
      <NavLink section="feasts"><Icon name={icons.church}/>"Feasts"</NavLink>
      <NavLink section="settings"><Icon name={icons.settings}/>"Settings"</NavLink>
    } else {
      <NavLink section="names"><Icon name={icons.heart}/>"My names"</NavLink>
      <NavLink section="ask"><Icon name={icons.feather}/>"Ask"</NavLink>
    }
  </nav>
}

view NavLink(section: Str, children: view()) {
  live is_current = router.segments().first() is some(first) and first == section

  <a href="/{section}" aria-current={if @is_current { "page" }}>
    children()
  </a>
}

// An input and its label. If what's typed is refused, Stet puts the reason after the label, inside
// the div.
pub view Field(label: Str, ...input) {<div><label>{label} <input .../></label></div>}
