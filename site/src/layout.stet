// What the screens share.
import avatar { Avatar }
import icons { Icon }
import router
import widgets/dialog
import widgets/toasts
import ../../src/account
import ../../src/tenancies { TenancyLink }
import ./sign_in { SignInAgain }

// Goes around every screen.
pub view Layout(children: view()) {
  <title>"Rent Book"</title>
  if Server.session_ended { <SignInAgain/> }

  // An invisible screen keeps its typing and its scroll position.
  <div class.signed-out={Server.session_ended}>children()</div>

  // The last title wins, and the screen's may be private.
  if Server.session_ended { <title>"Sign in again"</title> }
}

// Goes around the screens that a visitor can reach.
pub view VisitorLayout(children: view()) in Layout { <Doorway>children()</Doorway> }

pub view Doorway(children: view()) {
  <div class="doorway">
    <aside>
      <p class="wordmark"><Icon name={icons.house}/>"Rent Book"</p>
      <p class="motto">"Rent counts from the day it arrived."</p>
      <p>"See every month, the payments that covered it, and the exact reason for any late fee."</p>
    </aside>
    <main class="stack">children()</main>
  </div>
}

// Goes around the screens that need an account.
pub view Shell(children: view()) in Layout {
  live me = await Server.account.me()
  live homes = await Server.tenancies.mine()

  task live { await Server.follow_changes() }

  <div class="shell">
    <header>
      <a class="brand" href="/"><Icon name={icons.house}/>"Rent Book"</a>
      if @me.role is :landlord {
        <LandlordNav/>
      } else if @homes.size > 1 {
        <TenantNav homes={@homes}/>
      }
      <div class="row end">
        <a class="button ghost" href="/account" aria-label="Your account">
          <Avatar name={@me.name}/><span class="wide-only">{@me.name}</span>
        </a>
        <button class="ghost" on.click={Server.sign_out("/")}>"Sign out"</button>
      </div>
    </header>
    <main class="flow screen">children()</main>
  </div>
  <dialog.ConfirmDialog/>
  <toasts.ToastList/>
}

view LandlordNav() {
  live section = router.segments().first() else "tenancies"

  <nav>
    <a href="/" aria-current={if @section == "tenancies" { "page" }}>
      <Icon name={icons.book_open}/>"Overview"
    </a>
    <a href="/people" aria-current={if @section == "people" { "page" }}>
      <Icon name={icons.users}/>"People"
    </a>
    <a href="/settings" aria-current={if @section == "settings" { "page" }}>
      <Icon name={icons.settings}/>"Settings"
    </a>
  </nav>
}

view TenantNav(homes: [TenancyLink]) {
  live shown = if router.segments().is_empty() {
    homes.first()?.id
  } else {
    router.segments().get(1)
  }

  <nav>
    for link in homes {
      <a href="/tenancies/{link.id}" aria-current={if @shown == link.id { "page" }}>
        {link.home}
      </a>
    }
  </nav>
}

// An input and its label. If what's typed is refused, Stet puts the reason after the label, inside
// the div.
pub view Field(label: Str, hint: Str = "", ...input) {
  <div>
    <label>{label} <input .../></label>
    if not hint.is_empty() { <small class="hint">{hint}</small> }
  </div>
}
