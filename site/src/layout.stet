// What goes around the screens.
import avatar { Avatar }
import icons { Icon }
import router
import widgets/dialog
import widgets/toasts
import ../../src/account
import ./sign_in { SignInAgain }

// Goes around every screen.
pub view Layout(children: view()) {
  <title>"Last Boat"</title>
  if Server.session_ended { <SignInAgain/> }

  // An invisible screen keeps its typing and its scroll position.
  <div class.signed-out={Server.session_ended}>children()</div>

  // The last title wins, and the screen's may be private.
  if Server.session_ended { <title>"Sign in again"</title> }
}

// Goes around the screens that need an account.
pub view Shell(children: view()) in Layout {
  live name = await Server.account.my_name()
  live is_manager = await Server.account.is_manager()

  task live { await Server.follow_changes() }

  <div class="shell side">
    <header>
      <a class="brand" href="/"><Icon name={icons.sailboat}/>"Last Boat"</a>
      <Navigation is_manager={@is_manager}/>
      <div class="row me">
        <Avatar name={@name}/>
        <a href="/account">{@name}</a>
        <button
          class="ghost icon end"
          aria-label="Sign out"
          title="Sign out"
          on.click={Server.sign_out("/")}
        >
          <Icon name={icons.log_out}/>
        </button>
      </div>
    </header>
    <main class="flow">children()</main>
  </div>
  <dialog.ConfirmDialog/>
  <toasts.ToastList/>
}

view Navigation(is_manager: Bool) {
  live section = router.segments().first() else ""

  <nav>
    <a href="/" aria-current={if @section == "" { "page" }}>
      <Icon name={icons.inbox}/> if is_manager { "Order desk" } else { "Home" }
    </a>
    <a
      href="/weddings"
      aria-current={if @section is "weddings" | "changes" | "charters" { "page" }}
    >
      <Icon name={icons.heart}/>"Weddings"
    </a>
    if is_manager {
      <a href="/sailings" aria-current={if @section == "sailings" { "page" }}>
        <Icon name={icons.ship}/>"Sailings"
      </a>
      <a href="/people" aria-current={if @section == "people" { "page" }}>
        <Icon name={icons.users}/>"People"
      </a>
    }
  </nav>
}

// Goes around what someone sees before they've signed in.
pub view Porch(children: view()) {
  <main class="porch">
    <hgroup>
      <p class="brand"><Icon name={icons.sailboat}/>"Last Boat"</p>
      <p>"The change book for your island wedding"</p>
    </hgroup>
    children()
  </main>
}

// An input and its label. If what's typed is refused, Stet puts the reason after the label, inside
// the div.
pub view Field(label: Str, ...input) {<div><label>{label} <input .../></label></div>}
