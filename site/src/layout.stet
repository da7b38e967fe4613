// What the screens share.
import avatar { Avatar }
import drafts
import icons { Icon }
import router
import widgets/dialog
import widgets/toasts
import ../../src/account
import ./sign_in { SignInAgain }

// Goes around every screen.
view Layout(children: view()) {
  <title>"Late to the Loading Dock"</title>
  if Server.session_ended { <SignInAgain/> }

  // An invisible screen keeps its typing and its scroll position.
  <div class.signed-out={Server.session_ended}>children()</div>
  <dialog.ConfirmDialog/>
  <toasts.ToastList/>

  // The last title wins, and the screen's may be private.
  if Server.session_ended { <title>"Sign in again"</title> }
}

// Goes around the screens that need no account.
pub view Entrance(children: view()) in Layout { <Branded>children()</Branded> }

pub view Branded(children: view()) {
  <main class="flow narrow entrance">
    <p class="wordmark"><Icon name={icons.truck}/>"Late to the Loading Dock"</p>
    children()
  </main>
}

// Goes around the screens of someone who is signed in, and keeps them up to date.
pub view Shell(children: view()) in Layout {
  live me = await Server.account.me()

  task live { await Server.follow_changes() }

  <div class="shell">
    <header>
      <a class="brand" href="/"><Icon name={icons.truck}/>"Loading Dock"</a>
      if @me.position is :dispatcher { <DispatcherLinks/> }
      <div class="row end">
        <a class="account-link" href="/account" aria-label="Your account">
          <Avatar name={@me.name}/>
          <span class="wide-only">{@me.name}</span>
        </a>
        <button class="ghost small" on.click={Server.sign_out("/")}>"Sign out"</button>
      </div>
    </header>
    <main class="flow">
      <drafts.UnsavedDrafts/>
      children()
    </main>
  </div>
}

view DispatcherLinks() {
  live section = router.segments().first() else ""

  <nav>
    <a href="/board" aria-current={if @section is "board" | "runs" | "plan" { "page" }}>
      <Icon name={icons.route}/>"Board"
    </a>
    <a href="/stores" aria-current={if @section == "stores" { "page" }}>
      <Icon name={icons.store}/>"Stores"
    </a>
    <a href="/people" aria-current={if @section == "people" { "page" }}>
      <Icon name={icons.users}/>"People"
    </a>
  </nav>
}

// An input and its label. If what's typed is refused, Stet puts the reason after the label, inside
// the div.
pub view Field(label: Str, ...input) {<div><label>{label} <input .../></label></div>}

pub view FormButtons(submit: Str, on.cancel) {
  <footer>
    <button type="button" on.click={on.cancel()}>"Cancel"</button>
    <button class="primary">{submit}</button>
  </footer>
}
