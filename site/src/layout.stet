// What the screens share.
import avatar { Avatar }
import drafts
import icons { Icon }
import router
import widgets/dialog
import widgets/toasts
import widgets/tooltips
import ../../src/account
import ./sign_in { SignInAgain }

// Goes around every screen.
pub view Layout(children: view()) {
  <title>"Is That Still Current"</title>
  if Server.session_ended { <SignInAgain/> }

  // An invisible screen keeps its typing and its scroll position.
  <div class.signed-out={Server.session_ended}>children()</div>

  // The last title wins, and the screen's may be private.
  if Server.session_ended { <title>"Sign in again"</title> }
}

// Goes around the screens that need no account.
pub view Lobby(children: view()) in Layout { <main class="flow narrow">children()</main> }

// Goes around the screens that need an account.
pub view Shell(children: view()) in Layout {
  live name = await Server.account.my_name()
  live is_editor = await Server.account.is_editor()
  live section: Text = router.segments().first() else "drills"

  task live { await Server.follow_changes() }

  <div class="shell">
    <header>
      <a class="brand" href="/"><Icon name={icons.activity}/>"Is That Still Current"</a>
      <nav>
        <a href="/" aria-current={if @section == "drills" { "page" }}>
          <Icon name={icons.radio_tower}/>"Drills"
        </a>
        if @is_editor {
          <a href="/people" aria-current={if @section == "people" { "page" }}>
            <Icon name={icons.users}/>"People"
          </a>
        }
        <a href="/account" aria-current={if @section == "account" { "page" }}>
          <Icon name={icons.key_round}/>"Account"
        </a>
      </nav>
      <div class="row">
        <Avatar name={@name} class="wide-only"/>
        <span class="wide-only">{@name}</span>
        <button class="ghost" on.click={Server.sign_out("/")}>"Sign out"</button>
      </div>
    </header>
    <main class="flow">
      children()
      <UnsavedTyping/>
    </main>
  </div>
  <dialog.ConfirmDialog/>
  <toasts.ToastList/>
  <tooltips.Tooltips/>
}

// What's typed in a form stays on the device until it's saved. If that form is no longer on its
// screen, this lists the typing, so that it can still be copied.
view UnsavedTyping() {
  // Every rehearsal of a drill has one address, so there the list would quote an earlier rehearsal,
  // or another tab's, and NOTES.md forbids that. A screen can't tell its layout anything, so this
  // goes by the address that rehearsal_screen.stet gives it.
  live is_rehearsal = router.segments().last() == "rehearsal"

  // The list is hidden and not left out, since without one Stet quotes the typing in a notice.
  if @is_rehearsal {
    <div hidden><drafts.UnsavedDrafts/></div>
  } else {
    <drafts.UnsavedDrafts/>
  }
}

// An input and its label. If what's typed is refused, Stet puts the reason after the label, inside
// the div.
pub view Field(label: Str, ...input) {<div><label>{label} <input .../></label></div>}

// The end of a dialog's form. Escape only closes the dialog, and its `drafts.Autosave` keeps what
// was typed. Cancel discards that.
pub view DialogButtons(save_label: Str, on.close) {
  <footer>
    <button
      type="button"
      on.click={
        form.reset()
        on.close()
      }
    >
      "Cancel"
    </button>
    <button class="primary">{save_label}</button>
  </footer>
}
