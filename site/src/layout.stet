// What the screens share.
import icons { Icon }
import widgets/dialog
import widgets/toasts
import widgets/tooltips
import ./sign_in { SignInAgain }

// Goes around every screen.
pub view Layout(children: view()) {
  <title>"Who Has the Keys Tonight"</title>
  if Server.session_ended { <SignInAgain/> }

  // An invisible screen keeps its typing and its scroll position.
  <div class.signed-out={Server.session_ended}>
    children()
    <toasts.ToastList/>
    <tooltips.Tooltips delay={100ms}/>
  </div>
  <dialog.ConfirmDialog/>

  // The last title wins, and the screen's may be private.
  if Server.session_ended { <title>"Sign in again"</title> }
}

// Goes around what a visitor can see.
pub view Lobby(children: view()) {
  <div class="lobby">
    <aside class="dark">
      <Icon name={icons.key_round}/>
      <strong>"Who has the keys tonight?"</strong>
      <p>
        "When an alarm goes off, the crew needs someone to open the door. Keep your list current, and dispatch will know whom to call."
      </p>
    </aside>
    <main class="stack">children()</main>
  </div>
}

// An input and its label. If what's typed is refused, Stet puts the reason after the label, inside
// the div.
pub view Field(label: Str, ...input) {<div><label>{label} <input .../></label></div>}

// The buttons that end a form in a dialog.
pub view FormButtons(save: Str, on.cancel) {
  <footer>
    <button class="primary">{save}</button>
    <button type="button" on.click={on.cancel()}>"Cancel"</button>
  </footer>
}
