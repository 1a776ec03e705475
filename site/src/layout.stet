// What the screens share.
import avatar { Avatar }
import icons { Icon }
import widgets/dialog
import widgets/toasts
import ../../src/account
import ./sign_in { SignInAgain }

// Goes around every screen, including the sign-in form.
pub view Layout(children: view()) {
  <title>"Run Sheet"</title>
  if Server.session_ended { <SignInAgain/> }

  // An invisible screen keeps its typing and its scroll position.
  <div class.signed-out={Server.session_ended}>
    children()
    <dialog.ConfirmDialog/>
    <toasts.ToastList/>
  </div>

  // The last title wins, and the screen's may be private.
  if Server.session_ended { <title>"Sign in again"</title> }
}

// Goes around the small screens about accounts.
pub view NarrowLayout(children: view()) in Layout {
  <main class="flow narrow">children()</main>
}

// The bar along the top, for someone who is signed in. `children` is its navigation.
pub view TopBar(name: Str, children: view()) {
  <header>
    <a class="brand" href="/"><Icon name={icons.gem}/>"Run Sheet"</a>
    children()
    <div class="row end">
      <a href="/account" class="account-link" aria-label="Your account"><Avatar name={name}/></a>
      <button class="ghost small" on.click={Server.sign_out("/")}>"Sign out"</button>
    </div>
  </header>
}

// An input and its label. If what's typed is refused, Stet puts the reason after the label, inside
// the div.
pub view Field(label: Str, ...input) {<div><label>{label} <input .../></label></div>}
