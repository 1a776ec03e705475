// What a visitor sees at any address.
import icons { Icon }
import router
import ./sign_in { SignInForm }

pub view Welcome() {
  <div class="welcome">
    <div class="stack">
      <p class="row wordmark"><Icon name={icons.gem}/>"Run Sheet"</p>
      <h1>"One wedding day, and everyone in step."</h1>
      <p class="pitch">
        "The planner pins the moments that can't move. Suppliers tie their tasks to one another's, and each sees how late they can run."
      </p>
      <svg viewBox="0 0 320 92" aria-hidden="true">
        <rect class="seat-2" x="0" y="4" width="120" height="14" rx="4"/>
        <rect class="seat-5" x="120" y="26" width="70" height="14" rx="4"/>
        <rect class="seat-3" x="190" y="48" width="60" height="14" rx="4"/>
        <rect class="seat-3" x="250" y="52" width="50" height="6" opacity="0.25"/>
        <path class="pin" d="M300 0V72"/>
        <path class="diamond" d="M300 71l8 8-8 8-8-8z"/>
      </svg>
    </div>
    <div class="stack">
      if router.segments() == ["join"] {
        <p class="alert primary">"To accept your invitation, sign in or create an account."</p>
      }
      <SignInForm/>
    </div>
  </div>
}
