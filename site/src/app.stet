// The page. Each screen is a view with an address. To add one, write it in a file of its own and
// import that file here.
import calls { CallError }
import site
import ./account_screen
import ./charges_screen
import ./kit_screen
import ./layout { Layout }
import ./piece_forms
import ./piece_screen
import ./receipt_screen
import ./replace_screen
import ./reset_screens
import ./room_screen
import ./session_screen
import ./sessions_screen
import ./sign_in { SignInForm }

// A draft can hold a private note, and drummers may share a device.
const config = site.Config { erase_unsent_at_sign_out: true }

// This takes a screen's place if there's no such address, or if a query that the screen awaits is
// refused.
view ErrorPage(error: CallError) at else in Layout {
  <div class="stack doorway">
    // If a session has just ended, the layout is already offering a sign-in.
    if error.kind is :signed_out and not Server.session_ended {
      <SignInForm/>
    } else {
      <h1>{error.message}</h1>
      <a href="/">"Go to the kit"</a>
    }
  </div>
}
