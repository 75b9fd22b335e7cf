// The page. Each screen is a view with an address, in one of the files that are imported here.
import calls { CallError }
import site
import ../../src/account
import ./account_screen
import ./board_screen
import ./buying_screens
import ./layout { Frame, Layout }
import ./listing_screens
import ./offer_screen
import ./offers_screen
import ./payments_screen
import ./people_screen
import ./quilt_screen
import ./receipt_screen
import ./reset_screens
import ./sales_screen
import ./sign_in { SignInForm }
import ./waiting_screen

const config = site.Config {}

// This takes a screen's place if there's no such address, or if a query that the screen awaits is
// refused.
view ErrorPage(error: CallError) at else in Layout {
  live me = Server.account.me()

  <Frame me={@me else none}>
    // If a session has just ended, the layout is already offering a sign-in.
    if error.kind is :signed_out and not Server.session_ended {
      <title>"Welcome"</title>
      <SignInForm/>
    } else {
      <h1>{error.message}</h1>
      <a href="/">"Go to the board"</a>
    }
  </Frame>
}
