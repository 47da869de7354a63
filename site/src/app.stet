// The page. Each screen is a view with an address. To add one, write it in a file of its own and
// import that file here.
import calls { CallError }
import router
import site
import ../../src/account
import ./layout { Lobby, Shell }
import ./account_screen
import ./blades_screen
import ./board_screen
import ./certificate_screen
import ./order_forms
import ./order_screen
import ./orders_screen
import ./people_screen
import ./reset_screens
import ./shipping_screen
import ./sign_in { SignInForm }
import ./yard_screen

// The page's settings, which an ordinary app leaves as they are.
const config = site.Config {}

// Sends each person to where their work starts.
view Start() at "/" in Shell {
  live is_staff = await Server.account.is_staff()

  task forward {
    router.replace(if @is_staff { "/matching" } else { "/orders" })
  }
}

// This takes a screen's place if there's no such address, or if a query that the screen awaits is
// refused.
view ErrorPage(error: CallError) at else in Lobby {
  // If a session has just ended, the layout is already offering a sign-in.
  if error.kind is :signed_out and not Server.session_ended {
    <SignInForm/>
  } else {
    <h1>{error.message}</h1>
    <a href="/">"Back to the start"</a>
  }
}
