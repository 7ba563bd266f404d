// The page. Each screen is a view with an address. To add one, write it in a file of its own and
// import that file here.
import calls { CallError }
import site
import ./account_screen
import ./booking_screen
import ./desk_screen
import ./device_screen
import ./holidays_screen
import ./inventory_screen
import ./layout { Layout }
import ./messages_screen
import ./model_screens
import ./my_bookings_screen
import ./patch_screen
import ./patches_screen
import ./people_screen
import ./plan_screens
import ./reset_screens
import ./search_screen
import ./sign_in { SignInForm }

// The page's settings.
const config = site.Config {}

// This takes a screen's place if there's no such address, or if a query that the screen awaits is
// refused.
view ErrorPage(error: CallError) at else in Layout {
  <div class="width page">
    // If a session has just ended, the layout is already offering a sign-in.
    if error.kind is :signed_out and not Server.session_ended {
      <SignInForm/>
    } else {
      <h1>{error.message}</h1>
      <p><a href="/">"Go to the catalog"</a></p>
    }
  </div>
}
