// The page. Each screen is a view with an address, in one of the files that's imported here.
import calls { CallError }
import site
import ./layout { Layout, Porch }
import ./account_screen
import ./bill_screen
import ./change_form_screens
import ./change_screen
import ./charter_form_screens
import ./charter_screen
import ./home_screen
import ./people_screen
import ./reset_screens
import ./sailings_screen
import ./sign_in { SignInForm }
import ./wedding_screen
import ./weddings_screen

const config = site.Config {}

// This takes a screen's place if there's no such address, or if a query that the screen awaits is
// refused.
view ErrorPage(error: CallError) at else in Layout {
  <Porch>
    // If a session has just ended, the layout is already offering a sign-in.
    if error.kind is :signed_out and not Server.session_ended {
      <SignInForm/>
    } else {
      <div class="card stack">
        <h1>{error.message}</h1>
        <a href="/">"Go to the first page"</a>
      </div>
    }
  </Porch>
}
