// The page. Each screen is a view with an address. To add one, write it in a file of its own and
// import that file here.
import calls { CallError }
import site
import ../../src/parish
import ./layout { Layout }
import ./account_screen
import ./home_screen
import ./household_forms
import ./lead_screen
import ./parish_screen
import ./people_screen
import ./profile_forms
import ./reset_screens
import ./sign_in { SignInForm }

// The page uses Stet's usual settings.
const config = site.Config {}

// This takes a screen's place if there's no such address, or if a query that the screen awaits is
// refused.
view ErrorPage(error: CallError) at else in Layout {
  <div class="woven-band"></div>

  // If a session has just ended, the layout is already offering a sign-in.
  if error.kind is :signed_out and not Server.session_ended {
    <Welcome/>
  } else {
    <main class="flow narrow">
      <h1>{error.message}</h1>
      <a href="/">"Go to the first page"</a>
    </main>
  }
}

view Welcome() {
  live parish_name = Server.parish.name()

  <main class="flow narrow">
    <div class="stack welcome">
      <p class="eyebrow">{@parish_name else ""}</p>
      <h1>"A Place in a Mahber"</h1>
      <p class="muted">
        "A mahber is a few households who gather each month, and take turns to host. Find one that has room for you, and see when your turn would come."
      </p>
    </div>
    <SignInForm/>
  </main>
}
