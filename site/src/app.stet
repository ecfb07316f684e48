// The page. Each screen is a view with an address, in one of the files that's imported here.
import calls { CallError }
import icons { Icon }
import router
import site
import ../../src/account
import ./layout { Lobby, Shell }
import ./account_screen
import ./capacity_screen
import ./case_screen
import ./office_screen
import ./people_screen
import ./reset_screens
import ./sign_in { SignInForm }
import ./worksheet_screen
import ./worksheets_screen

const config = site.Config {}

// Sends each person to where their work is.
view Home() at "/" in Shell {
  live me = await Server.account.me()

  task go_to_work {
    router.replace(if @me.role is :applicant { "/worksheets" } else { "/office" })
  }
}

// This takes a screen's place if there's no such address, or if a query that the screen awaits is
// refused.
view ErrorPage(error: CallError) at else in Lobby {
  // If a session has just ended, the layout is already offering a sign-in.
  if error.kind is :signed_out and not Server.session_ended {
    <hgroup class="welcome">
      <span class="exit-sign"><Icon name={icons.door_open}/></span>
      <h1>"Can everyone get out?"</h1>
      <p>
        "Enter your rooms and doors, see where a crowd would back up, and send the worksheet to the permit office."
      </p>
    </hgroup>
    <SignInForm/>
  } else {
    <h1>{error.message}</h1>
    <a href="/worksheets">"Go to your worksheets"</a>
  }
}
