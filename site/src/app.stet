// The page. Each screen is a view with an address, in one of the files that's imported here.
import calls { CallError }
import router
import site
import ../../src/account
import ./layout { Brand, Layout, Shell }
import ./account_screen
import ./board_screen
import ./branches_screen
import ./check_in_screen
import ./history_screens
import ./people_screen
import ./reset_screens
import ./sign_in { SignInForm }
import ./staff_screen

const config = site.Config {}

view Home() at "/" in Shell {
  live me = await Server.account.me()

  task forward {
    router.replace(if @me.is_planner { "/board" } else { "/check-in" })
  }
}

// This takes a screen's place if there's no such address, or if a query that the screen awaits is
// refused.
view ErrorPage(error: CallError) at else in Layout {
  <main class="flow doorway">
    <Brand/>

    // If a session has just ended, the layout is already offering a sign-in.
    if error.kind is :signed_out and not Server.session_ended {
      <SignInForm/>
    } else {
      <h1>{error.message}</h1>
      <a href="/">"Go to the roll call"</a>
    }
  </main>
}
