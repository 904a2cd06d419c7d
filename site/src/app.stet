// The page. Each screen is a view with an address, in one of the files that's imported here.
import calls { CallError }
import router
import ./layout { Layout, Shell }
import ./account_screen
import ./check_screen
import ./class_results_screen
import ./classes_screen
import ./classless_screen
import ./lesson_screen
import ./mix_ups_screen
import ./people_screen
import ./play_screen
import ./pupils_screen
import ./report_screens
import ./reset_screens
import ./set_editor
import ./sets_screen
import ./welcome { Welcome }
import ../../src/account

view Home() at "/" in Shell {
  live me = await Server.account.me()

  task go_to_first_screen {
    router.replace(if @me.role is :pupil { "/play" } else { "/classes" })
  }
}

// This takes a screen's place if there's no such address, or if a query that the screen awaits is
// refused.
view ErrorPage(error: CallError) at else in Layout {
  // If a session has just ended, the layout is already offering a sign-in.
  if error.kind is :signed_out and not Server.session_ended {
    <Welcome/>
  } else {
    <div class="stack refusal">
      <h1>{error.message}</h1>
      <a href="/">"Go to the start"</a>
    </div>
  }
}
