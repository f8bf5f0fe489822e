// The page. Each screen is a view with an address, in one of the files that's imported here.
import calls { CallError }
import icons { Icon }
import ./layout { Layout }
import ./account_screen
import ./diagram_screen
import ./directory_screen
import ./helper_screen
import ./organize_screen
import ./relative_screen
import ./reset_screens
import ./sharing_screen
import ./sign_in { Welcome }
import ./ties_screen
import ../../src/account

// This takes a screen's place if there's no such address, or if a query that the screen awaits is
// refused, as they all are for someone who is waiting to be let in.
view ErrorPage(error: CallError) at else in Layout {
  // If a session has just ended, the layout is already offering a sign-in.
  if error.kind is :signed_out and not Server.session_ended {
    <Welcome/>
  } else {
    <Refusal message={error.message}/>
  }
}

view Refusal(message: Str) {
  live me = Server.account.me()
  live has_organizer = Server.account.has_organizer()

  <div class="notice">
    <Icon name={icons.tree_deciduous}/>
    <h1>{message}</h1>
    if @me?.is_waiting == true {
      <p class="muted">
        "The family's names and ties are only for relatives, so let the organizer know that you're here."
      </p>
      if @has_organizer == false {
        <p class="alert warning">
          "This site has no organizer yet. Whoever runs it adds one, with the settings ADMIN_EMAIL and ADMIN_PASSWORD. That takes an address that has no account yet, so not the one that you joined with."
        </p>
      }
    } else {
      <a href="/">"Go to the directory"</a>
    }
  </div>
}
