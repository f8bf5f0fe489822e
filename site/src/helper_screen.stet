// What a helper does for one offline relative. For anyone else its queries are refused.
import ../../src/people
import ../../src/sharing
import ./layout { Shell }
import ./person_views { Portrait, full_label }
import ./sharing_screen { Choices }

view HelperScreen(id: Text) at "/sharing/{id}" in Shell {
  live theirs = await Server.sharing.mine(id)
  live everyone = await Server.people.everyone()
  live name = full_label(@theirs.owner)

  <title>"What {@name} shares"</title>
  <header>
    <div class="who large">
      <Portrait person={@theirs.owner}/>
      <h1>"What {@name} shares"</h1>
    </div>
    <a class="button" href="/sharing">"Back to your own"</a>
  </header>
  <p class="alert">
    "You're choosing for {@name}, whom you look after. Their circles are measured from their place in the family, and even your directory has just what those give."
  </p>
  <Choices mine={@theirs} everyone={@everyone} for_id={id}/>
}
