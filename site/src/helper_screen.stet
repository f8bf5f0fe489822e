// What a helper does for one offline relative. For anyone else its queries are refused.
import calls
import editing { Draft }
import router
import widgets/dialog
import widgets/toasts
import ../../share/naming { Named }
import ../../src/people
import ../../src/places
import ../../src/sharing
import ./layout { Field, Shell }
import ./person_views { HelperNote, Portrait }
import ./sharing_screen { Choices }

view HelperScreen(id: Text) at "/sharing/{id}" in Shell {
  live theirs = await Server.sharing.mine(id)
  live everyone = await Server.people.everyone()
  live address = await Server.places.named_address(id)
  live name = @theirs.owner.label()

  <title>"What {@name} shares"</title>
  <header>
    <div class="who large">
      <Portrait person={@theirs.owner}/>
      <hgroup>
        <h1>"What {@name} shares"</h1>
        <HelperNote person={@theirs.owner}/>
      </hgroup>
    </div>
    <a class="button end" href="/sharing">"Back to your own"</a>
  </header>
  <p class="alert">
    "You're choosing for {@name}, whom you look after. Their circles are measured from their place in the family, and even your directory has just what those give."
  </p>
  <Choices mine={@theirs} everyone={@everyone} whose={:looked_after(@theirs.owner)}/>
  <section class="columns">
    <AddressForm id={id} name={@name} address={@address}/>
    <DeathCard person={@theirs.owner}/>
  </section>
}

view AddressForm(id: Text, name: Str, address: Text) {
  var draft = Draft.of(address)

  <form
    class="card"
    edits={edit @draft}
    key={id}
    on.submit={
      await Server.places.name_address(id, form)
      toasts.show("Saved. Nothing has been mailed.", kind: :success)
    }
  >
    <h2>"If {name} gets an account"</h2>
    <p class="muted">
      "They join at this address, and an organizer other than you lets them in as {name}. Whoever has the address then gets their ties, details and own blocks, and you stop being their helper. Their circles go, and your own blocks no longer cover them. Leave it blank until then."
    </p>
    <Field label="{name} will sign in with" type="email" value={edit @draft} autocomplete="off"/>
    <button>"Save sign-in address"</button>
  </form>
}

view DeathCard(person: Named) {
  live decision = calls.deciding_on(person)
  live name = person.label()

  fn record() {
    detail = "This can't be undone. Their details, circles, blocks and sign-in address are erased, and nobody in memory can be made living again."
    if await dialog.confirm(
      "Record that {@name} has died?",
      detail,
      accept: "Record it",
      is_destructive: true,
    ) {
      await Server.people.record_death(@decision.seen)
      router.replace("/people/{person.id}")
    }
  }

  <div class="card stack">
    <h2>"If {@name} has died"</h2>
    <p class="muted">
      "They'll be in memory, with you as their keeper. They leave the directory, and keep their ties and their place in the diagram."
    </p>
    <button on.click={await record()}>"Record a death"</button>
  </div>
}
