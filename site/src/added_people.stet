// The relatives who have died or are offline, and for whom the user speaks.
import calls
import editing { Draft }
import widgets/dialog
import ../../share/naming { Named }
import ../../src/people
import ../../src/person { Profile }
import ./layout { Field }
import ./person_views { HelperNote, Portrait }

pub view InMemory(people: [Named]) {
  var is_adding = false

  <div class="card stack">
    <h2>"In memory"</h2>
    <p class="muted">
      "If a parent or grandparent has died, and nobody has added them yet, add them so that their family is connected. You and the organizers answer for them until they're tied to living family, directly or through others in memory or offline. From then on, only that family can propose or confirm a tie for them. If its only member proposes one, you or an organizer can confirm it."
    </p>
    if not people.is_empty() {
      <ul class="list">
        for person in people { <PersonRow person={person} may_rename={true}/> }
      </ul>
    }
    <button on.click={@is_adding = true}>"Add someone in memory"</button>
  </div>
  if @is_adding {
    <AddDialog
      title="Add someone in memory"
      on.add={_ = await Server.people.remember(value)}
      on.close={@is_adding = false}
    />
  }
}

pub view OfflineRelatives(people: [Named], my_id: Str) {
  var is_adding = false

  <div class="card stack">
    <h2>"Offline relatives"</h2>
    <p class="muted">
      "If a living relative has no email, such as a young child, and nobody has added them yet, add them here. You're then their helper, and nobody can take that over. Only you keep their details, and choose who sees them. You and their living family answer for their ties. If that's only you, an organizer confirms what you propose."
    </p>
    if not people.is_empty() {
      <ul class="list offline">
        for person in people {
          <PersonRow person={person} may_rename={person.is_looked_after_by(my_id)}/>
        }
      </ul>
    }
    <button on.click={@is_adding = true}>"Add an offline relative"</button>
  </div>
  if @is_adding {
    <AddDialog
      title="Add an offline relative"
      is_living={true}
      on.add={_ = await Server.people.add_offline(value)}
      on.close={@is_adding = false}
    />
  }
}

view PersonRow(person: Named, may_rename: Bool) {
  live decision = calls.deciding_on(person)
  live label = person.label()
  var is_editing = false

  fn remove() {
    if await dialog.confirm("Remove {@label}?", accept: "Remove", is_destructive: true) {
      await Server.people.remove(@decision.seen)
    }
  }

  <li>
    <Portrait person={person}/>
    <div>{person.name} <small>{person.caption}</small><HelperNote person={person}/></div>
    <span class="row">
      if may_rename and not person.is_remembered {
        <a class="button small ghost" aria-label="Sharing for {@label}" href="/sharing/{person.id}">
          "Sharing"
        </a>
      }
      if may_rename {
        <button class="small ghost" aria-label="Edit {@label}" on.click={@is_editing = true}>
          "Edit"
        </button>
      }
      <button class="small ghost" aria-label="Remove {@label}" on.click={await remove()}>
        "Remove"
      </button>
    </span>
    if @is_editing {
      <EditDialog
        id={person.id}
        profile={profile_of(person)}
        is_living={not person.is_remembered}
        on.close={@is_editing = false}
      />
    }
  </li>
}

fn profile_of(person: Named) -> Profile { Profile { name: person.name, caption: person.caption } }

view AddDialog(title: Str, is_living: Bool = false, on.add: Profile, on.close) {
  var draft = Draft<Profile>.blank()

  <dialog.Dialog aria-label={title} on.close={on.close()}>
    <h2>{title}</h2>
    <form
      edits={edit @draft}
      key={1}
      on.submit={
        await on.add(form)
        await on.close()
      }
    >
      <ProfileFields profile={edit @draft} is_living={is_living} on.cancel={on.close()}/>
    </form>
  </dialog.Dialog>
}

view EditDialog(id: Text, profile: Profile, is_living: Bool, on.close) {
  var draft = Draft.of(profile)

  <dialog.Dialog aria-label="Edit {profile.name}" on.close={on.close()}>
    <h2>"Edit {profile.name}"</h2>
    <form
      edits={edit @draft}
      key={id}
      on.submit={
        await Server.people.update(id, form)
        await on.close()
      }
    >
      <ProfileFields profile={edit @draft} is_living={is_living} on.cancel={on.close()}/>
    </form>
  </dialog.Dialog>
}

view ProfileFields(edit profile: Draft<Profile>, is_living: Bool, on.cancel) {
  <Field label="Their name" value={edit @profile.name} required autocomplete="off"/>
  <Field
    label="Caption"
    value={edit @profile.caption}
    placeholder={if is_living { "Such as the year they were born" } else { "Such as 1931–2019" }}
    autocomplete="off"
  />
  <footer>
    <button type="button" on.click={on.cancel()}>"Cancel"</button>
    <button class="primary">"Save"</button>
  </footer>
}
