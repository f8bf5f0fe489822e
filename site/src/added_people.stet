// The relatives who have died or are offline, and for whom the user speaks.
import calls
import editing { Draft }
import widgets/dialog
import ../../share/naming { Named }
import ../../src/people
import ../../src/person { Profile }
import ./layout { Field }
import ./person_views { HelperNote, Portrait }

pub table Added | heading: Str        | add_label: Str            | caption_hint: Str {
  remembered    | "In memory"         | "Add someone in memory"   | "Such as 1931–2019"
  offline       | "Offline relatives" | "Add an offline relative" | "Such as the year they were born"
}

table explanation(kind: Added) -> Str {
  :remembered => "If a parent or grandparent has died, and nobody has added them yet, add them so that their family is connected. You and the organizers answer for them until they're tied to living family, directly or through others in memory or offline. From then on, only that family can propose or confirm a tie for them. If its only member proposes one, you or an organizer can confirm it."
  :offline    => "If a living relative has no email, such as a young child, and nobody has added them yet, add them here. You're then their helper, and nobody can take that over. Only you keep their details, and choose who sees them. You and their living family answer for their ties. If that's only you, an organizer confirms what you propose."
}

// `people` are all of that kind.
pub view AddedPeople(kind: Added, people: [Named], my_id: Str) {
  var is_adding = false

  <div class="card stack">
    <h2>{kind.heading}</h2>
    <p class="muted">{explanation(kind)}</p>
    if not people.is_empty() {
      <ul class="list" class.offline={kind is :offline}>
        for person in people { <PersonRow kind={kind} person={person} my_id={my_id}/> }
      </ul>
    }
    <button on.click={@is_adding = true}>{kind.add_label}</button>
  </div>
  if @is_adding { <AddDialog kind={kind} on.close={@is_adding = false}/> }
}

view PersonRow(kind: Added, person: Named, my_id: Str) {
  live decision = calls.deciding_on(person)
  live label = person.label()
  live am_helper = person.is_looked_after_by(my_id)
  live may_rename = kind is :remembered or @am_helper
  var is_editing = false

  fn remove() {
    if await dialog.confirm("Remove {@label}?", accept: "Remove", is_destructive: true) {
      await Server.people.remove(@decision.seen)
    }
  }

  <li>
    <Portrait person={person}/>
    <div>{person.name} <small>{person.caption}</small><HelperNote person={person}/></div>
    <span class="row">
      if @am_helper {
        <a class="button small ghost" aria-label="Sharing for {@label}" href="/sharing/{person.id}">
          "Sharing"
        </a>
      }
      if @may_rename {
        <button class="small ghost" aria-label="Edit {@label}" on.click={@is_editing = true}>
          "Edit"
        </button>
      }
      <button class="small ghost" aria-label="Remove {@label}" on.click={await remove()}>
        "Remove"
      </button>
    </span>
    if @is_editing {
      <EditDialog
        id={person.id}
        profile={profile_of(person)}
        kind={kind}
        on.close={@is_editing = false}
      />
    }
  </li>
}

fn profile_of(person: Named) -> Profile { Profile { name: person.name, caption: person.caption } }

view AddDialog(kind: Added, on.close) {
  var draft = Draft<Profile>.blank()

  fn add(profile: Profile) {
    match kind {
      :remembered => _ = await Server.people.remember(profile)
      :offline => _ = await Server.people.add_offline(profile)
    }
  }

  <dialog.Dialog aria-label={kind.add_label} on.close={on.close()}>
    <h2>{kind.add_label}</h2>
    <form
      edits={edit @draft}
      key={1}
      on.submit={
        await add(form)
        await on.close()
      }
    >
      <ProfileFields profile={edit @draft} kind={kind} on.cancel={on.close()}/>
    </form>
  </dialog.Dialog>
}

view EditDialog(id: Text, profile: Profile, kind: Added, on.close) {
  var draft = Draft.of(profile)

  <dialog.Dialog aria-label="Edit {profile.name}" on.close={on.close()}>
    <h2>"Edit {profile.name}"</h2>
    <form
      edits={edit @draft}
      key={id}
      on.submit={
        await Server.people.update(id, form)
        await on.close()
      }
    >
      <ProfileFields profile={edit @draft} kind={kind} on.cancel={on.close()}/>
    </form>
  </dialog.Dialog>
}

view ProfileFields(edit profile: Draft<Profile>, kind: Added, on.cancel) {
  <Field label="Their name" value={edit @profile.name} required autocomplete="off"/>
  <Field
    label="Caption"
    value={edit @profile.caption}
    placeholder={kind.caption_hint}
    autocomplete="off"
  />
  <footer>
    <button type="button" on.click={on.cancel()}>"Cancel"</button>
    <button class="primary">"Save"</button>
  </footer>
}
