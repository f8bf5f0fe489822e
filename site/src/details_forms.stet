// The forms for a relative's own name and contact details.
import editing { Draft }
import widgets/toasts
import ../../src/card { Card }
import ../../src/people
import ../../src/person { Profile }
import ../../src/sharing
import ./layout { Field }

pub view CardForm(card: Card) {
  var draft = Draft.of(card)

  <form
    class="card"
    edits={edit @draft}
    key={1}
    on.submit={
      await Server.sharing.update_card(form)
      toasts.show("Your details are saved.", kind: :success)
    }
  >
    <hgroup><h2>"Your details"</h2><p class="muted">"Only your circles see these."</p></hgroup>
    <Field label="Your email" type="email" value={edit @draft.email} autocomplete="email"/>
    <Field label="Your phone" type="tel" value={edit @draft.phone} autocomplete="tel"/>
    <div>
      <label>
        "Your address"
        <textarea rows="3" value={edit @draft.address} autocomplete="street-address"></textarea>
      </label>
    </div>
    <button>"Save details"</button>
  </form>
}

pub view ProfileForm(id: Text, profile: Profile) {
  var draft = Draft.of(profile)

  <form
    class="card short-form"
    edits={edit @draft}
    key={id}
    on.submit={
      await Server.people.update(id, form)
      toasts.show("Your name is saved.", kind: :success)
    }
  >
    <hgroup>
      <h2>"Your name"</h2><p class="muted">"The whole family sees your name and caption."</p>
    </hgroup>
    <Field label="Name" value={edit @draft.name} required autocomplete="name"/>
    <Field
      label="Caption"
      value={edit @draft.caption}
      placeholder="Such as a nickname, or the year you were born"
      autocomplete="off"
    />
    <button>"Save name"</button>
  </form>
}
