// The forms for contact details, and for a relative's own name.
import editing { Draft }
import widgets/toasts
import ../../src/card { Card }
import ../../src/people
import ../../src/person { Profile }
import ../../src/sharing
import ./layout { Field }
import ./whose { Whose }

pub view CardForm(card: Card, whose: Whose) {
  var draft = Draft.of(card)
  live may_autofill = whose is :own  // The browser only knows the user's own details.

  <form
    class="card"
    edits={edit @draft}
    key={whose.for_id()}
    on.submit={
      await Server.sharing.update_card(form, for_id: whose.for_id())
      toasts.show("{whose.possessive()} details are saved.", kind: :success)
    }
  >
    <hgroup>
      <h2>"{whose.possessive()} details"</h2>
      <p class="muted">{whose.details_note()}</p>
    </hgroup>
    <Field
      label="{whose.possessive()} email"
      type="email"
      value={edit @draft.email}
      autocomplete={if @may_autofill { "email" } else { "off" }}
    />
    <Field
      label="{whose.possessive()} phone"
      type="tel"
      value={edit @draft.phone}
      autocomplete={if @may_autofill { "tel" } else { "off" }}
    />
    <div>
      <label>
        "{whose.possessive()} address"
        <textarea
          rows="3"
          value={edit @draft.address}
          autocomplete={if @may_autofill { "street-address" } else { "off" }}
        ></textarea>
      </label>
    </div>
    <button>"Save details"</button>
  </form>
}

pub view ProfileForm(id: Text, profile: Profile) {
  var draft = Draft.of(profile)

  <form
    class="card short-form"
    edits={edit @draft}
    key={id}
    on.submit={
      await Server.people.update(id, form)
      toasts.show("Your name is saved.", kind: :success)
    }
  >
    <hgroup>
      <h2>"Your name"</h2><p class="muted">"The whole family sees your name and caption."</p>
    </hgroup>
    <Field label="Name" value={edit @draft.name} required autocomplete="name"/>
    <Field
      label="Caption"
      value={edit @draft.caption}
      placeholder="Such as a nickname, or the year you were born"
      autocomplete="off"
    />
    <button>"Save name"</button>
  </form>
}
