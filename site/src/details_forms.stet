// The forms for a relative's own name and contact details.
import editing { Draft }
import widgets/toasts
import ../../src/card { Card }
import ../../src/people
import ../../src/person { Profile }
import ../../src/sharing
import ./layout { Field }

// With a `for_id`, the browser isn't asked to fill in the user's own details.
pub view CardForm(card: Card, name: Str, for_id: Text?) {
  var draft = Draft.of(card)
  live is_own = for_id is none
  live whose: Text = if @is_own { "Your" } else { "{name}'s" }

  <form
    class="card"
    edits={edit @draft}
    key={for_id}
    on.submit={
      await Server.sharing.update_card(form, for_id: for_id)
      toasts.show("{@whose} details are saved.", kind: :success)
    }
  >
    <hgroup>
      <h2>"{@whose} details"</h2>
      <p class="muted">
        if @is_own {
          "Only your circles see these."
        } else {
          "Only you and their circles see these. Leave one blank and yours is shown in its place, marked as care of you, but only to people who already get yours."
        }
      </p>
    </hgroup>
    <Field
      label="{@whose} email"
      type="email"
      value={edit @draft.email}
      autocomplete={if @is_own { "email" } else { "off" }}
    />
    <Field
      label="{@whose} phone"
      type="tel"
      value={edit @draft.phone}
      autocomplete={if @is_own { "tel" } else { "off" }}
    />
    <div>
      <label>
        "{@whose} address"
        <textarea
          rows="3"
          value={edit @draft.address}
          autocomplete={if @is_own { "street-address" } else { "off" }}
        ></textarea>
      </label>
    </div>
    <button>"Save details"</button>
  </form>
}

pub view ProfileForm(id: Text, profile: Profile) {
  var draft = Draft.of(profile)

  <form
    class="card short-form"
    edits={edit @draft}
    key={id}
    on.submit={
      await Server.people.update(id, form)
      toasts.show("Your name is saved.", kind: :success)
    }
  >
    <hgroup>
      <h2>"Your name"</h2><p class="muted">"The whole family sees your name and caption."</p>
    </hgroup>
    <Field label="Name" value={edit @draft.name} required autocomplete="name"/>
    <Field
      label="Caption"
      value={edit @draft.caption}
      placeholder="Such as a nickname, or the year you were born"
      autocomplete="off"
    />
    <button>"Save name"</button>
  </form>
}
