// Adding a circle, with a preview of just who would be in it.
import calls
import editing { Draft }
import text_search
import widgets/combobox
import widgets/dialog
import ../../share/naming { Named }
import ../../src/audience { Circle, Group, Scope }
import ../../src/card { Detail }
import ../../src/sharing
import ./circle_words { CircleKind, detail_name, hint_for }
import ./person_views { options_for }

data Choice {
  kind: CircleKind = :first_cousins,
  elder_id: Text? = none,
  with_partners: Bool = false,
  details: List<Detail> = [:email, :phone, :address],
}

// Returns none until an elder has been chosen, if the circle needs one.
fn Choice.group(self) -> Group? {
  scope: Scope = match @kind {
    :close_family => :kin(:close_family)
    :first_cousins => :kin(:first_cousins)
    :second_cousins => :kin(:second_cousins)
    :descendants => :descendants(try @elder_id)
    :everyone => :everyone
  }

  Group { scope, with_partners: @with_partners and @kind is not :everyone }
}

pub view CircleDialog(everyone: [Named], name: Str, for_id: Text?, on.close) {
  var draft = Draft.of(Choice {})
  var typed = ""
  live title: Text = if for_id is none { "Add a circle" } else { "Add a circle for {name}" }
  live kind = @draft.kind.value()
  live elders = options_for(everyone).filter(option => text_search.contains(option.label, @typed))

  fn add(choice: Choice) {
    group = choice.group() else fail calls.invalid("Choose whose descendants to share with.")
    await Server.sharing.add_circle(Circle { group, details: choice.details }, for_id)
    await on.close()
  }

  <dialog.Dialog aria-label={@title} class="circle-dialog" on.close={on.close()}>
    <h2>{@title}</h2>
    // Enter in a field submits a form, maybe before the details are chosen. So that does nothing.
    <form edits={edit @draft} key={1} on.submit={}>
      <div class="columns">
        <fieldset class="kinds">
          <legend>"Who is in it?"</legend>
          for option in CircleKind.all {
            <label>
              <input
                type="radio"
                name="kind"
                aria-label={option.title}
                value={option}
                checked={edit @draft.kind}
              />
              <span>
                {option.title} <small>
                  if for_id is none { {option.hint} } else { {hint_for(option, name)} }
                </small>
              </span>
            </label>
          }
        </fieldset>
        <div class="stack">
          if @kind == :descendants {
            <div class="picker">
              <label for="elder">"Whose descendants?"</label>
              <combobox.SelectField
                id="elder"
                value={edit @draft.elder_id}
                options={@elders}
                mode={:auto_highlight}
                placeholder="Type a name"
                on.search={@typed = value}
              />
            </div>
          }
          if @kind != :everyone {
            <label>
              <input type="checkbox" checked={edit @draft.with_partners}/>"Include their partners"
            </label>
          }
          <fieldset class="details">
            <legend>"What do they see?"</legend>
            for detail in Detail.all {
              <label>
                <input type="checkbox" value={detail} checked={edit @draft.details}/>
                {detail_name(detail)}
              </label>
            }
          </fieldset>
          if @draft.value()?.group() is some(group) { <Preview group={group} for_id={for_id}/> }
        </div>
      </div>
      <footer>
        <button type="button" on.click={on.close()}>"Cancel"</button>
        <button type="button" class="primary" on.click={await add(form)}>
          "Share with this circle"
        </button>
      </footer>
    </form>
  </dialog.Dialog>
}

view Preview(group: Group, for_id: Text?) {
  live members = Server.sharing.preview(group, for_id)

  <div class="preview" role="status">
    if @members is some(members) {
      <b>"Today that's {members.size.with_noun("person", "people")}"</b>
      <p>{members.map(member => member.label()).join(", ")}</p>
      <small>"The circle follows the family as ties are confirmed."</small>
    }
  </div>
}
