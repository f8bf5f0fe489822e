// Adding a circle, with a preview of just who would be in it.
import calls
import editing { Draft }
import text_search
import widgets/combobox
import widgets/dialog
import ../../share/naming { Named }
import ../../src/audience { Circle, Group, Scope }
import ../../src/card { Detail }
import ../../src/sharing
import ./circle_words { CircleKind, detail_name }
import ./person_views { options_for }
import ./whose { Whose }

data Choice {
  kind: CircleKind = :first_cousins,
  elder_id: Text? = none,
  with_partners: Bool = false,
  details: List<Detail> = [:email, :phone, :address],
}

// Returns none until an elder has been chosen, if the circle needs one.
fn Choice.group(self) -> Group? {
  scope: Scope = match @kind {
    :close_family => :kin(:close_family)
    :first_cousins => :kin(:first_cousins)
    :second_cousins => :kin(:second_cousins)
    :descendants => :descendants(try @elder_id)
    :everyone => :everyone
  }

  Group { scope, with_partners: @with_partners and @kind is not :everyone }
}

pub view CircleDialog(everyone: [Named], whose: Whose, on.close) {
  var draft = Draft.of(Choice {})
  var typed = ""
  live title = whose.add_circle_title()
  live kind = @draft.kind.value()
  live elders = options_for(everyone).filter(option => text_search.contains(option.label, @typed))

  fn add(choice: Choice) {
    group = choice.group() else fail calls.invalid("Choose whose descendants to share with.")
    await Server.sharing.add_circle(Circle { group, details: choice.details }, whose.for_id())
    await on.close()
  }

  <dialog.Dialog aria-label={@title} class="circle-dialog" on.close={on.close()}>
    <h2>{@title}</h2>
    // Enter in a field submits a form, maybe before the details are chosen. So that does nothing.
    <form edits={edit @draft} key={1} on.submit={}>
      <div class="columns">
        <fieldset class="kinds">
          <legend>"Who is in it?"</legend>
          for option in CircleKind.all {
            <label>
              <input
                type="radio"
                name="kind"
                aria-label={option.title}
                value={option}
                checked={edit @draft.kind}
              />
              <span>{option.title} <small>{option.hint(whose)}</small></span>
            </label>
          }
        </fieldset>
        <div class="stack">
          if @kind == :descendants {
            <div class="picker">
              <label for="elder">"Whose descendants?"</label>
              <combobox.SelectField
                id="elder"
                value={edit @draft.elder_id}
                options={@elders}
                mode={:auto_highlight}
                placeholder="Type a name"
                on.search={@typed = value}
              />
            </div>
          }
          if @kind != :everyone {
            <label>
              <input type="checkbox" checked={edit @draft.with_partners}/>"Include their partners"
            </label>
          }
          <fieldset class="details">
            <legend>"What do they see?"</legend>
            for detail in Detail.all {
              <label>
                <input type="checkbox" value={detail} checked={edit @draft.details}/>
                {detail_name(detail)}
              </label>
            }
          </fieldset>
          if @draft.value()?.group() is some(group) { <Preview group={group} whose={whose}/> }
        </div>
      </div>
      <footer>
        <button type="button" on.click={on.close()}>"Cancel"</button>
        <button type="button" class="primary" on.click={await add(form)}>
          "Share with this circle"
        </button>
      </footer>
    </form>
  </dialog.Dialog>
}

view Preview(group: Group, whose: Whose) {
  live members = Server.sharing.preview(group, whose.for_id())

  <div class="preview" role="status">
    if @members is some(members) {
      <b>"Today that's {members.size.with_noun("person", "people")}"</b>
      <p>{members.map(member => member.label()).join(", ")}</p>
      <small>"The circle follows the family as ties are confirmed."</small>
    }
  </div>
}
