// The form for proposing a tie, for oneself or for someone who has no account.
import widgets/toasts
import ../../share/naming { Named }
import ../../src/ties { Relation }
import ./person_views { PersonPicker }
import ./tie_words { relation_name }

pub view ProposalForm(my_id: Str, everyone: [Named], answered_for: [Named]) {
  var chosen_id = ""

  // They stay chosen if they're removed, or the user stops answering for them. Otherwise the tie
  // would become the user's own.
  live from_id = if @chosen_id.is_empty() { my_id } else { @chosen_id }
  live subject = everyone.first_where(person => person.id == @chosen_id)
  live has_gone = @subject is none and not @chosen_id.is_empty()
  live offered = Set.of(answered_for.map(person => person.id))
  live choices = everyone.filter(person => @offered.has(person.id) or person.id == @chosen_id)
  live whose = match @subject {
    some(subject) => "{subject.label()}'s"
    none => if @has_gone { "their" } else { "your" }
  }

  <div class="card stack">
    <h2>"Propose a tie"</h2>
    if @has_gone or not @choices.is_empty() {
      <label>
        "Whose tie is it?"
        <select value={edit @chosen_id}>
          if @has_gone { <option value={@chosen_id}>"Choose…"</option> }
          <option value="">"Mine"</option>
          for person in @choices { <option value={person.id}>{person.label()}</option> }
        </select>
      </label>
    }
    if @has_gone {
      <p class="alert" role="alert">
        "The person you chose is no longer in the family. Choose again whose tie it is."
      </p>
    }
    // allow(unchecked-edit): this only adds a request, and shows nothing that it replaces.
    <form
      on.submit={
        if @has_gone { return }
        await Server.ties.propose(@from_id, form)
        form.reset()
        toasts.show("Proposed. It counts once it's confirmed.", kind: :success)
      }
    >
      <PersonPicker
        label="This person"
        name="other_id"
        people={everyone.filter(person => person.id != @from_id)}
      />
      <label>
        "is {@whose}"
        <select name="relation" required>
          <option value="">"Choose…"</option>
          for relation in Relation.all {
            <option value={relation}>{relation_name(relation)}</option>
          }
        </select>
      </label>
      <small class="muted">
        "Adoption counts the same as birth, and the diagram doesn't tell them apart."
      </small>
      <button class="primary">"Propose"</button>
    </form>
  </div>
}
