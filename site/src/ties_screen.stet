// A relative's own ties, and the requests that they've made or have to answer.
import calls
import icons { Icon }
import widgets/dialog
import widgets/toasts
import ../../src/account
import ../../src/corrections
import ../../src/people
import ../../src/person { Named }
import ../../src/ties { Relation, ShownRequest, ShownTie }
import ./in_memory { InMemory }
import ./layout { Shell }
import ./person_views { PersonPicker, Portrait, full_label }
import ./ties_panel { RemovalList }
import ./tie_words { relation_name, sentence }

view TiesScreen() at "/ties" in Shell {
  live me = await Server.account.me()
  live mine = await Server.ties.mine()
  live everyone = await Server.people.everyone()
  live spoken_for = await Server.people.spoken_for()
  live removals = await Server.corrections.removals()
  live my_removals = @removals.filter(removal => involves(removal.tie, @me.id))
  live remembered = @spoken_for.filter(person => person.is_remembered)
  live to_answer = @mine.requests.filter(request => request.may_confirm)
  live waiting = @mine.requests.filter(request => not request.may_confirm)

  <title>"Your ties"</title>
  <header>
    <hgroup>
      <h1>"Your ties"</h1>
      <p>"Add only your parents, children and partner. Siblings and cousins follow from those."</p>
    </hgroup>
  </header>
  if not @to_answer.is_empty() {
    <div class="card stack to-answer">
      <h2>"Is this right?"</h2>
      <ul class="list">
        for request in @to_answer { <RequestRow request={request} my_id={@me.id}/> }
      </ul>
    </div>
  }
  <div class="columns">
    <div class="wide stack">
      <h2>"Confirmed"</h2>
      if @mine.ties.is_empty() {
        <p class="empty">
          "You have no ties yet. Propose one, and it counts once they confirm it."
        </p>
      }
      <ul class="list confirmed">
        for tie in @mine.ties.sorted_by(tie => not involves(tie, @me.id)) {
          <TieRow tie={tie} my_id={@me.id}/>
        }
      </ul>
      if not @mine.ties.is_empty() {
        <p class="muted">"If one of these is a mistake, ask an organizer to remove it."</p>
      }
      if not @waiting.is_empty() {
        <h2>"Not confirmed yet"</h2>
        <ul class="list waiting">
          for request in @waiting { <RequestRow request={request} my_id={@me.id}/> }
        </ul>
      }
      if not @my_removals.is_empty() {
        <h2>"Removed by an organizer"</h2>
        <RemovalList removals={@my_removals} my_id={@me.id}/>
      }
    </div>
    <div class="stack">
      <ProposalForm my_id={@me.id} everyone={@everyone} remembered={@remembered}/>
      <InMemory people={@remembered}/>
    </div>
  </div>
}

fn involves(tie: ShownTie, id: Str) -> Bool { tie.first.id == id or tie.second.id == id }

// `note` is drawn under the sentence, after the other person's caption.
view TieText(tie: ShownTie, my_id: Str, note: Str = "") {
  other = if tie.first.id == my_id { tie.second } else { tie.first }

  <Portrait person={other}/>
  <div>
    <span class="sentence">{sentence(tie, my_id)}</span>
    <small>{[other.caption[..], note].filter(part => not part.is_blank()).join(" · ")}</small>
  </div>
}

view TieRow(tie: ShownTie, my_id: Str) {
  live decision = calls.deciding_on(tie)

  fn separate() {
    detail = "Neither partner will be in a circle through the other any more. Children keep everything that they have through either parent. Undoing it takes both."
    if await dialog.confirm(
      "Record a separation?",
      detail,
      accept: "Record it",
      is_destructive: true,
    ) {
      await Server.ties.separate(@decision.seen)
    }
  }

  <li>
    <TieText tie={tie} my_id={my_id}/>
    if tie.kind is :partner {
      <button
        class="small ghost"
        aria-label="Record a separation of {tie.first.name} and {tie.second.name}"
        on.click={await separate()}
      >
        "Record a separation"
      </button>
    }
  </li>
}

view RequestRow(request: ShownRequest, my_id: Str) {
  live decision = calls.deciding_on(request.tie)
  live words = sentence(request.tie, my_id)
  live verb = if request.proposer.id == my_id { "Withdraw" } else { "Decline" }
  live note = if not request.may_confirm {
    "Waiting for {request.waiting_for}"
  } else if request.asked.is_remembered {
    "Proposed by {request.proposer.name}. You're answering for {request.asked.name}."
  } else {
    "Proposed by {request.proposer.name}"
  }

  <li>
    <TieText tie={request.tie} my_id={my_id} note={@note}/>
    <span class="row">
      <button
        class="small ghost"
        aria-label="{@verb}: {@words}"
        on.click={await Server.ties.dismiss(@decision.seen)}
      >
        {@verb}
      </button>
      if request.may_confirm {
        <button
          class="small primary"
          aria-label="Confirm: {@words}"
          on.click={await Server.ties.confirm(@decision.seen)}
        >
          <Icon name={icons.check}/>
          "Confirm"
        </button>
      }
    </span>
  </li>
}

view ProposalForm(my_id: Str, everyone: [Named], remembered: [Named]) {
  var chosen_id = ""
  live subject = remembered.first_where(person => person.id == @chosen_id)
  live from_id = @subject?.id else my_id
  live whose = if @subject is some(subject) { "{subject.name}'s" } else { "your" }

  <div class="card stack">
    <h2>"Propose a tie"</h2>
    if not remembered.is_empty() {
      <label>
        "Whose tie is it?"
        <select value={edit @chosen_id}>
          <option value="">"Mine"</option>
          for person in remembered { <option value={person.id}>{full_label(person)}</option> }
        </select>
      </label>
    }
    // allow(unchecked-edit): this only adds a request, and shows nothing that it replaces.
    <form
      on.submit={
        await Server.ties.propose(@from_id, form)
        form.reset()
        toasts.show("Proposed. It counts once it's confirmed.", kind: :success)
      }
    >
      <PersonPicker
        label="This person"
        name="other_id"
        people={everyone.filter(person => person.id != @from_id)}
      />
      <label>
        "is {@whose}"
        <select name="relation" required>
          <option value="">"Choose…"</option>
          for relation in Relation.all {
            <option value={relation}>{relation_name(relation)}</option>
          }
        </select>
      </label>
      <small class="muted">
        "Adoption counts the same as birth, and the diagram doesn't tell them apart."
      </small>
      <button class="primary">"Propose"</button>
    </form>
  </div>
}
