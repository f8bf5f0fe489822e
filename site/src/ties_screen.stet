// A relative's own ties, and the requests that they've made or have to answer.
import calls
import icons { Icon }
import widgets/dialog
import ../../src/account
import ../../src/corrections
import ../../src/people
import ../../src/ties { ShownRequest, ShownTie }
import ./added_people { AddedPeople }
import ./layout { Shell }
import ./person_views { Portrait }
import ./proposal_form { ProposalForm }
import ./ties_panel { RemovalList }
import ./tie_words { sentence }

view TiesScreen() at "/ties" in Shell {
  live me = await Server.account.me()
  live mine = await Server.ties.mine()
  live everyone = await Server.people.everyone()
  live spoken_for = await Server.people.spoken_for()
  live removals = await Server.corrections.removals()
  live my_removals = @removals.filter(it => @spoken_for.any(person => involves(it.tie, person.id)))
  live remembered = @spoken_for.filter(person => person.is_remembered)
  live offline = @spoken_for.filter(person => person.is_offline())
  live to_answer = @mine.requests.filter(request => request.may_confirm)
  live waiting = @mine.requests.filter(request => not request.may_confirm)

  <title>"Your ties"</title>
  <header>
    <hgroup>
      <h1>"Your ties"</h1>
      <p>"Add only your parents, children and partner. Siblings and cousins follow from those."</p>
    </hgroup>
  </header>
  if not @to_answer.is_empty() {
    <div class="card stack to-answer">
      <h2>"Is this right?"</h2>
      <ul class="list">
        for request in @to_answer { <RequestRow request={request} my_id={@me.id}/> }
      </ul>
    </div>
  }
  <div class="columns with-aside">
    <div class="stack">
      if not @waiting.is_empty() {
        <h2>"Not confirmed yet"</h2>
        <ul class="list waiting">
          for request in @waiting { <RequestRow request={request} my_id={@me.id}/> }
        </ul>
      }
      <ConfirmedTies ties={@mine.ties} separable={@mine.separable} my_id={@me.id}/>
      if not @my_removals.is_empty() {
        <h2>"Removed by an organizer"</h2>
        <RemovalList removals={@my_removals} my_id={@me.id}/>
      }
    </div>
    <div class="stack">
      <ProposalForm my_id={@me.id} everyone={@everyone} answered_for={@mine.proposes_for}/>
      <AddedPeople kind={:offline} people={@offline} my_id={@me.id}/>
      <AddedPeople kind={:remembered} people={@remembered} my_id={@me.id}/>
    </div>
  </div>
}

fn involves(tie: ShownTie, id: Str) -> Bool { tie.first.id == id or tie.second.id == id }

view ConfirmedTies(ties: [ShownTie], separable: [Text], my_id: Str) {
  live own = ties.filter(tie => involves(tie, my_id))
  live others = ties.filter(tie => not involves(tie, my_id))

  <h2>"Confirmed"</h2>
  if @own.is_empty() {
    <p class="empty">"You have no ties yet. Propose one, and it counts once they confirm it."</p>
  } else {
    <ul class="list confirmed">
      for tie in @own {
        <TieRow tie={tie} my_id={my_id} may_separate={separable.has(tie.key)}/>
      }
    </ul>
    <small class="muted">
      "If one is a mistake, ask an organizer to remove it. Meanwhile, you can block anyone under Sharing."
    </small>
  }
  if not @others.is_empty() {
    <h2>
      "Ties of those in memory"
      if @others.any(tie => tie.first.is_offline() or tie.second.is_offline()) { " or offline" }
    </h2>
    <ul class="list confirmed">
      for tie in @others {
        <TieRow tie={tie} my_id={my_id} may_separate={separable.has(tie.key)}/>
      }
    </ul>
  }
}

// Only a request has a `note`, which is drawn under the sentence.
view TieText(tie: ShownTie, my_id: Str, note: Str = "") {
  other = if tie.first.id == my_id { tie.second } else { tie.first }

  <Portrait person={other}/>
  <div>
    <span class="sentence">{sentence(tie, my_id)}</span>
    for person in [tie.first, tie.second] {
      if not note.is_empty() and person.helper is some(helper) {
        <small class="helper">"{person.label()} · Looked after by {helper.label}"</small>
      }
    }
    <small>{note}</small>
  </div>
}

view TieRow(tie: ShownTie, my_id: Str, may_separate: Bool) {
  live decision = calls.deciding_on(tie)

  fn separate() {
    detail = "Neither partner will be in a circle through the other any more. A former partner stays in “Everyone” and in a circle of their own descendants, unless they're blocked. Children keep everything that they have through either parent. Undoing it takes both."
    if await dialog.confirm(
      "Record a separation?",
      detail,
      accept: "Record it",
      is_destructive: true,
    ) {
      await Server.ties.separate(@decision.seen)
    }
  }

  <li>
    <TieText tie={tie} my_id={my_id}/>
    if may_separate {
      <button
        class="small ghost"
        aria-label="Record a separation of {tie.first.label()} and {tie.second.label()}"
        on.click={await separate()}
      >
        "Record a separation"
      </button>
    }
  </li>
}

view RequestRow(request: ShownRequest, my_id: Str) {
  live decision = calls.deciding_on(request.tie)
  live words = sentence(request.tie, my_id)
  live verb = if request.proposer.id == my_id { "Withdraw" } else { "Decline" }
  live note = if request.why_held is some(reason) {
    "{reason} Waiting for {request.waiting_for}."
  } else if not request.may_confirm {
    "Waiting for {request.waiting_for}"
  } else if request.asked.id != my_id {
    "Proposed by {request.proposer.label()}. You're answering for {request.asked.label()}."
  } else {
    "Proposed by {request.proposer.label()}"
  }

  <li>
    <TieText tie={request.tie} my_id={my_id} note={@note}/>
    <span class="row">
      <button
        class="small ghost"
        aria-label="{@verb}: {@words}"
        on.click={await Server.ties.dismiss(@decision.seen)}
      >
        {@verb}
      </button>
      if request.may_confirm {
        <button
          class="small primary"
          aria-label="Confirm: {@words}"
          on.click={await Server.ties.confirm(@decision.seen)}
        >
          <Icon name={icons.check}/>
          "Confirm"
        </button>
      }
    </span>
  </li>
}
