// The organizers' list of accounts.
import calls
import extra/data_table { DataTable }
import widgets/dialog
import widgets/toasts
import ../../src/membership { Account, Place }
import ../../src/places
import ./layout { Field }

pub view AccountsPanel(accounts: List<Account>) {
  live waiting = accounts.filter(account => account.status is :waiting)

  if not @waiting.is_empty() {
    <section>
      <h2>"Waiting to be let in"</h2>
      <p class="muted">
        "Anyone can type any name, so go by the address, which has been confirmed."
      </p>
      <ul class="list">
        for account in @waiting { <Newcomer account={account}/> }
      </ul>
    </section>
  }
  <section>
    <h2>"Invite a relative"</h2>
    <InviteForm/>
  </section>
  <section>
    <h2>"Accounts"</h2>
    <AccountTable accounts={accounts.filter(account => account.status is not :waiting)}/>
  </section>
}

view Newcomer(account: Account) {
  <li>
    <div>
      {account.name} <small>{account.email}</small>
      for place in account.places key place.person.id {
        helper = place.person.helper else continue
        <small class="place">
          "{helper.label} has named this address for {place.person.label()}, whose ties and details they would get. "
          {place.why_not else "“Let in” makes them a separate person, for good."}
        </small>
      }
    </div>
    <span class="row">
      <button
        aria-label="Turn away {account.email}"
        class="ghost"
        on.click={await Server.membership.set_disabled(account.id, true)}
      >
        "Turn away"
      </button>
      <button
        aria-label="Let in {account.email}"
        class.primary={account.places.is_empty()}
        on.click={await Server.membership.let_in(account.id)}
      >
        "Let in"
      </button>
      for place in account.places key place.person.id {
        <PlaceButton account={account} place={place}/>
      }
    </span>
  </li>
}

view PlaceButton(account: Account, place: Place) {
  live decision = calls.deciding_on(place.person)

  <button
    class="primary"
    disabled={place.why_not is not none}
    on.click={await Server.places.let_in_as(account.id, @decision.seen)}
  >
    "Let in as {place.person.label()}"
  </button>
}

view InviteForm() {
  <form
    class="inline-form"
    on.submit={
      await Server.membership.invite(form)
      form.reset()
      toasts.show("The invitation is on its way.", kind: :success)
    }
  >
    <Field label="Their name" name="name" required autocomplete="off"/>
    <Field label="Their email" name="email" type="email" required autocomplete="off"/>
    <button>"Invite"</button>
  </form>
}

view AccountTable(accounts: List<Account>) {
  live columns = [
    data_table.column("name", "Name"),
    data_table.column("email", "Signs in as"),
    data_table.column("status", "Status", filter: true),
    data_table.actions_column("Actions", width: 250),
  ]
  live table = data_table.table(accounts, account => account.id, @columns, default_sort: "name")

  <DataTable table={@table} label="Accounts">
    view cell(account, field) {
      if field != "actions" {
        "{@table.cell_text(account, field)}"
      } else if not account.is_me {
        <AccountButtons account={account}/>
      }
    }
  </DataTable>
}

view AccountButtons(account: Account) {
  fn promote() {
    detail = "They'll be able to remove ties, and to demote or disable you."
    if await dialog.confirm("Make {account.name} an organizer?", detail, accept: "Make organizer") {
      await Server.membership.set_role(account.id, :organizer)
    }
  }

  fn resend() {
    await Server.membership.invite(account.name, account.email)
    toasts.show("A new link is on its way.", kind: :success)
  }

  // It says this of everyone, since only those who have blocked someone may know of it.
  fn withdraw() {
    detail = "Any blocks of them pass to whoever next uses this address. Someone who returns at a different address is a new person, whom nobody has blocked. If their link is lost or has expired, resend it instead."
    title = "Withdraw {account.name}'s invitation?"
    if await dialog.confirm(title, detail, accept: "Withdraw it", is_destructive: true) {
      await Server.membership.withdraw(account.id)
    }
  }

  match account.status {
    :invited => {
      <button class="small ghost" aria-label="Resend to {account.email}" on.click={await resend()}>
        "Resend"
      </button>
      <Act verb="Withdraw" account={account} on.click={await withdraw()}/>
    }
    :relative => <Act verb="Promote" account={account} on.click={await promote()}/>
    :organizer => <Act
      verb="Demote"
      account={account}
      on.click={await Server.membership.set_role(account.id, :member)}
    />
    :waiting | :disabled => {}
  }
  if account.status is not :invited {
    is_disabled = account.status is :disabled
    <Act
      verb={if is_disabled { "Enable" } else { "Disable" }}
      account={account}
      on.click={await Server.membership.set_disabled(account.id, not is_disabled)}
    />
  }
}

view Act(verb: Str, account: Account, ...button) {
  <button class="small ghost" aria-label="{verb} {account.email}" ...>{verb}</button>
}
