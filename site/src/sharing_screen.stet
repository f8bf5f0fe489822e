// A relative's details, their circles, and exactly who sees what as a result. helper_screen.stet
// draws the same for an offline relative.
import fields
import icons { Icon }
import extra/data_table { DataTable }
import ../../share/naming { Named }
import ../../src/card { Detail }
import ../../src/people
import ../../src/sharing { MySharing, Recipient, ShownCircle }
import ./circle_dialog { CircleDialog }
import ./circle_words { circle_title, detail_name }
import ./details_forms { CardForm }
import ./layout { Shell }
import ./whose { Whose }

view SharingScreen() at "/sharing" in Shell {
  live mine = await Server.sharing.mine()
  live everyone = await Server.people.everyone()
  live looked_after = @everyone.filter(person => person.is_looked_after_by(@mine.owner.id))

  <title>"What you share"</title>
  <header>
    <hgroup>
      <h1>"What you share"</h1>
      <p>
        "Nobody sees a detail unless one of your circles gives it to them. That goes for organizers too."
      </p>
    </hgroup>
  </header>
  if not @looked_after.is_empty() {
    <p class="row looked-after">
      "You also choose for"
      for person in @looked_after {
        <a class="button small" href="/sharing/{person.id}">{person.label()}</a>
      }
    </p>
  }
  <Choices mine={@mine} everyone={@everyone} whose={:own}/>
}

pub view Choices(mine: MySharing, everyone: [Named], whose: Whose) {
  var is_adding = false

  <div class="columns aside-first">
    <CardForm card={mine.card} whose={whose}/>
    <div class="stack">
      <dl class="stats">
        for detail in Detail.all {
          count = mine.recipients.count(recipient => recipient.details.has(detail))
          <div><dt>"{detail_name(detail)} shared with"</dt><dd>"{count}"</dd></div>
        }
      </dl>
      <div class="row">
        <h2>"{whose.possessive()} circles"</h2>
        <button class="primary end" on.click={@is_adding = true}>
          <Icon name={icons.plus}/>"Add a circle"
        </button>
      </div>
      if mine.circles.is_empty() {
        <p class="empty">{whose.no_circles_note()}</p>
      }
      <ul class="list circles">
        for shown in mine.circles key shown.circle.group {
          <CircleRow shown={shown} whose={whose}/>
        }
      </ul>
    </div>
  </div>
  <section>
    <hgroup>
      <h2>"Who sees what"</h2>
      <p class="muted">{whose.blocks_note()}</p>
    </hgroup>
    <RecipientTable recipients={mine.recipients} whose={whose}/>
  </section>
  if @is_adding {
    <CircleDialog everyone={everyone} whose={whose} on.close={@is_adding = false}/>
  }
}

view CircleRow(shown: ShownCircle, whose: Whose) {
  live group = shown.circle.group
  live title = circle_title(@group, shown.elder)

  fn is_shared(detail: Detail) -> Bool {
    sending = Server.sharing.set_detail.pending.last_where(
      call => call.args.for_id == whose.for_id()
        and call.args.group == @group
        and call.args.detail == detail
    )
    sending?.args.is_shared else shown.circle.details.has(detail)
  }

  <li>
    <div><b>{@title}</b> <small>{shown.size.with_noun("person", "people")}</small></div>
    <span class="row">
      for detail in Detail.all {
        <label>
          <input
            type="checkbox"
            aria-label="{detail_name(detail)} for {@title}"
            checked={is_shared(detail)}
            on.change={Server.sharing.set_detail(@group, detail, checked, whose.for_id())}
          />
          {detail_name(detail)}
        </label>
      }
      <button
        class="icon ghost small"
        aria-label="Remove {@title}"
        title="Remove this circle"
        on.click={await Server.sharing.remove_circle(@group, whose.for_id())}
      >
        <Icon name={icons.trash_2}/>
      </button>
    </span>
  </li>
}

data Row { id: Text, name: Text, sees: Text, is_blocked: Bool, is_blocked_by_helper: Bool }

Row is fields.Fields

pub fn what_they_see(recipient: Recipient) -> Text {
  if recipient.is_blocked_by_helper {
    return if recipient.is_blocked {
      "Blocked, and by your own block too"
    } else {
      "Nothing, by your own block"
    }
  }

  if recipient.is_blocked { return "Blocked" }
  if recipient.details.is_empty() { return "Nothing" }
  recipient.details.map(detail => detail_name(detail)).join(", ")
}

view RecipientTable(recipients: [Recipient], whose: Whose) {
  live rows = recipients.map(it => Row {
    id: it.id,
    name: it.person.label(),
    sees: what_they_see(it),
    is_blocked: it.is_blocked,
    is_blocked_by_helper: it.is_blocked_by_helper,
  })

  live columns = [
    data_table.column("name", "Relative"),
    data_table.column("sees", "Sees", filter: true),
    data_table.actions_column("Block", width: 120),
  ]
  live table = data_table.table(@rows, row => row.id, @columns, default_sort: "name")

  <DataTable table={@table} label="Who sees what" empty="Nobody else has been let in yet.">
    view cell(row, field) {
      match field {
        "name" => <a href="/people/{row.id}">{row.name}</a>
        "sees" => <span
          class="sees"
          class.danger={row.is_blocked or row.is_blocked_by_helper}
          class.muted={row.sees == "Nothing"}
        >
          {row.sees}
        </span>
        else => <BlockButton id={row.id} name={row.name} is_blocked={row.is_blocked} whose={whose}/>
      }
    }
  </DataTable>
}

pub view BlockButton(id: Text, name: Str, is_blocked: Bool, whose: Whose = :own) {
  verb = if is_blocked { "Unblock" } else { "Block" }

  <button
    class="small"
    aria-label="{verb} {name}"
    on.click={await Server.sharing.set_blocked(id, not is_blocked, whose.for_id())}
  >
    {verb}
  </button>
}
