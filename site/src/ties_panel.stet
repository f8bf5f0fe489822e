// The organizers' list of every tie, where they remove the mistaken ones.
import calls
import fields
import extra/data_table { DataTable }
import widgets/dialog
import widgets/relative_time { RelativeTime }
import ../../src/corrections { ShownRemoval }
import ../../src/tie { Kind }
import ../../src/ties { ShownTie }
import ./layout { Field }
import ./tie_words { sentence }

data Row { id: Text, first: Text, kind: Text, second: Text }

Row is fields.Fields

table kind_name(kind: Kind) -> Str {
  :birth_parent    => "Parent of"
  :adoptive_parent => "Adoptive parent of"
  :partner         => "Partner of"
  :former_partner  => "Separated from"
}

pub view TiesPanel(ties: [ShownTie], removals: [ShownRemoval]) {
  var removing: Text? = none
  live rows = ties.map(tie => Row {
    id: tie.key,
    first: tie.first.label(),
    kind: kind_name(tie.kind),
    second: tie.second.label(),
  })

  live columns = [
    data_table.column("first", "Person"),
    data_table.column("kind", "Tie", filter: true),
    data_table.column("second", "Other person"),
    data_table.actions_column("Remove", width: 120),
  ]
  live table = data_table.table(@rows, row => row.id, @columns, default_sort: "first")

  <DataTable table={@table} label="All ties" empty="No ties have been confirmed yet.">
    view cell(row, field) {
      if field == "actions" {
        <button
          class="small"
          aria-label="Remove the tie of {row.first} and {row.second}"
          on.click={@removing = row.id}
        >
          "Remove"
        </button>
      } else {
        "{@table.cell_text(row, field)}"
      }
    }
  </DataTable>
  if not removals.is_empty() {
    <section>
      <h2>"Removed ties"</h2>
      <RemovalList removals={removals} my_id=""/>
    </section>
  }
  if ties.first_where(tie => @removing == tie.key) is some(tie) {
    <RemovalDialog tie={tie} on.close={@removing = none}/>
  }
}

view RemovalDialog(tie: ShownTie, on.close) {
  live decision = calls.deciding_on(tie)

  <dialog.Dialog aria-label="Remove this tie?" on.close={on.close()}>
    <h2>"Remove this tie?"</h2>
    <form
      on.submit={
        await Server.corrections.remove_tie(@decision.seen, form)
        await on.close()
      }
    >
      <p><b>"{sentence(tie, "")}."</b></p>
      <p class="muted">
        "Every circle that rests on it changes at once. Both people will see your reason, and only they can make the tie again."
      </p>
      <Field label="Why is it a mistake?" name="reason" required autocomplete="off" autofocus/>
      <footer>
        <button type="button" on.click={on.close()}>"Cancel"</button>
        <button class="danger">"Remove the tie"</button>
      </footer>
    </form>
  </dialog.Dialog>
}

pub view RemovalList(removals: [ShownRemoval], my_id: Str) {
  <ul class="list removals">
    for i, removal in removals key i {
      <li>
        <div>
          <del>{sentence(removal.tie, my_id)}</del>
          <small>"{removal.organizer}: “{removal.reason}”"</small>
        </div>
        <RelativeTime class="muted" at={removal.at} is_past={true}/>
      </li>
    }
  </ul>
}
