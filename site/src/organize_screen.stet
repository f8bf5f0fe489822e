// What organizers do. For anyone else its queries are refused.
import widgets/tabs
import ../../src/corrections
import ../../src/membership
import ./accounts_panel { AccountsPanel }
import ./layout { Shell }
import ./ties_panel { TiesPanel }

table Panel | title: Str {
  accounts  | "People"
  ties      | "All ties"
}

view OrganizeScreen(edit panel: Panel = :accounts) at "/organize" in Shell {
  live accounts = await Server.membership.list()
  live ties = await Server.corrections.all_ties()
  live removals = await Server.corrections.removals()

  <title>"Organize"</title>
  <header>
    <hgroup>
      <h1>"Organize"</h1>
      <p>
        "Let relatives in, and keep the ties right. You see only the details that they share with you."
      </p>
    </hgroup>
    <tabs.Tabs
      id="organize"
      aria-label="What to organize"
      items={Panel.all}
      selected={@panel}
      on.select={@panel = value}
    >
      view label(item) { "{item.title}" }
    </tabs.Tabs>
  </header>
  <tabs.Panel id="organize" class="stack panel">
    match @panel {
      :accounts => <AccountsPanel accounts={@accounts}/>
      :ties => <TiesPanel ties={@ties} removals={@removals}/>
    }
  </tabs.Panel>
}
