// A circle is added only by pressing "Share with this circle".
import test_tabs { BrowserTab, css }
import server/scenarios
import ./card { Card, Detail }
import ./main { play }
import ./sharing
import ./test_helpers {
  card_named, circle, close_family, confirm_by, fill_in, looked_after, organizer, proposed,
  relative, remembered, shown_to,
}

with scenarios, test_tabs

test "Enter picks whose descendants, and shares nothing until the details are chosen" {
  typed = each("Rose", "Ros")
  play(() => {
    (ann, cy) = (relative("Ann"), relative("Cy"))
    confirm_by(organizer(), proposed(cy, :parent, remembered(cy, "Rose")))
    fill_in(ann, card_named("Ann"))
    tab = ann.client.open_tab("/sharing")
    tab.click("Add a circle")
    tab.click("Someone and their descendants")
    tab.type("Whose descendants?", typed)
    for _ in 0..2 { tab.press("enter") }
    expect ann.client.send(Server.sharing.mine()).circles.is_empty()
    expect tab.value("Whose descendants?") == "Rose" and tab.texts(css(".preview p")) == ["Cy"]
    expect tab.count(css("[role=option]")) == 0

    tab.press_in("Email", "enter")
    expect ann.client.send(Server.sharing.mine()).circles.is_empty()

    for detail in ["Email", "Address"] { tab.click(detail) }
    tab.press_in("Address", "enter")
    tab.press_in("Share with this circle", "enter")
    expect ann.client.send(Server.sharing.mine()).circles.size == 1
    expect shown_to(cy, ann.id).card == Card { phone: "555 0100" }
  })
}

// ## Any other use of the dialog

table Control  | label: Str {
  close_family | "Close family"
  descendants  | "Someone and their descendants"
  everyone     | "Everyone"
  elder        | "Whose descendants?"
  partners     | "Include their partners"
  email        | "Email"
  address      | "Address"
}

table Key     | keys: Str {
  enter       | "enter"
  shift_enter | "shift+enter"
  ctrl_enter  | "ctrl+enter"
  space       | "space"
  down        | "down"
}

type Typing = part | whole | small_letters
type Step = press(Control, Key) | click(Control) | type_name(Typing, Key)
type Press = by_mouse | by_touch | by_enter | by_space

table name_typed(typing: Typing) -> Str {
  :part          => "Ros"
  :whole         => "Rose"
  :small_letters => "rose"
}

// The picker's list covers other controls until the focus has left it.
fn click_on(tab: BrowserTab, label: Str) {
  tab.focus(label)
  tab.click(label)
}

fn take_step(tab: BrowserTab, step: Step) {
  match step {
    :press(control, key) => if tab.is_visible(control.label) {
      tab.press_in(control.label, key.keys)
    }
    :click(control) => if tab.is_visible(control.label) { click_on(tab, control.label) }
    :type_name(typing, key) => {
      click_on(tab, Control.descendants.label)
      tab.type(Control.elder.label, name_typed(typing))
      tab.press(key.keys)
    }
  }
}

// Each key on each control, with the picker showing, and after each way of typing a name.
fn every_step() -> List<Step> {
  var steps = List<Step>()
  for key in Key.all {
    for typing in Typing.all { steps.push(:type_name(typing, key)) }
    for control in Control.all { steps.extend([:click(:descendants), :press(control, key)]) }
  }

  steps + Control.all.map(control => Step.click(control))
}

test "nothing but its button adds a circle, which has just the details that are ticked" {
  set_time_limit(5m)
  (is_helper, press) = (each(false, true), each(Press.all))
  play(() => {
    ann = relative("Ann")
    _ = remembered(ann, "Rose")
    for_id: Text? = if is_helper { looked_after(ann, "Mia") } else { none }
    tab = ann.client.open_tab(if for_id is some(id) { "/sharing/{id}" } else { "/sharing" })
    tab.click("Add a circle")
    for step in every_step() {
      take_step(tab, step)
      expect ann.client.send(Server.sharing.mine(for_id)).circles.is_empty()
    }

    click_on(tab, "Everyone")
    ticked = Detail.all.filter(detail => tab.is_checked(css("dialog [value={detail.name}]")))
    button = "Share with this circle"
    match press {
      :by_mouse => tab.click(button)
      :by_touch => tab.tap(button)
      :by_enter => tab.press_in(button, "enter")
      :by_space => tab.press_in(button, "space")
    }

    expect ann.client.send(Server.sharing.mine(for_id)).circles.map(it => it.circle)
      == [circle(:everyone, details: ticked)]
  })
}
