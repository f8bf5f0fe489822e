// A circle is added only by pressing "Share with this circle".
import test_tabs { css }
import server/scenarios
import ./answering { ask, confirm_by }
import ./card { Card }
import ./main { play }
import ./membership { organizer, relative }
import ./people { remembered }
import ./sharing { card_seen, fill_in }

with scenarios, test_tabs

test "Enter picks whose descendants, and shares nothing until the details are chosen" {
  typed = each("Rose", "Ros")
  play(() => {
    (ann, cy) = (relative("Ann"), relative("Cy"))
    confirm_by(organizer(), ask(cy, cy.id, :parent, remembered(cy, "Rose")))
    fill_in(ann, "Ann")
    tab = ann.client.open_tab("/sharing")
    tab.click("Add a circle")
    tab.click("Someone and their descendants")
    tab.type("Whose descendants?", typed)
    for _ in 0..2 { tab.press("enter") }
    expect ann.client.send(Server.sharing.mine()).circles.is_empty()
    expect tab.value("Whose descendants?") == "Rose" and tab.texts(css(".preview p")) == ["Cy"]
    expect tab.count(css("[role=option]")) == 0

    tab.press_in("Email", "enter")
    expect ann.client.send(Server.sharing.mine()).circles.is_empty()

    for detail in ["Email", "Address"] { tab.click(detail) }
    tab.press_in("Share with this circle", "enter")
    expect ann.client.send(Server.sharing.mine()).circles.size == 1
    expect card_seen(cy, ann) == Card { phone: "555 0100" }
  })
}
