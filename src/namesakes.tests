// Families reuse names, so a screen on which someone decides anything about a person has to give
// that person's caption too. Here everyone is called Sam.
import calls { Edit, Seen }
import test_tabs { BrowserTab, css }
import server/scenarios
import ./main { play }
import ./people
import ./person { Profile }
import ./test_helpers { Actor, agree, circle, organizer, relative, remembered, share, ties_of }
import ./ties
import ./corrections
import ./account

with scenarios, test_tabs

fn rename_to_sam(actor: Actor, number: Int) {
  was = actor.client.send(Server.account.me()).profile
  sam = Profile { name: "Sam", caption: "no. {number}" }
  _ = actor.client.send(Server.people.update(actor.id, Edit.of(was, sam)))
}

// Returns the organizer and three relatives. They have each kind of tie, request and removal.
fn family_of_sams() -> List<Actor> {
  sams = [organizer(), relative("a"), relative("b"), relative("c")]
  for number, sam in sams { rename_to_sam(sam, number) }
  [office, keeper, partner, child] = sams
  late_id = remembered(keeper, "Sam", "no. 4")
  agree(keeper, :child, office)
  office.client.send(Server.corrections.remove_tie(Seen.of(ties_of(office)[0]), "Wrong one"))
  agree(keeper, :partner, partner)
  agree(keeper, :adopted_child, child)
  partner.client.send(Server.ties.propose(partner.id, :child, child.id))
  for sam in [copy keeper, copy child] {
    sam.client.send(Server.ties.propose(sam.id, :parent, late_id))
    share(sam, circle(:descendants(late_id)))
  }

  sams
}

// The lines that have a "Sam" with no caption, either in brackets or in small print right after it.
// The header is left out, since it names only the reader.
fn bare_names(tab: BrowserTab) -> List<Text> {
  lines = tab.screen().lines().map(line => Text(line)).filter(it => not it.contains("Your account"))
  expect lines.any(line => line.contains("Sam"))
  lines.filter(line => line.replace("Sam (no. ", "").replace("Samno. ", "").contains("Sam"))
}

test "the screens for ties and for sharing never name someone without their caption" {
  play(() => {
    for sam in family_of_sams() {
      tab = sam.client.open_tab("/ties")
      expect bare_names(tab) == []
      tab.visit("/sharing")
      expect bare_names(tab) == []
      tab.click("Add a circle")
      tab.click("Everyone")
      expect bare_names(tab) == []
    }
  })
}

test "nor does the organizers' screen for removing a tie" {
  play(() => {
    tab = family_of_sams()[0].client.open_tab("/organize")
    tab.click("All ties")
    expect bare_names(tab) == []
    tab.click("Remove the tie of Sam (no. 1) and Sam (no. 3)")
    expect bare_names(tab) == []
  })
}

test "a picker numbers the namesakes who have no caption" {
  play(() => {
    ann = relative("Ann")
    for caption in ["", "", "Jr"] { _ = remembered(ann, "Sam", caption) }
    offered: List<Text> = ["Sam", "Sam #2", "Sam (Jr)"]
    tab = ann.client.open_tab("/ties")
    tab.type("This person", "Sa")
    expect tab.texts(css("[role=option]")) == offered

    tab.visit("/sharing")
    tab.click("Add a circle")
    tab.click("Someone and their descendants")
    tab.type("Whose descendants?", "Sa")
    expect tab.texts(css("[role=option]")) == offered
  })
}
