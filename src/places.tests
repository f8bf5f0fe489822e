import test_tabs { css }
import server/scenarios { checkpoint }
import ./account { joined }
import ./main { play }
import ./membership { Actor }
import ./notices { mail_counts }
import ./offline_ties { Home, home, home_with_no_ties }

with scenarios

pub fn name_for(helper: Actor, id: Text, address: Text) {
  was = helper.client.send(Server.places.named_address(id))
  saved = helper.client.send(Server.places.name_address(id, Edit.of(was, address)))
  expect saved == address
}

test "only the helper names or reads an address, which is taken alike whoever has it" {
  play(() => {
    Home { olga, ann, ben, mia_id, .. } = home_with_no_ties()
    _ = joined("mia")
    since = checkpoint()
    for name in ["mia", "unused", "ben", "Éva"] { name_for(ann, mia_id, "{name}@example.com") }
    expect mail_counts(since, ["mia", "unused", "ben", "organizer"]) == [0, 0, 0, 0]
    expect name_for(ann, mia_id, "mia") fails e and e.kind is :invalid

    naming = Server.places.name_address(mia_id, Edit.of(Text(""), Text("mal@example.com")))
    for other in [ben, olga] {
      expect other.client.send(naming) fails e and e.kind is :forbidden
      expect other.client.send(Server.places.named_address(mia_id)) fails e and e.kind is :forbidden
    }
  })
}

test "a helper names, changes and clears the address on the page" with test_tabs {
  play(() => {
    Home { ann, mia_id, .. } = home_with_no_ties()
    tab = ann.client.open_tab("/sharing/{mia_id}")
    for address in ["mai@example.com", "Mia@example.com", ""] {
      tab.type("Mia will sign in with", address)
      tab.click("Save sign-in address")
      expect ann.client.send(Server.places.named_address(mia_id)) == address
    }
  })
}
