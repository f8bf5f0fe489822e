// An offline relative's blank details are care of their helper.
import calls { Edit }
import csv
import test_tabs { css }
import server/scenarios { becomes_true, kill, start }
import ./audience { Circle }
import ./card { Card }
import ./card_access { ShownCard }
import ./directory
import ./main { play }
import ./people
import ./person { Profile }
import ./sample_families { Home, home }
import ./sharing
import ./test_helpers {
  Actor, address_only, as_actor, blocked_by, both, circle, close_family, fill_in, give, joined,
  name_for, phone_only, seen_by, set_disabled, share, shown_to,
}

with scenarios

// Ann has a phone and an address, and no email.
fn home_where_ann_shares(circles: [Circle] = [circle(:everyone)]) -> Home {
  cast = home()
  fill_in(cast.ann, both)
  for chosen in circles { share(cast.ann, chosen) }
  cast
}

const both_care_of = ShownCard { card: both, care_of: [:phone, :address] }
const address_care_of = ShownCard { card: address_only, care_of: [:address] }
const phone_care_of = ShownCard { card: phone_only, care_of: [:phone] }

test "a blank detail is the helper's as it is now, and nothing is copied" {
  play(() => {
    Home { ann, ben, mia_id, .. } = home_where_ann_shares()
    share(ann, circle(:everyone), for_id: mia_id)
    expect shown_to(ben, mia_id) == both_care_of
      and shown_to(ben, ann.id) == ShownCard { card: both }

    moved = Card { ..both, address: "9 New Street" }
    fill_in(ann, moved)
    expect shown_to(ben, mia_id) == ShownCard { ..both_care_of, card: moved }
    kill()
    start([])
    expect shown_to(ben, mia_id) == ShownCard { ..both_care_of, card: moved }
    expect ann.client.send(Server.sharing.mine(mia_id)).card == Card {}

    fill_in(ann, Card { ..moved, phone: each("", "  ") })
    expect shown_to(ben, mia_id)
      == ShownCard { ..address_care_of, card: Card { address: "9 New Street" } }
  })
}

test "a detail that was entered is never replaced, and spaces count as blank" {
  play(() => {
    Home { ann, ben, nell_id, .. } = home_where_ann_shares()
    fill_in(ann, Card { address: "The Limes" }, for_id: nell_id)
    share(ann, circle(:everyone, details: [:phone, :address]), for_id: nell_id)
    expect shown_to(ben, nell_id)
      == ShownCard { ..phone_care_of, card: Card { ..both, address: "The Limes" } }
    fill_in(ann, Card { address: each("   ", "\n\t\u{a0}") }, for_id: nell_id)
    expect shown_to(ben, nell_id) == both_care_of

    // An account's own card is sent as it was typed.
    spaces = Card { address: " " }
    fill_in(ann, spaces)
    expect shown_to(ben, nell_id) == ShownCard {}
      and shown_to(ben, ann.id) == ShownCard { card: spaces }
  })
}

test "a care-of detail goes only where the relative's own would" {
  play(() => {
    Home { ann, ben, pat, nell_id, mia_id, .. } = home_where_ann_shares()
    share(ann, circle(close_family, details: [:address]), for_id: mia_id)
    expect shown_to(pat, mia_id) == address_care_of
    expect shown_to(ben, mia_id) == ShownCard {} and shown_to(ben, nell_id) == ShownCard {}
  })
}

test "nor does it leave the helper's own circles, though she sees it herself" {
  play(() => {
    Home { olga, ann, ben, pat, mia_id, .. } = home_where_ann_shares([])
    share(ann, circle(:everyone), for_id: mia_id)
    readers = [copy ann, ben, pat, olga]
    expect readers.map(it => shown_to(it, mia_id))
      == [both_care_of, ShownCard {}, ShownCard {}, ShownCard {}]

    // Pat is Mia's close family, but not Ann's.
    share(ann, circle(close_family))
    expect readers.map(it => shown_to(it, mia_id))
      == [both_care_of, both_care_of, ShownCard {}, ShownCard {}]
    share(ann, circle(:everyone, details: [:phone]))
    expect readers.map(it => shown_to(it, mia_id))
      == [both_care_of, both_care_of, phone_care_of, phone_care_of]

    // What's typed in for Mia is hers, and goes by her circles alone.
    fill_in(ann, address_only, for_id: mia_id)
    expect shown_to(pat, mia_id) == ShownCard { ..phone_care_of, card: both }
  })
}

test "a block or a disabled helper leaves no details and no marks" {
  play(() => {
    Home { ann, ben, cy, pat, mia_id, .. } = home_where_ann_shares()
    share(ann, circle(:everyone), for_id: mia_id)
    ann.client.send(Server.sharing.set_blocked(pat.id, true, for_id: mia_id))
    expect shown_to(pat, mia_id) == ShownCard {}
      and shown_to(pat, ann.id) == ShownCard { card: both }
    ann.client.send(Server.sharing.set_blocked(cy.id, true))
    expect shown_to(cy, mia_id) == ShownCard {}

    set_disabled(ann, true)
    expect shown_to(ben, mia_id) == ShownCard {}
    set_disabled(ann, false)
    expect shown_to(ben, mia_id) == both_care_of
  })
}

test "someone who gets an account has none of their helper's details, and none of her blocks" {
  play(() => {
    Home { olga, ann, ben, cy, mia_id, .. } = home_where_ann_shares()
    share(ann, circle(:everyone), for_id: mia_id)
    ann.client.send(Server.sharing.set_blocked(cy.id, true))
    name_for(ann, mia_id, "mia@example.com")
    mia = as_actor(joined("mia"))
    give(olga, mia, mia_id)
    expect mia.client.send(Server.sharing.mine()).card == Card {} and blocked_by(mia).is_empty()

    share(mia, circle(:everyone))
    expect shown_to(ben, mia_id) == ShownCard {}
    card = Card { phone: "555 0199" }
    fill_in(mia, card)
    expect shown_to(ben, mia_id) == ShownCard { card }
      and shown_to(cy, mia_id) == ShownCard { card }
  })
}

// ## Through the page

test "care-of details are marked, counted and found, and follow the helper's" with test_tabs {
  play(() => {
    Home { ann, ben, mia_id, .. } = home_where_ann_shares()
    share(ann, circle(:everyone), for_id: mia_id)
    (tab, hers) = (ben.client.open_tab("/"), ben.client.open_tab("/people/{mia_id}"))
    marked: List<Text> = ["555 0100 c/o Ann", "1 Elm Row c/o Ann"]
    expect hers.texts(css(".contact li")) == marked
    expect tab.is_visible("You have details for 2 of 6 relatives.")
    tab.type("Search", "Elm")
    expect tab.texts(css(".entries b")) == ["Ann", "Mia"]
    expect tab.texts(css(".close_family .contact li")) == ["555 0100", "1 Elm Row"]
    expect tab.texts(css(".first_cousins .contact li")) == marked

    fill_in(ann, Card { email: "ann@home.example", address: "9 New Street" })
    _ = ann.client.send(
      Server.people.update(
        ann.id,
        Edit.of(Profile { name: "Ann" }, Profile { name: "Ann", caption: "Jr" }),
      )
    )
    expect becomes_true(15s, () => {
      hers.texts(css(".contact li"))
        == ["ann@home.example c/o Ann (Jr)", "9 New Street c/o Ann (Jr)"]
    })
  })
}

test "a helper's form keeps blank fields blank, and says what that does" with test_tabs {
  play(() => {
    Home { ann, ben, nell_id, .. } = home_where_ann_shares()
    share(ann, circle(:everyone, details: [:phone, :address]), for_id: nell_id)
    tab = ann.client.open_tab("/sharing")
    expect not tab.screen().contains("Leave one blank")
    tab.click("Nell")
    expect tab.screen().contains("Leave one blank and yours is shown in its place")
    expect tab.value("Nell's phone") == "" and tab.value("Nell's address") == ""

    tab.type("Nell's address", "The Limes")
    tab.click("Save details")
    bens = ben.client.open_tab("/people/{nell_id}")
    expect bens.texts(css(".contact li")) == ["555 0100 c/o Ann", "The Limes"]
    for label in ["Nell's email", "Nell's address"] { tab.type(label, "   ") }
    tab.click("Save details")
    bens.reload()
    expect bens.texts(css(".contact li")) == ["555 0100 c/o Ann", "1 Elm Row c/o Ann"]
    expect tab.value("Nell's phone") == ""
  })
}

// Each row but the headings, with its cells between bars.
fn download_of(reader: Actor) -> List<Text> {
  tab = reader.client.open_tab("/")
  tab.click("Download")
  csv.rows((tab.downloads().last() else never).text(), ',')[1..].map(row => row.join("|"))
}

const anns_row = "Ann|sibling||'555 0100|1 Elm Row|"

test "the download has care-of details in their usual columns, and names them in the last"
    with test_tabs {
  play(() => {
    Home { ann, ben, nell_id, mia_id, .. } = home_where_ann_shares()
    share(ann, circle(close_family, details: [:address]), for_id: mia_id)
    expect download_of(ben) == [anns_row]

    share(ann, circle(:everyone), for_id: mia_id)
    fill_in(ann, Card { address: "The Limes" }, for_id: nell_id)
    share(ann, circle(:everyone, details: [:phone, :address]), for_id: nell_id)
    expect download_of(ben) == [
      anns_row,
      "Mia|niece or nephew||'555 0100|1 Elm Row|Ann: phone, address",
      "Nell|parent||'555 0100|The Limes|Ann: phone",
    ]

    fill_in(ann, Card { email: "ann@home.example", address: "9 New Street" })
    expect download_of(ben) == [
      "Ann|sibling|ann@home.example||9 New Street|",
      "Mia|niece or nephew|ann@home.example||9 New Street|Ann: email, address",
      "Nell|parent|||The Limes|",
    ]
    fill_in(ann, Card { address: "9 New Street" })
    expect download_of(ben)[1] == "Mia|niece or nephew|||9 New Street|Ann: address"
  })
}

test "nothing is care of anyone once its owner has died" with test_tabs {
  play(() => {
    Home { olga, ann, ben, cy, pat, nell_id, .. } = home_where_ann_shares()
    share(ann, circle(:everyone), for_id: nell_id)
    expect shown_to(ben, nell_id) == both_care_of
    ann.client.send(Server.people.record_death(seen_by(ann, nell_id)))

    entry = ben.client.send(Server.directory.one(nell_id)).entry
    expect entry.card == Card {} and entry.care_of.is_empty()
    tab = ben.client.open_tab("/people/{nell_id}")
    expect tab.texts(css("h1")) == ["Nell"] and tab.count(css(".contact, .care-of")) == 0
    for reader in [olga, ben, cy, pat] {
      expect download_of(reader).map(row => Text(row.cut('|').0)) == ["Ann"]
    }

    expect ann.client.open_tab("/").is_disabled("Download")
  })
}
