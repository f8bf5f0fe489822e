import test_tabs { BrowserTab, css }
import server/scenarios
import ./card { Card }
import ./main { play }
import ./people
import ./test_helpers {
  agree, card_named, circle, close_family, confirm_by, fill_in, organizer, proposed, relative,
  remembered, requests_of, seen_by, share, shown_to, ties_of,
}
import ./ties

with scenarios

test "an organizer removes a tie, its access goes, and only its people learn why" with test_tabs {
  play(() => {
    (ann, bo, cy) = (relative("Ann"), relative("Bo"), relative("Cy"))
    agree(ann, :child, bo)
    agree(cy, :adoptive_parent, ann)
    fill_in(ann, card_named("Ann"))
    share(ann, circle(close_family))

    tab = organizer().client.open_tab("/organize")
    tab.click("All ties")
    expect tab.texts(css("tbody td"))
      == ["Ann", "Parent of", "Bo", "Remove", "Ann", "Adoptive parent of", "Cy", "Remove"]
    tab.click("Remove the tie of Ann and Bo")
    tab.type("Why is it a mistake?", " ")
    tab.click("Remove the tie")
    expect tab.is_visible("Say why, in up to 200 characters.")
    tab.type("Why is it a mistake?", "Wrong Ann")
    tab.click("Remove the tie")
    expect tab.count(css("tbody tr")) == 1 and tab.texts(css("del")) == ["Ann is Bo's parent"]

    expect shown_to(bo, ann.id).card == Card {} and shown_to(cy, ann.id).card == card_named("Ann")
    bos = bo.client.open_tab("/ties")
    expect bos.texts(css("del")) == ["Ann is your parent"]
      and bos.is_visible("Organizer: “Wrong Ann”")
    expect cy.client.send(Server.corrections.removals()).is_empty()
  })
}

test "a tie can't be removed by its own people, twice, or from a screen that's behind" {
  play(() => {
    (ann, bo, office) = (relative("Ann"), relative("Bo"), organizer().client)
    agree(ann, :partner, bo)
    as_partners = Seen.of(ties_of(ann)[0])
    expect ann.client.send(Server.corrections.remove_tie(as_partners, "Oops")) fails e
      and e.message == "Only an organizer can do that."
    bo.client.send(Server.ties.separate(as_partners))
    expect office.send(Server.corrections.remove_tie(as_partners, "Oops")) fails e
      and e.code == "changed_elsewhere"

    removing = Server.corrections.remove_tie(Seen.of(ties_of(ann)[0]), "Oops")
    office.send(removing)
    expect office.send(removing) fails e and e.message == "That tie has already been removed."
  })
}

test "a tie that was the wrong way round can be made again the right way" {
  play(() => {
    (ann, bo) = (relative("Ann"), relative("Bo"))
    agree(ann, :parent, bo)
    organizer().client.send(Server.corrections.remove_tie(Seen.of(ties_of(ann)[0]), "Upside down"))
    agree(ann, :child, bo)
    expect ties_of(bo)[0].first.name == "Ann"
  })
}

test "a keeper is told why the tie of someone in memory was removed" with test_tabs {
  play(() => {
    (ann, bo) = (relative("Ann"), relative("Bo"))
    bo.client.send(Server.ties.propose(bo.id, :parent, remembered(ann, "Rose")))
    seen = Seen.of(requests_of(ann)[0].tie)
    confirm_by(ann, seen)
    organizer().client.send(Server.corrections.remove_tie(seen, "Wrong Rose"))
    expect ann.client.open_tab("/ties").is_visible("Organizer: “Wrong Rose”")
  })
}

test "a removal is shown to just those whose screens had the tie" with test_tabs {
  play(() => {
    all = [relative("Ann"), relative("Bo"), relative("Cy"), organizer()]
    [ann, bo, _, office] = all
    parent_id = if each(true, false) { copy ann.id } else { remembered(ann, "Rose") }
    child_id = if each(true, false) { copy bo.id } else { remembered(bo, "Sid") }
    ann.client.send(Server.ties.propose(parent_id, :child, child_id))
    seen = Seen.of(requests_of(bo)[0].tie)
    confirm_by(bo, seen)

    tabs = all.map(actor => actor.client.open_tab("/ties"))
    shown_before = tabs.map(tab => tab.texts(css(".confirmed .sentence")))
    office.client.send(Server.corrections.remove_tie(seen, "Wrong one"))
    for tab in tabs { tab.reload() }
    expect tabs.map(tab => tab.texts(css(".removals del"))) == shown_before
  })
}

test "a removal's record keeps a name that's changed or removed since" with test_tabs {
  play(() => {
    (olga, ann) = (organizer(), relative("Ann"))
    rose_id = remembered(ann, "Rose")
    seen = proposed(ann, :parent, rose_id)
    confirm_by(olga, seen)
    olga.client.send(Server.corrections.remove_tie(seen, "Wrong Rose"))
    tab = ann.client.open_tab("/ties")
    record: List<Text> = ["Rose is your parent", "Organizer: “Wrong Rose”"]
    expect record_in(tab) == record

    tab.click("Edit Rose")
    tab.type("Their name", "Rosa")
    tab.click("Save")
    expect tab.is_visible("Edit Rosa") and record_in(tab) == record
    ann.client.send(Server.people.remove(seen_by(ann, rose_id)))
    tab.reload()
    expect not tab.is_visible("Edit Rosa") and record_in(tab) == record

    office = olga.client.open_tab("/organize")
    office.click("All ties")
    expect record_in(office) == ["Rose is Ann's parent", "Organizer: “Wrong Rose”"]
  })
}

fn record_in(tab: BrowserTab) -> List<Text> { tab.texts(css(".removals del, .removals small")) }
