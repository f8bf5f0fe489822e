// An offline relative dies, and is then in memory.
import test_tabs { css }
import server/scenarios { checkpoint }
import ./card { Card }
import ./diagram
import ./directory
import ./main { play }
import ./people
import ./sample_families { Home, home, home_with_no_ties }
import ./test_helpers {
  address_only, card_named, circle, close_family, fill_in, mail_counts, name_for, proposed,
  requests_of, seen_by, share, try_keeping,
}

with scenarios

test "the helper records a death after a warning, which erases details and leaves ties"
    with test_tabs {
  play(() => {
    Home { olga, ann, ben, nell_id, .. } = home()
    fill_in(ann, address_only, for_id: nell_id)
    share(ann, circle(:everyone), for_id: nell_id)
    name_for(ann, nell_id, "nell@example.com")
    fill_in(ann, card_named("Ann"))
    share(ann, circle(close_family))
    nell = seen_by(ann, nell_id)
    expect ann.client.send(Server.people.remove(nell)) fails e and e.kind is :invalid
    for other in [copy ben, olga] {
      expect other.client.send(Server.people.record_death(nell)) fails e and e.kind is :forbidden
    }

    tab = ann.client.open_tab("/sharing/{nell_id}")
    tab.click("Record a death")
    expect tab.has_text(css("dialog"), "can't be undone")
    tab.click("Cancel")
    expect not seen_by(ben, nell_id).value.is_remembered
    tab.click("Record a death")
    tab.click("Record it")
    expect tab.texts(css("h1")) == ["Nell"]

    entries = ben.client.send(Server.directory.list())
    expect entries.map(it => it.person.name) == ["Ann", "Cy", "Mia", "Organizer", "Pat"]
    expect entries[0].relation == "sibling" and entries[0].card == card_named("Ann")
    expect ben.client.send(Server.directory.one(nell_id)).entry.card == Card {}
    members = ben.client.send(Server.diagram.around(none, :whole)).members
    expect members.filter(it => it.person.is_remembered).map(it => it.person.name) == ["Nell"]
    expect try_keeping(ann, nell_id).all(status => status == 403)
    expect name_for(ann, nell_id, "nell@example.com") fails e and e.kind is :forbidden
  })
}

test "a request stays at a death, and passes to the organizers if there's no living family" {
  play(() => {
    Home { olga, ann, ben, nell_id, .. } = home_with_no_ties()
    _ = proposed(ben, :parent, nell_id)
    since = checkpoint()
    ann.client.send(Server.people.record_death(seen_by(ann, nell_id)))
    expect mail_counts(since, ["organizer"]) == [1]
    expect requests_of(ben).map(it => it.waiting_for) == ["Ann or an organizer to answer for Nell"]
    expect requests_of(olga)[0].may_confirm
  })
}
