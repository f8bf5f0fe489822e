import tasks
import test_tabs { css }
import server/scenarios { becomes_true, checkpoint, kill, start }
import ./account
import ./corrections
import ./directory
import ./main { play }
import ./membership
import ./people
import ./person { Profile }
import ./sample_families { Home, home, home_with_no_ties }
import ./sharing
import ./test_helpers {
  address_only, as_actor, blocked_by, card_named, circle, close_family, confirm_by, fill_in, give,
  invited, joined, looked_after, mail_counts, name_for, phone_only, proposed, relative, remembered,
  requests_of, seen_by, set_disabled, share, share_phone, shown_to, ties_of, try_keeping, withdraw,
}

with scenarios

test "only the helper names or reads an address, which is taken alike whoever has it" {
  play(() => {
    Home { olga, ann, ben, mia_id, .. } = home_with_no_ties()
    _ = joined("mia")
    since = checkpoint()
    for name in ["mia", "unused", "ben", "Éva"] { name_for(ann, mia_id, "{name}@example.com") }
    expect mail_counts(since, ["mia", "unused", "ben", "organizer"]) == [0, 0, 0, 0]
    expect name_for(ann, mia_id, "mia") fails e and e.kind is :invalid

    naming = Server.places.name_address(mia_id, Edit.of(Text(""), Text("mal@example.com")))
    for other in [ben, olga] {
      expect other.client.send(naming) fails e and e.kind is :forbidden
      expect other.client.send(Server.places.named_address(mia_id)) fails e and e.kind is :forbidden
    }
  })
}

test "a helper names, changes and clears the address on the page" with test_tabs {
  play(() => {
    Home { ann, mia_id, .. } = home_with_no_ties()
    tab = ann.client.open_tab("/sharing/{mia_id}")
    for address in ["mai@example.com", "Mia@example.com", ""] {
      tab.type("Mia will sign in with", address)
      tab.click("Save sign-in address")
      expect ann.client.send(Server.places.named_address(mia_id)) == address
    }
  })
}

// ## Taking a place

test "whoever is let in as Mia has her ties, details and blocks, but not her circles or requests" {
  play(() => {
    Home { olga, ann, ben, cy, pat, mia_id, .. } = home()
    (sam, gus) = (relative("Sam"), relative("Gus"))
    fill_in(ann, address_only, for_id: mia_id)
    share(ann, circle(close_family), for_id: mia_id)
    ann.client.send(Server.sharing.set_blocked(sam.id, true, for_id: mia_id))
    fill_in(ben, card_named("Ben"))
    share(ben, circle(:descendants(mia_id), details: [:phone]))
    expect ben.client.send(Server.sharing.mine()).circles[0].size == 0
      and shown_to(ann, ben.id).card == Card {}
    share_phone(cy)
    cy.client.send(Server.sharing.set_blocked(mia_id, true))
    _ = proposed(ann, :adoptive_parent, gus.id, for_id: mia_id)
    name_for(ann, mia_id, "Mia@example.com")
    newcomer = as_actor(joined("M", at: "mia@example.com"))
    kill()
    start([])
    give(olga, newcomer, mia_id)

    mia = as_actor(newcomer.client)
    listed = ben.client.send(Server.directory.list())
      .map(it => it.person)
      .filter(it => it.name.starts_with("M"))
    expect listed == [Named { id: mia.id, name: "Mia", caption: "", is_remembered: false }]
    expect ties_of(mia).map(tie => tie.first.name).sorted() == ["Ann", "Pat"]
    expect shown_to(mia, ben.id).card == phone_only and shown_to(mia, cy.id).card == Card {}
    hers = mia.client.send(Server.sharing.mine())
    expect hers.card == address_only and hers.circles.is_empty() and blocked_by(mia) == ["Sam"]
    expect shown_to(pat, mia.id).card == Card {} and requests_of(gus).is_empty()

    expect try_keeping(ann, mia_id).all(status => status == 403)
    renaming =
      Server.people.update(mia_id, Edit.of(Profile { name: "Mia" }, Profile { name: "Mimi" }))
    expect ann.client.send(renaming) fails e and e.kind is :forbidden
    expect not ties_of(ann).any(tie => tie.first.id == pat.id)
    _ = mia.client.send(renaming)
  })
}

type Obstacle =
  | unnamed
  | cleared
  | disabled_helper
  | disabled_newcomer
  | helper_alone
  | in_family
  | invited

test "without both a helper and a different organizer, it's refused and changes nothing" {
  obstacle = each(Obstacle.all)
  play(() => {
    Home { olga, ann, ben, mia_id, .. } = home_with_no_ties()
    var newcomer = as_actor(joined("mia")), office = copy olga
    if obstacle is not :unnamed { name_for(ann, mia_id, "mia@example.com") }
    seen = seen_by(olga, mia_id)
    match obstacle {
      :unnamed => {}
      :cleared => name_for(ann, mia_id, "")
      :disabled_helper => set_disabled(ann, true)
      :disabled_newcomer => set_disabled(newcomer, true)
      :helper_alone => {
        olga.client.send(Server.membership.set_role(ann.id, :organizer))
        office = ann
      }
      :in_family => {
        name_for(ann, mia_id, "ben@example.com")
        newcomer.id = ben.id
      }
      :invited => {
        newcomer.id = invited("Mimi")
        name_for(ann, mia_id, "mimi@example.com")
      }
    }

    accounts = olga.client.send(Server.membership.list())
    expect office.client.post_call(Server.places.let_in_as(newcomer.id, seen)).status()
      == if obstacle is :disabled_helper | :helper_alone { 403 } else { 400 }
    expect olga.client.send(Server.membership.list()) == accounts
      and seen_by(olga, mia_id).value == seen.value
  })
}

test "a block that follows the address holds, even if its owner saved while she was waiting" {
  play(() => {
    Home { olga, ann, ben, mia_id, .. } = home()
    sam = relative("Sam")
    for owner in [copy sam, copy ben] { share_phone(owner) }
    mimi_id = invited("Mimi", at: "mia@example.com")
    sam.client.send(Server.sharing.set_blocked(mimi_id, true))
    ann.client.send(Server.sharing.set_blocked(mimi_id, true, for_id: mia_id))
    withdraw(mimi_id)
    name_for(ann, mia_id, "mia@example.com")
    mia = as_actor(joined("mia"))
    if each(false, true) { share(sam, circle(close_family)) }
    give(olga, mia, mia_id)
    expect shown_to(mia, ben.id).card == phone_only and shown_to(mia, sam.id).card == Card {}
    expect not mia.client.send(Server.directory.one(mia_id)).is_blocked
    expect blocked_by(sam) == ["Mia"]
    sam.client.send(Server.sharing.set_blocked(mia_id, false))
    expect shown_to(mia, sam.id).card == phone_only
  })
}

test "she's mailed for what now passes to her, and can be a helper, promoted or disabled" {
  play(() => {
    Home { olga, ann, ben, cy, mia_id, .. } = home_with_no_ties()
    tom_id = remembered(ben, "Tom")
    confirm_by(ann, proposed(ben, :child, mia_id, for_id: tom_id))
    cys = proposed(cy, :parent, tom_id)
    name_for(ann, mia_id, "mia@example.com")
    newcomer = as_actor(joined("mia"))
    since = checkpoint()
    give(olga, newcomer, mia_id)
    mia = as_actor(newcomer.client)
    expect mail_counts(since, ["mia"]) == [1] and requests_of(ann).is_empty()
    confirm_by(mia, cys)

    (zoe_id, zoe) = (looked_after(mia, "Zoe"), as_actor(joined("zoe")))
    name_for(mia, zoe_id, "zoe@example.com")
    olga.client.send(Server.membership.set_role(mia.id, :organizer))
    expect mia.client.send(Server.membership.list())
        .filter(it => it.is_me)
        .map(it => (it.id, it.name))
      == [(mia_id, "Mia")]
    expect give(mia, zoe, zoe_id) fails e and e.message.contains("another organizer")
    expect olga.client.post_call(Server.membership.withdraw(mia.id)).status() == 409
    set_disabled(mia, true)
    expect mia.client.send(Server.account.me()) fails e and e.kind is :signed_out
  })
}

test "of two organizers who give one account different places at once, only one does" {
  play(() => {
    Home { olga, ann, ben, mia_id, nell_id, .. } = home_with_no_ties()
    olga.client.send(Server.membership.set_role(ben.id, :organizer))
    (ids, newcomer) = ([mia_id, nell_id], as_actor(joined("mia")))
    for id in ids { name_for(ann, id, "mia@example.com") }
    asked = ids.map(id => Server.places.let_in_as(newcomer.id, seen_by(olga, id)))
    offices = [olga, ben]
    simulate(only: [], () => {
      replies = tasks.map_index(2, i => offices[i].client.post_call(asked[i]))
      expect replies.map(reply => reply.status()).sorted() == [200, 404]
      expect ids.count(id => seen_by(ann, id).value.has_account()) == 1
    })
  })
}

test "an organizer is offered the place beside the usual choice, and Mia gets her records"
    with test_tabs {
  play(() => {
    Home { olga, ann, pat, mia_id, .. } = home()
    olga.client.send(Server.corrections.remove_tie(Seen.of(ties_of(pat)[0]), "Wrong Pat"))
    (hers, office) =
      (joined("M", at: "mia@example.com").open_tab("/ties"), olga.client.open_tab("/organize"))
    expect not office.is_visible("Let in as Mia")
    name_for(ann, mia_id, "MIA@example.com")
    olga.client.send(Server.membership.set_role(ann.id, :organizer))
    anns = ann.client.open_tab("/organize")
    expect anns.is_disabled("Let in as Mia")
      and anns.has_text(css(".place"), "takes another organizer")

    office.reload()
    expect office.is_visible("Let in mia@example.com")
    office.click("Let in as Mia")
    expect office.count(css("nav .count")) == 0 and office.is_visible("Disable mia@example.com")
    expect becomes_true(15s, () => hers.is_visible("Ann is your parent"))
    expect hers.texts(css(".removals del")) == ["Pat is your parent"]
  })
}

test "a place that's no longer named is refused from a screen that still offers it" with test_tabs {
  play(() => {
    Home { olga, ann, mia_id, .. } = home_with_no_ties()
    newcomer = joined("mia")
    name_for(ann, mia_id, "mia@example.com")
    office = olga.client.open_tab("/organize")
    office.set_network(:offline)
    name_for(ann, mia_id, "")
    office.click("Let in as Mia")
    office.set_network(:ok)
    expect becomes_true(
      30s,
      () => office.has_text(css("body"), "That address isn't named for Mia."),
    )
    expect newcomer.send(Server.account.me()).is_waiting
  })
}

test "a place can't be given while its helper is disabled, and the note says so" with test_tabs {
  play(() => {
    Home { olga, ann, mia_id, .. } = home_with_no_ties()
    name_for(ann, mia_id, "mia@example.com")
    _ = joined("Mia")
    set_disabled(ann, true)
    office = olga.client.open_tab("/organize")
    expect office.is_disabled("Let in as Mia")
    expect office.texts(css(".place"))[0].ends_with("Their helper has been disabled.")

    office.click("Enable ann@example.com")
    expect not office.is_disabled("Let in as Mia")
    expect office.texts(css(".place"))[0]
      .ends_with("“Let in” makes them a separate person, for good.")
  })
}
