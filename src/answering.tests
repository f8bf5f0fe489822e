// Who answers for someone in memory. Olga is the organizer, and Kit is everyone's keeper.
import calls { Edit, Seen }
import tasks
import test_tabs { css }
import server/scenarios { becomes_true, checkpoint }
import ./card { Card }
import ./corrections
import ./main { play }
import ./membership
import ./people
import ./person { Profile }
import ./sample_families { Household, household }
import ./test_helpers {
  as_actor, card_named, circle, close_family, confirm_by, expect_refused, fill_in, mail_counts,
  organizer, proposed, relative, remembered, requests_of, set_disabled, share, shown_to, signed_in,
  ties_of,
}
import ./ties

with scenarios

test "nobody becomes a late mother's child unless her living son agrees" {
  play(() => {
    Household { olga, kit, ben, sam, rose_id } = household()
    confirm_by(kit, proposed(ben, :parent, rose_id))
    fill_in(ben, card_named("Ben"))
    share(ben, circle(close_family))
    for other in [copy olga, copy kit] {
      expect proposed(other, :child, sam.id, for_id: rose_id) fails e and e.kind is :forbidden
    }

    since = checkpoint()
    seen = proposed(sam, :parent, rose_id)
    expect mail_counts(since, ["ben", "kit", "organizer", "sam"]) == [1, 0, 0, 0]
    for reader in [copy sam, copy olga, copy kit] {
      expect requests_of(reader).map(it => it.waiting_for) == ["Ben to answer for Rose"]
    }

    expect_refused([olga, kit], seen)
    expect shown_to(sam, ben.id).card == Card {}
    confirm_by(ben, seen)
    expect shown_to(sam, ben.id).card == card_named("Ben")

    renaming = Edit.of(Profile { name: "Rose" }, Profile { name: "Rosa" })
    expect ben.client.send(Server.people.update(rose_id, renaming)) fails e and e.kind is :forbidden
  })
}

test "living family answer through others in memory, and count while they're disabled" {
  play(() => {
    Household { olga, kit, ben, sam, rose_id } = household()
    tom_id = remembered(kit, "Tom")
    confirm_by(kit, proposed(ben, :parent, rose_id))
    adoption = proposed(ben, :adopted_child, tom_id, for_id: rose_id)
    expect_refused([ben], adoption)
    confirm_by(olga, adoption)

    is_disabled = each(false, true)
    if is_disabled { set_disabled(ben, true) }
    seen = proposed(sam, :parent, tom_id)
    expect_refused([olga, kit, sam], seen)
    if is_disabled {
      expect confirm_by(ben, seen) fails e and e.kind is :signed_out
      set_disabled(ben, false)
    }

    confirm_by(as_actor(signed_in("Ben")), seen)
  })
}

test "both sides of a saved request are judged as it's confirmed" {
  play(() => {
    Household { olga, kit, ben, sam, rose_id } = household()
    ann = relative("Ann")
    kits = proposed(kit, :child, sam.id, for_id: rose_id)
    (anns, bens) = (proposed(ann, :parent, rose_id), proposed(ben, :parent, rose_id))
    since = checkpoint()
    confirm_by(olga, bens)
    expect mail_counts(since, ["ben"]) == [1]
    expect confirm_by(sam, kits) fails e
      and e.message == "Kit can no longer agree for Rose, since only Rose's living family can."
    expect_refused([olga], anns)
    confirm_by(ben, anns)
  })
}

test "an organizer confirms for someone whose only living family is the proposer" {
  play(() => {
    Household { olga, kit, ben, rose_id, .. } = household()
    arthur_id = remembered(kit, "Arthur")
    for id in [copy rose_id, copy arthur_id] { confirm_by(kit, proposed(ben, :parent, id)) }
    seen = proposed(ben, :partner, arthur_id, for_id: rose_id)
    expect_refused([ben], seen)
    confirm_by(olga, seen)
    expect ben.client.send(Server.ties.separate(seen)) fails e and e.kind is :not_found
    kit.client.send(Server.ties.separate(seen))
  })
}

test "a request waits while its proposer is no longer family, unless they're made an organizer"
    with test_tabs {
  play(() => {
    Household { olga, kit, ben, sam, rose_id } = household()
    bens_tie = proposed(ben, :parent, rose_id)
    confirm_by(kit, bens_tie)
    seen = proposed(ben, :child, sam.id, for_id: rose_id)
    olga.client.send(Server.corrections.remove_tie(bens_tie, "Wrong Rose"))
    expect_refused([sam], seen)
    expect ben.client.open_tab("/ties").texts(css(".waiting small")) == [
      "Ben can no longer agree for Rose, since Rose has no living family now. Waiting for Kit or an organizer to decline it, and propose it again if it's right.",
    ]

    if each(true, false) {
      olga.client.send(Server.membership.set_role(ben.id, :organizer))
    } else {
      confirm_by(kit, proposed(ben, :parent, rose_id))
    }

    confirm_by(sam, seen)
  })
}

test "of two who become her first living family at once, only one does so without the other" {
  play(() => {
    Household { olga, kit, ben, sam, rose_id } = household()
    confirmers = [olga, kit]
    asked = [ben, sam].map(child => Server.ties.confirm(proposed(child, :parent, rose_id)))
    simulate(only: [], () => {
      replies = tasks.map_index(2, i => confirmers[i].client.post_call(asked[i]))
      expect replies.map(reply => reply.status()).sorted() == [200, 403]
    })
  })
}

test "living family propose, confirm and decline on the page, and gain nothing else"
    with test_tabs {
  play(() => {
    Household { olga, kit, ben, sam, rose_id } = household()
    (ann, _) = (relative("Ann"), remembered(kit, "Tom"))
    _ = proposed(kit, :child, sam.id, for_id: rose_id)
    confirm_by(kit, proposed(ben, :parent, rose_id))
    anns_tie = proposed(ann, :adoptive_parent, rose_id)
    expect kit.client.open_tab("/ties")
        .texts(css("select option"))
        .filter(it => it == "Rose" or it == "Tom")
      == ["Tom"]

    tab = ben.client.open_tab("/ties")
    expect tab.texts(css("nav .count")) == ["1"]
    expect tab.texts(css(".waiting small")) == [
      "Kit can no longer agree for Rose, since only Rose's living family can. Waiting for Ben to decline it, and propose it again if it's right.",
    ]
    tab.click("Confirm: Rose is Ann's adoptive parent")
    tab.click("Decline: Rose is Sam's parent")
    tab.type("Whose tie is it?", "Rose")
    tab.type("This person", "Sam")
    tab.type("is Rose's", "child")
    tab.click("Propose")
    ann.client.open_tab("/ties").click("Decline: Rose is Sam's parent")
    expect requests_of(sam).is_empty()

    _ = proposed(sam, :parent, rose_id)
    expect requests_of(sam).map(it => it.waiting_for) == ["Ann or Ben to answer for Rose"]
    expect tab.texts(css(".confirmed .sentence")) == ["Rose is your parent"]
    expect not tab.is_visible("Edit Rose") and not tab.is_visible("Remove Rose")
    expect ben.client.send(Server.people.remove(Seen.of(anns_tie.value.first))) fails e
      and e.kind is :forbidden
    olga.client.send(Server.corrections.remove_tie(anns_tie, "Wrong Ann"))
    expect ben.client.send(Server.corrections.removals()).is_empty()
  })
}

test "a proposal for someone who has just gained living family doesn't become the keeper's own"
    with test_tabs {
  play(() => {
    Household { olga, kit, ben, sam, rose_id } = household()
    tab = kit.client.open_tab("/ties")
    tab.type("Whose tie is it?", "Rose")
    tab.type("This person", "Sam")
    tab.type("is Rose's", "child")
    confirm_by(olga, proposed(ben, :parent, rose_id))
    expect becomes_true(15s, () => tab.is_visible("Rose is Ben's parent"))
    tab.click("Propose")
    expect requests_of(sam).is_empty()
    expect tab.is_visible("You can't propose a tie on that person's behalf.")
    tab.type("Whose tie is it?", "Mine")
    expect not tab.is_visible("Whose tie is it?")
  })
}

test "a former partner isn't living family" {
  play(() => {
    Household { kit, sam, .. } = household()
    (gus, tom_id) = (relative("Gus"), remembered(kit, "Tom"))
    confirm_by(kit, proposed(gus, :partner, tom_id))
    gus.client.send(Server.ties.separate(Seen.of(ties_of(gus)[0])))
    seen = proposed(sam, :parent, tom_id)
    expect requests_of(gus).is_empty()
    confirm_by(kit, seen)
  })
}

test "former partners don't become parent and child, though living family aren't told why" {
  play(() => {
    Household { kit, ben, rose_id, .. } = household()
    (ann, arthur_id) = (relative("Ann"), remembered(kit, "Arthur"))
    partnership = proposed(kit, :partner, arthur_id, for_id: rose_id)
    confirm_by(organizer(), partnership)
    kit.client.send(Server.ties.separate(partnership))
    confirm_by(kit, proposed(ben, :parent, rose_id))
    confirm_by(kit, proposed(ann, :parent, arthur_id))
    expect confirm_by(ann, proposed(ben, :child, arthur_id, for_id: rose_id)) fails e
      and e.message == "That tie can't be made. If it's right, ask an organizer."
  })
}
