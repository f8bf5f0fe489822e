// Who answers for an offline relative. Olga is the organizer, and Ann looks after Nell and Mia.
import test_tabs { css }
import server/scenarios { checkpoint }
import ./main { play }
import ./people
import ./sample_families { Home, home_with_no_ties }
import ./test_helpers {
  confirm_by, expect_refused, mail_counts, organizer, proposed, relative, remembered, requests_of,
  seen_by, set_disabled, ties_of,
}
import ./ties

with scenarios

test "an organizer confirms the helper's first tie, and living family confirm the rest" {
  play(() => {
    Home { olga, ann, ben, nell_id, .. } = home_with_no_ties()
    sam = relative("Sam")
    anns = proposed(ann, :parent, nell_id)
    expect_refused([ann], anns)
    confirm_by(olga, anns)

    since = checkpoint()
    bens = proposed(ben, :parent, nell_id)
    expect bens.value.first.helper?.label == "Ann"
    expect_refused([olga], bens)
    expect mail_counts(since, ["ann", "organizer"]) == [1, 0]
    confirm_by(ann, bens)

    expect proposed(olga, :child, sam.id, for_id: nell_id) fails e and e.kind is :forbidden
    _ = proposed(sam, :parent, nell_id)
    expect requests_of(sam).map(it => it.waiting_for) == ["Ann or Ben to answer for Nell"]
    expect ann.client.send(Server.people.remove(seen_by(ann, nell_id))) fails e
      and e.message.contains("still has ties")
  })
}

test "living family are reached through offline relatives, but only the helper separates for one" {
  play(() => {
    Home { olga, ann, nell_id, .. } = home_with_no_ties()
    (kit, sam, gus) = (relative("Kit"), relative("Sam"), relative("Gus"))
    arthur_id = remembered(kit, "Arthur")
    confirm_by(ann, proposed(kit, :child, nell_id, for_id: arthur_id))
    sams = proposed(sam, :parent, arthur_id)
    expect_refused([kit, olga], sams)
    confirm_by(ann, sams)

    partnership = proposed(gus, :partner, nell_id)
    confirm_by(sam, partnership)
    separating = Server.ties.separate(partnership)
    expect [sam, kit, olga].map(it => it.client.post_call(separating).status()) == [404, 404, 403]
    expect olga.client.send(separating) fails e
      and e.message == "Only a living partner, or their helper, can record a separation."
    [copy ann, copy gus][each(0, 1)].client.send(separating)
    expect ties_of(gus).map(tie => tie.kind) == [:former_partner]
  })
}

test "an offline widow is the living partner, so her late husband's keeper can't separate them" {
  play(() => {
    Home { olga, ann, ben, nell_id, .. } = home_with_no_ties()
    partnership = proposed(ben, :partner, nell_id, for_id: remembered(ben, "Arthur"))
    confirm_by(ann, partnership)
    for other in [copy ben, copy olga] {
      expect other.client.send(Server.ties.separate(partnership)) fails e and e.kind is :forbidden
    }

    ann.client.send(Server.ties.separate(partnership))
  })
}

test "disabling a helper doesn't let an organizer answer in their place" {
  play(() => {
    Home { olga, ann, ben, nell_id, .. } = home_with_no_ties()
    set_disabled(ann, true)
    expect_refused([olga], proposed(ben, :parent, nell_id))
    expect requests_of(ben).map(it => it.waiting_for) == ["Ann to answer for Nell"]
  })
}

test "a helper adds someone on the page, whose card, page and requests say who looks after them"
    with test_tabs {
  play(() => {
    (ann, ben) = (relative("Ann"), relative("Ben"))
    tab = ann.client.open_tab("/ties")
    tab.click("Add an offline relative")
    tab.type("Their name", "Nel")
    tab.click("Save")
    tab.click("Edit Nel")
    tab.type("Their name", "Nell")
    tab.click("Save")
    tab.type("Whose tie is it?", "Nell")
    tab.type("This person", "Ben")
    tab.type("is Nell's", "child")
    tab.click("Propose")

    bens = ben.client.open_tab("/ties")
    expect bens.texts(css(".to-answer small")) == ["Nell · Looked after by Ann", "Proposed by Ann"]
    bens.click("Confirm: Nell is your parent")
    bens.visit("/")
    expect bens.texts(css(".close_family .who small")) == ["Parent", "Looked after by Ann"]
    bens.click("Nell")
    expect bens.is_visible("Looked after by Ann")
    bens.click("Block Nell")
    expect bens.texts(css(".they-see")) == ["Nothing, since you've blocked them."]
    bens.click("Unblock Nell")
    expect bens.texts(css(".they-see")) == [
      "Nothing, since they have no account. A block holds if they're let in as this person, but not if they come in as a separate one.",
    ]

    office = organizer().client.open_tab("/ties")
    expect office.is_visible("Remove Nell") and not office.is_visible("Edit Nell")
  })
}
