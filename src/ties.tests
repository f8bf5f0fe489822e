import calls { Edit }
import tasks
import test_tabs { css }
import server/scenarios { becomes_true, kill, start, wait }
import ./main { play }
import ./membership
import ./people
import ./person { Profile }
import ./test_helpers {
  agree, as_actor, confirm_by, invited, joined, organizer, proposed, relative, remembered,
  requests_of, ties_of,
}

with scenarios

test "only the other person can confirm a tie" {
  play(() => {
    (ann, bo, cy) = (relative("Ann"), relative("Bo"), relative("Cy"))
    confirming = Server.ties.confirm(proposed(ann, :adoptive_parent, bo.id))
    expect ann.client.send(confirming) fails e and e.message.contains("takes two to agree")
    for outsider in [cy, organizer()] {
      expect outsider.client.send(confirming) fails e and e.kind is :not_found
    }

    expect ties_of(ann).is_empty()
    bo.client.send(confirming)
    expect ties_of(ann).map(tie => (tie.first.id, tie.second.id, tie.kind))
      == [(bo.id, ann.id, :adoptive_parent)]
    expect requests_of(bo).size == 0
  })
}

test "a proposal that makes no sense is refused, with the reason" {
  play(() => {
    (ann, bo, cy, mal) = (relative("Ann"), relative("Bo"), relative("Cy"), as_actor(joined("Mal")))
    agree(ann, :child, bo)
    agree(bo, :adopted_child, cy)
    expect proposed(ann, :parent, ann.id) fails e and e.message.contains("two different people")
    expect proposed(ann, :partner, bo.id) fails e and e.message.contains("already have a tie")
    expect proposed(ann, :child, mal.id) fails e and e.message == "That person isn't in the family."
    expect proposed(cy, :child, ann.id) fails e
      and e.message == "Ann is already an ancestor of Cy, and nobody can be their own ancestor."
    expect ann.client.send(Server.ties.propose(cy.id, :partner, ann.id)) fails e
      and e.kind is :forbidden

    _ = proposed(ann, :adopted_child, cy.id)
    expect proposed(cy, :adoptive_parent, ann.id) fails e
      and e.message.contains("already a request")
  })
}

test "of three ties that would make a loop, confirmed at once, exactly two count" {
  play(() => {
    ring = [relative("Ann"), relative("Bo"), relative("Cy")]
    asked = [0, 1, 2].map(i => Server.ties.confirm(proposed(ring[(i + 1) % 3], :child, ring[i].id)))
    simulate(only: [], () => {
      replies = tasks.map_index(3, i => ring[i].client.post_call(asked[i]))
      expect replies.count(reply => reply.status() == 200) == 2
      expect replies.count(reply => reply.contains("their own ancestor")) == 1
    })
  })
}

test "a request that was withdrawn, or swapped for another, can't be confirmed unread" {
  play(() => {
    (ann, bo) = (relative("Ann"), relative("Bo"))
    seen = proposed(ann, :partner, bo.id)
    ann.client.send(Server.ties.dismiss(seen))
    expect confirm_by(bo, seen) fails e
      and e.message == "That request has been answered or withdrawn."
    _ = proposed(ann, :parent, bo.id)
    expect confirm_by(bo, seen) fails e and e.code == "changed_elsewhere"
  })
}

test "one partner can separate, but it takes both to get back together" {
  play(() => {
    (ann, bo, cy) = (relative("Ann"), relative("Bo"), relative("Cy"))
    agree(ann, :partner, bo)
    separating = Server.ties.separate(Seen.of(ties_of(ann)[0]))
    expect cy.client.send(separating) fails e and e.kind is :not_found
    bo.client.send(separating)

    again = proposed(bo, :partner, ann.id)
    expect ties_of(ann).map(tie => tie.kind) == [:former_partner]
    confirm_by(ann, again)
    expect ties_of(ann).map(tie => tie.kind) == [:partner]

    agree(cy, :parent, ann)
    expect cy.client.send(Server.ties.separate(Seen.of(ties_of(cy)[0]))) fails e
      and e.message == "Only partners can separate."
  })
}

test "requests go with an account that's disabled, or an invitation that's withdrawn" {
  play(() => {
    (ann, bo, typo_id, office) =
      (relative("Ann"), relative("Bo"), invited("typo"), organizer().client)
    _ = proposed(bo, :parent, ann.id)
    ann.client.send(Server.ties.propose(ann.id, :child, typo_id))
    office.send(Server.membership.set_disabled(bo.id, true))
    expect requests_of(ann).size == 1
    office.send(Server.membership.withdraw(typo_id))
    expect requests_of(ann).size == 0
  })
}

test "a confirmation is saved once, even if the server crashes or its disk fails" {
  play(() => {
    (ann, bo) = (relative("Ann"), relative("Bo"))
    confirming = Server.ties.confirm(proposed(ann, :parent, bo.id))
    same_call = bo.client.with_header("idempotency-key", "first-try")
    _ = simulate(() => same_call.post_call(confirming))
    same_call.send(confirming)
    kill()
    start([])
    expect ties_of(ann).size == 1 and requests_of(ann).size == 0
  })
}

// ## Through the page

test "a tie is proposed on one screen, and confirmed on another" with test_tabs {
  play(() => {
    both = [relative("Ann"), relative("Bo")]
    (ann, bo) = (both[0].client.open_tab("/ties"), both[1].client.open_tab("/ties"))
    ann.type("This person", "Bo")
    ann.type("is your", "adopted_child")
    ann.click("Propose")
    expect ann.texts(css(".waiting .sentence")) == ["Bo is your adopted child"]
    expect ann.is_visible("Waiting for Bo") and ann.count(css(".confirmed li")) == 0
    expect ann.count(css("nav .count")) == 0

    expect becomes_true(15s, () => bo.texts(css("nav .count")) == ["1"])
    bo.click("Confirm: Ann is your adoptive parent")
    expect bo.texts(css(".confirmed .sentence")) == ["Ann is your adoptive parent"]
    expect bo.count(css("nav .count")) == 0
    expect becomes_true(
      15s,
      () => ann.texts(css(".confirmed .sentence")) == ["Bo is your adopted child"],
    )
  })
}

test "a proposal is made once, whatever the network does, and can be declined" with test_tabs {
  play(() => {
    (ann, bo) = (relative("Ann"), relative("Bo"))
    tab = ann.client.open_tab("/ties")
    tab.type("This person", "Bo")
    tab.type("is your", "parent")
    tab.set_network(each(:lost_request(1), :lost_reply(1), :repeat(5s)))
    tab.click("Propose")
    wait(45s)
    expect requests_of(ann).size == 1 and not tab.has_text(css("body"), "already a request")
    bo.client.open_tab("/ties").click("Decline: Ann is your child")
    expect requests_of(ann).size == 0 and ties_of(ann).is_empty()
  })
}

test "a separation is asked about first" with test_tabs {
  play(() => {
    (ann, bo) = (relative("Ann"), relative("Bo"))
    agree(ann, :partner, bo)
    tab = bo.client.open_tab("/ties")
    tab.click("Record a separation of Ann and Bo")
    expect tab.has_text(
      css("dialog"),
      "stays in “Everyone” and in a circle of their own descendants, unless they're blocked",
    )
    tab.click("Cancel")
    expect tab.texts(css(".sentence")) == ["You and Ann are partners"]
    tab.click("Record a separation of Ann and Bo")
    tab.click("Record it")
    expect tab.texts(css(".sentence")) == ["You and Ann have separated"]
  })
}

test "only a widower can record a separation from his late partner" with test_tabs {
  play(() => {
    (olga, kit, gus) = (organizer(), relative("Kit"), relative("Gus"))
    gus.client.send(Server.ties.propose(gus.id, :partner, remembered(kit, "Tom")))
    seen = Seen.of(requests_of(gus)[0].tie)
    confirm_by(kit, seen)
    for other in [olga, kit] {
      expect other.client.send(Server.ties.separate(seen)) fails e
        and e.message == "Only the living partner can record a separation."
      tab = other.client.open_tab("/ties")
      expect tab.is_visible("Gus and Tom are partners")
      expect not tab.is_visible("Record a separation of Gus and Tom")
    }

    tab = gus.client.open_tab("/ties")
    tab.click("Record a separation of Gus and Tom")
    tab.click("Record it")
    expect tab.texts(css(".sentence")) == ["You and Tom have separated"]
  })
}

test "a relative adds someone in memory, corrects the name, and proposes for them" with test_tabs {
  play(() => {
    (ann, bo) = (relative("Ann"), relative("Bo"))
    tab = ann.client.open_tab("/ties")
    tab.click("Add someone in memory")
    tab.type("Their name", "Rosa")
    tab.click("Save")
    tab.click("Edit Rosa")
    tab.type("Their name", "Rose")
    tab.click("Save")

    tab.type("Whose tie is it?", "Rose")
    tab.type("This person", "Bo")
    tab.type("is Rose's", "child")
    tab.click("Propose")
    bo.client.open_tab("/ties").click("Confirm: Rose is your parent")
    expect becomes_true(
      15s,
      () => tab.texts(css(".confirmed .sentence")) == ["Rose is Bo's parent"],
    )
  })
}

test "whoever answers for someone in memory can tell which namesake is asking" with test_tabs {
  play(() => {
    ann = relative("Ann")
    rose_id = remembered(ann, "Rose")
    for (name, caption) in [("John", "b. 1958"), ("Jack", "Di's ex")] {
      john = relative(name)
      renaming = Edit.of(Profile { name }, Profile { name: "John", caption })
      _ = john.client.send(Server.people.update(john.id, renaming))
      john.client.send(Server.ties.propose(john.id, :parent, rose_id))
    }

    expect ann.client.open_tab("/ties").texts(css(".to-answer .sentence"))
      == ["Rose is John (b. 1958)'s parent", "Rose is John (Di's ex)'s parent"]
  })
}
