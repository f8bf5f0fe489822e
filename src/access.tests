import calls { Edit, Seen }
import server/access_test { Customer }
import server/scenarios { TestClient, anonymous, checkpoint }
import server/two_worlds
import ./account
import ./card { Card }
import ./main { play }
import ./membership
import ./people
import ./person { Profile }
import ./sample_families { Household, household }
import ./sharing
import ./test_helpers {
  Actor, agree, as_actor, both, card_named, circle, close_family, confirm_by, fill_in, invited,
  joined, looked_after, mailed_code, name_for, proposed, relative, remembered, seen_by, share,
  signed_in, ties_of, try_keeping, withdraw,
}
import ./ties
import ./corrections
import ./reset

// This finds each export by itself, and fails if one lets in a role that it shouldn't. Relatives
// share one family, so what they hide from each other is left to the tests below.
test "each route refuses those whom it isn't for" with scenarios {
  set_time_limit(5m)
  access_test.run(play, set_up_users, [:shared("/*")])
}

// A route that's added later is refused too, unless it's listed here.
const only_for_relatives = """
  /_calls/* except /_calls/account/* /_calls/reset/* /_calls/session /_calls/sign_out
  """

fn set_up_users(name: Str) -> Customer {
  (user, waiting, signed_out) = (relative(name), joined("new-{name}"), joined("old-{name}"))
  expect signed_out.post("/_calls/sign_out", "").status() == 204
  withdraw(invited("typo-{name}"))
  agree(user, :partner, relative("partner-{name}"))
  for _ in 0..2 { _ = remembered(user, "late-{name}") }
  late = user.client.send(Server.people.spoken_for()).filter(person => person.is_remembered)
  user.client.send(Server.people.remove(Seen.of(late[0])))
  act_as_helper(user, name)
  Customer {
    people: [user.client],
    staff: [signed_in("organizer")],
    staff_only: [
      "/_calls/membership/*", "/_calls/corrections/all_ties", "/_calls/corrections/remove_tie",
      "/_calls/places/let_in_as",
    ],
    refused: [(signed_out, "/_calls/account/me"), (waiting, only_for_relatives)],
  }
}

// These calls only work on someone whom the caller looks after, which the tests can't find out.
fn act_as_helper(helper: Actor, name: Str) {
  (child_id, elder_id) =
    (looked_after(helper, "child-{name}"), looked_after(helper, "elder-{name}"))
  _ = try_keeping(helper, child_id)
  name_for(helper, child_id, "child-{name}@example.com")
  helper.client.send(Server.people.record_death(seen_by(helper, elder_id)))
}

// `two_worlds` can't make up a mailed code, so each outsider is handed one. It's for a spare
// account, since setting their own password would sign them out of the rest of the test.
fn try_passwords(outsiders: [TestClient]) {
  for number, outsider in outsiders {
    (name, since) = ("spare{number}", checkpoint())
    _ = invited(name)
    outsider.send(Server.reset.set_password(mailed_code(name, since), "a-password"))
  }
}

// Someone who has an address's mailed code, or its password, can tell that it has an account, and
// `two_worlds` would hand both to the outsiders. So where an account is the secret, it leaves these
// routes to `guess_at_account`, which has only what an outsider could know.
const ways_in: List<Str> = ["POST /_calls/account/join", "POST /_calls/account/sign_in"]

fn guess_at_account(outsiders: [TestClient], email: Str) {
  for outsider in outsiders {
    _ = outsider.post_call(Server.account.join("X", email, "a-guess-at-it", none))
    _ = outsider.post_call(Server.account.join("X", email, "a-guess-at-it", "a-guessed-code"))
    _ = outsider.post_call(Server.account.sign_in(email, "a-guess-at-it"))
  }
}

// Each of these plays a scene twice, changing only a secret, and fails if any route then sends an
// outsider something different.
test "only organizers can tell what address someone signs in with" with scenarios {
  set_time_limit(5m)
  two_worlds.run(play, worlds => {
    office = signed_in("organizer")
    outsiders = [relative("Bo").client, anonymous()]
    _ = worlds.secretly_either(
      owner: office,
      outsiders,
      () => office.post_call(Server.membership.invite("Ann", "ann@example.com")),
      () => office.post_call(Server.membership.invite("Ann", "amy@example.com")),
    )
    try_passwords(outsiders)
  })
}

test "nobody outside your circles, and nobody whom you've blocked, can tell what your details are"
    with scenarios {
  set_time_limit(5m)
  two_worlds.run(play, worlds => {
    (ann, child, blocked, in_law) =
      (relative("Ann"), relative("Bo"), relative("Cy"), relative("Di"))
    agree(ann, :child, child)
    agree(ann, :child, blocked)
    agree(child, :partner, in_law)
    share(ann, circle(close_family))
    ann.client.send(Server.sharing.set_blocked(blocked.id, true))
    (one, other) = (Card { phone: "555 0100", address: "1 Elm Row" }, Card {})
    outsiders = [blocked.client, in_law.client, signed_in("organizer"), joined("Mal")]
    _ = worlds.secretly_either(
      owner: ann.client,
      outsiders,
      () => ann.client.post_call(Server.sharing.update_card(Edit.of(Card {}, one))),
      () => ann.client.post_call(Server.sharing.update_card(Edit.of(Card {}, other))),
    )
    try_passwords(outsiders)

    // `two_worlds` finds no tie to end here by itself. The two get back together, so that the
    // in-law is still one for the rest of the test.
    separating = Server.ties.separate(Seen.of(ties_of(in_law)[0]))
    for outsider in outsiders { _ = outsider.post_call(separating) }
    agree(child, :partner, in_law)
  })
}

test "being blocked looks just like being left out of a circle" with scenarios {
  set_time_limit(5m)
  two_worlds.run(play, worlds => {
    (ann, bo) = (relative("Ann"), relative("Bo"))
    agree(ann, :child, bo)
    fill_in(ann, card_named("Ann"))
    share(ann, circle(close_family))
    outsiders = [bo.client, signed_in("organizer")]
    _ = worlds.secretly_either(
      owner: ann.client,
      outsiders,
      () => ann.client.post_call(Server.sharing.set_blocked(bo.id, true)),
      () => ann.client.post_call(Server.sharing.remove_circle(circle(close_family).group)),
    )
    try_passwords(outsiders)
  })
}

test "nobody else can tell that a block was carried over, not even an organizer" with scenarios {
  set_time_limit(5m)
  two_worlds.run(play, worlds => {
    (ann, bo, pat_id, office) =
      (relative("Ann"), relative("Bo"), invited("pat"), signed_in("organizer"))
    fill_in(ann, card_named("Ann"))
    share(ann, circle(close_family))
    _ = worlds.secretly(owner: ann.client, outsiders: [bo.client, office], () => {
      ann.client.post_call(Server.sharing.set_blocked(pat_id, true))
    })

    office.send(Server.membership.withdraw(pat_id))
    _ = invited("pat")
    try_passwords([bo.client, office])
  })
}

test "nobody can tell which circles you've chosen, whether they're in them or not" with scenarios {
  set_time_limit(5m)
  two_worlds.run(play, worlds => {
    (ann, bo, cy) = (relative("Ann"), relative("Bo"), relative("Cy"))
    agree(ann, :child, bo)
    fill_in(ann, card_named("Ann"))
    (one, other) = (circle(close_family), circle(:descendants(bo.id), with_partners: true))
    outsiders = [bo.client, cy.client, signed_in("organizer")]
    _ = worlds.secretly_either(
      owner: ann.client,
      outsiders,
      () => { ann.client.post_call(Server.sharing.add_circle(one)) },
      () => {
        share(ann, circle(:descendants(ann.id), details: [:phone]))
        ann.client.post_call(Server.sharing.add_circle(other))
      },
    )
    try_passwords(outsiders)
  })
}

test "another relative can't tell whether a tie is by birth or by adoption" with scenarios {
  set_time_limit(5m)
  two_worlds.run(play, worlds => {
    (ann, bo, cy) = (relative("Ann"), relative("Bo"), relative("Cy"))
    agree(ann, :child, cy)
    _ = worlds.secretly_either(
      owner: bo.client,
      outsiders: [cy.client],
      () => ann.client.post_call(Server.ties.confirm(proposed(bo, :parent, ann.id))),
      () => ann.client.post_call(Server.ties.confirm(proposed(bo, :adoptive_parent, ann.id))),
    )
    try_passwords([cy.client])
  })
}

test "another relative can't tell that two people were once partners" with scenarios {
  set_time_limit(5m)
  two_worlds.run(play, worlds => {
    (ann, pat, child) = (relative("Ann"), relative("Pat"), relative("Cy"))
    agree(ann, :child, child)
    fill_in(pat, card_named("Pat"))
    share(pat, circle(:kin(:first_cousins), with_partners: true))
    outsiders = [child.client, relative("Di").client]
    _ = worlds.secretly(owner: pat.client, outsiders, () => {
      agree(ann, :partner, pat)
      pat.client.post_call(Server.ties.separate(Seen.of(ties_of(pat)[0])))
    })

    try_passwords(outsiders)
  })
}

test "nor can the living family of one of them, by proposing another tie between the two"
    with scenarios {
  set_time_limit(5m)
  two_worlds.run(play, worlds => {
    Household { kit, ben, sam, rose_id, .. } = household()
    _ = worlds.secretly(owner: sam.client, outsiders: [ben.client], () => {
      partnership = proposed(sam, :partner, rose_id)
      confirm_by(kit, partnership)
      sam.client.post_call(Server.ties.separate(partnership))
    })

    confirm_by(kit, proposed(ben, :parent, rose_id))
    _ = ben.client.post_call(Server.ties.propose(rose_id, :child, sam.id))
    try_passwords([ben.client])
  })
}

test "another relative can't tell why a tie was removed, or that it was an adoption"
    with scenarios {
  set_time_limit(5m)
  two_worlds.run(play, worlds => {
    (ann, bo, cy, office) =
      (relative("Ann"), relative("Bo"), relative("Cy"), signed_in("organizer"))
    agree(ann, :child, cy)
    _ = worlds.secretly_either(
      owner: bo.client,
      outsiders: [cy.client],
      () => {
        agree(ann, :child, bo)
        office.post_call(Server.corrections.remove_tie(Seen.of(ties_of(bo)[0]), "Wrong Ann"))
      },
      () => {
        agree(ann, :adopted_child, bo)
        office.post_call(Server.corrections.remove_tie(Seen.of(ties_of(bo)[0]), "It fell through"))
      },
    )
    try_passwords([cy.client])
  })
}

test "a request makes no difference to anyone else, even an organizer" with scenarios {
  set_time_limit(5m)
  two_worlds.run(play, worlds => {
    (ann, bo, cy) = (relative("Ann"), relative("Bo"), relative("Cy"))
    agree(ann, :child, cy)
    fill_in(ann, card_named("Ann"))
    share(ann, circle(close_family, with_partners: true))
    outsiders = [ann.client, signed_in("organizer")]
    _ = worlds.secretly(owner: cy.client, outsiders, () => {
      cy.client.post_call(Server.ties.propose(cy.id, :partner, bo.id))
    })

    try_passwords(outsiders)
  })
}

test "only organizers can tell that someone is waiting to be let in" with scenarios {
  set_time_limit(5m)
  two_worlds.run(play, worlds => {
    (ann, bo) = (relative("Ann"), relative("Bo"))
    agree(ann, :partner, bo)
    share(ann, circle(:everyone))
    outsiders = [ann.client, joined("Ned"), anonymous()]
    _ = worlds.secretly(owner: signed_in("organizer"), outsiders, () => {
      joined("Mal").post_call(Server.account.me())
    })

    try_passwords(outsiders)
    guess_at_account(outsiders, "mal@example.com")
  }, except: ways_in)
}

test "someone who is waiting can tell nothing of the family" with scenarios {
  set_time_limit(5m)
  two_worlds.run(play, worlds => {
    ann = relative("Ann")
    outsiders = [joined("Mal"), anonymous()]
    _ = worlds.secretly(owner: ann.client, outsiders, () => {
      agree(ann, :child, relative("Bo"))
      fill_in(ann, card_named("Ann"))
      share(ann, circle(:everyone))
      ann.client.post_call(Server.people.remember(Profile { name: "Rose" }))
    })

    try_passwords(outsiders)
    guess_at_account(outsiders, "bo@example.com")
  }, except: ways_in)
}

// ## Offline relatives

test "a helper can't tell what's shared with someone they look after, or who has blocked them"
    with scenarios {
  set_time_limit(5m)
  two_worlds.run(play, worlds => {
    (ann, ben) = (relative("Ann"), relative("Ben"))
    mia_id = looked_after(ann, "Mia")
    _ = worlds.secretly(owner: ben.client, outsiders: [ann.client], () => {
      fill_in(ben, card_named("Ben"))
      share(ben, circle(:descendants(mia_id)))
      ben.client.post_call(Server.sharing.mine())
    })

    _ = try_keeping(ann, mia_id)
    _ = worlds.secretly(owner: ben.client, outsiders: [ann.client], () => {
      ben.client.post_call(Server.sharing.set_blocked(mia_id, true))
    })

    _ = try_keeping(ann, mia_id)
    name_for(ann, mia_id, "ben@example.com")
    try_passwords([ann.client])
  })
}

test "nobody else can tell an offline relative's circles, blocks or named address" with scenarios {
  set_time_limit(5m)
  two_worlds.run(play, worlds => {
    (ann, ben, olga) = (relative("Ann"), relative("Ben"), as_actor(signed_in("organizer")))
    mia_id = looked_after(ann, "Mia")
    outsiders = [ben.client, olga.client]
    _ = worlds.secretly(owner: ann.client, outsiders, () => {
      name_for(ann, mia_id, "ben@example.com")
      ann.client.send(Server.sharing.set_blocked(ben.id, true, for_id: mia_id))
      fill_in(ann, both, for_id: mia_id)
      ann.client.post_call(Server.sharing.add_circle(circle(:descendants(ben.id)), for_id: mia_id))
    })

    for outsider in [copy ben, copy olga] { _ = try_keeping(outsider, mia_id) }
    try_passwords(outsiders)
  })
}

test "nobody outside a helper's circles can tell her details from a card that's care of her"
    with scenarios {
  set_time_limit(5m)
  two_worlds.run(play, worlds => {
    (ann, ben) = (relative("Ann"), relative("Ben"))
    share(ann, circle(close_family))
    share(ann, circle(:everyone, details: [:email]))
    share(ann, circle(:everyone), for_id: looked_after(ann, "Mia"))
    outsiders = [ben.client, signed_in("organizer")]
    _ = worlds.secretly(owner: ann.client, outsiders, () => {
      ann.client.post_call(Server.sharing.update_card(Edit.of(Card {}, both)))
    })

    try_passwords(outsiders)
  })
}

test "a helper can't tell whether anyone is waiting at the address that they name" with scenarios {
  set_time_limit(5m)
  two_worlds.run(play, worlds => {
    ann = relative("Ann")
    mia_id = looked_after(ann, "Mia")
    _ = worlds.secretly(owner: signed_in("organizer"), outsiders: [ann.client], () => {
      joined("Mia").post_call(Server.account.me())
    })

    name_for(ann, mia_id, "mia@example.com")
    try_passwords([ann.client])
    guess_at_account([ann.client], "mia@example.com")
  }, except: ways_in)
}
