import calls { Edit, Seen }
import server/access_test { Customer }
import server/scenarios { anonymous }
import server/two_worlds
import ./account { joined, signed_in }
import ./card { Card }
import ./main { play }
import ./membership { invited, relative }
import ./people { remembered }
import ./sharing { circle, close_family, fill_in, share }
import ./ties { agree, proposed }

// This finds each export by itself, and fails if one lets in a role that it shouldn't. Relatives
// share one family, so what they hide from each other is left to the tests below.
test "each route refuses those whom it isn't for" with scenarios {
  set_time_limit(5m)
  access_test.run(play, set_up_users, [:shared("/*")])
}

// A route that's added later is refused too, unless it's listed here.
const only_for_relatives = """
  /_calls/* except /_calls/account/* /_calls/reset/* /_calls/session /_calls/sign_out
  """

fn set_up_users(name: Str) -> Customer {
  (user, waiting, signed_out) = (relative(name), joined("new-{name}"), joined("old-{name}"))
  expect signed_out.post("/_calls/sign_out", "").status() == 204
  signed_in("organizer").send(Server.membership.withdraw(invited("typo-{name}")))
  agree(user, :partner, relative("partner-{name}"))
  for _ in 0..2 { _ = remembered(user, "late-{name}") }
  late = user.client.send(Server.people.spoken_for()).filter(person => person.is_remembered)
  user.client.send(Server.people.remove(Seen.of(late[0])))
  Customer {
    people: [user.client],
    staff: [signed_in("organizer")],
    staff_only: [
      "/_calls/membership/*", "/_calls/corrections/all_ties", "/_calls/corrections/remove_tie",
    ],
    refused: [(signed_out, "/_calls/account/me"), (waiting, only_for_relatives)],
  }
}

// Each of these plays a scene twice, changing only a secret, and fails if any route then sends an
// outsider something different.
test "only organizers can tell what address someone signs in with" with scenarios {
  set_time_limit(5m)
  two_worlds.run(play, worlds => {
    (office, bo) = (signed_in("organizer"), relative("Bo"))
    _ = worlds.secretly_either(
      owner: office,
      outsiders: [bo.client, anonymous()],
      () => office.post_call(Server.membership.invite("Ann", "ann@example.com")),
      () => office.post_call(Server.membership.invite("Ann", "amy@example.com")),
    )
  })
}

test "nobody outside your circles, and nobody whom you've blocked, can tell what your details are"
    with scenarios {
  set_time_limit(5m)
  two_worlds.run(play, worlds => {
    (ann, child, blocked, in_law) =
      (relative("Ann"), relative("Bo"), relative("Cy"), relative("Di"))
    agree(ann, :child, child)
    agree(ann, :child, blocked)
    agree(child, :partner, in_law)
    share(ann, circle(close_family))
    ann.client.send(Server.sharing.set_blocked(blocked.id, true))
    (one, other) = (Card { phone: "555 0100", address: "1 Elm Row" }, Card {})
    _ = worlds.secretly_either(
      owner: ann.client,
      outsiders: [blocked.client, in_law.client, signed_in("organizer"), joined("Mal")],
      () => ann.client.post_call(Server.sharing.update_card(Edit.of(Card {}, one))),
      () => ann.client.post_call(Server.sharing.update_card(Edit.of(Card {}, other))),
    )
  })
}

test "being blocked looks just like being left out of a circle" with scenarios {
  set_time_limit(5m)
  two_worlds.run(play, worlds => {
    (ann, bo) = (relative("Ann"), relative("Bo"))
    agree(ann, :child, bo)
    fill_in(ann, "Ann")
    share(ann, circle(close_family))
    _ = worlds.secretly_either(
      owner: ann.client,
      outsiders: [bo.client, signed_in("organizer")],
      () => ann.client.post_call(Server.sharing.set_blocked(bo.id, true)),
      () => ann.client.post_call(Server.sharing.remove_circle(circle(close_family).group)),
    )
  })
}

test "another relative can't tell whether a tie is by birth or by adoption" with scenarios {
  set_time_limit(5m)
  two_worlds.run(play, worlds => {
    (ann, bo, cy) = (relative("Ann"), relative("Bo"), relative("Cy"))
    agree(ann, :child, cy)
    _ = worlds.secretly_either(
      owner: bo.client,
      outsiders: [cy.client],
      () => ann.client.post_call(Server.ties.confirm(proposed(bo, :parent, ann))),
      () => ann.client.post_call(Server.ties.confirm(proposed(bo, :adoptive_parent, ann))),
    )
  })
}

test "a request makes no difference to anyone else, even an organizer" with scenarios {
  set_time_limit(5m)
  two_worlds.run(play, worlds => {
    (ann, bo, cy) = (relative("Ann"), relative("Bo"), relative("Cy"))
    agree(ann, :child, cy)
    fill_in(ann, "Ann")
    share(ann, circle(close_family, with_partners: true))
    _ = worlds.secretly(owner: cy.client, outsiders: [ann.client, signed_in("organizer")], () => {
      cy.client.post_call(Server.ties.propose(cy.id, :partner, bo.id))
    })
  })
}
