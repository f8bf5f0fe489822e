import server/access_test { Customer }
import server/scenarios { anonymous }
import server/two_worlds
import ./account { joined, signed_in }
import ./main { play }
import ./membership { invited, relative }
import ./ties { agree }

// This finds each export by itself, and fails if one lets in a role that it shouldn't. Relatives
// share one family, so what they hide from each other is left to the tests below.
test "each route refuses those whom it isn't for" with scenarios {
  set_time_limit(5m)
  access_test.run(play, set_up_users, [:shared("/*")])
}

// A route that's added later is refused too, unless it's listed here.
const only_for_relatives = """
  /_calls/* except /_calls/account/* /_calls/reset/* /_calls/session /_calls/sign_out
  """

fn set_up_users(name: Str) -> Customer {
  (user, waiting, signed_out) = (relative(name), joined("new-{name}"), joined("old-{name}"))
  expect signed_out.post("/_calls/sign_out", "").status() == 204
  signed_in("organizer").send(Server.membership.withdraw(invited("typo-{name}")))
  agree(user, :partner, relative("partner-{name}"))
  Customer {
    people: [user.client],
    staff: [signed_in("organizer")],
    staff_only: ["/_calls/membership/*"],
    refused: [(signed_out, "/_calls/account/me"), (waiting, only_for_relatives)],
  }
}

// Each of these plays a scene twice, changing only a secret, and fails if any route then sends an
// outsider something different.
test "only organizers can tell what address someone signs in with" with scenarios {
  set_time_limit(5m)
  two_worlds.run(play, worlds => {
    (office, bo) = (signed_in("organizer"), relative("Bo"))
    _ = worlds.secretly_either(
      owner: office,
      outsiders: [bo.client, anonymous()],
      () => office.post_call(Server.membership.invite("Ann", "ann@example.com")),
      () => office.post_call(Server.membership.invite("Ann", "amy@example.com")),
    )
  })
}
