// Whatever sign-in takes for one address is one address everywhere.
import server/account as sign_in
import server/members
import server/saved_state
import server/scenarios
import ./card { Card }
import ./main { play }
import ./membership
import ./sharing
import ./state { add_account_as_before, database, remove_account_as_before, someone, state_with }
import ./test_helpers {
  as_actor, card_named, give, invited, joined, looked_after, name_for, organizer, relative,
  sharing_with_everyone, shown_to, withdraw,
}

test "a block holds when its address comes back with an accent typed another way" with scenarios {
  (invited_at, joins_at) = each(
    ("jos\u{e9}@example.com", "jose\u{301}@example.com"),
    ("jose\u{301}@example.com", "jos\u{e9}@example.com"),
    ("\u{c9}va@example.com", "e\u{301}va@example.com"),
    ("hans@m\u{fc}ller.example", "hans@mu\u{308}ller.example"),
  )

  play(() => {
    (ann, ben) = (sharing_with_everyone("Ann"), sharing_with_everyone("Ben"))
    id = invited("Guest", at: invited_at)
    ann.client.send(Server.sharing.set_blocked(id, true))
    withdraw(id)
    for address in ["jose@example.com", "jos+2@example.com"] {
      expect shown_to(relative("Newcomer", at: address), ann.id).card == card_named("Ann")
    }

    guest = relative("Newcomer", at: joins_at)
    expect shown_to(guest, ben.id).card == card_named("Ben")
      and shown_to(guest, ann.id).card == Card {}
    ann.client.send(Server.sharing.set_blocked(guest.id, false))
    expect shown_to(guest, ann.id).card == card_named("Ann")
  })
}

test "a named address is the same with its accent typed another way" with scenarios {
  play(() => {
    (olga, ann) = (organizer(), relative("Ann"))
    zoe_id = looked_after(ann, "Zoë")
    name_for(ann, zoe_id, "zo\u{eb}@example.com")
    expect invited("Zoe", at: "zoe\u{308}@example.com") fails e
      and e.message.contains("named for Zoë, whom Ann looks after.")

    zoe = as_actor(joined("Z", at: "zoe\u{308}@example.com"))
    offered = olga.client.send(Server.membership.list()).flat_map(account => account.places)
    expect offered.map(place => place.person.id) == [zoe_id]
    give(olga, zoe, zoe_id)
    expect as_actor(zoe.client).id == zoe_id
  })
}

// ## Any two spellings, judged by the sign-in library itself

fn is_one_at_sign_in(one: Str, other: Str) -> Bool {
  var tx = saved_state.fake_tx("olive", Moment.epoch(), 0)
  _ = members.add_account(edit tx, one, members.no_password(), database)
  _ = members.add_account(edit tx, other, members.no_password(), database) catch e {
    expect e.status == 409
    return true
  }

  false
}

type Upgrade = before_both | between | after_both

// Whether a block of an invitation at one address passes to an account at the other.
fn passes_on(one: Str, other: Str, upgrade: Upgrade) -> Bool {
  var db = state_with("")
  if upgrade is :before_both {
    db.add_loose_keys()
    db.add_account("invited", one, someone(:relative))
    db.remove_account("invited", one)
  } else {
    add_account_as_before(edit db, "invited", one)
    remove_account_as_before(edit db, "invited", one)
  }

  if upgrade is :after_both { add_account_as_before(edit db, "joined", other) }
  db.add_loose_keys()
  if upgrade is not :after_both { db.add_account("joined", other, someone(:relative)) }
  db.successor_of("invited") == "joined"
}

fn check_agrees_with_sign_in(one: Str, other: Str) {
  is_one = is_one_at_sign_in(one, other)
  var db = state_with("")
  db.name_address("mia", one)
  expect db.named_at(other).has("mia") == is_one
  expect passes_on(one, other, :before_both) == is_one

  // Earlier releases saved too little to tell some look-alikes apart, but no block may be lost.
  if is_one {
    expect Upgrade.all.all(upgrade => passes_on(one, other, upgrade))
  }
}

// Sign-in takes some in each row for the same, and tells others apart.
const look_alikes: List<List<Text>> = [
  ["\u{e9}", "e\u{301}", "\u{c9}", "E\u{301}", "e"],
  ["\u{1ec7}", "e\u{323}\u{302}", "e\u{302}\u{323}", "\u{ca}\u{323}", "\u{ea}"],
  ["\u{e5}", "\u{212b}", "A\u{30a}", "a", "A"],
  ["\u{1f0}", "J\u{30c}", "j\u{30c}", "j", "\u{ff4a}"],
  ["\u{130}", "I\u{307}", "i\u{307}", "i", "\u{131}"],
  ["\u{df}", "\u{1e9e}", "ss", "\u{17f}s", "SS"],
  ["k", "K", "\u{212a}", "\u{212a}\u{301}", "\u{1e31}"],
  ["\u{3c3}", "\u{3c2}", "\u{3a3}", "\u{3f2}", "c"],
  ["\u{1fb3}", "\u{3b1}\u{345}", "\u{1fbc}", "\u{3b1}\u{3b9}", "\u{391}\u{345}"],
  ["\u{d55c}", "\u{1112}\u{1161}\u{11ab}", "\u{d558}\u{11ab}", "\u{d558}", "\u{1fef}"],
]

type Row = Int where 0 <= it < 10
type Spelling = Int where 0 <= it < 5

test "blocks and places go by just what sign-in takes for one address" (
  name: [(Row, Spelling, Spelling); 2],
  is_in_domain: Bool,
) {
  spellings = [
    name.map(((row, spelling, _)) => look_alikes[row][spelling]).join(""),
    name.map(((row, _, spelling)) => look_alikes[row][spelling]).join(""),
  ]

  addresses = spellings.map(it => if is_in_domain { "x@{it}.example" } else { "{it}@example.com" })
  check_agrees_with_sign_in(addresses[0], addresses[1])
}

test "and they do for each pair of look-alikes, beside an accent that's typed either way" {
  for row in look_alikes {
    for one in row {
      for other in row {
        for accent in ["\u{e9}", "\u{c9}", "e\u{301}"] {
          check_agrees_with_sign_in("{one}\u{e9}@example.com", "{other}{accent}@example.com")
        }
      }
    }
  }
}

test "and for each character that has another case or normal form" {
  set_time_limit(2m)
  for code in 0xa1..0x20000 {
    character: Text = "{Char.of(code) else continue}"
    apart = unicode.nfd(character)
    for other in [unicode.upper(apart), unicode.fold_simple(character), apart] {
      (one, two) = ("x{character}@example.com", "x{other}@example.com")
      if one != two and sign_in.is_email(one) and sign_in.is_email(two) {
        check_agrees_with_sign_in(one, two)
        check_agrees_with_sign_in(two, one)
      }
    }
  }
}

test "a block that was saved before doesn't pass to a plainly different address" {
  other = each("jose@example.com", "jos+2@example.com", "jos\u{e8}@example.com")
  upgrade = each(Upgrade.all)
  expect not passes_on("jose\u{301}@example.com", other, upgrade)
  expect not passes_on("stra\u{df}e@example.com", "strasse@example.com", upgrade)
}

test "nor does a look-alike draw it away" {
  var db = state_with("")
  remove_account_as_before(edit db, "invited", "jose\u{301}@example.com")
  db.add_loose_keys()
  db.add_account("joined", "jos\u{e9}@example.com", someone(:relative))
  db.add_account("look-alike", "jo\u{17f}\u{e9}@example.com", someone(:waiting))
  expect db.successor_of("invited") == "joined"
}
