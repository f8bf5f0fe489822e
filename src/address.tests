// Whatever sign-in takes for one address is one address everywhere.
import server/scenarios
import ./account { joined_at }
import ./card { Card }
import ./lasting_blocks { invite, sharing_with_everyone, withdraw }
import ./main { play }
import ./membership { Actor, as_actor, organizer, relative }
import ./people { looked_after }
import ./places { give, name_for }
import ./sharing { card_named, card_seen }

fn let_in_at(address: Str) -> Actor {
  newcomer = as_actor(joined_at("Newcomer", address))
  organizer().client.send(Server.membership.let_in(newcomer.id))
  newcomer
}

test "a block holds when its address comes back with an accent typed another way" with scenarios {
  (invited_at, joins_at) = each(
    ("jos\u{e9}@example.com", "jose\u{301}@example.com"),
    ("jose\u{301}@example.com", "jos\u{e9}@example.com"),
    ("\u{c9}va@example.com", "e\u{301}va@example.com"),
    ("hans@m\u{fc}ller.example", "hans@mu\u{308}ller.example"),
  )

  play(() => {
    (ann, ben) = (sharing_with_everyone("Ann"), sharing_with_everyone("Ben"))
    id = invite("Guest", invited_at)
    ann.client.send(Server.sharing.set_blocked(id, true))
    withdraw(id)
    for address in ["jose@example.com", "jos+2@example.com"] {
      expect card_seen(let_in_at(address), ann) == card_named("Ann")
    }

    guest = let_in_at(joins_at)
    expect card_seen(guest, ben) == card_named("Ben") and card_seen(guest, ann) == Card {}
    ann.client.send(Server.sharing.set_blocked(guest.id, false))
    expect card_seen(guest, ann) == card_named("Ann")
  })
}

test "a named address is the same with its accent typed another way" with scenarios {
  play(() => {
    (olga, ann) = (organizer(), relative("Ann"))
    zoe_id = looked_after(ann, "Zoë")
    name_for(ann, zoe_id, "zo\u{eb}@example.com")
    expect invite("Zoe", "zoe\u{308}@example.com") fails e
      and e.message.contains("named for Zoë, whom Ann looks after.")

    zoe = as_actor(joined_at("Z", "zoe\u{308}@example.com"))
    offered = olga.client.send(Server.membership.list()).flat_map(account => account.places)
    expect offered.map(place => place.person.id) == [zoe_id]
    give(olga, zoe, zoe_id)
    expect as_actor(zoe.client).id == zoe_id
  })
}
