// Families for the scenes to begin with, built by the calls that their people would make.
import calls { Seen }
import ./card { Card }
import ./sharing
import ./test_helpers {
  Actor, agree, circle, close_family, confirm_by, fill_in, looked_after, organizer, proposed,
  relative, remembered, requests_of, share, ties_of,
}
import ./ties

// ## Someone in memory
// Olga is the organizer, and Kit is Rose's keeper.

pub data Household { olga: Actor, kit: Actor, ben: Actor, sam: Actor, rose_id: Text }

// Nobody has a tie yet.
pub fn household() -> Household {
  kit = relative("Kit")
  Household {
    olga: organizer(),
    ben: relative("Ben"),
    sam: relative("Sam"),
    rose_id: remembered(kit, "Rose"),
    kit,
  }
}

// ## Offline relatives
// Olga is the organizer, and Ann looks after Nell and Mia.

pub data Home {
  olga: Actor,
  ann: Actor,
  ben: Actor,
  cy: Actor,
  pat: Actor,
  nell_id: Text,
  mia_id: Text,
}

pub fn home_with_no_ties() -> Home {
  ann = relative("Ann")
  Home {
    olga: organizer(),
    ben: relative("Ben"),
    cy: relative("Cy"),
    pat: relative("Pat"),
    nell_id: looked_after(ann, "Nell"),
    mia_id: looked_after(ann, "Mia"),
    ann,
  }
}

// Nell is the parent of Ann and Ben, Cy is Ben's child, and Mia is the child of Ann and Pat.
pub fn home() -> Home {
  cast = home_with_no_ties()
  Home { olga, ann, ben, cy, pat, nell_id, mia_id } = cast
  confirm_by(olga, proposed(ann, :parent, nell_id))
  confirm_by(ann, proposed(ben, :parent, nell_id))
  agree(ben, :child, cy)
  confirm_by(ann, proposed(pat, :child, mia_id))
  confirm_by(pat, proposed(ann, :child, mia_id))
  cast
}

// ## Four generations
//
//                      Rose† = Arthur†
//             ┌───────────┴──────────────────┐ (adopted)
//   Pat / Ann                                Ben = Lee
//    └──┬──┘                                  └─┬─┘
//       Cy = Jo ─── her parent Max              Di = Kit
//                                                └─ Flo
//
// Pat and Ann have separated. Zed and the organizer have no ties.

pub type Cast { pub actors: Map<Text, Actor>, pub rose_id: Text }

pub fn Cast.get(self, first_name: Str) -> Actor {
  @actors.get(first_name) else panic("no such actor")
}

const names = [
  "Ann Hale", "Pat Moreno", "Cy Moreno", "Jo Okafor", "Max Okafor", "Ben Hale", "Lee Tanaka",
  "Di Hale", "Kit Novak", "Flo Novak", "Zed Hale",
]

fn confirm_all(actor: Actor) {
  for request in requests_of(actor) {
    if request.may_confirm { confirm_by(actor, Seen.of(request.tie)) }
  }
}

fn add_elders(cast: Cast) -> Text {
  (ann, ben) = (cast.get("Ann"), cast.get("Ben"))
  elders = [remembered(ann, "Rose Hale", "1931–2019"), remembered(ann, "Arthur Hale", "1928–2004")]
  ann.client.send(Server.ties.propose(elders[0], :partner, elders[1]))
  for id in elders { ann.client.send(Server.ties.propose(ann.id, :parent, id)) }
  confirm_all(organizer())
  for id in elders {
    ben.client.send(Server.ties.propose(ben.id, :adoptive_parent, id))
  }

  confirm_all(ann)
  copy elders[0]
}

fn add_ties(cast: Cast) {
  for (one, other) in [("Ann", "Pat"), ("Cy", "Jo"), ("Ben", "Lee"), ("Di", "Kit")] {
    agree(cast.get(one), :partner, cast.get(other))
  }

  cast.get("Pat").client.send(Server.ties.separate(Seen.of(ties_of(cast.get("Pat"))[0])))
  for (parent, child) in [
    ("Ann", "Cy"), ("Pat", "Cy"), ("Max", "Jo"), ("Ben", "Di"), ("Lee", "Di"), ("Di", "Flo"),
  ] {
    agree(cast.get(parent), :child, cast.get(child))
  }
}

fn add_sharing(cast: Cast) {
  for number, (name, actor) in cast.actors.map((name, actor) => (copy name, copy actor)) {
    card = Card {
      email: "{name.lower_ascii()}@home.example",
      phone: "0113 496 01{number.zero_pad(2)}",
      address: "{number + 1} Orchard Lane\nLeeds LS6 2AB",
    }

    fill_in(actor, card)
  }

  share(cast.get("Ann"), circle(:descendants(cast.rose_id), with_partners: true))
  share(cast.get("Pat"), circle(close_family))
  share(cast.get("Jo"), circle(close_family))
  share(cast.get("Ben"), circle(:kin(:first_cousins)))
  share(cast.get("Di"), circle(close_family))
  share(
    cast.get("Di"),
    circle(:kin(:first_cousins), with_partners: true, details: [:email, :phone]),
  )
  share(cast.get("Flo"), circle(:kin(:first_cousins)))
  share(cast.get("Max"), circle(:everyone, details: [:email]))
  share(cast.get("Kit"), circle(:everyone))
  cast.get("Kit").client.send(Server.sharing.set_blocked(cast.get("Cy").id, true))
}

pub fn sample_family() -> Cast {
  var cast = Cast { actors: Map(), rose_id: "" }
  for name in names { cast.actors[name.cut(' ').0] = relative(name) }
  add_ties(cast)
  cast.rose_id = add_elders(cast)
  add_sharing(cast)
  cast
}
