import calls { Seen }
import server/scenarios { kill, start }
import ./audience { Scope }
import ./main { play }
import ./membership { Actor, organizer, relative }
import ./ties { agree, proposed, ties_of }
import ./directory

with scenarios

pub const close_family: Scope = :kin(:close_family)

pub fn circle(
  take scope: Scope,
  with_partners: Bool = false,
  details: [Detail] = Detail.all,
) -> Circle {
  Circle { group: Group { scope, with_partners }, details }
}

pub fn share(owner: Actor, circle: Circle) { owner.client.send(Server.sharing.add_circle(circle)) }

pub fn card_named(name: Str) -> Card {
  Card { email: "{name.lower_ascii()}@home.example", phone: "555 0100", address: "1 {name} Row" }
}

pub fn fill_in(owner: Actor, name: Str) {
  _ = owner.client.send(Server.sharing.update_card(Edit.of(Card {}, card_named(name))))
}

pub fn card_seen(viewer: Actor, owner: Actor) -> Card {
  copy (viewer.client.send(Server.directory.list()).first_where(it => it.id == owner.id)
    else never).card
}

test "details are shared only once there's a circle, and the tie is confirmed" {
  play(() => {
    (ann, bo) = (relative("Ann"), relative("Bo"))
    fill_in(ann, "Ann")
    share(ann, circle(close_family))
    fill_in(bo, "Bo")
    seen = if each(true, false) {
      proposed(ann, :child, bo)
    } else {
      proposed(ann, :adopted_child, bo)
    }

    expect card_seen(bo, ann) == Card {}

    bo.client.send(Server.ties.confirm(seen))
    expect card_seen(bo, ann) == card_named("Ann")
    expect card_seen(ann, bo) == Card {} and card_seen(organizer(), ann) == Card {}
  })
}

test "a block beats every circle, lasts through a restart, and is one-way" {
  play(() => {
    (ann, bo) = (relative("Ann"), relative("Bo"))
    agree(ann, :child, bo)
    ann.client.send(Server.sharing.set_blocked(bo.id, true))
    for owner in [copy ann, copy bo] {
      fill_in(owner, "Ann")
      for scope in [close_family, :everyone, :descendants(ann.id)] { share(owner, circle(scope)) }
    }

    kill()
    start([])
    expect card_seen(bo, ann) == Card {} and card_seen(ann, bo) != Card {}
    ann.client.send(Server.sharing.set_blocked(bo.id, false))
    expect card_seen(bo, ann) != Card {}
  })
}

test "after a separation a child keeps both sides of the family, and the former partner doesn't" {
  play(() => {
    (ann, pat, cy) = (relative("Ann"), relative("Pat"), relative("Cy"))
    (rose, max) = (relative("Rose"), relative("Max"))
    agree(ann, :partner, pat)
    for (parent, child) in [
      (copy rose, copy ann),
      (copy max, copy pat),
      (copy ann, copy cy),
      (copy pat, copy cy),
    ] {
      agree(parent, :child, child)
    }

    elders = [copy ann, copy pat, copy rose, copy max]
    for elder in elders {
      fill_in(elder, "Elder")
      share(elder, circle(:descendants(elder.id), with_partners: true))
    }

    expect card_seen(pat, rose) != Card {} and card_seen(pat, ann) != Card {}
    pat.client.send(
      Server.ties.separate(Seen.of(ties_of(pat).filter(tie => tie.kind is :partner)[0]))
    )
    expect card_seen(pat, rose) == Card {} and card_seen(pat, ann) == Card {}
    expect elders.all(elder => card_seen(cy, elder) == card_named("Elder"))
  })
}

test "a disabled account's details are shown to nobody" {
  play(() => {
    (ann, office) = (relative("Ann"), organizer())
    fill_in(ann, "Ann")
    share(ann, circle(:everyone, details: [:phone]))
    expect card_seen(office, ann) == Card { phone: "555 0100" }
    office.client.send(Server.membership.set_disabled(ann.id, true))
    expect card_seen(office, ann) == Card {}
  })
}

test "a circle or a block that makes no sense is refused, with the reason" {
  play(() => {
    ann = relative("Ann")
    share(ann, circle(:everyone))
    expect share(ann, circle(:everyone)) fails e and e.message.contains("already have that circle")
    expect share(ann, circle(close_family, details: [])) fails e
      and e.message.contains("at least one")
    expect share(ann, circle(:descendants("nobody"))) fails e and e.kind is :not_found
    expect ann.client.send(Server.sharing.set_blocked(ann.id, true)) fails e and e.kind is :invalid
    expect ann.client.send(
      Server.sharing.set_detail(circle(close_family).group, :phone, true)
    ) fails e and e.message == "You've removed that circle."
  })
}
