import server/scenarios { checkpoint, kill, last_as_reply, start, wait }
import ./corrections
import ./main { play, play_with_upgrades }
import ./membership
import ./sample_families { Household, household }
import ./test_helpers { confirm_by, mail_counts, proposed, relative, remembered, set_disabled }
import ./ties

with scenarios

test "whoever is asked gets a link by mail, but no more than one a day" {
  play(() => {
    (ann, bo) = (relative("Ann"), relative("Bo"))
    since = checkpoint()
    for _ in 0..3 {
      ann.client.send(Server.ties.dismiss(proposed(ann, :parent, bo.id)))
    }

    expect mail_counts(since, ["ann", "bo", "organizer"]) == [0, 1, 0]
    expect last_as_reply(since.outgoing_calls("MAIL bo@example.com"))
      .contains("https://app.example/ties")

    wait(24h)
    _ = proposed(ann, :parent, bo.id)
    expect mail_counts(since, ["bo"]) == [2]
  })
}

test "for someone in memory, the keeper and the organizers are told, unless they asked" {
  play(() => {
    (ann, bo) = (relative("Ann"), relative("Bo"))
    (rose_id, since) = (remembered(ann, "Rose"), checkpoint())
    ann.client.send(Server.ties.propose(ann.id, :parent, rose_id))
    expect mail_counts(since, ["ann", "bo", "organizer"]) == [0, 0, 1]
    bo.client.send(Server.ties.propose(bo.id, :parent, rose_id))
    expect mail_counts(since, ["ann", "bo", "organizer"]) == [1, 0, 1]
  })
}

// Who is mailed about this change, on a day when nobody has been yet.
fn mailed_after(change: fn()) -> List<Str> {
  wait(25h, jumps: 10)
  (since, names) = (checkpoint(), ["ben", "kit", "organizer", "sam", "zed"])
  change()
  counts = mail_counts(since, names)
  [0, 1, 2, 3, 4].filter(at => counts[at] > 0).map(at => names[at])
}

test "whoever a request passes to is mailed, and nobody else" {
  play(() => {
    Household { olga, kit, ben, sam, rose_id } = household()
    partnership = proposed(ben, :partner, rose_id)
    _ = proposed(sam, :parent, rose_id)
    expect mailed_after(() => confirm_by(kit, partnership)) == ["ben"]
    expect mailed_after(() => ben.client.send(Server.ties.separate(partnership)))
      == ["kit", "organizer"]
    expect mailed_after(() => olga.client.send(Server.membership.set_role(ben.id, :organizer)))
      == ["ben"]
    expect mailed_after(() => olga.client.send(Server.membership.set_role(ben.id, :organizer)))
      == []
    expect mailed_after(() => {
      kill()
      start(["ADMIN_EMAIL=zed@example.com"])
    }) == ["zed"]
  })
}

test "so is whoever can confirm a request that had to wait" {
  play(() => {
    Household { olga, kit, ben, sam, rose_id } = household()
    _ = proposed(kit, :child, sam.id, for_id: rose_id)
    bens = proposed(ben, :parent, rose_id)
    expect mailed_after(() => confirm_by(kit, bens)) == []
    expect mailed_after(() => olga.client.send(Server.corrections.remove_tie(bens, "Wrong Rose")))
      == ["sam"]
  })
}

test "someone who was disabled is mailed as they're enabled, but still only once a day" {
  play(() => {
    Household { kit, ben, sam, rose_id, .. } = household()
    confirm_by(kit, proposed(ben, :parent, rose_id))
    set_disabled(ben, true)
    since = checkpoint()
    _ = proposed(sam, :parent, rose_id)
    expect mail_counts(since, ["ben"]) == [0]
    for _ in 0..2 {
      set_disabled(ben, false)
      expect mail_counts(since, ["ben"]) == [1]
      set_disabled(ben, true)
    }
  })
}

test "living family are told of requests from an earlier release, but only at the first start" {
  admin = each("organizer", "zed")  // That start may add an organizer too.
  play_with_upgrades(() => {
    Household { kit, ben, sam, rose_id, .. } = household()
    confirm_by(kit, proposed(ben, :parent, rose_id))
    _ = proposed(sam, :parent, rose_id)
    _ = proposed(ben, :partner, sam.id)
    _ = proposed(ben, :parent, remembered(kit, "Arthur"))
    expect mailed_after(() => {
      kill()
      start(["UPGRADE=1", "ADMIN_EMAIL={admin}@example.com"])
    }) == if admin == "zed" { ["ben", "zed"] } else { ["ben"] }

    expect mailed_after(() => {
      kill()
      start(["UPGRADE=0"])
    }) == []
  })
}
