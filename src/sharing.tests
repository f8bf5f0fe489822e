import calls { Seen }
import test_tabs { css }
import server/scenarios { kill, start, wait }
import ./main { play }
import ./membership
import ./people
import ./test_helpers {
  Actor, agree, card_named, circle, close_family, confirm_by, fill_in, organizer, proposed,
  relative, remembered, seen_by, share, shown_to, ties_of,
}
import ./ties

with scenarios

test "details are shared only once there's a circle, and the tie is confirmed" {
  play(() => {
    (ann, bo) = (relative("Ann"), relative("Bo"))
    fill_in(ann, card_named("Ann"))
    share(ann, circle(close_family))
    fill_in(bo, card_named("Bo"))
    seen = if each(true, false) {
      proposed(ann, :child, bo.id)
    } else {
      proposed(ann, :adopted_child, bo.id)
    }

    expect shown_to(bo, ann.id).card == Card {}

    confirm_by(bo, seen)
    expect shown_to(bo, ann.id).card == card_named("Ann")
    expect shown_to(ann, bo.id).card == Card {} and shown_to(organizer(), ann.id).card == Card {}
  })
}

test "a block beats every circle, lasts through a restart, and is one-way" {
  play(() => {
    (ann, bo) = (relative("Ann"), relative("Bo"))
    agree(ann, :child, bo)
    ann.client.send(Server.sharing.set_blocked(bo.id, true))
    for owner in [copy ann, copy bo] {
      fill_in(owner, card_named("Ann"))
      for scope in [close_family, :everyone, :descendants(ann.id)] { share(owner, circle(scope)) }
    }

    kill()
    start([])
    expect shown_to(bo, ann.id).card == Card {} and shown_to(ann, bo.id).card != Card {}
    ann.client.send(Server.sharing.set_blocked(bo.id, false))
    expect shown_to(bo, ann.id).card != Card {}
  })
}

test "a block outlasts every other change to its owner's sharing" {
  play(() => {
    (ann, bo, cy) = (relative("Ann"), relative("Bo"), relative("Cy"))
    ann.client.send(Server.sharing.set_blocked(bo.id, true))
    fill_in(ann, card_named("Ann"))
    share(ann, circle(close_family))
    ann.client.send(Server.sharing.remove_circle(circle(close_family).group))
    share(ann, circle(:everyone, details: [:email, :phone]))
    ann.client.send(Server.sharing.set_detail(circle(:everyone).group, :address, true))
    for is_blocked in [true, false] {
      ann.client.send(Server.sharing.set_blocked(cy.id, is_blocked))
    }

    expect shown_to(bo, ann.id).card == Card {} and shown_to(cy, ann.id).card == card_named("Ann")
  })
}

test "after a separation a child keeps both sides of the family, and the former partner doesn't" {
  play(() => {
    (ann, pat, cy) = (relative("Ann"), relative("Pat"), relative("Cy"))
    (rose, max) = (relative("Rose"), relative("Max"))
    agree(ann, :partner, pat)
    for (parent, child) in [
      (copy rose, copy ann),
      (copy max, copy pat),
      (copy ann, copy cy),
      (copy pat, copy cy),
    ] {
      agree(parent, :child, child)
    }

    elders = [copy ann, copy pat, copy rose, copy max]
    for elder in elders {
      fill_in(elder, card_named("Elder"))
      share(elder, circle(:descendants(elder.id), with_partners: true))
    }

    expect shown_to(pat, rose.id).card != Card {} and shown_to(pat, ann.id).card != Card {}
    pat.client.send(
      Server.ties.separate(Seen.of(ties_of(pat).filter(tie => tie.kind is :partner)[0]))
    )
    expect shown_to(pat, rose.id).card == Card {} and shown_to(pat, ann.id).card == Card {}
    expect elders.all(elder => shown_to(cy, elder.id).card == card_named("Elder"))
  })
}

test "a disabled account's details are shown to nobody" {
  play(() => {
    (ann, office) = (relative("Ann"), organizer())
    fill_in(ann, card_named("Ann"))
    share(ann, circle(:everyone, details: [:phone]))
    expect shown_to(office, ann.id).card == Card { phone: "555 0100" }
    office.client.send(Server.membership.set_disabled(ann.id, true))
    expect shown_to(office, ann.id).card == Card {}
  })
}

test "a circle or a block that makes no sense is refused, with the reason" {
  play(() => {
    ann = relative("Ann")
    share(ann, circle(:everyone))
    expect share(ann, circle(:everyone)) fails e and e.message.contains("already have that circle")
    expect share(ann, circle(close_family, details: [])) fails e
      and e.message.contains("at least one")
    expect share(ann, circle(:descendants("nobody"))) fails e and e.kind is :not_found
    expect ann.client.send(Server.sharing.set_blocked(ann.id, true)) fails e and e.kind is :invalid
    expect ann.client.send(
      Server.sharing.set_detail(circle(close_family).group, :phone, true)
    ) fails e and e.message == "You've removed that circle."
  })
}

// ## Through the page

// Ann has a partner Pat and a child Bo, whose partner is Lee and whose child is Di.
fn small_family() -> List<Actor> {
  all = ["Ann", "Pat", "Bo", "Lee", "Di"].map(name => relative(name))
  agree(all[0], :partner, all[1])
  agree(all[0], :child, all[2])
  agree(all[2], :partner, all[3])
  agree(all[2], :adopted_child, all[4])
  all
}

test "a relative builds two circles and a block, and reads who sees what" with test_tabs {
  play(() => {
    ann = copy small_family()[0]
    _ = remembered(ann, "Rose")
    tab = ann.client.open_tab("/sharing")
    expect tab.texts(css(".stats dd")) == ["0", "0", "0"]
    tab.click("Add a circle")
    expect tab.texts(css(".preview p")) == ["Bo, Di, Pat"]
    tab.click("Close family")
    expect tab.texts(css(".preview p")) == ["Bo, Pat"]
    tab.click("Share with this circle")

    tab.click("Add a circle")
    tab.click("Someone and their descendants")
    tab.click("Share with this circle")
    expect tab.is_visible("Choose whose descendants to share with.")
    tab.type("Whose descendants?", "B")
    tab.click(css("[role=option]", text: "Bo"))
    tab.click("Include their partners")
    tab.click("Address")
    expect tab.texts(css(".preview p")) == ["Bo, Di, Lee"]
      and tab.is_visible("Today that's 3 people")
    tab.click("Share with this circle")
    tab.click("Phone for Bo and descendants, with partners")
    tab.click("Block Di")

    // The rows are for Bo, Di, Lee, the organizer and Pat.
    everything = "Email, Phone, Address"
    expect tab.texts(css(".sees")) == [everything, "Blocked", "Email", "Nothing", everything]
    expect tab.texts(css(".stats dd")) == ["3", "2", "2"]
    expect tab.texts(css(".circles small")) == ["2 people", "2 people"]

    tab.click("Remove Close family")
    tab.click("Unblock Di")
    expect tab.texts(css(".sees")) == ["Email", "Email", "Email", "Nothing", "Nothing"]
  })
}

test "the choice of Everyone says that it has those who are let in later, and it does"
    with test_tabs {
  play(() => {
    ann = relative("Ann")
    fill_in(ann, card_named("Ann"))
    tab = ann.client.open_tab("/sharing")
    tab.click("Add a circle")
    expect tab.texts(css(".kinds small"))[4].contains("whoever is let in later")
    tab.click("Everyone")
    tab.click("Share with this circle")
    expect shown_to(relative("Bo"), ann.id).card == card_named("Ann")
  })
}

test "a tick that can't be saved goes back" with test_tabs {
  play(() => {
    ann = relative("Ann")
    share(ann, circle(:everyone))
    tab = ann.client.open_tab("/sharing")
    tab.set_network(:offline)
    tab.click("Address for Everyone")
    expect not tab.is_checked("Address for Everyone")
    wait(1m)
    expect tab.is_checked("Address for Everyone") and tab.has_text(css("body"), "can't be reached")
  })
}

test "details are checked, and don't overwrite those from another device unasked" with test_tabs {
  play(() => {
    ann = relative("Ann").client
    (laptop, phone) = (ann.open_tab("/sharing"), ann.open_tab("/sharing", browser: "phone"))
    phone.type("Your phone", "555 0199")
    laptop.type("Your phone", "5".repeat(41))
    laptop.click("Save details")
    expect laptop.is_visible("Keep the number to 40 characters.")
    laptop.type("Your phone", "555 0100")
    laptop.click("Save details")
    phone.click("Save details")
    expect phone.has_text(css("body"), "while you were editing")
    expect ann.send(Server.sharing.mine()).card == Card { phone: "555 0100" }
  })
}

test "a relative changes their name and caption" with test_tabs {
  play(() => {
    tab = relative("Ann").client.open_tab("/account")
    tab.type("Name", "Anna")
    tab.type("Caption", "b. 1961")
    tab.click("Save name")
    expect organizer().client.open_tab("/sharing").is_visible("Anna (b. 1961)")
  })
}

test "a circle of a removed person's descendants is empty, and can be removed" with test_tabs {
  play(() => {
    ann = relative("Ann")
    rose_id = remembered(ann, "Rose", "1931–2019")
    share(ann, circle(:descendants(rose_id), with_partners: true))
    tab = ann.client.open_tab("/sharing")
    expect tab.texts(css(".circles b")) == ["Rose (1931–2019) and descendants, with partners"]

    ann.client.send(Server.people.remove(seen_by(ann, rose_id)))
    tab.reload()
    title = "A removed person and descendants, with partners"
    expect tab.texts(css(".circles b, .circles small")) == [title, "0 people"]
    tab.click("Remove {title}")
    expect ann.client.send(Server.sharing.mine()).circles.is_empty()
  })
}
