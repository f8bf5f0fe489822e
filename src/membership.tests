import test_tabs { css, open_tab }
import server/scenarios { anonymous, becomes_true, checkpoint, wait }
import ./account
import ./card { Card }
import ./directory
import ./main { play, play_with_no_organizer }
import ./reset
import ./sharing
import ./test_helpers {
  as_actor, card_named, circle, fill_in, invited, join_by_form, joined, mailed_code, organizer,
  relative, requests_of, share, shown_to, signed_in,
}
import ./ties

test "a newcomer sees the family once an organizer lets them in" with scenarios, test_tabs {
  play(() => {
    tab = open_tab("/")
    join_by_form(tab, "Ann")
    expect tab.is_visible("You've joined. Now an organizer has to let you in.")
    expect organizer().client.send(Server.directory.list()).is_empty()

    office = organizer().client.open_tab("/organize", browser: "office")
    expect office.texts(css("nav .count")) == ["1"]
    office.click("Let in ann@example.com")
    expect office.count(css("nav .count")) == 0
    expect becomes_true(15s, () => tab.is_visible("Organizer"))
  })
}

test "someone who is turned away still has to wait if they're enabled" with scenarios, test_tabs {
  play(() => {
    (mal, office) = (as_actor(joined("Mal")), organizer().client)
    tab = office.open_tab("/organize")
    tab.click("Turn away mal@example.com")
    expect mal.client.send(Server.account.me()) fails e and e.kind is :signed_out
    expect office.send(Server.membership.let_in(mal.id)) fails e and e.message.contains("disabled")

    tab.click("Enable mal@example.com")
    expect signed_in("Mal").send(Server.directory.list()) fails e and e.kind is :forbidden
    expect office.send(Server.membership.set_role(mal.id, :organizer)) fails e
      and e.message == "Let them in first."
  })
}

test "an organizer invites someone, promotes, demotes and disables them" with scenarios, test_tabs {
  play(() => {
    (office, since) = (signed_in("organizer").open_tab("/organize"), checkpoint())
    office.type("Their name", "Ann")
    office.type("Their email", "ann@example.com")
    office.click("Invite")
    anonymous().send(Server.reset.set_password(mailed_code("ann", since), "a-password"))
    ann = signed_in("ann")
    expect ann.send(Server.directory.list()).size == 1

    expect becomes_true(15s, () => office.is_visible("Promote ann@example.com"))
    office.click("Promote ann@example.com")
    office.click("Make organizer")
    expect ann.send(Server.membership.list()).size == 2
    office.click("Demote ann@example.com")
    expect ann.send(Server.membership.list()) fails e and e.kind is :forbidden
    office.click("Disable ann@example.com")
    expect ann.send(Server.directory.list()) fails e and e.kind is :signed_out
  })
}

test "inviting someone else at the same address doesn't give them the first one's place"
    with scenarios {
  play(() => {
    since = checkpoint()
    (cy, gran_id, office) = (relative("Cy"), invited("gran"), organizer().client)
    code = mailed_code("gran", since)
    cy.client.send(Server.ties.propose(cy.id, :parent, gran_id))
    expect office.send(Server.membership.invite("Stan", "Gran@example.com")) fails e
      and e.message.contains("already been invited, as gran")
    expect requests_of(cy).map(it => it.asked.name) == ["gran"]

    // The refusal leaves her link working.
    anonymous().send(Server.reset.set_password(code, "a-password"))
  })
}

test "an invitation that has expired can be sent again, and a block of that person stays"
    with scenarios, test_tabs {
  play(() => {
    (ann, pat_id) = (relative("Ann"), invited("pat"))
    fill_in(ann, card_named("Ann"))
    share(ann, circle(:everyone))
    ann.client.send(Server.sharing.set_blocked(pat_id, true))
    wait(200h)

    (office, since) = (signed_in("organizer").open_tab("/organize"), checkpoint())
    office.click("Resend to pat@example.com")
    anonymous().send(Server.reset.set_password(mailed_code("pat", since), "a-password"))
    expect shown_to(as_actor(signed_in("pat")), ann.id).card == Card {}
  })
}

test "an organizer is warned that blocks stay with the address" with scenarios, test_tabs {
  play(() => {
    (_, office) = (invited("pat"), signed_in("organizer").open_tab("/organize"))
    office.click("Withdraw pat@example.com")
    expect office.has_text(css("dialog"), "returns at a different address is a new person")
    office.click("Cancel")
    office.click("Withdraw pat@example.com")
    office.click("Withdraw it")
    expect not office.is_visible("pat@example.com")
  })
}

test "an organizer can disable another, even the first, but not themselves" with scenarios {
  play(() => {
    (ann, first) = (relative("Ann"), organizer())
    first.client.send(Server.membership.set_role(ann.id, :organizer))
    ann.client.send(Server.membership.set_disabled(first.id, true))
    expect first.client.send(Server.membership.list()) fails e and e.kind is :signed_out
    expect ann.client.send(Server.membership.set_disabled(ann.id, true)) fails e
      and e.kind is :forbidden
  })
}

test "a newcomer is told if there's no organizer to let them in" with scenarios, test_tabs {
  play_with_no_organizer(() => {
    expect joined("Ann").open_tab("/").has_text(css("main"), "This site has no organizer yet.")
  })
}
