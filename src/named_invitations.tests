// An invitation would make a second person of an offline relative, whom nobody has blocked.
import test_tabs { css }
import server/scenarios { anonymous, checkpoint }
import ./account
import ./card { Card }
import ./directory
import ./main { play }
import ./membership
import ./reset
import ./sharing
import ./test_helpers {
  as_actor, card_named, give, joined, looked_after, mail_counts, mailed_code, name_for, organizer,
  relative, sharing_with_everyone, shown_to, signed_in,
}

with scenarios

test "an address that's named for an offline relative can't be invited, so a block of them holds" {
  play(() => {
    (olga, ann, ben) = (organizer(), sharing_with_everyone("Ann"), sharing_with_everyone("Ben"))
    tom_id = looked_after(ann, "Tom")
    name_for(ann, tom_id, "tom@example.com")
    ben.client.send(Server.sharing.set_blocked(tom_id, true))

    (accounts, since) = (olga.client.send(Server.membership.list()), checkpoint())
    inviting = Server.membership.invite("Tommy", "TOM@example.com")
    expect olga.client.send(inviting) fails e
      and e.message.contains("named for Tom, whom Ann looks after.")
    expect mail_counts(since, ["tom", "TOM"]) == [0, 0]
    expect olga.client.send(Server.membership.list()) == accounts

    bens = [inviting, Server.membership.invite("Tommy", "other@example.com")].map(
      call => ben.client.post_call(call)
    )
    expect bens[0].status() == 403 and bens[0].body == bens[1].body

    newcomer = as_actor(joined("Tom"))
    give(olga, newcomer, tom_id)
    tom = as_actor(newcomer.client)
    expect ben.client.send(Server.directory.list()).map(it => it.person.name)
      == ["Ann", "Organizer", "Tom"]
    expect shown_to(tom, ben.id).card == Card {} and shown_to(tom, ann.id).card == card_named("Ann")
  })
}

test "the refusal names each relative and their helper, and says what to do" with test_tabs {
  play(() => {
    (ann, ben) = (relative("Ann"), relative("Ben"))
    name_for(ann, looked_after(ann, "Tom"), "hales@example.com")
    name_for(ben, looked_after(ben, "Sue"), "Hales@example.com")
    name_for(ben, looked_after(ben, "Max"), "max@example.com")
    tab = organizer().client.open_tab("/organize")
    tab.type("Their name", "Tommy")
    tab.type("Their email", "hales@example.com")
    tab.click("Invite")
    expect tab.texts(css(".form-error")) == [
      "That address is named for Tom, whom Ann looks after, and for Sue, whom Ben looks after. An invitation would make a separate person. They should join at that address, and wait to be let in.",
    ]
  })
}

test "an address that's been cleared can be invited, and resent to once it's named again"
    with test_tabs {
  play(() => {
    (olga, ann) = (organizer(), relative("Ann"))
    tom_id = looked_after(ann, "Tom")
    for address in ["tom@example.com", ""] { name_for(ann, tom_id, address) }
    at_first = checkpoint()
    olga.client.send(Server.membership.invite("Tommy", "tom@example.com"))
    first_code = mailed_code("tom", at_first)

    name_for(ann, tom_id, "tom@example.com")
    since = checkpoint()
    olga.client.open_tab("/organize").click("Resend to tom@example.com")
    code = mailed_code("tom", since)
    expect code != first_code
    anonymous().send(Server.reset.set_password(code, "a-password"))
    expect signed_in("tom").send(Server.account.me()).profile.name == "Tommy"
  })
}

test "an address that has an account is refused in the same words, named or not" {
  play(() => {
    (olga, ann, _) = (organizer(), relative("Ann"), relative("Ben"))
    inviting = Server.membership.invite("Benny", "ben@example.com")
    expect olga.client.send(inviting) fails e
      and e.message == "That name or email address already has an account."

    unnamed = olga.client.post_call(inviting)
    name_for(ann, looked_after(ann, "Mia"), "ben@example.com")
    named = olga.client.post_call(inviting)
    expect named.status() == unnamed.status() and named.body == unnamed.body
  })
}
