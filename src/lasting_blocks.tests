// A block is of whoever has a sign-in address, so it outlasts an invitation that's withdrawn.
import test_tabs { css }
import server/scenarios { anonymous, checkpoint, kill, start }
import ./account { joined, mailed_code, signed_in }
import ./card { Card }
import ./main { play }
import ./membership { Actor, as_actor, organizer, relative }
import ./reset
import ./sharing { card_named, card_seen, circle, fill_in, share }

with scenarios

// Returns the new account's id.
fn invite(name: Str, email: Str) -> Text {
  office = signed_in("organizer")
  office.send(Server.membership.invite(name, email))
  copy (office.send(Server.membership.list()).first_where(it => it.name == name) else never).id
}

fn withdraw(id: Str) { signed_in("organizer").send(Server.membership.withdraw(id)) }

fn sharing_with_everyone(name: Str) -> Actor {
  owner = relative(name)
  fill_in(owner, name)
  share(owner, circle(:everyone))
  owner
}

// Returns Ann, Ben and the id of Pat, who has been invited, and whom Ann has blocked.
fn family_with_a_block() -> (Actor, Actor, Text) {
  (ann, ben) = (sharing_with_everyone("Ann"), sharing_with_everyone("Ben"))
  pat_id = invite("Pat", "Pat@example.com")
  ann.client.send(Server.sharing.set_blocked(pat_id, true))
  (ann, ben, pat_id)
}

test "someone who is invited again under another name is still blocked, until that's lifted"
    with test_tabs {
  play(() => {
    (ann, ben, pat_id) = family_with_a_block()
    withdraw(pat_id)
    kill()
    start([])
    withdraw(invite("Patrick", "pat@example.com"))
    since = checkpoint()
    _ = invite("Patrick", "pat@example.com")
    anonymous().send(Server.reset.set_password(mailed_code("pat", since), "a-password"))
    patrick = as_actor(signed_in("pat"))
    expect card_seen(patrick, ben) == card_named("Ben") and card_seen(patrick, ann) == Card {}

    // The rows are for Ben, the organizer and Patrick.
    tab = ann.client.open_tab("/sharing")
    expect tab.texts(css(".sees")) == ["Email, Phone, Address", "Email, Phone, Address", "Blocked"]
    tab.click("Unblock Patrick")
    expect card_seen(patrick, ann) == card_named("Ann")
  })
}

test "so is someone who joins by themselves, unless it was lifted or their address is another" {
  (is_lifted, name) = each((false, "pat"), (true, "pat"), (false, "pat2"))
  play(() => {
    (ann, ben, pat_id) = family_with_a_block()
    if is_lifted { ann.client.send(Server.sharing.set_blocked(pat_id, false)) }
    withdraw(pat_id)
    without_him = ann.client.send(Server.sharing.mine())
    pat = as_actor(joined(name))
    expect ann.client.send(Server.sharing.mine()) == without_him
    expect ann.client.send(Server.sharing.set_blocked(pat.id, false)) fails e
      and e.kind is :not_found

    organizer().client.send(Server.membership.let_in(pat.id))
    expect card_seen(pat, ben) == card_named("Ben")
    expect card_seen(pat, ann)
      == if name == "pat" and not is_lifted { Card {} } else { card_named("Ann") }
  })
}
