// A block is of whoever has a sign-in address, so it outlasts an invitation that's withdrawn.
import test_tabs { css }
import server/scenarios { anonymous, checkpoint, kill, start, wait }
import ./card { Card }
import ./main { play }
import ./membership
import ./reset
import ./sharing
import ./test_helpers {
  Actor, as_actor, card_named, circle, invited, joined, mailed_code, organizer, relative,
  sharing_with_everyone, shown_to, signed_in, withdraw,
}

with scenarios

// Returns Ann, Ben and the id of Pat, who has been invited, and whom Ann has blocked.
fn family_with_a_block() -> (Actor, Actor, Text) {
  (ann, ben) = (sharing_with_everyone("Ann"), sharing_with_everyone("Ben"))
  pat_id = invited("Pat", at: "Pat@example.com")
  ann.client.send(Server.sharing.set_blocked(pat_id, true))
  (ann, ben, pat_id)
}

test "someone who is invited again under another name is still blocked, until that's lifted"
    with test_tabs {
  play(() => {
    (ann, ben, pat_id) = family_with_a_block()
    withdraw(pat_id)
    kill()
    start([])
    withdraw(invited("Patrick", at: "pat@example.com"))
    since = checkpoint()
    _ = invited("Patrick", at: "pat@example.com")
    anonymous().send(Server.reset.set_password(mailed_code("pat", since), "a-password"))
    patrick = as_actor(signed_in("pat"))
    expect shown_to(patrick, ben.id).card == card_named("Ben")
      and shown_to(patrick, ann.id).card == Card {}

    // The rows are for Ben, the organizer and Patrick.
    tab = ann.client.open_tab("/sharing")
    expect tab.texts(css(".sees")) == ["Email, Phone, Address", "Email, Phone, Address", "Blocked"]
    tab.click("Unblock Patrick")
    expect shown_to(patrick, ann.id).card == card_named("Ann")
  })
}

test "so is someone who joins by themselves, unless it was lifted or their address is another" {
  (is_lifted, name) = each((false, "pat"), (true, "pat"), (false, "pat2"))
  play(() => {
    (ann, ben, pat_id) = family_with_a_block()
    if is_lifted { ann.client.send(Server.sharing.set_blocked(pat_id, false)) }
    withdraw(pat_id)
    without_him = ann.client.send(Server.sharing.mine())
    pat = as_actor(joined(name))
    expect ann.client.send(Server.sharing.mine()) == without_him
    expect ann.client.send(Server.sharing.set_blocked(pat.id, false)) fails e
      and e.kind is :not_found

    organizer().client.send(Server.membership.let_in(pat.id))
    expect shown_to(pat, ben.id).card == card_named("Ben")
    expect shown_to(pat, ann.id).card
      == if name == "pat" and not is_lifted { Card {} } else { card_named("Ann") }
  })
}

// ## Any history of two addresses

type Owner = Int where 0 <= it < 2
type Mailbox = Int where 0 <= it < 2
type WayIn = by_invitation | by_joining | as_first_organizer

type Step =
  | invite_again(Mailbox, in_capitals: Bool)
  | withdraw(Mailbox)
  | block(Owner, Mailbox, Bool)
  | save_sharing(Owner)
  | restart

const mailboxes: List<Text> = ["pat", "zoe"]

// `holders` has the account that's at each address, and `blocks` what the owners last chose for it.
type History {
  owners: List<Actor>,
  holders: Map<Int, Text> = Map(),
  blocks: Set<(Int, Int)> = Set(),
  invitations: Int = 0,
}

fn History.vacate(edit self, mailbox: Int) {
  if @holders.swap_remove(mailbox) is some(id) { withdraw(id) }
}

fn History.take(edit self, step: Step) {
  match step {
    :invite_again(mailbox, in_capitals) => {
      @vacate(mailbox)
      email: Text = "{mailboxes[mailbox]}@example.com"
      @invitations += 1
      @holders[mailbox] =
        invited("Guest {@invitations}", at: if in_capitals { email.upper_ascii() } else { email })
    }
    :withdraw(mailbox) => @vacate(mailbox)
    :block(owner, mailbox, is_blocked) => if @holders.get(mailbox) is some(id) {
      @owners[owner].client.send(Server.sharing.set_blocked(id, is_blocked))
      if is_blocked {
        @blocks.add((owner, mailbox))
      } else {
        _ = @blocks.swap_remove((owner, mailbox))
      }
    }
    :save_sharing(owner) =>
      @owners[owner].client.send(Server.sharing.set_detail(circle(:everyone).group, :phone, true))
    :restart => {
      kill()
      start([])
    }
  }

  for number, owner in @owners {
    shown = owner.client.send(Server.sharing.mine()).recipients.filter(it => it.is_blocked)
    blocked = @holders.keys().filter(mailbox => @blocks.has((number, mailbox)))
    expect shown.map(it => it.id).sorted() == blocked.filter_map(it => @holders.get(it)).sorted()
  }
}

fn come_in(name: Str, way: WayIn) -> Actor {
  match way {
    :by_joining => return relative(name)
    :by_invitation => {
      since = checkpoint()
      _ = invited(name)
      anonymous().send(Server.reset.set_password(mailed_code(name, since), "a-password"))
    }
    :as_first_organizer => {
      kill()
      start(["ADMIN_EMAIL={name}@example.com"])
    }
  }

  as_actor(signed_in(name))
}

test "whoever has an address is blocked by just those whose last word on it was a block" (
  first_blocks: [(Owner, Mailbox); 2],
  steps: [Step; 16],
  ways_in: [WayIn; 2],
) {
  set_time_limit(5m)
  play(() => {
    var history = History { owners: [sharing_with_everyone("Ann"), sharing_with_everyone("Ben")] }
    for mailbox in 0..2 { history.take(:invite_again(mailbox, false)) }
    for (owner, mailbox) in first_blocks { history.take(:block(owner, mailbox, true)) }
    for step in steps { history.take(step) }
    for mailbox, way in ways_in {
      history.vacate(mailbox)

      // Lets the mail for the earlier invitations go, and the limit on it pass.
      wait(1h, jumps: 10)
      newcomer = come_in(mailboxes[mailbox], way)
      for number, owner in history.owners {
        expect (shown_to(newcomer, owner.id).card == Card {})
          == history.blocks.has((number, mailbox))
      }
    }
  })
}
