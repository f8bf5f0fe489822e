// No tie is proposed as someone's own unless they chose that.
import test_tabs { css }
import server/scenarios { checkpoint, wait }
import ./answering { requests_of }
import ./main { play }
import ./membership { organizer, relative }
import ./notices { mail_counts }
import ./people { remembered, seen_by }

with scenarios, test_tabs

const has_gone = "The person you chose is no longer in the family."

test "a tie for someone who has been removed isn't proposed until its owner is chosen again" {
  delay = each(1m, 0s)
  play(() => {
    (olga, ann, pat) = (organizer(), relative("Ann"), relative("Pat"))
    rose_id = remembered(ann, "Rose")
    (tab, since) = (ann.client.open_tab("/ties"), checkpoint())
    tab.type("Whose tie is it?", "Rose")
    tab.type("This person", "Pat")
    tab.type("is Rose's", "child")
    olga.client.send(Server.people.remove(seen_by(olga, rose_id)))
    wait(delay)
    tab.click("Propose")
    expect requests_of(pat).is_empty()
    expect tab.has_text(css("main"), has_gone)
    tab.click("Propose")
    expect mail_counts(since, ["pat"]) == [0] and requests_of(pat).is_empty()
    expect tab.screen().split_text(has_gone).list().size == 2  // It's said just once.

    tab.type("Whose tie is it?", "Mine")
    expect not tab.has_text(css("main"), has_gone)
    tab.type("is your", "child")
    tab.click("Propose")
    expect requests_of(pat).map(it => (it.tie.first.id, it.tie.second.id)) == [(ann.id, pat.id)]
  })
}
