import test_tabs { BrowserTab, css }
import server/scenarios
import ../share/naming { Helper }
import ./diagram
import ./directory
import ./main { play }
import ./membership
import ./sharing
import ./test_helpers {
  Actor, circle, confirm_by, looked_after, organizer, relative, remembered, requests_of, seen_by,
  share, ties_of,
}
import ./ties { ShownRequest }

with scenarios

fn only_request(actor: Actor) -> ShownRequest {
  [request] = requests_of(actor) else panic("there's one request")
  request
}

test "a keeper's own tie to someone in memory needs an organizer, however it's proposed" {
  play(() => {
    ann = relative("Ann")
    rose_id = remembered(ann, "Rose")
    if each(true, false) {
      ann.client.send(Server.ties.propose(ann.id, :parent, rose_id))
    } else {
      ann.client.send(Server.ties.propose(rose_id, :child, ann.id))
    }

    request = only_request(ann)
    expect request.waiting_for == "an organizer to answer for Rose" and not request.may_confirm
    expect confirm_by(ann, Seen.of(request.tie)) fails e and e.kind is :forbidden
    confirm_by(organizer(), Seen.of(request.tie))
    expect ties_of(ann).map(tie => (tie.first.name, tie.second.name)) == [("Rose", "Ann")]
  })
}

test "an organizer's own tie to someone in memory needs that person's keeper" {
  play(() => {
    (ann, office) = (relative("Ann"), organizer())
    office.client.send(Server.ties.propose(office.id, :parent, remembered(ann, "Rose")))
    request = only_request(office)
    expect request.waiting_for == "Ann or another organizer to answer for Rose"
    expect confirm_by(office, Seen.of(request.tie)) fails e and e.kind is :forbidden
    confirm_by(ann, Seen.of(request.tie))
  })
}

test "what an organizer proposed for someone in memory goes when they're demoted" {
  play(() => {
    (ann, bo, office) = (relative("Ann"), relative("Bo"), organizer())
    office.client.send(Server.membership.set_role(bo.id, :organizer))
    bo.client.send(Server.ties.propose(remembered(office, "Rose"), :child, ann.id))
    request = only_request(ann)
    office.client.send(Server.membership.set_role(bo.id, :member))
    expect confirm_by(ann, Seen.of(request.tie)) fails e and e.kind is :not_found
  })
}

test "demoting someone who is no longer an organizer leaves their requests alone" {
  play(() => {
    (ann, bo) = (relative("Ann"), relative("Bo"))
    bo.client.send(Server.ties.propose(remembered(bo, "Rose"), :child, ann.id))
    organizer().client.send(Server.membership.set_role(bo.id, :member))
    confirm_by(ann, Seen.of(only_request(ann).tie))
    expect ties_of(ann).size == 1
  })
}

test "only those who speak for someone can rename them" {
  play(() => {
    (ann, bo, office) = (relative("Ann"), relative("Bo"), organizer())
    rose_id = remembered(ann, "Rose")
    rosa = Edit.of(Profile { name: "Rose" }, Profile { name: "Rosa" })
    anna = Edit.of(Profile { name: "Ann" }, Profile { name: "Anna" })
    expect bo.client.send(Server.people.update(rose_id, rosa)) fails e and e.kind is :forbidden
    expect office.client.send(Server.people.update(ann.id, anna)) fails e and e.kind is :forbidden
    _ = ann.client.send(Server.people.update(rose_id, rosa))
    _ = ann.client.send(Server.people.update(ann.id, anna))
    expect bo.client.send(Server.people.everyone()).map(it => it.name)
      == ["Anna", "Bo", "Organizer", "Rosa"]
  })
}

test "someone in memory can be removed with their requests, but not once they have a tie" {
  play(() => {
    (ann, bo) = (relative("Ann"), relative("Bo"))
    bo.client.send(Server.ties.propose(bo.id, :parent, remembered(ann, "Rose")))
    request = only_request(ann)
    removing = Server.people.remove(Seen.of(request.asked))
    expect bo.client.send(removing) fails e and e.kind is :forbidden
    expect bo.client.send(Server.people.remove(Seen.of(request.proposer))) fails e
      and e.kind is :invalid
    if each(true, false) {
      confirm_by(ann, Seen.of(request.tie))
      expect ann.client.send(removing) fails e and e.message.contains("still has ties")
    } else {
      ann.client.send(removing)
      expect requests_of(bo).is_empty()
    }
  })
}

// ## Offline relatives

test "an offline relative is a living person in every directory, and has no account" {
  play(() => {
    (ann, olga) = (relative("Ann"), organizer())
    nell_id = looked_after(ann, "Nell", "b. 1938")
    helper = Helper { id: ann.id, label: "Ann" }
    nell = Named { id: nell_id, name: "Nell", caption: "b. 1938", is_remembered: false, helper }
    for reader in [copy ann, copy olga] {
      expect reader.client.send(Server.directory.list()).count(it => it.person == nell) == 1
    }

    office = olga.client
    expect office.send(Server.membership.list()).size == 2
    expect office.send(Server.membership.let_in(nell_id)) fails e and e.kind is :not_found
    expect office.send(Server.membership.withdraw(nell_id)) fails e and e.kind is :not_found
    expect office.send(Server.membership.set_disabled(nell_id, true)) fails e
      and e.kind is :not_found
  })
}

test "only the helper renames an offline relative, though an organizer can remove them too" {
  play(() => {
    (ann, ben, olga) = (relative("Ann"), relative("Ben"), organizer())
    nell_id = looked_after(ann, "Nell")
    renaming =
      Server.people.update(nell_id, Edit.of(Profile { name: "Nell" }, Profile { name: "Gran" }))
    for other in [copy ben, copy olga] {
      expect other.client.send(renaming) fails e and e.kind is :forbidden
    }

    _ = ann.client.send(renaming)
    gran = seen_by(ben, nell_id)
    expect gran.value.name == "Gran"
    expect ben.client.send(Server.people.remove(gran)) fails e and e.kind is :forbidden
    [copy ann, copy olga][each(0, 1)].client.send(Server.people.remove(gran))
    expect seen_by(ann, nell_id) fails e and e.kind is :not_found
  })
}

test "an offline relative reads nothing, and can be blocked in advance" {
  play(() => {
    (ann, ben) = (relative("Ann"), relative("Ben"))
    mia_id = looked_after(ann, "Mia")
    share(ben, circle(:everyone))
    mine = ben.client.send(Server.sharing.mine())
    expect mine.recipients.map(it => it.person.name) == ["Ann", "Organizer"]
    expect mine.circles[0].size == 2
    expect ben.client.send(Server.sharing.preview(circle(:everyone).group)).size == 2
    expect ben.client.send(Server.diagram.around(mia_id, :whole)).members[0].sees == []
    for is_blocked in [true, false] {
      ben.client.send(Server.sharing.set_blocked(mia_id, is_blocked))
      page = ben.client.send(Server.directory.one(mia_id))
      expect page.is_blocked == is_blocked and page.they_see == []
    }
  })
}

// ## Through the page

fn buttons_for(tab: BrowserTab, name: Str) -> List<Str> {
  ["Sharing for", "Edit", "Remove"].filter(words => tab.is_visible("{words} {name}"))
}

test "each reader has just the buttons that they may use for someone with no account"
    with test_tabs {
  play(() => {
    ann = relative("Ann")
    _ = (remembered(ann, "Rose"), looked_after(ann, "Mia"))
    tabs = [ann, organizer(), relative("Ben")].map(reader => reader.client.open_tab("/ties"))
    expect tabs.map(tab => buttons_for(tab, "Mia"))
      == [["Sharing for", "Edit", "Remove"], ["Remove"], []]
    expect tabs.map(tab => buttons_for(tab, "Rose")) == [["Edit", "Remove"], ["Edit", "Remove"], []]
  })
}

test "the hint for a caption suits someone in memory, or an offline relative" with test_tabs {
  play(() => {
    ann = relative("Ann")
    _ = (remembered(ann, "Rose"), looked_after(ann, "Mia"))
    tab = ann.client.open_tab("/ties")
    for (button, hint) in [
      ("Add someone in memory", "Such as 1931–2019"),
      ("Edit Rose", "Such as 1931–2019"),
      ("Add an offline relative", "Such as the year they were born"),
      ("Edit Mia", "Such as the year they were born"),
    ] {
      tab.click(button)
      expect tab.texts(css("dialog h2")) == [button]
      expect tab.attribute("Caption", "placeholder") == hint
      tab.click("Cancel")
    }
  })
}
