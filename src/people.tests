import server/scenarios
import ./main { play }
import ./membership { Actor, organizer, relative }
import ./ties { ShownRequest, ties_of }

with scenarios

pub fn remembered(keeper: Actor, name: Str, caption: Str = "") -> Text {
  keeper.client.send(Server.people.remember(Profile { name, caption }))
}

fn only_request(actor: Actor) -> ShownRequest {
  [request] = actor.client.send(Server.ties.mine()).requests else panic("there's one request")
  request
}

fn confirm_as(actor: Actor, request: ShownRequest) {
  actor.client.send(Server.ties.confirm(Seen.of(request.tie)))
}

test "a keeper's own tie to someone in memory needs an organizer, however it's proposed" {
  play(() => {
    ann = relative("Ann")
    rose_id = remembered(ann, "Rose")
    if each(true, false) {
      ann.client.send(Server.ties.propose(ann.id, :parent, rose_id))
    } else {
      ann.client.send(Server.ties.propose(rose_id, :child, ann.id))
    }

    request = only_request(ann)
    expect request.waiting_for == "an organizer to answer for Rose" and not request.may_confirm
    expect confirm_as(ann, request) fails e and e.kind is :forbidden
    confirm_as(organizer(), request)
    expect ties_of(ann).map(tie => (tie.first.name, tie.second.name)) == [("Rose", "Ann")]
  })
}

test "an organizer's own tie to someone in memory needs that person's keeper" {
  play(() => {
    (ann, office) = (relative("Ann"), organizer())
    office.client.send(Server.ties.propose(office.id, :parent, remembered(ann, "Rose")))
    request = only_request(office)
    expect request.waiting_for == "Ann or another organizer to answer for Rose"
    expect confirm_as(office, request) fails e and e.kind is :forbidden
    confirm_as(ann, request)
  })
}

test "what an organizer proposed for someone in memory goes when they're demoted" {
  play(() => {
    (ann, bo, office) = (relative("Ann"), relative("Bo"), organizer())
    office.client.send(Server.membership.set_role(bo.id, :organizer))
    bo.client.send(Server.ties.propose(remembered(office, "Rose"), :child, ann.id))
    request = only_request(ann)
    office.client.send(Server.membership.set_role(bo.id, :member))
    expect confirm_as(ann, request) fails e and e.kind is :not_found
  })
}

test "demoting someone who is no longer an organizer leaves their requests alone" {
  play(() => {
    (ann, bo) = (relative("Ann"), relative("Bo"))
    bo.client.send(Server.ties.propose(remembered(bo, "Rose"), :child, ann.id))
    organizer().client.send(Server.membership.set_role(bo.id, :member))
    confirm_as(ann, only_request(ann))
    expect ties_of(ann).size == 1
  })
}

test "only those who speak for someone can rename them" {
  play(() => {
    (ann, bo, office) = (relative("Ann"), relative("Bo"), organizer())
    rose_id = remembered(ann, "Rose")
    rosa = Edit.of(Profile { name: "Rose" }, Profile { name: "Rosa" })
    anna = Edit.of(Profile { name: "Ann" }, Profile { name: "Anna" })
    expect bo.client.send(Server.people.update(rose_id, rosa)) fails e and e.kind is :forbidden
    expect office.client.send(Server.people.update(ann.id, anna)) fails e and e.kind is :forbidden
    _ = ann.client.send(Server.people.update(rose_id, rosa))
    _ = ann.client.send(Server.people.update(ann.id, anna))
    expect bo.client.send(Server.people.everyone()).map(it => it.name)
      == ["Anna", "Bo", "Organizer", "Rosa"]
  })
}

test "someone in memory can be removed with their requests, but not once they have a tie" {
  play(() => {
    (ann, bo) = (relative("Ann"), relative("Bo"))
    bo.client.send(Server.ties.propose(bo.id, :parent, remembered(ann, "Rose")))
    request = only_request(ann)
    removing = Server.people.remove(Seen.of(request.asked))
    expect bo.client.send(removing) fails e and e.kind is :forbidden
    expect bo.client.send(Server.people.remove(Seen.of(request.proposer))) fails e
      and e.kind is :invalid
    if each(true, false) {
      confirm_as(ann, request)
      expect ann.client.send(removing) fails e and e.message.contains("still has ties")
    } else {
      ann.client.send(removing)
      expect bo.client.send(Server.ties.mine()).requests.is_empty()
    }
  })
}
