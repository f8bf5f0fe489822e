// Plays generated steps against the server and against the model. After each, it compares the
// answer, and every account's directory, ties, requests and mail.
import calls { Edit, Seen }
import server/scenarios { Checkpoint, checkpoint, kill, move_clock, start, wait }
import ./account { signed_in }
import ./audience { Circle, Group, Reach, Scope }
import ./card { Card, Detail }
import ./main { play }
import ./membership { Actor, organizer, relative }
import ./model {
  Account, Answer, Bond, Call, Choice, Field, Link, Model, Ring, Who, accounts, keeper_of, people,
}
import ./people as people_routes { remembered }
import ./person { Named }
import ./tie { Kind, Tie }
import ./ties { Relation, ShownTie }
import ./corrections
import ./directory
import ./sharing

// `cast` has everyone as the page would show them, by their number.
type World { model: Model, actors: List<Actor>, cast: List<Named> }

fn World.new() -> World {
  actors = List.filled_by(accounts, who => if who == 0 { organizer() } else { relative("p{who}") })
  cast = List.filled_by(people, who => {
    name = if who == 0 { Text("Organizer") } else { "p{who}" }
    keeper = keeper_of(who)
    id = if keeper is some(by) { remembered(actors[by], name) } else { copy actors[who].id }
    Named { id, name, caption: "", is_remembered: keeper is not none }
  })

  World { model: Model(), actors, cast }
}

// ## From the model's terms to the server's

table kind_of(bond: Bond) -> Kind {
  :birth       => :birth_parent
  :adoption    => :adoptive_parent
  :partnership => :partner
  :separation  => :former_partner
}

// What the other person is to the one for whom it's proposed.
table relation_of(bond: Bond, is_from_first: Bool) -> Relation {
  :birth    | true  => :child
  :birth    | false => :parent
  :adoption | true  => :adopted_child
  :adoption | false => :adoptive_parent
  _         | _     => :partner
}

fn World.shown(self, link: Link) -> ShownTie {
  (first, second, kind) = (@cast[link.first], @cast[link.second], kind_of(link.bond))
  ShownTie { key: Tie { first: first.id, second: second.id, kind }.key(), first, second, kind }
}

fn World.group(self, ring: Ring) -> Group {
  scope: Scope = match ring.choice {
    :near(depth) => :kin(Reach.all[depth - 1])
    :line_of(elder) => :descendants(@cast[elder].id)
    :all => :everyone
  }

  Group { scope, with_partners: ring.with_partners }
}

fn card_with(fields: [Text]) -> Card {
  Card { email: fields[0], phone: fields[1], address: fields[2] }
}

fn World.send(self, by: Int, call: Call) {
  client = @actors[by].client
  match call {
    :propose(link, from) => {
      other = if from == link.first { link.second } else { link.first }
      relation = relation_of(link.bond, from == link.first)
      client.send(Server.ties.propose(@cast[from].id, relation, @cast[other].id))
    }
    :confirm(link) => client.send(Server.ties.confirm(Seen.of(@shown(link))))
    :dismiss(link) => client.send(Server.ties.dismiss(Seen.of(@shown(link))))
    :separate(link) => client.send(Server.ties.separate(Seen.of(@shown(link))))
    :remove(link) => client.send(Server.corrections.remove_tie(Seen.of(@shown(link)), "A mistake"))
    :write(fields) => {
      change = Edit.of(card_with(@model.members[by].fields), card_with(fields))
      _ = client.send(Server.sharing.update_card(change))
    }
    :add_ring(ring, fields) => {
      details = fields.map(field => Detail.all[field])
      client.send(Server.sharing.add_circle(Circle { group: @group(ring), details }))
    }
    :grant(ring, field, is_given) =>
      client.send(Server.sharing.set_detail(@group(ring), Detail.all[field], is_given))
    :remove_ring(ring) => client.send(Server.sharing.remove_circle(@group(ring)))
    :block(who, is_blocked) => client.send(Server.sharing.set_blocked(@cast[who].id, is_blocked))
    :disable(who, is_disabled) =>
      client.send(Server.membership.set_disabled(@cast[who].id, is_disabled))
    :promote(who, is_organizer) => client.send(
      Server.membership.set_role(@cast[who].id, if is_organizer { :organizer } else { :member })
    )
  }
}

// ## Comparing them

fn World.compare(self, reader: Int) {
  client = @actors[reader].client
  if @model.members[reader].is_disabled {
    expect client.send(Server.directory.list()) fails e and e.kind is :signed_out
    return
  }

  others = List.filled_by(accounts, who => who).filter(who => who != reader)
  expect client.send(Server.directory.list()).map(entry => (entry.person, entry.card))
    == others.map(owner => (@cast[owner], card_with(@model.seen_by(reader, owner))))

  mine = client.send(Server.ties.mine())
  links = @model.links.filter(link => @model.is_party(reader, link))
  expect mine.ties == links.map(link => @shown(link)).sorted_by(tie => tie.key[..])
  expect mine.separable
    == links
      .filter(link => @model.may_separate(reader, link))
      .map(link => @shown(link).key)
      .sorted()
  asks = @model.asks.filter(ask => @model.sees(reader, ask))
  expect mine.requests.map(
    request => (request.tie, request.may_confirm, request.why_held is not none)
  )
    == asks
      .map(ask => (@shown(ask.link), @model.may_confirm(reader, ask), @model.is_held(ask)))
      .sorted_by(row => row.0.key[..])
  expect mine.proposes_for
    == List
      .filled_by(people, who => who)
      .filter(who => who >= accounts and @model.may_propose_for(reader, who))
      .map(who => @cast[who])
}

// Whoever can confirm something new is mailed. Each call is a day after the last mail.
fn World.compare_mail(self, since: Checkpoint, earlier_turns: [(Int, Link)]) {
  due = @model.turns().filter(turn => not earlier_turns.has(turn)).map(turn => turn.0)
  wait(5s)
  for who in 0..accounts {
    mails = since.outgoing_calls("MAIL {@cast[who].name.lower_ascii()}@example.com")
    expect mails.size == if due.has(who) { 1 } else { 0 }
  }
}

fn World.call(edit self, by: Int, call: Call) {
  (since, turns) = (checkpoint(), @model.turns())
  answer: Answer = {
    @send(by, call)
    Answer.accepted
  } catch refusal {
    Answer.from_name(refusal.kind.name) else panic("refused: {refusal}")
  }

  expect answer == @model.apply(by, call)
  if answer is :accepted and call is :disable(who, false) {
    @actors[who].client = signed_in(@cast[who].name)
  }

  if answer is :accepted {
    for reader in 0..accounts { @compare(reader) }
    @compare_mail(since, turns)
    if not since.outgoing_calls("MAIL").is_empty() { @let_a_day_pass() }
  }
}

// Everyone signs in again, since a session lasts only a month.
fn World.let_a_day_pass(edit self) {
  move_clock(24h)
  for who in 0..accounts {
    if not @model.members[who].is_disabled { @actors[who].client = signed_in(@cast[who].name) }
  }
}

// ## Generated steps
// Nearly every call that's drawn blindly would be refused. So a step picks among the ties, requests
// and circles that there are, and is often taken by someone who may take it.

type Pick = Int where 0 <= it < 12
type By = rightful | newest_organizer | someone(Account)
type Proposal = parent_asks | child_asks | adopter_asks | adopted_asks | partner_asks

type Step =
  | agree(Who, Who, Proposal)
  | propose(Who, Who, Proposal, By)
  | confirm(Pick, By)
  | dismiss(Pick, By)
  | separate(Pick, By)
  | rejoin(Pick)
  | remove(Pick, By)
  | write(Account, Pick)
  | add_ring(Account, Ring, fields: [Bool; 3])
  | grant(Account, Pick, Field, Bool)
  | remove_ring(Account, Pick)
  | block(Account, Who)
  | unblock(Account, Pick)
  | disable(Account, Bool, By)
  | promote(Account, Bool, By)
  | demote(Pick)
  | restart

fn pick<T: Copy>(items: [T], at: Int) -> T? {
  if items.is_empty() { none } else { copy items[at % items.size] }
}

table link_for(proposal: Proposal) -> (Bond, Bool) {
  :parent_asks  => (:birth, true)
  :child_asks   => (:birth, false)
  :adopter_asks => (:adoption, true)
  :adopted_asks => (:adoption, false)
  :partner_asks => (:partnership, true)
}

fn proposed_link(from: Int, other: Int, proposal: Proposal) -> Link {
  (bond, is_from_first) = link_for(proposal)
  if is_from_first {
    Link { first: from, second: other, bond }
  } else {
    Link { first: other, second: from, bond }
  }
}

fn World.organizers(self) -> List<Int> {
  List.filled_by(accounts, who => who).filter(who => @model.members[who].is_organizer)
}

// The rightful account is the last one that the model would accept the call from.
fn World.call_by(edit self, by: By, call: Call) {
  if by is :someone(account) { return @call(account, call) }
  if by is :newest_organizer { return @call(@organizers().last() else never, call) }
  rightful = List.filled_by(accounts, who => who).last_where(who => {
    var trial = copy @model
    trial.apply(who, call) is :accepted
  })

  @call(rightful else 0, call)
}

fn World.agree(edit self, link: Link, from: Int) {
  @call_by(:rightful, :propose(link, from))
  if @model.asks.any(ask => ask.link == link) { @call_by(:rightful, :confirm(link)) }
}

fn World.take(edit self, step: Step) {
  (links, asks, members) = (copy @model.links, copy @model.asks, copy @model.members)
  match step {
    :agree(from, other, proposal) => @agree(proposed_link(from, other, proposal), from)
    :propose(from, other, proposal, by) =>
      @call_by(by, :propose(proposed_link(from, other, proposal), from))
    :confirm(at, by) => if pick(asks, at) is some(ask) { @call_by(by, :confirm(ask.link)) }
    :dismiss(at, by) => if pick(asks, at) is some(ask) { @call_by(by, :dismiss(ask.link)) }
    :separate(at, by) => {
      couple = pick(links.filter(link => link.bond is :partnership), at)
      if (if at < 10 { couple } else { pick(links, at) }) is some(link) {
        @call_by(by, :separate(link))
      }
    }
    :rejoin(at) => if pick(links.filter(link => link.bond is :separation), at) is some(link) {
      @agree(proposed_link(link.second, link.first, :partner_asks), link.second)
    }
    :remove(at, by) => if pick(links, at) is some(link) { @call_by(by, :remove(link)) }
    :write(who, n) => {
      phone = if n % 3 == 2 { Text("") } else { "555 {who}{n}" }
      @call(who, :write(["p{who}.{n}@home.example", phone, "{n} Row {who}"]))
    }
    :add_ring(who, ring, fields) => @call(who, :add_ring(ring, [0, 1, 2].filter(at => fields[at])))
    :grant(who, at, field, is_given) => {
      ring = pick(members[who].rings, at) else Ring { choice: :all, with_partners: false }
      @call(who, :grant(ring, field, is_given))
    }
    :remove_ring(who, at) => if pick(members[who].rings, at) is some(ring) {
      @call(who, :remove_ring(ring))
    }
    :block(who, other) => @call(who, :block(other, true))
    :unblock(who, at) => @call(who, :block(pick(members[who].blocks, at) else 0, false))
    :disable(who, is_disabled, by) => @call_by(by, :disable(who, is_disabled))
    :promote(who, is_organizer, by) => @call_by(by, :promote(who, is_organizer))
    :demote(at) => @call_by(:rightful, :promote(pick(@organizers(), at) else never, false))
    :restart => {
      kill()
      start([])
      for reader in 0..accounts { @compare(reader) }
    }
  }
}

// Each run begins with details, ties, circles, blocks and requests, for its later steps to change.
test "the server agrees with a plain model" (
  second_organizer: Account,
  first_ties: [(Who, Who, Proposal); 12],
  first_rings: [(Ring, [Bool; 3]); 2 * accounts],
  first_blocks: [(Account, Who); 4],
  first_asks: [(Who, Who, Proposal, By); 6],
  later: [Step; 30],
) with scenarios {
  set_time_limit(5m)
  play(() => {
    var world = World()
    world.take(:promote(second_organizer, true, :rightful))
    for who in 0..accounts { world.take(:write(who, 0)) }
    for at, (ring, fields) in first_rings { world.take(:add_ring(at % accounts, ring, fields)) }
    for (from, other, proposal) in first_ties { world.take(:agree(from, other, proposal)) }
    for (who, other) in first_blocks { world.take(:block(who, other)) }
    for (from, other, proposal, by) in first_asks {
      world.take(:propose(from, other, proposal, by))
    }

    for step in later { world.take(step) }
  })
}
