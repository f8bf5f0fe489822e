// Plays generated steps against the server and against the model. After each, it compares the
// answer, and every account's directory, ties, requests and mail.
import calls { Edit, Seen }
import server/scenarios { Checkpoint, checkpoint, kill, move_clock, start, wait }
import ../share/naming { Helper, Named }
import ./audience { Circle, Group, Reach, Scope }
import ./card { Card, Detail }
import ./main { play }
import ./membership
import ./model {
  Account, Added, Answer, Bond, Call, Field, Keeping, Life, Link, Model, Ring, Who, accounts,
  everyone,
}
import ./people
import ./test_helpers {
  Actor, agree, as_actor, joined, looked_after, organizer, relative, remembered, signed_in,
}
import ./tie { Kind, Tie }
import ./ties { Relation, ShownTie }
import ./corrections
import ./directory
import ./places
import ./sharing

// `ids` has everyone's, by their number. `actors` also has whoever joined at the address of each
// who starts offline, under the id that they wait with.
type World { model: Model, actors: Map<Int, Actor>, ids: List<Text> }

fn name_of(who: Int) -> Text {
  if who == 0 { "Organizer" } else { "p{who}" }
}

fn World.new(added: [Life]) -> World {
  var world = World { model: Model(added), actors: Map(), ids: [] }
  for who in everyone() {
    name = name_of(who)
    match world.model.members[who].life {
      :online => {
        world.actors[who] = if who == 0 { organizer() } else { relative(name) }
        world.ids.push(world.actor(who).id)
      }
      :late(keeper) => world.ids.push(remembered(world.actor(keeper), name))
      :offline(helper) => {
        world.ids.push(looked_after(world.actor(helper), name))
        world.actors[who] = as_actor(joined(name))
      }
    }
  }

  world
}

fn World.actor(self, who: Int) -> Actor { @actors.get(who) else panic("{who} has no account") }

fn World.sign_in(edit self, who: Int) {
  @actors[who] = Actor { ..@actor(who), client: signed_in(name_of(who)) }
}

// ## From the model's terms to the server's

table kind_of(bond: Bond) -> Kind {
  :birth       => :birth_parent
  :adoption    => :adoptive_parent
  :partnership => :partner
  :separation  => :former_partner
}

// What the other person is to the one for whom it's proposed.
table relation_of(bond: Bond, is_from_first: Bool) -> Relation {
  :birth    | true  => :child
  :birth    | false => :parent
  :adoption | true  => :adopted_child
  :adoption | false => :adoptive_parent
  _         | _     => :partner
}

fn World.named(self, who: Int) -> Named {
  Named {
    id: @ids[who],
    name: name_of(who),
    caption: "",
    is_remembered: @model.is_late(who),
    helper: @model.helper_of(who)
      .map(helper => Helper { id: @ids[helper], label: name_of(helper) }),
  }
}

fn World.shown(self, link: Link) -> ShownTie {
  (first, second, kind) = (@named(link.first), @named(link.second), kind_of(link.bond))
  ShownTie { key: Tie { first: first.id, second: second.id, kind }.key(), first, second, kind }
}

fn World.group(self, ring: Ring) -> Group {
  scope: Scope = match ring.choice {
    :near(depth) => :kin(Reach.all[depth - 1])
    :line_of(elder) => :descendants(@ids[elder])
    :all => :everyone
  }

  Group { scope, with_partners: ring.with_partners }
}

fn card_with(fields: [Text]) -> Card {
  Card { email: fields[0], phone: fields[1], address: fields[2] }
}

fn address_for(who: Int, is_named: Bool) -> Text {
  if is_named { "P{who}@example.com" } else { "" }
}

fn World.send_keeping(self, by: Int, owner: Int, change: Keeping) {
  client = @actor(by).client
  for_id: Text? = if owner == by { none } else { @ids[owner] }
  match change {
    :write(fields) => {
      card = Edit.of(card_with(@model.members[owner].fields), card_with(fields))
      _ = client.send(Server.sharing.update_card(card, for_id))
    }
    :add_ring(ring, fields) => {
      details = fields.map(field => Detail.all[field])
      client.send(Server.sharing.add_circle(Circle { group: @group(ring), details }, for_id))
    }
    :grant(ring, field, is_given) =>
      client.send(Server.sharing.set_detail(@group(ring), Detail.all[field], is_given, for_id))
    :remove_ring(ring) => client.send(Server.sharing.remove_circle(@group(ring), for_id))
    :block(who, is_blocked) =>
      client.send(Server.sharing.set_blocked(@ids[who], is_blocked, for_id))
  }
}

fn World.send(self, by: Int, call: Call) {
  client = @actor(by).client
  match call {
    :propose(link, from) => {
      other = if from == link.first { link.second } else { link.first }
      relation = relation_of(link.bond, from == link.first)
      client.send(Server.ties.propose(@ids[from], relation, @ids[other]))
    }
    :confirm(link) => client.send(Server.ties.confirm(Seen.of(@shown(link))))
    :dismiss(link) => client.send(Server.ties.dismiss(Seen.of(@shown(link))))
    :separate(link) => client.send(Server.ties.separate(Seen.of(@shown(link))))
    :remove(link) => client.send(Server.corrections.remove_tie(Seen.of(@shown(link)), "A mistake"))
    :keep(owner, change) => @send_keeping(by, owner, change)
    :disable(who, is_disabled) =>
      client.send(Server.membership.set_disabled(@ids[who], is_disabled))
    :promote(who, is_organizer) => client.send(
      Server.membership.set_role(@ids[who], if is_organizer { :organizer } else { :member })
    )
    :name_address(who, is_named) => {
      was = address_for(who, @model.members[who].is_named)
      _ = client.send(
        Server.places.name_address(@ids[who], Edit.of(was, address_for(who, is_named)))
      )
    }
    :let_in_as(who) => client.send(Server.places.let_in_as(@actor(who).id, Seen.of(@named(who))))
    :record_death(who) => client.send(Server.people.record_death(Seen.of(@named(who))))
  }
}

// ## Comparing them

fn World.compare(self, reader: Int) {
  client = @actor(reader).client
  if @model.members[reader].is_disabled {
    expect client.send(Server.directory.list()) fails e and e.kind is :signed_out
    return
  }

  others = everyone().filter(who => who != reader and not @model.is_late(who))
  expect client.send(Server.directory.list())
      .map(entry => (entry.person, entry.card, entry.care_of))
    == others.map(owner => {
      (fields, care_of) = @model.seen_by(reader, owner)
      (@named(owner), card_with(fields), care_of.map(field => Detail.all[field]))
    })

  mine = client.send(Server.ties.mine())
  links = @model.links.filter(link => @model.is_party(reader, link))
  expect mine.ties == links.map(link => @shown(link)).sorted_by(tie => tie.key[..])
  expect mine.separable
    == links
      .filter(link => @model.may_separate(reader, link))
      .map(link => @shown(link).key)
      .sorted()
  asks = @model.asks.filter(ask => @model.sees(reader, ask))
  expect mine.requests.map(
    request => (request.tie, request.may_confirm, request.why_held is not none)
  )
    == asks
      .map(ask => (@shown(ask.link), @model.may_confirm(reader, ask), @model.is_held(ask)))
      .sorted_by(row => row.0.key[..])
  expect mine.proposes_for
    == everyone()
      .filter(who => not @model.is_online(who) and @model.may_propose_for(reader, who))
      .map(who => @named(who))
}

// Whoever can confirm something new is mailed. Each call is a day after the last mail.
fn World.compare_mail(self, since: Checkpoint, earlier_turns: [(Int, Link)]) {
  due = @model.turns().filter(turn => not earlier_turns.has(turn)).map(turn => turn.0)
  wait(5s)
  for who in everyone() {
    mails = since.outgoing_calls("MAIL {name_of(who).lower_ascii()}@example.com")
    expect mails.size == if due.has(who) { 1 } else { 0 }
  }
}

fn World.call(edit self, by: Int, call: Call) {
  (since, turns) = (checkpoint(), @model.turns())
  answer: Answer = {
    @send(by, call)
    Answer.accepted
  } catch refusal {
    Answer.from_name(refusal.kind.name) else panic("refused: {refusal}")
  }

  expect answer == @model.apply(by, call)
  if answer is :accepted and call is :disable(who, false) | :let_in_as(who) { @sign_in(who) }

  if answer is :accepted {
    for reader in @model.online() { @compare(reader) }
    @compare_mail(since, turns)
    if not since.outgoing_calls("MAIL").is_empty() { @let_a_day_pass() }
  }
}

// Everyone signs in again, since a session lasts only a month.
fn World.let_a_day_pass(edit self) {
  move_clock(24h)
  for who in @model.online() {
    if not @model.members[who].is_disabled { @sign_in(who) }
  }
}

// ## Generated steps
// Nearly every call that's drawn blindly would be refused. So a step picks among the ties, requests
// and circles that there are, and is often taken by someone who may take it.

type Pick = Int where 0 <= it < 12
type By = rightful | newest_organizer | someone(Account)
type Proposal = parent_asks | child_asks | adopter_asks | adopted_asks | partner_asks

type Step =
  | agree(Who, Who, Proposal)
  | propose(Who, Who, Proposal, By)
  | confirm(Pick, By)
  | dismiss(Pick, By)
  | separate(Pick, By)
  | rejoin(Pick)
  | remove(Pick, By)
  | write(Account, Pick)
  | add_ring(Account, Ring, fields: [Bool; 3])
  | grant(Account, Pick, Field, Bool)
  | remove_ring(Account, Pick)
  | block(Account, Who)
  | unblock(Account, Pick)
  | disable(Account, Bool, By)
  | promote(Account, Bool, By)
  | demote(Pick)
  | restart

type KeepingStep =
  | write(Pick)
  | add_ring(Ring, fields: [Bool; 3])
  | grant(Pick, Field, Bool)
  | remove_ring(Pick)
  | block(Who)
  | unblock(Pick)

// What's done for, or to, one of the three who start with no account.
type HelperStep =
  | keep(KeepingStep, By)
  | keep_rightly(KeepingStep)
  | be_blocked(Account)
  | name_address(Bool, By)
  | let_in_as(By)
  | record_death(By)

fn pick<T: Copy>(items: [T], at: Int) -> T? {
  if items.is_empty() { none } else { copy items[at % items.size] }
}

table link_for(proposal: Proposal) -> (Bond, Bool) {
  :parent_asks  => (:birth, true)
  :child_asks   => (:birth, false)
  :adopter_asks => (:adoption, true)
  :adopted_asks => (:adoption, false)
  :partner_asks => (:partnership, true)
}

fn proposed_link(from: Int, other: Int, proposal: Proposal) -> Link {
  (bond, is_from_first) = link_for(proposal)
  if is_from_first {
    Link { first: from, second: other, bond }
  } else {
    Link { first: other, second: from, bond }
  }
}

fn World.organizers(self) -> List<Int> {
  @model.online().filter(who => @model.members[who].is_organizer)
}

// The rightful account is the last one that the model would accept the call from.
fn World.call_by(edit self, by: By, call: Call) {
  if by is :someone(account) { return @call(account, call) }
  if by is :newest_organizer { return @call(@organizers().last() else never, call) }
  rightful = @model.online().last_where(who => {
    var trial = copy @model
    trial.apply(who, call) is :accepted
  })

  @call(rightful else 0, call)
}

fn World.agree(edit self, link: Link, from: Int) {
  @call_by(:rightful, :propose(link, from))
  if @model.asks.any(ask => ask.link == link) { @call_by(:rightful, :confirm(link)) }
}

fn World.keep(edit self, owner: Int, step: KeepingStep, by: By) {
  member = copy @model.members[owner]
  change: Keeping = match step {
    :write(n) => {
      phone = if n % 3 == 2 { Text("") } else { "555 {owner}{n}" }
      email = if n >= 8 { Text("") } else { "p{owner}.{n}@home.example" }
      :write([email, phone, if n % 2 == 1 { Text("  ") } else { "{n} Row {owner}" }])
    }
    :add_ring(ring, fields) => :add_ring(ring, [0, 1, 2].filter(at => fields[at]))
    :grant(at, field, is_given) => :grant(
      pick(member.rings, at) else Ring { choice: :all, with_partners: false },
      field,
      is_given,
    )
    :remove_ring(at) => :remove_ring(pick(member.rings, at) else return)
    :block(other) => :block(other, true)
    :unblock(at) => :block(pick(member.blocks, at) else 0, false)
  }

  @call_by(by, :keep(owner, change))
}

fn World.help(edit self, who: Added, step: HelperStep) {
  match step {
    :keep(keeping, by) => @keep(who, keeping, by)
    :keep_rightly(keeping) => @keep(who, keeping, :rightful)
    :be_blocked(blocker) => @take(:block(blocker, who))
    :name_address(is_named, by) => @call_by(by, :name_address(who, is_named))
    :let_in_as(by) => if @actors.has(who) { @call_by(by, :let_in_as(who)) }
    :record_death(by) => @call_by(by, :record_death(who))
  }
}

fn World.take(edit self, step: Step) {
  (links, asks) = (copy @model.links, copy @model.asks)
  match step {
    :agree(from, other, proposal) => @agree(proposed_link(from, other, proposal), from)
    :propose(from, other, proposal, by) =>
      @call_by(by, :propose(proposed_link(from, other, proposal), from))
    :confirm(at, by) => if pick(asks, at) is some(ask) { @call_by(by, :confirm(ask.link)) }
    :dismiss(at, by) => if pick(asks, at) is some(ask) { @call_by(by, :dismiss(ask.link)) }
    :separate(at, by) => {
      couple = pick(links.filter(link => link.bond is :partnership), at)
      if (if at < 10 { couple } else { pick(links, at) }) is some(link) {
        @call_by(by, :separate(link))
      }
    }
    :rejoin(at) => if pick(links.filter(link => link.bond is :separation), at) is some(link) {
      @agree(proposed_link(link.second, link.first, :partner_asks), link.second)
    }
    :remove(at, by) => if pick(links, at) is some(link) { @call_by(by, :remove(link)) }
    :write(who, n) => @keep(who, :write(n), :someone(who))
    :add_ring(who, ring, fields) => @keep(who, :add_ring(ring, fields), :someone(who))
    :grant(who, at, field, is_given) => @keep(who, :grant(at, field, is_given), :someone(who))
    :remove_ring(who, at) => @keep(who, :remove_ring(at), :someone(who))
    :block(who, other) => @keep(who, :block(other), :someone(who))
    :unblock(who, at) => @keep(who, :unblock(at), :someone(who))
    :disable(who, is_disabled, by) => @call_by(by, :disable(who, is_disabled))
    :promote(who, is_organizer, by) => @call_by(by, :promote(who, is_organizer))
    :demote(at) => @call_by(:rightful, :promote(pick(@organizers(), at) else never, false))
    :restart => {
      kill()
      start([])
      for reader in @model.online() { @compare(reader) }
    }
  }
}

// Each run begins with details, ties, circles, blocks and requests, for its later steps to change.
data Opening {
  second_organizer: Account,
  ties: [(Who, Who, Proposal); 12],
  rings: [(Ring, [Bool; 3]); 2 * accounts],
  blocks: [(Account, Who); 4],
  asks: [(Who, Who, Proposal, By); 6],
}

fn World.open(edit self, opening: Opening) {
  @take(:promote(opening.second_organizer, true, :rightful))
  for who in 0..accounts { @take(:write(who, 0)) }
  for at, (ring, fields) in opening.rings { @take(:add_ring(at % accounts, ring, fields)) }
  for (from, other, proposal) in opening.ties { @take(:agree(from, other, proposal)) }
  for (who, other) in opening.blocks { @take(:block(who, other)) }
  for (from, other, proposal, by) in opening.asks { @take(:propose(from, other, proposal, by)) }
}

test "the server agrees with a plain model" (opening: Opening, later: [Step; 30]) with scenarios {
  set_time_limit(5m)
  play(() => {
    var world = World([:late(1), :late(2), :late(3)])
    world.open(opening)
    for step in later { world.take(step) }
  })
}

// Each offline relative begins with details, some of which may be blank, and with a circle, a block
// and a named address.
test "and it does with offline relatives, who may die or get accounts" (
  helpers: [Account; 3],
  is_one_late: Bool,
  first_choices: [(Pick, Ring, Who); 3],
  opening: Opening,
  later: [(Step, Added, HelperStep); 18],
) with scenarios {
  set_time_limit(5m)
  play(() => {
    last: Life = if is_one_late { :late(helpers[2]) } else { :offline(helpers[2]) }
    var world = World([:offline(helpers[0]), :offline(helpers[1]), last])
    for at, (details, ring, blocked) in first_choices {
      steps: List<KeepingStep> = [:write(details), :add_ring(ring, [true; 3]), :block(blocked)]
      for step in steps { world.keep(accounts + at, step, :rightful) }
      world.call_by(:rightful, :name_address(accounts + at, true))
    }

    world.open(opening)
    for (step, who, helping) in later {
      world.take(step)
      world.help(who, helping)
    }
  })
}
