// A slow model of the family, written from the brief and NOTES.md. It shares no code with the
// server, and model_check.tests compares the two.

// People are numbers. The first ones start with accounts, and 0 as the only organizer. The last
// three start in memory or offline.
pub const accounts = 6
pub const people = 9
const unrelated = 99

pub type Who = Int where 0 <= it < people
pub type Account = Int where 0 <= it < accounts
pub type Added = Int where accounts <= it < people

pub type Life = online | offline(helper: Int) | late(keeper: Int)

pub type Bond = birth | adoption | partnership | separation

// In a bond of birth or adoption, the first is the parent.
pub data Link { first: Int, second: Int, bond: Bond }

// The account `by` has agreed for one of its people, and `asked` is the other.
pub data Ask { link: Link, by: Int, asked: Int }

pub type Choice = near(Depth) | line_of(Who) | all
pub type Depth = Int where 1 <= it <= 3
pub type Field = Int where 0 <= it < 3  // the email, the phone or the address
pub data Ring { choice: Choice, with_partners: Bool }

// Someone has joined at the address of each who starts offline. `is_named` says whether their
// helper has named it.
pub data Member {
  life: Life = :online,
  is_named: Bool = false,
  is_organizer: Bool = false,
  is_disabled: Bool = false,
  fields: List<Text> = ["", "", ""],
  rings: List<Ring> = [],
  grants: List<(Ring, Int)> = [],
  blocks: List<Int> = [],
}

// A change to someone's details, circles or blocks.
pub type Keeping =
  | write(List<Text>)
  | add_ring(Ring, fields: List<Int>)
  | grant(Ring, field: Int, Bool)
  | remove_ring(Ring)
  | block(Int, Bool)

// What one account can ask of the server.
pub type Call =
  | propose(Link, from: Int)
  | confirm(Link)
  | dismiss(Link)
  | separate(Link)
  | remove(Link)
  | keep(owner: Int, Keeping)
  | disable(Int, Bool)
  | promote(Int, Bool)
  | name_address(Int, Bool)
  | let_in_as(Int)
  | record_death(Int)

pub type Answer = accepted | signed_out | forbidden | not_found | invalid

pub data Model { members: List<Member>, links: List<Link> = [], asks: List<Ask> = [] }

pub fn Model.new(added: [Life]) -> Model {
  first = List.filled_by(accounts, who => Member { is_organizer: who == 0 })
  Model { members: first + added.map(life => Member { life }) }
}

pub fn everyone() -> List<Int> { List.filled_by(people, who => who) }

pub fn Model.is_online(self, who: Int) -> Bool { @members[who].life is :online }

pub fn Model.is_late(self, who: Int) -> Bool { @members[who].life is :late(_) }

pub fn Model.helper_of(self, who: Int) -> Int? {
  if @members[who].life is :offline(helper) { helper } else { none }
}

pub fn Model.online(self) -> List<Int> { everyone().filter(who => @is_online(who)) }

// ## Who sees what

fn Link.joins(self, a: Int, b: Int) -> Bool { [(a, b), (b, a)].has((@first, @second)) }

fn Link.is_descent(self) -> Bool { @bond is :birth | :adoption }

fn Model.generations(self, elder: Int, person: Int) -> Int {
  if elder == person { return 0 }
  parents = @links.filter(link => link.is_descent() and link.second == person)
  parents.map(link => 1 + @generations(elder, link.first)).min() else unrelated
}

fn Model.are_partners(self, a: Int, b: Int) -> Bool {
  @links.any(link => link.bond is :partnership and link.joins(a, b))
}

fn Model.is_kin(self, owner: Int, choice: Choice, person: Int) -> Bool {
  match choice {
    :all => true
    :line_of(elder) => @generations(elder, person) < unrelated
    :near(depth) =>
      everyone().any(elder => max(@generations(elder, owner), @generations(elder, person)) <= depth)
  }
}

fn Model.is_in_ring(self, owner: Int, ring: Ring, reader: Int) -> Bool {
  if ring.choice is :near(_) and @are_partners(owner, reader) { return true }
  everyone().any(person => {
    (person == reader or (ring.with_partners and @are_partners(person, reader)))
      and @is_kin(owner, ring.choice, person)
  })
}

fn Model.gives(self, owner: Int, reader: Int, field: Int) -> Bool {
  for who in [owner, @helper_of(owner) else owner] {
    if @members[who].is_disabled or @members[who].blocks.has(reader) { return false }
  }

  @members[owner].grants.any(((ring, given)) => given == field and @is_in_ring(owner, ring, reader))
}

fn Model.has_left_blank(self, who: Int, field: Int) -> Bool {
  @members[who].fields[field].replace(" ", "").is_empty()
}

// The owner's email, phone and address, as the reader has them, and which are care of a helper.
pub fn Model.seen_by(self, reader: Int, owner: Int) -> (List<Text>, List<Int>) {
  var seen: List<Text> = ["", "", ""], care_of: List<Int> = []
  for field in 0..3 {
    if not @gives(owner, reader, field) { continue }
    if @helper_of(owner) is some(helper) and @has_left_blank(owner, field) {
      if @has_left_blank(helper, field) { continue }
      if reader != helper and not @gives(helper, reader, field) { continue }
      seen[field] = @members[helper].fields[field]
      care_of.push(field)
    } else {
      seen[field] = @members[owner].fields[field]
    }
  }

  (seen, care_of)
}

fn Model.acts_for(self, by: Int, who: Int) -> Bool { by == (@helper_of(who) else who) }

fn Model.speaks_for(self, by: Int, who: Int) -> Bool {
  :offline(added_by) | :late(added_by) = @members[who].life else return by == who
  by == added_by or @members[by].is_organizer
}

pub fn Model.is_party(self, by: Int, link: Link) -> Bool {
  @speaks_for(by, link.first) or @speaks_for(by, link.second)
}

fn Model.living_family(self, who: Int) -> List<Int> {
  if @is_online(who) { return [] }
  var found: List<Int> = [who]
  for _ in 0..people {
    found = everyone().filter(
      person => found.has(person) or found.any(way => {
        not @is_online(way)
          and @links.any(link => link.bond is not :separation and link.joins(way, person))
      })
    )
  }

  @online().filter(person => found.any(it => it == person or @helper_of(it) == person))
}

pub fn Model.may_propose_for(self, by: Int, who: Int) -> Bool {
  family = @living_family(who)
  if family.is_empty() { @speaks_for(by, who) } else { family.has(by) }
}

pub fn Model.sees(self, by: Int, ask: Ask) -> Bool {
  by == ask.by
    or @is_party(by, ask.link)
    or (@living_family(ask.link.first) + @living_family(ask.link.second)).has(by)
}

pub fn Model.is_held(self, ask: Ask) -> Bool {
  not @may_propose_for(
    ask.by,
    if ask.asked == ask.link.first { ask.link.second } else { ask.link.first },
  )
}

pub fn Model.may_confirm(self, by: Int, ask: Ask) -> Bool {
  if by == ask.by or @is_held(ask) { return false }
  if @living_family(ask.asked) == [ask.by] {
    @speaks_for(by, ask.asked)
  } else {
    @may_propose_for(by, ask.asked)
  }
}

// Each account that can sign in, with each tie that it could confirm.
pub fn Model.turns(self) -> List<(Int, Link)> {
  @online().filter(who => not @members[who].is_disabled).flat_map(who => {
    @asks.filter(ask => @may_confirm(who, ask)).map(ask => (who, ask.link))
  })
}

pub fn Model.may_separate(self, by: Int, link: Link) -> Bool {
  living = [link.first, link.second].filter(who => not @is_late(who))
  if link.bond is not :partnership { return false }
  if living.is_empty() { @is_party(by, link) } else { living.any(who => @acts_for(by, who)) }
}

// ## Changes

fn Model.is_possible(self, link: Link) -> Bool {
  if link.first == link.second { return false }
  if link.is_descent() and @generations(link.second, link.first) < unrelated { return false }
  @links
    .filter(other => other.joins(link.first, link.second))
    .all(other => other.bond is :separation and link.bond is :partnership)
}

fn Model.put(edit self, link: Link) {
  @links.retain(other => not other.joins(link.first, link.second))
  @links.push(link)
}

fn Model.propose(edit self, by: Int, link: Link, from: Int) -> Answer {
  if not @may_propose_for(by, from) { return :forbidden }

  // A refusal mustn't give away a separation.
  known = Model {
    ..self,
    links: @links.filter(it => it.bond is not :separation or @is_party(by, it)),
  }

  if not known.is_possible(link) or @asks.any(ask => ask.link.joins(link.first, link.second)) {
    return :invalid
  }

  // Nobody is asked to confirm their own proposal.
  other = if from == link.first { link.second } else { link.first }
  @asks.push(Ask { link, by, asked: if other == by { from } else { other } })
  :accepted
}

fn Model.answer(edit self, by: Int, link: Link, is_yes: Bool) -> Answer {
  at = @asks.find_where(ask => ask.link == link) else return :not_found
  if not @sees(by, @asks[at]) { return :not_found }
  if is_yes {
    if not @may_confirm(by, @asks[at]) { return :forbidden }
    if not @is_possible(link) { return :invalid }
    @put(link)
  }

  @asks.remove(at)
  :accepted
}

fn Model.keep(edit self, owner: Int, change: Keeping) -> Answer {
  match change {
    :write(fields) => @members[owner].fields = fields
    :add_ring(ring, fields) => {
      if fields.is_empty() or @members[owner].rings.has(ring) { return :invalid }
      @members[owner].rings.push(ring)
      for field in fields { @members[owner].grants.push((ring, field)) }
    }
    :grant(ring, field, is_given) => {
      if not @members[owner].rings.has(ring) { return :not_found }
      @members[owner].grants.retain(grant => grant != (ring, field))
      if is_given { @members[owner].grants.push((ring, field)) }
    }
    :remove_ring(ring) => {
      @members[owner].rings.retain(other => other != ring)
      @members[owner].grants.retain(grant => grant.0 != ring)
    }
    :block(who, is_blocked) => {
      if who == owner or @is_late(who) { return :invalid }
      @members[owner].blocks.retain(other => other != who)
      if is_blocked { @members[owner].blocks.push(who) }
    }
  }

  :accepted
}

fn Model.let_in_as(edit self, by: Int, who: Int) -> Answer {
  if not @members[by].is_organizer { return :forbidden }
  if @is_online(who) { return :not_found }
  helper = @helper_of(who) else return :invalid
  if not @members[who].is_named { return :invalid }
  if helper == by or @members[helper].is_disabled { return :forbidden }
  @members[who] = Member { fields: @members[who].fields, blocks: @members[who].blocks }
  @asks.retain(ask => ask.link.first != who and ask.link.second != who)
  :accepted
}

pub fn Model.apply(edit self, by: Int, call: Call) -> Answer {
  if @members[by].is_disabled { return :signed_out }
  match call {
    :propose(link, from) => return @propose(by, link, from)
    :confirm(link) => return @answer(by, link, true)
    :dismiss(link) => return @answer(by, link, false)
    :separate(link) => {
      if not @links.has(link) or not @is_party(by, link) { return :not_found }
      if link.bond is not :partnership { return :invalid }
      if not @may_separate(by, link) { return :forbidden }
      @put(Link { ..link, bond: :separation })
    }
    :remove(link) => {
      if not @members[by].is_organizer { return :forbidden }
      if not @links.has(link) { return :not_found }
      @links.retain(other => other != link)
    }
    :keep(owner, change) => return if @acts_for(by, owner) {
      @keep(owner, change)
    } else {
      :forbidden
    }
    :disable(who, is_disabled) => {
      if not @members[by].is_organizer or who == by { return :forbidden }
      @members[who].is_disabled = is_disabled
      if is_disabled { @asks.retain(ask => ask.by != who) }
    }
    :promote(who, is_organizer) => {
      if not @members[by].is_organizer or who == by { return :forbidden }
      if @members[who].is_organizer and not is_organizer {
        @asks.retain(ask => ask.by != who or ask.link.joins(who, ask.asked))
      }

      @members[who].is_organizer = is_organizer
    }
    :name_address(who, is_named) => {
      if @helper_of(who) != by { return :forbidden }
      @members[who].is_named = is_named
    }
    :let_in_as(who) => return @let_in_as(by, who)
    :record_death(who) => {
      if @helper_of(who) != by { return :forbidden }
      @members[who] = Member { life: :late(by) }
    }
  }

  :accepted
}
