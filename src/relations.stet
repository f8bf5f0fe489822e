// What two people are to each other, in words. Nothing here decides who sees what.
import ./kinship { Family }
import ./tie { Tie }

pub type Step = parent | child | partner

// `id` is that step from the person before them.
pub data Hop { step: Step, id: Text }

// How far it is up from one person to the nearest ancestor whom both have, and down to the other.
data Descent { up: Int, down: Int }

fn generations_above(family: Family, person: Str) -> Map<Text, Int> {
  var above = Map<Text, Int>(), row: List<Text> = [person], generation = 0
  above[person] = 0
  while not row.is_empty() {
    generation += 1
    var next = List<Text>()
    for parent in row.flat_map(child => family.parents_of(child).list()) {
      if above.has(parent) { continue }
      above[parent] = generation
      next.push(parent)
    }

    row = next
  }

  above
}

fn descent(family: Family, from: Str, to: Str) -> Descent? {
  theirs = generations_above(family, to)
  var shared = List<Descent>()
  for elder, up in generations_above(family, from) {
    if theirs.get(elder) is some(down) { shared.push(Descent { up, down }) }
  }

  shared.min_by(it => it.up + it.down)
}

fn greats(count: Int) -> Text {
  if count <= 2 { "great-".repeat(count) } else { "{count}× great-" }
}

fn in_line(word: Str, generations: Int) -> Text {
  if generations == 1 { word } else { "{greats(generations - 2)}grand{word}" }
}

table cousin(degree: Int) -> Str {
  1    => "first cousin"
  2    => "second cousin"
  3    => "third cousin"
  else => "distant cousin"
}

fn removed(times: Int) -> Text {
  match times {
    0 => ""
    1 => " once removed"
    2 => " twice removed"
    else => " {times} times removed"
  }
}

fn Descent.name(self) -> Text {
  match (@up, @down) {
    (0, 0) => "self"
    (up, 0) => in_line("parent", up)
    (0, down) => in_line("child", down)
    (1, 1) => "sibling"
    (up, 1) => "{greats(up - 2)}aunt or uncle"
    (1, down) => "{greats(down - 2)}niece or nephew"
    (up, down) => "{cousin(min(up, down) - 1)}{removed((up - down).abs())}"
  }
}

fn nearest(descents: [Descent]) -> Descent? { descents.min_by(it => it.up + it.down) }

// What `to` is to `from`, if they're related by descent or through one partnership.
pub fn name_for(family: Family, from: Str, to: Str) -> Text? {
  if family.partners_of(from).has(to) { return "partner" }
  if descent(family, from, to) is some(direct) { return direct.name() }
  if nearest(family.partners_of(to).filter_map(it => descent(family, from, it))) is some(theirs) {
    return "{theirs.name()}'s partner"
  }

  mine = try nearest(family.partners_of(from).filter_map(it => descent(family, it, to)))
  "partner's {mine.name()}"
}

fn hops_by_person(ties: [Tie]) -> Map<Text, List<Hop>> {
  var hops = Map<Text, List<Hop>>()
  for tie in ties {
    if tie.kind is :former_partner { continue }
    (forward, back): (Step, Step) = if tie.is_parental() {
      (:child, :parent)
    } else {
      (:partner, :partner)
    }

    hops.get_or_insert(tie.first, []).push(Hop { step: forward, id: tie.second })
    hops.get_or_insert(tie.second, []).push(Hop { step: back, id: tie.first })
  }

  hops
}

// A shortest way from one person to each of those who are connected to them. It holds only each
// way's last step and whom that's from, since whole ways would grow with the square of a long line.
pub type Chains { last_steps: Map<Text, (Step, Text)?> }

pub fn Chains.has(self, id: Str) -> Bool { @last_steps.has(id) }

pub fn Chains.get(self, id: Str) -> List<Hop>? {
  if not @has(id) { return none }
  var hops = List<Hop>(), at: Text = id
  while @last_steps.get(at) is some(some((step, previous))) {
    hops.push(Hop { step, id: at })
    at = previous
  }

  hops.reversed()
}

pub fn chains_from(family: Family, from: Str) -> Chains {
  hops = hops_by_person(family.ties)
  var last_steps = Map<Text, (Step, Text)?>(), waiting = Deque<Text>()
  last_steps[from] = none
  waiting.push_back(from)
  while waiting.pop_front() is some(person) {
    for hop in (hops.get(person) else continue) {
      if last_steps.has(hop.id) { continue }
      last_steps[hop.id] = some((hop.step, copy person))
      waiting.push_back(hop.id)
    }
  }

  Chains { last_steps }
}
