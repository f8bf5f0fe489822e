// Where each person goes in the family diagram. A person is known by their position in a list.
//
// Each generation has a row, and couples stay side by side as a household. The rows are then swept
// down and up a few times, moving children under their parents and parents over their children.
import ../../src/diagram { Link }

// `x` counts in columns and may fall between two. The least `x` and the least `row` are both 0.
pub data Place { x: F64, row: Int }

const sweeps = 6
const gap_between_households = 0.2

type Household { members: List<Size>, row: Int }

type Graph { parents: List<List<Size>>, children: List<List<Size>>, partners: List<List<Size>> }

fn Graph.new(count: Size, links: [Link]) -> Graph {
  nobody = List.filled(count, List<Size>())
  var graph = Graph { parents: nobody, children: nobody, partners: nobody }
  for link in links {
    if link.is_partner {
      graph.partners[link.from].push(link.to)
      graph.partners[link.to].push(link.from)
    } else {
      graph.children[link.from].push(link.to)
      graph.parents[link.to].push(link.from)
    }
  }

  graph
}

// Puts each person one row from whoever they're first reached through.
fn Graph.rough_rows(self) -> List<Int> {
  var rows = List<Int?>.filled(@parents.size, none), waiting = Deque<(Size, Int)>()
  for start in 0..rows.size {
    waiting.push_back((start, 0))
    while waiting.pop_front() is some((person, row)) {
      if rows[person] is not none { continue }
      rows[person] = row
      for partner in @partners[person] { waiting.push_back((partner, row)) }
      for parent in @parents[person] { waiting.push_back((parent, row - 1)) }
      for child in @children[person] { waiting.push_back((child, row + 1)) }
    }
  }

  rows.map(row => row else panic("everyone is a start"))
}

// Whether one has to be in a higher row than the other, given the partners who are to be `level`.
fn Graph.is_above(self, level: [List<Size>], one: Size, other: Size) -> Bool {
  var is_seen = List.filled(level.size, [false, false]), waiting: List<(Size, Int)> = [(one, 0)]
  while waiting.pop() is some((person, has_gone_down)) {
    if is_seen[person][has_gone_down] { continue }
    is_seen[person][has_gone_down] = true
    for partner in level[person] { waiting.push((partner, has_gone_down)) }
    for child in @children[person] { waiting.push((child, 1)) }
  }

  is_seen[other][1]
}

// Each person's partners who can share their row. That's all, unless it would put someone level
// with their own ancestor, as when a father and his son marry a daughter and her mother.
fn Graph.level_partners(self) -> List<List<Size>> {
  var level = List.filled(@partners.size, List<Size>())
  for one, partners in @partners {
    for other in partners {
      if one < other and not @is_above(level, one, other) and not @is_above(level, other, one) {
        level[one].push(other)
        level[other].push(one)
      }
    }
  }

  level
}

// Where generations have mixed, someone may have to move down, to be below all of their parents or
// beside their partner. Nobody has to be above themselves, so this ends.
fn Graph.rows(self, level: [List<Size>]) -> List<Int> {
  var rows = @rough_rows(), has_moved = true
  while has_moved {
    has_moved = false
    for person, parents in @parents {
      wanted = parents.map(it => rows[it] + 1) + level[person].map(it => rows[it])
      if wanted.max() is some(row) and rows[person] < row {
        rows[person] = row
        has_moved = true
      }
    }
  }

  top = rows.min() else 0
  rows.map(row => row - top)
}

// Those in the same row who are this person's partner, or have a child with them.
fn Graph.mates(self, rows: [Int], person: Size) -> List<Size> {
  var mates = List<Size>()
  for other in @partners[person] + @children[person].flat_map(child => @parents[child]) {
    if other != person and rows[other] == rows[person] and not mates.has(other) {
      mates.push(other)
    }
  }

  mates
}

// Lines up those whom `neighbors` connect. Each person comes with everyone in their `party`.
// Starting from those who have the fewest neighbors puts someone who has two between them.
fn line_up(neighbors: [List<Size>], party: fn(Size) -> List<Size>) -> List<List<Size>> {
  var lines = List<List<Size>>(), is_placed = List.filled(neighbors.size, false)
  for first in List.filled_by(neighbors.size, it => it).sorted_by(it => neighbors[it].size) {
    var line = List<Size>(), waiting: List<Size> = [first]
    while waiting.pop() is some(person) {
      if is_placed[person] { continue }
      for member in party(person) {
        is_placed[member] = true
        line.push(member)
        waiting.extend(neighbors[member])
      }
    }

    if not line.is_empty() { lines.push(line) }
  }

  lines
}

// Partners are lined up first, so that a child's other parent never comes between them.
fn Graph.households(self, rows: [Int], level: [List<Size>]) -> List<Household> {
  var parties = List.filled(rows.size, List<Size>())
  for party in line_up(level, person => [person]) {
    for person in party {
      parties[person] = if party.last() == person { party.reversed() } else { party }
    }
  }

  mates = List.filled_by(rows.size, person => @mates(rows, person))
  line_up(mates, person => parties[person])
    .map(members => Household { members, row: rows[members[0]] })
    .sorted_by(household => household.members.min() else 0)
}

// Where a household's middle would like to be, and how much that matters.
data Wish { x: F64, weight: F64 }

fn mean_x(xs: [F64], people: [Size]) -> F64? {
  if people.is_empty() { none } else { people.sum(person => xs[person]) / F64(people.size) }
}

// It follows its members' `first` links, such as to their parents. With none of those it follows
// the `second`, but gives way to its neighbors.
fn Household.wish(self, xs: [F64], first: [List<Size>], second: [List<Size>]) -> Wish {
  if mean_x(xs, @members.flat_map(member => first[member])) is some(x) {
    return Wish { x, weight: 1.0 }
  }

  fallback =
    mean_x(xs, @members.flat_map(member => second[member])) else mean_x(xs, @members) else 0.0
  Wish { x: fallback, weight: 0.05 }
}

// Turns a couple round if their lines to their own parents would cross.
fn Household.face_parents(edit self, xs: [F64], graph: Graph) {
  above = @members.filter_map(member => mean_x(xs, graph.parents[member]))
  if above.first() is some(left) and above.last() is some(right) and left > right {
    @members.reverse()
  }
}

// A run of households that touch, and so move as one.
data Run { count: Int, start: F64, weight: F64 }

// Places one row's households in order, as near to their wishes as they can be without overlapping.
fn place_row(edit xs: List<F64>, households: [Household], wishes: [Wish]) {
  var runs = List<Run>(), offsets = List<F64>(), width = 0.0
  for i, household in households {
    offsets.push(width)
    middle = width + F64(household.members.size - 1) / 2.0
    width += F64(household.members.size) + gap_between_households
    var run = Run { count: 1, start: wishes[i].x - middle, weight: wishes[i].weight }
    while runs.last() is some(last) and last.start > run.start {
      weight = last.weight + run.weight
      start = (last.start * last.weight + run.start * run.weight) / weight
      run = Run { count: last.count + run.count, start, weight }
      _ = runs.pop()
    }

    runs.push(run)
  }

  starts = runs.flat_map(run => List.filled(run.count, run.start))
  for i, household in households {
    for seat, member in household.members { xs[member] = starts[i] + offsets[i] + F64(seat) }
  }
}

// Sorts a row by where its households' `first` links lead, and places it. A household that has no
// such link keeps its turn in the row, so an in-law's parents stay where the other sweep put them.
fn settle_row(
  edit xs: List<F64>,
  edit households: List<Household>,
  first: [List<Size>],
  second: [List<Size>],
) {
  turns = List
    .filled_by(households.size, turn => turn)
    .filter(turn => households[turn].members.any(member => not first[member].is_empty()))
  var linked = turns.map(turn => households[turn])
  linked.sort_with((a, b) => a.wish(xs, first, second).x < b.wish(xs, first, second).x)
  for i, turn in turns { households[turn] = linked[i] }
  wishes = households.map(household => household.wish(xs, first, second))
  place_row(edit xs, households, wishes)
}

pub fn arrange(count: Size, links: [Link]) -> List<Place> {
  graph = Graph(count, links)
  level = graph.level_partners()
  rows = graph.rows(level)
  var by_row = List.filled((rows.max() else 0) + 1, List<Household>()), xs = List.filled(count, 0.0)
  for household in graph.households(rows, level) { by_row[household.row].push(household) }
  for _ in 0..sweeps {
    for row in 0..by_row.size {
      for edit household in by_row[row] { household.face_parents(xs, graph) }
      settle_row(edit xs, edit by_row[row], graph.parents, graph.children)
    }

    for row in reverse 0..by_row.size {
      settle_row(edit xs, edit by_row[row], graph.children, graph.parents)
    }
  }

  left = xs.min() else 0.0
  List.filled_by(count, person => Place { x: xs[person] - left, row: rows[person] })
}
