// Where each person goes in the family diagram. A person is known by their position in a list.
//
// Each generation has a row, and couples stay side by side as a household. The rows are then swept
// down and up a few times, moving children under their parents and parents over their children.
import ../../src/diagram { Link }

// `x` counts in columns and may fall between two. The least `x` and the least `row` are both 0.
pub data Place { x: F64, row: Int }

const sweeps = 6
const gap_between_households = 0.2

type Household { members: List<Size>, row: Int }

type Graph { parents: List<List<Size>>, children: List<List<Size>>, partners: List<List<Size>> }

fn Graph.new(count: Size, links: [Link]) -> Graph {
  nobody = List.filled(count, List<Size>())
  var graph = Graph { parents: nobody, children: nobody, partners: nobody }
  for link in links {
    if link.is_partner {
      graph.partners[link.from].push(link.to)
      graph.partners[link.to].push(link.from)
    } else {
      graph.children[link.from].push(link.to)
      graph.parents[link.to].push(link.from)
    }
  }

  graph
}

// Puts each person one row from whoever they're first reached through.
fn Graph.rough_rows(self) -> List<Int> {
  var rows = List<Int?>.filled(@parents.size, none), waiting = Deque<(Size, Int)>()
  for start in 0..rows.size {
    waiting.push_back((start, 0))
    while waiting.pop_front() is some((person, row)) {
      if rows[person] is not none { continue }
      rows[person] = row
      for partner in @partners[person] { waiting.push_back((partner, row)) }
      for parent in @parents[person] { waiting.push_back((parent, row - 1)) }
      for child in @children[person] { waiting.push_back((child, row + 1)) }
    }
  }

  rows.map(row => row else panic("everyone is a start"))
}

// Where generations have mixed, a child may have to move down to be below all of their parents.
// Nobody is their own ancestor, so this ends.
fn Graph.rows(self) -> List<Int> {
  var rows = @rough_rows(), has_moved = true
  while has_moved {
    has_moved = false
    for child, parents in @parents {
      lowest = parents.map(parent => rows[parent]).max() else continue
      if rows[child] <= lowest {
        rows[child] = lowest + 1
        has_moved = true
      }
    }
  }

  top = rows.min() else 0
  rows.map(row => row - top)
}

// Those in the same row who are this person's partner, or have a child with them.
fn Graph.mates(self, rows: [Int], person: Size) -> List<Size> {
  var mates = List<Size>()
  for other in @partners[person] + @children[person].flat_map(child => @parents[child]) {
    if other != person and rows[other] == rows[person] and not mates.has(other) {
      mates.push(other)
    }
  }

  mates
}

// Starting from those who have the fewest mates puts someone who has two between them.
fn Graph.households(self, rows: [Int]) -> List<Household> {
  mates = List.filled_by(rows.size, person => @mates(rows, person))
  var households = List<Household>(), is_housed = List.filled(rows.size, false)
  for first in List.filled_by(rows.size, person => person).sorted_by(person => mates[person].size) {
    var members = List<Size>(), waiting: List<Size> = [first]
    while waiting.pop() is some(person) {
      if is_housed[person] { continue }
      is_housed[person] = true
      members.push(person)
      waiting.extend(mates[person])
    }

    if not members.is_empty() { households.push(Household { members, row: rows[first] }) }
  }

  households.sorted_by(household => household.members.min() else 0)
}

// Where a household's middle would like to be, and how much that matters.
data Wish { x: F64, weight: F64 }

fn mean_x(xs: [F64], people: [Size]) -> F64? {
  if people.is_empty() { none } else { people.sum(person => xs[person]) / F64(people.size) }
}

// It follows its members' `first` links, such as to their parents. With none of those it follows
// the `second`, but gives way to its neighbors.
fn Household.wish(self, xs: [F64], first: [List<Size>], second: [List<Size>]) -> Wish {
  if mean_x(xs, @members.flat_map(member => first[member])) is some(x) {
    return Wish { x, weight: 1.0 }
  }

  fallback =
    mean_x(xs, @members.flat_map(member => second[member])) else mean_x(xs, @members) else 0.0
  Wish { x: fallback, weight: 0.05 }
}

// Turns a couple round if their lines to their own parents would cross.
fn Household.face_parents(edit self, xs: [F64], graph: Graph) {
  above = @members.filter_map(member => mean_x(xs, graph.parents[member]))
  if above.first() is some(left) and above.last() is some(right) and left > right {
    @members.reverse()
  }
}

// A run of households that touch, and so move as one.
data Run { count: Int, start: F64, weight: F64 }

// Places one row's households in order, as near to their wishes as they can be without overlapping.
fn place_row(edit xs: List<F64>, households: [Household], wishes: [Wish]) {
  var runs = List<Run>(), offsets = List<F64>(), width = 0.0
  for i, household in households {
    offsets.push(width)
    middle = width + F64(household.members.size - 1) / 2.0
    width += F64(household.members.size) + gap_between_households
    var run = Run { count: 1, start: wishes[i].x - middle, weight: wishes[i].weight }
    while runs.last() is some(last) and last.start > run.start {
      weight = last.weight + run.weight
      start = (last.start * last.weight + run.start * run.weight) / weight
      run = Run { count: last.count + run.count, start, weight }
      _ = runs.pop()
    }

    runs.push(run)
  }

  starts = runs.flat_map(run => List.filled(run.count, run.start))
  for i, household in households {
    for seat, member in household.members { xs[member] = starts[i] + offsets[i] + F64(seat) }
  }
}

// Sorts a row by where its households' `first` links lead, and places it. A household that has no
// such link keeps its turn in the row, so an in-law's parents stay where the other sweep put them.
fn settle_row(
  edit xs: List<F64>,
  edit households: List<Household>,
  first: [List<Size>],
  second: [List<Size>],
) {
  turns = List
    .filled_by(households.size, turn => turn)
    .filter(turn => households[turn].members.any(member => not first[member].is_empty()))
  var linked = turns.map(turn => households[turn])
  linked.sort_with((a, b) => a.wish(xs, first, second).x < b.wish(xs, first, second).x)
  for i, turn in turns { households[turn] = linked[i] }
  wishes = households.map(household => household.wish(xs, first, second))
  place_row(edit xs, households, wishes)
}

pub fn arrange(count: Size, links: [Link]) -> List<Place> {
  graph = Graph(count, links)
  rows = graph.rows()
  var by_row = List.filled((rows.max() else 0) + 1, List<Household>()), xs = List.filled(count, 0.0)
  for household in graph.households(rows) { by_row[household.row].push(household) }
  for _ in 0..sweeps {
    for row in 0..by_row.size {
      for edit household in by_row[row] { household.face_parents(xs, graph) }
      settle_row(edit xs, edit by_row[row], graph.parents, graph.children)
    }

    for row in reverse 0..by_row.size {
      settle_row(edit xs, edit by_row[row], graph.children, graph.parents)
    }
  }

  left = xs.min() else 0.0
  List.filled_by(count, person => Place { x: xs[person] - left, row: rows[person] })
}
