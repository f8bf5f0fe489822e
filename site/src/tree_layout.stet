// Where each person goes in the family diagram. A person is known by their position in a list.
//
// Everyone is in a row below their parents, and beside their partners if they can be, so a row may
// mix generations. Couples stay side by side as a household. The rows are then swept down and up a
// few times, moving children under their parents and parents over their children.
//
// A line that has to pass a row gets a *lane* there, which is placed as a very thin household would
// be. So it goes behind no box, and between no couple. Lanes are numbered after the people.
import ../../src/diagram { Link }

// `x` counts in columns and may fall between two. The least `x` and the least `row` are both 0.
pub data Place { x: F64, row: Int }

// The lanes that a link's line goes down, from the top. A couple's child has the position of the
// `couple`'s own link, and hangs from that line. Partners in different rows meet under the lower.
pub data Route { couple: Size? = none, lanes: List<Size> = [] }

// `places` has the people and then the lanes, and `routes` is in the order of the links.
pub data Layout { places: List<Place>, routes: List<Route> }

const sweeps = 6
const gap_between_clusters = 0.2

// What moves along a row as one: a household, or a single lane.
type Cluster { members: List<Size>, row: Int, is_lane: Bool = false }

// How far it reaches beyond the middle of its first or last member.
fn Cluster.overhang(self) -> F64 {
  if @is_lane { 0.0 } else { 0.5 }
}

type Graph { parents: List<List<Size>>, children: List<List<Size>>, partners: List<List<Size>> }

fn Graph.new(count: Size, links: [Link]) -> Graph {
  nobody = List.filled(count, List<Size>())
  var graph = Graph { parents: nobody, children: nobody, partners: nobody }
  for link in links {
    if link.is_partner {
      graph.partners[link.from].push(link.to)
      graph.partners[link.to].push(link.from)
    } else {
      graph.children[link.from].push(link.to)
      graph.parents[link.to].push(link.from)
    }
  }

  graph
}

// Puts each person one row from whoever they're first reached through.
fn Graph.rough_rows(self) -> List<Int> {
  var rows = List<Int?>.filled(@parents.size, none), waiting = Deque<(Size, Int)>()
  for start in 0..rows.size {
    waiting.push_back((start, 0))
    while waiting.pop_front() is some((person, row)) {
      if rows[person] is not none { continue }
      rows[person] = row
      for partner in @partners[person] { waiting.push_back((partner, row)) }
      for parent in @parents[person] { waiting.push_back((parent, row - 1)) }
      for child in @children[person] { waiting.push_back((child, row + 1)) }
    }
  }

  rows.map(row => row else panic("everyone is a start"))
}

// Whether one has to be in a higher row than the other, given the partners who are to be `level`.
fn Graph.is_above(self, level: [List<Size>], one: Size, other: Size) -> Bool {
  var is_seen = List.filled(level.size, [false, false]), waiting: List<(Size, Int)> = [(one, 0)]
  while waiting.pop() is some((person, has_gone_down)) {
    if is_seen[person][has_gone_down] { continue }
    is_seen[person][has_gone_down] = true
    for partner in level[person] { waiting.push((partner, has_gone_down)) }
    for child in @children[person] { waiting.push((child, 1)) }
  }

  is_seen[other][1]
}

// Each person's partners who can share their row. That's all, unless it would put someone level
// with their own ancestor, as when a father and his son marry a daughter and her mother.
fn Graph.level_partners(self) -> List<List<Size>> {
  var level = List.filled(@partners.size, List<Size>())
  for one, partners in @partners {
    for other in partners {
      if one < other and not @is_above(level, one, other) and not @is_above(level, other, one) {
        level[one].push(other)
        level[other].push(one)
      }
    }
  }

  level
}

// Where generations have mixed, someone may have to move down, to be below all of their parents or
// beside their partner. Nobody has to be above themselves, so this ends.
fn Graph.rows(self, level: [List<Size>]) -> List<Int> {
  var rows = @rough_rows(), has_moved = true
  while has_moved {
    has_moved = false
    for person, parents in @parents {
      wanted = parents.map(it => rows[it] + 1) + level[person].map(it => rows[it])
      if wanted.max() is some(row) and rows[person] < row {
        rows[person] = row
        has_moved = true
      }
    }
  }

  top = rows.min() else 0
  rows.map(row => row - top)
}

// Those in the same row who are this person's partner, or have a child with them.
fn Graph.mates(self, rows: [Int], person: Size) -> List<Size> {
  var mates = List<Size>()
  for other in @partners[person] + @children[person].flat_map(child => @parents[child]) {
    if other != person and rows[other] == rows[person] and not mates.has(other) {
      mates.push(other)
    }
  }

  mates
}

// Lines up those whom `neighbors` connect. Each person comes with everyone in their `party`.
// Starting from those who have the fewest neighbors puts someone who has two between them.
fn line_up(neighbors: [List<Size>], party: fn(Size) -> List<Size>) -> List<List<Size>> {
  var lines = List<List<Size>>(), is_placed = List.filled(neighbors.size, false)
  for first in List.filled_by(neighbors.size, it => it).sorted_by(it => neighbors[it].size) {
    var line = List<Size>(), waiting: List<Size> = [first]
    while waiting.pop() is some(person) {
      if is_placed[person] { continue }
      for member in party(person) {
        is_placed[member] = true
        line.push(member)
        waiting.extend(neighbors[member])
      }
    }

    if not line.is_empty() { lines.push(line) }
  }

  lines
}

// Partners are lined up first, so that a child's other parent never comes between them.
fn Graph.households(self, rows: [Int], level: [List<Size>]) -> List<Cluster> {
  var parties = List.filled(rows.size, List<Size>())
  for party in line_up(level, person => [person]) {
    for person in party {
      parties[person] = if party.last() == person { party.reversed() } else { party }
    }
  }

  mates = List.filled_by(rows.size, person => @mates(rows, person))
  line_up(mates, person => parties[person])
    .map(members => Cluster { members, row: rows[members[0]] })
    .sorted_by(household => household.members.min() else 0)
}

// The people and the lanes, each joined to what's in the next row up and down.
type Web {
  rows: List<Int>,
  above: List<List<Size>>,
  below: List<List<Size>>,
  next_lanes: Map<List<Size>, Size> = Map(),  // by what they come down from
}

fn Web.join(edit self, uppers: [Size], lower: Size) {
  for upper in uppers {
    if @above[lower].has(upper) { continue }
    @above[lower].push(upper)
    @below[upper].push(lower)
  }
}

fn Web.add_lane(edit self, uppers: [Size]) -> Size {
  lane = @rows.size
  @rows.push(@rows[uppers[0]] + 1)
  @above.push([])
  @below.push([])
  @join(uppers, lane)
  lane
}

// Returns the lanes from a parent or a couple to their child. Brothers and sisters share them.
fn Web.descend(edit self, parents: [Size], child: Size) -> List<Size> {
  var lanes = List<Size>(), uppers: List<Size> = parents
  for _ in @rows[parents[0]] + 1..@rows[child] {
    lane = @next_lanes.get(uppers) else @add_lane(uppers)
    @next_lanes[uppers] = lane
    lanes.push(lane)
    uppers = [lane]
  }

  @join(uppers, child)
  lanes
}

fn Web.route(edit self, graph: Graph, links: [Link]) -> List<Route> {
  var routes = List.filled(links.size, Route {})

  // By two partners, the position of their link, and the two in one row whom its line comes up to.
  var couples = Map<(Size, Size), (Size, List<Size>)>()
  for i, link in links {
    if not link.is_partner { continue }
    var ends = [link.from, link.to].sorted_by(person => @rows[person])
    for _ in @rows[ends[0]]..@rows[ends[1]] {
      ends[0] = @add_lane([ends[0]])
      routes[i].lanes.push(ends[0])
    }

    for pair in [(link.from, link.to), (link.to, link.from)] { couples[pair] = (i, ends) }
  }

  for i, link in links {
    if link.is_partner { continue }
    routes[i] = match graph.parents[link.to]
        .filter_map(it => couples.get((link.from, it)))
        .first() {
      some((couple, ends)) => Route { couple, lanes: @descend(ends, link.to) }
      none => Route { lanes: @descend([link.from], link.to) }
    }
  }

  routes
}

// Where a cluster's middle would like to be, and how much that matters.
data Wish { x: F64, weight: F64 }

fn mean_x(xs: [F64], people: [Size]) -> F64? {
  if people.is_empty() { none } else { people.sum(person => xs[person]) / F64(people.size) }
}

// It follows its members' `first` links, such as to their parents. With none of those it follows
// the `second`, but gives way to its neighbors.
fn Cluster.wish(self, xs: [F64], first: [List<Size>], second: [List<Size>]) -> Wish {
  if mean_x(xs, @members.flat_map(member => first[member])) is some(x) {
    return Wish { x, weight: 1.0 }
  }

  fallback =
    mean_x(xs, @members.flat_map(member => second[member])) else mean_x(xs, @members) else 0.0
  Wish { x: fallback, weight: 0.05 }
}

// Turns a couple round if their lines to their own parents would cross.
fn Cluster.face_parents(edit self, xs: [F64], web: Web) {
  above = @members.filter_map(member => mean_x(xs, web.above[member]))
  if above.first() is some(left) and above.last() is some(right) and left > right {
    @members.reverse()
  }
}

// A run of clusters that touch, and so move as one.
data Run { count: Int, start: F64, weight: F64 }

// Places one row's clusters in order, as near to their wishes as they can be without overlapping.
fn place_row(edit xs: List<F64>, clusters: [Cluster], wishes: [Wish]) {
  var runs = List<Run>(), offsets = List<F64>(), width = 0.0
  for i, cluster in clusters {
    (first, length) = (width + cluster.overhang(), F64(cluster.members.size - 1))
    offsets.push(first)
    middle = first + length / 2.0
    width = first + length + cluster.overhang() + gap_between_clusters
    var run = Run { count: 1, start: wishes[i].x - middle, weight: wishes[i].weight }
    while runs.last() is some(last) and last.start > run.start {
      weight = last.weight + run.weight
      start = (last.start * last.weight + run.start * run.weight) / weight
      run = Run { count: last.count + run.count, start, weight }
      _ = runs.pop()
    }

    runs.push(run)
  }

  starts = runs.flat_map(run => List.filled(run.count, run.start))
  for i, cluster in clusters {
    for seat, member in cluster.members { xs[member] = starts[i] + offsets[i] + F64(seat) }
  }
}

// Sorts a row by where its clusters' `first` links lead, and places it. A cluster that has no
// such link keeps its turn in the row, so an in-law's parents stay where the other sweep put them.
fn settle_row(
  edit xs: List<F64>,
  edit clusters: List<Cluster>,
  first: [List<Size>],
  second: [List<Size>],
) {
  turns = List
    .filled_by(clusters.size, turn => turn)
    .filter(turn => clusters[turn].members.any(member => not first[member].is_empty()))
  var linked = turns.map(turn => clusters[turn])
  linked.sort_with((a, b) => a.wish(xs, first, second).x < b.wish(xs, first, second).x)
  for i, turn in turns { clusters[turn] = linked[i] }
  wishes = clusters.map(cluster => cluster.wish(xs, first, second))
  place_row(edit xs, clusters, wishes)
}

pub fn arrange(count: Size, links: [Link]) -> Layout {
  graph = Graph(count, links)
  level = graph.level_partners()
  (rows, nothing) = (graph.rows(level), List.filled(count, List<Size>()))
  var web = Web { rows, above: nothing, below: nothing }
  routes = web.route(graph, links)
  var by_row = List.filled((rows.max() else 0) + 1, List<Cluster>())
  for household in graph.households(rows, level) { by_row[household.row].push(household) }
  for lane in count..web.rows.size {
    by_row[web.rows[lane]].push(Cluster { members: [lane], row: web.rows[lane], is_lane: true })
  }

  var xs = List.filled(web.rows.size, 0.0)
  for _ in 0..sweeps {
    for row in 0..by_row.size {
      for edit cluster in by_row[row] { cluster.face_parents(xs, web) }
      settle_row(edit xs, edit by_row[row], web.above, web.below)
    }

    for row in reverse 0..by_row.size {
      settle_row(edit xs, edit by_row[row], web.below, web.above)
    }
  }

  left = xs.min() else 0.0
  Layout {
    places: List.filled_by(xs.size, i => Place { x: xs[i] - left, row: web.rows[i] }),
    routes,
  }
}
