// Turns the family diagram's layout into boxes and lines, in the drawing's own pixels.
//
// A line goes straight down through a row, and only curves in the gap between two rows. Partners
// who can't be side by side are joined by a *bracket*, which has a track of its own under their
// row.
import ../../src/diagram { Link }
import ./tree_layout { Layout }

pub const box_width = 148.0
pub const box_height = 70.0
const column_width = 172.0
const margin = 36.0
const least_gap = 76.0
const track_height = 20.0

pub data Point { x: F64, y: F64 }

// `corners` has the top left of each person's box, and `paths` each link's line. A knot marks where
// children hang from a bracket, since other lines may cross it.
pub data Drawing {
  corners: List<Point>,
  paths: List<Text>,
  knots: List<Point>,
  width: F64,
  height: F64,
}

// It leaves the upper partner's box at `start_x`, and comes up to the other's at `end_x`.
data Bracket { start_x: F64, end_x: F64, knot_x: F64, track: Int }

// A line's way down. It starts `depth` below the top of `row`, and has an x for each row from
// there.
data Descent { row: Int, depth: F64, xs: List<F64> }

// `xs` has the middle of each box and lane, `tracks` counts each row's, and `brackets` is by link.
type Sheet {
  layout: Layout,
  xs: List<F64>,
  tracks: List<Int>,
  brackets: Map<Size, Bracket> = Map(),
}

fn Sheet.row(self, place: Size) -> Int { @layout.places[place].row }

fn Sheet.are_side_by_side(self, link: Link) -> Bool {
  @row(link.from) == @row(link.to) and (@xs[link.from] - @xs[link.to]).abs() < column_width * 1.1
}

fn Sheet.between(self, link: Link) -> F64 { (@xs[link.from] + @xs[link.to]) / 2.0 }

fn Sheet.upper_and_lower(self, link: Link) -> (Size, Size) {
  if @row(link.from) <= @row(link.to) { (link.from, link.to) } else { (link.to, link.from) }
}

// The point from one x to the other that's farthest from any that are `taken`.
fn clearest_point(taken: [F64], one: F64, other: F64) -> F64 {
  var xs = taken.filter(x => min(one, other) < x < max(one, other)) + [one, other]
  xs.sort_with((a, b) => a < b)
  var widest = 1
  for i in 2..xs.size {
    if xs[i] - xs[i - 1] > xs[widest] - xs[widest - 1] { widest = i }
  }

  (xs[widest - 1] + xs[widest]) / 2.0
}

// The narrowest get the highest tracks and the outermost spots on a box, so that they nest.
fn Sheet.add_brackets(edit self, links: [Link]) {
  // Where a line may come down from each row.
  var taken = List.filled(@tracks.size, List<F64>())
  for place, x in @xs { taken[@row(place)].push(x) }
  var apart = List<Size>(), counts = List.filled(@xs.size, 0)
  for i, link in links {
    if not link.is_partner { continue }
    if @are_side_by_side(link) {
      taken[@row(link.from)].push(@between(link))
    } else {
      apart.push(i)
      for person in [link.from, link.to] { counts[person] += 1 }
    }
  }

  widths = links.map(link => (@xs[link.from] - @xs[link.to]).abs())
  apart.sort_with((a, b) => widths[a] < widths[b])
  var spots_left = copy counts, feet = List<(Size, Int, F64)>()
  for i in apart {
    ((upper, lower), lanes) = (@upper_and_lower(links[i]), @layout.routes[i].lanes)
    var spots = List<F64>()
    for (person, toward) in [(upper, lanes.first() else lower), (lower, lanes.last() else upper)] {
      reach = box_width * 0.4 * F64(spots_left[person]) / F64(counts[person] + 1)
      spots_left[person] -= 1
      spot = @xs[person] + if @xs[toward] < @xs[person] { -reach } else { reach }
      spots.push(spot)
      taken[@row(person)].push(spot)
    }

    @tracks[@row(lower)] += 1
    @brackets[i] = Bracket {
      start_x: spots[0],
      end_x: spots[1],
      knot_x: 0.0,
      track: @tracks[@row(lower)],
    }

    feet.push((i, @row(lower), lanes.last().map(lane => @xs[lane]) else spots[0]))
  }

  for (i, row, foot_x) in feet {
    edit bracket = @brackets.get(i) else never
    bracket.knot_x = clearest_point(taken[row], foot_x, bracket.end_x)
    taken[row].push(bracket.knot_x)
  }
}

fn Bracket.depth(self) -> F64 { box_height + F64(@track) * track_height }

// Partners who are side by side have none.
fn Sheet.descent(self, links: [Link], i: Size) -> Descent? {
  (link, route) = (links[i], @layout.routes[i])
  lane_xs = route.lanes.map(lane => @xs[lane])
  if link.is_partner {
    (bracket, (upper, _)) = (try @brackets.get(i), @upper_and_lower(link))
    return Descent { row: @row(upper), depth: box_height, xs: [bracket.start_x] + lane_xs }
  }

  // A couple's child hangs from the line between them, and any other from its parent's box.
  (depth, x) = match route.couple {
    none => (box_height, @xs[link.from])
    some(couple) => match @brackets.get(couple) {
      none => (box_height / 2.0, @between(links[couple]))
      some(bracket) => (bracket.depth(), bracket.knot_x)
    }
  }

  Descent { row: @row(link.to) - route.lanes.size - 1, depth, xs: [x] + lane_xs + [@xs[link.to]] }
}

// A row's boxes start at `top`, and its tracks end at `bottom`.
data Band { top: F64, bottom: F64 }

// A wide curve flattens soon after it leaves a box, and would graze the next one in a small gap.
fn gap_for(curve_width: F64) -> F64 { (3.0 * curve_width.sqrt()).round() }

fn Sheet.bands(self, descents: [Descent?]) -> List<Band> {
  var gaps = List.filled(@tracks.size, least_gap)
  for descent in descents {
    Descent { row, xs, .. } = descent else continue
    for i in 1..xs.size {
      gaps[row + i - 1] = max(gaps[row + i - 1], gap_for((xs[i] - xs[i - 1]).abs()))
    }
  }

  var bands = List<Band>(), top = margin
  for row, count in @tracks {
    // Lines go on past the last track before they fork, or they'd seem to hang from it.
    bottom = top + box_height + if count == 0 { 0.0 } else { F64(count + 1) * track_height }
    bands.push(Band { top, bottom })
    top = bottom + gaps[row]
  }

  bands
}

fn Descent.start(self, bands: [Band]) -> Point { Point { x: @xs[0], y: bands[@row].top + @depth } }

fn Descent.path(self, bands: [Band]) -> Text {
  start = @start(bands)
  var pieces = List<Text>()
  if start.y < bands[@row].bottom { pieces.push("M{start.x},{start.y}") }
  for i in 1..@xs.size {
    (from, to, bottom, top) = (@xs[i - 1], @xs[i], bands[@row + i - 1].bottom, bands[@row + i].top)
    if not pieces.is_empty() { pieces.push("V{bottom}") }
    bend = (bottom + top) / 2.0
    pieces.push("M{from},{bottom} C{from},{bend} {to},{bend} {to},{top}")
  }

  pieces.join(" ")
}

pub fn draw(count: Size, links: [Link]) -> Drawing {
  layout = tree_layout.arrange(count, links)
  xs = layout.places.map(place => margin + place.x * column_width + box_width / 2.0)
  rows = (layout.places.map(place => place.row).max() else 0) + 1
  var sheet = Sheet { layout, xs, tracks: List.filled(rows, 0) }
  sheet.add_brackets(links)
  descents = List.filled_by(links.size, i => sheet.descent(links, i))
  bands = sheet.bands(descents)

  var paths = List<Text>(), knots = List<Point>()
  for i, link in links {
    top = bands[sheet.row(sheet.upper_and_lower(link).1)].top
    descent = descents[i] else {
      paths.push("M{xs[link.from]},{top + box_height / 2.0} H{xs[link.to]}")
      continue
    }

    var path = descent.path(bands)
    if sheet.brackets.get(i) is some(bracket) {
      path.add(" V{top + bracket.depth()} H{bracket.end_x} V{top + box_height}")
    } else if layout.routes[i].couple is some(couple) and sheet.brackets.has(couple) {
      knots.push(descent.start(bands))
    }

    paths.push(path)
  }

  Drawing {
    corners: List.filled_by(count, person => Point {
      x: xs[person] - box_width / 2.0,
      y: bands[sheet.row(person)].top,
    }),
    paths,
    knots,
    width: (xs.max() else 0.0) + box_width / 2.0 + margin,
    height: bands[rows - 1].bottom + margin,
  }
}
