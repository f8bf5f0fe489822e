// Judges a diagram as a reader would, from just its boxes and its lines' SVG paths.

pub data Dot { x: F64, y: F64 }

// `from` and `to` are positions among the boxes.
pub data Line { from: Size, to: Size, is_partner: Bool, path: Text }

// `corners` has the top left of each box.
pub data Picture { corners: List<Dot>, lines: List<Line> }

const box_width = 148.0
const box_height = 70.0

fn number(text: Str) -> F64 { text.to_float() else panic("that's not a number: {text}") }

fn dot_from(text: Str) -> Dot {
  (x, y) = text.cut(',')
  Dot { x: number(x), y: number(y else "") }
}

fn distance(one: Dot, other: Dot) -> F64 { max((one.x - other.x).abs(), (one.y - other.y).abs()) }

fn along(controls: [Dot], share: F64) -> Dot {
  if controls.size == 1 { return controls[0] }
  between = List.filled_by(controls.size - 1, i => Dot {
    x: controls[i].x + (controls[i + 1].x - controls[i].x) * share,
    y: controls[i].y + (controls[i + 1].y - controls[i].y) * share,
  })

  along(between, share)
}

// Dots along a path, at most three pixels apart. It may have no break.
fn dots_on(path: Str) -> List<Dot> {
  words = path.split(' ').list()
  var dots: List<Dot> = [dot_from(words[0][1..])]
  for i in 1..words.size {
    (at, rest) = (dots[dots.size - 1], words[i][1..])
    controls: List<Dot> = match words[i][0] {
      'M' => {
        expect dot_from(rest) == at
        continue
      }
      'H' => [at, Dot { ..at, x: number(rest) }]
      'V' => [at, Dot { ..at, y: number(rest) }]
      'C' => [at, dot_from(rest), dot_from(words[i + 1]), dot_from(words[i + 2])]
      else => {
        expect words[i][0].is_digit()
        continue
      }
    }

    end = controls[controls.size - 1]
    steps = (controls.map(it => distance(at, it)).max() else 0.0).to_int_clamped(1, 100_000)
    for step in 1..steps { dots.push(along(controls, F64(step) / F64(steps))) }
    dots.push(end)
  }

  dots
}

fn is_near_box(dot: Dot, corner: Dot, slack: F64) -> Bool {
  corner.x - slack <= dot.x <= corner.x + box_width + slack
    and corner.y - slack <= dot.y <= corner.y + box_height + slack
}

fn Picture.is_parent(self, parent: Size, child: Size) -> Bool {
  @lines.any(it => not it.is_partner and it.from == parent and it.to == child)
}

fn Picture.is_childs_couple(self, couple: Line, child: Size) -> Bool {
  couple.is_partner and @is_parent(couple.from, child) and @is_parent(couple.to, child)
}

// Whether the dot is in the gap between two boxes that are side by side.
fn is_between(dot: Dot, one: Dot, other: Dot) -> Bool {
  one.y == other.y
    and (one.x - other.x).abs() < box_width * 2.0
    and min(one.x, other.x) + box_width <= dot.x <= max(one.x, other.x)
    and one.y <= dot.y <= one.y + box_height
}

// Returns everyone whom this parent's line joins, which includes a partner whom it hangs from.
fn Picture.check_parents_line(self, line: Line, dots: [Dot], all_dots: [List<Dot>]) -> List<Size> {
  var joined: List<Size> = [line.from, line.to], has_couple = false
  for i, couple in @lines {
    if not couple.is_partner { continue }
    hangs_from_it = all_dots[i].any(dot => distance(dot, dots[0]) < 2.0)
    if @is_childs_couple(couple, line.to) and (couple.from == line.from or couple.to == line.from) {
      has_couple = true
      if hangs_from_it { joined.extend([couple.from, couple.to]) }
    } else {
      expect not hangs_from_it
      expect not dots.any(dot => is_between(dot, @corners[couple.from], @corners[couple.to]))
    }
  }

  // A couple's child hangs from the line between them, and any other from its parent's box.
  (parent, child) = (@corners[line.from], @corners[line.to])
  expect if has_couple {
    joined.size == 4
  } else {
    is_near_box(dots[0], parent, 0.01) and dots[0].y == parent.y + box_height
  }

  expect distance(dots[dots.size - 1], Dot { x: child.x + box_width / 2.0, y: child.y }) < 0.01
  joined
}

// The squares of three pixels that a line can be seen in.
fn Picture.squares(self, dots: [Dot]) -> Set<(Int, Int)> {
  seen = dots.filter(dot => not @corners.any(corner => is_near_box(dot, corner, 0.0)))
  Set.of(seen.map(dot => ((dot.x / 3.0).to_int() else never, (dot.y / 3.0).to_int() else never)))
}

// Lines may cross, or fork from one start or end. But each has a stretch to itself.
fn Picture.check_can_be_followed(self, all_dots: [List<Dot>]) {
  squares = all_dots.map(dots => @squares(dots))
  ends = all_dots.map(dots => (dots[0], dots[dots.size - 1]))
  for i, (start, end) in ends {
    var own = copy squares[i]
    for j, (other_start, other_end) in ends {
      if ends[i] == ends[j] { continue }
      var shared = 0
      for square in squares[i] {
        if not squares[j].has(square) { continue }
        shared += 1
        _ = own.swap_remove(square)
      }

      expect start == other_start or end == other_end or shared * 2 < squares[i].size
    }

    expect own.size >= 4
  }
}

pub fn Picture.check(self) {
  for i, corner in @corners {
    for other in @corners[..i] {
      expect (corner.x - other.x).abs() > box_width or (corner.y - other.y).abs() > box_height
    }
  }

  all_dots = @lines.map(line => dots_on(line.path))
  for i, line in @lines {
    dots = all_dots[i]
    joined: List<Size> = if line.is_partner {
      ends = [dots[0], dots[dots.size - 1]]
      expect [line.from, line.to].all(it => ends.any(end => is_near_box(end, @corners[it], 0.01)))
      [line.from, line.to]
    } else {
      @check_parents_line(line, dots, all_dots)
    }

    for box, corner in @corners {
      expect joined.has(box) or not dots.any(dot => is_near_box(dot, corner, 8.0))
    }
  }

  @check_can_be_followed(all_dots)
}
