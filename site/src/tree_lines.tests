import ../../share/picture { Dot, Line, Picture }

fn picture_of(count: Size, links: [Link]) -> Picture {
  drawing = draw(count, links)
  Picture {
    corners: drawing.corners.map(point => Dot { x: point.x, y: point.y }),
    lines: List.filled_by(links.size, i => Line {
      from: links[i].from,
      to: links[i].to,
      is_partner: links[i].is_partner,
      path: drawing.paths[i],
    }),
  }
}

const people = 10

type Someone = Int where 0 <= it < people

type Drawn =
  | parent(Someone, Someone)
  | partners(Someone, Someone)
  | couples_child(Someone, Someone, Someone)

// Parents are numbered before their children, since nobody is their own ancestor. `seats` then
// shuffles everyone, as their names would.
fn links_from(drawn: [Drawn], seats: [u8]) -> List<Link> {
  var wanted = List<(Someone, Someone, Bool)>()
  for it in drawn {
    match it {
      :parent(a, b) => wanted.push((a, b, false))
      :partners(a, b) => wanted.push((a, b, true))
      :couples_child(a, b, c) => {
        [one, other, child] = [a, b, c].sorted() else never
        wanted.extend([(one, other, true), (one, child, false), (other, child, false)])
      }
    }
  }

  order = List.filled_by(people, person => person).sorted_by(person => seats[person])
  var links = List<Link>(), pairs = Set<(Int, Int)>()
  for (a, b, is_partner) in wanted {
    if a != b and pairs.add((min(a, b), max(a, b))) {
      links.push(Link { from: order[min(a, b)], to: order[max(a, b)], is_partner })
    }
  }

  links
}

test "in any small family, every tie can be followed and no other is suggested" (
  drawn: [Drawn; 5],
  seats: [u8; people],
) {
  set_time_limit(5m)
  picture_of(people, links_from(drawn, seats)).check()
}

test "and in any tangled one" (drawn: [Drawn; 14], seats: [u8; people]) {
  set_time_limit(5m)
  picture_of(people, links_from(drawn, seats)).check()
}

fn parent(from: Size, to: Size) -> Link { Link { from, to, is_partner: false } }

fn partner(from: Size, to: Size) -> Link { Link { from, to, is_partner: true } }

test "a third partner's child hangs from a knot, and a line that crosses there forks well below" {
  // 0's partners are 1, 2 and 3. 4 is her child with 2, and 5 with 3.
  links = [
    partner(0, 1), partner(0, 2), partner(0, 3), parent(0, 4), parent(2, 4), parent(0, 5),
    parent(3, 5),
  ]
  drawing = draw(6, links)
  expect drawing.corners[..4].map(it => it.x.round()) == [208.0, 36.0, 552.0, 380.0]

  // The boxes end at 106, and the bracket's track is at 126.
  expect drawing.paths[1].contains(" V126 H")
  expect drawing.knots.size > 0 and drawing.knots.all(knot => knot.y == 126.0)
  expect drawing.paths[3].starts_with("M{drawing.knots[0].x},126 V146 ")
  expect drawing.paths[5].contains(",71 V146 ")
  picture_of(6, links).check()
}

test "the lines to many children are clear of the boxes that they pass" {
  picture_of(81, List.filled_by(80, child => parent(0, child + 1))).check()
}

test "a thousand people can be drawn, in each extreme shape" {
  set_time_limit(2m)
  shape = each("line", "line of couples", "everyone's parent", "everyone's partner")
  var links = List<Link>()
  for person in 1..1024 {
    links.extend(match shape {
      "line" => [parent(person - 1, person)]
      "line of couples" => if person % 2 == 1 {
        [partner(person - 1, person)]
      } else {
        [parent(person - 1, person), parent(person - 2, person)]
      }
      "everyone's parent" => [parent(0, person), parent(person - 1, person)][..min(person, 2)]
      else => [partner(0, person)]
    })
  }

  drawing = draw(1024, links)
  expect drawing.corners.size == 1024 and drawing.paths.size == links.size
}
