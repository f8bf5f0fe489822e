import ../../share/picture { Dot, Line, Picture }

fn picture_of(count: Size, links: [Link]) -> Picture {
  points = tree_layout.arrange(count, links).map(corner)
  Picture {
    corners: points.map(point => Dot { x: point.x, y: point.y }),
    lines: links.map(link => Line {
      from: link.from,
      to: link.to,
      is_partner: link.is_partner,
      path: path_for(points, links, link),
    }),
  }
}

const people = 10

type Someone = Int where 0 <= it < people

type Drawn =
  | parent(Someone, Someone)
  | partners(Someone, Someone)
  | couples_child(Someone, Someone, Someone)

// Parents are numbered before their children, since nobody is their own ancestor. `seats` then
// shuffles everyone, as their names would.
fn links_from(drawn: [Drawn], seats: [u8]) -> List<Link> {
  var wanted = List<(Someone, Someone, Bool)>()
  for it in drawn {
    match it {
      :parent(a, b) => wanted.push((a, b, false))
      :partners(a, b) => wanted.push((a, b, true))
      :couples_child(a, b, c) => {
        [one, other, child] = [a, b, c].sorted() else never
        wanted.extend([(one, other, true), (one, child, false), (other, child, false)])
      }
    }
  }

  order = List.filled_by(people, person => person).sorted_by(person => seats[person])
  var links = List<Link>(), pairs = Set<(Int, Int)>()
  for (a, b, is_partner) in wanted {
    if a != b and pairs.add((min(a, b), max(a, b))) {
      links.push(Link { from: order[min(a, b)], to: order[max(a, b)], is_partner })
    }
  }

  links
}

test "in any small family, every tie can be followed and no other is suggested" (
  drawn: [Drawn; 5],
  seats: [u8; people],
) {
  set_time_limit(5m)
  picture_of(people, links_from(drawn, seats)).check()
}

test "and in any tangled one" (drawn: [Drawn; 14], seats: [u8; people]) {
  set_time_limit(5m)
  picture_of(people, links_from(drawn, seats)).check()
}
