fn parent(from: Size, to: Size) -> Link { Link { from, to, is_partner: false } }

fn partner(from: Size, to: Size) -> Link { Link { from, to, is_partner: true } }

fn people_in(count: Size, links: [Link]) -> List<Place> { arrange(count, links).places[..count] }

fn is_near(x: F64, wanted: F64) -> Bool { (x - wanted).abs() < 0.001 }

test "a couple sits side by side, over the middle of their children" {
  links = [partner(0, 1), parent(0, 2), parent(1, 2), parent(0, 3), parent(1, 3)]
  places = people_in(4, links)
  expect places.map(place => place.row) == [0, 0, 1, 1]
  expect is_near((places[0].x - places[1].x).abs(), 1.0)
  expect is_near(places[0].x + places[1].x, places[2].x + places[3].x)
}

test "someone sits between their partner and their child's other parent" {
  places = people_in(4, [partner(0, 1), parent(0, 3), parent(2, 3)])
  expect is_near(places[0].x * 2.0, places[1].x + places[2].x)
}

test "cousins stay on their own parent's side" {
  places = people_in(7, [
    parent(0, 1), parent(0, 2), parent(2, 3), parent(1, 4), parent(2, 5), parent(1, 6),
  ])
  expect places[1].x < places[2].x
  expect max(places[4].x, places[6].x) < min(places[3].x, places[5].x)
}

test "there's a place for one person, or for none" {
  expect people_in(1, []) == [Place { x: 0.0, row: 0 }] and people_in(0, []).is_empty()
}

type Someone = Int where 0 <= it < 12

test "in any family, no two boxes overlap and each child is below their parents" (
  drawn: List<(Someone, Someone, Bool)>,
) {
  // Parents come first in the list, since nobody is their own ancestor.
  links = drawn
    .filter(((a, b, _)) => a != b)
    .map(((a, b, is_partner)) => Link { from: min(a, b), to: max(a, b), is_partner })
  places = people_in(12, links)
  for link in links {
    expect link.is_partner or places[link.from].row < places[link.to].row
  }

  for i, one in places {
    expect one.x >= 0.0 and one.row >= 0
    for other in places[..i] {
      expect one.row != other.row or (one.x - other.x).abs() > 0.999
    }
  }
}

test "an in-law's parent goes where their line crosses no other" {
  // 0's children are 1 and 2, whose children are 3 and 4. 6 is the parent of 3's partner, 5.
  places = people_in(7, [
    parent(0, 1), parent(0, 2), parent(1, 3), parent(2, 4), partner(3, 5), parent(6, 5),
  ])
  for (elder, child) in [(1, 3), (2, 4)] {
    expect (places[6].x < places[elder].x) == (places[5].x < places[child].x)
  }
}

test "someone moves down to be beside their partner, unless that's their own descendant" {
  // 2 is the uncle of 3, whose partner is 5. His own partner, 6, is 5's sister.
  crossed = [
    parent(0, 1), parent(0, 2), parent(1, 3), parent(4, 5), parent(4, 6), partner(3, 5),
    partner(2, 6),
  ]
  places = people_in(7, crossed)
  expect places[2].row == places[6].row and is_near((places[2].x - places[6].x).abs(), 1.0)
  expect people_in(3, [parent(0, 1), parent(1, 2), partner(0, 2)]).map(it => it.row) == [0, 1, 2]
}

test "a partner comes before the other parents of someone's children" {
  places = people_in(6, [parent(0, 4), parent(1, 4), parent(1, 5), parent(2, 5), partner(1, 3)])
  expect is_near((places[1].x - places[3].x).abs(), 1.0)
}
