import test_tabs { BrowserTab, css }
import server/scenarios
import ../share/picture { Dot, Line, Picture }
import ./kinship { ties_from }
import ./main { play }
import ./sample_families { Home, home, sample_family }
import ./test_helpers {
  Actor, agree, circle, confirm_by, organizer, proposed, relative, remembered, share,
}
import ./ties { Relation }
import ./sharing

with scenarios, test_tabs

fn marked(tab: BrowserTab, mark: Str) -> List<Text> { tab.texts(css(".member.mark-{mark} .name")) }

test "the diagram marks each relative by what they get of the reader's details" {
  play(() => {
    cast = sample_family()
    di = cast.get("Di").client
    di.send(Server.sharing.set_blocked(cast.get("Lee").id, true))
    tab = di.open_tab("/diagram")
    expect tab.is_visible("Showing 12 of 14 people.")
    expect marked(tab, "you") == ["Di Hale"] and marked(tab, "blocked") == ["Lee Tanaka"]
    expect marked(tab, "address") == ["Ben Hale", "Flo Novak", "Kit Novak"]
    expect marked(tab, "other") == ["Ann Hale", "Cy Moreno", "Jo Okafor"]
    expect marked(tab, "nothing") == ["Max Okafor", "Pat Moreno"]
    expect marked(tab, "remembered") == ["Arthur Hale", "Rose Hale"]

    tab.click("Cousins")
    expect tab.is_visible("Showing 10 of 14 people.") and marked(tab, "nothing").is_empty()
    tab.click(css(".member .name", text: "Ben Hale"))
    expect tab.address() == "/people/{cast.get("Ben").id}"
  })
}

test "the diagram has a line for each tie that counts, and none for a request or a separation" {
  play(() => {
    cast = sample_family()
    (cy, zed) = (cast.get("Cy"), cast.get("Zed"))
    zed.client.send(Server.ties.propose(zed.id, :parent, cy.id))
    tab = zed.client.open_tab("/diagram")
    expect tab.has_text(css("main"), "there are none here yet")

    tab.visit("/people/{cy.id}")
    tab.click("See in the diagram")
    tab.click("Close family")
    expect tab.is_visible("Cy Moreno's family")
    lines = [
      "Ann Hale is a parent of Cy Moreno",
      "Cy Moreno and Jo Okafor are partners",
      "Pat Moreno is a parent of Cy Moreno",
    ]
    expect tab.count(css(".tree path")) == lines.size
    for line in lines {
      expect tab.count(css(".tree path[aria-label='{line}']")) == 1
    }
  })
}

test "offline relatives are drawn as living people, who see nothing" {
  play(() => {
    Home { ben, mia_id, .. } = home()
    share(ben, circle(:everyone))
    ben.client.send(Server.sharing.set_blocked(mia_id, true))
    tab = ben.client.open_tab("/diagram")
    expect marked(tab, "nothing") == ["Nell"] and marked(tab, "blocked") == ["Mia"]
    expect marked(tab, "address") == ["Ann", "Cy", "Pat"]
  })
}

fn box_at(tab: BrowserTab, mark: Str, side: Str) -> F64 {
  tab.attribute(css(".member.mark-{mark} rect"), side)?.to_float() else panic("that's a number")
}

test "a parent's line runs from the bottom of their box to the top of their child's" {
  play(() => {
    (ann, bo) = (relative("Ann"), relative("Bo"))
    agree(ann, :child, bo)
    tab = ann.client.open_tab("/diagram")
    expect (box_at(tab, "you", "x"), box_at(tab, "you", "y")) == (36.0, 36.0)
    expect (box_at(tab, "nothing", "x"), box_at(tab, "nothing", "y")) == (36.0, 182.0)
    expect tab.attribute(css(".tree path"), "d") == "M110,106 C110,144 110,144 110,182"
  })
}

test "a couple's child hangs from the line between them, and a stepchild from its own parent" {
  play(() => {
    (ann, bo, cy) = (relative("Ann"), relative("Bo"), relative("Cy"))
    agree(ann, :partner, bo)
    agree(ann, :child, cy)
    tab = ann.client.open_tab("/diagram")
    line = css("path[aria-label='Ann is a parent of Cy']")
    expect tab.attribute(css("path.partners"), "d") == "M110,71 H282"
    expect tab.attribute(line, "d") == "M110,106 C110,144 196,144 196,182"

    agree(bo, :adopted_child, cy)
    tab.reload()
    expect tab.attribute(line, "d") == "M196,71 V106 M196,106 C196,144 196,144 196,182"
  })
}

// ## Families whose generations cross

// Gives everyone in these ties an account, and returns them by name.
fn family_of(ties: Str) -> Map<Text, Actor> {
  var actors = Map<Text, Actor>()
  for tie in ties_from(ties) {
    for name in [copy tie.first, copy tie.second] {
      if not actors.has(name) { actors[name] = relative(name) }
    }

    relation: Relation = match tie.kind {
      :birth_parent => :child
      :adoptive_parent => :adopted_child
      else => :partner
    }

    agree(actors.get(tie.first) else never, relation, actors.get(tie.second) else never)
  }

  actors
}

// Reads back the boxes of these people, and the one line that each tie has.
fn picture_in(tab: BrowserTab, names: [Text], ties: Str) -> Picture {
  corners = names.map(name => {
    box = css(".member[aria-label^='{name},'] rect")
    sides = ["x", "y"].map(side => tab.attribute(box, side)?.to_float() else never)
    Dot { x: sides[0], y: sides[1] }
  })

  lines = ties_from(ties).map(tie => {
    words: Text = if tie.is_parental() {
      "{tie.first} is a parent of {tie.second}"
    } else {
      "{tie.first} and {tie.second} are partners"
    }

    Line {
      from: names.find(tie.first) else never,
      to: names.find(tie.second) else never,
      is_partner: not tie.is_parental(),
      path: tab.attribute(css(".tree path[aria-label='{words}']"), "d") else never,
    }
  })

  expect tab.count(css(".tree path")) == lines.size
  Picture { corners, lines }
}

test "a grandparent's line to a child whom they've adopted goes clear of everyone else" {
  ties = each(
    "Rose=Art Rose>Beth Art>Beth Rose>Carl Art>Carl Rose>Dora Art>Dora Beth>Kim Rose+Kim Art+Kim",
    "Rose>Beth Beth>Kim Rose+Kim",
  )

  play(() => {
    actors = family_of(ties)
    reader = actors.get("Dora") else actors.get("Beth") else never
    picture_in(reader.client.open_tab("/diagram"), actors.keys(), ties).check()
  })
}

test "partners from different generations are side by side, and neither seems the other's parent" {
  ties = "Gran>Abe Gran>Bob Abe>Cat Hal>Ida Hal>Jon Cat=Jon Cat>Lou Jon>Lou Bob=Ida Bob>Kay Ida>Kay"
  play(() => {
    actors = family_of(ties)
    (names, tab) = (actors.keys(), (actors.get("Gran") else never).client.open_tab("/"))
    for _, actor in actors {
      tab.visit("/diagram?around={actor.id}")
      picture = picture_in(tab, names, ties)
      picture.check()
      couple = ["Bob", "Ida"].map(name => picture.corners[names.find(name) else never])
      expect couple[0].y == couple[1].y and (couple[0].x - couple[1].x).abs() < 173.0
    }
  })
}

test "a family that's too large for the frame opens on the reader" {
  (children, generations) = each((24, 4), (1, 9))
  play(() => {
    ann = relative("Ann")
    var elder_id = remembered(ann, "Elder")
    for generation in 0..generations {
      count = if generation == 0 { children } else { 1 }
      ids = List.filled_by(count, n => remembered(ann, "Child {generation}.{n}"))
      for id in ids {
        confirm_by(organizer(), proposed(ann, :child, id, for_id: elder_id))
      }

      elder_id = copy ids[0]
    }

    confirm_by(organizer(), proposed(ann, :parent, elder_id))
    tab = ann.client.open_tab("/diagram")
    (frame, box) = (tab.bounding_box(css(".tree-frame")), tab.bounding_box(css(".mark-you rect")))
    expect frame.x < box.x and box.x + box.width < frame.x + frame.width
    expect frame.y < box.y and box.y + box.height < frame.y + frame.height
  })
}
