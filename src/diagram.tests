import test_tabs { BrowserTab, css }
import server/scenarios
import ./main { play }
import ./membership { relative }
import ./offline_ties { Home, home }
import ./sample_family { sample_family }
import ./ties { agree }
import ./sharing { circle, share }

with scenarios, test_tabs

fn marked(tab: BrowserTab, mark: Str) -> List<Text> { tab.texts(css(".member.mark-{mark} .name")) }

test "the diagram marks each relative by what they get of the reader's details" {
  play(() => {
    cast = sample_family()
    di = cast.get("Di").client
    di.send(Server.sharing.set_blocked(cast.get("Lee").id, true))
    tab = di.open_tab("/diagram")
    expect tab.is_visible("Showing 12 of 14 people.")
    expect marked(tab, "you") == ["Di Hale"] and marked(tab, "blocked") == ["Lee Tanaka"]
    expect marked(tab, "address") == ["Ben Hale", "Flo Novak", "Kit Novak"]
    expect marked(tab, "other") == ["Ann Hale", "Cy Moreno", "Jo Okafor"]
    expect marked(tab, "nothing") == ["Max Okafor", "Pat Moreno"]
    expect marked(tab, "remembered") == ["Arthur Hale", "Rose Hale"]

    tab.click("Cousins")
    expect tab.is_visible("Showing 10 of 14 people.") and marked(tab, "nothing").is_empty()
    tab.click(css(".member .name", text: "Ben Hale"))
    expect tab.address() == "/people/{cast.get("Ben").id}"
  })
}

test "the diagram has a line for each tie that counts, and none for a request or a separation" {
  play(() => {
    cast = sample_family()
    (cy, zed) = (cast.get("Cy"), cast.get("Zed"))
    zed.client.send(Server.ties.propose(zed.id, :parent, cy.id))
    tab = zed.client.open_tab("/diagram")
    expect tab.has_text(css("main"), "there are none here yet")

    tab.visit("/people/{cy.id}")
    tab.click("See in the diagram")
    tab.click("Close family")
    expect tab.is_visible("Cy Moreno's family")
    lines = [
      "Ann Hale is a parent of Cy Moreno",
      "Cy Moreno and Jo Okafor are partners",
      "Pat Moreno is a parent of Cy Moreno",
    ]
    expect tab.count(css(".tree path")) == lines.size
    for line in lines {
      expect tab.count(css(".tree path[aria-label='{line}']")) == 1
    }
  })
}

test "offline relatives are drawn as living people, who see nothing" {
  play(() => {
    Home { ben, mia_id, .. } = home()
    share(ben, circle(:everyone))
    ben.client.send(Server.sharing.set_blocked(mia_id, true))
    tab = ben.client.open_tab("/diagram")
    expect marked(tab, "nothing") == ["Nell"] and marked(tab, "blocked") == ["Mia"]
    expect marked(tab, "address") == ["Ann", "Cy", "Pat"]
  })
}

fn box_at(tab: BrowserTab, mark: Str, side: Str) -> F64 {
  tab.attribute(css(".member.mark-{mark} rect"), side)?.to_float() else panic("that's a number")
}

test "a parent's line runs from the bottom of their box to the top of their child's" {
  play(() => {
    (ann, bo) = (relative("Ann"), relative("Bo"))
    agree(ann, :child, bo)
    tab = ann.client.open_tab("/diagram")
    expect (box_at(tab, "you", "x"), box_at(tab, "you", "y")) == (36.0, 36.0)
    expect (box_at(tab, "nothing", "x"), box_at(tab, "nothing", "y")) == (36.0, 182.0)
    expect tab.attribute(css(".tree path"), "d") == "M110,106 C110,144 110,144 110,182"
  })
}

test "a couple's child hangs from the line between them, and a stepchild from its own parent" {
  play(() => {
    (ann, bo, cy) = (relative("Ann"), relative("Bo"), relative("Cy"))
    agree(ann, :partner, bo)
    agree(ann, :child, cy)
    tab = ann.client.open_tab("/diagram")
    line = css("path[aria-label='Ann is a parent of Cy']")
    expect tab.attribute(css("path.partners"), "d") == "M110,71 H282"
    expect tab.attribute(line, "d") == "M110,106 C110,144 196,144 196,182"

    agree(bo, :adopted_child, cy)
    tab.reload()
    expect tab.attribute(line, "d") == "M196,71 V106 M196,106 C196,144 196,144 196,182"
  })
}
