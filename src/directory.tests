import calls
import test_tabs { BrowserTab, css }
import server/scenarios { becomes_true }
import ./main { play }
import ./sample_families { sample_family }
import ./sharing
import ./test_helpers { agree, card_named, circle, fill_in, relative, share }

with scenarios, test_tabs

test "the directory has each relative in the right section, with just what they share" {
  play(() => {
    tab = sample_family().get("Cy").client.open_tab("/")
    expect tab.is_visible("You have details for 6 of 11 relatives.")
    expect tab.texts(css(".close_family .card b")) == ["Ann Hale", "Jo Okafor", "Pat Moreno"]
    expect tab.texts(css(".first_cousins .card b")) == ["Ben Hale", "Di Hale"]
    expect tab.texts(css(".first_cousins .without b")) == ["Kit Novak", "Lee Tanaka"]
    expect tab.texts(css(".wider_family .card b")) == ["Max Okafor"]
    expect tab.texts(css(".wider_family .who small"))
      == ["Partner's parent", "First cousin once removed"]
    expect tab.texts(css(".unconnected b")) == ["Organizer", "Zed Hale"]

    // Ben gives everything, Di keeps her address for close family, and Kit has blocked Cy.
    expect tab.texts(css(".first_cousins .contact li")) == [
      "ben@home.example",
      "0113 496 0105",
      "6 Orchard Lane Leeds LS6 2AB",
      "di@home.example",
      "0113 496 0107",
    ]
    expect tab.texts(css(".wider_family .contact li")) == ["max@home.example"]

    tab.type("Search", "cousin hale")
    expect tab.texts(css(".entries b")) == ["Di Hale"]
    tab.type("Search", "Nobody")
    expect tab.is_visible("Nobody matches that.")
  })
}

test "the download has the details that a relative can see, and no others" {
  play(() => {
    tab = sample_family().get("Pat").client.open_tab("/")
    tab.click("Download")
    expect tab.downloads()[0].body.starts_with("\u{feff}")
    lines =
      tab.downloads()[0].text().replace(`"`, "").replace("\r", "").lines().map(line => Text(line))
    expect lines == [
      "Name,Relation,Email,Phone,Address,Care of",
      "Kit Novak,extended family,kit@home.example,'0113 496 0108,9 Orchard Lane",
      "Leeds LS6 2AB,",
      "Max Okafor,extended family,max@home.example,,,",
    ]
  })
}

test "a relative's page shows the way to them, and what each shares with the other" {
  play(() => {
    tab = sample_family().get("Di").client.open_tab("/")
    tab.click("Jo Okafor")
    expect tab.is_visible("First cousin's partner")
      and tab.is_visible("There are no details to show you.")
    expect tab.texts(css(".chain small")) == [
      "Your parent",
      "Ben Hale's parent",
      "Rose Hale's child",
      "Ann Hale's child",
      "Cy Moreno's partner",
    ]
    expect tab.texts(css(".they-see")) == ["Email, Phone"]
    tab.click("Block Jo Okafor")
    expect tab.texts(css(".they-see")) == ["Nothing, since you've blocked them."]
  })
}

test "details leave a directory that's open as soon as their owner blocks its reader" {
  play(() => {
    (ann, bo) = (relative("Ann"), relative("Bo"))
    fill_in(ann, card_named("Ann"))
    share(ann, circle(:everyone))
    tab = bo.client.open_tab("/")
    expect tab.is_visible("1 Ann Row")
    ann.client.send(Server.sharing.set_blocked(bo.id, true))
    expect becomes_true(15s, () => not tab.is_visible("1 Ann Row"))
  })
}

test "a phone link dials the number that was meant, or else there's no link" {
  play(() => {
    (phone, link): (Str, Str?) = each(
      ("(0113) 496-0105", some("tel:01134960105")),
      ("+44 (0)113 496 0105", some("tel:+441134960105")),
      ("0113 496 0105 ext. 12", none),
      ("496 0105 / 496 0199", none),
      ("Ask Bo", none),
    )
    (ann, bo) = (relative("Ann"), relative("Bo"))
    fill_in(ann, Card { phone })
    share(ann, circle(:everyone))
    tab = bo.client.open_tab("/")
    expect tab.texts(css(".contact li")) == [phone]
    if link is some(href) {
      expect tab.attribute(css(".contact a"), "href") == href
    } else {
      expect tab.count(css(".contact a")) == 0
    }
  })
}

fn steps_done(tab: BrowserTab) -> List<Text> {
  tab.reload()
  tab.texts(css(".first-steps .done a"))
}

test "a newcomer's first steps are ticked off, and then go" {
  play(() => {
    ann = relative("Ann")
    tab = ann.client.open_tab("/")
    expect steps_done(tab).is_empty()
    fill_in(ann, card_named("Ann"))
    expect steps_done(tab) == ["Add your details"]
    agree(ann, :parent, relative("Bo"))
    expect steps_done(tab) == ["Tie yourself in", "Add your details"]
    share(ann, circle(:everyone))
    expect steps_done(tab).is_empty() and tab.count(css(".first-steps")) == 0
  })
}
