// A helper keeps an offline relative's details, circles and blocks.
import calls
import test_tabs { css }
import server/scenarios
import ./card { Card }
import ./main { play }
import ./sample_families { Home, home }
import ./sharing
import ./test_helpers {
  address_only, both, circle, close_family, fill_in, looked_after, phone_only, relative,
  set_disabled, share, share_phone, shown_to, try_keeping,
}

with scenarios

test "circles are measured from the offline relative, and hidden while the helper is disabled" {
  play(() => {
    Home { olga, ann, ben, cy, pat, nell_id, .. } = home()
    readers = [copy ann, copy ben, cy, pat, olga]
    fill_in(ann, both, for_id: nell_id)
    expect readers.all(reader => shown_to(reader, nell_id).card == Card {})

    circles = [
      circle(close_family, details: [:address]),
      circle(:kin(:first_cousins), details: [:phone]),
    ]
    previews = circles.map(it => ann.client.send(Server.sharing.preview(it.group, for_id: nell_id)))
    expect previews.map(people => people.map(it => it.name).join(" ")) == ["Ann Ben", "Ann Ben Cy"]
    for chosen in circles { share(ann, chosen, for_id: nell_id) }
    expect readers.map(reader => shown_to(reader, nell_id).card)
      == [both, both, phone_only, Card {}, Card {}]

    set_disabled(ann, true)
    expect shown_to(ben, nell_id).card == Card {}
    set_disabled(ann, false)
    expect shown_to(ben, nell_id).card == both
  })
}

test "only the helper sees or changes them, and being a helper opens nobody else's" {
  play(() => {
    Home { olga, ann, ben, nell_id, .. } = home()
    refused = try_keeping(ben, nell_id) + try_keeping(olga, nell_id) + try_keeping(ann, ben.id)
    expect refused.all(status => status == 403)
    expect try_keeping(ann, nell_id).all(status => status == 200)
    own = ann.client.send(Server.sharing.mine())
    expect own.card == Card {} and not own.recipients.any(it => it.is_blocked)
  })
}

test "the helper's own directory has just what the circles give" {
  play(() => {
    Home { ann, ben, nell_id, .. } = home()
    fill_in(ann, both, for_id: nell_id)
    share(ann, circle(:descendants(ben.id)), for_id: nell_id)
    expect shown_to(ben, nell_id).card == both and shown_to(ann, nell_id).card == Card {}
  })
}

test "whoever a mother blocks gets nothing of her child's, but not the other way round" {
  play(() => {
    Home { ann, pat, mia_id, .. } = home()
    share_phone(ann)
    fill_in(ann, address_only, for_id: mia_id)
    share(ann, circle(close_family), for_id: mia_id)

    // Mia's phone is care of Ann.
    expect (shown_to(pat, ann.id).card, shown_to(pat, mia_id).card) == (phone_only, both)

    ann.client.send(Server.sharing.set_blocked(pat.id, true))
    expect (shown_to(pat, ann.id).card, shown_to(pat, mia_id).card) == (Card {}, Card {})

    // Saving Mia's choices mustn't make Ann's block Mia's own.
    share(ann, circle(:everyone), for_id: mia_id)
    ann.client.send(Server.sharing.set_blocked(pat.id, false))
    expect shown_to(pat, mia_id).card == both
    ann.client.send(Server.sharing.set_blocked(pat.id, true, for_id: mia_id))
    expect (shown_to(pat, ann.id).card, shown_to(pat, mia_id).card) == (phone_only, Card {})
  })
}

// ## Through the page

test "a helper shares on a screen that says whose it is, and it reaches the download"
    with test_tabs {
  play(() => {
    Home { ann, ben, nell_id, .. } = home()
    tab = ann.client.open_tab("/sharing")
    tab.type("Your phone", "Ann's own")
    tab.click("Nell")
    expect tab.texts(css("h1")) == ["What Nell shares"] and tab.value("Nell's phone") == ""
    tab.type("Nell's phone", "555 0100")
    tab.type("Nell's address", "1 Elm Row")
    tab.click("Save details")
    tab.click("Add a circle")
    tab.click("Close family")
    expect tab.texts(css(".kinds small"))[0] == "Nell's partner, parents, children and siblings"
    expect tab.texts(css(".preview p")) == ["Ann, Ben"]
    tab.click("Share with this circle")
    tab.click("Email for Close family")
    expect tab.texts(css(".stats dd")) == ["0", "2", "2"]
    expect ann.client.send(Server.sharing.mine()).circles.is_empty()

    bens = ben.client.open_tab("/")
    bens.click("Download")
    expect bens.downloads()[0].text().replace(`"`, "").contains("Nell,parent,,'555 0100,1 Elm Row")
    bens.visit("/sharing/{nell_id}")
    expect bens.is_visible("You don't look after that person.")
    tab.click("Remove Close family")
    expect shown_to(ben, nell_id).card == Card {}
  })
}

test "a child's table of who sees what says when the block is her helper's own" with test_tabs {
  play(() => {
    Home { ann, pat, mia_id, .. } = home()
    share(ann, circle(close_family, details: [:address]), for_id: mia_id)
    ann.client.send(Server.sharing.set_blocked(pat.id, true))
    tab = ann.client.open_tab("/sharing/{mia_id}")

    // The rows are for Ann, Ben, Cy, the organizer and Pat.
    expect tab.texts(css(".sees"))
      == ["Address", "Nothing", "Nothing", "Nothing", "Nothing, by your own block"]
    expect tab.texts(css(".circles small")) == ["1 person"]
    expect ann.client.send(Server.sharing.preview(circle(close_family).group, for_id: mia_id)).size
      == 1
    tab.click("Block Pat")
    expect tab.texts(css(".sees"))[4] == "Blocked, and by your own block too"
    tab.click("Back to your own")
    tab.click("Unblock Pat")
    tab.click("Mia")
    expect tab.texts(css(".sees"))[4] == "Blocked"
  })
}

test "a helper blocks one offline relative in advance for another" with test_tabs {
  play(() => {
    Home { ann, ben, mia_id, .. } = home()
    tab = ann.client.open_tab("/people/{mia_id}")
    tab.click("Block Mia for Nell")
    expect tab.texts(css(".advance-blocks div")) == ["Nell has blocked them."]
      and tab.is_visible("Block Mia")
    expect ben.client.send(Server.sharing.advance_blocks(mia_id)).is_empty()
    tab.click("Unblock Mia for Nell")
    expect tab.texts(css(".advance-blocks div")) == ["Nell hasn't blocked them."]
  })
}

test "the sharing screen and its dialog say whose circles they are" with test_tabs {
  play(() => {
    ann = relative("Ann")
    tab = ann.client.open_tab("/sharing/{looked_after(ann, "Mia", "b. 2019")}")
    expect tab.is_visible(
      "Mia (b. 2019) has no circles, so their details are in nobody's directory."
    )
    tab.click("Add a circle")
    expect tab.texts(css("dialog h2")) == ["Add a circle for Mia (b. 2019)"]
    expect tab.texts(css(".kinds small"))[4].ends_with("tied to Mia (b. 2019)")

    tab.visit("/sharing")
    expect tab.is_visible("You have no circles, so your details are hidden from everyone.")
    tab.click("Add a circle")
    expect tab.texts(css("dialog h2")) == ["Add a circle"]
    hints = tab.texts(css(".kinds small"))
    expect hints[0] == "Your partner, parents, children and siblings"
    expect hints[4].ends_with("tied to you")
  })
}
