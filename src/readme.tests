// The example in README.md, step by step. Here the organizer's address and the passwords are the
// ones that every scene has.
import test_tabs { css, open_tab }
import server/scenarios { becomes_true }
import ./main { play }
import ./test_helpers { join_by_form, sign_in_by_form }

test "Ann shares her address with her son Ben" with scenarios, test_tabs {
  play(() => {
    (ann, ben) = (open_tab("/"), open_tab("/", browser: "private"))
    sign_in_by_form(ann, "organizer", "a-password")
    ann.click("Your account")
    ann.click("Name and password")
    ann.type("Name", "Ann")
    ann.click("Save name")

    join_by_form(ben, "Ben")
    ann.click(css("nav [href='/organize']"))
    ann.click("Let in ben@example.com")

    ann.click("Ties")
    ann.type("This person", "Ben")
    ann.type("is your", "child")
    ann.click("Propose")
    expect becomes_true(15s, () => ben.is_visible(css("nav [href='/ties']")))
    ben.click(css("nav [href='/ties']"))
    ben.click("Confirm: Ann is your parent")

    ann.click("Sharing")
    ann.type("Your address", "1 Elm Row")
    ann.click("Save details")
    ann.click("Add a circle")
    ann.click("Close family")
    ann.click("Share with this circle")

    ben.click("Directory")
    expect ben.texts(css(".close_family b, .close_family address")) == ["Ann", "1 Elm Row"]
  })
}
