// The proofs show that the code agrees with the definitions. These check the definitions, against
// answers that were worked out by hand.
import ./kinship { ties_from }

// Eve's children are Rose and Vic. Rose's are Ann and, by adoption, Bo. Ann had Cy with Pat, who
// now lives with Quinn and has Sam from before. Cy's first cousin is Di, and his second is Xan.
const sample = """
  Eve>Rose Eve>Vic Rose=Sid Rose>Ann Sid>Ann Rose+Bo Vic>Wes Wes>Xan
  Ann/Pat Ann>Cy Pat>Cy Pat=Quinn Pat>Sam Bo=Lee Bo>Di Di=Kit Di>Flo Cy=Jo Max>Jo
  """

const everyone = "Ann Bo Cy Di Eve Flo Jo Kit Lee Max Pat Quinn Rose Sam Sid Vic Wes Xan"

fn members(owner: Str, take scope: Scope, with_partners: Bool = false) -> Text {
  (family, group) = (Family(ties_from(sample)), Group { scope, with_partners })
  everyone.words().list().filter(id => id != owner and group.includes(family, owner, id)).join(" ")
}

test "close family is parents, children, siblings and your own partner" {
  expect members("Cy", :kin(:close_family)) == "Ann Jo Pat Sam"
  expect members("Cy", :kin(:close_family), with_partners: true) == "Ann Jo Pat Quinn Sam"
  expect members("Ann", :kin(:close_family)) == "Bo Cy Rose Sid"
}

test "out to first cousins stops short of great-grandparents and cousins once removed" {
  expect members("Cy", :kin(:first_cousins)) == "Ann Bo Di Jo Pat Rose Sam Sid"
  expect members("Cy", :kin(:first_cousins), with_partners: true)
    == "Ann Bo Di Jo Kit Lee Pat Quinn Rose Sam Sid"
}

test "out to second cousins has those, but not a partner's parent" {
  expect members("Cy", :kin(:second_cousins)) == "Ann Bo Di Eve Flo Jo Pat Rose Sam Sid Vic Wes Xan"
}

test "a grandmother's descendants and their partners leaves out a former partner" {
  expect members("Max", :descendants("Rose")) == "Ann Bo Cy Di Flo Rose"
  expect members("Max", :descendants("Rose"), with_partners: true)
    == "Ann Bo Cy Di Flo Jo Kit Lee Rose Sid"
}

test "circles add up, detail by detail, and a block beats them all" {
  card = Card { email: "cy@example.com", phone: "555 0100", address: "1 Elm Row" }
  var audience = Audience {
    circles: [
      Circle { group: Group { scope: :everyone, with_partners: false }, details: [:email] },
      Circle {
        group: Group { scope: :kin(:first_cousins), with_partners: false },
        details: [:address],
      },
    ],
  }

  family = Family(ties_from(sample))
  expect audience.card_for(family, "Cy", card, "Di") == Card { ..card, phone: "" }
  expect audience.card_for(family, "Cy", card, "Kit") == Card { email: "cy@example.com" }
  audience.blocked.push("Di")
  expect audience.card_for(family, "Cy", card, "Di") == Card {}
}
