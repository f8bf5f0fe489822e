import ./kinship { ties_from }

const sample = """
  Ida>Una Una>Eve Eve>Rose Eve>Vic Rose=Sid Rose>Ann Sid>Ann Rose+Bo Vic>Wes Wes>Xan
  Ann/Pat Ann>Cy Pat>Cy Pat=Quinn Pat>Sam Bo=Lee Bo>Di Di>Flo Cy=Jo Max>Jo
  """

fn named(from: Str, to: Str) -> Text? { name_for(Family(ties_from(sample)), from, to) }

test "relatives by descent have their usual names" {
  expect ["Ann", "Rose", "Eve", "Una", "Ida"].map(to => named("Cy", to)) == [
    "parent",
    "grandparent",
    "great-grandparent",
    "great-great-grandparent",
    "3× great-grandparent",
  ]
  expect named("Rose", "Bo") == "child" and named("Rose", "Flo") == "great-grandchild"
  expect named("Cy", "Sam") == "sibling"
  expect named("Cy", "Bo") == "aunt or uncle" and named("Bo", "Cy") == "niece or nephew"
  expect named("Cy", "Vic") == "great-aunt or uncle"
    and named("Vic", "Cy") == "great-niece or nephew"
  expect named("Cy", "Di") == "first cousin" and named("Cy", "Xan") == "second cousin"
  expect named("Cy", each("Flo", "Wes")) == "first cousin once removed"
  expect named("Flo", "Wes") == "first cousin twice removed"
}

test "in-laws are named through a partner, but not through a former one" {
  expect named("Cy", "Jo") == "partner" and named("Cy", "Max") == "partner's parent"
  expect named("Cy", "Quinn") == "parent's partner" and named("Ann", "Lee") == "sibling's partner"
  expect named(each("Ann", "Rose"), "Pat") is none
}

test "a chain is a shortest one, and goes through a child where partners have separated" {
  chains = chains_from(Family(ties_from(sample)), "Ann")
  in_words = (chains.get("Quinn") else never).map(hop => "{hop.step.name} {hop.id}")
  expect in_words == ["child Cy", "parent Pat", "partner Quinn"]
  expect chains.get("Ann")?.size == 0 and not chains.has("Nobody")
}
