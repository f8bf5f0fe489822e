import ./tie { Kind }

// Reads ties that are written as "Rose>Ann" for a parent and their child, "Rose+Ann" for an
// adoption, "Ann=Bo" for partners and "Ann/Bo" for former ones.
pub fn ties_from(text: Str) -> List<Tie> {
  var ties = List<Tie>()
  signs: List<(Str, Kind)> = [
    (">", :birth_parent), ("+", :adoptive_parent), ("=", :partner), ("/", :former_partner),
  ]
  for word in text.words() {
    for (sign, kind) in signs {
      if word.cut_text(sign) is (first, some(second)) { ties.push(Tie { first, second, kind }) }
    }
  }

  ties
}

fn in_order(people: Set<Text>) -> Text {
  var names = List<Text>()
  for name in people { names.push(name) }
  names.sorted().join(" ")
}

test "a line goes up through birth and adoption, but not through partners" {
  family = Family(ties_from("Eve>Rose Rose+Ann Ann>Cy Bo>Cy Ann=Bo Rose=Sid Cy>Di"))
  expect in_order(family.line_within("Cy", 0)) == "Cy"
  expect in_order(family.line_within("Cy", 2)) == "Ann Bo Cy Rose"
  expect in_order(family.whole_line("Cy")) == "Ann Bo Cy Eve Rose"
}

test "former partners aren't partners" {
  family = Family(ties_from("Ann/Bo Cy=Ann"))
  expect family.partners_of("Ann") == ["Cy"] and family.partners_of("Bo").is_empty()
}

fn has_loop(text: Str) -> Bool {
  family = Family(ties_from(text))
  family.ties.any(tie => family.has_loop_through(tie))
}

test "a loop of any length makes someone their own ancestor, but two ways up to one elder don't" {
  expect has_loop(each("A>A", "A>B B+A", "A>B B>C C+D D>A"))
  expect not has_loop("A>B A>C B>D C>D")
}
