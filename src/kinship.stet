// Who descends from whom, and who is whose partner, given the ties that count.
import ./kinship_terms {
  Generations, are_partners, has_whole_line, is_in_line, is_in_loop, is_in_own_line, is_parent,
  is_self_or_ancestor, parent_is_in_line,
}
import ./tie { Tie }

// For each person, the people who are something to them, such as their parents.
type Links { by_person: Map<Text, List<Text>> = Map() }

fn Links.of(self, person: Str) -> [Text] {
  if @by_person.get(person) is some(others) { others } else { [] }
}

fn Links.add(edit self, person: Str, other: Str) {
  claim every a: Text, b: Text {
    @of(a).has(b) == ((old self).of(a).has(b) or (a == person and b == other))
  }

  @by_person.get_or_insert(person, []).push(other)
}

pub type Family { pub readonly ties: List<Tie>, parents: Links, partners: Links }
  claim every child: Text, parent: Text {
    @parents.of(child).has(parent) == is_parent(@ties, parent, child)
  }
  claim every one: Text, other: Text {
    @partners.of(one).has(other) == are_partners(@ties, one, other)
  }

pub fn Family.new(take ties: List<Tie>) -> Family {
  claim result.ties == ties

  var parents = Links {}, partners = Links {}
  for done, tie in ties {
    invariant every child: Text, parent: Text {
      parents.of(child).has(parent) == is_parent(ties[..done], parent, child)
    }

    invariant every one: Text, other: Text {
      partners.of(one).has(other) == are_partners(ties[..done], one, other)
    }

    if tie.is_parental() { parents.add(tie.second, tie.first) }
    if tie.kind is :partner {
      partners.add(tie.first, tie.second)
      partners.add(tie.second, tie.first)
    }
  }

  Family { ties, parents, partners }
}

pub fn Family.parents_of(self, child: Str) -> [Text] {
  claim every parent: Text { result.has(parent) == is_parent(@ties, parent, child) }

  @parents.of(child)
}

pub fn Family.partners_of(self, person: Str) -> [Text] {
  claim every other: Text { result.has(other) == are_partners(@ties, person, other) }

  @partners.of(person)
}

// Takes someone's line one generation further up.
fn Family.extend(self, person: Str, line: Set<Text>) -> Set<Text> {
  claim every elder: Text {
    result.has(elder)
      == (elder == person or any child: Text { is_parent(@ties, elder, child) and line.has(child) })
  }

  var longer = Set<Text>()
  longer.add(person)
  for child in line {
    invariant every elder: Text {
      longer.has(elder)
        == (elder == person or any done: Text {
          is_parent(@ties, elder, done) and line.has(done) and not _rest.has(done)
        })
    }

    add_all(edit longer, @parents_of(child))
  }

  longer
}

fn add_all(edit people: Set<Text>, more: [Text]) {
  claim every id: Text { people.has(id) == ((old people).has(id) or more.has(id)) }

  for done, other in more {
    invariant every id: Text {
      people.has(id) == ((old people).has(id) or more[..done].has(id))
    }

    people.add(other)
  }
}

// That person, and their ancestors from at most that many generations up.
pub fn Family.line_within(self, person: Str, generations: Size) -> Set<Text> {
  claim every elder: Text {
    result.has(elder) == is_in_line(@ties, elder, person, generations)
  }

  var line = Set<Text>()
  line.add(person)
  for done in 0..generations {
    invariant every elder: Text { line.has(elder) == is_in_line(@ties, elder, person, done) }

    line = @extend(person, line)
  }

  line
}

// That person, and all of their ancestors.
pub fn Family.whole_line(self, person: Str) -> Set<Text> {
  claim every elder: Text {
    result.has(elder) == is_self_or_ancestor(@ties, elder, person)
  }

  var line = Set<Text>(), waiting: List<Text> = [person]
  proof is_in_own_line(@ties, person)
  while waiting.pop() is some(next) {
    invariant line.has(person) or waiting.has(person)
    invariant every elder: Text {
      if line.has(elder) or waiting.has(elder) { is_self_or_ancestor(@ties, elder, person) }
    }

    invariant every parent: Text, child: Text {
      if is_parent(@ties, parent, child) and line.has(child) {
        line.has(parent) or waiting.has(parent)
      }
    }

    if line.has(next) { continue }
    prove every parent: Text {
      if is_parent(@ties, parent, next) { is_self_or_ancestor(@ties, parent, person) }
    } by {
      parent_is_in_line(@ties, parent, next, person)
    }

    waiting.extend(@parents_of(next))
    line.add(next)
  }

  prove every elder: Text, up: Generations {
    if is_in_line(@ties, elder, person, up.count) { line.has(elder) }
  } by {
    has_whole_line(@ties, line, elder, person, up)
  }

  line
}

pub fn Family.has_loop_through(self, tie: Tie) -> Bool {
  claim result == is_in_loop(@ties, tie)

  tie.is_parental() and @whole_line(tie.first).has(tie.second)
}
