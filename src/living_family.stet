// The living family of someone who is in memory or offline: the accounts that confirmed ties reach
// from them, directly or through others who have none, and the helpers of all those who are
// offline.
import ./kinship_terms { Generations, are_partners, is_parent }
import ./state { State }
import ./tie { Request, Tie }

// ## What it means

// A former partnership doesn't count.
spec fn are_tied(ties: [Tie], one: Str, other: Str) -> Bool {
  is_parent(ties, one, other) or is_parent(ties, other, one) or are_partners(ties, one, other)
}

// Whether at most that many ties lead from one to the other, each of them from someone with no
// account.
spec fn leads_within(db: State, from_id: Str, to_id: Str, steps: Int) -> Bool {
  decreases max(steps, 0)

  from_id == to_id
    or (steps > 0 and any last: Text {
      db.is_answered_for(last)
        and are_tied(db.tie_list(), last, to_id)
        and leads_within(db, from_id, last, steps - 1)
    })
}

spec fn leads_to(db: State, from_id: Str, to_id: Str) -> Bool {
  any steps: Generations { leads_within(db, from_id, to_id, steps.count) }
}

spec fn stands_for(db: State, id: Str, reached: Str) -> Bool {
  (id == reached and db.people.row(id)?.standing == :relative) or db.helper_of(reached) == id
}

// A disabled account counts. Someone who has an account has none.
pub spec fn is_living_family(db: State, person_id: Str, id: Str) -> Bool {
  db.is_answered_for(person_id) and any reached: Text {
    leads_to(db, person_id, reached) and stands_for(db, id, reached)
  }
}

pub spec fn has_living_family(db: State, person_id: Str) -> Bool {
  any id: Text { is_living_family(db, person_id, id) }
}

// Whether the list has just that person's living family.
spec fn is_family_of(db: State, person_id: Str, family: [Text]) -> Bool {
  family.is_empty() != has_living_family(db, person_id)
    and every id: Text { family.has(id) == is_living_family(db, person_id, id) }
}

// ## Working it out

fn tied_to(db: State, id: Str) -> List<Text> {
  claim every other: Text { result.has(other) == are_tied(db.tie_list(), id, other) }

  db.ties.all_with_key(it => it.person, id).values().map(tie => Text(tie.other_end(id)))
}

// That person, and if they have no account, all whom ties reach through others who have none.
fn reached_from(db: State, id: Str) -> Set<Text> {
  claim every other: Text { result.has(other) == leads_to(db, id, other) }

  var reached = Set<Text>(), waiting: List<Text> = [id]
  proof leads_to_self(db, id)
  while waiting.pop() is some(next) {
    invariant reached.has(id) or waiting.has(id)
    invariant every other: Text {
      if reached.has(other) or waiting.has(other) { leads_to(db, id, other) }
    }

    invariant every last: Text, other: Text {
      if reached.has(last) and db.is_answered_for(last) and are_tied(db.tie_list(), last, other) {
        reached.has(other) or waiting.has(other)
      }
    }

    if reached.has(next) { continue }
    prove every other: Text {
      if db.is_answered_for(next) and are_tied(db.tie_list(), next, other) {
        leads_to(db, id, other)
      }
    } by {
      leads_one_further(db, id, next, other)
    }

    if db.is_answered_for(next) { waiting.extend(tied_to(db, next)) }
    reached.add(next)
  }

  prove every other: Text, steps: Generations {
    if leads_within(db, id, other, steps.count) { reached.has(other) }
  } by {
    has_all_reached(db, reached, id, other, steps)
  }

  reached
}

// Who counts as living family for this person, once they're reached.
fn stand_in_for(db: State, id: Str) -> Text? {
  match db.people.get(id)?.standing {
    some(:relative) => Text(id)
    some(:offline(helper_id)) => helper_id
    some(:waiting | :remembered(_)) | none => none
  }
}

fn accounts_among(db: State, people: Set<Text>) -> List<Text> {
  claim every id: Text {
    result.has(id) == any reached: Text { people.has(reached) and stands_for(db, id, reached) }
  }

  Set.of(people.keys().filter_map(id => stand_in_for(db, id))).keys()
}

pub fn living_family_of(db: State, person_id: Str) -> List<Text> {
  claim is_family_of(db, person_id, result)

  if db.is_answered_for(person_id) { accounts_among(db, reached_from(db, person_id)) } else { [] }
}

// The living families of the people in some requests, or of any others. Those with no account
// who are tied have the same one, so it's only walked once.
pub type LivingFamilies { by_person: Map<Text, Frozen<List<Text>>> }

pub fn LivingFamilies.new(db: State, ids: [Text]) -> LivingFamilies {
  claim result.are_right(db)

  var by_person = Map<Text, Frozen<List<Text>>>()
  for id in ids {
    invariant are_right(db, by_person)

    if by_person.has(id) { continue }
    if not db.is_answered_for(id) {
      by_person[id] = Frozen.of([])
      continue
    }

    reached = reached_from(db, id)
    family = Frozen.of(accounts_among(db, reached))
    prove is_family_of(db, id, family.value)
    for other in reached {
      invariant are_right(db, by_person)

      if not db.is_answered_for(other) { continue }
      proof have_same_family(db, id, other)
      prove is_family_of(db, other, family.value)
      by_person[other] = family
    }
  }

  LivingFamilies { by_person }
}

pub fn LivingFamilies.around(db: State, requests: [Request]) -> LivingFamilies {
  LivingFamilies(db, requests.flat_map(request => [request.tie.first, request.tie.second]))
}

pub fn LivingFamilies.of(self, id: Str) -> [Text] {
  if @by_person.get(id) is some(family) {
    family.value
  } else {
    panic("nobody asked about that person")
  }
}

pub spec fn LivingFamilies.are_right(self, db: State) -> Bool { are_right(db, @by_person) }

spec fn are_right(db: State, by_person: Map<Text, Frozen<List<Text>>>) -> Bool {
  every person_id, family in by_person { is_family_of(db, person_id, family.value) }
}

// ## Lemmas

proof fn leads_to_self(db: State, id: Str) {
  claim leads_to(db, id, id)

  prove leads_within(db, id, id, Generations { count: 0 }.count)
}

proof fn leads_one_further(db: State, from_id: Str, last: Str, to_id: Str) {
  require leads_to(db, from_id, last)
    and db.is_answered_for(last)
    and are_tied(db.tie_list(), last, to_id)
  claim leads_to(db, from_id, to_id)

  prove every steps: Generations {
    if leads_within(db, from_id, last, steps.count) { leads_to(db, from_id, to_id) }
  } by {
    prove leads_within(db, from_id, to_id, Generations { count: max(steps.count, 0) + 1 }.count)
  }
}

// A group that has someone, and all who are tied to its people with no account, has all whom they
// lead to.
proof fn has_all_reached(
  db: State,
  group: Set<Text>,
  from_id: Str,
  to_id: Str,
  steps: Generations,
) {
  require group.has(from_id) and leads_within(db, from_id, to_id, steps.count)
  require every last: Text, other: Text {
    if group.has(last) and db.is_answered_for(last) and are_tied(db.tie_list(), last, other) {
      group.has(other)
    }
  }

  claim group.has(to_id)
  decreases max(steps.count, 0)

  if from_id == to_id { return }
  prove every last: Text {
    if leads_within(db, from_id, last, steps.count - 1) { group.has(last) }
  } by {
    has_all_reached(db, group, from_id, last, Generations { count: steps.count - 1 })
  }
}

proof fn have_same_family(db: State, one: Str, other: Str) {
  require db.is_answered_for(one) and db.is_answered_for(other) and leads_to(db, one, other)
  claim every id: Text {
    is_living_family(db, one, id) == is_living_family(db, other, id)
  }

  claim has_living_family(db, one) == has_living_family(db, other)

  prove every id: Text, steps: Generations {
    if leads_within(db, other, id, steps.count) { leads_to(db, one, id) }
  } by {
    way_goes_on(db, one, other, id, steps)
  }

  prove every steps: Generations {
    if leads_within(db, one, other, steps.count) { leads_to(db, other, one) }
  } by {
    leads_to_self(db, other)
    way_leads_back(db, other, one, other, steps)
  }

  prove every id: Text, steps: Generations {
    if leads_within(db, one, id, steps.count) { leads_to(db, other, id) }
  } by {
    way_goes_on(db, other, one, id, steps)
  }
}

proof fn way_goes_on(db: State, from_id: Str, middle: Str, to_id: Str, steps: Generations) {
  require leads_to(db, from_id, middle) and leads_within(db, middle, to_id, steps.count)
  claim leads_to(db, from_id, to_id)
  decreases max(steps.count, 0)

  if middle == to_id { return }
  prove every last: Text {
    if db.is_answered_for(last)
        and are_tied(db.tie_list(), last, to_id)
        and leads_within(db, middle, last, steps.count - 1) {
      leads_to(db, from_id, to_id)
    }
  } by {
    way_goes_on(db, from_id, middle, last, Generations { count: steps.count - 1 })
    leads_one_further(db, from_id, last, to_id)
  }
}

// Whoever leads to the end of a way, at someone with no account, also leads to its start.
proof fn way_leads_back(db: State, from_id: Str, start: Str, end: Str, steps: Generations) {
  require leads_to(db, from_id, end)
    and db.is_answered_for(end)
    and leads_within(db, start, end, steps.count)
  claim leads_to(db, from_id, start)
  decreases max(steps.count, 0)

  if start == end { return }
  prove every last: Text {
    if db.is_answered_for(last)
        and are_tied(db.tie_list(), last, end)
        and leads_within(db, start, last, steps.count - 1) {
      leads_to(db, from_id, start)
    }
  } by {
    leads_one_further(db, from_id, end, last)
    way_leads_back(db, from_id, start, last, Generations { count: steps.count - 1 })
  }
}
