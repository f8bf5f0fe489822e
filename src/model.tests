// Plays generated steps against the server and against a slow model that's written from the brief,
// and compares what's refused and who sees whose address. The model shares no code with the server.
import calls { Seen }
import server/scenarios
import ./audience { Reach }
import ./card { Card }
import ./main { play }
import ./membership { Actor, organizer, relative }
import ./sharing { circle, fill_in, share }
import ./ties { agree, proposed, ties_of }
import ./corrections
import ./directory

const size = 6
const unrelated = 99

type Who = Int where 0 <= it < size
type Bond = birth | adoption | partnership
type Choice = near(Reach) | line_of(Who)

// In a bond of birth or adoption, the first is the parent.
type Step =
  | tie(Who, Who, Bond)
  | ask_only(Who, Who)
  | separate(Who, Who)
  | remove(Who, Who)
  | block(Who, Who)

type Model {
  parents: List<(Int, Int)> = [],
  partners: List<(Int, Int)> = [],
  separated: List<(Int, Int)> = [],
  asked: List<(Int, Int)> = [],
  blocks: List<(Int, Int)> = [],
}

fn has_pair(pairs: [(Int, Int)], a: Int, b: Int) -> Bool { pairs.has((a, b)) or pairs.has((b, a)) }

fn drop_pair(edit pairs: List<(Int, Int)>, a: Int, b: Int) {
  pairs.retain(pair => pair != (a, b) and pair != (b, a))
}

fn Model.generations(self, elder: Int, person: Int) -> Int {
  if elder == person { return 0 }
  @parents.filter(pair => pair.1 == person).map(pair => 1 + @generations(elder, pair.0)).min()
    else unrelated
}

fn Model.is_tied(self, a: Int, b: Int) -> Bool { has_pair(@parents + @partners + @separated, a, b) }

fn Model.may_propose(self, a: Int, b: Int, bond: Bond) -> Bool {
  if a == b or has_pair(@asked, a, b) { return false }
  if bond is :partnership { return not has_pair(@parents + @partners, a, b) }
  not @is_tied(a, b) and @generations(b, a) >= unrelated
}

// Returns whether the step is allowed.
fn Model.apply(edit self, step: Step) -> Bool {
  match step {
    :tie(a, b, bond) => {
      if not @may_propose(a, b, bond) { return false }
      drop_pair(edit @separated, a, b)
      if bond is :partnership { @partners.push((a, b)) } else { @parents.push((a, b)) }
    }
    :ask_only(a, b) => {
      if not @may_propose(a, b, :birth) { return false }
      @asked.push((a, b))
    }
    :separate(a, b) => {
      if not has_pair(@partners, a, b) { return false }
      drop_pair(edit @partners, a, b)
      @separated.push((a, b))
    }
    :remove(a, b) => {
      if not @is_tied(a, b) { return false }
      drop_pair(edit @parents, a, b)
      drop_pair(edit @partners, a, b)
      drop_pair(edit @separated, a, b)
    }
    :block(a, b) => {
      if a == b { return false }
      @blocks.push((a, b))
    }
  }

  true
}

fn Model.is_kin(self, owner: Int, choice: Choice, person: Int) -> Bool {
  match choice {
    :line_of(elder) => @generations(elder, person) < unrelated
    :near(reach) => everyone()
      .any(elder => max(@generations(elder, owner), @generations(elder, person)) <= Int(reach) + 1)
  }
}

fn Model.sees(self, viewer: Int, owner: Int, choice: Choice, with_partners: Bool) -> Bool {
  if @blocks.has((owner, viewer)) { return false }
  if choice is :near(_) and has_pair(@partners, owner, viewer) { return true }
  everyone().any(person => {
    (person == viewer or (with_partners and has_pair(@partners, person, viewer)))
      and @is_kin(owner, choice, person)
  })
}

fn everyone() -> List<Int> { List.filled_by(size, who => who) }

// Takes the step on the server, and returns false if there's no tie to take it on.
fn send(actors: [Actor], step: Step) -> Bool {
  match step {
    :tie(a, b, :birth) => agree(actors[a], :child, actors[b])
    :tie(a, b, :adoption) => agree(actors[b], :adoptive_parent, actors[a])
    :tie(a, b, :partnership) => agree(actors[a], :partner, actors[b])
    :ask_only(a, b) => _ = proposed(actors[a], :child, actors[b])
    :separate(a, b) | :remove(a, b) => {
      with_b = ties_of(actors[a])
        .filter(tie => a != b and (tie.first.id == actors[b].id or tie.second.id == actors[b].id))
      seen = Seen.of(with_b.first() else return false)
      if step is :separate(_, _) {
        actors[a].client.send(Server.ties.separate(seen))
      } else {
        organizer().client.send(Server.corrections.remove_tie(seen, "A mistake"))
      }
    }
    :block(a, b) => actors[a].client.send(Server.sharing.set_blocked(actors[b].id, true))
  }

  true
}

// The steps begin with ties, so that there's a family for the rest to change.
test "the server agrees with a plain model" (
  first_ties: [(Who, Who, Bond); 8],
  later: [Step; 10],
  circles: [(Choice, Bool); size],
) with scenarios {
  set_time_limit(5m)
  play(() => {
    actors = everyone().map(who => relative("p{who}"))
    var model = Model {}
    for step in first_ties.map(((a, b, bond)) => Step.tie(a, b, bond)) + later {
      is_accepted = send(actors, step) catch refusal {
        expect refusal.kind is :invalid
        false
      }

      expect is_accepted == model.apply(step)
    }

    for owner, (choice, with_partners) in circles {
      fill_in(actors[owner], "Home")
      share(
        actors[owner],
        circle(
          match choice {
            :near(reach) => :kin(reach)
            :line_of(elder) => :descendants(actors[elder].id)
          },
          with_partners,
        ),
      )
    }

    for viewer in everyone() {
      seen =
        actors[viewer].client.send(Server.directory.list()).filter(entry => entry.card != Card {})
      expected = everyone().filter(
        owner => owner != viewer and model.sees(viewer, owner, circles[owner].0, circles[owner].1)
      )
      expect seen.map(entry => entry.id) == expected.map(owner => actors[owner].id)
    }
  })
}
