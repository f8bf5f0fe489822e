// No tie is proposed as someone's own unless they chose that.
import calls { Seen }
import test_tabs { BrowserTab, css }
import server/scenarios { checkpoint, wait }
import ../share/naming { Named }
import ./main { play }
import ./people
import ./test_helpers {
  Actor, looked_after, mail_counts, organizer, relative, remembered, requests_of, seen_by,
}
import ./ties

with scenarios, test_tabs

const has_gone = "The person you chose is no longer in the family."

test "a tie for someone who has been removed isn't proposed until its owner is chosen again" {
  delay = each(1m, 0s)
  play(() => {
    (olga, ann, pat) = (organizer(), relative("Ann"), relative("Pat"))
    rose_id = remembered(ann, "Rose")
    (tab, since) = (ann.client.open_tab("/ties"), checkpoint())
    tab.type("Whose tie is it?", "Rose")
    tab.type("This person", "Pat")
    tab.type("is Rose's", "child")
    olga.client.send(Server.people.remove(seen_by(olga, rose_id)))
    wait(delay)
    tab.click("Propose")
    expect requests_of(pat).is_empty()
    expect tab.has_text(css("main"), has_gone)
    tab.click("Propose")
    expect mail_counts(since, ["pat"]) == [0] and requests_of(pat).is_empty()
    expect tab.screen().split_text(has_gone).list().size == 2  // It's said just once.

    tab.type("Whose tie is it?", "Mine")
    expect not tab.has_text(css("main"), has_gone)
    tab.type("is your", "child")
    tab.click("Propose")
    expect requests_of(pat).map(it => (it.tie.first.id, it.tie.second.id)) == [(ann.id, pat.id)]
  })
}

// ## Whatever happens while the form is open

type Added = Int where 0 <= it < 2

type Step =
  | choose(Added)
  | choose_mine
  | remove(Added)
  | record_death
  | wait_a_minute
  | reload
  | leave_and_return
  | propose

const names: List<Text> = ["Rose", "Mia"]

// `meant` is the id of whoever Ann last chose. Rose is in memory, and Mia is offline.
type Scene {
  ann: Actor,
  pat: Actor,
  ids: List<Text>,
  tab: BrowserTab,
  meant: Text,
  has_come_back: Bool = false,
}

fn Scene.find(self, added: Added) -> Named? {
  @ann.client.send(Server.people.everyone()).first_where(person => person.id == @ids[added])
}

fn Scene.choose(edit self, name: Str, id: Str) {
  if not @tab.texts(css("select option")).has(name) { return }
  @tab.type("Whose tie is it?", name)

  // Once Stet has put a choice back, after a reload or Back, it undoes the first pick of "Mine".
  if name == "Mine" and @has_come_back and @tab.is_visible("Whose tie is it?") {
    @tab.type("Whose tie is it?", name)
  }

  @meant = id
  @fill_in()
}

fn Scene.fill_in(self) {
  @tab.type("This person", "Pat")
  @tab.type(css("[name=relation]"), "child")
}

fn Scene.take(edit self, step: Step) {
  match step {
    :choose(added) => @choose(names[added], copy @ids[added])
    :choose_mine => @choose("Mine", copy @ann.id)
    :remove(added) => if @find(added) is some(person) {
      organizer().client.send(Server.people.remove(Seen.of(person)))
    }
    :record_death => if @find(1) is some(mia) and not mia.is_remembered {
      @ann.client.send(Server.people.record_death(Seen.of(mia)))
    }
    :wait_a_minute => wait(1m)
    :reload => @tab.reload()
    :leave_and_return => {
      @tab.click("Directory")
      @tab.back()
    }
    :propose => @propose()
  }

  if step is :reload | :leave_and_return { @has_come_back = true }
}

// A form that has come back empty sends nothing. One that's filled in is for whoever she chose.
fn Scene.propose(self) {
  is_ready = @tab.value("This person") == "Pat" and @tab.value(css("[name=relation]")) != ""
  is_in_family = @ann.client.send(Server.people.everyone()).any(person => person.id == @meant)
  @tab.click("Propose")
  requests = requests_of(@pat)
  expect requests.map(it => it.tie.first.id)
    == if is_ready and is_in_family { [copy @meant] } else { [] }
  for request in requests { @pat.client.send(Server.ties.dismiss(Seen.of(request.tie))) }
}

test "a tie is proposed for whoever was last chosen, or else for nobody" (
  first: Added,
  steps: [Step; 8],
) {
  set_time_limit(5m)
  play(() => {
    (ann, pat) = (relative("Ann"), relative("Pat"))
    ids: List<Text> = [remembered(ann, names[0]), looked_after(ann, names[1])]
    var scene = Scene { tab: ann.client.open_tab("/ties"), meant: ann.id, ann, pat, ids }
    scene.take(:choose(first))
    for step in steps { scene.take(step) }
    scene.propose()
  })
}
