import server/scenarios { Checkpoint, checkpoint, last_as_reply, wait }
import ./main { play }
import ./membership { relative }
import ./people { remembered }
import ./ties { proposed }

with scenarios

pub fn mail_counts(since: Checkpoint, names: [Str]) -> List<Int> {
  wait(1m)
  names.map(name => since.outgoing_calls("MAIL {name}@example.com").size)
}

test "whoever is asked gets a link by mail, but no more than one a day" {
  play(() => {
    (ann, bo) = (relative("Ann"), relative("Bo"))
    since = checkpoint()
    for _ in 0..3 {
      ann.client.send(Server.ties.dismiss(proposed(ann, :parent, bo)))
    }

    expect mail_counts(since, ["ann", "bo", "organizer"]) == [0, 1, 0]
    expect last_as_reply(since.outgoing_calls("MAIL bo@example.com"))
      .contains("https://app.example/ties")

    wait(24h)
    _ = proposed(ann, :parent, bo)
    expect mail_counts(since, ["bo"]) == [2]
  })
}

test "for someone in memory, the keeper and the organizers are told, unless they asked" {
  play(() => {
    (ann, bo) = (relative("Ann"), relative("Bo"))
    (rose_id, since) = (remembered(ann, "Rose"), checkpoint())
    ann.client.send(Server.ties.propose(ann.id, :parent, rose_id))
    expect mail_counts(since, ["ann", "bo", "organizer"]) == [0, 0, 1]
    bo.client.send(Server.ties.propose(bo.id, :parent, rose_id))
    expect mail_counts(since, ["ann", "bo", "organizer"]) == [1, 0, 1]
  })
}
