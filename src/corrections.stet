// Removing a mistaken tie, and the record of those that have been removed.
import calls { Seen }
import server/backend { Tx, User }
import ../share/naming { Name, Named }
import ./access
import ./kinship_terms { is_loop_free }
import ./loop_laws
import ./notices
import ./state { State }
import ./tie { Reason, Removal }
import ./ties { ShownTie }

pub data ShownRemoval { tie: ShownTie, reason: Text, organizer: Text, at: Moment }

export query all_ties(user: User, db: State) -> List<ShownTie> {
  viewer = access.viewer_for(db, user)
  access.all_ties(db, viewer).map(tie => ties.show(db, viewer, tie))
}

export mutation remove_tie(
  user: User,
  edit db: State,
  edit tx: Tx,
  seen: Seen<ShownTie>,
  reason: Reason,
) {
  // The tie that they saw goes, and its record has that tie and their reason.
  claim if succeeds {
    db.ties.row(seen.value.key) is none and db.ties.differs_only_at((old db).ties, seen.value.key)
  }

  claim if succeeds {
    any id: Text {
      (old db).removals.row((seen.value.key, id)) is none
        and db.removals.row((seen.value.key, id)) is some(record)
        and record.tie == ties.meant_by(seen.value)
        and record.reason == reason
    }
  }

  claim if succeeds and is_loop_free((old db).tie_list()) { is_loop_free(db.tie_list()) } by {
    loop_laws.same_or_fewer_parents_make_no_loop((old db).tie_list(), db.tie_list())
  }

  (viewer, key) = (access.viewer_for(db, user), seen.value.key)
  tie = access.all_ties(db, viewer).first_where(it => it.key() == key)
    else fail calls.not_found("That tie has already been removed.")
  shown = ties.show(db, viewer, tie)
  seen.check_unchanged(shown)
  turns = notices.turns(db, tx)
  db.ties.remove(key)
  notices.announce_passed(edit db, edit tx, turns)
  db.removals.insert((key, tx.new_id()), Removal {
    tie,
    first_name: shown.first.name,
    second_name: shown.second.name,
    reason,
    organizer_id: viewer.id,
    at: tx.now,
  })
}

// A record has their name as it was, but no caption, so this gives the one that they have today.
fn named_in_record(db: State, id: Str, name: Name) -> Named {
  Named { id, name, caption: db.people.get(id)?.profile.caption else "", is_remembered: false }
}

export query removals(user: User, db: State) -> List<ShownRemoval> {
  viewer = access.viewer_for(db, user)
  access.removals(db, viewer).map(removal => ShownRemoval {
    tie: ShownTie {
      key: removal.tie.key(),
      first: named_in_record(db, removal.tie.first, removal.first_name),
      second: named_in_record(db, removal.tie.second, removal.second_name),
      kind: removal.tie.kind,
    },
    reason: removal.reason,
    organizer: access.person(db, viewer, removal.organizer_id).label(),
    at: removal.at,
  })
}
