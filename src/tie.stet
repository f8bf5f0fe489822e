// A tie between two people.
import ../share/naming { Name }

pub type Kind = birth_parent | adoptive_parent | partner | former_partner

// In a parent's tie, `first` is the parent and `second` is the child.
pub data Tie { first: Text, second: Text, kind: Kind }

pub fn Tie.is_parental(self) -> Bool { @kind is :birth_parent | :adoptive_parent }

pub fn Tie.involves(self, id: Str) -> Bool { @first == id or @second == id }

pub fn Tie.other_end(self, id: Str) -> Str {
  if @first == id { @second } else { @first }
}

// Two people have one key, whichever is named first. So they have at most one tie and one request.
pub fn Tie.key(self) -> Text { "{min(@first, @second)} {max(@first, @second)}" }

// A tie that has been agreed to for one of its people, `from_id`, by the account `proposer_id`.
// `rests_on_family` means that the proposer isn't that person's keeper or helper, or an organizer,
// and so can agree for them only as one of their living family. It's saved since a query can't see
// roles, and `membership.set_role` keeps it true.
pub data Request { tie: Tie, from_id: Text, proposer_id: Text, rests_on_family: Bool = false }

// The person whose answer it waits for.
pub fn Request.asked_id(self) -> Str { @tie.other_end(@from_id) }

pub type Reason = Text
  where not it.is_blank() and it.char_count() <= 200, "Say why, in up to 200 characters."

// It has the two names as they were, so that it still makes sense if either person is removed.
pub data Removal {
  tie: Tie,
  first_name: Name,
  second_name: Name,
  reason: Reason,
  organizer_id: Text,
  at: Moment,
}
