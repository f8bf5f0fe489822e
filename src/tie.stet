// A tie between two people.

pub type Kind = birth_parent | adoptive_parent | partner | former_partner

// In a parent's tie, `first` is the parent and `second` is the child.
pub data Tie { first: Text, second: Text, kind: Kind }

pub fn Tie.is_parental(self) -> Bool { @kind is :birth_parent | :adoptive_parent }

pub fn Tie.involves(self, id: Str) -> Bool { @first == id or @second == id }

pub fn Tie.other_end(self, id: Str) -> Str {
  if @first == id { @second } else { @first }
}
