// Ties, in words.
import ../../src/ties { Relation, ShownTie }

// Such as "Rose is your parent", for the reader whose id is `my_id`.
pub fn sentence(tie: ShownTie, my_id: Str) -> Text {
  (first, second) = (tie.first.label(), tie.second.label())
  if tie.kind is :partner | :former_partner {
    both = if tie.first.id == my_id {
      "You and {second}"
    } else if tie.second.id == my_id {
      "You and {first}"
    } else {
      "{first} and {second}"
    }

    return if tie.kind is :partner { "{both} are partners" } else { "{both} have separated" }
  }

  is_adoptive = tie.kind is :adoptive_parent
  if tie.first.id == my_id {
    return "{second} is your {relation_name(if is_adoptive { :adopted_child } else { :child })}"
  }

  whose = if tie.second.id == my_id { "your" } else { "{second}'s" }
  "{first} is {whose} {relation_name(if is_adoptive { :adoptive_parent } else { :parent })}"
}

pub table relation_name(relation: Relation) -> Str {
  :parent          => "parent"
  :adoptive_parent => "adoptive parent"
  :child           => "child"
  :adopted_child   => "adopted child"
  :partner         => "partner"
}
