// Circles and details, in words.
import ../../src/audience { Group }
import ../../src/card { Detail }

pub table detail_name(detail: Detail) -> Str {
  :email   => "Email"
  :phone   => "Phone"
  :address => "Address"
}

// The kinds of circle, as someone chooses between them.
pub table CircleKind | title: Str                      | hint: Str {
  close_family       | "Close family"                  | "Your partner, parents, children and siblings"
  first_cousins      | "Out to first cousins"          | "Also grandparents, grandchildren, aunts, uncles, nieces and nephews"
  second_cousins     | "Out to second cousins"         | "Also great-grandparents, great-aunts and uncles, and the like"
  descendants        | "Someone and their descendants" | "One branch of the family, however far down it goes"
  everyone           | "Everyone"                      | "All whom an organizer has let in, and whoever is let in later, whether or not they're tied to you"
}

// The hint for a circle of someone whom the user looks after.
pub fn hint_for(kind: CircleKind, name: Str) -> Text {
  match kind {
    :close_family => "{name}'s partner, parents, children and siblings"
    :everyone => "All whom an organizer has let in, and whoever is let in later, whether or not they're tied to {name}"
    :first_cousins | :second_cousins | :descendants => kind.hint
  }
}

pub fn kind_of(group: Group) -> CircleKind {
  match group.scope {
    :kin(:close_family) => :close_family
    :kin(:first_cousins) => :first_cousins
    :kin(:second_cousins) => :second_cousins
    :descendants(_) => :descendants
    :everyone => :everyone
  }
}

// `elder` is the name of the person whose descendants it has, unless they've been removed.
pub fn circle_title(group: Group, elder: Text?) -> Text {
  kind = kind_of(group)
  title: Text = if kind is :descendants {
    "{elder else "A removed person"} and descendants"
  } else {
    kind.title
  }

  if group.with_partners { "{title}, with partners" } else { title }
}
