// Circles and details, in words.
import ../../src/audience { Group }
import ../../src/card { Detail }
import ./whose { Whose }

pub table detail_name(detail: Detail) -> Str {
  :email   => "Email"
  :phone   => "Phone"
  :address => "Address"
}

// The kinds of circle, as someone chooses between them.
pub table CircleKind | title: Str {
  close_family       | "Close family"
  first_cousins      | "Out to first cousins"
  second_cousins     | "Out to second cousins"
  descendants        | "Someone and their descendants"
  everyone           | "Everyone"
}

pub fn CircleKind.hint(self, whose: Whose) -> Text {
  match self {
    :close_family => "{whose.possessive()} partner, parents, children and siblings"
    :first_cousins => "Also grandparents, grandchildren, aunts, uncles, nieces and nephews"
    :second_cousins => "Also great-grandparents, great-aunts and uncles, and the like"
    :descendants => "One branch of the family, however far down it goes"
    :everyone => "All whom an organizer has let in, and whoever is let in later, whether or not they're tied to {whose.as_object()}"
  }
}

pub fn kind_of(group: Group) -> CircleKind {
  match group.scope {
    :kin(:close_family) => :close_family
    :kin(:first_cousins) => :first_cousins
    :kin(:second_cousins) => :second_cousins
    :descendants(_) => :descendants
    :everyone => :everyone
  }
}

// `elder` is the name of the person whose descendants it has, unless they've been removed.
pub fn circle_title(group: Group, elder: Text?) -> Text {
  kind = kind_of(group)
  title: Text = if kind is :descendants {
    "{elder else "A removed person"} and descendants"
  } else {
    kind.title
  }

  if group.with_partners { "{title}, with partners" } else { title }
}
