// Whose details, circles and blocks a screen is about, and all the words that depend on that.
import ../../share/naming { Named }

pub type Whose = own | looked_after(Named)

// This is how the calls in src/sharing.stet are told.
pub fn Whose.for_id(self) -> Text? {
  if self is :looked_after(person) { person.id } else { none }
}

// As in "tied to you".
pub fn Whose.as_object(self) -> Text {
  if self is :looked_after(person) { person.label() } else { "you" }
}

// As in "Your circles".
pub fn Whose.possessive(self) -> Text {
  if self is :looked_after(person) { "{person.label()}'s" } else { "Your" }
}

pub fn Whose.details_note(self) -> Text {
  match self {
    :own => "Only your circles see these."
    :looked_after(_) => "Only you and their circles see these. Leave one blank and yours is shown in its place, marked as care of you, but only to people who already get yours."
  }
}

pub fn Whose.no_circles_note(self) -> Text {
  match self {
    :own => "You have no circles, so your details are hidden from everyone."
    :looked_after(person) =>
      "{person.label()} has no circles, so their details are in nobody's directory."
  }
}

pub fn Whose.blocks_note(self) -> Text {
  note = "A block beats every circle. The person isn't told."
  match self {
    :own => note
    :looked_after(_) =>
      "{note} Whoever you block for yourself gets nothing of {@possessive()} either."
  }
}

pub fn Whose.add_circle_title(self) -> Text {
  if self is :looked_after(person) { "Add a circle for {person.label()}" } else { "Add a circle" }
}
