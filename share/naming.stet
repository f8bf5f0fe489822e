// How someone is named, by the server and by the page.

// A form shows the message that follows each `where`.
pub type Name = Text
  where not it.is_blank() and it.char_count() <= 60, "Enter a name of up to 60 characters."

pub type Caption = Text where it.char_count() <= 40, "Keep the caption to 40 characters."

// Families reuse names, so use this wherever someone might take one person for another.
pub fn with_caption(name: Str, caption: Str) -> Text {
  if caption.is_blank() { name } else { "{name} ({caption})" }
}

pub data Helper { id: Text, label: Text }

// Someone as the page shows them. Only an offline relative has a helper.
pub data Named {
  key id: Text,
  name: Name,
  caption: Caption,
  is_remembered: Bool,
  helper: Helper? = none,
}

pub fn Named.label(self) -> Text { with_caption(@name, @caption) }

pub fn Named.is_offline(self) -> Bool { @helper is not none }

pub fn Named.has_account(self) -> Bool { not @is_remembered and not @is_offline() }

pub fn Named.is_looked_after_by(self, id: Str) -> Bool { @helper?.id == id }
