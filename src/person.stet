// The people in the family.
import ../share/naming

// A form shows the message that follows each `where`.
pub type Name = Text
  where not it.is_blank() and it.char_count() <= 60, "Enter a name of up to 60 characters."

pub type Caption = Text where it.char_count() <= 40, "Keep the caption to 40 characters."

// What every relative may see of someone. Families reuse names, and a caption tells them apart.
pub data Profile { name: Name, caption: Caption = "" }

// Someone who is remembered has died, and has no account. Their keeper is the relative who added
// them.
pub type Standing = waiting | relative | remembered(keeper_id: Text)

pub data Person { profile: Profile, standing: Standing, is_disabled: Bool = false }

// Someone as the page shows them.
pub data Named { key id: Text, name: Name, caption: Caption, is_remembered: Bool }

pub fn Named.label(self) -> Text { naming.with_caption(@name, @caption) }
