// The people in the family.
import ../share/naming

// A form shows the message that follows each `where`.
pub type Name = Text
  where not it.is_blank() and it.char_count() <= 60, "Enter a name of up to 60 characters."

pub type Caption = Text where it.char_count() <= 40, "Keep the caption to 40 characters."

// What every relative may see of someone. Families reuse names, and a caption tells them apart.
pub data Profile { name: Name, caption: Caption = "" }

// Someone who is remembered has died, and has no account. Their keeper is the relative who added
// them. Someone who is offline is living, and has no account either. Their helper added them.
pub type Standing = waiting | relative | remembered(keeper_id: Text) | offline(helper_id: Text)

pub data Person { profile: Profile, standing: Standing, is_disabled: Bool = false }

pub data Helper { id: Text, label: Text }

// Someone as the page shows them. Only an offline relative has a helper.
pub data Named {
  key id: Text,
  name: Name,
  caption: Caption,
  is_remembered: Bool,
  helper: Helper? = none,
}

pub fn Named.has_account(self) -> Bool { not @is_remembered and @helper is none }

pub fn Named.label(self) -> Text { naming.with_caption(@name, @caption) }
