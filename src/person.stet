// The people in the family, as they're saved. share/naming.stet has them as they're shown.
import ../share/naming { Caption, Name }

// What every relative may see of someone. Families reuse names, and a caption tells them apart.
pub data Profile { name: Name, caption: Caption = "" }

// Someone who is remembered has died, and has no account. Their keeper is the relative who added
// them. Someone who is offline is living, and has no account either. Their helper added them.
pub type Standing = waiting | relative | remembered(keeper_id: Text) | offline(helper_id: Text)

pub data Person { profile: Profile, standing: Standing, is_disabled: Bool = false }
