// When two sign-in addresses are the same.
import unicode

// The long s, the Kelvin sign, the Greek question mark and the Greek grave accent.
const ascii_look_alikes = ["\u{17f}", "\u{212a}", "\u{37e}", "\u{1fef}"]

// Two addresses have one key just when sign-in takes them for one. Its library doesn't export its
// own key, and `unicode.name_key` joins too many, such as ß and ss. So address.tests compares them.
pub fn address_key(address: Str) -> Text {
  // Folding one of these would let it pass for someone else's plain address.
  if ascii_look_alikes.any(it => address.contains(it)) { return address.lower_ascii() }

  // Some accents only join a letter once it's in lower case.
  unicode.nfc(unicode.fold_simple(unicode.nfc(address)))
}

// Old data (upgrades.stet) has just `unicode.fold_simple` of an address, from which `address_key`
// can't always be worked out. This key can be, but a few look-alikes share it.
pub fn loose_key(address: Str) -> Text { unicode.fold_simple(unicode.nfd(address)) }
