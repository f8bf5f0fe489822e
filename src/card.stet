// A relative's contact details.
import email { Email }

pub type EmailText = Text
  where it.is_empty() or (it.size <= 254 and Email.read(it) is not none),
    "Enter an email address, or leave this blank."

pub type Phone = Text where it.char_count() <= 40, "Keep the number to 40 characters."
pub type Address = Text where it.char_count() <= 300, "Keep the address to 300 characters."

// A detail that isn't shared is blank, just as one that was never filled in is.
pub data Card { email: EmailText = "", phone: Phone = "", address: Address = "" }

pub type Detail = email | phone | address
