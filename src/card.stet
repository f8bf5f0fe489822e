// A relative's contact details.
import email { Email }

pub type EmailText = Text
  where it.is_empty() or (it.size <= 254 and Email.read(it) is not none),
    "Enter an email address, or leave this blank."

pub type Phone = Text where it.char_count() <= 40, "Keep the number to 40 characters."
pub type Address = Text where it.char_count() <= 300, "Keep the address to 300 characters."

// A detail that isn't shared is blank, just as one that was never filled in is.
pub data Card { email: EmailText = "", phone: Phone = "", address: Address = "" }

pub type Detail = email | phone | address

pub fn Card.get(self, detail: Detail) -> Str {
  match detail {
    :email => @email
    :phone => @phone
    :address => @address
  }
}

// A detail that's blank in both is left empty, even if it was spaces.
pub fn Card.with_blanks_from(self, other: Card) -> Card {
  var filled = Card {}
  if not other.email.is_blank() { filled.email = other.email }
  if not other.phone.is_blank() { filled.phone = other.phone }
  if not other.address.is_blank() { filled.address = other.address }
  if not @email.is_blank() { filled.email = @email }
  if not @phone.is_blank() { filled.phone = @phone }
  if not @address.is_blank() { filled.address = @address }
  filled
}
