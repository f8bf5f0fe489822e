// Someone's contact details.
import icons { Icon }
import ../../src/card { Card }

// Only the characters that a phone can dial.
fn dialed(phone: Str) -> Text {
  var digits = ""
  for character in phone.chars {
    if character is '0'..='9' | '+' { digits.push_char(character) }
  }

  digits
}

pub view ContactLines(card: Card) {
  <ul class="contact">
    if not card.email.is_blank() {
      <li><Icon name={icons.mail}/><a href="mailto:{card.email}">{card.email}</a></li>
    }
    if not card.phone.is_blank() {
      <li><Icon name={icons.phone}/><a href="tel:{dialed(card.phone)}">{card.phone}</a></li>
    }
    if not card.address.is_blank() {
      <li><Icon name={icons.map_pin}/><address>{card.address}</address></li>
    }
  </ul>
}

pub fn has_details(card: Card) -> Bool {
  not (card.email.is_blank() and card.phone.is_blank() and card.address.is_blank())
}
