// Someone's contact details.
import icons { Icon }
import ../../src/card { Card }

pub view ContactLines(card: Card) {
  <ul class="contact">
    if not card.email.is_blank() {
      <li><Icon name={icons.mail}/><a href="mailto:{card.email}">{card.email}</a></li>
    }
    if not card.phone.is_blank() {
      <li>
        <Icon name={icons.phone}/>
        if Href.tel(card.phone) is some(link) {
          <a href={link}>{card.phone}</a>
        } else {
          {card.phone}
        }
      </li>
    }
    if not card.address.is_blank() {
      <li><Icon name={icons.map_pin}/><address>{card.address}</address></li>
    }
  </ul>
}

pub fn has_details(card: Card) -> Bool {
  not (card.email.is_blank() and card.phone.is_blank() and card.address.is_blank())
}
