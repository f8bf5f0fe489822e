// Someone's contact details.
import icons { Icon }
import ../../src/card { Card, Detail }
import ../../src/directory { Entry }

pub view ContactLines(entry: Entry) {
  live card = entry.card

  <ul class="contact">
    if not @card.email.is_blank() {
      <li>
        <Icon name={icons.mail}/>
        <a href="mailto:{@card.email}">{@card.email}</a>
        <CareOfMark entry={entry} detail={:email}/>
      </li>
    }
    if not @card.phone.is_blank() {
      <li>
        <Icon name={icons.phone}/>
        if Href.tel(@card.phone) is some(link) {
          <a href={link}>{@card.phone}</a>
        } else {
          {@card.phone}
        }
        <CareOfMark entry={entry} detail={:phone}/>
      </li>
    }
    if not @card.address.is_blank() {
      <li>
        <Icon name={icons.map_pin}/>
        <address>{@card.address}</address>
        <CareOfMark entry={entry} detail={:address}/>
      </li>
    }
  </ul>
}

view CareOfMark(entry: Entry, detail: Detail) {
  if entry.care_of.has(detail) and entry.person.helper is some(helper) {
    <small class="care-of">"c/o {helper.label}"</small>
  }
}

pub fn has_details(card: Card) -> Bool {
  not (card.email.is_blank() and card.phone.is_blank() and card.address.is_blank())
}
