// Showing someone, and choosing someone.
import avatar { Avatar }
import icons { Icon }
import text_search
import widgets/combobox { Option }
import ../../share/naming { Named }

pub view Portrait(person: Named) {
  if person.is_remembered {
    <span class="avatar remembered" role="img" aria-label="In memory">
      <Icon name={icons.leaf}/>
    </span>
  } else {
    <Avatar name={person.name} aria-hidden="true"/>
  }
}

pub view HelperNote(person: Named) {
  if person.helper is some(helper) {
    <small class="helper">"Looked after by {helper.label}"</small>
  }
}

pub fn capitalized(words: Str) -> Text {
  first = words.first_bytes(1)
  "{first.upper_ascii()}{words.strip_prefix(first) else ""}"
}

// What goes under someone's name.
pub fn subtitle(person: Named, relation: Str) -> Text {
  if person.caption.is_blank() {
    capitalized(relation)
  } else {
    "{capitalized(relation)} · {person.caption}"
  }
}

// A picker goes by its labels, so namesakes who have no captions are numbered.
pub fn options_for(people: [Named]) -> List<Option> {
  var seen = Map<Text, Int>(), options = List<Option>()
  for person in people {
    label = person.label()
    count = (seen.get(label) else 0) + 1
    seen[label] = count
    options.push(Option {
      value: person.id,
      label: if count == 1 { label } else { "{label} #{count}" },
    })
  }

  options
}

// A form's field whose value is the id of one of `people`.
pub view PersonPicker(label: Str, name: HtmlName, people: [Named]) {
  var typed = ""
  live options = options_for(people)
  live matches = @options.filter(option => text_search.contains(option.label, @typed))

  <div class="picker">
    <label for={name}>{label}</label>
    <combobox.SearchableSelect
      id={name}
      name={name}
      options={@matches}
      mode={:auto_highlight}
      placeholder="Type a name"
      no_options="Nobody by that name has been let in yet."
      not_an_option="Choose someone from the list."
      required
      on.search={@typed = value}
    />
  </div>
}
