// A relative's personal directory, nearest family first.
import browser
import csv
import icons { Icon }
import text_search
import ../../src/directory { Closeness, Entry, Progress }
import ./contact_views { ContactLines, has_details }
import ./layout { Shell }
import ./person_views { HelperNote, Portrait, subtitle }

table heading(closeness: Closeness) -> Str {
  :close_family  => "Close family"
  :first_cousins => "Out to first cousins"
  :wider_family  => "Wider family"
  :unconnected   => "Not connected to you yet"
}

fn matches(entry: Entry, search: Str) -> Bool {
  text = "{entry.person.name} {entry.person.caption} {entry.relation} {entry.card.address}"
  search.words().list().all(word => text_search.contains(text, word))
}

// As in "Ann: phone, address".
fn care_of_cell(entry: Entry) -> Text {
  helper = entry.person.helper else return ""
  if entry.care_of.is_empty() { return "" }
  "{helper.label}: {entry.care_of.map(detail => detail.name).join(", ")}"
}

fn download(entries: [Entry]) {
  var sheet = csv.Writer.for_people(',', [:words, :words, :words, :codes, :words, :words])
  sheet.write_row(["Name", "Relation", "Email", "Phone", "Address", "Care of"])
  for entry in entries {
    sheet.write_row([
      entry.person.name,
      entry.relation,
      entry.card.email,
      entry.card.phone,
      entry.card.address,
      care_of_cell(entry),
    ])
  }

  // Excel needs the mark at the start to read the file as UTF-8.
  Files.download(File(["\u{feff}{sheet.take_text()}"], "family-directory.csv"))
}

view DirectoryScreen(edit search: Text = "") at "/" in Shell {
  live entries = await Server.directory.list()
  live progress = await Server.directory.progress()
  live reachable = @entries.filter(entry => has_details(entry.card))
  live found = @entries.filter(entry => matches(entry, @search))

  <title>"Your directory"</title>
  <header>
    <hgroup>
      <h1>"Your directory"</h1>
      <p>
        "You have details for {@reachable.size} of {@entries.size.with_noun("relative", "relatives")}."
      </p>
    </hgroup>
    <div class="row tools">
      <input
        type="search"
        aria-label="Search"
        placeholder="Name, relation or town"
        value={edit @search}
      />
      <button class="ghost" disabled={@reachable.is_empty()} on.click={download(@reachable)}>
        <Icon name={icons.download}/>"Download"
      </button>
      <button class="ghost wide-only" on.click={Window.print()}>
        <Icon name={icons.printer}/>"Print"
      </button>
    </div>
  </header>
  <FirstSteps progress={@progress}/>
  if @entries.is_empty() {
    <p class="empty">"You're the first one here. Relatives appear as an organizer lets them in."</p>
  } else if @found.is_empty() {
    <p class="empty">"Nobody matches that."</p>
  }
  for closeness in Closeness.all {
    <DirectorySection
      closeness={closeness}
      entries={@found.filter(entry => entry.closeness == closeness)}
    />
  }
}

view DirectorySection(closeness: Closeness, entries: [Entry]) {
  if entries.is_empty() { return }
  <section class={closeness.name}>
    <h2>{heading(closeness)}</h2>
    <ul class="entries">
      for entry in entries.sorted_by(entry => not has_details(entry.card)) {
        <li class={if has_details(entry.card) { "card" } else { "without" }}>
          <EntryHeading entry={entry}/>
          if has_details(entry.card) {
            <ContactLines entry={entry}/>
          } else {
            <small class="muted">"No details to show you"</small>
          }
        </li>
      }
    </ul>
  </section>
}

view EntryHeading(entry: Entry) {
  <a class="who" href="/people/{entry.id}" aria-label={entry.person.name}>
    <Portrait person={entry.person}/>
    <span>
      <b>{entry.person.name}</b> <small>{subtitle(entry.person, entry.relation)}</small>
      <HelperNote person={entry.person}/>
    </span>
  </a>
}

view FirstSteps(progress: Progress) {
  if progress.has_tie and progress.has_details and progress.has_circle { return }
  <ol class="first-steps" aria-label="First steps">
    <FirstStep href="/ties" title="Tie yourself in" is_done={progress.has_tie}>
      "Name a parent, child or partner, who then confirms it."
    </FirstStep>
    <FirstStep href="/sharing" title="Add your details" is_done={progress.has_details}>
      "An email, a phone number or an address."
    </FirstStep>
    <FirstStep href="/sharing" title="Choose a circle" is_done={progress.has_circle}>
      "Until you do, nobody sees them."
    </FirstStep>
  </ol>
}

view FirstStep(title: Str, is_done: Bool, children: view(), ...a) {
  <li class.done={is_done}>
    <Icon name={if is_done { icons.circle_check } else { icons.circle_dashed }}/>
    <span>
      <a ...>{title}</a>
      <small>
        if is_done { "Done" } else { children() }
      </small>
    </span>
  </li>
}
