// One relative: how they're related to the user, and what each shares with the other.
import icons { Icon }
import ../../share/naming { Named }
import ../../src/account
import ../../src/directory { Relative }
import ../../src/sharing { AdvanceBlock }
import ./circle_words { detail_name }
import ./contact_views { ContactLines, has_details }
import ./layout { Shell }
import ./person_views { HelperNote, Portrait, subtitle }
import ./sharing_screen { BlockButton }

view RelativeScreen(id: Text) at "/people/{id}" in Shell {
  live me = await Server.account.me()
  live relative = await Server.directory.one(id)
  live advance_blocks = await Server.sharing.advance_blocks(id)
  live person = @relative.entry.person

  <title>{@person.name}</title>
  <header>
    <div class="who large">
      <Portrait person={@person}/>
      <hgroup>
        <h1>{@person.name}</h1>
        <p>{subtitle(@person, @relative.entry.relation)}</p>
        <HelperNote person={@person}/>
      </hgroup>
    </div>
    <a class="button" href="/diagram?around={id}">
      <Icon name={icons.network}/>"See in the diagram"
    </a>
  </header>
  if id == @me.id {
    <p>"This is you. " <a href="/sharing">"See what you share, and with whom."</a></p>
    return
  }

  if @person.is_looked_after_by(@me.id) {
    <p>"You're their helper. " <a href="/sharing/{id}">"See what they share, and with whom."</a></p>
  }
  <div class="columns">
    <Chain relative={@relative}/>
    if not @person.is_remembered {
      <div class="stack">
        <Exchange relative={@relative}/>
        if not @advance_blocks.is_empty() {
          <AdvanceBlocks person={@person} blocks={@advance_blocks}/>
        }
      </div>
    }
  </div>
}

view Chain(relative: Relative) {
  <div class="card stack">
    <h2>"How you're related"</h2>
    if relative.chain.is_empty() {
      <p class="muted">
        "No confirmed ties lead from you to them yet. " <a href="/ties">"Propose a tie"</a>
      </p>
    }
    <ol class="chain">
      for i, hop in relative.chain key hop.person.id {
        whose: Text = if i == 0 { "Your" } else { "{relative.chain[i - 1].person.name}'s" }
        <li>
          <a class="who" href="/people/{hop.person.id}">
            <Portrait person={hop.person}/>
            <span><small>"{whose} {hop.step.name}"</small> <b>{hop.person.name}</b></span>
          </a>
        </li>
      }
    </ol>
  </div>
}

view Exchange(relative: Relative) {
  live entry = relative.entry

  <div class="card stack">
    <h2>"What they share with you"</h2>
    if has_details(@entry.card) {
      <ContactLines entry={@entry}/>
    } else {
      <p class="muted">"There are no details to show you."</p>
    }
  </div>
  <div class="card stack">
    <h2>"What you share with them"</h2>
    <div class="row">
      <p class="they-see">
        if relative.is_blocked {
          "Nothing, since you've blocked them."
        } else if @entry.person.is_offline() {
          "Nothing, since they have no account. A block holds if they're let in as this person, but not if they come in as a separate one."
        } else if relative.they_see.is_empty() {
          "Nothing, since none of your circles shares with them."
        } else {
          {relative.they_see.map(detail => detail_name(detail)).join(", ")}
        }
      </p>
      <span class="end">
        <BlockButton id={@entry.id} name={@entry.person.name} is_blocked={relative.is_blocked}/>
      </span>
    </div>
  </div>
}

view AdvanceBlocks(person: Named, blocks: [AdvanceBlock]) {
  <div class="card stack">
    <h2>"For those you look after"</h2>
    <ul class="list advance-blocks">
      for block in blocks key block.owner.id {
        owner = block.owner.label()
        <li>
          <div>
            if block.is_blocked {
              "{owner} has blocked them."
            } else {
              "{owner} hasn't blocked them."
            }
          </div>
          <BlockButton
            id={person.id}
            name="{person.name} for {owner}"
            is_blocked={block.is_blocked}
            whose={:looked_after(block.owner)}
          />
        </li>
      }
    </ul>
  </div>
}
