// The family diagram, which also shows who sees the reader's details.
import widgets/tabs
import ../../src/account
import ../../src/diagram { Span }
import ./layout { Shell }
import ./tree_drawing { Mark, TreeDrawing }

table span_name(span: Span) -> Str {
  :close   => "Close family"
  :cousins => "Cousins"
  :whole   => "Whole family"
}

view DiagramScreen(around: Text? = none, edit span: Span = :whole) at "/diagram" in Shell {
  live me = await Server.account.me()
  live diagram = await Server.diagram.around(around, @span)
  live is_mine = @diagram.center.id == @me.id

  <title>"Family diagram"</title>
  <header>
    <hgroup>
      <h1>
        if @is_mine { "Your family" } else { "{@diagram.center.name}'s family" }
      </h1>
      <p>
        "Showing {@diagram.members.size} of {(@diagram.members.size + @diagram.left_out).with_noun("person", "people")}. "
        if not @is_mine { <a href="/diagram">"Back to yours"</a> }
      </p>
    </hgroup>
    <tabs.Tabs
      id="span"
      aria-label="How much to show"
      items={Span.all}
      selected={@span}
      on.select={@span = value}
    >
      view label(item) { "{span_name(item)}" }
    </tabs.Tabs>
  </header>
  <tabs.Panel id="span" class="stack">
    if @diagram.links.is_empty() {
      <p class="empty">
        "The diagram grows as ties are confirmed, and there are none here yet. "
        <a href="/ties">"Propose a tie"</a>
      </p>
    } else {
      <TreeDrawing
        key={(@diagram.center.id, @diagram.members.size)}
        diagram={@diagram}
        my_id={@me.id}
      />
      <ul class="legend" aria-label="Key">
        for mark in Mark.all { <li class="mark-{mark.name}">{mark.label}</li> }
      </ul>
    }
  </tabs.Panel>
}
