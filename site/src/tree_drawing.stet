// Draws the family diagram, in a frame where it can be panned and zoomed.
import extra/zoomable { Zoom, Zoomable }
import ../../src/diagram { Diagram, Member }
import ./person_views { capitalized }
import ./tree_lines { Point, box_height, box_width }

const readable_scale = 0.9

// How a box is marked, by what that person gets of the reader's details.
pub table Mark | label: Str {
  you          | "You"
  address      | "Sees your address"
  other        | "Sees your email or phone"
  nothing      | "Sees nothing"
  blocked      | "Blocked"
  remembered   | "In memory"
}

fn mark_of(member: Member, my_id: Str) -> Mark {
  if member.person.id == my_id { return :you }
  if member.person.is_remembered { return :remembered }
  if member.is_blocked { return :blocked }
  if member.sees.has(:address) { return :address }
  if member.sees.is_empty() { :nothing } else { :other }
}

fn clipped(text: Str, most: Int) -> Text {
  if text.char_count() <= most { return text }
  var start = ""
  for character in text.chars {
    if start.char_count() < most - 1 { start.push_char(character) }
  }

  "{start}…"
}

// A large family opens on the person whom it's around, at a size that can be read. The frame hasn't
// been drawn yet, so its size is judged from the window's.
fn first_zoom(center: Point, width: F64, height: F64) -> Zoom {
  (window_width, window_height) = Window.size()
  (frame_width, frame_height) =
    (F64((window_width - 32).clamp(200, 1136)), F64(max(window_height - 280, 350)))
  fit = min(frame_width / width, frame_height / height)
  scale = max(1.0, readable_scale / fit)
  Zoom.new(
    scale,
    middle_for(center.x + box_width / 2.0, width, frame_width / (fit * scale)),
    middle_for(center.y + box_height / 2.0, height, frame_height / (fit * scale)),
  )
}

// The point to put in the middle of the frame, as a share of the drawing, stopping at its edges.
fn middle_for(wanted: F64, length: F64, length_shown: F64) -> F64 {
  slack = max(0.0, (length - length_shown) / 2.0)
  0.5 + (wanted - length / 2.0).clamp(-slack, slack) / length
}

pub view TreeDrawing(diagram: Diagram, my_id: Text) {
  live drawing = tree_lines.draw(diagram.members.size, diagram.links)
  live width = @drawing.width
  live height = @drawing.height
  live center = diagram.members.find_where(member => member.person.id == diagram.center.id) else 0
  var zoom = first_zoom(@drawing.corners[@center], @width, @height)

  <div class="tree-frame">
    <Zoomable label="Family diagram" zoom={edit @zoom} most={max(2.0, @width / 250.0)} fills>
      <svg class="tree" viewBox="0 0 {@width} {@height}" style.max-width="{@width * 1.1}px">
        for i, link in diagram.links key i {
          (from, to) =
            (diagram.members[link.from].person.name, diagram.members[link.to].person.name)
          <path
            class.partners={link.is_partner}
            d={@drawing.paths[i]}
            role="img"
            aria-label={
              if link.is_partner {
                "{from} and {to} are partners"
              } else {
                "{from} is a parent of {to}"
              }
            }
          />
        }
        for i, knot in @drawing.knots key i { <circle cx={knot.x} cy={knot.y} r="5"/> }
        for i, member in diagram.members key member.person.id {
          <MemberBox
            member={member}
            at={@drawing.corners[i]}
            mark={mark_of(member, my_id)}
            is_center={i == @center}
          />
        }
      </svg>
    </Zoomable>
  </div>
}

view MemberBox(member: Member, at: Point, mark: Mark, is_center: Bool) {
  live person = member.person
  live has_caption = not @person.caption.is_blank()
  live middle = at.x + box_width / 2.0
  live top = at.y + if @has_caption { 24.0 } else { 31.0 }

  // Without the <g>, this would be taken for HTML's link and not SVG's.
  <g>
    <a
      href="/people/{@person.id}"
      class="member mark-{mark.name}"
      class.center={is_center}
      aria-label="{@person.label()}, {member.relation}. {mark.label}"
    >
      <rect x={at.x} y={at.y} width={box_width} height={box_height} rx="14"/>
      <text class="name" x={@middle} y={@top}>{clipped(@person.name, 17)}</text>
      <text class="relation" x={@middle} y={@top + 18.0}>
        {clipped(capitalized(member.relation), 26)}
      </text>
      if @has_caption {
        <text x={@middle} y={@top + 33.0}>{clipped(@person.caption, 24)}</text>
      }
    </a>
  </g>
}
