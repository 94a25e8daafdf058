// The two pages of the sheet to fold. They're drawn in millimeters.
import ./folding { Stance }
import ./grid { Point }
import ./labels { Label }
import ./measures { PaperSize, units_across }
import ./paper { Side }
import ./screen { Vector }
import ./traces { Stretch }

// A page fits inside the margins of both A4 and US Letter.
const page_width = 184.0
const page_height = 236.0
pub const largest_printed_size = 180

// The square hangs from here on both pages. It's centered, so a flip on the long edge lines it up.
const hook = Vector { x: page_width / 2.0, y: 52.0 }

data Scale { millimeters_per_unit: F64 }

fn Scale.place(self, point: Vector) -> Vector {
  hook + (point + Vector { y: F64(units_across) / 2.0 }) * @millimeters_per_unit
}

pub view PrintedPage(
  face: Side,
  title: Str,
  stretches: [Stretch],
  stance: Stance,
  size: PaperSize,
) {
  live scale = Scale { millimeters_per_unit: F64(size) / F64(units_across) }
  live own = stretches.filter(it => it.face() == face)

  <svg
    class="printed {face.name}-face"
    viewBox="0 0 {page_width} {page_height}"
    width="{page_width}mm"
    height="{page_height}mm"
    role="img"
    aria-label="The {face.name} face of the sheet to fold"
  >
    if face == :white {
      <Directions title={title} size={size}/>
    } else {
      <text class="title" x="2" y="9">"The red face"</text>
    }
    <rect class="square" x={hook.x - F64(size) / 2.0} y={hook.y} width={size} height={size}/>
    <path class="pointer" d={pointer(face, stance, @scale)}/>
    <g class="lines">
      for i, stretch in @own key i { <Dashes stretch={stretch} scale={@scale}/> }
    </g>
    <g class="labels">
      for i, label in labels.labels_on(face, @own, stance) key i {
        <Writing label={label} scale={@scale}/>
      }
    </g>
  </svg>
}

view Directions(title: Str, size: PaperSize) {
  <text class="title" x="2" y="9">{title}</text>
  <text x="2" y="17">"Print on both sides of one sheet at 100%, flipped on the long edge."</text>
  <text x="2" y="23">
    "Cut out the {size} mm square, and begin with this white face up and Top away from you."
  </text>
  <text x="2" y="29">
    "Follow the diagrams. Each step’s number is on the flap to lift, beside its dashed line."
  </text>
  <path class="bar" d="M2,39 102,39M2,37 2,41M102,37 102,41"/>
  <text x="106" y="40.4">"This bar should measure 100 mm."</text>
}

// Each side of a tile has a whole number of dashes, so they coincide where steps share a stretch.
view Dashes(stretch: Stretch, scale: Scale) {
  live ends = [stretch.ends().0, stretch.ends().1].map(
    it => scale.place(labels.on_page(it, stretch.face())).in_path()
  )

  <path
    class="fold-line"
    data-step={stretch.step}
    d="M{@ends.join(" ")}"
    pathLength={15 * stretch.traces.size}
  />
}

view Writing(label: Label, scale: Scale) {
  live center = scale.place(label.center)

  <text
    class="label"
    class.underlined={label.needs_underline()}
    x={@center.x.round_to(3)}
    y={@center.y.round_to(3)}
    font-size={(label.font_size() * scale.millimeters_per_unit).round_to(3)}
  >
    {label.text()}
  </text>
}

// A small arrowhead beside "Top", whose point is on the edge or the corner that's meant.
fn pointer(face: Side, stance: Stance, scale: Scale) -> Text {
  tip = labels.on_page(labels.top_of(stance), face)
  back = tip.unit() * -0.45
  corners = [tip, tip + back + back.sideways() * 0.4, tip + back - back.sideways() * 0.4]
  "M{corners.map(it => scale.place(it).in_path()).join(" ")}Z"
}
