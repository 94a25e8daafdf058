// Places the writing on one face of a printed square. Each label keeps inside a single tile, so no
// fold line runs through it, and it's wholly in view whenever that tile is.
import ./folding { Stance }
import ./grid { Point, Spot, Tile, edge }
import ./paper { Side }
import ./screen { Vector }
import ./traces { Stretch }

pub type Wording = top | step(Int)

// It fits in the circle of that radius. The units are the grid's.
pub data Label { wording: Wording, center: Vector, radius: F64 }

// A label that has been given a tile. It's about the place at `target`.
data Seat { wording: Wording, target: Vector }

// Where a point of the open sheet is on that face's page. The red one is seen from behind.
pub fn on_page(point: Point, face: Side) -> Vector {
  Vector { x: F64(if face == :white { point.x } else { -point.x }), y: F64(point.y) }
}

// The middle of the edge, or the corner, that's on top. Turning over leaves it there.
pub fn top_of(stance: Stance) -> Point {
  Point { x: if stance == :square { 0 } else { -8 }, y: -8 }
}

// The stretches are those of this face.
pub fn labels_on(face: Side, stretches: [Stretch], stance: Stance) -> List<Label> {
  top = top_of(stance)
  var seats = Map<Tile, List<Seat>>()
  seats[Spot { column: top.x / 2, row: top.y / 2, quarter: :top }.tile()] = [
    Seat { wording: :top, target: on_page(top, face) },
  ]

  lined = Set.of(stretches.flat_map(it => it.traces).map(it => edge(it.from.home, it.to.home)))

  // Short stretches choose first. Each wants a tile to itself, beside no other line, and midway.
  for stretch in stretches.sorted_by(it => it.traces.size) {
    middle = midway(stretch.ends(), face)
    trace = stretch.traces.min_by(
      it => (
        seats.get(it.scrap.home)?.size else 0,
        it.scrap.home.edges().count(side => lined.has(side)),
        (midway((it.from.home, it.to.home), face) - middle).length(),
      )
    ) else panic("a stretch has a trace")

    target = midway((trace.from.home, trace.to.home), face)
    seats.get_or_insert(trace.scrap.home, []).push(Seat { wording: :step(stretch.step), target })
  }

  var labels = List<Label>()
  for tile, sharers in seats { labels.append(in_a_row(tile, sharers, face)) }
  labels
}

fn midway(ends: (Point, Point), face: Side) -> Vector {
  (on_page(ends.0, face) + on_page(ends.1, face)) / 2.0
}

// The largest circles that fit side by side along the tile's base.
fn in_a_row(tile: Tile, seats: [Seat], face: Side) -> List<Label> {
  base = midway((tile.left, tile.right), face)
  (along, inward) = (on_page(tile.right, face) - base, on_page(tile.tip, face) - base)
  radius = 1.0 / (F64(seats.size) + F64(2).sqrt())
  row = seats.sorted_by(it => it.target.dot(along))
  List.filled_by(row.size, i => Label {
    wording: row[i].wording,
    center: base + (inward + along * F64(2 * i + 1 - row.size)) * radius,
    radius,
  })
}

pub fn Label.text(self) -> Text {
  if @wording is :step(number) { "{number}" } else { "Top" }
}

// A bold digit is about 0.6 of this wide. The height allows for an underline, and a gap to the
// line.
pub fn Label.font_size(self) -> F64 { 2.0 * @radius / (0.6 * F64(@text().size)).hypot(1.4) }

// The paper may be any way up by the time that a step is reached.
pub fn Label.needs_underline(self) -> Bool { @text().has('6') or @text().has('9') }
