// Positions as the player sees them. They're in the grid's units, but a diamond has been given its
// eighth of a turn, so x runs to the player's right and y runs down.
import ./folding { Stance }
import ./grid { Crease, Direction, Point, Tile }

pub data Vector { x: F64 = 0.0, y: F64 = 0.0 }
pub Vector is vector

pub fn Vector.dot(self, other: Vector) -> F64 { @x * other.x + @y * other.y }
pub fn Vector.length(self) -> F64 { @x.hypot(@y) }
pub fn Vector.unit(self) -> Vector { self / @length() }
pub fn Vector.sideways(self) -> Vector { Vector { x: -@y, y: @x } }

// The point as it's written in an SVG path.
pub fn Vector.in_path(self) -> Text { "{@x.round_to(3)},{@y.round_to(3)}" }

pub fn place(point: Point, stance: Stance) -> Vector {
  (x, y) = (F64(point.x), F64(point.y))
  match stance {
    :square => Vector { x, y }
    :diamond => Vector { x: x - y, y: x + y } / F64(2).sqrt()
  }
}

pub fn step(toward: Direction, stance: Stance) -> Vector {
  place(Point { x: toward.dx, y: toward.dy }, stance)
}

pub fn corners_of(tiles: [Tile], stance: Stance) -> List<Vector> {
  tiles.flat_map(tile => tile.corners()).map(corner => place(corner, stance))
}

pub fn middle_of(tile: Tile, stance: Stance) -> Vector {
  (place(tile.tip, stance) + place(tile.left, stance) + place(tile.right, stance)) / 3.0
}

// The square part of the table that a drawing shows.
pub data Frame { center: Vector = Vector {}, size: F64 = 0.0 }
pub Frame is vector

pub fn Frame.around(tiles: [Tile], stance: Stance, margin: F64) -> Frame {
  Frame.around_points(corners_of(tiles, stance), margin)
}

pub fn Frame.around_points(points: [Vector], margin: F64) -> Frame {
  first = points.first() else return Frame { size: 2.0 * margin }
  var low = first, high = first
  for point in points {
    low = Vector { x: min(low.x, point.x), y: min(low.y, point.y) }
    high = Vector { x: max(high.x, point.x), y: max(high.y, point.y) }
  }

  Frame { center: (low + high) / 2.0, size: max(high.x - low.x, high.y - low.y) + 2.0 * margin }
}

pub fn Frame.has(self, point: Vector) -> Bool {
  max((point.x - @center.x).abs(), (point.y - @center.y).abs()) <= @size / 2.0
}

// The same frame if it has the point, and otherwise one with the same center that has it with room.
pub fn Frame.widened_to(self, point: Vector) -> Frame {
  if @has(point) { return self }
  Frame { ..self, size: 2.0 * max((point.x - @center.x).abs(), (point.y - @center.y).abs()) + 2.0 }
}

// The point itself if the frame has it, and otherwise the closest one on the frame's edge.
pub fn Frame.nearest(self, point: Vector) -> Vector {
  (low, high) = (@center - @size / 2.0, @center + @size / 2.0)
  Vector { x: point.x.clamp(low.x, high.x), y: point.y.clamp(low.y, high.y) }
}

pub fn Frame.view_box(self) -> Text {
  corner = @center - @size / 2.0
  [corner.x, corner.y, @size, @size].map(it => "{it.round_to(3)}").join(" ")
}

// A crease on the screen. `toward` has a length of 1.
pub data Hinge { origin: Vector, toward: Vector }

// The origin is the point of the crease that's nearest to `near`.
pub fn Hinge.of(crease: Crease, stance: Stance, near: Vector) -> Hinge {
  across = step(crease.toward, stance)
  gap = 2.0 * F64(crease.offset) / across.length() - near.dot(across.unit())
  Hinge { origin: near + across.unit() * gap, toward: across.unit() }
}

// How far the point is behind the hinge, on the flap's side.
pub fn Hinge.depth(self, point: Vector) -> F64 { (@origin - point).dot(@toward) }

pub fn Hinge.across(self, point: Vector) -> Vector { point + @toward * (2.0 * @depth(point)) }

pub fn Hinge.line(self, length: F64) -> Text {
  half = @toward.sideways() * (length / 2.0)
  "M{(@origin - half).in_path()} {(@origin + half).in_path()}"
}
