// The grid that all the paper lies on. Each of its squares is cut by its diagonals into four tiles.
// A crease runs along the tiles' sides, so a fold takes tiles exactly to tiles, and the rules need
// nothing but whole numbers.

// A fold carries the paper less than two sheets' widths, so no game comes near this limit. It's
// here so that sums of coordinates can't overflow.
pub type Coordinate = Int where -1_000_000_000 <= it <= 1_000_000_000

// A square is two units wide, so its corners are at even numbers and its center is at odd ones. The
// y axis points down.
pub data Point { x: Coordinate, y: Coordinate }

pub table Direction | dx: Int | dy: Int {
  e                 | 1       | 0
  se                | 1       | 1
  s                 | 0       | 1
  sw                | -1      | 1
  w                 | -1      | 0
  nw                | -1      | -1
  n                 | 0       | -1
  ne                | 1       | -1
}

// A line to fold along. The flap crosses it in the direction `toward`, and `offset` counts the
// parallel grid lines from the origin to it, in that same direction.
pub data Crease { toward: Direction, offset: Coordinate }

// This is negative on the flap's side of the crease, zero on it, and positive where the flap lands.
pub fn Crease.reach(self, point: Point) -> Int {
  point.x * @toward.dx + point.y * @toward.dy - 2 * @offset
}

// The two points face each other squarely across the crease, at the same distance from it.
pub spec fn Crease.mirrors(self, a: Point, b: Point) -> Bool {
  @reach(b) == -@reach(a) and (b.x - a.x) * @toward.dy == (b.y - a.y) * @toward.dx
}

pub fn Crease.mirror(self, point: Point) -> Point {
  claim @mirrors(point, result)

  is_diagonal = @toward.dx != 0 and @toward.dy != 0
  steps = if is_diagonal { -@reach(point) } else { -2 * @reach(point) }
  Point { x: point.x + steps * @toward.dx, y: point.y + steps * @toward.dy }
}

// A right triangle with its tip at the center of a square, and its base along one of the sides.
pub type Tile { pub readonly tip: Point, pub readonly left: Point, pub readonly right: Point }
  claim @tip.x.floor_mod(2) == 1 and @tip.y.floor_mod(2) == 1
  claim are_diagonal_neighbors(@tip, @left) and are_diagonal_neighbors(@tip, @right)
  claim (@left.x == @right.x) != (@left.y == @right.y)

spec fn are_diagonal_neighbors(a: Point, b: Point) -> Bool {
  (a.x - b.x).abs() == 1 and (a.y - b.y).abs() == 1
}

pub fn Tile.corners(self) -> [Point; 3] { [@tip, @left, @right] }

// Each edge has its ends in a fixed order, so two tiles that share one give equal values for it.
pub fn Tile.edges(self) -> [(Point, Point); 3] {
  [edge(@tip, @left), edge(@left, @right), edge(@right, @tip)]
}

pub fn edge(a: Point, b: Point) -> (Point, Point) {
  if (a.x, a.y) < (b.x, b.y) { (a, b) } else { (b, a) }
}

pub fn Tile.is_clockwise(self) -> Bool { @left.x - @tip.x == @right.y - @tip.y }

pub fn Tile.mirrored(self, crease: Crease) -> Tile {
  claim result.is_clockwise() != @is_clockwise()

  Tile { tip: crease.mirror(@tip), left: crease.mirror(@left), right: crease.mirror(@right) }
}

// Whether the tile is on the flap's side of the crease. It can't be on both.
pub fn Tile.is_behind(self, crease: Crease) -> Bool {
  claim result == every corner in @corners() { crease.reach(corner) <= 0 }
  claim result or every corner in @corners() { crease.reach(corner) >= 0 }

  crease.reach(@tip) + crease.reach(@left) + crease.reach(@right) < 0
}

pub type Quarter = top | right | bottom | left

// The name of a tile's place, whichever way up the tile lies there.
pub data Spot { column: Int, row: Int, quarter: Quarter }

pub fn Tile.spot(self) -> Spot {
  quarter: Quarter = if @left.y == @right.y {
    if @left.y < @tip.y { :top } else { :bottom }
  } else {
    if @left.x < @tip.x { :left } else { :right }
  }

  Spot { column: @tip.x.floor_div(2), row: @tip.y.floor_div(2), quarter }
}

pub fn Spot.tile(self) -> Tile {
  claim result.spot() == self and result.is_clockwise()

  tip = Point { x: 2 * @column + 1, y: 2 * @row + 1 }
  (dx, dy) = match @quarter {
    :top => (-1, -1)
    :right => (1, -1)
    :bottom => (1, 1)
    :left => (-1, 1)
  }

  Tile {
    tip,
    left: Point { x: tip.x + dx, y: tip.y + dy },
    right: Point { x: tip.x - dy, y: tip.y + dx },
  }
}

// The rules compare spots to find which tile covers which, and this is why they can.
pub proof fn a_spot_names_one_triangle(a: Tile, b: Tile) {
  spec has_same_base =
    (a.left, a.right) == (b.left, b.right) or (a.left, a.right) == (b.right, b.left)
  claim (a.spot() == b.spot()) == (a.tip == b.tip and has_same_base)
}
