// The dashed line and the arrow that show how a fold is made.
import ./fold { Fold, Pinched }
import ./folding { Stance }
import ./grid { Crease, Spot, Tile }
import ./paper { Paper }
import ./screen { Frame, Hinge, Vector }

// The dashes run this far past the flap at each end.
const overhang = 0.9
const arrowhead_size = 0.95

// Dragging from `start` to `end` makes the fold. A dot at the start shows where to count the
// layers, unless they're all lifted.
pub data Guide { crease: (Vector, Vector), start: Vector, end: Vector, has_dot: Bool }

// If there's a `frame`, the arrow ends inside it wherever that can be done.
pub fn Guide.of(fold: Fold, paper: Paper, stance: Stance, frame: Frame? = none) -> Guide {
  hinge = Hinge.of(fold.crease, stance, Vector {})
  tiles = flap_tiles(fold, paper)
  start = if fold.pinched(paper) is some(pinched) {
    spot = best_pinch(fold.crease, pinched, paper, it => lands_in(frame, hinge, dot_in(it, stance)))
    dot_in(spot, stance)
  } else {
    corners = corners_by_depth(tiles, fold.crease, stance)
    corners.first_where(it => lands_in(frame, hinge, it)) else corners[0]
  }

  Guide {
    crease: crease_ends(tiles, fold.crease, stance),
    start,
    end: hinge.across(start),
    has_dot: fold.grip != :all,
  }
}

pub fn flap_tiles(fold: Fold, paper: Paper) -> List<Tile> {
  flap = fold.flap(paper)
  paper.scraps.filter(scrap => flap.has(scrap)).map(scrap => scrap.tile)
}

fn lands_in(frame: Frame?, hinge: Hinge, start: Vector) -> Bool {
  frame?.has(hinge.across(start)) else true
}

// The point that's farthest from all the tile's sides, so even an arrow across one is a whole drag.
fn dot_in(spot: Spot, stance: Stance) -> Vector {
  tile = spot.tile()
  base = (screen.place(tile.left, stance) + screen.place(tile.right, stance)) / 2.0
  base + (screen.place(tile.tip, stance) - base) * (F64(2).sqrt() - 1.0)
}

// The farthest from the crease come first, and of those, the nearest to the middle of the flap.
fn corners_by_depth(tiles: [Tile], crease: Crease, stance: Stance) -> List<Vector> {
  middle = Frame.around(tiles, stance, 0.0).center
  tiles
    .flat_map(tile => tile.corners())
    .sorted_by(it => (crease.reach(it), (screen.place(it, stance) - middle).length().round()))
    .map(it => screen.place(it, stance))
}

// A pinch beside the crease would give too short an arrow to read. So this finds the spot farthest
// from it where lifting as many layers gives the same flap, and tries those that `fits` first.
fn best_pinch(crease: Crease, pinched: Pinched, paper: Paper, fits: fn(Spot) -> Bool) -> Spot {
  claim Fold { crease, grip: :top(pinched.layers, result) }.flap(paper)
    == Fold { crease, grip: :top(pinched.layers, pinched.spot) }.flap(paper)

  layers = pinched.layers
  flap = Fold { crease, grip: :top(layers, pinched.spot) }.flap(paper)
  spots = paper.scraps.filter(scrap => flap.has(scrap)).map(scrap => scrap.tile.spot())
  var candidates = Set.of(spots).keys().filter(spot => spots.count(it => it == spot) == layers)
  candidates.sort_by(
    spot => (not fits(spot), spot.tile().corners().sum(corner => crease.reach(corner)))
  )
  best =
    candidates.first_where(spot => Fold { crease, grip: :top(layers, spot) }.flap(paper) == flap)
  best else pinched.spot
}

// The flap of any fold that was allowed is joined to the rest somewhere on the crease.
fn crease_ends(tiles: [Tile], crease: Crease, stance: Stance) -> (Vector, Vector) {
  along = screen.step(crease.toward, stance).unit().sideways()
  points = tiles
    .flat_map(tile => tile.corners())
    .filter(corner => crease.reach(corner) == 0)
    .map(corner => screen.place(corner, stance))
    .sorted_by(point => point.dot(along))
  (points[0] - along * overhang, points[points.size - 1] + along * overhang)
}

pub fn Guide.dashes(self) -> Text { "M{@crease.0.in_path()} {@crease.1.in_path()}" }

pub fn Guide.arrow(self) -> Text { "M{@start.in_path()} Q{@bow().in_path()} {@end.in_path()}" }

pub fn Guide.arrowhead(self) -> Text {
  back = (@bow() - @end).unit() * min(arrowhead_size, (@end - @start).length() * 0.45)
  barb = back.sideways() * 0.5
  "M{(@end + back + barb).in_path()} {@end.in_path()} {(@end + back - barb).in_path()}"
}

// The point where the arrow is farthest from a straight line.
pub fn Guide.crest(self) -> Vector { (@start + @end) / 4.0 + @bow() / 2.0 }

// The arrow bows to one side, to suggest the flap's path through the air.
fn Guide.bow(self) -> Vector { (@start + @end) / 2.0 + (@start - @end).sideways() * 0.25 }
