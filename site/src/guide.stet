// The dashed line and the arrow that show how a fold is made.
import ./fold { Fold, LayerCount }
import ./folding { Stance }
import ./grid { Spot }
import ./paper { Paper }
import ./screen { Hinge, Vector }

// The dashes run this far past the flap at each end.
const overhang = 0.9
const arrowhead_size = 0.95

// Dragging from `start` to `end` makes the fold.
pub data Guide { crease: (Vector, Vector), start: Vector, end: Vector }

pub fn Guide.of(fold: Fold, paper: Paper, stance: Stance) -> Guide {
  hinge = Hinge.of(fold.crease, stance, Vector {})
  along = hinge.toward.sideways()
  flap = fold.flap(paper)
  corners = Set.of(
    paper.scraps.filter(scrap => flap.has(scrap)).flat_map(scrap => scrap.tile.corners())
  )
    .keys()
    .sorted_by(corner => screen.place(corner, stance).dot(along))

  on_crease = corners
    .filter(corner => fold.crease.reach(corner) == 0)
    .map(corner => screen.place(corner, stance))
  start = match fold.grip {
    :top(layers, spot) => screen.middle_of(best_pinch(fold, layers, spot, paper).tile(), stance)
    :all => {
      deepest = corners.map(corner => fold.crease.reach(corner)).min()
      farthest = corners.filter(corner => fold.crease.reach(corner) == deepest)
      screen.place(farthest[farthest.size / 2], stance)
    }
  }

  Guide {
    crease: (on_crease[0] - along * overhang, on_crease[on_crease.size - 1] + along * overhang),
    start,
    end: start + hinge.toward * (2.0 * hinge.depth(start)),
  }
}

// A pinch beside the crease would give too short an arrow to read. So this finds the spot farthest
// from it where lifting as many layers gives the same flap.
fn best_pinch(fold: Fold, layers: LayerCount, pinch: Spot, paper: Paper) -> Spot {
  flap = fold.flap(paper)
  spots = paper.scraps.filter(scrap => flap.has(scrap)).map(scrap => scrap.tile.spot())
  candidates = Set.of(spots).keys().filter(spot => spots.count(it => it == spot) == layers)
  candidates
      .sorted_by(spot => spot.tile().corners().sum(corner => fold.crease.reach(corner)))
      .first_where(spot => Fold { ..fold, grip: :top(layers, spot) }.flap(paper) == flap)
    else pinch
}

pub fn Guide.dashes(self) -> Text { "M{@crease.0.in_path()} {@crease.1.in_path()}" }

pub fn Guide.arrow(self) -> Text { "M{@start.in_path()} Q{@bow().in_path()} {@end.in_path()}" }

pub fn Guide.arrowhead(self) -> Text {
  back = (@bow() - @end).unit() * min(arrowhead_size, (@end - @start).length() * 0.45)
  barb = back.sideways() * 0.5
  "M{(@end + back + barb).in_path()} {@end.in_path()} {(@end + back - barb).in_path()}"
}

// The arrow bows to one side, to suggest the flap's path through the air.
fn Guide.bow(self) -> Vector { (@start + @end) / 2.0 + (@start - @end).sideways() * 0.25 }
