// Reads a drag as a fold. The paper that's pinched is carried to the pointer, so the crease runs
// halfway between the two, along the nearest line of the grid.
import ./fold { Fold }
import ./folding { Stance }
import ./grid { Crease, Direction, Spot }
import ./lift { Lift }
import ./paper { Paper }
import ./screen { Vector }

// A corner is about 1 from the middle of its tile, so this leaves room to miss it a little.
const pinch_reach = 2.3
const shortest_drag = 0.8

pub data Drag { pinch: Spot, from: Vector, to: Vector }

// The spot of paper that's under the pointer, or just beside it.
pub fn spot_near(pointer: Vector, paper: Paper, stance: Stance) -> Spot? {
  distances = paper.scraps.map(scrap => (screen.middle_of(scrap.tile, stance) - pointer).length())
  nearest = try distances.min()
  if nearest > pinch_reach { return none }
  paper.scraps[try distances.find(nearest)].tile.spot()
}

// It's none while the pointer is near where it began, so a click folds nothing. The Lift is kept
// even where there are fewer layers, since removing an earlier step may leave more there.
pub fn Drag.fold(self, stance: Stance, lift: Lift) -> Fold? {
  // The fold has the pinch and the Lift that were chosen, and the pinch is on the side that's
  // lifted.
  claim if result is some(fold) {
    @pinch.tile().is_behind(fold.crease) and match lift {
      :all => fold.grip == :all
      :top(chosen) => fold.grip == :top(chosen, @pinch)
    }
  }

  if (@to - @from).length() < shortest_drag { return none }
  Fold { crease: @crease(stance), grip: lift.at(@pinch) }
}

fn Drag.crease(self, stance: Stance) -> Crease {
  pull = @to - @from
  toward = Direction.all.max_by(it => screen.step(it, stance).unit().dot(pull))
    else panic("there are eight directions")
  halfway = (@from + @to) / 2.0
  offset =
    (halfway.dot(screen.step(toward, stance)) / 2.0).round().to_int_clamped(-1_000_000, 1_000_000)

  // The nearest line to a short drag may be on the wrong side of the fingers.
  var crease = Crease { toward, offset }
  while not @pinch.tile().is_behind(crease) { crease.offset += 1 }
  crease
}
