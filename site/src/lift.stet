// The Lift, which is how many top layers the player has chosen to pinch. It may be more than there
// are, and `Fold.pinched` gives those that really are lifted.
import ./grid { Spot }

pub type LayerCount = Int where it >= 1

pub type Lift = all | top(LayerCount)

// A Lift, with the spot where its layers are counted. All needs no spot, since it takes everything
// on one side of a crease.
pub type Grip = all | top(chosen: LayerCount, spot: Spot)

pub fn Lift.at(self, pinch: Spot) -> Grip {
  if self is :top(chosen) { :top(chosen, pinch) } else { :all }
}

// Whether it takes the layer that has `depth` others over it.
pub fn Lift.takes(self, depth: Int) -> Bool {
  if self is :top(chosen) { depth < chosen } else { true }
}
