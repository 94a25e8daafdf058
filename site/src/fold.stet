// Works out which paper a player's fold lifts. This only proposes a flap, and `Paper.folded`
// decides whether it can be folded.
import ./grid { Crease, Point, Spot, Tile }
import ./paper { Flap, Paper, Scrap }

pub type LayerCount = Int where it >= 1

// A fold takes either everything on one side of its crease, or the top few layers at one spot.
pub type Grip = all | top(layers: LayerCount, spot: Spot)

pub data Fold { crease: Crease, grip: Grip = :all }

pub fn Fold.flap(self, paper: Paper) -> Flap {
  behind = paper.scraps.filter(scrap => scrap.tile.is_behind(@crease))
  :top(layers, spot) = @grip else return flap_of(behind)
  if not spot.tile().is_behind(@crease) { return flap_of([]) }

  stack = paper.stack_at(spot)
  count = min(layers, stack.size)
  pulled = pulled_along(stack[..count], behind, @crease)

  // The layers under the grip stay on the table. If the flap pulls at one, then leaving out that
  // whole layer puts the tear along the fold that joins them, where real paper would give.
  strained = stack[count..].filter(held => pulled.has(held))
  flap_of(pulled.filter(scrap => not strained.any(held => held.is_flat_with(scrap))))
}

fn flap_of(scraps: [Scrap]) -> Flap { Flap { homes: Set.of(scraps.map(scrap => scrap.home)) } }

// The pinched scraps, and all that can be reached from them without crossing the crease.
fn pulled_along(pinched: [Scrap], behind: [Scrap], crease: Crease) -> List<Scrap> {
  var meeting_at = Map<Point, List<Scrap>>()
  for scrap in behind {
    for pin in scrap.pins() {
      if crease.reach(pin.place) != 0 { meeting_at.get_or_insert(pin.home, []).push(scrap) }
    }
  }

  var pulled = List<Scrap>(), seen = Set<Tile>(), waiting: List<Scrap> = pinched
  while waiting.pop() is some(scrap) {
    if seen.has(scrap.home) { continue }
    seen.add(scrap.home)
    pulled.push(scrap)
    for corner in scrap.home.corners() {
      if meeting_at.swap_remove(corner) is some(neighbors) { waiting.append(neighbors) }
    }
  }

  pulled
}
