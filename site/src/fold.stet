// Works out which paper a player's fold lifts. `Paper.folded` then decides whether that flap can be
// folded.
import ./grid { Crease, Spot }
import ./lift { Grip, LayerCount }
import ./paper {
  Flap, Paper, Refusal, Scrap, fits, meet_only_on, stay_joined, would_pass_through, would_tear,
}
import ./pull { is_one_sheet, lifts_cleanly, pulled_along }

pub data Fold { crease: Crease, grip: Grip = :all }

// Whether there's paper to pinch, on the side of the crease that's lifted.
spec fn Fold.has_hold(self, paper: Paper) -> Bool {
  :top(_, spot) = @grip else return true
  any scrap in paper.scraps { scrap.tile.spot() == spot and scrap.tile.is_behind(@crease) }
}

// The flap has just the layers that were chosen. Away from a pinch, it may have anything.
spec fn Fold.is_obeyed_by(self, paper: Paper, flap: Flap) -> Bool {
  match @grip {
    :all => every scrap in paper.scraps { flap.has(scrap) == scrap.tile.is_behind(@crease) }
    :top(layers, spot) => every depth, scrap in paper.stack_at(spot) {
      flap.has(scrap) == (depth < layers)
    }
  }
}

pub fn Fold.flap(self, paper: Paper) -> Flap {
  claim if @has_hold(paper) {
    @is_obeyed_by(paper, result)
  } else {
    every scrap in paper.scraps { not result.has(scrap) }
  }

  claim every scrap in paper.scraps {
    if result.has(scrap) { scrap.tile.is_behind(@crease) }
  }

  // If there's any way to lift those layers without a tear, this is one, and it takes no paper
  // that could have been left.
  claim every other: Flap {
    if @is_obeyed_by(paper, other) and not would_tear(paper.scraps, @crease, other) {
      not would_tear(paper.scraps, @crease, result)
        and every scrap in paper.scraps { not result.has(scrap) or other.has(scrap) }
    }
  }

  behind = paper.scraps.filter(scrap => scrap.tile.is_behind(@crease))
  prove is_one_sheet(paper.scraps)
  prove every scrap in behind { paper.scraps.has(scrap) and scrap.tile.is_behind(@crease) }
  prove every scrap in paper.scraps { behind.has(scrap) == scrap.tile.is_behind(@crease) }
  proof only_joined_behind(paper.scraps, @crease)
  :top(layers, spot) = @grip else return flap_of(behind)
  prove every scrap in paper.scraps {
    if scrap.tile.spot() == spot {
      scrap.tile.is_behind(@crease) == spot.tile().is_behind(@crease)
    }
  }

  if not spot.tile().is_behind(@crease) { return flap_of([]) }

  stack = paper.stack_at(spot)
  count = min(layers, stack.size)
  pulled = pulled_along(stack[..count], behind, @crease)

  // The layers under the grip stay on the table. If the flap pulls at one, then leaving out that
  // whole layer puts the tear along the fold that joins them, where real paper would give.
  strained = stack[count..].filter(held => pulled.has(held))
  lifted = pulled.filter(scrap => not strained.any(held => held.is_flat_with(scrap)))
  flap = flap_of(lifted)

  // No pinched scrap is left out with a strained layer, since it's on the same spot as that layer.
  prove every scrap in lifted { pulled.has(scrap) }
  prove every depth, scrap in stack { depth >= count or pulled.has(scrap) }
  prove every depth, scrap in stack {
    depth >= count or every held in strained {
      held.tile.spot() == scrap.tile.spot() and held.home.spot() != scrap.home.spot()
    }
  }

  prove every depth, scrap in stack { depth >= count or lifted.has(scrap) }
  prove every depth, scrap in stack { depth < count or not lifted.has(scrap) }
  prove every scrap in paper.scraps { flap.has(scrap) == lifted.has(scrap) }
  prove @is_obeyed_by(paper, flap)
  prove every scrap in lifted { behind.has(scrap) }

  // A flap that doesn't tear has all that's pulled, so if it leaves the rest, nothing is strained.
  prove every other: Flap {
    if @is_obeyed_by(paper, other) and not would_tear(paper.scraps, @crease, other) {
      not would_tear(paper.scraps, @crease, flap)
        and every scrap in paper.scraps { not flap.has(scrap) or other.has(scrap) }
    }
  } by {
    prove not would_tear(behind, @crease, other)
    prove lifts_cleanly(other, stack[..count], behind, @crease)
    prove every scrap in pulled { other.has(scrap) }
    prove every scrap in stack[count..] { not other.has(scrap) }
    prove strained.is_empty()
  }

  flap
}

// The fold as a player makes it.
pub fn Fold.made_on(self, paper: Paper) -> Paper fails Refusal {
  // It's made just when the paper that the hand pulls can be folded, and it folds that paper.
  claim succeeds
    == (@has_hold(paper)
      and any flap: Flap { @pulls(paper, flap) and is_allowed(paper, @crease, flap) })
  claim if succeeds {
    any flap: Flap {
      @pulls(paper, flap)
        and paper.folded(@crease, flap) returns after
        and after.scraps == result.scraps
    }
  }

  // No flap at all could lift the chosen layers, and leave those under them, without a tear.
  claim if fails :tears(_) {
    every flap: Flap {
      not @is_obeyed_by(paper, flap) or would_tear(paper.scraps, @crease, flap)
    }
  }

  // Paper that has to come along is lying under paper that the hand doesn't pull.
  claim if fails :passes_through(_) {
    any flap: Flap {
      @pulls(paper, flap) and would_pass_through(paper.scraps, flap)
    }
  }

  // There's nothing to lift, or nothing would be left to fold it onto.
  claim if fails :misses {
    not @has_hold(paper) or any flap: Flap {
      @pulls(paper, flap) and not fits(paper.scraps, @crease, flap)
    }
  }

  lifted = @flap(paper)

  paper.folded(@crease, lifted)
}

// The layers that a fold really lifts at its pinch, which may be fewer than were chosen. Only
// `Fold.pinched` makes one, so a Lift can't be passed off as one.
pub type Pinched { pub readonly layers: LayerCount, pub readonly spot: Spot }

// It's none for a fold of All, which has no pinch.
pub fn Fold.pinched(self, paper: Paper) -> Pinched? {
  claim match @grip {
    :all => result is none
    :top(chosen, spot) => result is some(pinched)
      and pinched.spot == spot
      and pinched.layers == min(chosen, paper.scraps.count(scrap => scrap.tile.spot() == spot))
  }

  // Choosing just those layers would lift the same flap.
  claim if result is some(pinched) {
    exact = Fold { ..self, grip: :top(pinched.layers, pinched.spot) }
    if @flap(paper) returns flap and exact.flap(paper) returns same { same == flap }
  }

  :top(chosen, spot) = @grip else return none
  there =
    LayerCount.of(paper.stack_at(spot).size) else panic("a fold that was made had paper to pinch")
  Pinched { layers: min(chosen, there), spot }
}

// The flap is the chosen layers and the paper that has to come with them, and no more.
spec fn Fold.pulls(self, paper: Paper, flap: Flap) -> Bool {
  @is_obeyed_by(paper, flap) and not would_tear(paper.scraps, @crease, flap) and every other: Flap {
    if @is_obeyed_by(paper, other) and not would_tear(paper.scraps, @crease, other) {
      every scrap in paper.scraps { not flap.has(scrap) or other.has(scrap) }
    }
  }
}

spec fn is_allowed(paper: Paper, crease: Crease, flap: Flap) -> Bool {
  fits(paper.scraps, crease, flap) and not would_pass_through(paper.scraps, flap)
}

fn flap_of(scraps: [Scrap]) -> Flap {
  claim every scrap: Scrap {
    result.has(scrap) == any it in scraps { it.home == scrap.home }
  }

  Flap { homes: Set.of(scraps.map(scrap => scrap.home)) }
}

// Paper that's on the two sides of a crease can only be joined on it.
proof fn only_joined_behind(scraps: [Scrap], crease: Crease) {
  require every a in scraps {
    every b in scraps { stay_joined(a, b) }
  }

  claim every a in scraps {
    every b in scraps {
      if a.tile.is_behind(crease) and not b.tile.is_behind(crease) { meet_only_on(crease, a, b) }
    }
  }
}
