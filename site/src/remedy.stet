// Whether another choice of layers would make a fold that was refused.
import ./fold { Fold }
import ./grid { Spot }
import ./lift { Grip }
import ./paper { Paper, Refusal }

pub fn more_layers_would_do(refused: Fold, refusal: Refusal, paper: Paper) -> Bool {
  // The player is advised just when they could follow the advice and get a fold on that crease.
  claim result == any grip: Grip {
    is_advised(grip, refused, refusal, paper)
      and Fold { crease: refused.crease, grip }.made_on(paper) succeeds
  }

  for grip in grips_to_try(refused, refusal, paper) {
    _ = Fold { crease: refused.crease, grip }.made_on(paper) catch _ { continue }
    return true
  }

  false
}

// The ways to follow the advice. Choosing more layers than are there lifts no more.
spec fn is_advised(grip: Grip, refused: Fold, refusal: Refusal, paper: Paper) -> Bool {
  :top(layers, spot) = grip else return refusal != :misses
  layers <= paper.stack_at(spot).size and match refusal {
    :misses => false
    :tears(_) => refused.grip is :top(tried, pinch) and spot == pinch and layers > tried
    :passes_through(marked) => marked.has(spot)
  }
}

// All comes first, since it's enough unless the crease is at the paper's edge.
fn grips_to_try(refused: Fold, refusal: Refusal, paper: Paper) -> List<Grip> {
  claim every grip: Grip {
    result.has(grip) == is_advised(grip, refused, refusal, paper)
  }

  if refusal == :misses { return [] }
  var grips: List<Grip> = [:all]
  if refusal is :passes_through(marked) {
    spots = Set.of(marked).keys()
    for done, spot in spots {
      invariant every grip: Grip {
        grips.has(grip)
          == (grip == :all
            or (grip is :top(layers, at)
              and spots[..done].has(at)
              and layers <= paper.stack_at(at).size))
      }

      grips.append(pinches_over(0, spot, paper))
    }
  } else if refused.grip is :top(tried, spot) {
    grips.append(pinches_over(tried, spot, paper))
  }

  grips
}

fn pinches_over(tried: Int, spot: Spot, paper: Paper) -> List<Grip> {
  claim every grip: Grip {
    result.has(grip)
      == (grip is :top(layers, at) and at == spot and tried < layers <= paper.stack_at(spot).size)
  }

  var grips = List<Grip>()
  for layers in 1..=paper.stack_at(spot).size {
    invariant every grip: Grip {
      grips.has(grip) == (grip is :top(fewer, at) and at == spot and tried < fewer < layers)
    }

    if layers > tried { grips.push(:top(layers, spot)) }
  }

  grips
}
