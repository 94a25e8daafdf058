// Whether another choice of layers would make a fold that was refused.
import ./fold { Fold, Grip }
import ./paper { Paper, Refusal }

pub fn more_layers_would_do(refused: Fold, refusal: Refusal, paper: Paper) -> Bool {
  // The player is advised just when they could follow the advice and get a fold on that crease.
  claim result == any grip: Grip {
    is_advised(grip, refused, refusal, paper)
      and Fold { crease: refused.crease, grip }.made_on(paper) succeeds
  }

  refusal != :misses
}

// The ways to follow the advice. A drag never pinches more layers than are there.
spec fn is_advised(grip: Grip, refused: Fold, refusal: Refusal, paper: Paper) -> Bool {
  :top(layers, spot) = grip else return refusal != :misses
  layers <= paper.stack_at(spot).size and match refusal {
    :misses => false
    :tears(_) => refused.grip is :top(tried, pinch) and spot == pinch and layers > tried
    :passes_through(marked) => marked.has(spot)
  }
}
