// The line under the table, which says whatever matters most just now.
import ./folding { Move }
import ./game
import ./hand
import ./paper { Refusal }
import ./remedy
import ./table_top
import ./wording

live why_refused = if hand.attempt is some(attempt) and attempt.refusal is some(refusal) {
  reason(refusal, remedy.more_layers_would_do(attempt.fold, refusal, game.folding.paper))
} else {
  none
}

pub view Advice() {
  <p class="advice" class.refusal={hand.attempt?.refusal is not none} role="status">{advice()}</p>
}

fn advice() -> Text {
  if @why_refused is some(words) { return words }
  if hand.attempt is not none {
    if table_top.is_using_keys {
      return "Press Enter to fold, or Escape to put the flap back."
    }

    return "Let go to fold, or go back to where you began."
  }

  if game.is_solved {
    return "That’s the picture, in {game.folding.fold_count().with_noun("fold", "folds")}."
  }

  if game.hint is some(move) { return hint_for(move) }
  if game.nearest_hint is some(hint) {
    return "There’s no hint from here. Undo {hint.undos.with_noun("move", "moves")} to get one."
  }

  if game.is_mirror_image { return "So close: that’s the picture’s mirror image." }
  if game.is_comparing {
    return "The card is outlined where it fits best. The stripes show what differs."
  }

  if game.card.tip.is_empty() {
    "Drag a corner or an edge to where you want it."
  } else {
    game.card.tip
  }
}

fn hint_for(move: Move) -> Text {
  :fold(fold) = move else return "Turn the paper over."
  if game.is_newcomer { return "Drag the corner along the arrow to fold it." }
  wording.describe(fold, game.folding.paper, game.card.stance)
}

table reason(refusal: Refusal, more_layers_would_do: Bool) -> Str {
  :misses            | _     => "That crease misses the paper."
  :tears(_)          | false => "That would tear the paper where it’s marked."
  :tears(_)          | true  => "That would tear the paper where it’s marked. Lift more layers."
  :passes_through(_) | false => "That would pass through the marked layer."
  :passes_through(_) | true  => "That would pass through the marked layer. Pinch there, and lift more."
}
