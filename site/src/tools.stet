// The controls under the table.
import icons { Icon }
import ./fold { LayerCount }
import ./game
import ./gesture { Lift }
import ./hand
import ./paper { Refusal }

// More layers than this are chosen from a list.
const most_layers_on_a_button = 3

pub view Tools() {
  live has_no_moves = game.folding.steps.is_empty()

  <div class="tools">
    <Advice/>
    <LiftChooser/>
    <button on.click={game.make(:turn_over)}>
      <Icon name={icons.flip_vertical_2}/>"Turn over"
    </button>
    <div class="history">
      <button
        class="ghost icon"
        aria-label="Undo"
        title="Undo"
        disabled={@has_no_moves}
        on.click={game.undo()}
      >
        <Icon name={icons.undo_2}/>
      </button>
      <button
        class="ghost icon"
        aria-label="Redo"
        title="Redo"
        disabled={game.folding.undone.is_empty()}
        on.click={game.redo()}
      >
        <Icon name={icons.redo_2}/>
      </button>
      <button
        class="ghost icon"
        aria-label="Start over"
        title="Start over"
        disabled={@has_no_moves}
        on.click={game.start_over()}
      >
        <Icon name={icons.rotate_ccw}/>
      </button>
    </div>
  </div>
}

view LiftChooser() {
  live chosen = if hand.lift is :top(layers) { Int(layers) } else { 0 }
  live most = max(game.folding.paper.thickness(), @chosen)

  <div class="lift" role="group" aria-label="Layers to lift">
    <span aria-hidden="true">"Lift"</span>
    <div class="segmented">
      <button
        aria-label="Lift all layers"
        aria-pressed={hand.lift == :all}
        on.click={hand.choose(:all)}
      >
        "All"
      </button>
      for layers in 1..=most_layers_on_a_button {
        <button
          aria-label="Lift {layers.with_noun("layer", "layers")}"
          aria-pressed={@chosen == layers}
          on.click={hand.choose(:top(layers))}
        >
          "{layers}"
        </button>
      }
    </div>
    if @most > most_layers_on_a_button {
      <select
        aria-label="Lift more layers"
        value={if @chosen > most_layers_on_a_button { "{@chosen}" } else { "" }}
        on.change={if value.to_int() is some(layers) { hand.choose(:top(layers)) }}
      >
        <option value="" disabled>"More"</option>
        for layers in most_layers_on_a_button + 1..=@most {
          <option value="{layers}">"{layers}"</option>
        }
      </select>
    }
  </div>
}

view Advice() {
  <p class="advice" class.refusal={hand.attempt?.refusal is not none} role="status">
    if hand.attempt?.refusal is some(refusal) {
      {reason(refusal)}
    } else if hand.attempt is not none {
      "Let go to fold, or go back to where you began."
    } else if game.is_solved {
      "That’s the picture, in {game.folding.fold_count().with_noun("fold", "folds")}."
    } else if game.is_mirror_image {
      "So close: that’s the picture’s mirror image."
    } else if game.is_comparing {
      "The card is outlined where it fits best. The stripes show what differs."
    } else {
      "Drag a corner or an edge to where you want it."
    }
  </p>
}

table reason(refusal: Refusal) -> Str {
  :misses            => "That crease misses the paper."
  :tears(_)          => "That would tear the paper where it’s marked. Lift more layers."
  :passes_through(_) => "That would pass through the marked layer. Pinch there, and lift more."
}
