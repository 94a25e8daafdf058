// The controls under the table.
import icons { Icon }
import ./advice { Advice }
import ./fold { LayerCount }
import ./game
import ./gesture { Lift }
import ./hand

// More layers than this are chosen from a list.
const most_layers_on_a_button = 3

pub view Tools() {
  live has_no_moves = game.folding.steps.is_empty()

  <div class="tools">
    <Advice/>
    <LiftChooser/>
    <button class.hinted={game.hint == :turn_over} on.click={game.make(:turn_over)}>
      <Icon name={icons.flip_vertical_2}/>"Turn over"
    </button>
    <div class="history">
      <button
        class="ghost icon"
        aria-label="Undo"
        data-tip="Undo"
        disabled={@has_no_moves}
        on.click={game.undo()}
      >
        <Icon name={icons.undo_2}/>
      </button>
      <button
        class="ghost icon"
        aria-label="Redo"
        data-tip="Redo"
        disabled={game.folding.undone.is_empty()}
        on.click={game.redo()}
      >
        <Icon name={icons.redo_2}/>
      </button>
      <button
        class="ghost icon"
        aria-label="Start over"
        data-tip="Start over"
        disabled={@has_no_moves}
        on.click={game.start_over()}
      >
        <Icon name={icons.rotate_ccw}/>
      </button>
    </div>
  </div>
}

view LiftChooser() {
  live chosen = if hand.lift is :top(layers) { Int(layers) } else { 0 }
  live most = max(game.folding.paper.thickness(), @chosen)

  <div class="lift" role="group" aria-label="Layers to lift">
    <span aria-hidden="true">"Lift"</span>
    <div class="segmented">
      <button
        aria-label="Lift all layers"
        aria-pressed={hand.lift == :all}
        on.click={hand.choose(:all)}
      >
        "All"
      </button>
      for layers in 1..=most_layers_on_a_button {
        <button
          aria-label="Lift {layers.with_noun("layer", "layers")}"
          aria-pressed={@chosen == layers}
          on.click={hand.choose(:top(layers))}
        >
          "{layers}"
        </button>
      }
    </div>
    <select
      aria-label="Lift more layers"
      class.chosen={@chosen > most_layers_on_a_button}
      disabled={@most <= most_layers_on_a_button}
      value={if @chosen > most_layers_on_a_button { "{@chosen}" } else { "" }}
      on.change={if value.to_int() is some(layers) { hand.choose(:top(layers)) }}
    >
      <option value="" disabled>"More"</option>
      for layers in most_layers_on_a_button + 1..=@most {
        <option value="{layers}">"{layers}"</option>
      }
    </select>
  </div>
}
