// The controls under the table.
import icons { Icon }
import ./advice { Advice }
import ./game
import ./hand
import ./lift { Lift }

// More layers than this are chosen from a list.
const most_layers_on_a_button = 3

pub view Tools() {
  live has_no_moves = game.folding.steps.is_empty()

  <div class="tools">
    <Advice/>
    <LiftChooser/>
    <button class.hinted={game.hint == :turn_over} on.click={game.make(:turn_over)}>
      <Icon name={icons.flip_vertical_2}/>"Turn over"
    </button>
    <div class="history">
      <button
        class="ghost icon"
        aria-label="Undo"
        data-tip="Undo"
        disabled={@has_no_moves}
        on.click={game.undo()}
      >
        <Icon name={icons.undo_2}/>
      </button>
      <button
        class="ghost icon"
        aria-label="Redo"
        data-tip="Redo"
        disabled={game.folding.undone.is_empty()}
        on.click={game.redo()}
      >
        <Icon name={icons.redo_2}/>
      </button>
      <button
        class="ghost icon"
        aria-label="Start over"
        data-tip="Start over"
        disabled={@has_no_moves}
        on.click={game.start_over()}
      >
        <Icon name={icons.rotate_ccw}/>
      </button>
    </div>
  </div>
}

view LiftChooser() {
  // The list keeps a number that was chosen from it, even once the paper is thinner than that.
  live listed = if hand.lift is :top(layers) and layers > most_layers_on_a_button {
    some(layers)
  } else {
    none
  }

  live thickness = game.folding.paper.thickness()
  live most = max(@thickness, @listed else @thickness)

  <div class="lift" role="group" aria-label="Layers to lift">
    <span aria-hidden="true">"Lift"</span>
    <div class="segmented">
      <LiftButton choice={:all} name="all layers" face="All"/>
      for layers in 1..=most_layers_on_a_button {
        <LiftButton
          choice={:top(layers)}
          name={layers.with_noun("layer", "layers")}
          face="{layers}"
        />
      }
    </div>
    <select
      aria-label="Lift more layers"
      class.chosen={@listed is not none}
      disabled={@most <= most_layers_on_a_button}
      value={@listed.map(layers => "{layers}") else ""}
      on.change={if value.to_int() is some(layers) { hand.choose(:top(layers)) }}
    >
      <option value="" disabled>"More"</option>
      for layers in most_layers_on_a_button + 1..=@most {
        <option value="{layers}">"{layers}"</option>
      }
    </select>
  </div>
}

view LiftButton(choice: Lift, name: Str, face: Str) {
  <button
    aria-label="Lift {name}"
    aria-pressed={hand.lift == choice}
    on.click={hand.choose(choice)}
  >
    {face}
  </button>
}
