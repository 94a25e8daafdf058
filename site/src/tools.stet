// The controls under the table.
import icons { Icon }
import ./game

pub view Tools() {
  live has_no_moves = game.folding.steps.is_empty()

  <div class="tools">
    <button on.click={game.make(:turn_over)}>
      <Icon name={icons.flip_horizontal_2}/>"Turn over"
    </button>
    <div class="history">
      <button
        class="ghost icon"
        aria-label="Undo"
        title="Undo"
        disabled={@has_no_moves}
        on.click={game.undo()}
      >
        <Icon name={icons.undo_2}/>
      </button>
      <button
        class="ghost icon"
        aria-label="Redo"
        title="Redo"
        disabled={game.folding.undone.is_empty()}
        on.click={game.redo()}
      >
        <Icon name={icons.redo_2}/>
      </button>
      <button
        class="ghost icon"
        aria-label="Start over"
        title="Start over"
        disabled={@has_no_moves}
        on.click={game.start_over()}
      >
        <Icon name={icons.rotate_ccw}/>
      </button>
    </div>
  </div>
}
