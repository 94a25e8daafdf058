// The table, where the paper is folded.
import ./drawings { Layers }
import ./game
import ./layers

pub view TableTop() {
  live frame = layers.frame_of(game.folding.paper, game.card.stance, 2.5)

  <div class="mat">
    <svg id="table" viewBox={@frame.view_box()} role="img" aria-label="The paper">
      <Layers
        class="resting"
        shapes={layers.shapes_of(game.folding.paper.scraps, game.card.stance)}
      />
    </svg>
  </div>
}
