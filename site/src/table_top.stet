// The table, where the paper is folded.
import ./drawings { Layers, SwingDrawing }
import ./game
import ./gauge { Gauge }
import ./hand
import ./layers
import ./marks { Differences, Hint, Landing, RefusalMarks }
import ./motion
import ./screen { Vector }

live frame = layers.table_frame(game.folding.paper, game.card.stance)
live shapes = layers.shapes_of(game.folding.paper.scraps, game.card.stance)

// Only the pointer that pinched the paper can move it, so a second finger does nothing.
var pinching_pointer: Int? = none

fn place_of(event: PointerEvent) -> Vector {
  @frame.center
    + (Vector { x: event.x / event.width, y: event.y / event.height } - 0.5) * @frame.size
}

fn press(event: PointerEvent) {
  if event.button != 0 or (hand.drag is not none and @pinching_pointer is not none) { return }
  @pinching_pointer = event.id
  hand.pinch(place_of(event))
}

fn follow(event: PointerEvent) {
  if hand.drag is none or @pinching_pointer == event.id { hand.move_to(place_of(event)) }
}

fn release(event: PointerEvent, is_canceled: Bool) {
  if @pinching_pointer != event.id { return }
  @pinching_pointer = none
  if is_canceled { hand.cancel() } else { hand.let_go() }
}

pub view TableTop() {
  <div class="mat">
    <svg
      id="table"
      class.holding={hand.drag is not none}
      viewBox={(if motion.moving is none { @frame } else { motion.pose.frame }).view_box()}
      role="img"
      aria-label="The paper"
      on.pointerdown={press(event)}
      on.pointermove={follow(event)}
      on.pointerup={release(event, false)}
      on.pointerleave={if hand.drag is none { hand.withdraw() }}
      on.pointercancel={release(event, true)}
    >
      if hand.held is some(held) {
        <SwingDrawing swing={held} angle={hand.held_angle}/>
        <Landing swing={held}/>
      } else if motion.moving is some(moving) {
        <SwingDrawing swing={moving} angle={motion.pose.angle}/>
      } else {
        <Layers class="resting" shapes={@shapes}/>
        if game.is_comparing and not game.is_solved and game.comparison is some(comparison) {
          <Differences comparison={comparison}/>
        }
        if game.hint is some(:fold(fold)) { <Hint fold={fold}/> }
      }
      if hand.attempt is some(attempt) and attempt.refusal is some(refusal) {
        <RefusalMarks fold={attempt.fold} refusal={refusal} middle={@frame.center}/>
      }
    </svg>
    <Gauge/>
  </div>
}
