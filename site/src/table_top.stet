// The table, where the paper is folded.
import ./drawings { Layers, SwingDrawing }
import ./game
import ./gauge { Gauge }
import ./guide { Guide }
import ./hand
import ./layers
import ./marks { Differences, Hint, Landing, RefusalMarks }
import ./motion
import ./screen { Frame, Vector }

live paper_frame = layers.table_frame(game.folding.paper, game.card.stance)
live hinted = game.hint?.fold_made()

live arrow =
  @hinted.map(fold => Guide.of(fold, game.folding.paper, game.card.stance, frame: @paper_frame))

// A few folds can only be pinched far from their crease, and then the table makes room for the
// hint.
live frame = if @arrow is some(it) { @paper_frame.widened_to(it.end) } else { @paper_frame }
live shapes = layers.shapes_of(game.folding.paper.scraps, game.card.stance)

// Only the pointer that pinched the paper can move it, so a second finger does nothing.
var pinching_pointer: Int? = none
pub var is_using_keys = false

// The keys keep an empty hand in sight, but can carry a flap as far out as any fold would take it.
live key_reach = Frame {
  ..@frame,
  size: if hand.drag is none { @frame.size - 1.0 } else { 3.0 * @frame.size },
}

// The table is framed afresh when the paper moves, which could leave the hand behind.
task keep_hand_in_reach {
  restart on @key_reach, @is_using_keys

  if @is_using_keys and hand.position is some(at) { hand.move_to(@key_reach.nearest(at)) }
}

fn place_of(event: PointerEvent) -> Vector {
  @frame.center
    + (Vector { x: event.x / event.width, y: event.y / event.height } - 0.5) * @frame.size
}

fn press(event: PointerEvent) {
  is_second_finger = hand.drag is not none and (@pinching_pointer else event.id) != event.id
  if event.button != 0 or is_second_finger { return }
  @is_using_keys = false
  @pinching_pointer = event.id
  hand.pinch(place_of(event))
}

fn follow(event: PointerEvent) {
  if hand.drag is not none and @pinching_pointer != event.id { return }
  @is_using_keys = false
  hand.move_to(place_of(event))
}

fn release(event: PointerEvent, is_canceled: Bool) {
  if @pinching_pointer != event.id { return }
  @pinching_pointer = none
  if is_canceled { hand.cancel() } else { hand.let_go() }
}

// Each press moves the hand to the next corner or center of a square, or halfway along a side. All
// of those are between tiles, so Shift takes a quarter step, to get inside one.
fn nudge(key: KeyEvent) {
  (right, down) = match key.key {
    "ArrowLeft" => (-1.0, 0.0)
    "ArrowRight" => (1.0, 0.0)
    "ArrowUp" => (0.0, -1.0)
    "ArrowDown" => (0.0, 1.0)
    else => return
  }

  key.prevent_default()
  if @pinching_pointer is not none { return }
  whole_step = if game.card.stance == :square { 1.0 } else { F64(2).sqrt() }
  stride = if key.shift { whole_step / 4.0 } else { whole_step }
  from = (hand.position else @frame.center) / stride
  to = Vector { x: from.x.round() + right, y: from.y.round() + down } * stride
  @is_using_keys = true
  hand.move_to(@key_reach.nearest(to))
}

fn pinch_or_fold(key: KeyEvent) {
  if key.repeat or @pinching_pointer is not none { return }
  @is_using_keys = true
  if hand.drag is none { hand.pinch(hand.position else @frame.center) } else { hand.let_go() }
}

fn lose_focus() {
  if not @is_using_keys { return }
  @is_using_keys = false
  hand.cancel()
  hand.withdraw()
}

pub view TableTop() {
  <div class="mat" class.solved={game.is_solved}>
    <svg
      id="table"
      class.holding={hand.drag is not none}
      viewBox={(if motion.moving is none { @frame } else { motion.pose.frame }).view_box()}
      role="application"
      aria-label="The paper. Move with the arrow keys, and press Enter to pinch it and to fold."
      tabindex="0"
      on.keydown={nudge(event)}
      on.keydown.enter.prevent={pinch_or_fold(event)}
      on.keydown.space.prevent={pinch_or_fold(event)}
      on.mount={@pinching_pointer = none}
      on.blur={lose_focus()}
      on.pointerdown={press(event)}
      on.pointermove={follow(event)}
      on.pointerup={release(event, false)}
      on.pointerleave={if hand.drag is none { hand.withdraw() }}
      on.pointercancel={release(event, true)}
    >
      <Scene/>
      if @is_using_keys and hand.position is some(at) {
        <circle class="cursor" cx={at.x} cy={at.y} r="0.4"/>
      }
    </svg>
    <Gauge/>
  </div>
}

view Scene() {
  if hand.held is some(held) {
    <SwingDrawing swing={held} angle={hand.held_angle}/>
    <Landing swing={held}/>
  } else if motion.moving is some(moving) {
    <SwingDrawing swing={moving} angle={motion.pose.angle}/>
  } else {
    <Layers class="resting" shapes={@shapes}/>
    if game.is_comparing and not game.is_solved and game.comparison is some(comparison) {
      <Differences comparison={comparison}/>
    }
    if @arrow is some(arrow) { <Hint arrow={arrow}/> }
  }
  if hand.attempt is some(attempt) and attempt.refusal is some(refusal) {
    <RefusalMarks fold={attempt.fold} refusal={refusal} middle={@frame.center}/>
  }
}
