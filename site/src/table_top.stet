// The table, where the paper is folded.
import ./drawings { GuideDrawing, Layers, SwingDrawing }
import ./fold { Fold }
import ./game
import ./gauge { Gauge }
import ./gesture { Drag }
import ./grid { Spot }
import ./guide { Guide }
import ./hand
import ./layers
import ./motion
import ./paper { Refusal }
import ./picture { Comparison }
import ./screen { Hinge, Vector }
import ./swing { Swing }

// It's long enough to run off the table at both ends.
const crease_length = 120.0

live frame = layers.table_frame(game.folding.paper, game.card.stance)
live shapes = layers.shapes_of(game.folding.paper.scraps, game.card.stance)

// Only the pointer that pinched the paper can move it, so a second finger does nothing.
var pinching_pointer: Int? = none

fn place_of(event: PointerEvent) -> Vector {
  @frame.center
    + (Vector { x: event.x / event.width, y: event.y / event.height } - 0.5) * @frame.size
}

fn press(event: PointerEvent) {
  if event.button != 0 or (hand.drag is not none and @pinching_pointer is not none) { return }
  @pinching_pointer = event.id
  hand.pinch(place_of(event))
}

fn follow(event: PointerEvent) {
  if hand.drag is none or @pinching_pointer == event.id { hand.move_to(place_of(event)) }
}

fn release(event: PointerEvent, is_canceled: Bool) {
  if @pinching_pointer != event.id { return }
  @pinching_pointer = none
  if is_canceled { hand.cancel() } else { hand.let_go() }
}

pub view TableTop() {
  <div class="mat">
    <svg
      id="table"
      class.holding={hand.drag is not none}
      viewBox={(if motion.moving is none { @frame } else { motion.pose.frame }).view_box()}
      role="img"
      aria-label="The paper"
      on.pointerdown={press(event)}
      on.pointermove={follow(event)}
      on.pointerup={release(event, false)}
      on.pointerleave={if hand.drag is none { hand.withdraw() }}
      on.pointercancel={release(event, true)}
    >
      if hand.held is some(held) {
        <SwingDrawing swing={held} angle={hand.held_angle}/>
        <path class="landing" d={held.landing()}/>
        <path class="crease" d={held.hinge.line(crease_length)}/>
      } else if motion.moving is some(moving) {
        <SwingDrawing swing={moving} angle={motion.pose.angle}/>
      } else {
        <Layers class="resting" shapes={@shapes}/>
        if game.is_comparing and not game.is_solved and game.comparison is some(comparison) {
          <Differences comparison={comparison}/>
        }
        if game.hint is some(:fold(fold)) { <Hint fold={fold}/> }
      }
      if hand.attempt is some(attempt) and attempt.refusal is some(refusal) {
        <RefusalMarks fold={attempt.fold} refusal={refusal}/>
      }
    </svg>
    <Gauge/>
  </div>
}

// A fingertip runs along the arrow, to show that it's a drag.
view Hint(fold: Fold) {
  live arrow = Guide.of(fold, game.folding.paper, game.card.stance)
  live travel = @arrow.end - @arrow.start

  <GuideDrawing guide={@arrow} has_dot={fold.grip != :all}/>
  <circle
    class="fingertip"
    cx={@arrow.start.x}
    cy={@arrow.start.y}
    r="0.6"
    style.--travel="{@travel.x}px {@travel.y}px"
  />
}

view Differences(comparison: Comparison) {
  live card_tiles = comparison.wanted.colors.keys().map(spot => spot.tile())

  <pattern
    id="stripes"
    width="0.5"
    height="0.5"
    patternUnits="userSpaceOnUse"
    patternTransform="rotate(22)"
  >
    <rect class="stripe" width="0.2" height="0.5"/>
  </pattern>
  <path class="wrong" fill="url(#stripes)" d={cover(comparison.wrong)}/>
  <path
    class="wanted"
    d={layers.lines(layers.outline_of(@card_tiles), point => screen.place(point, game.card.stance))}
  />
}

// A path that covers each of the spots once.
fn cover(spots: [Spot]) -> Text {
  tiles = Set.of(spots).keys().map(spot => spot.tile())
  layers.triangles(tiles, point => screen.place(point, game.card.stance))
}

view RefusalMarks(fold: Fold, refusal: Refusal) {
  live stance = game.card.stance

  <g class="refused">
    <path class="crease" d={Hinge.of(fold.crease, @stance, @frame.center).line(crease_length)}/>
    match refusal {
      :misses => {}
      :tears(places) => for at in Set.of(places).keys().map(point => screen.place(point, @stance))
          key at.in_path() {
        <path
          class="tear"
          transform="translate({at.x} {at.y})"
          d="M-.25-.25 .25.25M-.25.25 .25-.25"
        />
      }
      :passes_through(spots) => <path class="blocked" d={cover(spots)}/>
    }
  </g>
}
