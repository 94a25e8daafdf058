// What's drawn over the paper on the table, to guide the player.
import ./drawings { GuideDrawing }
import ./fold { Fold }
import ./game
import ./grid { Spot }
import ./guide { Guide }
import ./layers
import ./paper { Refusal }
import ./picture { Comparison }
import ./screen { Hinge, Vector }
import ./swing { Swing }

// It's long enough to run off the table at both ends.
const crease_length = 120.0

live stance = game.card.stance

pub view Landing(swing: Swing) {
  <path class="landing" d={swing.landing()}/>
  <path class="crease" d={swing.hinge.line(crease_length)}/>
}

pub view RefusalMarks(fold: Fold, refusal: Refusal, middle: Vector) {
  <path class="crease refused" d={Hinge.of(fold.crease, @stance, middle).line(crease_length)}/>
  if refusal is :tears(places) {
    for i, place in Set.of(places).keys() key i { <Cross at={screen.place(place, @stance)}/> }
  } else if refusal is :passes_through(spots) {
    <path class="blocked" d={cover(spots)}/>
  }
}

view Cross(at: Vector) {
  <path class="tear" transform="translate({at.x} {at.y})" d="M-.25-.25 .25.25M-.25.25 .25-.25"/>
}

// A fingertip runs along the arrow, to show that it's a drag.
pub view Hint(arrow: Guide) {
  live travel = arrow.end - arrow.start

  <g class="hint">
    <GuideDrawing guide={arrow}/>
    <circle
      class="fingertip"
      cx={arrow.start.x}
      cy={arrow.start.y}
      r="0.6"
      style.--travel="{@travel.x}px {@travel.y}px"
    />
  </g>
}

pub view Differences(comparison: Comparison) {
  live card_tiles = comparison.wanted.colors.keys().map(spot => spot.tile())

  <pattern
    id="stripes"
    width="0.5"
    height="0.5"
    patternUnits="userSpaceOnUse"
    patternTransform="rotate(22)"
  >
    <rect class="stripe" width="0.2" height="0.5"/>
  </pattern>
  <path class="wrong" fill="url(#stripes)" d={cover(comparison.wrong)}/>
  <path class="wanted" d={layers.flat_lines(layers.outline_of(@card_tiles), @stance)}/>
}

// A path that covers each of the spots once.
fn cover(spots: [Spot]) -> Text {
  layers.flat_triangles(Set.of(spots).keys().map(spot => spot.tile()), @stance)
}
