// A view from the side of the layers under the pointer, with those that would be lifted tilted up.
import ./hand

// A thicker stack is counted in full, but only this many layers are drawn.
const most_drawn = 10

pub view Gauge() {
  if not hand.stack.is_empty() {
    <div class="gauge">
      <div class="strips" aria-hidden="true">
        for i, side in hand.stack[..min(hand.stack.size, most_drawn)] key i {
          <span class="strip {side.name}" class.lifted={hand.lift.takes(i)}></span>
        }
      </div>
      <p>"{hand.stack.size.with_noun("layer", "layers")} here"</p>
    </div>
  }
}
