// The size of the player's own paper, and the field that sets it.
import storage
import ./measures { PaperSize, largest_size, smallest_size, usual_size }

// It has a slot to itself, so that a bad size can't make the games unreadable.
live saved = storage.slot<PaperSize>("both-sides-size", usual_size, from_text: read_saved)
pub live size = @saved.value

// Left to itself, the slot would keep the size that it had when another tab saved a bad one.
fn read_saved(text: Str) -> PaperSize? { some(measures.read_size(text) else usual_size) }

pub view SizeField() {
  // An entry that isn't a size stays in the field, to be corrected.
  var refused: Text? = none

  fn enter(entry: Str) {
    if measures.read_size(entry) is some(chosen) {
      @refused = none
      @saved.set(chosen)
    } else {
      @refused = entry
    }
  }

  task follow_other_tab {
    restart on @size

    @refused = none
  }

  <div class="size">
    <label for="paper-size">"Side of your paper"</label>
    <div class="input">
      <input
        id="paper-size"
        inputmode="numeric"
        autocomplete="off"
        aria-describedby="size-unit size-refusal"
        aria-invalid={@refused is not none}
        value={@refused else "{@size}"}
        on.change={enter(value)}
      />
      <span id="size-unit">"mm"</span>
    </div>
    <p id="size-refusal" class="danger" role="alert">
      if @refused is not none {
        "Enter a whole number from {smallest_size} to {largest_size}. The size is still {@size} mm."
      }
    </p>
  </div>
}
