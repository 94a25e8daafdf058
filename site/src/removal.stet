// The button that takes one step out of the diagrams.
import widgets/dialog
import widgets/toasts
import ./game
import ./paper { Refusal }

pub const heading_id = "diagrams-heading"

fn button_id(number: Int) -> HtmlName { "remove-step-{number}" }

pub view RemoveButton(number: Int) {
  <button id={button_id(number)} class="small" on.click={ask_to_remove(number)}>
    "Remove step {number}"
  </button>
}

action ask_to_remove(number: Int) {
  skip if running

  shorter = game.folding.without_fold(number) catch hindrance {
    why = "Without it, step {hindrance.number} would {harm(hindrance.refusal)}."
    toasts.show("Step {number} can’t be removed. {why}", kind: :warning, duration: 10s)
    return
  }

  asked_about = game.folding.moves()
  is_sure = await dialog.confirm(
    "Remove step {number}?",
    detail: "Your other folds stay. Undo won’t bring this one back.",
    accept: "Yes, remove it",
    decline: "Keep it",
    is_destructive: true,
  )
  if is_sure and game.folding.moves() == asked_about {
    game.refold(shorter)
  } else if is_sure {
    toasts.show("The paper has changed in another tab, so nothing was removed.", kind: :warning)
  }

  // The button that was pressed may have gone with the last diagram.
  nearest = min(number, game.folding.fold_count())
  Window.focus(if nearest == 0 { heading_id } else { button_id(nearest) })
}

table harm(refusal: Refusal) -> Str {
  :misses            => "miss the paper"
  :tears(_)          => "tear the paper"
  :passes_through(_) => "pass through a layer"
}
