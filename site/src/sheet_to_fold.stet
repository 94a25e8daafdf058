// The part of the opened screen that shows the sheet to fold, and prints it.
import icons { Icon }
import ./diagrams
import ./game
import ./paper { Side }
import ./printer
import ./printout { PrintedPage, largest_printed_size }
import ./sizing
import ./traces

live obstacle: Text? = if game.folding.fold_count() == 0 {
  "There are no folds to print yet."
} else if sizing.size > largest_printed_size {
  "A square above {largest_printed_size} mm won’t fit on the page. Choose a smaller size to print it."
} else {
  none
}

live is_chosen = printer.job == :sheet_to_fold and @obstacle is none

pub view SheetToFold() {
  <section class="to-fold leaflet light" class.chosen={@is_chosen} aria-label="A sheet to fold">
    <header>
      <hgroup>
        <h2>"A sheet to fold"</h2>
        <p id="about-sheet">
          {@obstacle else "It needs no ruler. Print both sides at 100%, flipped on the long edge."}
        </p>
      </hgroup>
      <button
        disabled={@obstacle is not none}
        aria-describedby="about-sheet"
        on.click={printer.print(:sheet_to_fold)}
      >
        <Icon name={icons.printer}/>"Print a sheet to fold"
      </button>
    </header>
    if @obstacle is none { <Pages/> }
  </section>
}

view Pages() {
  live stretches = diagrams.instructions(game.folding).diagrams.flat_map(traces.stretches_of)

  <div class="pages">
    for face in [Side.white, Side.red] {
      <PrintedPage
        face={face}
        title={game.design_title}
        stretches={@stretches}
        stance={game.card.stance}
        size={sizing.size}
      />
    }
  </div>
}
