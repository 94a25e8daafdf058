// The rules and the keys, in a dialog.
import icons { Icon }
import widgets/dialog
import widgets/shortcuts
import ./commands

pub view Help() {
  var is_open = false

  <button class="ghost" on.click={@is_open = true}>
    <Icon name={icons.circle_question_mark}/>"Help"
  </button>
  if @is_open {
    <dialog.Dialog class="help" aria-label="How to play" on.close={@is_open = false}>
      <header>
        <h2>"How to play"</h2>
        <button class="ghost icon" aria-label="Close" on.click={@is_open = false}>
          <Icon name={icons.x}/>
        </button>
      </header>
      <p>
        "Fold the sheet until it shows the card’s picture, with the same outline and colors and at the same size. It can face up, down or sideways. Par is the fewest folds that we know of."
      </p>
      <ul>
        <li>
          <b>"Drag"</b>
          " a corner or an edge to where you want it. The crease falls halfway, along the grid or a diagonal."
        </li>
        <li>
          <b>"Lift"</b>
          " chooses how many layers you pinch. Paper that’s joined to them comes along, but a fold can’t tear the sheet or pass through a layer."
        </li>
        <li><b>"Turn over"</b>" to work on the back. That doesn’t count as a fold."</li>
        <li><b>"Open the sheet"</b>" to see its creases, and diagrams for folding it by hand."</li>
      </ul>
      <h3>"Keys"</h3>
      <p>
        "Tab to the table, and move with the arrow keys, holding Shift for small steps. Enter pinches the paper, and Enter again folds it."
      </p>
      <shortcuts.Sheet commands={commands.all}/>
    </dialog.Dialog>
  }
}
