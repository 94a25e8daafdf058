// A game in which one square of paper, red on one side and white on the other, is folded until it
// shows the picture on a card.
import widgets/dialog
import widgets/toasts
import widgets/tooltips
import ./brief { Brief }
import ./commands
import ./game
import ./help { Help }
import ./opened { Opened }
import ./rack { Rack }
import ./table_top { TableTop }
import ./tools { Tools }

view Page() {
  <div class="page dark" on.keydown={commands.press(event)}>
    <header class="masthead">
      <h1><span class="mark" aria-hidden="true"></span>"Both Sides of the Paper"</h1>
      <p>"One square, red on one side and white on the other. Fold it to match the card."</p>
      <Help/>
    </header>
    if game.is_opened { <Opened/> } else { <Play/> }
    <dialog.ConfirmDialog/>
    <toasts.ToastList/>
    <tooltips.Tooltips/>
  </div>
}

view Play() {
  <main class="play">
    <Brief/>
    <section class="desk" aria-label="Desk">
      <TableTop/>
      <Tools/>
    </section>
    <Rack/>
  </main>
}
