// The card, which says what to fold.
import icons { Icon }
import ./drawings { PictureDrawing }
import ./game

pub view Brief() {
  <section class="brief" aria-label="The card">
    if game.card.goal is some(goal) {
      <div class="goal-card">
        <PictureDrawing
          picture={goal.picture}
          stance={game.card.stance}
          label="The picture to fold"
        />
        <h2>{game.card.title}</h2>
        <p>"Par {goal.par}"</p>
        if game.is_solved { <strong class="seal">"Folded"</strong> }
      </div>
    } else {
      <div class="goal-card blank">
        <h2>{game.card.title}</h2>
        <p>"Fold anything. Then open the sheet, and send your picture to a friend as a card."</p>
      </div>
    }
    <div class="standing">
      <Figures/>
      if game.has_work_left { <Aids/> }
      if game.folding.fold_count() > 0 {
        <a
          class="button open"
          class.primary={game.is_solved}
          href="/?card={game.card.id}&view=opened"
        >
          <Icon name={icons.book_open}/>"Open the sheet"
        </a>
      }
    </div>
  </section>
}

view Figures() {
  <dl class="figures">
    <div><dt>"Folds"</dt><dd>"{game.folding.fold_count()}"</dd></div>
    if game.comparison is some(comparison) {
      <div><dt>"Likeness"</dt><dd>"{comparison.percent()}%"</dd></div>
    }
  </dl>
  if game.comparison is some(comparison) {
    <div class="meter" aria-hidden="true"><div style.width="{comparison.percent()}%"></div></div>
  }
}

view Aids() {
  <div class="aids">
    <button aria-pressed={game.wants_hint} on.click={game.toggle_hint()}>
      <Icon name={icons.lightbulb}/>"Hint"
    </button>
    <button aria-pressed={game.is_comparing} on.click={game.toggle_comparing()}>
      <Icon name={icons.scan_eye}/>"Compare"
    </button>
  </div>
}
