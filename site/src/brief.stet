// The card, which says what to fold.
import ./drawings { PictureDrawing }
import ./game

pub view Brief() {
  <section class="brief" aria-label="The card">
    if game.card.goal is some(goal) {
      <div class="goal-card">
        <PictureDrawing
          picture={goal.picture}
          stance={game.card.stance}
          label="The picture to fold"
        />
        <h2>{game.card.title}</h2>
        <p>"Par {goal.par}"</p>
      </div>
    }
  </section>
}
