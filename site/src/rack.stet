// All the cards, to choose from.
import icons { Icon }
import ./cards { Card, Goal }
import ./drawings { PictureDrawing }
import ./game

pub view Rack() {
  live solved_count = cards.deck.count(card => game.progress.fewest_folds.has(card.id))

  <nav class="rack" aria-label="Cards">
    <header><h2>"Cards"</h2><p>"{@solved_count} of {cards.deck.size} folded"</p></header>
    <ul>
      for card in cards.deck {
        if card.goal is some(goal) { <li><RackCard card={card} goal={goal}/></li> }
      }
    </ul>
  </nav>
}

view RackCard(card: Card, goal: Goal) {
  live fewest = game.progress.fewest_folds.get(card.id)

  <a
    href="/?card={card.id}"
    aria-label={card.title}
    aria-describedby={if @fewest is not none { "award-{card.id}" }}
    aria-current={if card.id == game.card.id { "page" }}
  >
    <PictureDrawing picture={goal.picture} stance={card.stance} label={card.title}/>
    <span class="name">{card.title}</span>
    if @fewest is some(folds) {
      <span
        class="award"
        class.at-par={folds <= goal.par}
        id="award-{card.id}"
        title="Folded in {folds}, and par is {goal.par}"
      >
        <Icon name={if folds <= goal.par { icons.star } else { icons.check }}/>
      </span>
    }
  </a>
}
