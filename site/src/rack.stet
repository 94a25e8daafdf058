// All the cards, to choose from.
import icons { Icon }
import ./cards { Card, Goal }
import ./drawings { PictureDrawing }
import ./folding { Stance }
import ./game

pub view Rack() {
  live solved_count = cards.deck.count(card => game.progress.best_of(card) is not none)

  <nav class="rack" aria-label="Cards">
    <header><h2>"Cards"</h2><p>"{@solved_count} of {cards.deck.size} folded"</p></header>
    <ul>
      for card in cards.deck {
        if card.goal is some(goal) { <li><RackCard card={card} goal={goal}/></li> }
      }
    </ul>
    <header><h2>"Make your own"</h2></header>
    <ul>
      for stance in Stance.all { <li><BlankCard card={cards.blank(stance)}/></li> }
    </ul>
  </nav>
}

view RackCard(card: Card, goal: Goal) {
  live fewest = game.progress.best_of(card)
  live record = @fewest.map(folds => "Folded in {folds}, and par is {goal.par}")

  <a
    href="/?card={card.id}"
    aria-label={card.title}
    aria-describedby={if @fewest is not none { "award-{card.id}" }}
    aria-current={if card.id == game.card.id { "page" }}
    data-tip={@record}
  >
    <PictureDrawing picture={goal.picture} stance={card.stance} label={card.title}/>
    <span class="name">{card.title}</span>
    if @fewest is some(folds) {
      <span
        class="award"
        class.at-par={folds <= goal.par}
        id="award-{card.id}"
        role="img"
        aria-label={@record}
      >
        <Icon name={if folds <= goal.par { icons.star } else { icons.check }}/>
      </span>
    }
  </a>
}

view BlankCard(card: Card) {
  <a href="/?card={card.id}" aria-current={if card.id == game.card.id { "page" }}>
    <svg class="picture" viewBox="-13 -13 26 26" aria-hidden="true">
      <g transform={if card.stance == :diamond { "rotate(-45)" }}>
        <path class="white" d="M-8-8H2L8-2V8H-8Z"/>
        <path class="red" d="M2-8V-2H8Z"/>
      </g>
    </svg>
    <span class="name">{card.title}</span>
  </a>
}
