// What the player's hand is doing: where it is, what it has pinched, and the fold that would make.
import ./fold { Fold }
import ./game
import ./gesture { Drag }
import ./grid { Spot }
import ./lift { Lift }
import ./motion
import ./paper { Refusal }
import ./screen { Vector }
import ./swing { Swing }

pub data Attempt { fold: Fold, refusal: Refusal? }

pub var lift = Lift.all
pub var position: Vector? = none
pub var drag: Drag? = none

// The last fold that was refused stays on show until something else is tried.
var refused: Attempt? = none

live spot = if @drag is some(it) { some(it.pinch) } else { spot_under_hand() }

pub live stack = if @spot is some(it) {
  game.folding.paper.stack_at(it).map(scrap => scrap.side_up())
} else {
  []
}

live proposed = @drag?.fold(game.card.stance, @lift)

pub live attempt = if @proposed is some(fold) {
  Attempt { fold, refusal: refusal_of(fold) }
} else {
  @refused
}

// The flap follows the hand only while its fold is allowed.
pub live held = if @attempt is some(it) and it.refusal is none {
  Swing.of_fold(game.folding.paper, it.fold, game.card.stance)
} else {
  none
}

pub live held_angle = if @held is some(flap) and @drag is some(it) {
  flap.angle_reaching(it.from, it.to)
} else {
  0.0
}

fn spot_under_hand() -> Spot? {
  gesture.spot_near(try @position, game.folding.paper, game.card.stance)
}

fn refusal_of(fold: Fold) -> Refusal? {
  _ = fold.made_on(game.folding.paper) catch refusal { return refusal }
  none
}

// A drag or a refusal means nothing once the paper has changed, or the player has turned to
// something else.
task forget_attempt {
  restart on game.folding.moves(), game.card.id, game.is_opened, game.wants_hint, game.is_comparing

  cancel()
}

task start_each_card_with_all_layers {
  restart on game.card.id

  @lift = :all
}

// The hinted fold's crease, and the layers that it really takes.
live hinted = game.hint?.fold_made().map(fold => (fold.crease, fold.pinched(game.folding.paper)))

task lift_as_hinted {
  restart on @hinted

  (_, pinched) = @hinted else return
  choose(if pinched is some(it) { :top(it.layers) } else { :all })
}

pub fn choose(choice: Lift) {
  @lift = choice
  @refused = none
}

pub fn pinch(at: Vector) {
  cancel()
  motion.stop()
  @position = at
  @drag = Drag { pinch: spot_under_hand() else return, from: at, to: at }
}

pub fn move_to(place: Vector) {
  @position = place
  if edit @drag is some(it) { it.to = place }
}

pub fn withdraw() { @position = none }

pub fn let_go() {
  if @drag is none { return }
  (tried, angle) = (@attempt, @held_angle)
  cancel()
  some(last) = tried else return
  if last.refusal is none {
    game.make(:fold(last.fold), from_angle: angle)
  } else {
    @refused = last
  }
}

pub fn cancel() {
  @drag = none
  @refused = none
}
