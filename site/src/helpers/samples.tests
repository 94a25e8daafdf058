// Helpers that set up games to test: from text, from a card, or from generated values.
import random
import ../cards { Card, Goal }
import ../fold { Fold }
import ../folding { Folding, Move, Stance }
import ../grid { Crease, Direction, Quarter, Spot }
import ../hints
import ../notation
import ../paper { Paper }
import ../picture { Picture }

pub fn replayed(stance: Stance, moves: Str) -> Folding {
  notation.replay(stance, moves) else panic("the moves can't be read, or break the rules")
}

pub fn written(folding: Folding) -> Text { notation.write(folding.moves()) }

pub fn card_called(id: Str) -> Card { cards.find(id) else panic("there's no such card") }

pub fn goal_for(card: Card) -> Goal { card.goal else panic("the card is blank") }

// The card, folded by its own solution.
pub fn solved(card: Card) -> Folding { Folding.of(card.stance, goal_for(card).solution) }

pub fn shows(folding: Folding, goal: Goal) -> Bool {
  picture.compare(Picture.of(folding.paper), goal.picture).is_match()
}

// Folds that are chosen at random seldom make a thick packet, so most games start from one.
pub table Opening | stance: Stance | moves: Str {
  square          | :square        | ""
  diamond         | :diamond       | ""
  hems            | :square        | "e.-1_w.-3_turn_s.-2"
  pleats          | :diamond       | "e.0_w.-1.1.1.0.top_e.2.1.-1.0.top_s.0"
  book_of_16      | :diamond       | "e.0_e.2_s.0_s.2"
  strip_of_32     | :square        | "e.0_e.2_e.3_s.0_s.2"
  swan            | :diamond       | "turn_se.0_w.-1_nw.-2_sw.1_e.-3.2.-4.-1.bottom_ne.-3.2.-2.1.left_w.0"
}

pub fn Opening.played(self, tries: [Try] = []) -> Folding {
  var folding = replayed(@stance, @moves)
  for attempt in tries { attempt.play(edit folding) }
  folding
}

// A fold that's described in terms of the paper, so that most generated ones land on it.
pub data Try { scrap: u8, toward: Direction, beyond: u8, layers: u8, turns_over: Bool }

// Generated values lean toward one corner of the paper, and these are spread evenly over it.
pub fn even_tries(seed: u32, count: Int) -> List<Try> {
  var rng = random.new(seed), tries = List<Try>()
  for _ in 0..count {
    tries.push(Try {
      scrap: u8(rng.below(256)),
      toward: Direction.all[rng.below(8)],
      beyond: u8(rng.below(3)),
      layers: u8(rng.below(4)),
      turns_over: rng.below(4) == 0,
    })
  }

  tries
}

// The fold with each number of layers that's there to pinch, and with all of them. `layers` says
// which comes first.
pub fn Try.folds(self, paper: Paper) -> List<Fold> {
  tile = paper.scraps[@scrap].tile
  through_origin = Crease { toward: @toward, offset: 0 }
  offset = through_origin.reach(tile.tip).floor_div(2) + 1 + Int(@beyond % 3)
  crease = Crease { toward: @toward, offset }
  choices = paper.scraps.count(scrap => scrap.tile.spot() == tile.spot()) + 1
  List.filled_by(choices, i => {
    layers = (i + @layers) % choices
    Fold { crease, grip: if layers == 0 { :all } else { :top(layers, tile.spot()) } }
  })
}

// Makes the first of the folds that's allowed, if any is.
pub fn Try.play(self, edit folding: Folding) {
  if @turns_over { folding.make(:turn_over) }
  for fold in @folds(folding.paper) {
    folding.make(:fold(fold)) catch _ { continue }
    return
  }
}

// Makes the first of the folds that the next can open again, and opens it.
pub fn Try.make_detour(self, edit folding: Folding) {
  before = copy folding.paper
  for fold in @folds(before) {
    folded = fold.made_on(before) catch _ { continue }
    toward = Direction.all[(Int(fold.crease.toward) + 4) % 8]
    crease = Crease { toward, offset: -fold.crease.offset }
    flap = fold.flap(before)
    landed = folded.scraps.filter(scrap => flap.has(scrap)).map(scrap => scrap.tile.spot())
    back = Fold { crease, grip: :top(landed.count(spot => spot == landed[0]), landed[0]) }
    opened = back.made_on(folded) catch _ { continue }
    if opened.scraps.all(scrap => before.scraps.has(scrap)) {
      for it in [fold, back] { folding.make(:fold(it)) }
      return
    }
  }
}

// A game from a fresh sheet, in which the tries that are marked are folded and opened again.
pub fn with_detours(stance: Stance, tries: [Try], are_detours: [Bool]) -> Folding {
  var folding = Folding(stance)
  for i, attempt in tries {
    if are_detours.get(i) == true {
      attempt.make_detour(edit folding)
    } else {
      attempt.play(edit folding)
    }
  }

  folding
}

// Such a paper is no card.
pub fn is_open_square(folding: Folding) -> Bool { folding.paper.colors().size == 256 }

// A card as it's folded from a fresh sheet, by doing just what Hint says.
pub fn by_hints(id: Str) -> Folding {
  card = card_called(id)
  goal = goal_for(card)
  var folding = Folding(card.stance)
  while hints.nearest(goal, folding).move_now() is some(move) { folding.make(move) }
  folding
}

// What the moves become for someone who sits a quarter of the way round the table.
pub fn from_next_seat(moves: [Move]) -> List<Move> {
  var is_back_up = false, seen = List<Move>()
  for move in moves {
    if move is :fold(fold) {
      seen.push(
        :fold(if is_back_up { clockwise(clockwise(clockwise(fold))) } else { clockwise(fold) })
      )
    } else {
      is_back_up = not is_back_up
      seen.push(move)
    }
  }

  seen
}

fn clockwise(fold: Fold) -> Fold {
  (dx, dy) = (fold.crease.toward.dx, fold.crease.toward.dy)
  toward = Direction.all.first_where(it => (it.dx, it.dy) == (-dy, dx)) else panic("there's no way")
  crease = Crease { ..fold.crease, toward }
  :top(layers, spot) = fold.grip else return Fold { crease }
  quarter = Quarter.all[(Int(spot.quarter) + 1) % 4]
  Fold { crease, grip: :top(layers, Spot { column: -1 - spot.row, row: spot.column, quarter }) }
}

// The first moves of the card's solution, at some quarter turn.
pub fn begun(card: Card, moves_made: Int, turns: Int) -> Folding {
  var moves: List<Move> = goal_for(card).solution[..moves_made]
  for _ in 0..turns { moves = from_next_seat(moves) }
  Folding.of(card.stance, moves)
}
