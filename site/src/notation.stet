// Writes moves as a line of text that's safe in a link. Saved games and the cards use it too.
//
// Moves are joined by underscores. "turn" turns the paper over, "se.-4" folds every layer toward
// the southeast along the crease at offset -4, and "se.-4.2.-3.-1.top" folds just the top 2 layers
// that are at column -3, row -1, in the top quarter of that square.
import ./fold { Fold }
import ./folding { Folding, Move, Stance }
import ./grid { Crease, Direction, Quarter, Spot }
import ./lift { LayerCount }

// A link can say anything, and a spot beyond this would have corners that aren't coordinates.
type GridIndex = Int where -100_000_000 <= it <= 100_000_000

pub fn write(moves: [Move]) -> Text { moves.map(write_move).join("_") }

fn write_move(move: Move) -> Text {
  :fold(fold) = move else return "turn"
  crease = "{fold.crease.toward.name}.{fold.crease.offset}"
  match fold.grip {
    :all => crease
    :top(layers, spot) => "{crease}.{layers}.{spot.column}.{spot.row}.{spot.quarter.name}"
  }
}

// Makes the moves on a fresh sheet. It's none if one can't be read, or is against the rules.
pub fn replay(stance: Stance, text: Str) -> Folding? {
  Folding.of(stance, try read_moves(text)) catch _ { return none }
}

pub fn read_moves(text: Str) -> List<Move>? {
  var moves = List<Move>()
  if text.is_empty() { return moves }
  for word in text.split('_') { moves.push(try read_move(word)) }
  moves
}

fn read_move(word: Str) -> Move? {
  match word.split('.').list() {
    ["turn"] => :turn_over
    [toward, offset] => :fold(Fold { crease: try read_crease(toward, offset) })
    [toward, offset, layers, column, row, quarter] => :fold(Fold {
      crease: try read_crease(toward, offset),
      grip: :top(try LayerCount.of(try layers.to_int()), try read_spot(column, row, quarter)),
    })
    else => none
  }
}

fn read_crease(toward: Str, offset: Str) -> Crease? {
  Crease { toward: try Direction.from_name(toward), offset: try read_index(offset) }
}

fn read_spot(column: Str, row: Str, quarter: Str) -> Spot? {
  Spot {
    column: try read_index(column),
    row: try read_index(row),
    quarter: try Quarter.from_name(quarter),
  }
}

fn read_index(text: Str) -> GridIndex? { GridIndex.of(try text.to_int()) }
