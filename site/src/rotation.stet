// Quarter turns on the table, clockwise about the open sheet's middle.
import ./fold { Fold }
import ./folding { Move }
import ./grid { Crease, Direction, Spot }

// Two mirrors that meet at an eighth of a turn make a quarter turn.
pub fn quarter_turn(spot: Spot) -> Spot {
  claim result.column == -1 - spot.row and result.row == spot.column
  claim Int(result.quarter) == (Int(spot.quarter) + 1).floor_mod(4)

  spot.tile()
    .mirrored(Crease { toward: :e, offset: 0 })
    .mirrored(Crease { toward: :se, offset: 0 })
    .spot()
}

// The same moves, at so many quarter turns. Seen from the back, that's the other way round.
pub fn turned_moves(moves: [Move], quarter_turns: Int) -> List<Move> {
  var turned = List<Move>(), turns = quarter_turns
  for move in moves {
    if move is :fold(fold) {
      turned.push(:fold(turned_fold(fold, turns)))
    } else {
      turned.push(move)
      turns = 4 - turns
    }
  }

  turned
}

fn turned_fold(fold: Fold, quarter_turns: Int) -> Fold {
  toward = Direction.all[(Int(fold.crease.toward) + 2 * quarter_turns) % 8]
  crease = Crease { ..fold.crease, toward }
  :top(layers, pinch) = fold.grip else return Fold { crease }
  var spot = pinch
  for _ in 0..quarter_turns { spot = quarter_turn(spot) }
  Fold { crease, grip: :top(layers, spot) }
}
