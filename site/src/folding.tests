import ./grid { Direction }
import ./helpers/samples { Opening, Try, replayed, written }
import ./notation

fn across(toward: Direction, offset: Int) -> Move {
  :fold(Fold { crease: Crease { toward, offset } })
}

test "undo takes back the last move, and redo makes it again" {
  var folding = Folding.of(:square, [across(:e, 0), :turn_over, across(:s, 0)])
  finished = folding.paper
  folding.undo()
  expect folding.moves() == [across(:e, 0), :turn_over] and folding.fold_count() == 1
  expect folding.paper.colors().size == 128
  folding.redo()
  expect folding.paper == finished and folding.undone.is_empty()
}

test "a new move forgets what was undone, but a refused one doesn't" {
  var folding = Folding.of(:square, [across(:e, 0)])
  folding.undo()
  expect folding.make(across(:e, 7)) fails Refusal.misses
  expect folding.undone == [across(:e, 0)]
  folding.make(across(:s, 0))
  folding.redo()
  expect folding.moves() == [across(:s, 0)]
}

test "starting over opens the sheet, and can be redone a move at a time" {
  var folding = Folding.of(:diamond, [across(:e, 0), across(:s, 0)])
  folding.start_over()
  folding.undo()
  expect folding.paper == Paper()
  folding.redo()
  expect folding.moves() == [across(:e, 0)]
}

test "turning over twice changes nothing" (stance: Stance) {
  once = Folding.of(stance, [across(:se, -3)])
  expect Folding.of(stance, [across(:se, -3), :turn_over, :turn_over]).paper == once.paper
}

test "a fold is removed by its number, which doesn't count turns, and every turn stays" {
  folding = replayed(:square, "turn_e.-2_turn_s.-3_turn_n.-1_turn")
  expect [1, 2, 3].map(number => written(folding.without_fold(number))) == [
    "turn_turn_s.-3_turn_n.-1_turn",
    "turn_e.-2_turn_turn_n.-1_turn",
    "turn_e.-2_turn_s.-3_turn_turn",
  ]
}

test "removing a fold forgets what was undone" {
  var folding = replayed(:square, "e.-2_s.-3_n.-1")
  folding.undo()
  expect folding.without_fold(1) == replayed(:square, "s.-3")
}

test "a fold stays if a later one would miss, tear or pass through without it" {
  expect replayed(:square, "e.2_turn_s.0_e.-5").without_fold(1) fails Hindrance {
    number: 3,
    refusal: :misses,
  }

  expect replayed(:square, "e.0_w.0.1.1.0.top_s.0.1.1.-1.top").without_fold(2) fails Hindrance {
    number: 3,
    refusal: :tears(_),
  }

  expect replayed(:square, "e.-1_w.1.1.1.0.top_w.-1.1.3.0.top").without_fold(2) fails Hindrance {
    number: 3,
    refusal: :passes_through(_),
  }
}

test "removing any fold of any game is like playing the game and skipping that fold" (
  opening: Opening,
  tries: [Try; 4],
) {
  set_time_limit(120s)
  folding = opening.played(tries)
  words = written(folding).split('_').list().map(word => "{word}")
  places = List.filled_by(folding.steps.size, at => at).filter(at => words[at] != "turn")
  for i, at in places {
    skipping = notation.replay(folding.stance, (words[..at] + words[at + 1..]).join("_"))
    shorter = folding.without_fold(i + 1) catch hindrance {
      expect skipping is none
      stop = places[hindrance.number - 1]
      so_far = notation.replay(folding.stance, (words[..at] + words[at + 1..stop]).join("_"))
        else panic("an earlier fold is in the way")
      expect folding.steps[stop].move.made_on(so_far.paper, folding.stance) fails _
      continue
    }

    expect skipping == shorter
  }
}
