import ./cards
import ./helpers/samples { Opening, Try }
import ./helpers/saves { save_of }

fn saved_as(moves: Str, redo: Str) -> Draft {
  var progress = Progress {}
  progress.keep_draft("house", Draft { moves, redo })
  Draft.of(progress.folding_of(cards.deck[0]))
}

test "a Redo that can't be replayed to its end is dropped, and the paper is kept" {
  expect saved_as("e.0", "s.0_turn") == Draft { moves: "e.0", redo: "s.0_turn" }
  expect saved_as("e.0", each("nonsense", "e.0", "s.0_s.0")) == Draft { moves: "e.0", redo: "" }
}

test "the Redo of a paper that can't be replayed isn't offered on the fresh sheet" {
  expect saved_as(each("nonsense", "e.0_e.0"), "s.0") == Draft { moves: "", redo: "" }
}

test "a save that has no Redo in it loads with nothing to redo" {
  progress = json.decode<Progress>(save_of([("house", "se.-4")], bests: [("house", 2)]))
  expect Draft.of(progress.folding_of(cards.deck[0])) == Draft { moves: "se.-4", redo: "" }
  expect progress.fewest_folds.get("house") == 2
}

test "any game, undone to any point, is read back with the same Undo and Redo" (
  opening: Opening,
  tries: [Try; 4],
  undos: u8,
) {
  set_time_limit(60s)
  var folding = opening.played(tries)
  for _ in 0..Int(undos) % (folding.steps.size + 1) { folding.undo() }
  card = cards.blank(folding.stance)
  var progress = Progress {}
  progress.keep_draft(card.id, Draft.of(folding))
  expect json.decode<Progress>(json.encode(progress)).folding_of(card) == folding
}
