// What's kept between visits. Papers are keyed by a card's id, and results by its `result_id`.
import json { Json }
import ./cards { Card }
import ./folding { Folding }
import ./notation

// `drafts` has the moves that have been made, and `redos` has those that Redo would make after
// them.
pub data Progress {
  drafts: Map<Text, Text> = Map(),
  redos: Map<Text, Text> = Map(),
  fewest_folds: Map<Text, Int> = Map(),
}

pub Progress is Json

// A folding as it's saved.
pub data Draft { moves: Text, redo: Text }

pub fn Draft.of(folding: Folding) -> Draft {
  Draft { moves: notation.write(folding.moves()), redo: notation.write(folding.moves_ahead()) }
}

pub fn Progress.draft(self, id: Str) -> Draft {
  Draft { moves: @drafts.get(id) else "", redo: @redos.get(id) else "" }
}

pub fn Progress.keep_draft(edit self, id: Str, draft: Draft) {
  claim every card: Text {
    @draft(card) == if card == id { draft } else { old @draft(card) }
  }

  claim identical(@fewest_folds, old @fewest_folds)

  @drafts[id] = draft.moves
  @redos[id] = draft.redo
}

// The paper as it was left. Moves that can't be replayed give a fresh sheet, and a Redo that can't
// is dropped.
pub fn Progress.folding_of(self, card: Card) -> Folding {
  draft = @draft(card.id)
  var folding = notation.replay(card.stance, draft.moves) else return Folding(card.stance)
  ahead = notation.read_moves(draft.redo) else return folding
  folding.set_moves_ahead(ahead) catch _ { return folding }
  folding
}

pub fn Progress.best_of(self, card: Card) -> Int? { @fewest_folds.get(card.result_id()) }

pub fn Progress.note_solved(edit self, id: Str, folds: Int) {
  claim @fewest_folds.get(id) is some(fewest) and fewest <= folds

  // No result is made up, and nothing else is touched.
  claim every card, fewest in @fewest_folds {
    (card == id and fewest == folds) or (old @fewest_folds).get(card) == fewest
  }

  claim identical(@drafts, old @drafts) and identical(@redos, old @redos)
  claim every other, before in old @fewest_folds {
    @fewest_folds.get(other) is some(now) and now <= before
  }

  @fewest_folds[id] = min(folds, @fewest_folds.get(id) else folds)
}
