// What's kept between visits. Both maps are keyed by a card's id.
import json { Json }
import ./cards { Card }
import ./folding { Folding }
import ./notation

pub data Progress { drafts: Map<Text, Text> = Map(), fewest_folds: Map<Text, Int> = Map() }
pub Progress is Json

// The paper as it was left. A draft that can't be replayed gives a fresh sheet.
pub fn Progress.draft_of(self, card: Card) -> Folding {
  notation.replay(card.stance, @drafts.get(card.id) else "") else Folding(card.stance)
}

pub fn Progress.note_solved(edit self, id: Str, folds: Int) {
  claim @fewest_folds.get(id) is some(fewest) and fewest <= folds

  // No result is made up, and nothing else is touched.
  claim every card, fewest in @fewest_folds {
    (card == id and fewest == folds) or (old @fewest_folds).get(card) == fewest
  }

  claim identical(@drafts, old @drafts)
  claim every other, before in old @fewest_folds {
    @fewest_folds.get(other) is some(now) and now <= before
  }

  @fewest_folds[id] = min(folds, @fewest_folds.get(id) else folds)
}
