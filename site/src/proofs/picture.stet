// The lemmas behind picture.stet's claims.
part of picture

spec fn is_slid(card: Picture, laid: Picture) -> Bool {
  any slide: Placing { slide.turns == 0 and slide.lays(card, laid) }
}

// The card has only been slid, and if any slide would match, this one does.
spec fn is_best_slide(card: Picture, comparison: Comparison) -> Bool {
  is_slid(card, comparison.wanted) and every slide: Placing {
    if slide.turns == 0 and slide.lays(card, comparison.shown) { comparison.is_match() }
  }
}

proof fn lays_unmoved(card: Picture) { claim Placing { turns: 0 }.lays(card, card) }

proof fn one_more_turn(card: Picture, before: Picture, after: Picture, turns: Int) {
  require 1 <= turns < 4,
    Placing { turns: turns - 1 }.lays(card, before),
    Placing { turns: 1 }.lays(before, after)
  claim Placing { turns }.lays(card, after)
}

proof fn slides_of_turned(card: Picture, turned: Picture, turns: Int, tried: Comparison) {
  require 0 <= turns < 4, Placing { turns }.lays(card, turned), is_best_slide(turned, tried)
  claim any placing: Placing { placing.lays(card, tried.wanted) }
  claim every placing: Placing {
    if placing.turns == turns and placing.lays(card, tried.shown) { tried.is_match() }
  }

  prove every slide: Placing {
    if slide.turns == 0 and slide.lays(turned, tried.wanted) {
      Placing { ..slide, turns }.lays(card, tried.wanted)
    }
  }

  prove every placing: Placing {
    if placing.turns == turns and placing.lays(card, tried.shown) {
      Placing { ..placing, turns: 0 }.lays(turned, tried.shown)
    }
  }
}

proof fn laid_alike(placing: Placing, card: Picture, comparison: Comparison) {
  require placing.lays(card, comparison.wanted)
  claim placing.lays(card, comparison.shown) == comparison.is_match()
}

proof fn a_match_is_laid(card: Picture, best: Comparison) {
  claim every placing: Placing {
    if placing.lays(card, best.wanted) and best.is_match() { placing.lays(card, best.shown) }
  }
}

proof fn blank_is_laid_blank(card: Picture, best: Comparison) {
  require is_slid(card, best.wanted)
  claim every placing: Placing {
    if placing.lays(card, best.shown) and best.shown.colors.is_empty() { best.is_match() }
  }
}

// A slide takes the card's first column and row to those of the picture that it makes.
proof fn a_slide_moves_the_edges(slide: Placing, card: Picture, laid: Picture) {
  require slide.turns == 0, slide.lays(card, laid), not laid.colors.is_empty()

  spec own = card.colors.keys()
  spec other = laid.colors.keys()
  claim own.map(it => it.column).min() is some(from)
    and other.map(it => it.column).min() is some(to)
    and to - from == slide.columns
  claim own.map(it => it.row).min() is some(from)
    and other.map(it => it.row).min() is some(to)
    and to - from == slide.rows

  prove every from in own {
    any to in other { slide.carries(from, to) }
  }

  prove every to in other {
    any from in own { slide.carries(from, to) }
  }
}
