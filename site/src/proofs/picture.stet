// The lemmas behind picture.stet's claims.
part of picture

spec fn is_slid(card: Picture, laid: Picture) -> Bool {
  any slide: Placing { slide.turns == 0 and slide.lays(card, laid) }
}

// The card has only been slid, and if any slide would match, this one does.
spec fn is_best_slide(card: Picture, comparison: Comparison) -> Bool {
  is_slid(card, comparison.wanted) and every slide: Placing {
    if slide.turns == 0 and slide.lays(card, comparison.shown) { comparison.is_match() }
  }
}

proof fn lays_unmoved(card: Picture) {
  claim Placing { turns: 0 }.lays(card, card)

  unfold Placing { turns: 0 }.lays(card, card)
}

// Laying a picture by `first`, and then that one by `second`, is laying it by `both`.
proof fn one_after_another(
  first: Placing,
  second: Placing,
  both: Placing,
  card: Picture,
  between: Picture,
  laid: Picture,
) {
  require first.lays(card, between), first.columns == 0, first.rows == 0
  require 0 <= first.turns, 0 <= second.turns <= 1, first.turns + second.turns < 4
  require both == Placing { ..second, turns: first.turns + second.turns }
  claim second.lays(between, laid) == both.lays(card, laid)

  prove every from: Spot {
    every via: Spot {
      every to: Spot {
        if first.carries(from, via) { second.carries(via, to) == both.carries(from, to) }
      }
    }
  } by {
    carried_twice(first, second, both, from, via, to)
  }

  unfold first.lays(card, between)
  unfold second.lays(between, laid)
  unfold both.lays(card, laid)
}

proof fn carried_twice(
  first: Placing,
  second: Placing,
  both: Placing,
  from: Spot,
  via: Spot,
  to: Spot,
) {
  require first.carries(from, via), first.columns == 0, first.rows == 0
  require 0 <= first.turns, 0 <= second.turns <= 1, first.turns + second.turns < 4
  require both == Placing { ..second, turns: first.turns + second.turns }
  claim second.carries(via, to) == both.carries(from, to)
}

proof fn one_more_turn(card: Picture, before: Picture, after: Picture, turns: Int) {
  require 1 <= turns < 4,
    Placing { turns: turns - 1 }.lays(card, before),
    Placing { turns: 1 }.lays(before, after)
  claim Placing { turns }.lays(card, after)

  one_after_another(
    Placing { turns: turns - 1 },
    Placing { turns: 1 },
    Placing { turns },
    card,
    before,
    after,
  )
}

proof fn slides_of_turned(card: Picture, turned: Picture, turns: Int, tried: Comparison) {
  require 0 <= turns < 4, Placing { turns }.lays(card, turned), is_best_slide(turned, tried)
  claim any placing: Placing { placing.lays(card, tried.wanted) }
  claim every placing: Placing {
    if placing.turns == turns and placing.lays(card, tried.shown) { tried.is_match() }
  }

  prove every slide: Placing {
    if slide.turns == 0 and slide.lays(turned, tried.wanted) {
      Placing { ..slide, turns }.lays(card, tried.wanted)
    }
  } by {
    one_after_another(
      Placing { turns },
      slide,
      Placing { ..slide, turns },
      card,
      turned,
      tried.wanted,
    )
  }

  prove every placing: Placing {
    if placing.turns == turns and placing.lays(card, tried.shown) {
      Placing { ..placing, turns: 0 }.lays(turned, tried.shown)
    }
  } by {
    one_after_another(
      Placing { turns },
      Placing { ..placing, turns: 0 },
      placing,
      card,
      turned,
      tried.shown,
    )
  }
}

proof fn only_four_turns(card: Picture, laid: Picture) {
  claim every placing: Placing {
    if placing.lays(card, laid) { 0 <= placing.turns < 4 }
  }

  prove every placing: Placing {
    if placing.lays(card, laid) { 0 <= placing.turns < 4 }
  } by {
    unfold placing.lays(card, laid)
  }
}

proof fn laid_alike(placing: Placing, card: Picture, comparison: Comparison) {
  require placing.lays(card, comparison.wanted)
  claim placing.lays(card, comparison.shown) == comparison.is_match()

  unfold placing.lays(card, comparison.wanted)
  unfold placing.lays(card, comparison.shown)
}

proof fn a_match_is_laid(card: Picture, best: Comparison) {
  claim every placing: Placing {
    if placing.lays(card, best.wanted) and best.is_match() { placing.lays(card, best.shown) }
  }

  prove every placing: Placing {
    if placing.lays(card, best.wanted) and best.is_match() { placing.lays(card, best.shown) }
  } by {
    laid_alike(placing, card, best)
  }
}

proof fn blank_is_laid_blank(card: Picture, best: Comparison) {
  require is_slid(card, best.wanted)
  claim every placing: Placing {
    if placing.lays(card, best.shown) and best.shown.colors.is_empty() { best.is_match() }
  }

  prove every placing: Placing {
    if placing.lays(card, best.shown) { card.colors.is_empty() == best.shown.colors.is_empty() }
  } by {
    unfold placing.lays(card, best.shown)
  }

  prove every placing: Placing {
    if placing.lays(card, best.wanted) { card.colors.is_empty() == best.wanted.colors.is_empty() }
  } by {
    unfold placing.lays(card, best.wanted)
  }
}

// A slide takes the card's first column and row to those of the picture that it makes.
proof fn a_slide_moves_the_edges(slide: Placing, card: Picture, laid: Picture) {
  require slide.turns == 0, slide.lays(card, laid), not laid.colors.is_empty()

  spec own = card.colors.keys()
  spec other = laid.colors.keys()
  claim own.map(it => it.column).min() is some(from)
    and other.map(it => it.column).min() is some(to)
    and to - from == slide.columns
  claim own.map(it => it.row).min() is some(from)
    and other.map(it => it.row).min() is some(to)
    and to - from == slide.rows

  unfold slide.lays(card, laid)
  prove every from in own {
    any to in other { slide.carries(from, to) }
  }

  prove every to in other {
    any from in own { slide.carries(from, to) }
  }
}
