// The lemmas behind picture.stet's claims.
part of picture

spec fn is_slid(card: Picture, laid: Picture) -> Bool {
  any slide: Placing { slide.turns == 0 and slide.lays(card, laid) }
}

// The card has only been slid, and if any slide would match, this one does.
spec fn is_best_slide(card: Picture, comparison: Comparison) -> Bool {
  is_slid(card, comparison.wanted) and every slide: Placing {
    if slide.turns == 0 and slide.lays(card, comparison.shown) { comparison.is_match() }
  }
}

proof fn lays_unmoved(card: Picture) { claim Placing { turns: 0 }.lays(card, card) }

proof fn one_more_turn(card: Picture, before: Picture, after: Picture, turns: Int) {
  require 1 <= turns < 4,
    Placing { turns: turns - 1 }.lays(card, before),
    Placing { turns: 1 }.lays(before, after)
  claim Placing { turns }.lays(card, after)
}

proof fn slides_of_turned(card: Picture, turned: Picture, turns: Int, tried: Comparison) {
  require 0 <= turns < 4, Placing { turns }.lays(card, turned), is_best_slide(turned, tried)
  claim any placing: Placing { placing.lays(card, tried.wanted) }
  claim every placing: Placing {
    if placing.turns == turns and placing.lays(card, tried.shown) { tried.is_match() }
  }

  prove every slide: Placing {
    if slide.turns == 0 and slide.lays(turned, tried.wanted) {
      Placing { ..slide, turns }.lays(card, tried.wanted)
    }
  }

  prove every placing: Placing {
    if placing.turns == turns and placing.lays(card, tried.shown) {
      Placing { ..placing, turns: 0 }.lays(turned, tried.shown)
    }
  }
}

proof fn laid_alike(placing: Placing, card: Picture, comparison: Comparison) {
  require placing.lays(card, comparison.wanted)
  claim placing.lays(card, comparison.shown) == comparison.is_match()
}

proof fn a_match_is_laid(card: Picture, best: Comparison) {
  claim every placing: Placing {
    if placing.lays(card, best.wanted) and best.is_match() { placing.lays(card, best.shown) }
  }
}

proof fn blank_is_laid_blank(card: Picture, best: Comparison) {
  require is_slid(card, best.wanted)
  claim every placing: Placing {
    if placing.lays(card, best.shown) and best.shown.colors.is_empty() { best.is_match() }
  }
}

// A slide takes the card's first column and row to those of the picture that it makes.
proof fn a_slide_moves_the_edges(slide: Placing, card: Picture, laid: Picture) {
  require slide.turns == 0, slide.lays(card, laid), not laid.colors.is_empty()

  spec own = card.colors.keys()
  spec other = laid.colors.keys()
  claim own.map(it => it.column).min() is some(from)
    and other.map(it => it.column).min() is some(to)
    and to - from == slide.columns
  claim own.map(it => it.row).min() is some(from)
    and other.map(it => it.row).min() is some(to)
    and to - from == slide.rows

  prove every from in own {
    any to in other { slide.carries(from, to) }
  }

  prove every to in other {
    any from in own { slide.carries(from, to) }
  }
}

// The whole diamond that the spot is in has one color.
spec fn is_even_at(card: Picture, spot: Spot) -> Bool {
  any other: Spot {
    other != spot
      and base_of(other) == base_of(spot)
      and card.colors.get(other) == card.colors.get(spot)
  }
}

spec fn is_half_slide(from: Spot, to: Spot) -> Bool {
  lands_on(from, to) and Int(to.quarter) == (Int(from.quarter) + 1) % 4
}

proof fn diamonds_slide_whole(card: Picture, slid: Picture) {
  require every spot, _ in card.colors { is_even_at(card, spot) }
  require every from, _ in card.colors {
    any to: Spot { is_half_slide(from, to) and slid.colors.has(to) }
  }

  require every to, side in slid.colors {
    any from, own in card.colors { own == side and lands_on(from, to) }
  }

  claim is_half_slid(card, slid)

  prove every from, _ in card.colors {
    every to: Spot { not lands_on(from, to) or slid.colors.has(to) }
  }
}

// Both tiles land on one that's in the same square as the lower or the right-hand one.
proof fn an_edge_would_leave_the_grid(card: Picture, a: Spot, b: Spot) {
  require base_of(a) == base_of(b), card.colors.get(a) != card.colors.get(b)
  claim every slid: Picture { not is_half_slid(card, slid) }

  spec later = if a.quarter is :top | :left { a } else { b }
  spec to = Spot { ..later, quarter: if later.quarter == :top { :right } else { :bottom } }
  prove lands_on(a, to) and lands_on(b, to)
}

proof fn only_one_half_slide(card: Picture, slid: Picture, shown: Picture) {
  require is_half_slid(card, slid)
  claim can_lie_as(card, shown) == (is_placed(card, shown) or is_placed(slid, shown))

  prove every other: Picture {
    if is_half_slid(card, other) and is_placed(other, shown) { is_placed(slid, shown) }
  } by {
    prove every spot: Spot { other.colors.get(spot) == slid.colors.get(spot) }
  }
}
