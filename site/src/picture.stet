// Compares what the paper shows with what a card asks for.
import ./grid { Crease, Direction, Spot }
import ./paper { Paper, Side }
import ./rotation

part proofs/picture

// A picture has a color at each spot that's inside its outline.
pub data Picture { colors: Map<Spot, Side> }

// What the paper shows from above.
pub fn Picture.of(paper: Paper) -> Picture { Picture { colors: paper.colors() } }

// A card's picture, laid over the paper's. `wrong` has each spot where the two differ.
pub type Comparison {
  pub readonly shown: Picture,
  pub readonly wanted: Picture,
  pub readonly wrong: List<Spot>,
}
  claim every spot: Spot {
    @wrong.has(spot) == (@shown.colors.get(spot) != @wanted.colors.get(spot))
  }

fn Comparison.new(take shown: Picture, take wanted: Picture) -> Comparison {
  claim identical(result.shown, shown) and identical(result.wanted, wanted)

  unlike = shown.colors.keys().filter(spot => shown.colors.get(spot) != wanted.colors.get(spot))
  bare = wanted.colors.keys().filter(spot => not shown.colors.has(spot))
  Comparison { shown, wanted, wrong: unlike + bare }
}

// Both the outline and the colors have to agree.
pub fn Comparison.is_match(self) -> Bool {
  claim result == every spot: Spot { @shown.colors.get(spot) == @wanted.colors.get(spot) }

  @wrong.first() is none
}

// The share of all that either picture covers on which they agree. It's rounded down, so a near
// miss never reads as 100.
pub fn Comparison.percent(self) -> Int {
  claim result <= 100
  claim if result == 100 { @is_match() }
  claim if @is_match() and not @shown.colors.is_empty() { result == 100 }

  covered = @shown.colors.size + @wanted.colors.count((spot, _) => not @shown.colors.has(spot))
  100 * (covered - @wrong.size) / max(covered, 1)
}

// A way to lay a card down: so many quarter turns clockwise, and then a slide.
pub spec data Placing { turns: Int, columns: Int = 0, rows: Int = 0 }

spec fn Placing.carries(self, from: Spot, to: Spot) -> Bool {
  (column, row) = (to.column - @columns, to.row - @rows)
  Int(to.quarter) == (Int(from.quarter) + @turns).floor_mod(4) and match @turns {
    0 => column == from.column and row == from.row
    1 => column == -1 - from.row and row == from.column
    2 => column == -1 - from.column and row == -1 - from.row
    else => column == from.row and row == -1 - from.column
  }
}

// Each spot of the card goes to one of the same color in `laid`, which has no others.
spec fn Placing.lays(self, card: Picture, laid: Picture) -> Bool {
  opaque
  0 <= @turns < 4
    and (every from, side in card.colors {
      any to: Spot { @carries(from, to) and laid.colors.get(to) == side }
    })
    and every to, side in laid.colors {
      any from: Spot { @carries(from, to) and card.colors.get(from) == side }
    }
}

// The middle of the side of a square that the spot's tile stands on.
spec fn base_of(spot: Spot) -> (Int, Int) {
  (x, y) = (2 * spot.column + 1, 2 * spot.row + 1)
  match spot.quarter {
    :top => (x, y - 1)
    :right => (x + 1, y)
    :bottom => (x, y + 1)
    :left => (x - 1, y)
  }
}

// Two tiles on one base make a diamond. Half a square across and down from it is another, which is
// cut the other way. So each tile of the first lands partly on both of the second.
spec fn lands_on(from: Spot, to: Spot) -> Bool {
  base_of(to) == (base_of(from).0 + 1, base_of(from).1 + 1)
}

// Each tile agrees with both that it lands on, and `slid` has no others.
spec fn is_half_slid(card: Picture, slid: Picture) -> Bool {
  opaque
  (every from: Spot {
    every to: Spot {
      not lands_on(from, to) or card.colors.get(from) == slid.colors.get(to)
    }
  })
    and every to, _ in slid.colors {
      any from: Spot { lands_on(from, to) }
    }
}

spec fn is_placed(card: Picture, laid: Picture) -> Bool {
  any placing: Placing { placing.lays(card, laid) }
}

// A picture whose edges are all diagonal also fits the grid half a square across and down.
spec fn can_lie_as(card: Picture, laid: Picture) -> Bool {
  is_placed(card, laid) or any slid: Picture { is_half_slid(card, slid) and is_placed(slid, laid) }
}

// Slides and turns the card to where it fits best, since nobody minds where on the table a picture
// is, or which way up.
pub fn compare(shown: Picture, card: Picture) -> Comparison {
  claim identical(result.shown, shown)

  // What's wanted is the card's own picture, only turned and slid.
  claim can_lie_as(card, result.wanted)

  // It's a match just when the paper shows that picture, somewhere and some way up.
  claim result.is_match() == can_lie_as(card, shown)

  best = best_placing(shown, card)
  if best.is_match() { return best }
  slid = card.half_slid() else return best
  proof only_one_half_slide(card, slid, shown)
  tried = best_placing(shown, slid)
  if tried.is_match() or tried.percent() > best.percent() { tried } else { best }
}

// The best of the four ways up, each slid by whole squares.
fn best_placing(shown: Picture, card: Picture) -> Comparison {
  claim identical(result.shown, shown) and is_placed(card, result.wanted)
  claim result.is_match() == is_placed(card, shown)

  var best = best_slide(shown, card), turned = copy card
  proof slides_of_turned(card, card, 0, best)
  for turns in 1..4 {
    // Every way up that's been tried so far is accounted for in `best`.
    invariant Placing { turns: turns - 1 }.lays(card, turned)
    invariant identical(best.shown, shown)
    invariant any placing: Placing { placing.lays(card, best.wanted) }
    invariant every placing: Placing {
      if placing.turns < turns and placing.lays(card, shown) { best.is_match() }
    }

    spec before = turned
    turned = turned.quarter_turned()
    proof one_more_turn(card, before, turned, turns)
    tried = best_slide(shown, turned)
    proof slides_of_turned(card, turned, turns, tried)
    if tried.percent() > best.percent() { best = tried }
  }

  proof a_match_is_laid(card, best)
  best
}

// Of the slides that fit equally well, this takes the first.
fn best_slide(shown: Picture, card: Picture) -> Comparison {
  claim identical(result.shown, shown) and is_best_slide(card, result)

  var best = Comparison(shown, card), best_percent = -1
  proof lays_unmoved(card)
  tries = slides(card, shown)
  for at, (columns, rows) in tries {
    invariant best_percent == -1 or best_percent == best.percent()
    invariant every slide in tries[..at] {
      if Placing { turns: 0, columns: slide.0, rows: slide.1 }.lays(card, shown)
          and not shown.colors.is_empty() {
        best_percent == 100
      }
    }

    tried = Comparison(shown, card.shifted(columns, rows))
    proof laid_alike(Placing { turns: 0, columns, rows }, card, tried)
    if tried.percent() > best_percent { (best_percent, best) = (tried.percent(), tried) }
  }

  proof blank_is_laid_blank(card, best)
  best
}

// The slides, by columns and rows, that are worth trying. Only the first can make a match.
fn slides(card: Picture, shown: Picture) -> List<(Int, Int)> {
  claim every placing: Placing {
    if placing.turns == 0 and placing.lays(card, shown) and not shown.colors.is_empty() {
      any slide in result { slide.0 == placing.columns and slide.1 == placing.rows }
    }
  }

  (own, other) = (card.colors.keys(), shown.colors.keys())
  across = gap(own.map(spot => spot.column), other.map(spot => spot.column))
  down = gap(own.map(spot => spot.row), other.map(spot => spot.row))
  prove every placing: Placing {
    if placing.turns == 0 and placing.lays(card, shown) and not shown.colors.is_empty() {
      across == placing.columns and down == placing.rows
    }
  } by {
    a_slide_moves_the_edges(placing, card, shown)
  }

  flush = (across else return [], down else return [])
  [flush, closest_slide(card, shown)]
}

// The shift, along one axis, that makes the two pictures start together.
fn gap(own: [Int], other: [Int]) -> Int? { (try other.min()) - (try own.min()) }

// How many of a card's tiles lie on the paper, and how many of those are on their own color.
data Overlap { size: Int = 0, agreed: Int = 0 }

// Each tile of the card is laid on each of the paper's, and counted for the slide that does that.
// It's far quicker than comparing the pictures once for every slide.
fn closest_slide(card: Picture, shown: Picture) -> (Int, Int) {
  var overlaps = Map<(Int, Int), Overlap>()
  for from, wanted in card.colors {
    for to, side in shown.colors {
      if to.quarter != from.quarter { continue }
      edit overlap =
        overlaps.get_or_insert((to.column - from.column, to.row - from.row), Overlap {})
      overlap.size += 1
      if side == wanted { overlap.agreed += 1 }
    }
  }

  tiles = card.colors.size + shown.colors.size
  shares = overlaps.map((slide, it) => (slide, F64(it.agreed) / F64(tiles - it.size)))

  // If no tile can lie on another, every slide is as bad as the next.
  shares.max_by(((_, share)) => share)?.0 else (0, 0)
}

fn Picture.shifted(self, columns: Int, rows: Int) -> Picture {
  claim Placing { turns: 0, columns, rows }.lays(self, result)

  @moved(spot => shift(spot, columns, rows))
}

fn shift(spot: Spot, columns: Int, rows: Int) -> Spot {
  claim Placing { turns: 0, columns, rows }.carries(spot, result)

  Spot { ..spot, column: spot.column + columns, row: spot.row + rows }
}

// The picture half a square across and down. It's none if an edge would then be off the grid.
fn Picture.half_slid(self) -> Picture? {
  claim if result is some(slid) {
    is_half_slid(self, slid)
  } else {
    every slid: Picture { not is_half_slid(self, slid) }
  }

  for spot, side in @colors {
    other = across_base(spot)
    if @colors.get(other) != side {
      proof an_edge_would_leave_the_grid(self, spot, other)
      return none
    }
  }

  slid = @moved(spot => half_slide(spot))
  proof diamonds_slide_whole(self, slid)
  slid
}

fn across_base(spot: Spot) -> Spot {
  claim every other: Spot {
    (base_of(other) == base_of(spot)) == (other == spot or other == result)
  }

  match spot.quarter {
    :top => Spot { ..spot, row: spot.row - 1, quarter: :bottom }
    :right => Spot { ..spot, column: spot.column + 1, quarter: :left }
    :bottom => Spot { ..spot, row: spot.row + 1, quarter: :top }
    :left => Spot { ..spot, column: spot.column - 1, quarter: :right }
  }
}

// One of the two tiles that this one lands on. The tile across its base is given the other.
fn half_slide(spot: Spot) -> Spot {
  claim is_half_slide(spot, result)

  match spot.quarter {
    :top => Spot { ..spot, quarter: :right }
    :right => Spot { ..spot, column: spot.column + 1, quarter: :bottom }
    :bottom => Spot { column: spot.column + 1, row: spot.row + 1, quarter: :left }
    :left => Spot { ..spot, row: spot.row + 1, quarter: :top }
  }
}

fn Picture.quarter_turned(self) -> Picture {
  claim Placing { turns: 1 }.lays(self, result)

  @moved(spot => rotation.quarter_turn(spot))
}

pub fn Picture.mirrored(self, toward: Direction) -> Picture {
  @moved(spot => spot.tile().mirrored(Crease { toward, offset: 0 }).spot())
}

fn Picture.moved(self, to: fn(Spot) -> Spot) -> Picture {
  claim every from, _ in @colors { result.colors.has(to(from)) }
  claim every spot, side in result.colors {
    any from, own in @colors { own == side and to(from) == spot }
  }

  var colors = Map<Spot, Side>()
  for spot, side in @colors { colors[to(spot)] = side }
  Picture { colors }
}
