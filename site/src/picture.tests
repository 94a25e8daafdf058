import ./grid { Quarter }

// A picture of whole squares, in which r is red and w is white.
fn drawn(rows: [Str]) -> Picture {
  var colors = Map<Spot, Side>()
  for row, line in rows {
    for column, letter in line.bytes {
      if letter == ' ' { continue }
      for quarter in Quarter.all {
        colors[Spot { column, row, quarter }] = if letter == 'r' { :red } else { :white }
      }
    }
  }

  Picture { colors }
}

fn boot() -> Picture { drawn(["w", "r", "rr"]) }

test "a picture matches wherever it is, and whichever way up" (columns: i8, rows: i8) {
  turned = each(boot(), drawn(["rrw", "r"]), drawn(["rr", " r", " w"]), drawn(["  r", "wrr"]))
  comparison = compare(turned.shifted(columns, rows), boot())
  expect comparison.is_match() and comparison.percent() == 100
}

test "the right outline isn't enough" {
  comparison = compare(drawn(["r", "r", "rr"]), boot())
  expect not comparison.is_match() and comparison.percent() == 75
}

test "paper that sticks out counts against a picture, and so does paper that's missing" {
  expect compare(drawn(["w", "r", "rrr"]), boot()).percent() == 80
  expect compare(drawn(["w", "r", "r"]), boot()).percent() == 75
}

test "one wrong tile among hundreds isn't rounded away" {
  card = drawn(List.filled(8, "rrrrrrrr"[..]))
  var shown = copy card
  shown.colors[Spot { column: 3, row: 3, quarter: :left }] = :white
  expect compare(shown, card).percent() == 99
}

test "a mirror image isn't a match" {
  expect not compare(drawn([" w", " r", "rr"]), boot()).is_match()
  expect compare(drawn([" w", " r", "rr"]), boot().mirrored(:e)).is_match()
}

test "the card is laid where it fits best, even if that isn't the first way up that's tried" {
  shown = drawn(["rrr", "r"]).shifted(5, -3)
  comparison = compare(shown, boot())
  expect comparison.wanted == drawn(["rrw", "r"]).shifted(5, -3)
  expect comparison.wrong.size == 4
  expect comparison.wrong.all(spot => (spot.column, spot.row) == (7, -3))
}

test "a small picture is tried at every place inside a large one" {
  comparison = compare(drawn(["wwww", "wwrw", "wwww"]), drawn(["r"]))
  expect comparison.wanted == drawn(["", "  r"]) and comparison.percent() == 8
}

// A model that knows nothing of how tiles move. It looks at a picture only through specks, which
// are points in quarters of the grid's unit. They're on no line that an edge could be slid or
// turned to.
type Speck = (Int, Int)

fn specks_in(spot: Spot) -> List<Speck> {
  (x, y) = (8 * spot.column + 4, 8 * spot.row + 4)
  in_top_tile: List<Speck> = [(-2, -3), (-1, -2), (1, -2), (2, -3)]
  in_top_tile.map(it => turned(it, Int(spot.quarter))).map(((dx, dy)) => (x + dx, y + dy))
}

fn turned(speck: Speck, turns: Int) -> Speck {
  if turns == 0 { speck } else { turned((-speck.1, speck.0), turns - 1) }
}

fn specks_of(picture: Picture, turns: Int = 0) -> Map<Speck, Side> {
  var specks = Map<Speck, Side>()
  for spot, side in picture.colors {
    for speck in specks_in(spot) { specks[turned(speck, turns)] = side }
  }

  specks
}

fn look_alike(a: Picture, b: Picture) -> Bool {
  [0, 1, 2, 3].any(turns => from_first(specks_of(a, turns: turns)) == from_first(specks_of(b)))
}

fn from_first(specks: Map<Speck, Side>) -> Map<Speck, Side> {
  (left, top) = specks.keys().min() else return specks
  Map.of(specks.keys(), it => ((it.0 - left, it.1 - top), specks.get(it) else panic("it's a key")))
}

// Colors each tile near the origin by one of its specks.
fn painted(color_at: fn(Speck) -> Side?) -> Picture {
  var colors = Map<Spot, Side>()
  for column in -5..5 {
    for row in -5..5 {
      for quarter in Quarter.all {
        spot = Spot { column, row, quarter }
        if color_at(specks_in(spot)[0]) is some(side) { colors[spot] = side }
      }
    }
  }

  Picture { colors }
}

// A patchwork of 3 by 3 squares, or of as many diamonds, whose edges are all diagonal.
data Patchwork { is_diagonal: Bool, patches: [Side?; 9] }

fn Patchwork.picture(self) -> Picture {
  painted(((x, y)) => {
    (across, down) = if @is_diagonal { (x + y, y - x) } else { (x, y) }
    if 0 <= across < 24 and 0 <= down < 24 { @patches[across / 8 + down / 8 * 3] } else { none }
  })
}

test "two pictures match just when one is the other, turned and slid by any distance" (
  patchwork: Patchwork,
) {
  card = patchwork.picture()
  specks = specks_of(card, turns: each(0..4))

  // If the slide takes an edge off the grid's lines, this is another picture.
  (across, down) = (each(0, 4), each(0, 4))
  shown = painted(((x, y)) => specks.get((x - across, y - down)))
  comparison = compare(shown, card)
  expect comparison.is_match() == look_alike(shown, card) and look_alike(comparison.wanted, card)
}

test "no other way of laying the card agrees on more specks" (paper: Patchwork, card: Patchwork) {
  shown = specks_of(paper.picture())
  specks = specks_of(card.picture(), turns: each(0..4))
  var best = 0
  for columns in -7..=7 {
    for rows in -7..=7 {
      laid = specks.map(((x, y), side) => ((x + 8 * columns, y + 8 * rows), side))
      covered = shown.size + laid.count(((speck, _)) => not shown.has(speck))
      agreed = laid.count(((speck, side)) => shown.get(speck) == side)
      best = max(best, 100 * agreed / max(covered, 1))
    }
  }

  expect compare(paper.picture(), card.picture()).percent() >= best
}

test "the likeness is the share of the specks on which the paper and the laid card agree" (
  paper: Patchwork,
  card: Patchwork,
) {
  comparison = compare(paper.picture(), card.picture())
  (shown, laid) = (specks_of(comparison.shown), specks_of(comparison.wanted))
  covered = Set.of(shown.keys() + laid.keys()).size
  agreed = laid.count((speck, side) => shown.get(speck) == side)
  expect comparison.percent() == 100 * agreed / max(covered, 1)
}
