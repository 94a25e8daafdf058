import ./grid { Quarter }

// A picture of whole squares, in which r is red and w is white.
fn drawn(rows: [Str]) -> Picture {
  var colors = Map<Spot, Side>()
  for row, line in rows {
    for column, letter in line.bytes {
      if letter == ' ' { continue }
      for quarter in Quarter.all {
        colors[Spot { column, row, quarter }] = if letter == 'r' { :red } else { :white }
      }
    }
  }

  Picture { colors }
}

fn boot() -> Picture { drawn(["w", "r", "rr"]) }

test "a picture matches wherever it is, and whichever way up" (columns: i8, rows: i8) {
  turned = each(boot(), drawn(["rrw", "r"]), drawn(["rr", " r", " w"]), drawn(["  r", "wrr"]))
  comparison = compare(turned.shifted(columns, rows), boot())
  expect comparison.is_match() and comparison.percent() == 100
}

test "the right outline isn't enough" {
  comparison = compare(drawn(["r", "r", "rr"]), boot())
  expect not comparison.is_match() and comparison.percent() == 75
}

test "paper that sticks out counts against a picture, and so does paper that's missing" {
  expect compare(drawn(["w", "r", "rrr"]), boot()).percent() == 80
  expect compare(drawn(["w", "r", "r"]), boot()).percent() == 75
}

test "one wrong tile among hundreds isn't rounded away" {
  card = drawn(List.filled(8, "rrrrrrrr"[..]))
  var shown = copy card
  shown.colors[Spot { column: 3, row: 3, quarter: :left }] = :white
  expect compare(shown, card).percent() == 99
}

test "a mirror image isn't a match" {
  expect not compare(drawn([" w", " r", "rr"]), boot()).is_match()
  expect compare(drawn([" w", " r", "rr"]), boot().mirrored(:e)).is_match()
}

test "the card is laid where it fits best, even if that isn't the first way up that's tried" {
  shown = drawn(["rrr", "r"]).shifted(5, -3)
  comparison = compare(shown, boot())
  expect comparison.wanted == drawn(["rrw", "r"]).shifted(5, -3)
  expect comparison.wrong.size == 4
  expect comparison.wrong.all(spot => (spot.column, spot.row) == (7, -3))
}

test "a small picture is tried at every place inside a large one" {
  comparison = compare(drawn(["wwww", "wwrw", "wwww"]), drawn(["r"]))
  expect comparison.wanted == drawn(["", "  r"]) and comparison.percent() == 8
}
