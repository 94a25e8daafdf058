fn flap_where(paper: Paper, is_lifted: fn(Scrap) -> Bool) -> Flap {
  Flap { homes: Set.of(paper.scraps.filter(is_lifted).map(scrap => scrap.home)) }
}

fn fold_all(paper: Paper, crease: Crease) -> Paper {
  paper.folded(crease, flap_where(paper, scrap => scrap.tile.is_behind(crease)))
}

fn tiles_showing(paper: Paper, side: Side) -> Int { paper.colors().count((_, it) => it == side) }

// The sheet with its left quarter folded in, which covers the second quarter.
fn with_left_hem() -> Paper { fold_all(Paper(), Crease { toward: :e, offset: -2 }) }

test "the open sheet is 64 white squares, and red on the back" {
  expect tiles_showing(Paper(), :white) == 256
  expect tiles_showing(Paper().turned_over(Crease { toward: :e, offset: 0 }), :red) == 256
}

test "a folded flap shows its back, and hides what's under it" {
  paper = with_left_hem()
  expect tiles_showing(paper, :red) == 64 and tiles_showing(paper, :white) == 128
  expect paper.colors().get(Spot { column: -1, row: 0, quarter: :top }) == :red
  expect paper.colors().get(Spot { column: -3, row: 0, quarter: :top }) is none
}

test "turning over puts the flap underneath" {
  paper = with_left_hem().turned_over(Crease { toward: :e, offset: 0 })
  expect tiles_showing(paper, :red) == 192 and tiles_showing(paper, :white) == 0
}

test "a crease that's off the paper is refused, on either side" {
  expect fold_all(Paper(), Crease { toward: :e, offset: each(-4, 4, 9) }) fails Refusal.misses
}

test "the hem can't be folded down without the layer that it's joined to" {
  paper = with_left_hem()
  crease = Crease { toward: :s, offset: -3 }
  flap = flap_where(paper, scrap => scrap.side_up() == :red and scrap.tile.is_behind(crease))
  expect paper.folded(crease, flap) fails Refusal.tears(_)
}

test "a corner can't be folded up through the flap that lies on it" {
  paper = fold_all(Paper(), Crease { toward: :e, offset: 0 })
  crease = Crease { toward: :w, offset: -3 }
  flap = flap_where(paper, scrap => scrap.side_up() == :white and scrap.tile.is_behind(crease))
  expect paper.folded(crease, flap) fails Refusal.passes_through(_)
}
