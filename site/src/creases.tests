import ./helpers/samples { Opening, Try, replayed }

// The bend along each vertical line of the grid that has one, read across the sheet's first row.
fn across_top(moves: Str) -> Text {
  marks =
    pattern(replayed(:square, moves)).filter(((from, to), _) => from.x == to.x and from.y == -8)
  marks
    .map(((from, _), bend) => (from.x, bend.name))
    .sorted()
    .map(((x, name)) => "{name} at {x}")
    .join(", ")
}

test "folding in half twice leaves two valleys and a mountain" {
  expect across_top("e.0_e.2") == "mountain at -4, valley at 0, valley at 4"
  expect pattern(replayed(:square, "e.0_e.2")).size == 24
}

test "a fold that's made on the red side is a mountain on the white" {
  expect across_top("turn_e.-2") == "mountain at 4"
}

test "a fold that has been opened still leaves a mark, but one that's undone doesn't" {
  expect across_top("e.0_w.0.1.1.0.top") == "reopened at 0"
  var folding = replayed(:square, "e.0")
  folding.undo()
  expect pattern(folding).is_empty()
}

test "a hem's red comes from the sheet's edge, and the white from beyond what it covers" {
  paper = replayed(:square, "e.-2").paper
  expect showing(paper, :red).size == 64 and showing(paper, :red).all(tile => tile.tip.x < -4)
  expect showing(paper, :white).size == 128 and showing(paper, :white).all(tile => tile.tip.x > 0)
}

// This is Maekawa's theorem, which holds of anything that's folded flat.
test "wherever creases meet inside the sheet, mountains and valleys differ by two" (
  opening: Opening,
  tries: [Try; 6],
) {
  var balances = Map<Point, Int>()
  for (from, to), bend in pattern(opening.played(tries)) {
    if bend == :reopened { continue }
    for end in [from, to] {
      balances.get_or_insert(end, 0) += if bend == :mountain { 1 } else { -1 }
    }
  }

  for point, balance in balances {
    if point.x.abs() < 8 and point.y.abs() < 8 { expect balance.abs() == 2 }
  }
}

test "an edge is marked just if the paper on its two sides has ever lain differently" (
  opening: Opening,
  tries: [Try; 4],
) {
  folding = opening.played(tries)
  var ever_bent = Set<(Point, Point)>()
  for step in folding.steps { ever_bent.add_all(doubled_edges(step.before)) }
  bent = doubled_edges(folding.paper)
  marks = pattern(folding)
  expect Set.of(marks.keys()) == ever_bent.union(bent)
  expect marks.all((edge, bend) => (bend == :reopened) != bent.has(edge))
}

// The edges of the sheet whose two scraps lie on one spot.
fn doubled_edges(paper: Paper) -> Set<(Point, Point)> {
  var spots = Map<(Point, Point), List<Spot>>()
  for scrap in paper.scraps {
    for edge in scrap.home.edges() { spots.get_or_insert(edge, []).push(scrap.tile.spot()) }
  }

  Set.of(spots.filter((_, both) => both.size == 2 and both[0] == both[1]).keys())
}

test "the parts that are tinted on the sheet are those on top of the finished paper" (
  opening: Opening,
  tries: [Try; 4],
  side: Side,
) {
  folding = opening.played(tries)
  tops = folding.paper.colors().keys().map(spot => folding.paper.stack_at(spot)[0])
  expect Set.of(showing(folding.paper, side))
    == Set.of(tops.filter(top => top.side_up() == side).map(top => top.home))
}
