import ./grid { Direction }
import ./paper { Refusal }

fn fold_all(paper: Paper, toward: Direction, offset: Int) -> Paper {
  make(paper, Fold { crease: Crease { toward, offset } })
}

fn fold_top(paper: Paper, layers: Int, at: (Int, Int), toward: Direction, offset: Int) -> Paper {
  spot = Spot { column: at.0, row: at.1, quarter: :top }
  make(paper, Fold { crease: Crease { toward, offset }, grip: :top(layers, spot) })
}

fn make(paper: Paper, fold: Fold) -> Paper { paper.folded(fold.crease, fold.flap(paper)) }

// The upward sides of the layers in a square, from the top down.
fn layers_at(paper: Paper, column: Int, row: Int) -> Text {
  stack = paper.stack_at(Spot { column, row, quarter: :top })
  stack.map(scrap => "{scrap.side_up().name}").join(" ")
}

// The sheet folded in half like a book, with its spine on the left and its loose edges on the
// right.
fn book() -> Paper { fold_all(Paper(), :e, 0) }

test "lifting one layer leaves the other where it was" {
  paper = fold_top(book(), 1, (3, 0), :w, -3)
  expect layers_at(paper, 3, 0) == "white"
  expect layers_at(paper, 2, 0) == "white red white"
}

test "lifting both layers, or more than there are, takes them together" {
  paper = fold_top(book(), each(2, 5), (3, 0), :w, -3)
  expect layers_at(paper, 3, 0) == ""
  expect layers_at(paper, 2, 0) == "red white red white"
}

test "one layer can't be lifted at the spine, and the tear is shown there" {
  _ = fold_top(book(), 1, (0, 0), :e, 1) catch refusal {
    :tears(places) = refusal else panic("it was refused for another reason")
    expect places.all(place => place.x == 0)
    return
  }

  panic("it wasn't refused")
}

test "a flap can be opened again along its own crease" {
  expect fold_top(book(), 1, (3, 0), :w, 0).colors() == Paper().colors()
}

test "a layer can't be lifted from under a flap that isn't lifted with it" {
  // The flap covers the third and fourth columns from the right, and is joined on the far side.
  paper = fold_all(Paper(), :e, -1)
  expect fold_top(paper, 1, (3, 0), :w, -1) fails Refusal.passes_through(_)
  expect layers_at(fold_top(paper, 2, (1, 0), :w, -1), 0, 0) == "red white red white"
  expect layers_at(fold_top(paper, 1, (3, 0), :w, -2), 1, 0) == "red red white"
}

test "a grip on bare table, or on the far side of the crease, lifts nothing" {
  expect fold_top(book(), 1, each((9, 0), (1, 0)), :w, -3) fails Refusal.misses
}

// A fold that's described in terms of the paper, so that most generated ones land on it.
data Try { scrap: u8, toward: Direction, beyond: u8, layers: u8, turns_over: Bool }

fn Try.on(self, paper: Paper) -> Fold {
  tile = paper.scraps[@scrap].tile
  through_origin = Crease { toward: @toward, offset: 0 }
  offset = through_origin.reach(tile.tip).floor_div(2) + 1 + Int(@beyond % 4)
  grip: Grip = if @layers % 4 == 3 { :all } else { :top(1 + Int(@layers % 4), tile.spot()) }
  Fold { crease: Crease { toward: @toward, offset }, grip }
}

// Looks along each side of a tile, end on. The layers that meet there stand in a ring, up one hand
// and down the other, and each join between two of them is a chord. No two chords may cross.
fn has_crossing_layers(paper: Paper) -> Bool {
  var joins = Map<(Int, Int), Map<(Int, Int), List<Int>>>()
  for height, scrap in paper.scraps {
    pins = scrap.pins()
    for i in 0..3 {
      (a, b, far) = (pins[i], pins[(i + 1) % 3], pins[(i + 2) % 3])
      place = (a.place.x + b.place.x, a.place.y + b.place.y)
      home = (a.home.x + b.home.x, a.home.y + b.home.y)
      position = if (2 * far.place.x, 2 * far.place.y) < place { height } else { 1000 - height }
      joins.get_or_insert(place, Map()).get_or_insert(home, []).push(position)
    }
  }

  joins.any((_, here) => {
    chords = here.values().filter(ends => ends.size == 2).map(ends => ends.sorted())
    chords.any(a => chords.any(b => a[0] < b[0] < a[1] < b[1]))
  })
}

test "whatever is tried, just the layers asked for are lifted, and no two layers ever cross" (
  tries: [Try; 8],
) {
  var paper = Paper()
  for attempt in tries {
    if attempt.turns_over { paper = paper.turned_over(Crease { toward: :e, offset: 0 }) }
    fold = attempt.on(paper)
    after = make(paper, fold) catch _ { continue }
    if fold.grip is :top(layers, spot) {
      before = paper.stack_at(spot)
      expect after.stack_at(spot) == before[min(layers, before.size)..]
    }

    expect after.scraps.size == 256 and not has_crossing_layers(after)
    paper = after
  }
}
