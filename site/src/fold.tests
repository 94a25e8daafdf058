import ./grid { Direction, Point, Spot, Tile }
import ./helpers/samples { Opening, Try }

fn fold_all(paper: Paper, toward: Direction, offset: Int) -> Paper {
  make(paper, Fold { crease: Crease { toward, offset } })
}

fn fold_top(paper: Paper, layers: Int, at: (Int, Int), toward: Direction, offset: Int) -> Paper {
  spot = Spot { column: at.0, row: at.1, quarter: :top }
  make(paper, Fold { crease: Crease { toward, offset }, grip: :top(layers, spot) })
}

fn make(paper: Paper, fold: Fold) -> Paper { fold.made_on(paper) }

// The upward sides of the layers in a square, from the top down.
fn layers_at(paper: Paper, column: Int, row: Int) -> Text {
  stack = paper.stack_at(Spot { column, row, quarter: :top })
  stack.map(scrap => "{scrap.side_up().name}").join(" ")
}

// The sheet folded in half like a book, with its spine on the left and its loose edges on the
// right.
fn book() -> Paper { fold_all(Paper(), :e, 0) }

test "lifting one layer leaves the other where it was" {
  paper = fold_top(book(), 1, (3, 0), :w, -3)
  expect layers_at(paper, 3, 0) == "white"
  expect layers_at(paper, 2, 0) == "white red white"
}

test "lifting both layers, or more than there are, takes them together" {
  paper = fold_top(book(), each(2, 5), (3, 0), :w, -3)
  expect layers_at(paper, 3, 0) == ""
  expect layers_at(paper, 2, 0) == "red white red white"
}

test "one layer can't be lifted at the spine, and the tear is shown there" {
  _ = fold_top(book(), 1, (0, 0), :e, 1) catch refusal {
    :tears(places) = refusal else panic("it was refused for another reason")
    expect places.all(place => place.x == 0)
    return
  }

  panic("it wasn't refused")
}

test "a flap can be opened again along its own crease" {
  expect fold_top(book(), 1, (3, 0), :w, 0).colors() == Paper().colors()
}

test "a layer can't be lifted from under a flap that isn't lifted with it" {
  // The flap covers the third and fourth columns from the right, and is joined on the far side.
  paper = fold_all(Paper(), :e, -1)
  expect fold_top(paper, 1, (3, 0), :w, -1) fails Refusal.passes_through(_)
  expect layers_at(fold_top(paper, 2, (1, 0), :w, -1), 0, 0) == "red white red white"
  expect layers_at(fold_top(paper, 1, (3, 0), :w, -2), 1, 0) == "red red white"
}

test "a grip on bare table, or on the far side of the crease, lifts nothing" {
  expect fold_top(book(), 1, each((9, 0), (1, 0)), :w, -3) fails Refusal.misses
}

// Looks along each side of a tile, end on. The layers that meet there stand in a ring, up one hand
// and down the other, and each join between two of them is a chord. No two chords may cross.
fn has_crossing_layers(paper: Paper) -> Bool {
  var joins = Map<(Int, Int), Map<(Int, Int), List<Int>>>()
  for height, scrap in paper.scraps {
    pins = scrap.pins()
    for i in 0..3 {
      (a, b, far) = (pins[i], pins[(i + 1) % 3], pins[(i + 2) % 3])
      place = (a.place.x + b.place.x, a.place.y + b.place.y)
      home = (a.home.x + b.home.x, a.home.y + b.home.y)
      position = if (2 * far.place.x, 2 * far.place.y) < place { height } else { 1000 - height }
      joins.get_or_insert(place, Map()).get_or_insert(home, []).push(position)
    }
  }

  joins.any((_, here) => {
    chords = here.values().filter(ends => ends.size == 2).map(ends => ends.sorted())
    chords.any(a => chords.any(b => a[0] < b[0] < a[1] < b[1]))
  })
}

// The paper that moves if these scraps do, found by sweeping the sheet until no more is added.
fn joined_to(pinched: [Scrap], paper: Paper, crease: Crease) -> Set<Tile> {
  var moving = Set.of(pinched.map(scrap => scrap.home)), carried = Set<Point>(), known = -1
  while known != moving.size + carried.size {
    known = moving.size + carried.size
    for scrap in paper.scraps {
      for pin in scrap.pins() {
        if carried.has(pin.home) { moving.add(scrap.home) }
        if moving.has(scrap.home) and crease.reach(pin.place) != 0 { carried.add(pin.home) }
      }
    }
  }

  moving
}

type Outcome = moves(Set<Tile>) | misses | tears | passes_through

// What real paper would do. The pinch has to be on the paper, and behind the crease.
fn by_hand(fold: Fold, paper: Paper) -> Outcome {
  (pinched, held) = match fold.grip {
    :all => (paper.scraps.filter(scrap => scrap.tile.is_behind(fold.crease)), List<Scrap>())
    :top(layers, spot) => {
      upward = paper.scraps.filter(scrap => scrap.tile.spot() == spot)
      cut = max(upward.size - layers, 0)
      (upward[cut..].map(it => it), upward[..cut].map(it => it))
    }
  }

  moving = joined_to(pinched, paper, fold.crease)
  if held.any(scrap => moving.has(scrap.home)) { return :tears }
  if moving.size == 256 { return :misses }

  var rising = Set<Spot>()
  for scrap in paper.scraps {
    if moving.has(scrap.home) {
      rising.add(scrap.tile.spot())
    } else if rising.has(scrap.tile.spot()) {
      return :passes_through
    }
  }

  :moves(moving)
}

fn in_the_game(fold: Fold, paper: Paper) -> Outcome {
  after = fold.made_on(paper) catch refusal {
    return match refusal {
      :misses => :misses
      :tears(_) => :tears
      :passes_through(_) => :passes_through
    }
  }

  expect after.scraps.size == 256 and not has_crossing_layers(after)
  if fold.grip is :top(layers, spot) {
    before = paper.stack_at(spot)
    expect after.stack_at(spot) == before[min(layers, before.size)..]
  }

  unmoved = Set.of(paper.scraps)
  :moves(Set.of(after.scraps.filter(scrap => not unmoved.has(scrap)).map(scrap => scrap.home)))
}

test "however many layers are pinched, a fold is made or refused as real paper would have it" (
  opening: Opening,
  tries: [Try; 8],
) {
  set_time_limit(120s)
  var folding = opening.played()
  for attempt in tries {
    for fold in attempt.folds(folding.paper) {
      expect in_the_game(fold, folding.paper) == by_hand(fold, folding.paper)
    }

    attempt.play(edit folding)
  }
}

test "a packet of 32 layers opens only between the leaves that aren't bound together" {
  // A strip of 8 layers is folded into four leaves. The top two are joined at the loose end.
  paper = Opening.strip_of_32.played().paper
  (crease, spot) = (Crease { toward: :n, offset: -3 }, Spot { column: 3, row: 3, quarter: :top })
  var opened = List<Int>()
  for layers in 1..=32 {
    after = Fold { crease, grip: :top(layers, spot) }.made_on(paper) catch :tears(_) { continue }
    expect after.stack_at(spot).size == 32 - layers
    opened.push(layers)
  }

  expect opened == [16, 24, 32]
}
