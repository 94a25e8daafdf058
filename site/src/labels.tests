import ./cards
import ./diagrams
import ./folding { Folding }
import ./helpers/player { is_inside }
import ./helpers/samples { Opening, Try, begun, goal_for, replayed }

const slack = 0.000001

fn stretches_on(face: Side, folding: Folding) -> List<Stretch> {
  diagrams.instructions(folding).diagrams
    .flat_map(traces.stretches_of)
    .filter(it => it.face() == face)
}

fn gap(point: Vector, ends: (Point, Point), face: Side) -> F64 {
  (from, to) = (on_page(ends.0, face), on_page(ends.1, face))
  share = ((point - from).dot(to - from) / (to - from).dot(to - from)).clamp(0.0, 1.0)
  (from + (to - from) * share - point).length()
}

fn Label.is_within(self, tile: Tile, face: Side) -> Bool {
  is_inside(@center, tile.corners().map(it => on_page(it, face)))
    and tile.edges().all(side => gap(@center, side, face) > @radius - slack)
}

fn Label.is_for(self, stretch: Stretch, face: Side) -> Bool {
  @wording == :step(stretch.step) and stretch.traces.any(it => @is_within(it.scrap.home, face))
}

fn expect_all_labeled(folding: Folding) {
  for face in Side.all {
    stretches = stretches_on(face, folding)
    labels = labels_on(face, stretches, folding.stance)
    expect labels.size == stretches.size + 1 and labels.count(it => it.wording == :top) == 1
    expect stretches.all(stretch => labels.count(it => it.is_for(stretch, face)) == 1)
    for i, a in labels {
      expect labels[..i].all(b => (a.center - b.center).length() > a.radius + b.radius - slack)
    }
  }
}

test "in any game, each stretch has its number on its own flap, and no labels overlap" (
  opening: Opening,
  tries: [Try; 8],
) {
  set_time_limit(60s)
  expect_all_labeled(opening.played(tries))
}

test "a corner that's folded and opened many times has room for every number, and for Top" {
  moves = "se.-7_nw.7.1.-4.-4.right_".repeat(12) + "se.-7"
  expect_all_labeled(replayed(:diamond, moves))
}

test "on any card, at any quarter turn, each number has a tile to itself and no line but its own" {
  card = cards.deck[each(0..cards.deck.size)]
  folding = begun(card, goal_for(card).solution.size, each(0..4))
  expect_all_labeled(folding)
  for face in Side.all {
    stretches = stretches_on(face, folding)
    for label in labels_on(face, stretches, card.stance) {
      expect label.radius > 0.41
      own = stretches.first_where(it => label.is_for(it, face)) else continue
      near = stretches.filter(it => gap(label.center, it.ends(), face) < label.radius + slack)
      expect near.all(it => are_parallel(it.ends(), own.ends()))
    }
  }
}

fn are_parallel(a: (Point, Point), b: (Point, Point)) -> Bool {
  (a.1.x - a.0.x) * (b.1.y - b.0.y) == (a.1.y - a.0.y) * (b.1.x - b.0.x)
}
