// Helpers that fold as a person would who has only the printed diagrams to go by.
import test_tabs { BrowserTab, css }
import ../fold { Fold }
import ../folding { Folding, Stance }
import ../grid { Crease, Direction, Spot }
import ../paper { Paper }
import ../screen { Frame, Vector }
import ./player { captions, colors_at, frame_shown, is_inside, number, runs_in }
import ./yardstick

// A drawing's numbers are rounded to three places.
const blur = 0.01

const turning = "Turn over from side to side. "

// Follows every panel on the page, and expects each to show the paper that's then in the hand.
pub fn follow_booklet(tab: BrowserTab, stance: Stance) -> Folding {
  var folding = Folding(stance)
  printed = captions(tab)
  for i, caption in printed {
    panel = "figure:nth-child({i + 1})"
    turns_over = tab.count(css("{panel} .turn-sign")) == 1
    expect caption.starts_with(turning) == turns_over
    if turns_over { folding.make(:turn_over) }
    expect_drawn(tab, "{panel} .paper", folding.paper, stance)
    frame = frame_shown(tab, "{panel} > svg[role='img']")
    expect screen.corners_of(folding.paper.scraps.map(it => it.tile), stance)
      .all(it => frame.has(it))

    words = caption.strip_prefix(turning) else caption
    if i == printed.size - 1 {
      (width, height) = yardstick.width_and_height(folding.paper, stance, 150)
      expect words == "It’s done, and measures {width} by {height} mm."
    } else {
      expect tab.texts(css("{panel} .step-number")) == ["{i + 1}"]
      expect guide_points(tab, panel).all(point => frame.has(point))
      (order, measure) = words.cut_text(" The flap is ")
      before = copy folding.paper
      folding.make(:fold(read_fold(tab, panel, order, before, stance)))
      expect measure == "{yardstick.depth(before, folding.paper, 150)} mm deep."
      expect_flap_shown(tab, panel, frame, before, folding.paper, stance)
    }
  }

  folding
}

// The drawing has the top layer's color at each spot, and no paper anywhere else.
pub fn expect_drawn(tab: BrowserTab, group: Str, paper: Paper, stance: Stance) {
  colors = paper.colors()
  middles = colors.keys().map(spot => screen.middle_of(spot.tile(), stance))
  expect colors_at(tab, group, middles.map(it => (it.x, it.y)))
    == colors.values().map(side => if side == :red { "r" } else { "w" }).join("")

  for n in 1..=tab.count(css("{group} > .layer")) {
    for corners in runs_in(tab, "{group} > .layer:nth-child({n}) .fill") {
      middle = (corners[0] + corners[1] + corners[2]) / 3.0
      expect middles.any(it => (it - middle).length() < blur)
    }
  }
}

// The measuring line is half the journey of a point that travels farthest, and the outline goes
// round the paper that moved. Both are in the frame, with room for their strokes.
fn expect_flap_shown(
  tab: BrowserTab,
  panel: Str,
  frame: Frame,
  before: Paper,
  after: Paper,
  stance: Stance,
) {
  was = Map.of(before.scraps, scrap => (scrap.home, scrap.tile))
  moved = after.scraps.filter(scrap => scrap.tile != was[scrap.home])
  starts = screen.corners_of(moved.map(scrap => was[scrap.home]), stance)
  ends = screen.corners_of(moved.map(scrap => scrap.tile), stance)
  halves = List.filled_by(starts.size, i => (starts[i], (starts[i] + ends[i]) / 2.0))

  strokes = runs_in(tab, "{panel} .depth")
  [tip, foot] = strokes[0] else panic("a measuring line has two ends")
  expect halves.any(((from, to)) => (from - tip).length() < blur and (to - foot).length() < blur)
  expect halves.all(((from, to)) => (to - from).length() < (foot - tip).length() + blur)

  sides = Set.of(moved.map(it => it.tile.spot())).keys().flat_map(spot => spot.tile().edges())
  rim = sides.filter(side => sides.count(it => it == side) == 1)
  outline = runs_in(tab, "{panel} .lands")
  expect outline.size == rim.size
  for (from, to) in rim {
    middle = (screen.place(from, stance) + screen.place(to, stance)) / 2.0
    expect outline.any(it => ((it[0] + it[1]) / 2.0 - middle).length() < blur)
  }

  inner = Frame { ..frame, size: frame.size - 1.0 }
  expect (strokes + outline).all(run => run.all(point => inner.has(point)))
}

// The ends of the dashes and the arrowhead's barbs, and points all along the arrow's curve.
fn guide_points(tab: BrowserTab, panel: Str) -> List<Vector> {
  [dashes, arrow, head] = runs_in(tab, "{panel} .halo") else panic("a guide has three strokes")
  dashes + head + List.filled_by(21, i => {
    (done, left) = (F64(i) / 20.0, 1.0 - F64(i) / 20.0)
    arrow[0] * (left * left) + arrow[1] * (2.0 * done * left) + arrow[2] * (done * done)
  })
}

fn read_fold(tab: BrowserTab, panel: Str, words: Str, paper: Paper, stance: Stance) -> Fold {
  arrow = runs_in(tab, "{panel} .arrow")[0]
  (start, end) = (arrow[0], arrow[2])
  crease = read_crease(runs_in(tab, "{panel} .dashes")[0], start, end, stance)
  way = way_of(end - start)
  if tab.count(css("{panel} .dot")) == 0 {
    lifted = paper.scraps.filter(it => it.tile.is_behind(crease)).map(it => it.tile.spot())
    is_thick = lifted.any(spot => paper.stack_at(spot).size > 1)
    expect words == if is_thick { "Fold all the layers {way}." } else { "Fold {way}." }
    return Fold { crease }
  }

  layers = words.split(' ').list()[3].to_int() else 1
  expect words
    == if layers == 1 {
      "Lift the top layer at the dot, and fold it {way}."
    } else {
      "Lift the top {layers} layers at the dot, and fold them {way}."
    }

  dot = Vector { x: number(tab, "{panel} .dot", "cx"), y: number(tab, "{panel} .dot", "cy") }
  expect (dot - start).length() < blur
  spot = spot_under(dot, paper, stance)
  expect layers <= paper.stack_at(spot).size
  Fold { crease, grip: :top(layers, spot) }
}

// The grid line that the dashes lie on. The arrow has to end at its start's mirror image.
fn read_crease(dashes: [Vector], start: Vector, end: Vector, stance: Stance) -> Crease {
  way = (end - start).unit()
  toward = Direction.all.first_where(it => (screen.step(it, stance).unit() - way).length() < blur)
    else panic("the arrow isn't along the grid")
  offsets =
    [dashes[0], dashes[1], (start + end) / 2.0].map(it => it.dot(screen.step(toward, stance)) / 2.0)
  expect offsets.all(offset => (offset - offsets[0].round()).abs() < blur)
  expect (dashes[0] - dashes[1]).length() > 1.0
  Crease { toward, offset: offsets[0].round().to_int() else panic("the dashes are nowhere") }
}

fn way_of(arrow: Vector) -> Text {
  var parts = List<Text>()
  if arrow.y.abs() > blur {
    parts.push(if arrow.y < 0.0 { "up" } else { "down" })
  }

  if arrow.x.abs() > blur {
    parts.push(if arrow.x < 0.0 { "to the left" } else { "to the right" })
  }

  parts.join(" and ")
}

fn spot_under(dot: Vector, paper: Paper, stance: Stance) -> Spot {
  found =
    paper.colors().keys().filter(spot => is_inside(dot, screen.corners_of([spot.tile()], stance)))
  [spot] = found else panic("the dot isn't on just one spot of the paper")
  spot
}
