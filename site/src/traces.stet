// Where each step's line goes on a printed square, so that it's in view when that step is reached.
import ./diagrams { Diagram }
import ./fold { Fold }
import ./grid { Crease, Point }
import ./paper { Paper, Pin, Scrap, Side }

// A side of a scrap that lies on a crease. It's printed at the pins' homes, on the face that's up.
pub data Trace { scrap: Scrap, from: Pin, to: Pin }

// The traces are in order along the crease, and all run the same way.
pub fn traces_of(fold: Fold, paper: Paper) -> List<Trace> {
  // Each lies on the crease, along a scrap of the flap that has nothing over it.
  claim every trace in result {
    is_top_of_flap(trace.scrap, fold, paper)
      and is_side_on(fold.crease, trace.scrap, trace.from, trace.to)
  }

  // Wherever the top of the flap has a side on the crease, there's one.
  claim every scrap in paper.scraps {
    every from in scrap.pins() {
      every to in scrap.pins() {
        if is_top_of_flap(scrap, fold, paper) and is_side_on(fold.crease, scrap, from, to) {
          result.has(Trace { scrap, from, to }) or result.has(Trace { scrap, from: to, to: from })
        }
      }
    }
  }

  flap = fold.flap(paper)
  paper.scraps
    .filter_map(scrap => side_on(fold.crease, scrap))
    .filter(it => flap.has(it.scrap) and is_on_top(it.scrap, paper))
    .sorted_by(it => way_along(fold.crease, it.from.place))
}

spec fn is_top_of_flap(scrap: Scrap, fold: Fold, paper: Paper) -> Bool {
  fold.flap(paper).has(scrap)
    and paper.scraps.last_where(it => it.tile.spot() == scrap.tile.spot()) == scrap
}

spec fn is_side_on(crease: Crease, scrap: Scrap, from: Pin, to: Pin) -> Bool {
  scrap.pins().has(from)
    and scrap.pins().has(to)
    and from != to
    and crease.reach(from.place) == 0
    and crease.reach(to.place) == 0
}

fn is_on_top(scrap: Scrap, paper: Paper) -> Bool {
  spot = scrap.tile.spot()
  paper.scraps.last_where(it => it.tile.spot() == spot) == scrap
}

fn side_on(crease: Crease, scrap: Scrap) -> Trace? {
  [tip, left, right] = scrap.pins()
  for (a, b) in [(tip, left), (left, right), (right, tip)] {
    if crease.reach(a.place) != 0 or crease.reach(b.place) != 0 { continue }
    is_forward = way_along(crease, a.place) < way_along(crease, b.place)
    return if is_forward {
      Trace { scrap, from: a, to: b }
    } else {
      Trace { scrap, from: b, to: a }
    }
  }

  none
}

fn way_along(crease: Crease, point: Point) -> Int {
  point.y * crease.toward.dx - point.x * crease.toward.dy
}

// Whether it goes straight on from `last`, on the same face of the open sheet.
fn Trace.continues(self, last: Trace) -> Bool {
  (start, joint, end) = (last.from.home, last.to.home, @to.home)
  @scrap.side_up() == last.scrap.side_up()
    and @from.home == joint
    and end.x - joint.x == joint.x - start.x
    and end.y - joint.y == joint.y - start.y
}

// An unbroken straight piece of one step's line.
pub type Stretch { pub readonly step: Int, pub readonly traces: List<Trace> }
  claim not @traces.is_empty()
  claim every i in 1..@traces.size { @traces[i].continues(@traces[i - 1]) }

pub fn Stretch.face(self) -> Side { @traces[0].scrap.side_up() }

// Its ends, on the open sheet.
pub fn Stretch.ends(self) -> (Point, Point) {
  (@traces[0].from.home, @traces[@traces.size - 1].to.home)
}

pub fn stretches_of(diagram: Diagram) -> List<Stretch> {
  // They make up the step's whole line and no more, under its diagram's number.
  claim result.flat_map(it => it.traces) == traces_of(diagram.fold, diagram.paper)
  claim every stretch in result { stretch.step == diagram.number }

  traces = traces_of(diagram.fold, diagram.paper)
  var stretches = List<Stretch>(), run = List<Trace>()
  for at, trace in traces {
    invariant stretches.flat_map(it => it.traces) + run == traces[..at]

    if not run.is_empty() and not trace.continues(run[run.size - 1]) {
      stretches.push(Stretch { step: diagram.number, traces: replace(edit run, []) })
    }

    run.push(trace)
  }

  if not run.is_empty() {
    stretches.push(Stretch { step: diagram.number, traces: run })
  }

  stretches
}
