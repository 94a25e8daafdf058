// A plain model of the measures. It knows nothing of flaps or creases, and only sees where the
// paper is before a fold and after it.
import ../folding { Stance }
import ../grid { Point }
import ../paper { Paper }
import ../screen

// A point that's folded travels twice its distance from the crease.
pub fn depth(before: Paper, after: Paper, size: Int) -> Int {
  was = Map.of(before.scraps.flat_map(it => it.pins()), pin => (pin.home, pin.place))
  journeys = after.scraps.flat_map(it => it.pins()).map(pin => distance(was[pin.home], pin.place))
  rounded(largest(journeys) / 2.0, size)
}

pub fn width_and_height(paper: Paper, stance: Stance, size: Int) -> (Int, Int) {
  points = screen.corners_of(paper.scraps.map(it => it.tile), stance)
  width = largest(points.map(it => it.x)) + largest(points.map(it => -it.x))
  height = largest(points.map(it => it.y)) + largest(points.map(it => -it.y))
  (rounded(width, size), rounded(height, size))
}

pub fn rounded(units: F64, size: Int) -> Int {
  (units * F64(size) / 16.0 + 0.5).floor().to_int() else panic("it isn't a number")
}

fn distance(a: Point, b: Point) -> F64 { F64((a.x - b.x).pow(2) + (a.y - b.y).pow(2)).sqrt() }

fn largest(numbers: [F64]) -> F64 { numbers.max() else panic("there's no paper") }
