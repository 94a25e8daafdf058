// What the folds measure on real paper.
import ./fold { Fold }
import ./folding { Stance }
import ./grid { Crease, Direction, Point }
import ./paper { Paper, Scrap }

// The side of the player's own square, in millimeters.
pub type PaperSize = Int where smallest_size <= it <= largest_size

pub const smallest_size = 75
pub const largest_size = 300
pub const usual_size: PaperSize = 150

pub fn read_size(entry: Str) -> PaperSize? { PaperSize.of(try entry.trim().to_int()) }

// The sheet is 16 of the grid's units across.
pub const units_across = 16

// A distance, as `Crease.reach` counts it. Across a diagonal, each step is a unit divided by √2.
pub data Length { steps: Int, is_diagonal: Bool } where steps >= 0

// Comparing squares keeps to whole numbers, so no half is rounded the wrong way.
pub fn Length.millimeters(self, size: PaperSize) -> Int {
  // It's the nearest whole number, and halves go up.
  claim result >= 0 and not @has_halves(2 * result + 1, size)
  claim result == 0 or @has_halves(2 * result - 1, size)

  scale = units_across * units_across * if @is_diagonal { 2 } else { 1 }
  halves = 2 * @steps * size
  var rounded = 0
  while (2 * rounded + 1) * (2 * rounded + 1) * scale <= halves * halves { rounded += 1 }
  rounded
}

// Whether it's at least this many half millimeters long.
spec fn Length.has_halves(self, count: Int, size: PaperSize) -> Bool {
  if @is_diagonal {
    2 * (8 * count) * (8 * count) <= (@steps * size) * (@steps * size)
  } else {
    8 * count <= @steps * size
  }
}

// The distance from the crease to the farthest point of the paper that moves.
pub fn depth(fold: Fold, paper: Paper) -> Length {
  claim result.is_diagonal == (fold.crease.toward is :se | :sw | :nw | :ne)
  claim every scrap in paper.scraps {
    if fold.flap(paper).has(scrap) { reaches(scrap, fold.crease).all(it => -it <= result.steps) }
  }

  claim result.steps == 0 or any scrap in paper.scraps {
    fold.flap(paper).has(scrap) and reaches(scrap, fold.crease).has(-result.steps)
  }

  flap = fold.flap(paper)
  var steps = 0
  for scrap in paper.scraps {
    if flap.has(scrap) { steps = max(steps, -least_reach(scrap, fold.crease)) }
  }

  Length { steps, is_diagonal: is_diagonal(fold.crease.toward) }
}

// The paper's width and then its height, as the player sees it.
pub fn extent(paper: Paper, stance: Stance) -> (Length, Length) {
  match stance {
    :square => (span(paper, :e), span(paper, :s))
    :diamond => (span(paper, :ne), span(paper, :se))
  }
}

// How far the paper runs in one direction, from its first point to its last.
fn span(paper: Paper, toward: Direction) -> Length {
  spec line = Crease { toward, offset: 0 }
  claim result.is_diagonal == (toward is :se | :sw | :nw | :ne)
  claim any first: Int {
    paper.scraps.any(scrap => reaches(scrap, line).has(first))
      and paper.scraps.any(scrap => reaches(scrap, line).has(first + result.steps))
      and every scrap in paper.scraps {
        reaches(scrap, line).all(it => first <= it <= first + result.steps)
      }
  }

  origin = Crease { toward, offset: 0 }
  var low = least_reach(paper.scraps[0], origin), high = most_reach(paper.scraps[0], origin)
  for at, scrap in paper.scraps {
    invariant paper.scraps.any(it => reaches(it, line).has(low))
    invariant paper.scraps.any(it => reaches(it, line).has(high))
    invariant every done in paper.scraps[..at] { reaches(done, line).all(it => low <= it <= high) }

    low = min(low, least_reach(scrap, origin))
    high = max(high, most_reach(scrap, origin))
  }

  Length { steps: high - low, is_diagonal: is_diagonal(toward) }
}

spec fn reaches(scrap: Scrap, crease: Crease) -> [Int] {
  [crease.reach(scrap.tile.tip), crease.reach(scrap.tile.left), crease.reach(scrap.tile.right)]
}

fn least_reach(scrap: Scrap, crease: Crease) -> Int {
  [a, b, c] = scrap.tile.corners()
  min(crease.reach(a), min(crease.reach(b), crease.reach(c)))
}

fn most_reach(scrap: Scrap, crease: Crease) -> Int {
  [a, b, c] = scrap.tile.corners()
  max(crease.reach(a), max(crease.reach(b), crease.reach(c)))
}

fn is_diagonal(toward: Direction) -> Bool { toward.dx != 0 and toward.dy != 0 }
