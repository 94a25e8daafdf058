// The sheet of paper, and the two things that can be done to it: folding and turning over.
import ./grid { Crease, Point, Quarter, Spot, Tile }

part joins, proofs/paper, proofs/crossing

const squares_from_center = 4

pub type Side = red | white

// One tile's worth of paper. It's at `home` on the open sheet, and at `tile` now.
pub data Scrap { home: Tile, tile: Tile }

// A corner of a scrap, on the open sheet and on the table.
pub data Pin { home: Point, place: Point }

pub fn Scrap.pins(self) -> [Pin; 3] {
  [
    Pin { home: @home.tip, place: @tile.tip },
    Pin { home: @home.left, place: @tile.left },
    Pin { home: @home.right, place: @tile.right },
  ]
}

// The open sheet lies white side up, with every tile clockwise.
pub fn Scrap.side_up(self) -> Side {
  if @tile.is_clockwise() { :white } else { :red }
}

pub fn Scrap.flipped(self, crease: Crease) -> Scrap {
  claim is_mirror_of(result, self, crease) and result.side_up() != @side_up()

  Scrap { home: @home, tile: @tile.mirrored(crease) }
}

// Whether both scraps lie as they would if no fold came between them.
pub fn Scrap.is_flat_with(self, other: Scrap) -> Bool {
  claim if other == self { result }

  // Paper that runs on flat never comes back over itself.
  claim if result and other.tile.spot() == @tile.spot() { other.home.spot() == @home.spot() }

  other.pins().all(pin => @place_of(pin.home) == pin.place)
}

// Where a point of the sheet would be, if the paper ran on flat from this scrap.
fn Scrap.place_of(self, point: Point) -> Point {
  claim every pin in @pins() { (result == pin.place) == (point == pin.home) }

  (home, tile) = (@home, @tile)
  (dx, dy) = (point.x - home.tip.x, point.y - home.tip.y)

  // The legs are at right angles, and the square of each one's length is 2.
  to_left = dx * (home.left.x - home.tip.x) + dy * (home.left.y - home.tip.y)
  to_right = dx * (home.right.x - home.tip.x) + dy * (home.right.y - home.tip.y)
  x = to_left * (tile.left.x - tile.tip.x) + to_right * (tile.right.x - tile.tip.x)
  y = to_left * (tile.left.y - tile.tip.y) + to_right * (tile.right.y - tile.tip.y)
  proof legs_keep_corners_apart(self, point, to_left, to_right, x, y)
  Point { x: tile.tip.x + x / 2, y: tile.tip.y + y / 2 }
}

// If the two scraps touch on the open sheet, they still touch there.
pub spec fn stay_joined(a: Scrap, b: Scrap) -> Bool {
  every p in a.pins() {
    every q in b.pins() { p.home != q.home or p.place == q.place }
  }
}

// The scraps are in order from the table upward.
pub type Paper { pub readonly scraps: List<Scrap> }
  // The paper is never torn.
  claim every a in @scraps {
    every b in @scraps { stay_joined(a, b) }
  }
  // No layer passes through another.
  claim no_joins_cross(@scraps)
  // It's always the whole square: each of the 256 tiles of 8 by 8 squares is there once.
  claim @scraps.size == 256 and @scraps.all_distinct(scrap => scrap.home.spot())
  claim every scrap in @scraps {
    -4 <= scrap.home.spot().column < 4 and -4 <= scrap.home.spot().row < 4
  }

pub spec fn Paper.is_open(self) -> Bool {
  every scrap in @scraps { scrap.tile == scrap.home }
}

pub fn Paper.new() -> Paper {
  claim result.is_open() and every scrap in result.scraps { scrap.side_up() == :white }

  scraps = sheet_tiles().map(tile => Scrap { home: tile, tile })
  proof one_layer_crosses_nothing(scraps)
  Paper { scraps }
}

fn sheet_tiles() -> List<Tile> {
  claim result.size == 256 and result.all_distinct(tile => tile.spot())
  claim every tile in result { tile.is_clockwise() }
  claim every tile in result { -4 <= tile.spot().column < 4 and -4 <= tile.spot().row < 4 }

  var tiles = List<Tile>()
  for row in -squares_from_center..squares_from_center {
    for column in -squares_from_center..squares_from_center {
      for quarter in Quarter.all { tiles.push(Spot { column, row, quarter }.tile()) }
    }
  }

  tiles
}

// The scraps that a fold lifts, named by their homes.
pub data Flap { homes: Set<Tile> }

pub fn Flap.has(self, scrap: Scrap) -> Bool { @homes.has(scrap.home) }

pub type Refusal =
  | misses  // The crease doesn't have the flap on one side of it and some paper left to fold onto.
  | tears(places: List<Point>)
  | passes_through(spots: List<Spot>)

// Swings the flap up, over the crease, and down on top of the rest.
pub fn Paper.folded(self, crease: Crease, flap: Flap) -> Paper fails Refusal {
  // It's refused if it misses, would tear, or would pass through a layer, and for no other reason.
  claim succeeds
    == (fits(@scraps, crease, flap)
      and not would_tear(@scraps, crease, flap)
      and not would_pass_through(@scraps, flap))

  // The reason that's given is a true one, and it marks all the places at fault and no others.
  claim if fails :misses { not fits(@scraps, crease, flap) }
  claim if fails :tears(places) {
    fits(@scraps, crease, flap)
      and would_tear(@scraps, crease, flap)
      and not places.is_empty()
      and every place: Point { places.has(place) == tears_at(@scraps, crease, flap, place) }
  }

  claim if fails :passes_through(spots) {
    fits(@scraps, crease, flap)
      and not would_tear(@scraps, crease, flap)
      and would_pass_through(@scraps, flap)
      and not spots.is_empty()
      and every spot: Spot { spots.has(spot) == is_blocked_at(@scraps, flap, spot) }
  }

  // The flap lands on top, mirrored and with its layers reversed, and nothing else moves.
  claim if succeeds {
    result.scraps
      == @scraps.filter(scrap => not flap.has(scrap))
        + @scraps.filter(scrap => flap.has(scrap)).reversed().map(scrap => scrap.flipped(crease))
  }

  lifted = @scraps.filter(scrap => flap.has(scrap))
  resting = @scraps.filter(scrap => not flap.has(scrap))
  if lifted.is_empty() or resting.is_empty() { fail Refusal.misses }
  if not lifted.all(scrap => scrap.tile.is_behind(crease)) { fail Refusal.misses }

  torn = torn_places(lifted, resting, crease)
  if not torn.is_empty() { fail Refusal.tears(torn) }
  blocked = blocked_spots(@scraps, flap)
  if not blocked.is_empty() { fail Refusal.passes_through(blocked) }

  landed = lifted.reversed().map(scrap => scrap.flipped(crease))
  prove every a in landed {
    any before in lifted { is_mirror_of(a, before, crease) }
  }

  prove every a in lifted {
    every b in @scraps { stay_joined(a, b) }
  }

  proof landing_keeps_joins(lifted, resting, landed, crease)
  spec after = resting + landed
  spec from = origins(@scraps, flap)
  proof landing_reorders(@scraps, resting, lifted, landed, crease, flap)
  proof reordering_keeps_homes(after, @scraps, from, resting.size, crease)
  proof folding_crosses_nothing(after, @scraps, from, resting.size, crease, flap)
  Paper { scraps: resting + landed }
}

pub fn Paper.turned_over(self, axis: Crease) -> Paper {
  claim result.scraps == @scraps.reversed().map(scrap => scrap.flipped(axis))
  claim result.is_back_of(self, axis)

  scraps = @scraps.reversed().map(scrap => scrap.flipped(axis))
  proof turning_crosses_nothing(scraps, @scraps, axis)
  Paper { scraps }
}

pub spec fn Paper.is_back_of(self, front: Paper, axis: Crease) -> Bool {
  every i in 0..256 { is_mirror_of(@scraps[i], front.scraps[255 - i], axis) }
}

pub proof fn turning_twice_changes_nothing(front: Paper, back: Paper, again: Paper, axis: Crease) {
  require back.is_back_of(front, axis), again.is_back_of(back, axis)
  claim identical(again, front)
}

pub spec fn fits(scraps: [Scrap], crease: Crease, flap: Flap) -> Bool {
  (any scrap in scraps { flap.has(scrap) })
    and (any scrap in scraps { not flap.has(scrap) })
    and every scrap in scraps {
      if flap.has(scrap) { scrap.tile.is_behind(crease) }
    }
}

// The flap is joined to paper that stays, somewhere other than along the crease.
pub spec fn would_tear(scraps: [Scrap], crease: Crease, flap: Flap) -> Bool {
  any moving in scraps {
    any still in scraps {
      flap.has(moving) and not flap.has(still) and not meet_only_on(crease, moving, still)
    }
  }
}

// A scrap that's lifted has one lying over it that isn't.
pub spec fn would_pass_through(scraps: [Scrap], flap: Flap) -> Bool {
  any upper in 0..scraps.size {
    any lower in 0..upper {
      flap.has(scraps[lower])
        and not flap.has(scraps[upper])
        and scraps[lower].tile.spot() == scraps[upper].tile.spot()
    }
  }
}

// The place is off the crease, and the flap is joined there to paper that stays.
spec fn tears_at(scraps: [Scrap], crease: Crease, flap: Flap, place: Point) -> Bool {
  crease.reach(place) != 0 and any moving in scraps {
    any still in scraps {
      flap.has(moving) and not flap.has(still) and are_joined_at(place, moving, still)
    }
  }
}

spec fn are_joined_at(place: Point, a: Scrap, b: Scrap) -> Bool {
  any pin in b.pins() { pin.place == place and a.home.corners().has(pin.home) }
}

spec fn is_blocked_at(scraps: [Scrap], flap: Flap, spot: Spot) -> Bool {
  any upper in 0..scraps.size {
    any lower in 0..upper {
      flap.has(scraps[lower])
        and not flap.has(scraps[upper])
        and scraps[lower].tile.spot() == spot
        and scraps[upper].tile.spot() == spot
    }
  }
}

pub spec fn meet_only_on(crease: Crease, a: Scrap, b: Scrap) -> Bool {
  every pin in b.pins() {
    if a.home.corners().has(pin.home) { crease.reach(pin.place) == 0 }
  }
}

// The places, off the crease, where the flap is joined to paper that stays.
fn torn_places(lifted: [Scrap], resting: [Scrap], crease: Crease) -> List<Point> {
  claim result.is_empty() == every moving in lifted {
    every still in resting { meet_only_on(crease, moving, still) }
  }

  claim every place: Point {
    result.has(place)
      == (crease.reach(place) != 0 and any moving in lifted {
        any still in resting { are_joined_at(place, moving, still) }
      })
  }

  carried = home_corners(lifted)
  pins = resting.flat_map(scrap => scrap.pins())
  prove every still in resting {
    every pin in still.pins() { pins.has(pin) }
  }

  prove every pin in pins {
    any still in resting { still.pins().has(pin) }
  }

  pins.filter(pin => crease.reach(pin.place) != 0 and carried.has(pin.home)).map(pin => pin.place)
}

fn home_corners(scraps: [Scrap]) -> Set<Point> {
  claim every point: Point {
    result.has(point) == any scrap in scraps { scrap.home.corners().has(point) }
  }

  Set.of(scraps.flat_map(scrap => scrap.home.corners()))
}

// The spots where paper that stays is lying on the flap.
fn blocked_spots(scraps: [Scrap], flap: Flap) -> List<Spot> {
  claim result.is_empty() == not would_pass_through(scraps, flap)
  claim every spot: Spot { result.has(spot) == is_blocked_at(scraps, flap, spot) }

  var rising = Set<Spot>(), blocked = List<Spot>()
  for at, scrap in scraps {
    invariant every place: Spot {
      rising.has(place) == any lower in 0..at {
        flap.has(scraps[lower]) and scraps[lower].tile.spot() == place
      }
    }

    spot = scrap.tile.spot()
    if flap.has(scrap) { rising.add(spot) } else if rising.has(spot) { blocked.push(spot) }
  }

  blocked
}

// The layers at one spot, with the top one first.
pub fn Paper.stack_at(self, spot: Spot) -> List<Scrap> {
  claim result.size == @scraps.count(scrap => scrap.tile.spot() == spot)
  claim every height, scrap in @scraps {
    if scrap.tile.spot() == spot {
      result.get(@scraps[height + 1..].count(over => over.tile.spot() == spot)) == scrap
    }
  }

  claim every scrap in result { @scraps.has(scrap) and scrap.tile.spot() == spot }
  claim every scrap in @scraps { scrap.tile.spot() != spot or result.has(scrap) }
  claim result.all_distinct(scrap => scrap.home.spot())

  prove every height in 0..@scraps.size {
    if @scraps[height].tile.spot() == spot {
      @scraps
          .filter(scrap => scrap.tile.spot() == spot)
          .reversed()
          .get(@scraps[height + 1..].count(over => over.tile.spot() == spot))
        == @scraps[height]
    }
  } by {
    depth_in_stack(@scraps, spot, height)
  }

  proof stack_is_distinct(@scraps, spot)
  @scraps.filter(scrap => scrap.tile.spot() == spot).reversed()
}

// The most layers that there are at any one spot.
pub fn Paper.thickness(self) -> Int {
  claim every spot: Spot { @scraps.count(scrap => scrap.tile.spot() == spot) <= result }
  claim any spot: Spot { @scraps.count(scrap => scrap.tile.spot() == spot) == result }

  var counts = Map<Spot, Int>()
  for at, scrap in @scraps {
    invariant every spot: Spot {
      (counts.get(spot) else 0) == @scraps[..at].count(it => it.tile.spot() == spot)
    }

    counts.get_or_insert(scrap.tile.spot(), 0) += 1
  }

  prove every spot: Spot {
    (counts.get(spot) else 0) == @scraps.count(it => it.tile.spot() == spot)
  }

  counts.values().max() else 0
}

// What can be seen from above: the upward side of the topmost layer, wherever there's paper.
pub fn Paper.colors(self) -> Map<Spot, Side> {
  claim every spot: Spot {
    result.get(spot)
      == @scraps.last_where(scrap => scrap.tile.spot() == spot).map(top => top.side_up())
  }

  var colors = Map<Spot, Side>()
  for scrap in @scraps { colors[scrap.tile.spot()] = scrap.side_up() }
  colors
}

spec fn is_mirror_of(after: Scrap, before: Scrap, crease: Crease) -> Bool {
  after.home == before.home
    and crease.mirrors(before.tile.tip, after.tile.tip)
    and crease.mirrors(before.tile.left, after.tile.left)
    and crease.mirrors(before.tile.right, after.tile.right)
}
