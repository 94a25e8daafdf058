// The lemmas behind paper.stet's claims.
part of paper

// A mirror keeps the flap in one piece, and leaves the points on the crease where they were.
proof fn landing_keeps_joins(lifted: [Scrap], resting: [Scrap], landed: [Scrap], crease: Crease) {
  require every a in landed {
    any before in lifted { is_mirror_of(a, before, crease) }
  }

  require every a in lifted {
    every b in lifted { stay_joined(a, b) }
  }

  require every a in lifted {
    every b in resting { stay_joined(a, b) and meet_only_on(crease, a, b) }
  }

  claim every a in landed {
    every b in landed { stay_joined(a, b) }
  }

  claim every a in landed {
    every b in resting { stay_joined(a, b) and stay_joined(b, a) }
  }
}

// The heights of the scraps that are in the flap, or of those that aren't.
spec fn heights(scraps: [Scrap], flap: Flap, is_lifted: Bool) -> List<Int> {
  claim result.size == scraps.filter(scrap => flap.has(scrap) == is_lifted).size
  claim every i, height in result {
    0 <= height < scraps.size
      and scraps[height] == scraps.filter(scrap => flap.has(scrap) == is_lifted)[i]
  }

  claim every j in 0..result.size {
    every i in 0..j { result[i] < result[j] }
  }

  top = scraps.last() else return []
  below = heights(scraps[..scraps.size - 1], flap, is_lifted)
  if flap.has(top) == is_lifted { below + [scraps.size - 1] } else { below }
}

// For each scrap after a fold, the height that it had before.
spec fn origins(scraps: [Scrap], flap: Flap) -> List<Int> {
  heights(scraps, flap, false) + heights(scraps, flap, true).reversed()
}

// The lowest `kept` scraps haven't moved, and are in their old order. The rest are mirrored, and in
// the opposite order. `from` has each one's old height.
spec fn is_reordering(
  after: [Scrap],
  before: [Scrap],
  from: [Int],
  kept: Int,
  crease: Crease,
) -> Bool {
  after.size == before.size
    and from.size == before.size
    and (every i in 0..from.size {
      0 <= from[i] < before.size and is_moved(after[i], before[from[i]], i >= kept, crease)
    })
    and every j in 0..from.size {
      every i in 0..j {
        from[i] != from[j] and (j >= kept or from[i] < from[j]) and (i < kept or from[i] > from[j])
      }
    }
}

spec fn is_moved(after: Scrap, before: Scrap, is_lifted: Bool, crease: Crease) -> Bool {
  if is_lifted { is_mirror_of(after, before, crease) } else { after == before }
}

proof fn landing_reorders(
  before: [Scrap],
  resting: [Scrap],
  lifted: [Scrap],
  landed: [Scrap],
  crease: Crease,
  flap: Flap,
) {
  require resting == before.filter(scrap => not flap.has(scrap))
  require lifted == before.filter(scrap => flap.has(scrap))
  require landed.size == lifted.size
  require every i in 0..landed.size { is_mirror_of(landed[i], lifted[lifted.size - 1 - i], crease) }

  spec from = origins(before, flap)
  claim is_reordering(resting + landed, before, from, resting.size, crease)
  claim every i in 0..from.size {
    0 <= from[i] < before.size and flap.has(before[from[i]]) == (i >= resting.size)
  }

  permutation_partition(before, scrap => not flap.has(scrap), scrap => flap.has(scrap))

  prove every i in resting.size..from.size {
    0 <= from[i] < before.size
      and before[from[i]] == lifted[from.size - 1 - i]
      and flap.has(before[from[i]])
  }
}

proof fn reordering_keeps_homes(
  after: [Scrap],
  before: [Scrap],
  from: [Int],
  kept: Int,
  crease: Crease,
) {
  require is_reordering(after, before, from, kept, crease)
  require before.all_distinct(scrap => scrap.home.spot())
  claim after.size == before.size and after.all_distinct(scrap => scrap.home.spot())
}

proof fn depth_in_stack(scraps: [Scrap], spot: Spot, height: Int) {
  require 0 <= height < scraps.size, scraps[height].tile.spot() == spot

  spec over = scraps[height + 1..]
  claim scraps
      .filter(it => it.tile.spot() == spot)
      .reversed()
      .get(over.count(it => it.tile.spot() == spot))
    == scraps[height]
}

proof fn stack_is_distinct(scraps: [Scrap], spot: Spot) {
  require scraps.all_distinct(it => it.home.spot())
  claim scraps.filter(it => it.tile.spot() == spot).all_distinct(it => it.home.spot())
}

// `Scrap.place_of` takes a scrap's corners to their places, and takes no other point there.
proof fn legs_keep_corners_apart(
  scrap: Scrap,
  point: Point,
  to_left: Int,
  to_right: Int,
  x: Int,
  y: Int,
) {
  spec home = scrap.home
  spec tile = scrap.tile
  spec dx = point.x - home.tip.x
  spec dy = point.y - home.tip.y

  require to_left == dx * (home.left.x - home.tip.x) + dy * (home.left.y - home.tip.y)
  require to_right == dx * (home.right.x - home.tip.x) + dy * (home.right.y - home.tip.y)
  require x == to_left * (tile.left.x - tile.tip.x) + to_right * (tile.right.x - tile.tip.x)
  require y == to_left * (tile.left.y - tile.tip.y) + to_right * (tile.right.y - tile.tip.y)

  claim (x / 2 == 0 and y / 2 == 0) == (point == home.tip)
  claim (tile.tip.x + x / 2 == tile.left.x and tile.tip.y + y / 2 == tile.left.y)
    == (point == home.left)
  claim (tile.tip.x + x / 2 == tile.right.x and tile.tip.y + y / 2 == tile.right.y)
    == (point == home.right)

  along_legs(home, dx, dy, to_left, to_right)
}

proof fn along_legs(tile: Tile, dx: Int, dy: Int, to_left: Int, to_right: Int) {
  require to_left == dx * (tile.left.x - tile.tip.x) + dy * (tile.left.y - tile.tip.y)
  require to_right == dx * (tile.right.x - tile.tip.x) + dy * (tile.right.y - tile.tip.y)
  claim (to_left + to_right).floor_mod(2) == 0
  claim (to_left == 0 and to_right == 0) == (dx == 0 and dy == 0)
  claim (to_left == 2 and to_right == 0)
    == (tile.tip.x + dx == tile.left.x and tile.tip.y + dy == tile.left.y)
  claim (to_left == 0 and to_right == 2)
    == (tile.tip.x + dx == tile.right.x and tile.tip.y + dy == tile.right.y)
}
