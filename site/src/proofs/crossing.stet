// Why no two layers ever cross. A fold along an edge carries the top of one hand of its ring over
// to the top of the other, which leaves the ring in the same order. At any other edge, the flap
// takes whole chords away, and lays them above all that's there.
part of paper

// Two joins that cross would put three scraps at one edge, and so two of them on one spot.
proof fn one_layer_crosses_nothing(scraps: [Scrap]) {
  require scraps.all_distinct(scrap => scrap.tile.spot())
  claim no_joins_cross(scraps)

  prove every a in 0..scraps.size {
    every b in 0..scraps.size {
      every c in 0..scraps.size {
        every d in 0..scraps.size { not joins_cross(scraps, a, b, c, d) }
      }
    }
  } by {
    if are_joined_along_one_edge(scraps[a], scraps[b], scraps[c], scraps[d]) {
      an_edge_has_two_hands(scraps[a], scraps[b], scraps[c], scraps[d])
    }
  }
}

proof fn an_edge_has_two_hands(a: Scrap, b: Scrap, c: Scrap, d: Scrap) {
  require are_joined_along_one_edge(a, b, c, d)
  claim a.tile.spot() == c.tile.spot()
    or a.tile.spot() == d.tile.spot()
    or c.tile.spot() == d.tile.spot()

  unfold are_joined_along_one_edge(a, b, c, d)
}

// Turning over reverses each hand of a ring, which only reads the ring backward.
proof fn turning_crosses_nothing(after: [Scrap], before: [Scrap], axis: Crease) {
  require no_joins_cross(before), after.size == before.size
  require every i in 0..after.size { is_mirror_of(after[i], before[before.size - 1 - i], axis) }
  claim no_joins_cross(after)

  spec top = before.size - 1
  prove every a in 0..after.size {
    every b in 0..after.size {
      every c in 0..after.size {
        every d in 0..after.size { not joins_cross(after, a, b, c, d) }
      }
    }
  } by {
    these_joins_do_not_cross(before, top - a, top - b, top - c, top - d)
    mirror_keeps_joins(
      after[a],
      after[b],
      after[c],
      after[d],
      before[top - a],
      before[top - b],
      before[top - c],
      before[top - d],
      axis,
    )
  }
}

proof fn these_joins_do_not_cross(scraps: [Scrap], a: Int, b: Int, c: Int, d: Int) {
  require 0 <= a < scraps.size, 0 <= b < scraps.size, 0 <= c < scraps.size, 0 <= d < scraps.size
  require no_joins_cross(scraps)
  claim not joins_cross(scraps, a, b, c, d)
}

proof fn mirror_keeps_joins(
  a: Scrap,
  b: Scrap,
  c: Scrap,
  d: Scrap,
  a0: Scrap,
  b0: Scrap,
  c0: Scrap,
  d0: Scrap,
  crease: Crease,
) {
  require is_mirror_of(a, a0, crease), is_mirror_of(b, b0, crease)
  require is_mirror_of(c, c0, crease), is_mirror_of(d, d0, crease)
  claim if are_joined_along_one_edge(a, b, c, d) { are_joined_along_one_edge(a0, b0, c0, d0) }
  claim (b.tile.spot() == a.tile.spot()) == (b0.tile.spot() == a0.tile.spot())
  claim (c.tile.spot() == a.tile.spot()) == (c0.tile.spot() == a0.tile.spot())
  claim (d.tile.spot() == a.tile.spot()) == (d0.tile.spot() == a0.tile.spot())

  mirror_keeps_pair(a, b, a0, b0, crease)
  mirror_keeps_pair(a, c, a0, c0, crease)
  mirror_keeps_pair(a, d, a0, d0, crease)
  mirror_keeps_pair(c, d, c0, d0, crease)
  mirror_keeps_pair(a, a, a0, a0, crease)
  unfold are_joined_along_one_edge(a, b, c, d)
  unfold are_joined_along_one_edge(a0, b0, c0, d0)
}

proof fn mirror_keeps_pair(a: Scrap, b: Scrap, a0: Scrap, b0: Scrap, crease: Crease) {
  require is_mirror_of(a, a0, crease), is_mirror_of(b, b0, crease)
  claim every i in 0..3 {
    every j in 0..3 {
      (a.tile.corners()[i] == b.tile.corners()[j]) == (a0.tile.corners()[i] == b0.tile.corners()[j])
    }
  }

  claim (b.tile.spot() == a.tile.spot()) == (b0.tile.spot() == a0.tile.spot())

  prove every i in 0..3 {
    every j in 0..3 {
      (a.tile.corners()[i] == b.tile.corners()[j]) == (a0.tile.corners()[i] == b0.tile.corners()[j])
    }
  } by {
    mirror_is_one_to_one(
      crease,
      a0.tile.corners()[i],
      a.tile.corners()[i],
      b0.tile.corners()[j],
      b.tile.corners()[j],
    )
  }

  grid.a_spot_names_one_triangle(a.tile, b.tile)
  grid.a_spot_names_one_triangle(a0.tile, b0.tile)
}

proof fn mirror_is_one_to_one(crease: Crease, p0: Point, p: Point, q0: Point, q: Point) {
  require crease.mirrors(p0, p), crease.mirrors(q0, q)
  claim (p == q) == (p0 == q0)
}

proof fn folding_crosses_nothing(
  after: [Scrap],
  before: [Scrap],
  from: [Int],
  kept: Int,
  crease: Crease,
  flap: Flap,
) {
  require no_joins_cross(before), is_reordering(after, before, from, kept, crease)
  require every i in 0..from.size { flap.has(before[from[i]]) == (i >= kept) }
  require fits(before, crease, flap),
    not would_tear(before, crease, flap),
    not would_pass_through(before, flap)
  claim no_joins_cross(after)

  prove every a in 0..after.size {
    every b in 0..after.size {
      every c in 0..after.size {
        every d in 0..after.size { not joins_cross(after, a, b, c, d) }
      }
    }
  } by {
    these_joins_do_not_cross(before, from[a], from[b], from[c], from[d])
    spec w = track(after, before, from, kept, a)
    spec x = track(after, before, from, kept, b)
    spec y = track(after, before, from, kept, c)
    spec z = track(after, before, from, kept, d)

    // The fold's rules settle how each pair of the four moves.
    tracks_agree(after, before, from, kept, crease, flap, a, b)
    tracks_agree(after, before, from, kept, crease, flap, a, c)
    tracks_agree(after, before, from, kept, crease, flap, a, d)
    tracks_agree(after, before, from, kept, crease, flap, b, c)
    tracks_agree(after, before, from, kept, crease, flap, b, d)
    tracks_agree(after, before, from, kept, crease, flap, c, d)
    crossing_was_there_before(w, x, y, z, after.size, crease)
  }
}

// One scrap's part in a fold.
spec data Track { before: Scrap, after: Scrap, old_height: Int, height: Int, is_lifted: Bool }

spec fn track(after: [Scrap], before: [Scrap], from: [Int], kept: Int, at: Int) -> Track {
  require 0 <= at < after.size, at < from.size, 0 <= from[at] < before.size

  Track {
    before: before[from[at]],
    after: after[at],
    old_height: from[at],
    height: at,
    is_lifted: at >= kept,
  }
}

// The scrap is in the packet, and is mirrored only if it was lifted, from behind the crease.
spec fn Track.is_allowed(self, size: Int, crease: Crease) -> Bool {
  0 <= @height < size
    and 0 <= @old_height < size
    and is_moved(@after, @before, @is_lifted, crease)
    and (not @is_lifted or @before.tile.is_behind(crease))
}

// The flap ends up on top with its order reversed, and was already on top wherever it met the rest.
spec fn Track.is_ordered_with(self, other: Track) -> Bool {
  (@height == other.height) == (@old_height == other.old_height)
    and if @is_lifted != other.is_lifted {
      @height != other.height
        and (@height > other.height) == @is_lifted
        and (@before.tile.spot() != other.before.tile.spot()
          or (@old_height > other.old_height) == @is_lifted)
    } else {
      @height == other.height
        or (@height < other.height) == ((@old_height < other.old_height) != @is_lifted)
    }
}

spec fn Track.parts_cleanly_from(self, other: Track, crease: Crease) -> Bool {
  if @is_lifted == other.is_lifted { return true }
  if @is_lifted {
    meet_only_on(crease, @before, other.before)
  } else {
    meet_only_on(crease, other.before, @before)
  }
}

proof fn tracks_agree(
  after: [Scrap],
  before: [Scrap],
  from: [Int],
  kept: Int,
  crease: Crease,
  flap: Flap,
  a: Int,
  b: Int,
) {
  require is_reordering(after, before, from, kept, crease)
  require every i in 0..from.size { flap.has(before[from[i]]) == (i >= kept) }
  require fits(before, crease, flap),
    not would_tear(before, crease, flap),
    not would_pass_through(before, flap)
  require 0 <= a < after.size, 0 <= b < after.size

  spec x = track(after, before, from, kept, a)
  spec y = track(after, before, from, kept, b)
  claim x.is_allowed(after.size, crease) and y.is_allowed(after.size, crease)
  claim x.is_ordered_with(y)
  claim x.parts_cleanly_from(y, crease)
}

// If two joins cross after a fold, then they crossed before it.
proof fn crossing_was_there_before(
  a: Track,
  b: Track,
  c: Track,
  d: Track,
  size: Int,
  crease: Crease,
) {
  require a.is_allowed(size, crease),
    b.is_allowed(size, crease),
    c.is_allowed(size, crease),
    d.is_allowed(size, crease)
  require a.is_ordered_with(b), a.is_ordered_with(c), a.is_ordered_with(d)
  require b.is_ordered_with(c), b.is_ordered_with(d), c.is_ordered_with(d)
  require a.parts_cleanly_from(b, crease), c.parts_cleanly_from(d, crease)
  claim if are_joined_along_one_edge(a.after, b.after, c.after, d.after)
      and chords_cross(
        a.height,
        around_ring(b.height, b.after.tile.spot() == a.after.tile.spot(), size),
        around_ring(c.height, c.after.tile.spot() == a.after.tile.spot(), size),
        around_ring(d.height, d.after.tile.spot() == a.after.tile.spot(), size),
      ) {
    are_joined_along_one_edge(a.before, b.before, c.before, d.before)
      and chords_cross(
        a.old_height,
        around_ring(b.old_height, b.before.tile.spot() == a.before.tile.spot(), size),
        around_ring(c.old_height, c.before.tile.spot() == a.before.tile.spot(), size),
        around_ring(d.old_height, d.before.tile.spot() == a.before.tile.spot(), size),
      )
  }

  if are_joined_along_one_edge(a.after, b.after, c.after, d.after) {
    if a.is_lifted == b.is_lifted and c.is_lifted == d.is_lifted {
      if a.is_lifted and c.is_lifted {
        mirror_keeps_joins(
          a.after, b.after, c.after, d.after, a.before, b.before, c.before, d.before, crease,
        )
      }
    } else {
      edge_is_on_crease(a, b, c, d, size, crease)
    }
  }
}

// Paper that's joined to the flap but stays is joined along the crease.
proof fn edge_is_on_crease(a: Track, b: Track, c: Track, d: Track, size: Int, crease: Crease) {
  require a.is_allowed(size, crease),
    b.is_allowed(size, crease),
    c.is_allowed(size, crease),
    d.is_allowed(size, crease)
  require a.parts_cleanly_from(b, crease), c.parts_cleanly_from(d, crease)
  require a.is_lifted != b.is_lifted or c.is_lifted != d.is_lifted
  require are_joined_along_one_edge(a.after, b.after, c.after, d.after)
  claim are_joined_along_one_edge(a.before, b.before, c.before, d.before)
  claim a.has_hands_by_side_with(b, crease),
    a.has_hands_by_side_with(c, crease),
    a.has_hands_by_side_with(d, crease)
  claim b.has_hands_by_side_with(c, crease),
    b.has_hands_by_side_with(d, crease),
    c.has_hands_by_side_with(d, crease)

  unfold are_joined_along_one_edge(a.after, b.after, c.after, d.after)
  prove every from in a.after.tile.corners() {
    every to in a.after.tile.corners() {
      if from != to
          and share_pin(a.after, b.after, from)
          and share_pin(a.after, b.after, to)
          and share_pin(c.after, d.after, from)
          and share_pin(c.after, d.after, to) {
        are_joined_along_one_edge(a.before, b.before, c.before, d.before)
          and a.has_hands_by_side_with(b, crease)
          and a.has_hands_by_side_with(c, crease)
          and a.has_hands_by_side_with(d, crease)
          and b.has_hands_by_side_with(c, crease)
          and b.has_hands_by_side_with(d, crease)
          and c.has_hands_by_side_with(d, crease)
      }
    }
  } by {
    pin_on_crease(a, b, from, size, crease)
    pin_on_crease(a, b, to, size, crease)
    pin_on_crease(c, d, from, size, crease)
    pin_on_crease(c, d, to, size, crease)
    hands_at_crease(a, b, from, to, size, crease)
    hands_at_crease(a, c, from, to, size, crease)
    hands_at_crease(a, d, from, to, size, crease)
    hands_at_crease(b, c, from, to, size, crease)
    hands_at_crease(b, d, from, to, size, crease)
    hands_at_crease(c, d, from, to, size, crease)
    unfold are_joined_along_one_edge(a.before, b.before, c.before, d.before)
  }
}

// At an edge that's on the crease, a scrap's hand is the side of the crease that it lies on.
spec fn Track.has_hands_by_side_with(self, other: Track, crease: Crease) -> Bool {
  (was_behind, other_was_behind) =
    (@before.tile.is_behind(crease), other.before.tile.is_behind(crease))
  (@before.tile.spot() == other.before.tile.spot()) == (was_behind == other_was_behind)
    and (@after.tile.spot() == other.after.tile.spot())
      == ((was_behind and not @is_lifted) == (other_was_behind and not other.is_lifted))
}

proof fn pin_on_crease(a: Track, b: Track, place: Point, size: Int, crease: Crease) {
  require a.is_allowed(size, crease), b.is_allowed(size, crease), a.parts_cleanly_from(b, crease)
  require share_pin(a.after, b.after, place)
  claim a.is_lifted == b.is_lifted or crease.reach(place) == 0
  claim a.after.tile.corners().has(place) and b.after.tile.corners().has(place)
  claim if crease.reach(place) == 0 {
    share_pin(a.before, b.before, place)
      and a.before.tile.corners().has(place)
      and b.before.tile.corners().has(place)
  }

  cases crease.toward
}

proof fn hands_at_crease(a: Track, b: Track, from: Point, to: Point, size: Int, crease: Crease) {
  require a.is_allowed(size, crease), b.is_allowed(size, crease)
  require from != to, crease.reach(from) == 0, crease.reach(to) == 0
  require has_edge(a.before.tile, from, to), has_edge(b.before.tile, from, to)
  require has_edge(a.after.tile, from, to), has_edge(b.after.tile, from, to)
  claim a.has_hands_by_side_with(b, crease)

  one_spot_each_side(a.before.tile, b.before.tile, from, to, crease)
  one_spot_each_side(a.after.tile, b.after.tile, from, to, crease)
}

spec fn has_edge(tile: Tile, from: Point, to: Point) -> Bool {
  tile.corners().has(from) and tile.corners().has(to)
}

proof fn one_spot_each_side(a: Tile, b: Tile, from: Point, to: Point, crease: Crease) {
  require from != to, crease.reach(from) == 0, crease.reach(to) == 0
  require has_edge(a, from, to), has_edge(b, from, to)
  claim (a.spot() == b.spot()) == (a.is_behind(crease) == b.is_behind(crease))

  grid.a_spot_names_one_triangle(a, b)
}
