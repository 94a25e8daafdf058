// What it means that no layer passes through another. Flat layers can only do so at the edges of
// their tiles, where one scrap is joined to the next.
part of paper

// Looks along one edge of the grid, end on. The layers that reach it stand in a ring, up one hand
// and down the other, and each join between two of them is a chord. No two chords may cross.
spec fn no_joins_cross(scraps: [Scrap]) -> Bool {
  opaque
  every a in 0..scraps.size {
    every b in 0..scraps.size {
      every c in 0..scraps.size {
        every d in 0..scraps.size { not joins_cross(scraps, a, b, c, d) }
      }
    }
  }
}

// Whether the join of the scraps at heights a and b crosses that of c and d.
spec fn joins_cross(scraps: [Scrap], a: Int, b: Int, c: Int, d: Int) -> Bool {
  opaque

  require 0 <= a < scraps.size, 0 <= b < scraps.size, 0 <= c < scraps.size, 0 <= d < scraps.size

  hand = scraps[a].tile.spot()
  are_joined_along_one_edge(scraps[a], scraps[b], scraps[c], scraps[d])
    and chords_cross(
      a,
      around_ring(b, scraps[b].tile.spot() == hand, scraps.size),
      around_ring(c, scraps[c].tile.spot() == hand, scraps.size),
      around_ring(d, scraps[d].tile.spot() == hand, scraps.size),
    )
}

spec fn around_ring(height: Int, is_on_first_hand: Bool, size: Int) -> Int {
  if is_on_first_hand { height } else { 2 * size - height }
}

// One of c and d is between a and b, and the other isn't.
spec fn chords_cross(a: Int, b: Int, c: Int, d: Int) -> Bool {
  a != c and a != d and b != c and b != d and ((a < c) == (c < b)) != ((a < d) == (d < b))
}

// a is joined to b, and c to d, along the same edge of the table.
spec fn are_joined_along_one_edge(a: Scrap, b: Scrap, c: Scrap, d: Scrap) -> Bool {
  opaque
  any from in a.tile.corners() {
    any to in a.tile.corners() {
      from != to
        and share_pin(a, b, from)
        and share_pin(a, b, to)
        and share_pin(c, d, from)
        and share_pin(c, d, to)
    }
  }
}

spec fn share_pin(a: Scrap, b: Scrap, place: Point) -> Bool {
  any pin in a.pins() { pin.place == place and b.pins().has(pin) }
}

// The ring comes to these three rules, which anyone can check against real paper. In each, the
// scrap at height a is joined to b, and c to d, along one edge, and c lies over a.
pub proof fn layers_never_cross(paper: Paper, a: Int, b: Int, c: Int, d: Int) {
  spec scraps = paper.scraps

  require 0 <= a < c < scraps.size, 0 <= b < scraps.size, 0 <= d < scraps.size, d != a, d != b
  require are_joined_along_one_edge(scraps[a], scraps[b], scraps[c], scraps[d])
  require scraps[c].tile.spot() == scraps[a].tile.spot()

  spec first_folds_back = scraps[b].tile.spot() == scraps[a].tile.spot()
  spec second_folds_back = scraps[d].tile.spot() == scraps[a].tile.spot()

  // Paper that's inside a fold doesn't run out through it, but folds back inside it.
  claim if first_folds_back and c < b { second_folds_back and a < d < b }

  // Paper that's over a flat layer doesn't fold back under it.
  claim if not first_folds_back and second_folds_back { a < d }

  // Of two flat layers, the upper one stays on top.
  claim if not first_folds_back and not second_folds_back { b < d }

  these_joins_do_not_cross(scraps, a, b, c, d)
}
