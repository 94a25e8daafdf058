// Finds the paper that comes along with what's pinched.
import ./grid { Crease, Point, Tile }
import ./paper { Flap, Scrap, meet_only_on, would_tear }

// The pinched scraps, and all that can be reached from them without crossing the crease.
pub fn pulled_along(pinched: [Scrap], behind: [Scrap], crease: Crease) -> List<Scrap> {
  proved require is_one_sheet(behind)
  proved require every scrap in pinched { behind.has(scrap) }
  claim every scrap in pinched { result.has(scrap) }
  claim every scrap in result { behind.has(scrap) }
  claim result.is_empty() == pinched.is_empty()

  // Nothing that's joined to them is left behind, and nothing else is taken.
  claim every moving in result {
    every still in behind { result.has(still) or meet_only_on(crease, moving, still) }
  }

  claim every flap: Flap {
    if lifts_cleanly(flap, pinched, behind, crease) {
      every scrap in result { flap.has(scrap) }
    }
  }

  var meeting_at = meetings(behind, crease)
  var pulled = List<Scrap>(), seen = Set<Tile>(), waiting: List<Scrap> = pinched
  while waiting.pop() is some(scrap) {
    invariant if pinched.is_empty() { pulled.is_empty() and waiting.is_empty() }
    invariant every it in pulled { behind.has(it) }
    invariant every it in waiting { behind.has(it) }
    invariant every it in behind { seen.has(it.home) == pulled.has(it) }
    invariant every it in pinched { pulled.has(it) or waiting.has(it) }
    invariant has_only_meetings(meeting_at, behind, crease)
    invariant every it in behind {
      pulled.has(it) or waiting.has(it) or is_listed(it, meeting_at, crease)
    }

    invariant every it in pulled {
      every corner in it.home.corners() { not meeting_at.has(corner) }
    }

    invariant every flap: Flap {
      if lifts_cleanly(flap, pinched, behind, crease) {
        (every it in pulled { flap.has(it) }) and every it in waiting { flap.has(it) }
      }
    }

    if seen.has(scrap.home) { continue }
    seen.add(scrap.home)
    pulled.push(scrap)
    waiting.append(take_meetings(edit meeting_at, scrap.home.corners()))
  }

  pulled
}

// Each point is taken out as it's reached, so its scraps are only visited once.
fn take_meetings(edit meeting_at: Map<Point, List<Scrap>>, corners: [Point; 3]) -> List<Scrap> {
  claim every scrap: Scrap {
    result.has(scrap) == any corner in corners {
      (old meeting_at).get(corner) is some(listed) and listed.has(scrap)
    }
  }

  claim every point: Point {
    meeting_at.get(point) == if corners.has(point) { none } else { (old meeting_at).get(point) }
  }

  var found = List<Scrap>()
  for corner in corners {
    if meeting_at.swap_remove(corner) is some(neighbors) { found.append(neighbors) }
  }

  found
}

// The scraps that meet at each point of the sheet that's off the crease.
fn meetings(scraps: [Scrap], crease: Crease) -> Map<Point, List<Scrap>> {
  claim has_only_meetings(result, scraps, crease)
  claim every scrap in scraps { is_listed(scrap, result, crease) }

  var meeting_at = Map<Point, List<Scrap>>()
  for scrap in scraps {
    invariant has_only_meetings(meeting_at, scraps, crease)

    for pin in scrap.pins() {
      if crease.reach(pin.place) != 0 { meeting_at.get_or_insert(pin.home, []).push(scrap) }
    }
  }

  meeting_at
}

pub spec fn is_one_sheet(scraps: [Scrap]) -> Bool {
  every a in scraps {
    every b in scraps { a.home.spot() != b.home.spot() or a == b }
  }
}

pub spec fn lifts_cleanly(flap: Flap, pinched: [Scrap], behind: [Scrap], crease: Crease) -> Bool {
  (every scrap in pinched { flap.has(scrap) }) and not would_tear(behind, crease, flap)
}

spec fn is_listed(scrap: Scrap, meeting_at: Map<Point, List<Scrap>>, crease: Crease) -> Bool {
  every pin in scrap.pins() {
    crease.reach(pin.place) == 0 or (meeting_at.get(pin.home) is some(listed) and listed.has(scrap))
  }
}

spec fn has_only_meetings(
  meeting_at: Map<Point, List<Scrap>>,
  scraps: [Scrap],
  crease: Crease,
) -> Bool {
  every point: Point {
    if meeting_at.get(point) is some(listed) {
      every scrap in listed {
        scraps.has(scrap)
          and any pin in scrap.pins() { pin.home == point and crease.reach(pin.place) != 0 }
      }
    }
  }
}
