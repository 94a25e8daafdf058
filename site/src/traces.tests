import ./folding { Stance }
import ./helpers/samples { Opening, Try, replayed }

// Each stretch as its step, its face and its ends on the open sheet, seen from the white side.
fn lines(stance: Stance, moves: Str) -> List<Text> {
  folding = replayed(stance, moves)
  diagrams.instructions(folding).diagrams.flat_map(stretches_of).map(it => {
    (from, to) = it.ends()
    ends = [(from.x, from.y), (to.x, to.y)].sorted().map(((x, y)) => "{x},{y}")
    "{it.step} {it.face().name} {ends.join(" ")}"
  })
}

test "a step can have lines on both faces, and has none on a layer that's hidden" {
  expect lines(:square, "e.-2_s.0") == ["1 white -4,-8 -4,8", "2 white 0,0 8,0", "2 red -8,0 -4,0"]
}

test "paper that stays gets no line, even where it's in view on the crease" {
  // The crease runs on from the hem's corner, over the white paper that's beside the hem.
  expect lines(:square, "e.-2_nw.-3.1.-1.3.right") == ["1 white -4,-8 -4,8", "2 red -8,6 -6,8"]
}

test "after turning over, the line is on the face that's then up" {
  expect lines(:square, "turn_e.-2") == ["1 red 4,-8 4,8"]
}

test "a line can run along the sheet's own edge" {
  expect lines(:square, "e.-2_e.0") == ["1 white -4,-8 -4,8", "2 red -8,-8 -8,8"]
}

test "in any game, every step has a line, and no stretch of it could be joined to another" (
  opening: Opening,
  tries: [Try; 5],
) {
  set_time_limit(60s)
  for diagram in diagrams.instructions(opening.played(tries)).diagrams {
    stretches = stretches_of(diagram)
    expect not stretches.is_empty()
    for i, a in stretches {
      for b in stretches[..i].filter(it => it.face() == a.face()) {
        ends = [a.ends().0, a.ends().1, b.ends().0, b.ends().1]
        expect Set.of(ends).size == 4 or not are_in_line(ends)
      }
    }
  }
}

fn are_in_line(points: [Point]) -> Bool {
  (a, b) = (points[0], points[1])
  points.all(it => (it.x - a.x) * (b.y - a.y) == (it.y - a.y) * (b.x - a.x))
}
