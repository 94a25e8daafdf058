import ./grid { Crease, Direction }

test "a flap starts where the paper was, and lands where the rules put it" (
  toward: Direction,
  stance: Stance,
) {
  fold = Fold { crease: Crease { toward, offset: each(-3, 1) } }
  swing = Swing.of_fold(Paper(), fold, stance)
  for corner in swing.moving[0].tiles.flat_map(tile => tile.corners()) {
    expect (swing.seen_at(corner, 0.0) - screen.place(corner, stance)).length() < 1e-9
    expect (swing.seen_at(corner, pi) - screen.place(fold.crease.mirror(corner), stance)).length()
      < 1e-9
  }

  expect swing.flap_at(1.0)[0].side == :white and swing.flap_at(2.0)[0].side == :red
}
