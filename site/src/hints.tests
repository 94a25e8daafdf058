import ./notation

fn hint_after(moves: Str) -> Text? {
  goal = try cards.deck[0].goal
  move = try next_move(goal, try notation.replay(:square, moves))
  notation.write([move])
}

test "hints alone solve every card at par, from either side of the sheet" {
  set_time_limit(120s)
  card = cards.deck[each(0..12)]
  goal = card.goal else panic("the card is blank")
  var folding = Folding(card.stance)
  if each(false, true) { folding.make(:turn_over) }
  while next_move(goal, folding) is some(move) { folding.make(move) }
  expect picture.compare(Picture { colors: folding.paper.colors() }, goal.picture).is_match()
  expect folding.fold_count() == goal.par
}

test "a hint allows for folds made in another order, and for a look at the back" {
  expect hint_after("") == "se.-4"
  expect hint_after("sw.-4") == "se.-4"
  expect hint_after("se.-4_turn") == "turn"
}

test "there's no hint once the paper has left the solution" { expect hint_after("e.0") is none }

test "a friend's card with a very long solution still gets a hint" {
  card = cards.find("square_{"e.0_w.0.1.1.0.top_".repeat(150)}se.-4") else panic("it wasn't dealt")
  expect next_move(card.goal else panic("it's blank"), Folding(:square)) is not none
}

test "a hint never asks for more layers than are there, even if a friend's link does" {
  card = cards.find("square_e.0_w.-3.5.3.0.top") else panic("it wasn't dealt")
  folding = notation.replay(:square, "e.0") else panic("it was refused")
  move = next_move(card.goal else panic("it's blank"), folding) else panic("there's no hint")
  expect notation.write([move]) == "w.-3.2.3.0.top"
}
