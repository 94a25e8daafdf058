import random
import test_tabs { BrowserTab, css, open_tab, wait }
import ./cards { Card }
import ./folding { Stance }
import ./helpers/player { advice, figures, fold, frame_shown, open_draft, runs_in, settle }
import ./helpers/samples {
  Opening, Try, begun, card_called, even_tries, from_next_seat, goal_for, is_open_square, replayed,
  shows, with_detours, written,
}
import ./notation
import ./screen { Vector }

fn next_move(goal: Goal, folding: Folding) -> Move? { nearest(goal, folding).move_now() }

fn hint_after(moves: Str) -> Text? {
  notation.write([try next_move(goal_for(cards.deck[0]), replayed(:square, moves))])
}

test "hints alone solve every card at par, from either side of the sheet" {
  set_time_limit(120s)
  card = cards.deck[each(0..12)]
  goal = goal_for(card)
  var folding = Folding(card.stance)
  if each(false, true) { folding.make(:turn_over) }
  while next_move(goal, folding) is some(move) { folding.make(move) }
  expect shows(folding, goal)
  expect folding.fold_count() == goal.par
}

test "a hint allows for folds made in another order, and for a look at the back" {
  expect hint_after("") == "se.-4"
  expect hint_after("sw.-4") == "se.-4"
  expect hint_after("se.-4_turn") == "turn"
}

test "a hint keeps to the card's own way up, unless a right start would then go over par" {
  goal = goal_for(card_called("candle"))
  (moves, hinted) = each(("turn_sw.-6", "n.-2"), ("turn_w.-2", "se.-2"))
  folding = replayed(:diamond, moves)
  expect next_move(goal, folding).map(move => notation.write([move])) == hinted
}

test "a hint allows for folds that are both in another order and at a quarter turn" {
  // This is the Gem with its last two folds swapped, up to the first of them, and upside down.
  goal = goal_for(card_called("gem"))
  var folding = replayed(:diamond, "nw.-4_nw.0_turn_n.-1")
  follow_hints(goal, edit folding)
  expect folding.fold_count() == goal.par
}

test "a mountain that's folded sideways, and then goes on from the back, still gets hints" {
  goal = goal_for(card_called("mountain"))
  var folding = replayed(:diamond, "ne.0_turn")
  folding.make(from_next_seat(from_next_seat(from_next_seat(goal.solution)))[1])
  follow_hints(goal, edit folding)
  expect folding.fold_count() == goal.par
}

test "there's no hint once the paper has left the solution" { expect hint_after("e.0") is none }

test "a friend's card with a very long solution still gets a hint" {
  card = card_called("square_{"e.0_w.0.1.1.0.top_".repeat(150)}se.-4")
  expect next_move(goal_for(card), Folding(:square)) is not none
}

test "a crease that a very long solution repeats doesn't make every tail of it worth trying" {
  moves =
    notation.read_moves("{"e.0_w.0.1.1.0.top_".repeat(150)}se.-4") else panic("it can't be read")
  expect cuts_in(moves, Folding.of(:square, moves[..2])) == [0, 1, 2]
}

test "a fold that the solution has on both faces may have been the first on either" {
  moves =
    notation.read_moves("{"e.0_w.0.1.1.0.top_turn_".repeat(3)}se.-4") else panic("it can't be read")
  expect cuts_in(moves, Folding.of(:square, moves[..1])) == [0, 1, 4]
}

// The test fails if a hint is missing or refused, or if they go round in circles.
fn follow_hints(goal: Goal, edit folding: Folding) {
  most_moves = folding.steps.size + 4 * goal.par + 1
  while not shows(folding, goal) {
    expect folding.steps.size < most_moves
    folding.make(next_move(goal, folding) else panic("there's no hint"))
  }
}

// It's none for the open square, which is no card.
fn card_of(design: Folding) -> Card? {
  if is_open_square(design) { return none }
  card_called(cards.id_for(design))
}

// So many of a solution's first moves, at some quarter turn, and perhaps then turned over.
data Start { moves_made: u8, turns: u8, turns_over: Bool }

// How many folds more than par it takes, when hints are followed from that start. A friend's
// solution may have folds to spare, so the picture can come early.
fn folds_over_par(card: Card, start: Start) -> Int {
  goal = goal_for(card)
  var folding = begun(card, Int(start.moves_made) % (goal.solution.size + 1), start.turns % 4)
  if start.turns_over { folding.make(:turn_over) }
  follow_hints(goal, edit folding)
  folding.fold_count() - goal.par
}

test "any start on any card, at any quarter turn and with either side up, is finished at par" {
  set_time_limit(120s)
  card = cards.deck[each(0..12)]
  moves_made = u8(each(0..=goal_for(card).solution.size))
  start = Start { moves_made, turns: u8(each(0..4)), turns_over: each(false, true) }
  expect folds_over_par(card, start) == 0
}

test "any start on a friend's card is finished in par" (
  opening: Opening,
  tries: [Try; 3],
  start: Start,
) {
  set_time_limit(120s)
  card = card_of(opening.played(tries)) else return
  expect folds_over_par(card, start) <= 0
}

test "any start on a friend's card that has detours anywhere is finished in par" (
  stance: Stance,
  seed: u32,
  are_detours: [Bool; 4],
  start: Start,
) {
  set_time_limit(120s)
  card = card_of(with_detours(stance, even_tries(seed, 6), are_detours)) else return
  expect folds_over_par(card, start) <= 0
}

test "hints finish in par on friends' cards that open a fold again partway through" {
  (id, start) = each(
    ("square_se.-2_nw.2.1.1.1.right_s.0_ne.-4_sw.4.2.-3.0.bottom_turn_nw.0", "nw.-2"),
    ("square_n.2_se.0.2.0.-4.left_nw.0.1.7.1.bottom_turn_e.3_w.-3.2.3.-3.bottom_s.-5", "w.2"),
  )
  goal = goal_for(card_called(id))
  var folding = replayed(:square, start)
  if each(false, true) { folding.make(:turn_over) }
  follow_hints(goal, edit folding)
  expect goal.par == 6 and folding.fold_count() <= 6
}

// A long search found these. Hints once took the first over par even at its own way up.
const cards_with_many_detours: List<Text> = [
  "diamond_w.-2.1.2.-1.left_e.2.1.0.3.right_turn_e.0_w.0.1.3.-4.right_se.-2.1.-4.0.left_nw.2.1.1.1.bottom_turn_s.0_n.0.1.3.0.left_turn_ne.0",
  "square_nw.-3_se.3.1.-1.-1.bottom_nw.0_se.0.1.-4.-4.bottom_nw.0.1.3.-4.right_w.0_e.0.2.-4.-4.top_turn_se.0",
  "square_se.-3_nw.3.1.-4.0.bottom_sw.2_ne.-2.1.-3.-1.left_turn_nw.0_ne.-1.2.-3.-1.top_s.0.4.-2.-1.right",
  "diamond_sw.-1_ne.1.1.3.2.bottom_n.-3_s.3.1.3.2.left_s.3.1.-2.2.right_n.-3.1.3.3.right_turn_w.2",
]

test "hints finish in par on cards where a route passes over folds and then meets a detour" {
  set_time_limit(120s)
  card = card_called(cards_with_many_detours[each(0..4)])
  start = Start { moves_made: u8(each(1..=3)), turns: u8(each(0..4)), turns_over: false }
  expect folds_over_par(card, start) <= 0
}

// A friend who tried a fold, opened it again, and then made these moves.
fn card_with_a_detour(moves: Str) -> Card { card_called("square_e.-3_w.3.1.-3.0.top_{moves}") }

test "hints lead someone who has skipped a friend's detour all the way to the picture" {
  goal = goal_for(card_with_a_detour(each("e.0_w.-3.1.3.0.top_s.-3", "e.0_turn_s.-3")))
  var folding = replayed(:square, "e.0")
  expect next_move(goal, folding) is not none
  follow_hints(goal, edit folding)
  expect folding.fold_count() == goal.par - 2
}

test "hints never send someone back over a part of the solution that they've got past" (
  stance: Stance,
  seed: u32,
  has_detours: [Bool; 4],
  folds_made: u8,
) {
  set_time_limit(120s)

  // The friend may make a detour before each fold. The player makes the first folds without them.
  tries = even_tries(seed, 8)
  var design = Folding(stance), folding = Folding(stance), moves_passed = 0
  for i, has_detour in has_detours {
    if has_detour { tries[4 + i].make_detour(edit design) }
    (at, folds_before) = (design.steps.size, design.fold_count())
    tries[i].play(edit design)
    if i < folds_made % 4 {
      for step in design.steps[at..] { folding.make(step.move) }
      if design.fold_count() > folds_before { moves_passed = design.steps.size }
    }
  }

  // Where a detour has one of the player's own creases, they may have begun it and not passed it.
  creases = creases_of(design.moves())
  if creases_of(folding.moves()).any(own => creases.count(it => it == own) > 1) { return }

  // A try that was refused may have left a turn, which would be ahead of `moves_passed`.
  while folding.steps.last()?.move == :turn_over { folding.undo() }

  goal = card_of(design)?.goal else return
  (moves_before, moves_left) = (folding.steps.size, design.steps.size - moves_passed)
  follow_hints(goal, edit folding)
  expect folding.steps.size - moves_before <= moves_left
}

fn own_routes(goal: Goal, folding: Folding) -> List<List<Move>> {
  places_in(goal.solution, folding).filter_map(place => place.route(goal, folding)?.moves)
}

// Parallel creases come up again and again, on both faces, and are often passed over.
test "whoever makes the first move of any route still has the rest of it" (
  seed: u32,
  are_detours: [Bool; 6],
  are_made: [Bool; 6],
) {
  set_time_limit(120s)
  tries = even_tries(seed, 8)
    .map(it => Try { ..it, toward: if it.layers < 2 { :e } else { :w }, layers: it.layers % 2 })
  goal = card_of(with_detours(:square, tries, are_detours))?.goal else return
  var folding = Folding(:square), rng = random.new(seed)
  for i, move in goal.solution {
    if are_made.get(i) == true {
      folding.make(move) catch _ { continue }
    }
  }

  var moves = rng.choice(own_routes(goal, folding)) else return
  while not moves.is_empty() {
    folding.make(moves.remove(0))
    expect own_routes(goal, folding).has(moves)
  }
}

test "from any paper that has a hint, hints alone reach the picture, and Undo finds the nearest" (
  opening: Opening,
  tries: [Try; 3],
  detours: u8,
  moves_made: u8,
  left_out: u8,
  turns: u8,
  stray: Try?,
) {
  set_time_limit(120s)
  plain = card_of(opening.played(tries)) else return
  var moves = goal_for(plain).solution
  detour = "e.-3_w.3.1.-3.0.top_".repeat(detours % 3)
  card = card_called("{plain.stance.name}_{detour}{notation.write(moves + [Move.turn_over])}")
  goal = goal_for(card)

  // The player makes some of the moves that follow the detours, and perhaps one of their own.
  moves.truncate(Int(moves_made) % (moves.size + 1))
  for _ in 0..turns % 4 { moves = from_next_seat(moves) }
  var folding = Folding(plain.stance)
  for i, move in moves {
    if i + 1 != Int(left_out) {
      folding.make(move) catch _ { continue }
    }
  }

  if stray is some(attempt) { attempt.play(edit folding) }
  hint = nearest(goal, folding)
  for _ in 0..hint.undos {
    expect next_move(goal, folding) is none
    folding.undo()
  }

  expect next_move(goal, folding) == hint.move
  follow_hints(goal, edit folding)
}

// The rest are hints as the player meets them on the page.

test "a newcomer is shown the first fold, and after that has to ask" with test_tabs {
  tab = open_tab("/")
  expect advice(tab) == "Drag the corner along the arrow to fold it."
  fold(tab, (-7.8, -7.8), (0.0, 0.0))
  settle()
  expect tab.count(css(".guide")) == 0
  tab.click("Hint")
  expect advice(tab) == "Fold down and to the left."
  expect runs_in(tab, ".guide .dashes")[0].all(end => (end.x - end.y - 8.0).abs() < 0.01)
}

test "a hint chooses the layers that it needs" with test_tabs {
  tab = open_draft("mountain", "nw.0")
  tab.click("Hint")
  expect advice(tab) == "Lift the top layer at the dot, and fold it down."
  expect tab.attribute("Lift 1 layer", "aria-pressed") == "true"
}

test "a hint never asks for more layers than are there, even if a friend's link does"
    with test_tabs {
  tab = open_draft("square_e.0_w.-3.5.3.0.top", "e.0")
  tab.click("Hint")
  expect advice(tab) == "Lift the top 2 layers at the dot, and fold them to the left."
  expect tab.attribute("Lift 2 layers", "aria-pressed") == "true"
  (from, to) = arrow_ends(tab)
  expect from.0 > 7.0 and (from.0 + to.0 - 12.0).abs() < 0.01
  fold(tab, from, to)
  expect tab.is_visible("Folded")
}

test "a hint that's asked for off the path appears after undoing" with test_tabs {
  tab = open_draft("house", "se.-4_turn_s.0")
  tab.click("Hint")
  expect advice(tab) == "There’s no hint from here. Undo 1 move to get one."
  tab.click("Undo")
  expect advice(tab) == "Turn the paper over."
}

test "Hint says how many presses of Undo lead back to one" with test_tabs {
  tab = open_tab("/")
  fold(tab, (-7.8, -7.8), (0.0, 0.0))
  fold(tab, (7.8, 1.0), (-7.8, 1.0))
  fold(tab, (-1.0, 7.8), (-1.0, -7.8))
  tab.click("Hint")
  expect advice(tab) == "There’s no hint from here. Undo 2 moves to get one."
  tab.click("Undo")
  expect advice(tab) == "There’s no hint from here. Undo 1 move to get one."
  tab.click("Undo")
  expect advice(tab) == "Fold down and to the left."
}

test "a hint comes on the very press of Undo that was promised, counting turns too" with test_tabs {
  set_time_limit(60s)

  // The house is solved after the first of these, and a solved paper has no hint.
  start = each("se.-4_sw.-4_", "ne.-4_turn_", "")
  tab = open_draft("house", start + each("e.1", "e.1_turn", "e.1_turn_turn_s.1"))
  tab.click("Hint")
  promised = advice(tab)
  var presses = 0
  while advice(tab).starts_with("There’s no hint") or tab.is_visible("Folded") {
    tab.click("Undo")
    presses += 1
  }

  expect promised
    == "There’s no hint from here. Undo {presses.with_noun("move", "moves")} to get one."
  settle()
  expect tab.count(css(".hint")) + tab.count(css(".hinted")) == 1
}

// The two ends of the hint's arrow, whose path is "Mx,y Qx,y x,y".
fn arrow_ends(tab: BrowserTab) -> ((F64, F64), (F64, F64)) {
  points = runs_in(tab, ".hint .arrow")[0]
  ((points[0].x, points[0].y), (points[2].x, points[2].y))
}

fn drag_along_hints(tab: BrowserTab) {
  tab.set_frame_rate(10)
  wait(1s)
  while not tab.is_visible("Folded") {
    tab.click("Hint")
    if advice(tab) == "Turn the paper over." {
      tab.click("Turn over")
    } else {
      (from, to) = arrow_ends(tab)
      fold(tab, from, to)
    }

    wait(1s)
  }
}

test "someone who drags along each hint's arrow folds the card at par" with test_tabs {
  set_time_limit(120s)
  (card, par) = each(("fox", "6"), ("sailboat", "6"), ("checkered-flag", "7"))
  tab = open_tab("/?card={card}")
  drag_along_hints(tab)
  expect figures(tab) == [par, "100%"] and tab.is_visible("1 of 12 folded")
}

test "a house that's begun at the bottom left gets a hint for a neighboring corner" with test_tabs {
  tab = open_tab("/")
  fold(tab, (-7.8, 7.8), (0.0, 0.0))
  settle()
  tab.click("Hint")
  expect tab.count(css(".hint")) == 1
  (from, to) = arrow_ends(tab)
  expect (from == (-8.0, -8.0) or from == (8.0, 8.0)) and to == (0.0, 0.0)
  fold(tab, from, to)
  expect advice(tab) == "That’s the picture, in 2 folds."
}

test "hints finish the mountain at par whichever way it's folded in half, and from either side"
    with test_tabs {
  set_time_limit(120s)
  (x, y) = each((0.0, 11.0), (0.0, -11.0), (11.0, 0.0), (-11.0, 0.0))
  tab = open_tab("/?card=mountain")
  fold(tab, (x, y), (-x, -y))
  if each(false, true) { tab.click("Turn over") }
  drag_along_hints(tab)
  expect figures(tab) == ["3", "100%"]
}

test "dragging along the hints finishes a friend's card in par from a start at another turn"
    with test_tabs {
  set_time_limit(120s)
  (card, from, to) = each(
    (
      "square_se.-2_nw.2.1.1.1.right_s.0_ne.-4_sw.4.2.-3.0.bottom_turn_nw.0",
      (7.8, 7.8),
      (-4.0, -4.0),
    ),
    (
      "square_n.2_se.0.2.0.-4.left_nw.0.1.7.1.bottom_turn_e.3_w.-3.2.3.-3.bottom_s.-5",
      (3.0, 1.0),
      (-11.0, 1.0),
    ),
  )
  tab = open_tab("/?card={card}")
  fold(tab, from, to)
  drag_along_hints(tab)
  expect tab.is_visible("Par 6") and figures(tab)[0].to_int() is some(folds) and folds <= 6
}

test "on any friend's card, both ends of a hint's arrow are in view" (
  opening: Opening,
  tries: [Try; 2],
  last: Try,
) with test_tabs {
  set_time_limit(60s)
  var folding = opening.played(tries)
  if last.turns_over { folding.make(:turn_over) }
  draft = written(folding)
  Try { ..last, turns_over: false }.play(edit folding)
  tab = open_draft(cards.id_for(folding), draft)
  tab.press("h")

  // There's no arrow if the last try was refused, or didn't change the picture.
  if tab.count(css(".hint")) == 0 { return }
  points = runs_in(tab, ".hint .arrow")[0]
  frame = frame_shown(tab, "#table")
  expect frame.has(points[0]) and frame.has(points[2])
}

test "the table makes room for a hint that can only be pinched far from its crease" with test_tabs {
  tab = open_draft("square_turn_sw.3_turn_sw.6.2.0.3.top", "turn_sw.3_turn")
  before = frame_shown(tab, "#table")
  tab.click("Hint")
  (from, to) = arrow_ends(tab)
  end = Vector { x: to.0, y: to.1 }
  expect not before.has(end) and frame_shown(tab, "#table").has(end)
  fold(tab, from, to)
  expect tab.is_visible("Folded")
}

test "asking for a hint clears a refusal" with test_tabs {
  tab = open_draft("house", "turn")
  fold(tab, (7.0, 1.0), (10.0, 1.0))
  expect advice(tab) == "That crease misses the paper."
  tab.click("Hint")
  expect advice(tab) == "Turn the paper over."
}
