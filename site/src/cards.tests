import ./helpers/samples {
  Opening, Try, card_called, even_tries, goal_for, is_open_square, replayed, shows, solved,
  with_detours, written,
}
import ./paper { Side }
import ./picture { compare }

// The picture's squares, a row to a line. A square that isn't all one color is a slash.
fn squares(card: Card) -> List<Text> {
  colors = goal_for(card).picture.colors
  (columns, rows) =
    (colors.keys().map(spot => spot.column).sorted(), colors.keys().map(spot => spot.row).sorted())
  var lines = List<Text>()
  for row in rows[0]..=rows[rows.size - 1] {
    var line = ""
    for column in columns[0]..=columns[columns.size - 1] {
      here = colors.filter((spot, _) => (spot.column, spot.row) == (column, row)).values()
      line.add(match (here.count(side => side == :red), here.count(side => side == :white)) {
        (4, 0) => "r"
        (0, 4) => "w"
        (0, 0) => "."
        else => "/"
      })
    }

    lines.push(line)
  }

  lines
}

test "the flag is checkered, and the sailboat has a white sail on a red hull" {
  expect squares(card_called("checkered-flag")) == ["rwr", "wrw", "r..", "/.."]
  expect squares(card_called("sailboat")) == ["../..", "..w/.", "..ww/", "/rrr/"]
}

test "the deck gets no easier, and no two cards are alike" {
  goals = deck.filter_map(card => card.goal)
  expect goals.map(goal => goal.par) == [2, 3, 3, 4, 4, 5, 6, 6, 6, 6, 7, 7]
  for later in 0..goals.size {
    for earlier in 0..later {
      expect not compare(goals[earlier].picture, goals[later].picture).is_match()
    }
  }
}

test "the link for any game deals a card with its picture, and with its folds as par" (
  opening: Opening,
  tries: [Try; 4],
) {
  folding = opening.played(tries)
  if is_open_square(folding) { return }
  dealt = card_called(id_for(folding))
  goal = goal_for(dealt)
  expect dealt.stance == folding.stance and goal.par == folding.fold_count()
  expect goal.picture.colors == folding.paper.colors()
}

test "a game's link is a card just when a fresh sheet doesn't show its picture, on either side" (
  stance: Stance,
  seed: u32,
  are_detours: [Bool; 3],
  count: u8,
  turns_over: Bool,
) {
  set_time_limit(60s)
  var folding = with_detours(stance, even_tries(seed, count % 4), are_detours)
  if turns_over { folding.make(:turn_over) }
  goal = goal_of(folding)
  is_card = not shows(Folding(stance), goal) and not shows(Folding.of(stance, [:turn_over]), goal)
  expect (find(id_for(folding)) is not none) == is_card
  expect id_to_share(blank(stance), folding, false) == if is_card { id_for(folding) } else { none }
}

// The design's moves, after so many folds that are each opened again.
fn after_detours(count: Int, design: Folding) -> Folding {
  detours = replayed(design.stance, "e.0_w.0.1.1.0.top").moves()
  Folding.of(design.stance, List.filled(count, detours).flat_map(it => it) + design.moves())
}

test "a shared link deals the picture on the table, by the friend's way or mine if that's shorter" (
  opening: Opening,
  tries: [Try; 2],
  their_detours: u8,
  my_detours: u8,
  stray: Try?,
) {
  set_time_limit(60s)
  design = opening.played(tries)
  if is_open_square(design) { return }
  theirs = card_called(id_for(after_detours(their_detours % 3, design)))
  goal = goal_for(theirs)
  var mine = after_detours(my_detours % 3, design)
  if stray is some(attempt) { attempt.play(edit mine) }

  id = id_to_share(theirs, mine, shows(mine, goal))
  expect (id is none) == is_open_square(mine)
  sent = card_called(id else return)
  dealt = goal_for(sent)
  expect shows(mine, dealt) and dealt.par <= mine.fold_count()
  if shows(mine, goal) and mine.fold_count() >= goal.par {
    expect sent == theirs
  } else {
    expect dealt.solution.filter(it => it != :turn_over)
      == mine.moves().filter(it => it != :turn_over)
  }
}

test "each of the twelve cards is shared as itself, even by someone who has beaten its par" {
  own = deck[each(0..deck.size)]
  goal = goal_for(own)
  easier = Card { ..own, goal: Goal { ..goal, par: goal.par + each(0, 1) } }
  expect id_to_share(easier, solved(own), true) == own.id
}

test "the candle's par is the four folds that it can be made in" {
  folding = replayed(:diamond, "turn_n.-2_sw.-2_ne.-2_nw.-2")
  goal = goal_for(card_called("candle"))
  expect folding.paper.colors() == goal.picture.colors and goal.par == folding.fold_count()
}

test "no card can be made with only some of its solution's folds" {
  set_time_limit(60s)
  dealt = deck[each(0..deck.size)]
  goal = goal_for(dealt)

  // Each fold is both made and left out, wherever the rules allow it.
  var foldings: List<Folding> = [Folding(dealt.stance)]
  for move in goal.solution {
    var next: List<Folding> = if move == :turn_over { [] } else { copy foldings }
    for before in foldings {
      var folding = before
      folding.make(move) catch _ { continue }
      next.push(folding)
    }

    foldings = next
  }

  matches = foldings.filter(it => shows(it, goal))
  expect matches.map(it => it.fold_count()).min() == goal.par
}

test "a link's idle turns aren't kept, since a hint would try the solution from each of them" {
  expect card_called("square_{"turn_".repeat(400)}e.0").goal?.solution.size == 1
}

test "however a game's link is spelled, it deals the very card that the page's own link does" (
  opening: Opening,
  tries: [Try; 3],
  idle_turns: u8,
  has_signs: Bool,
  has_zeros: Bool,
) {
  var folding = opening.played(tries)
  for _ in 0..2 * (idle_turns % 3) { folding.make(:turn_over) }
  var moves = written(folding)
  if has_zeros { moves = moves.replace(".-", ".-0") }
  if has_signs { moves = moves.replace(".0", ".+0") }
  expect find("{folding.stance.name}_{moves}") == find(id_for(folding))
  expect (find(id_for(folding)) is none) == is_open_square(folding)
}

test "each color covers at least a twentieth of every card in the deck" {
  colors = goal_for(deck[each(0..deck.size)]).picture.colors
  for side in Side.all {
    expect 20 * colors.count((_, it) => it == side) >= colors.size
  }
}

test "the third card has folds on both sides of the paper, and says to turn over" {
  folding = solved(deck[2])
  expect diagrams.instructions(folding).diagrams[1..].any(it => it.turns_over_first)
  expect deck[2].tip.contains("Turn over")
}
