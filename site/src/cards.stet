// The cards. Each one's picture is made by folding it, so every card can be solved.
import ./diagrams
import ./folding { Folding, Move, Stance }
import ./notation
import ./picture { Picture }

// `par` is how many folds the solution has. A shorter one may well exist.
pub data Goal { picture: Picture, solution: List<Move>, par: Int }

// A card with no goal is a blank sheet, to fold freely. `edition` goes up when its picture changes.
pub data Card {
  key id: Text,
  title: Text,
  stance: Stance,
  goal: Goal? = none,
  tip: Text = "",
  edition: Int = 1,
}

// What its best result is saved under, so that one for an earlier picture doesn't count.
pub fn Card.result_id(self) -> Text {
  if @edition == 1 { @id } else { "{@id}/{@edition}" }
}

pub const deck: List<Card> = [
  deck_card(
    "House",
    :square,
    "se.-4_sw.-4",
    tip: "Both the outline and the colors have to match the card.",
  ),
  deck_card(
    "Mountain",
    :diamond,
    "nw.0_se.-5.1.-4.-4.right_nw.4.1.-2.-2.top",
    tip: "The snow is the sheet’s inside. Set Lift to 1 to fold just the top layer.",
  ),
  deck_card(
    "Heart",
    :diamond,
    "se.-4_turn_w.-1_n.-1_turn",
    tip: "Some folds belong on the back. Turn over to make them.",
    edition: 2,
  ),
  deck_card("Gem", :diamond, "se.-4_se.0_turn_e.-1_s.-1_turn"),
  deck_card("Candle", :diamond, "turn_n.-2_sw.-2_ne.-2_nw.-2"),
  deck_card("Hat", :diamond, "turn_nw.-2_nw.1_turn_nw.2_sw.-5_ne.-5_turn"),
  deck_card("Sailboat", :square, "turn_s.-1_turn_se.0_n.-3_e.1_se.3_ne.-1_turn"),
  deck_card("Fox", :diamond, "se.-2_turn_nw.-3.1.1.1.right_turn_w.-2_n.-2_turn_sw.-4_ne.-4_turn"),
  deck_card(
    "Puppy",
    :diamond,
    "nw.-4_turn_nw.-1_turn_w.-1_n.-1_turn_se.-5.1.-2.-4.left_turn_se.-5",
  ),
  deck_card(
    "Robin",
    :diamond,
    "se.0_nw.-5.1.3.1.right_turn_w.-2_sw.-1_nw.-5_e.-1.2.-2.-1.bottom_turn",
  ),
  deck_card("Swan", :diamond, "se.-4_turn_ne.0_sw.-4_ne.2_e.1_turn_n.-3_e.-3", edition: 2),
  deck_card(
    "Checkered flag",
    :square,
    "se.1_s.3_turn_e.-2_turn_n.-7_turn_nw.-5.4.-1.5.right_turn_e.1_turn_e.-4_turn",
  ),
]

fn deck_card(title: Str, stance: Stance, solution: Str, tip: Str = "", edition: Int = 1) -> Card {
  folding = notation.replay(stance, solution) else panic("a card's solution breaks the rules")
  Card {
    id: title.lower_ascii().replace(" ", "-"),
    title,
    stance,
    goal: goal_of(folding),
    tip,
    edition,
  }
}

fn goal_of(folding: Folding) -> Goal {
  Goal {
    picture: Picture.of(folding.paper),
    solution: diagrams.instructions(folding).moves(),
    par: folding.fold_count(),
  }
}

pub fn blank(stance: Stance) -> Card {
  Card { id: "{stance.name}", title: "Blank {stance.name}", stance }
}

// The id of a card that isn't in the deck is its stance and then its solution, so a link holds it
// all.
pub fn id_for(folding: Folding) -> Text {
  "{folding.stance.name}_{notation.write(diagrams.instructions(folding).moves())}"
}

// Paper with one layer everywhere is the whole open square, and that's no card.
fn needs_a_fold(folding: Folding) -> Bool { folding.paper.thickness() > 1 }

// The id that's sent to a friend by someone who has made `folding` while playing `card`. A
// paper that matches is shared as that card, unless it's a shorter way to a friend's picture.
pub fn id_to_share(card: Card, folding: Folding, is_solved: Bool) -> Text? {
  if not needs_a_fold(folding) { return none }
  beats_par = card.goal is some(goal) and folding.fold_count() < goal.par
  is_in_deck = deck.any(it => it.id == card.id)
  if is_solved and (is_in_deck or not beats_par) { card.id } else { id_for(folding) }
}

pub fn find(id: Str) -> Card? {
  if deck.first_where(card => card.id == id) is some(card) { return card }
  (stance_name, solution) = id.cut('_')
  stance = try Stance.from_name(stance_name)
  moves = solution else return blank(stance)
  folding = try notation.replay(stance, moves)
  if not needs_a_fold(folding) { return none }

  // The id is written afresh, since a link can spell the same moves in many ways.
  Card { id: id_for(folding), title: "A friend’s card", stance, goal: goal_of(folding) }
}

pub fn after(card: Card) -> Card? { deck.get((try deck.find_where(it => it.id == card.id)) + 1) }
