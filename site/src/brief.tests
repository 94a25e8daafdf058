import test_tabs { css, open_tab }
import ./cards
import ./helpers/player { advice, figures, fold, fold_house, open_draft, runs_in, settle }
import ./helpers/reader { expect_drawn }
import ./helpers/samples { solved }

with test_tabs

test "the likeness climbs as the house is folded" {
  tab = open_tab("/")

  // The walls are 32 of the sheet's 64 squares. One fold takes away 8, and reddens 8.
  expect figures(tab) == ["0", "50%"]
  fold(tab, (-7.8, -7.8), (0.0, 0.0))
  expect figures(tab) == ["1", "71%"] and not tab.is_visible("Folded")
  fold(tab, (7.8, -7.8), (0.0, 0.0))
  expect figures(tab) == ["2", "100%"] and tab.is_visible("Folded")
  expect advice(tab) == "That’s the picture, in 2 folds."
}

test "the house's outline in the wrong colors isn't the house, and turning over isn't a fold" {
  tab = open_tab("/")
  tab.click("Turn over")
  fold_house(tab)
  expect figures(tab)[0] == "2" and not tab.is_visible("Folded")
}

test "each card is drawn just as its solution comes out" {
  card = cards.deck[each(0..cards.deck.size)]
  expect_drawn(open_tab("/?card={card.id}"), ".goal-card svg > g", solved(card).paper, card.stance)
}

test "a picture that's off by the smallest fold isn't solved" {
  // The card has one corner turned in, which takes away 2 of the 256 tiles and reddens 2.
  tab = open_tab("/?card=square_se.-7")
  expect figures(tab) == ["0", "98%"] and not tab.is_visible("Folded")
  fold(tab, (-7.9, -7.9), (-6.0, -6.0))
  expect figures(tab) == ["1", "100%"] and tab.is_visible("Folded")
}

test "a house on its side counts" {
  tab = open_tab("/")
  fold(tab, (7.8, 7.8), (0.0, 0.0))
  fold(tab, (7.8, -7.8), (0.0, 0.0))
  expect tab.is_visible("Folded")
}

test "Compare stripes just the corner that's still to be folded, and where it will land" {
  tab = open_tab("/")
  fold(tab, (-7.8, -7.8), (0.0, 0.0))
  tab.click("Compare")
  settle()
  striped = runs_in(tab, ".wrong")
  expect striped.size == 64 and striped.all(tile => tile.all(it => it.x >= 0.0 and it.y <= 0.0))
  tab.click("Compare")
  expect tab.count(css(".wrong")) == 0
}

test "a sailboat that faces the wrong way is called a mirror image" {
  tab = open_draft("sailboat", "turn_s.-1_turn_sw.0_n.-3_w.1_sw.3_nw.-1_turn")
  expect advice(tab) == "So close: that’s the picture’s mirror image."
    and not tab.is_visible("Folded")
}

test "a picture that's folded half a square from where the card's was is solved" {
  // Both are the same red diamond. One is trimmed evenly, and the other twice as much on one side.
  corners_in = "se.-4_sw.-4_ne.-4_nw.-4"
  card = "square_{corners_in}_se.-3_sw.-3_nw.-3_ne.-3"
  tab = open_draft(card, "{corners_in}_se.-2_sw.-3_ne.-3")
  expect figures(tab) == ["7", "100%"] and tab.is_visible("Folded")
}

test "a sailboat with two folds to go gets the likeness of its best fit" {
  // That fit has the card sticking out past one edge of the paper, and short of the other.
  expect figures(open_draft("sailboat", "turn_s.-1_turn_se.0_n.-3_e.1")) == ["4", "51%"]
}
