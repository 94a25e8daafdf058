import test_tabs { css, open_tab, role }
import ./cards
import ./helpers/player { fold, fold_house, number, open_sheet, runs_in, set_size }
import ./helpers/samples { Opening, Try, by_hints, solved, written }
import ./helpers/sheet_reader { expect_sheet_guides, lines_on, where_is }

with test_tabs

test "the house has two lines on the white page, each numbered on its corner's side" {
  tab = open_tab("/")
  fold_house(tab)
  tab.click("Open the sheet")
  expect lines_on(tab, :white) == ["1: 0,4 4,0", "2: 4,0 8,4"] and lines_on(tab, :red).is_empty()
  (one, two) = (where_is(tab, :white, "1"), where_is(tab, :white, "2"))
  expect 3.5 < one.x + one.y < 4.0 and 4.0 < two.x - two.y < 4.5
  for face in Side.all {
    expect (where_is(tab, face, "Top") - Vector { x: 4.0 }).length() < 0.6
  }

  expect tab.texts(css(".white-face .title")) == ["House"]
}

test "a flap that's folded back has its line on the red page" {
  tab = open_sheet("square", "e.-1_w.-1.1.1.0.top")
  expect lines_on(tab, :white) == ["1: 3,0 3,8"] and lines_on(tab, :red) == ["2: 7,0 7,8"]
  expect tab.texts(css(".white-face .title")) == ["Your own design"]
}

test "a line that crosses both faces is in two stretches, and each is numbered" {
  tab = open_sheet("square", "e.-2_s.0")
  expect lines_on(tab, :white) == ["1: 2,0 2,8", "2: 4,4 8,4"]
    and lines_on(tab, :red) == ["2: 6,4 8,4"]
  expect where_is(tab, :white, "2").y < 4.0 and where_is(tab, :red, "2").y < 4.0
}

test "a diamond lies straight, with Top at the white page's top left" {
  tab = open_sheet("mountain", written(by_hints("mountain")))
  expect lines_on(tab, :white) == ["1: 0,8 8,0", "3: 6,8 8,6"]
    and lines_on(tab, :red) == ["2: 0,5 3,8"]
  expect number(tab, ".white-face .square", "width") == 150.0
  expect where_is(tab, :white, "Top").length() < 0.6
  expect (where_is(tab, :red, "Top") - Vector { x: 8.0 }).length() < 0.6
  expect [".white-face", ".red-face"].map(it => runs_in(tab, "{it} .pointer")[0][0].x)
    == [17.0, 167.0]
}

test "a fold that's opened again has a line on each face, and loses one when that's undone" {
  tab = open_tab("/?card=square")
  fold(tab, (-7.8, 1.0), (7.8, 1.0))
  tab.click("Lift 1 layer")
  fold(tab, (7.8, 1.0), (-7.8, 1.0))
  tab.click("Open the sheet")
  expect lines_on(tab, :white) == ["1: 4,0 4,8"] and lines_on(tab, :red) == ["2: 4,0 4,8"]
  expect where_is(tab, :white, "1").x < 4.0 and where_is(tab, :red, "2").x > 4.0

  tab.click(role(:link, "Back to the table"))
  for button in ["Undo", "Turn over", "Turn over", "Lift all layers"] { tab.click(button) }
  fold(tab, (4.5, -7.8), (4.5, 7.8))
  tab.click("Open the sheet")
  expect tab.count(css(".step")) == 2 and not tab.has_text(css(".panels"), "Turn over")
  expect lines_on(tab, :white) == ["1: 4,0 4,8"] and lines_on(tab, :red) == ["2: 4,4 8,4"]
}

test "steps that share a stretch each have their number" {
  tab = open_sheet("square", "e.0_w.0.1.1.0.top_e.0")
  expect lines_on(tab, :white) == ["1: 4,0 4,8", "3: 4,0 4,8"]
  expect (where_is(tab, :white, "1") - where_is(tab, :white, "3")).length() > 0.5
}

test "at each step of a card, its lines and numbers are in view, on its crease and its flap" {
  set_time_limit(60s)
  card = cards.deck[each(0..cards.deck.size)]
  folding = solved(card)
  expect_sheet_guides(open_sheet(card.id, written(folding)), folding)
}

test "at each step of any game, at any size, its lines and numbers are in view" (
  opening: Opening,
  tries: [Try; 3],
  size: u8,
) {
  set_time_limit(120s)
  folding = opening.played(tries)
  if folding.fold_count() == 0 { return }
  tab = open_sheet(folding.stance.name, written(folding))
  set_size(tab, "{75 + size % 106}")
  expect_sheet_guides(tab, folding)
}

test "as a browser draws a card's sheet, numbers are 4 mm high or more, and no labels touch" {
  set_time_limit(120s)
  card = cards.deck[each(0..cards.deck.size)]
  tab = open_sheet(card.id, written(solved(card)))
  millimeter = tab.bounding_box(css(".white-face .square")).width / 150.0
  boxes = tab.bounding_boxes(css(".label"))
  for i, text in tab.texts(css(".label")) {
    expect text == "Top" or boxes[i].height >= 4.0 * millimeter
    expect not boxes[..i].any(it => it.overlaps(boxes[i]))
  }
}

test "a number is underlined just if it has a 6 or a 9" {
  set_time_limit(60s)
  tab = open_tab("/?card=square")
  tab.click("Lift 1 layer")
  for _ in 0..4 {
    fold(tab, (-7.8, 1.0), (7.8, 1.0))
    fold(tab, (7.8, 1.0), (-7.8, 1.0))
  }

  fold(tab, (-7.8, 1.0), (7.8, 1.0))
  tab.click("Open the sheet")
  expect tab.texts(css(".white-face .label")).sorted() == ["1", "3", "5", "7", "9", "Top"]
  expect tab.texts(css(".red-face .label")).sorted() == ["2", "4", "6", "8", "Top"]
  expect tab.texts(css(".underlined")).sorted() == ["6", "9"]
}
