import test_tabs { BrowserTab, css, open_tab, role }
import ./cards
import ./folding { Folding }
import ./games { Opening, Try }
import ./notation
import ./paper { Paper, Scrap }
import ./player { fold, fold_house, is_inside, number, open_sheet, runs_in, set_size }

with test_tabs

// What's on a page. Places are counted in the grid's squares, from the square's top left corner.
data Line { step: Int, from: Vector, to: Vector }
data Word { text: Text, at: Vector, height: F64 }
data Page { lines: List<Line>, words: List<Word> }

fn read_page(tab: BrowserTab, face: Side) -> Page {
  svg = ".{face.name}-face"
  corner = Vector { x: number(tab, "{svg} .square", "x"), y: number(tab, "{svg} .square", "y") }
  eighth = number(tab, "{svg} .square", "width") / 8.0
  lines = List.filled_by(tab.count(css("{svg} .fold-line")), i => {
    path = "{svg} .lines > :nth-child({i + 1})"
    ends = runs_in(tab, path)[0].map(it => (it - corner) / eighth)
    step = number(tab, path, "data-step").to_int() else panic("it isn't a step")
    Line { step, from: ends[0], to: ends[1] }
  })

  texts = tab.texts(css("{svg} .label"))
  words = List.filled_by(texts.size, i => {
    text = "{svg} .labels > :nth-child({i + 1})"
    at = Vector { x: number(tab, text, "x"), y: number(tab, text, "y") }
    Word {
      text: texts[i],
      at: (at - corner) / eighth,
      height: number(tab, text, "font-size") / eighth,
    }
  })

  Page { lines, words }
}

fn Line.text(self) -> Text {
  "{@step}: {[@from, @to].map(it => "{it.x.round_to(2)},{it.y.round_to(2)}").sorted().join(" ")}"
}

pub fn lines(tab: BrowserTab, face: Side) -> List<Text> {
  read_page(tab, face).lines.map(it => it.text()).sorted()
}

fn where_is(tab: BrowserTab, face: Side, text: Str) -> Vector {
  [word] =
    read_page(tab, face).words.filter(it => it.text == text) else panic("there isn't just one")
  word.at
}

test "the house has two lines on the white page, each numbered on its corner's side" {
  tab = open_tab("/")
  fold_house(tab)
  tab.click("Open the sheet")
  expect lines(tab, :white) == ["1: 0,4 4,0", "2: 4,0 8,4"] and lines(tab, :red).is_empty()
  (one, two) = (where_is(tab, :white, "1"), where_is(tab, :white, "2"))
  expect 3.5 < one.x + one.y < 4.0 and 4.0 < two.x - two.y < 4.5
  for face in Side.all {
    expect (where_is(tab, face, "Top") - Vector { x: 4.0 }).length() < 0.6
  }

  expect tab.texts(css(".white-face .title")) == ["House"]
}

test "a flap that's folded back has its line on the red page" {
  tab = open_sheet("square", "e.-1_w.-1.1.1.0.top")
  expect lines(tab, :white) == ["1: 3,0 3,8"] and lines(tab, :red) == ["2: 7,0 7,8"]
  expect tab.texts(css(".white-face .title")) == ["Your own design"]
}

test "a line that crosses both faces is in two stretches, and each is numbered" {
  tab = open_sheet("square", "e.-2_s.0")
  expect lines(tab, :white) == ["1: 2,0 2,8", "2: 4,4 8,4"] and lines(tab, :red) == ["2: 6,4 8,4"]
  expect where_is(tab, :white, "2").y < 4.0 and where_is(tab, :red, "2").y < 4.0
}

test "a diamond lies straight, with Top at the white page's top left" {
  tab = open_sheet("mountain", notation.write(games.by_hints("mountain").moves()))
  expect lines(tab, :white) == ["1: 0,8 8,0", "3: 6,8 8,6"] and lines(tab, :red) == ["2: 0,5 3,8"]
  expect number(tab, ".white-face .square", "width") == 150.0
  expect where_is(tab, :white, "Top").length() < 0.6
  expect (where_is(tab, :red, "Top") - Vector { x: 8.0 }).length() < 0.6
  expect [".white-face", ".red-face"].map(it => runs_in(tab, "{it} .pointer")[0][0].x)
    == [17.0, 167.0]
}

test "a fold that's opened again has a line on each face, and loses one when that's undone" {
  tab = open_tab("/?card=square")
  fold(tab, (-7.8, 1.0), (7.8, 1.0))
  tab.click("Lift 1 layer")
  fold(tab, (7.8, 1.0), (-7.8, 1.0))
  tab.click("Open the sheet")
  expect lines(tab, :white) == ["1: 4,0 4,8"] and lines(tab, :red) == ["2: 4,0 4,8"]
  expect where_is(tab, :white, "1").x < 4.0 and where_is(tab, :red, "2").x > 4.0

  tab.click(role(:link, "Back to the table"))
  for button in ["Undo", "Turn over", "Turn over", "Lift all layers"] { tab.click(button) }
  fold(tab, (4.5, -7.8), (4.5, 7.8))
  tab.click("Open the sheet")
  expect tab.count(css(".step")) == 2 and not tab.has_text(css(".panels"), "Turn over")
  expect lines(tab, :white) == ["1: 4,0 4,8"] and lines(tab, :red) == ["2: 4,4 8,4"]
}

test "steps that share a stretch each have their number" {
  tab = open_sheet("square", "e.0_w.0.1.1.0.top_e.0")
  expect lines(tab, :white) == ["1: 4,0 4,8", "3: 4,0 4,8"]
  expect (where_is(tab, :white, "1") - where_is(tab, :white, "3")).length() > 0.5
}

// Where a point of the sheet comes out, when the second page is printed on the back of the first.
fn printed_at(home: Point, face: Side) -> Vector {
  across = F64(home.x + 8) / 2.0
  Vector { x: if face == :white { across } else { 8.0 - across }, y: F64(home.y + 8) / 2.0 }
}

fn Line.has(self, point: Vector) -> Bool {
  (point - @from).length() + (point - @to).length() < (@to - @from).length() + 0.001
}

fn Word.is_on(self, scrap: Scrap) -> Bool {
  corners = scrap.home.corners().map(it => printed_at(it, scrap.side_up()))
  (x, y) = (0.3 * F64(@text.size) * @height, 0.5 * @height)
  [(x, y), (x, -y), (-x, y), (-x, -y)].all(
    ((x2, y2)) => is_inside(@at + Vector { x: x2, y: y2 }, corners)
  )
}

// The scraps that are in view and move, each with the side of it that stays where it is.
fn hinges(before: Paper, after: Paper) -> List<(Scrap, List<Point>)> {
  ends_at = Map.of(after.scraps.flat_map(it => it.pins()), pin => (pin.home, pin.place))
  Map
    .of(before.scraps, it => (it.tile.spot(), it))
    .values()
    .map(
      top => (top, top.pins().filter(pin => ends_at[pin.home] == pin.place).map(pin => pin.home))
    )
    .filter(((_, still)) => still.size == 2)
}

// Folds the printed square, and expects each step's lines and numbers to be just those that it
// needs.
pub fn expect_sheet_guides(tab: BrowserTab, folding: Folding) {
  for face in Side.all {
    page = read_page(tab, face)
    expect page.words.size == page.lines.size + 1
    expect page.lines.all(it => 1 <= it.step <= folding.fold_count())
    for i, step in folding.steps.filter(it => it.move != :turn_over) {
      own = page.lines.filter(it => it.step == i + 1)
      wanted = hinges(step.before, step.after(folding.stance))
        .filter(((top, _)) => top.side_up() == face)
        .map(((top, still)) => (top, printed_at(still[0], face), printed_at(still[1], face)))

      expect wanted.all(((_, from, to)) => own.any(it => it.has(from) and it.has(to)))
      length = wanted.sum(((_, from, to)) => (to - from).length())
      expect (own.sum(it => (it.to - it.from).length()) - length).abs() < 0.01
      for line in own {
        expect wanted.any(
          ((top, from, to)) => line.has(from)
            and line.has(to)
            and page.words.any(it => it.text == "{i + 1}" and it.is_on(top))
        )
      }
    }
  }
}

test "at each step of a card, its lines and numbers are in view, on its crease and its flap" {
  set_time_limit(60s)
  card = cards.deck[each(0..cards.deck.size)]
  folding = Folding.of(card.stance, card.goal?.solution else [])
  expect_sheet_guides(open_sheet(card.id, notation.write(folding.moves())), folding)
}

test "at each step of any game, at any size, its lines and numbers are in view" (
  opening: Opening,
  tries: [Try; 3],
  size: u8,
) {
  set_time_limit(120s)
  var folding = opening.made()
  for attempt in tries { attempt.play(edit folding) }
  if folding.fold_count() == 0 { return }
  tab = open_sheet(folding.stance.name, notation.write(folding.moves()))
  set_size(tab, "{75 + size % 106}")
  expect_sheet_guides(tab, folding)
}

test "as a browser draws a card's sheet, numbers are 4 mm high or more, and no labels touch" {
  set_time_limit(120s)
  card = cards.deck[each(0..cards.deck.size)]
  tab = open_sheet(card.id, notation.write(card.goal?.solution else []))
  millimeter = tab.bounding_box(css(".white-face .square")).width / 150.0
  boxes = tab.bounding_boxes(css(".label"))
  for i, text in tab.texts(css(".label")) {
    expect text == "Top" or boxes[i].height >= 4.0 * millimeter
    expect not boxes[..i].any(it => it.overlaps(boxes[i]))
  }
}

test "a number is underlined just if it has a 6 or a 9" {
  set_time_limit(60s)
  tab = open_tab("/?card=square")
  tab.click("Lift 1 layer")
  for _ in 0..4 {
    fold(tab, (-7.8, 1.0), (7.8, 1.0))
    fold(tab, (7.8, 1.0), (-7.8, 1.0))
  }

  fold(tab, (-7.8, 1.0), (7.8, 1.0))
  tab.click("Open the sheet")
  expect tab.texts(css(".white-face .label")).sorted() == ["1", "3", "5", "7", "9", "Top"]
  expect tab.texts(css(".red-face .label")).sorted() == ["2", "4", "6", "8", "Top"]
  expect tab.texts(css(".underlined")).sorted() == ["6", "9"]
}
