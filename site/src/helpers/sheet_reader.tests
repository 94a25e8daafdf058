// Helpers that read the two printed pages of the sheet to fold.
import test_tabs { BrowserTab, css }
import ../folding { Folding }
import ../grid { Point }
import ../paper { Paper, Scrap, Side }
import ../screen { Vector }
import ./player { is_inside, number, runs_in }

// What's on a page. Places are counted in the grid's squares, from the square's top left corner.
data Line { step: Int, from: Vector, to: Vector }
data Word { text: Text, at: Vector, height: F64 }
data Page { lines: List<Line>, words: List<Word> }

fn read_page(tab: BrowserTab, face: Side) -> Page {
  svg = ".{face.name}-face"
  corner = Vector { x: number(tab, "{svg} .square", "x"), y: number(tab, "{svg} .square", "y") }
  eighth = number(tab, "{svg} .square", "width") / 8.0
  lines = List.filled_by(tab.count(css("{svg} .fold-line")), i => {
    path = "{svg} .lines > :nth-child({i + 1})"
    ends = runs_in(tab, path)[0].map(it => (it - corner) / eighth)
    step = number(tab, path, "data-step").to_int() else panic("it isn't a step")
    Line { step, from: ends[0], to: ends[1] }
  })

  texts = tab.texts(css("{svg} .label"))
  words = List.filled_by(texts.size, i => {
    text = "{svg} .labels > :nth-child({i + 1})"
    at = Vector { x: number(tab, text, "x"), y: number(tab, text, "y") }
    Word {
      text: texts[i],
      at: (at - corner) / eighth,
      height: number(tab, text, "font-size") / eighth,
    }
  })

  Page { lines, words }
}

fn Line.text(self) -> Text {
  "{@step}: {[@from, @to].map(it => "{it.x.round_to(2)},{it.y.round_to(2)}").sorted().join(" ")}"
}

pub fn lines_on(tab: BrowserTab, face: Side) -> List<Text> {
  read_page(tab, face).lines.map(it => it.text()).sorted()
}

pub fn where_is(tab: BrowserTab, face: Side, text: Str) -> Vector {
  [word] =
    read_page(tab, face).words.filter(it => it.text == text) else panic("there isn't just one")
  word.at
}

// Where a point of the sheet comes out, when the second page is printed on the back of the first.
fn printed_at(home: Point, face: Side) -> Vector {
  across = F64(home.x + 8) / 2.0
  Vector { x: if face == :white { across } else { 8.0 - across }, y: F64(home.y + 8) / 2.0 }
}

fn Line.has(self, point: Vector) -> Bool {
  (point - @from).length() + (point - @to).length() < (@to - @from).length() + 0.001
}

fn Word.is_on(self, scrap: Scrap) -> Bool {
  corners = scrap.home.corners().map(it => printed_at(it, scrap.side_up()))
  (x, y) = (0.3 * F64(@text.size) * @height, 0.5 * @height)
  [(x, y), (x, -y), (-x, y), (-x, -y)].all(
    ((x2, y2)) => is_inside(@at + Vector { x: x2, y: y2 }, corners)
  )
}

// The scraps that are in view and move, each with the side of it that stays where it is.
fn hinges(before: Paper, after: Paper) -> List<(Scrap, List<Point>)> {
  ends_at = Map.of(after.scraps.flat_map(it => it.pins()), pin => (pin.home, pin.place))
  Map
    .of(before.scraps, it => (it.tile.spot(), it))
    .values()
    .map(
      top => (top, top.pins().filter(pin => ends_at[pin.home] == pin.place).map(pin => pin.home))
    )
    .filter(((_, still)) => still.size == 2)
}

// Folds the printed square, and expects each step's lines and numbers to be just those that it
// needs.
pub fn expect_sheet_guides(tab: BrowserTab, folding: Folding) {
  for face in Side.all {
    page = read_page(tab, face)
    expect page.words.size == page.lines.size + 1
    expect page.lines.all(it => 1 <= it.step <= folding.fold_count())
    for i, step in folding.steps.filter(it => it.move != :turn_over) {
      own = page.lines.filter(it => it.step == i + 1)
      wanted = hinges(step.before, step.after(folding.stance))
        .filter(((top, _)) => top.side_up() == face)
        .map(((top, still)) => (top, printed_at(still[0], face), printed_at(still[1], face)))

      expect wanted.all(((_, from, to)) => own.any(it => it.has(from) and it.has(to)))
      length = wanted.sum(((_, from, to)) => (to - from).length())
      expect (own.sum(it => (it.to - it.from).length()) - length).abs() < 0.01
      for line in own {
        expect wanted.any(
          ((top, from, to)) => line.has(from)
            and line.has(to)
            and page.words.any(it => it.text == "{i + 1}" and it.is_on(top))
        )
      }
    }
  }
}
