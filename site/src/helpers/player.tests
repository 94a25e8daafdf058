// Helpers that play as a person would, by dragging the paper and looking at the drawings.
import test_tabs { BrowserTab, css, open_tab, wait }
import ../screen { Frame, Vector }
import ./saves { open_with, save_of }

// The runs of points in a path, each from one M to the next.
pub fn runs_in(tab: BrowserTab, selector: Str) -> List<List<Vector>> {
  path = tab.attribute(css(selector), "d") else panic("it isn't a path")
  runs = path.replace("Z", "").replace("Q", "").split('M').list().filter(run => not run.is_empty())
  runs.map(run => run.split(' ').list().map(read_point))
}

fn read_point(text: Str) -> Vector {
  (x, some(y)) = text.cut(',') else panic("a point has no comma")
  Vector {
    x: x.to_float() else panic("x isn't a number"),
    y: y.to_float() else panic("y isn't a number"),
  }
}

pub fn number(tab: BrowserTab, selector: Str, name: Str) -> F64 {
  tab.attribute(css(selector), name)?.to_float() else panic("it isn't a number")
}

// The part of the table that an SVG shows.
pub fn frame_shown(tab: BrowserTab, selector: Str) -> Frame {
  box = tab.attribute(css(selector), "viewBox") else panic("it isn't an SVG")
  numbers = box.split(' ').list().filter_map(word => word.to_float())
  [x, y, size, _] = numbers else panic("a viewBox has four numbers")
  Frame { center: Vector { x, y } + size / 2.0, size }
}

pub fn is_inside(point: Vector, corners: [Vector]) -> Bool {
  turns = [0, 1, 2].map(i => (corners[(i + 1) % 3] - corners[i]).sideways().dot(point - corners[i]))
  turns.all(turn => turn >= 0.0) or turns.all(turn => turn <= 0.0)
}

// What's painted last at each point of the drawing in `group`: r for red, w for white, or a dot.
pub fn colors_at(tab: BrowserTab, group: Str, points: [(F64, F64)]) -> Text {
  var seen = List.filled(points.size, "."[..])
  for n in 1..=tab.count(css("{group} > .layer")) {
    layer = "{group} > .layer:nth-child({n})"
    letter = if tab.count(css("{layer}.red")) == 1 { "r" } else { "w" }
    triangles = runs_in(tab, "{layer} .fill")
    for i, (x, y) in points {
      if triangles.any(corners => is_inside(Vector { x, y }, corners)) { seen[i] = letter }
    }
  }

  seen.join("")
}

pub fn on_table(tab: BrowserTab, points: [(F64, F64)]) -> Text {
  settle()
  colors_at(tab, "#table .resting", points)
}

pub fn hold(tab: BrowserTab, from: (F64, F64), to: (F64, F64)) {
  settle()
  tab.point_at(css("#table"), from.0, from.1)
  tab.pointer_down()
  tab.point_at(css("#table"), to.0, to.1)
}

pub fn fold(tab: BrowserTab, from: (F64, F64), to: (F64, F64)) {
  hold(tab, from, to)
  tab.pointer_up()
}

pub fn advice(tab: BrowserTab) -> Text { tab.texts(css(".advice")).join("") }

// The number of folds, and then the likeness if there's a card.
pub fn figures(tab: BrowserTab) -> List<Text> { tab.texts(css(".figures dd")) }

pub fn booklet_heading(tab: BrowserTab) -> Text {
  [heading] = tab.texts(css(".booklet h2")) else panic("there isn't just one")
  heading
}

pub fn captions(tab: BrowserTab) -> List<Text> { tab.texts(css("figcaption")) }

// Waits for a move to finish playing out.
pub fn settle() { wait(600ms) }

pub fn fold_house(tab: BrowserTab) {
  fold(tab, (-7.8, -7.8), (0.0, 0.0))
  fold(tab, (7.8, -7.8), (0.0, 0.0))
}

// Opens a card on which these moves have already been made.
pub fn open_draft(card: Str, moves: Str) -> BrowserTab {
  open_with(save_of([(card, moves)]), "/?card={card}")
}

pub fn open_sheet(card: Str, moves: Str) -> BrowserTab {
  tab = open_draft(card, moves)
  tab.click("Open the sheet")
  tab
}

pub fn set_size(tab: BrowserTab, entry: Str) {
  tab.type("Side of your paper", entry)
  tab.press("enter")
}

pub fn remove_step(tab: BrowserTab, step: Int) {
  tab.click("Remove step {step}")
  tab.click("Yes, remove it")
}

// Presses the button, and gives the id of the card in the link that's then on the clipboard.
pub fn challenge(tab: BrowserTab) -> Text? {
  tab.click("Challenge a friend")
  (_, some(id)) = (try tab.copied()).cut_text("/?card=") else panic("it isn't a link to a card")
  "{id}"
}

// Opens that link in a browser that has saved nothing.
pub fn open_as_friend(id: Str) -> BrowserTab { open_tab("/?card={id}", browser: "friend") }
