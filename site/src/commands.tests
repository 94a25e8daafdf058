import test_tabs { BrowserTab, css, open_tab, role, wait }
import ./folding { Stance }
import ./grid { Quarter, Spot }
import ./helpers/player {
  advice, captions, figures, fold, frame_shown, hold, is_inside, number, on_table, open_draft,
}
import ./helpers/samples { Opening, Try, written }
import ./screen { Vector }

with test_tabs

fn press_times(tab: BrowserTab, key: Str, times: Int) {
  for _ in 0..times { tab.press(key) }
}

test "a fold can be made with the keyboard alone" {
  tab = open_tab("/")
  tab.focus(css("#table"))
  press_times(tab, "left", 8)
  tab.press("enter")
  press_times(tab, "right", 8)
  tab.press("enter")
  expect on_table(tab, [(-5.0, 0.5), (-3.0, 0.5), (1.0, 0.5)]) == ".rw"
  tab.press("ctrl+z")
  expect on_table(tab, [(-5.0, 0.5)]) == "w"
  tab.press("ctrl+shift+z")
  tab.press("t")
  expect on_table(tab, [(-5.0, 0.5), (3.0, 0.5), (5.0, 0.5)]) == "rr."
}

test "a flap that's held by the keyboard is put back when the focus leaves" {
  tab = open_tab("/")
  tab.focus(css("#table"))
  tab.press("enter")
  press_times(tab, "down", 4)
  expect tab.count(css(".flap")) == 1
  tab.press("tab")
  expect tab.count(css(".flap")) == 0 and tab.is_disabled("Undo")
}

test "Escape, or an undo, in the middle of a drag drops it" {
  tab = open_draft("house", "turn")
  hold(tab, (-7.8, 1.0), (0.0, 1.0))
  tab.press(each("escape", "ctrl+z"))
  tab.point_at(css("#table"), 2.0, 1.0)
  tab.pointer_up()
  expect figures(tab)[0] == "0"
}

test "the layers can be changed in the middle of a drag" {
  tab = open_draft("house", "e.0")
  hold(tab, (7.8, 1.0), (4.0, 1.0))
  tab.press("1")
  tab.pointer_up()
  expect on_table(tab, [(5.0, 0.5), (7.0, 0.5)]) == "ww"
}

test "the keys leave the paper alone while the sheet is open, or the help is" {
  tab = open_draft("house", "se.-4_sw.-4")
  tab.click("Help")
  tab.press("t")
  expect tab.is_visible(role(:dialog, "How to play"))
  tab.press("escape")
  expect not tab.is_visible(role(:dialog, "How to play"))
  tab.click("Open the sheet")
  tab.press("ctrl+z")
  expect tab.texts(css("h2")) == ["House, in 2 folds", "A sheet to fold"]
}

test "a blank sheet has no hint to give, and no card to compare" {
  tab = open_tab("/?card=square")
  tab.press(each("h", "c"))
  expect advice(tab) == "Drag a corner or an edge to where you want it."
}

test "one more layer can be asked for until there are no more" {
  tab = open_draft("square", "e.0_e.2_e.3")
  tab.press("3")
  press_times(tab, "m", 2)
  expect tab.value("Lift more layers") == "5"
  press_times(tab, "m", 9)
  expect tab.value("Lift more layers") == "8"
}

test "one more than All is All, and a Lift stays chosen when the paper gets thinner than it" {
  set_time_limit(60s)
  tab = open_tab("/?card=square")
  fold(tab, (-7.8, 1.0), (7.8, 1.0))
  fold(tab, (4.5, -7.8), (4.5, 7.8))
  tab.press("m")
  expect tab.attribute("Lift all layers", "aria-pressed") == "true"
  tab.press("2")
  press_times(tab, "m", 3)
  expect tab.value("Lift more layers") == "4"
  press_times(tab, "ctrl+z", 2)
  expect tab.is_disabled("Undo") and tab.value("Lift more layers") == "4"

  fold(tab, (-7.8, 1.0), (0.0, 1.0))
  tab.press("a")
  expect tab.attribute("Lift all layers", "aria-pressed") == "true"
  expect tab.is_disabled("Lift more layers")
  tab.click("Open the sheet")
  expect captions(tab)[0]
    == "Lift the top layer at the dot, and fold it to the right. The flap is 38 mm deep."
}

test "the keyboard can still fold a packet that's been turned over far from where the sheet began" {
  tab = open_draft("square", "e.3_e.5")
  tab.focus(css("#table"))
  tab.press("right")
  tab.press("t")
  press_times(tab, "left", 5)
  tab.press("enter")
  press_times(tab, "left", 2)
  tab.press("enter")
  expect figures(tab) == ["3"]
}

table Arrow | dx: F64 | dy: F64 {
  left      | -1.0    | 0.0
  right     | 1.0     | 0.0
  up        | 0.0     | -1.0
  down      | 0.0     | 1.0
}

table Key | chord: Str {
  enter   | "enter"
  escape  | "escape"
  turn    | "t"
  undo    | "ctrl+z"
  redo    | "ctrl+shift+z"
}

fn cursor(tab: BrowserTab) -> Vector {
  Vector { x: number(tab, ".cursor", "cx"), y: number(tab, ".cursor", "cy") }
}

test "whatever is pressed, an empty hand is in sight, and moves unless it's at the table's edge" (
  opening: Opening,
  attempt: Try,
  presses: [(Arrow, u8, Key); 3],
) {
  set_time_limit(60s)
  folding = opening.played([attempt])
  tab = open_draft(folding.stance.name, written(folding))
  tab.set_frame_rate(2)
  tab.focus(css("#table"))
  tab.press("up")
  for (arrow, times, key) in presses {
    way = Vector { x: arrow.dx, y: arrow.dy }
    (before, frame) = (cursor(tab), frame_shown(tab, "#table"))
    press_times(tab, arrow.name, 1 + times % 12)
    if frame.has(before + way) { expect (cursor(tab) - before).dot(way) > 0.0 }
    tab.press(key.chord)
    wait(2s)
    expect tab.count(css(".holding")) == 1 or frame_shown(tab, "#table").has(cursor(tab))
  }
}

// Takes the hand as near to the target as the arrow keys will, first without Shift and then with
// it.
fn walk_to(tab: BrowserTab, target: Vector) {
  tab.focus(css("#table"))
  tab.press("up")
  for (held, near_enough) in [("", 0.75), ("shift+", 0.18)] {
    for arrow in Arrow.all {
      loop {
        before = cursor(tab)
        if (target - before).dot(Vector { x: arrow.dx, y: arrow.dy }) < near_enough { break }
        tab.press("{held}{arrow.name}")
        if cursor(tab) == before { break }
      }
    }
  }
}

test "the keyboard can fold a tip that's only one tile wide" {
  tab = open_draft("square", "se.-2.1.0.-4.top_sw.1.2.0.-2.right_turn_s.2.4.1.1.bottom")
  tab.type("Lift more layers", "4")
  walk_to(tab, Vector { x: 3.0, y: 8.4 })
  expect tab.texts(css(".gauge p")) == ["5 layers here"]
  for key in ["enter", "up", "enter"] { tab.press(key) }
  expect figures(tab) == ["4"]
}

test "the keys can put the hand inside any tile, clear of its sides" {
  // The grid is the same in every square, so this tries each tile of the corners and the center.
  (column, row) = each((-4, -4), (3, -4), (-4, 3), (3, 3), (0, 0))
  tile = Spot { column, row, quarter: Quarter.all[each(0..4)] }.tile()
  stance = each(Stance.square, Stance.diamond)
  tab = open_tab("/?card={stance.name}")
  walk_to(tab, screen.middle_of(tile, stance))
  corners = screen.corners_of([tile], stance)
  for arrow in Arrow.all {
    expect is_inside(cursor(tab) + Vector { x: arrow.dx, y: arrow.dy } * 0.05, corners)
  }
}
