import test_tabs { BrowserTab, css, open_blank_tab, open_tab, role, wait }
import ./creases { Bend }
import ./helpers/player {
  advice, booklet_heading, captions, challenge, colors_at, fold, fold_house, on_table,
  open_as_friend, open_draft, open_sheet, remove_step, runs_in,
}
import ./helpers/reader { expect_drawn, follow_booklet }
import ./helpers/samples { Opening, Try, by_hints, card_called, goal_for, is_open_square, written }
import ./helpers/saves { plant, save_in, save_of }
import ./helpers/sheet_reader { expect_sheet_guides, lines_on }
import ./layers

with test_tabs

// The left edge goes in, the top edge down and the bottom edge up, with a turn between each.
const three_hems = "e.-2_turn_s.-3_turn_n.-1"

test "removing a stray fold from the House solves it, with a best of 2" {
  set_time_limit(60s)
  tab = open_tab("/")
  fold(tab, (7.8, 7.8), (4.0, 4.0))
  fold_house(tab)
  tab.click("Open the sheet")
  expect booklet_heading(tab) == "Your own design, in 3 folds"
  remove_step(tab, 1)
  expect booklet_heading(tab) == "House, in 2 folds"
    and tab.texts(css(".step-number")) == ["1", "2"]
  expect captions(tab)[..2] == [
    "Fold down and to the right. The flap is 53 mm deep.",
    "Fold down and to the left. The flap is 53 mm deep.",
  ]

  valleys = runs_in(tab, ".pattern .valley")
  expect valleys.size == 16 and valleys.all(ends => ends.all(it => it.x.abs() == it.y + 8.0))
  expect tab.texts(css(".legend li")) == ["Valley fold", "Shows red", "Shows white"]

  tab.click("Back to the table")
  for _ in 0..2 {
    expect advice(tab) == "That’s the picture, in 2 folds." and tab.is_visible("1 of 12 folded")
    expect save_in(tab).contains(`"fewest_folds":{"house":2}`)
    tab.reload()
  }
}

test "two turns that come together are left out of the diagrams, but Undo still has both" {
  tab = open_sheet("square", three_hems)
  remove_step(tab, 2)
  expect captions(tab) == [
    "Fold to the right. The flap is 38 mm deep.",
    "Fold all the layers up. The flap is 56 mm deep.",
    "It’s done, and measures 113 by 94 mm.",
  ]
  expect tab.count(css(".turn-sign")) == 0
  expect save_in(tab).contains(`"e.-2_turn_turn_n.-1"`)
}

test "the folds after a removed one stay on their own faces" {
  tab = open_sheet("square", three_hems)
  remove_step(tab, 1)
  expect captions(tab) == [
    "Turn over from side to side. Fold down. The flap is 19 mm deep.",
    "Turn over from side to side. Fold up. The flap is 56 mm deep.",
    "It’s done, and measures 150 by 75 mm.",
  ]
  expect lines_on(tab, :red) == ["1: 0,1 8,1"] and lines_on(tab, :white) == ["2: 0,5 8,5"]
}

test "a turn that was marked on the last step passes to the finished picture" {
  tab = open_sheet("square", "e.-2_turn_s.-3")
  remove_step(tab, 2)
  expect captions(tab)[1] == "Turn over from side to side. It’s done, and measures 113 by 150 mm."
}

test "a crease keeps its place on the table, and a new challenge deals what's left" {
  tab = open_sheet("square", "e.-2_e.0")
  expect captions(tab)[..2].all(it => it.ends_with("The flap is 38 mm deep."))
  remove_step(tab, 1)
  expect captions(tab)
    == ["Fold to the right. The flap is 75 mm deep.", "It’s done, and measures 75 by 150 mm."]
  expect lines_on(tab, :white) == ["1: 4,0 4,8"] and lines_on(tab, :red).is_empty()

  expect challenge(tab) == "square_e.0"
  friend = open_as_friend("square_e.0")
  expect friend.is_visible("Par 1")
  expect colors_at(friend, ".goal-card svg > g", [(-1.0, 0.5), (1.0, 0.5), (7.0, 0.5)]) == ".rr"
}

test "a fold of the top layer keeps its Lift and its pinch" {
  set_time_limit(60s)
  tab = open_tab("/?card=square")
  fold(tab, (1.0, 7.8), (1.0, 4.2))
  fold(tab, (-7.8, 1.0), (4.0, 1.0))
  tab.click("Lift 1 layer")
  fold(tab, (3.8, -1.0), (0.2, -1.0))
  tab.click("Open the sheet")
  expect captions(tab)[3] == "It’s done, and measures 94 by 131 mm."
  remove_step(tab, 1)
  expect captions(tab) == [
    "Fold to the right. The flap is 56 mm deep.",
    "Lift the top layer at the dot, and fold it to the left. The flap is 19 mm deep.",
    "It’s done, and measures 94 by 150 mm.",
  ]
}

test "a fold that's left fewer layers than its Lift takes those, and keeps its Lift" {
  tab = open_sheet("square", "e.0_w.-3.2.3.0.top")
  remove_step(tab, 1)
  expect captions(tab)[0]
    == "Lift the top layer at the dot, and fold it to the left. The flap is 19 mm deep."
  expect save_in(tab).contains(`"w.-3.2.3.0.top"`)
}

// The left edge goes in, the paper is folded where that edge landed, and the right edge goes in.
// There's one layer at the last pinch, and there would be two without the first fold.
fn fold_thrice(first_lift: Str, last_lift: Str) -> BrowserTab {
  tab = open_tab("/?card=square")
  tab.click(first_lift)
  fold(tab, (-7.8, 1.0), (0.0, 1.0))
  fold(tab, (-3.8, 1.0), (4.0, 1.0))
  tab.click(last_lift)
  fold(tab, (7.8, 1.0), (4.2, 1.0))
  tab
}

const one_layer_left =
  "Lift the top layer at the dot, and fold it to the left. The flap is 19 mm deep."

const two_layers_left =
  "Lift the top 2 layers at the dot, and fold them to the left. The flap is 19 mm deep."

test "a fold keeps the Lift that was chosen, through Undo, a reload, Redo and a removal" {
  set_time_limit(60s)
  tab = fold_thrice("Lift 2 layers", "Lift 2 layers")
  if each(false, true) {
    tab.click("Undo")
    tab.reload()
    tab.click("Redo")
  }

  tab.click("Open the sheet")
  expect captions(tab)[2] == one_layer_left
  remove_step(tab, 1)
  expect captions(tab)[1..] == [two_layers_left, "It’s done, and measures 56 by 150 mm."]
}

test "after a removal, a fold takes as many layers as were chosen, or all that are there" {
  set_time_limit(60s)
  (lift, caption, width) =
    each(("Lift 3 layers", two_layers_left, 56), ("Lift 1 layer", one_layer_left, 75))
  tab = fold_thrice("Lift all layers", lift)
  tab.click("Open the sheet")
  remove_step(tab, 1)
  expect captions(tab)[1..] == [caption, "It’s done, and measures {width} by 150 mm."]
}

test "a paper that was saved with fewer layers than were chosen keeps that number" {
  tab = open_sheet("square", "e.-2.1.-4.0.left_e.0.2.-2.0.left_w.-3.1.3.0.right")
  remove_step(tab, 1)
  expect captions(tab)[1..] == [one_layer_left, "It’s done, and measures 75 by 150 mm."]
}

test "declining changes nothing, and accepting reaches another tab and forgets Redo" {
  tab = open_draft("square", "e.-2_s.-3_n.-1")
  other = open_tab("/?card=square&view=opened")
  tab.click("Undo")
  tab.click("Open the sheet")
  before = save_in(tab)
  tab.click("Remove step 1")
  if each(false, true) { tab.click("Keep it") } else { tab.press("escape") }
  expect tab.count(css(".step")) == 2 and save_in(tab) == before
  tab.click("Back to the table")
  expect tab.is_enabled("Redo")

  tab.click("Open the sheet")
  remove_step(tab, 1)
  for it in [tab, other] {
    expect captions(it)
      == ["Fold down. The flap is 19 mm deep.", "It’s done, and measures 150 by 131 mm."]
    it.click("Back to the table")
    expect it.is_disabled("Redo")
  }

  tab.click("Undo")
  expect tab.is_disabled("Undo") and on_table(tab, [(-7.0, -7.5), (7.0, 7.5)]) == "ww"
}

test "a step that a later fold needs stays, and a notice says which and why" {
  (moves, number, why) = each(
    ("e.2_turn_s.0_e.-5", 1, "miss the paper"),
    ("e.0_w.0.1.1.0.top_s.0.1.1.-1.top", 2, "tear the paper"),
    ("e.-1_w.1.1.1.0.top_w.-1.1.3.0.top", 2, "pass through a layer"),
  )
  tab = open_draft("square", "{moves}_turn")
  tab.click("Undo")
  tab.click("Open the sheet")
  before = (captions(tab), save_in(tab))
  tab.click("Remove step {number}")
  expect tab.is_visible("Step {number} can’t be removed. Without it, step 3 would {why}.")
  expect not tab.is_visible("Yes, remove it") and (captions(tab), save_in(tab)) == before

  remove_step(tab, 3)
  remove_step(tab, number)
  expect tab.count(css(".step")) == 1
}

test "a sheet that's still opening shows the new creases at once, and doesn't open again" {
  tab = open_sheet("square", three_hems)
  wait(200ms)
  tab.click("Remove step 1")
  expect tab.count(css("#sheet .flap")) == 1
  tab.click("Yes, remove it")
  for _ in 0..3 {
    expect tab.count(css("#sheet .flap")) == 0 and tab.count(css(".pattern")) == 1
    wait(200ms)
  }
}

test "a friend's card keeps its picture, its par and its hints" {
  id = "square_e.-2_s.-3"
  tab = open_sheet(id, "e.-2_s.-3")
  remove_step(tab, 2)
  expect booklet_heading(tab) == "Your own design, in 1 fold"
  tab.click("Back to the table")
  expect tab.address().ends_with("card={id}") and tab.is_visible("Par 2")
  expect colors_at(tab, ".goal-card svg > g", [(5.0, -7.5), (5.0, -5.5), (5.0, 0.5)]) == ".rw"
  tab.click("Hint")
  expect advice(tab) == "Fold all the layers down."

  tab.click("Open the sheet")
  remove_step(tab, 1)
  tab.click("Back to the table")
  expect tab.attribute(role(:button, "Hint"), "aria-pressed") == "false"
}

fn tab_to(tab: BrowserTab, target: Str) {
  for _ in 0..20 {
    if tab.is_focused(target) { return }
    tab.press("tab")
  }

  panic("Tab doesn't reach it")
}

fn remove_by_keys(tab: BrowserTab, number: Int) {
  tab_to(tab, "Remove step {number}")
  tab.press("enter")
  tab_to(tab, "Yes, remove it")
  tab.press("enter")
}

test "removing the Mountain's last step by keys keeps its best, and Hint gives that fold" {
  set_time_limit(60s)
  tab = open_draft("mountain", written(by_hints("mountain")))
  for button in ["Undo", "Redo", "Open the sheet"] { tab.click(button) }
  third = captions(tab)[2]
  expect tab.is_visible("Remove step 3")
  tab.set_printing(true)
  expect [1, 2, 3].all(number => not tab.is_visible("Remove step {number}"))
  tab.set_printing(false)

  remove_by_keys(tab, 3)
  expect booklet_heading(tab) == "Your own design, in 2 folds" and tab.is_focused("Remove step 2")
  tab.click("Back to the table")
  expect tab.attribute(css("#award-mountain"), "aria-label") == "Folded in 3, and par is 3"
  tab.click("Hint")
  expect third.starts_with("{advice(tab)} The flap is")
}

test "the focus goes to the step that has the number now, the last step or the heading" {
  set_time_limit(60s)
  tab = open_sheet("square", three_hems)
  tab.click("Remove step 2")
  tab.press("escape")
  expect tab.is_focused("Remove step 2")
  remove_by_keys(tab, 2)
  expect tab.is_focused("Remove step 2")
  remove_by_keys(tab, 2)
  expect tab.is_focused("Remove step 1")
  remove_by_keys(tab, 1)
  expect tab.is_focused(css(".booklet h2")) and tab.bounding_box(css(".booklet h2")).y >= 0.0
}

fn open_on_phone(moves: Str) -> BrowserTab {
  tab = open_blank_tab()
  tab.add_touch_screen()
  tab.resize(320, 600)
  plant(tab, save_of([("square", moves)]))
  tab.visit("/?card=square&view=opened")
  tab
}

test "on a phone, removing the only fold leaves nothing to draw, and the sheet red side up" {
  set_time_limit(60s)
  tab = open_on_phone("turn_e.0")
  tab.tap("Remove step 1")
  tab.tap("Yes, remove it")
  expect tab.is_visible("There’s nothing to draw yet. Go back to the table, and make a fold.")
  expect tab.is_disabled("Print a sheet to fold") and captions(tab).is_empty()
  tab.tap("Back to the table")
  expect on_table(tab, [(-7.0, -7.5), (7.0, 7.5)]) == "rr"
}

test "each button is below its drawing and caption, and fits its column on a small phone" {
  set_time_limit(60s)
  tab = open_on_phone(three_hems)
  if each(false, true) { tab.resize(1280, 800) }
  expect not tab.overflows_horizontally(css("html"))
  buttons = tab.bounding_boxes(css(".step button"))
  expect buttons.size == 3 and buttons.all(it => it.height >= 24.0)
  for part in [".step > svg[role='img']", ".step figcaption"] {
    for i, box in tab.bounding_boxes(css(part)) {
      expect buttons[i].y >= box.y + box.height and buttons[i].width <= box.width
    }
  }
}

test "if another tab changes the paper while the question is open, nothing is removed" {
  tab = open_sheet("square", "e.-2_s.-3_n.-1")
  other = open_tab("/?card=square&view=opened")
  tab.click("Remove step {each(2, 3)}")
  if each(false, true) {
    remove_step(other, 1)
  } else {
    other.click("Back to the table")
    other.click(each("Turn over", "Undo"))
  }

  before = save_in(other)
  tab.click("Yes, remove it")
  expect save_in(tab) == before
  expect tab.is_visible("The paper has changed in another tab, so nothing was removed.")
  expect tab.count(css(".step button:focus")) == 1
}

test "a move on another card doesn't stop a removal, and isn't lost to it" {
  tab = open_sheet("square", "e.-2_s.-3")
  tab.click("Remove step 1")
  open_tab("/?card=fox").click("Turn over")
  tab.click("Yes, remove it")
  expect save_in(tab).contains(`"drafts":{"square":"s.-3","fox":"turn"}`)
}

test "keys change nothing while the question is open, and going back declines it" {
  tab = open_sheet("square", three_hems)
  before = save_in(tab)
  tab.click("Remove step 1")
  for key in ["t", "ctrl+z"] { tab.press(key) }
  tab.back()
  expect not tab.is_visible("Yes, remove it") and save_in(tab) == before
}

test "a notice isn't printed" {
  set_time_limit(60s)
  tab = open_sheet("square", "e.2_turn_s.0_e.-5")
  notice = "Step 1 can’t be removed. Without it, step 3 would miss the paper."
  tab.click("Remove step 1")
  expect tab.is_visible(notice)
  tab.set_printing(true)
  expect not tab.is_visible(notice)
}

test "after any removal, every part of the page shows the game that skipped that fold" (
  opening: Opening,
  tries: [Try; 2],
  choice: u8,
) {
  set_time_limit(120s)
  folding = opening.played(tries)
  if folding.fold_count() < 2 { return }
  (stance, number) = (folding.stance, 1 + Int(choice) % folding.fold_count())
  tab = open_sheet(stance.name, written(folding))
  before = save_in(tab)
  tab.click("Remove step {number}")
  shorter = folding.without_fold(number) catch _ {
    expect not tab.is_visible("Yes, remove it") and save_in(tab) == before
    return
  }

  tab.click("Yes, remove it")
  by_hand = follow_booklet(tab, stance)
  expect by_hand.paper == shorter.paper and by_hand.fold_count() == folding.fold_count() - 1
  expect_sheet_guides(tab, shorter)
  for bend in Bend.all {
    edges = creases.pattern(by_hand).filter((_, it) => it == bend).keys()
    expect tab.attribute(css(".pattern .{bend.name}"), "d") == layers.flat_lines(edges, stance)
  }

  shared = challenge(tab)
  expect (shared is none) == is_open_square(shorter)
  if shared is some(id) {
    expect goal_for(card_called(id)).picture.colors == shorter.paper.colors()
  }

  tab.click("Back to the table")
  expect_drawn(tab, "#table .resting", shorter.paper, stance)
}
