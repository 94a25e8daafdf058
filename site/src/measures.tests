import test_tabs { BrowserTab, open_tab }
import ./helpers/player { captions, fold_house, open_sheet, set_size }
import ./helpers/samples { Opening, Try, by_hints, written }
import ./helpers/yardstick

test "every length is rounded to the nearest millimeter at every size, halves up" {
  for size in 75..=300 {
    for steps in 0..=32 {
      expect Length { steps, is_diagonal: false }.millimeters(size) == (steps * size + 8) / 16
      expect Length { steps, is_diagonal: true }.millimeters(size)
        == yardstick.rounded(F64(steps) / F64(2).sqrt(), size)
    }
  }
}

test "in any game, the measures are those of a plain model" (
  opening: Opening,
  tries: [Try; 4],
  size: PaperSize,
) {
  set_time_limit(60s)
  folding = opening.played(tries)
  for step in folding.steps {
    :fold(made) = step.move else continue
    expect depth(made, step.before).millimeters(size)
      == yardstick.depth(step.before, step.after(folding.stance), size)
  }

  (width, height) = extent(folding.paper, folding.stance)
  expect (width.millimeters(size), height.millimeters(size))
    == yardstick.width_and_height(folding.paper, folding.stance, size)
}

fn depths(tab: BrowserTab) -> List<Int> {
  captions(tab)
    .filter_map(it => it.cut_text(" The flap is ").1?.strip_suffix(" mm deep.")?.to_int())
}

test "the house's flaps are measured at the size that's in use" with test_tabs {
  tab = open_tab("/")
  fold_house(tab)
  tab.click("Open the sheet")
  expect captions(tab) == [
    "Fold down and to the right. The flap is 53 mm deep.",
    "Fold down and to the left. The flap is 53 mm deep.",
    "It’s done, and measures 150 by 150 mm.",
  ]

  for entry in ["74", "301", "12.5", ""] {
    set_size(tab, entry)
    expect depths(tab) == [53, 53]
  }

  for (size, deep) in [(200, 71), (75, 27), (300, 106)] {
    set_size(tab, "{size}")
    expect depths(tab) == [deep, deep]
    expect captions(tab)[2] == "It’s done, and measures {size} by {size} mm."
  }
}

test "paper that stays doesn't count toward a flap's depth" with test_tabs {
  tab = open_sheet("square", "e.-1_w.-1.1.1.0.top")
  expect depths(tab) == [56, 19] and captions(tab)[2] == "It’s done, and measures 94 by 150 mm."
}

test "half a millimeter is rounded up" with test_tabs {
  tab = open_sheet("square", "e.-2_s.0")
  expect depths(tab) == [38, 75] and captions(tab)[2] == "It’s done, and measures 113 by 75 mm."
}

test "a flap that's opened again is as deep as it was" with test_tabs {
  expect depths(open_sheet("square", "e.0_w.0.1.1.0.top")) == [75, 75]
}

test "a diamond is measured as it's drawn" with test_tabs {
  tab = open_sheet("mountain", written(by_hints("mountain")))
  expect depths(tab) == [106, 40, 27]
  expect captions(tab)[3] == "It’s done, and measures 212 by 106 mm."
}

test "the flag's captions say which way to turn over" with test_tabs {
  tab = open_sheet("checkered-flag", written(by_hints("checkered-flag")))
  expect depths(tab) == [119, 113, 56, 38, 40, 75, 19]
  expect captions(tab)[2]
    == "Turn over from side to side. Fold all the layers to the right. The flap is 56 mm deep."
  expect captions(tab)[7] == "Turn over from side to side. It’s done, and measures 56 by 75 mm."
}
