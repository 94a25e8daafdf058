#!/usr/bin/env node
// Prints the opened sheet to PDF in Chromium. A page test can apply the print styles, but it can't
// see what reaches the paper, where an animation is caught at whatever point it has got to,
// where the pages break, and where the sheet to fold has to come out at its true size.
import assert from "node:assert/strict"
import { after, test } from "node:test"
import { launch } from "./support/browser.mjs"
import { contentOf, pagesOf } from "./support/pdf.mjs"
import { serve } from "./support/site.mjs"

const papers = {
  "A4": { paperWidth: 210 / 25.4, paperHeight: 297 / 25.4 },
  "US Letter": { paperWidth: 8.5, paperHeight: 11 },
}

const solutions = {
  "house": "se.-4_sw.-4",
  "gem": "se.-4_se.0_turn_e.-1_s.-1_turn",
  "fox": "se.-2_turn_nw.-3.1.1.1.right_turn_w.-2_n.-2_turn_sw.-4_ne.-4_turn",
  "checkered-flag": "se.1_s.3_turn_e.-2_turn_n.-7_turn_nw.-5.4.-1.5.right_turn_e.1_turn_e.-4_turn",
}

const paperRed = "#e0412f", paperWhite = "#fbf7ee"

// Nothing but the crease pattern and its legend has these colors, or text of this size.
const tints = ["#f6c0b4", "#d6e2f2"]
const creaseColors = { valley: "#1f6fd0", mountain: "#b3220f", reopened: "#8a8478" }
const legendFont = "13.6px"

const panelColor = "#e8eef6"
const captionFont = "12.8px"

const site = await serve(process.env.SITE)
const browser = launch()
after(async () => {
  site.close()
  await browser.close()
})

// A check has a fresh tab, and so doesn't depend on any other.
function check(name, body) {
  test(name, async context => {
    const tab = await browser.openTab()
    context.after(tab.close)
    await body(tab)
  })
}

// Opens a card on which these moves have already been made.
async function openDraft(tab, card, moves, query = "") {
  const saved = JSON.stringify({ drafts: { [card]: moves } })
  await tab.runBeforeEachPage(`localStorage.setItem("both-sides", ${JSON.stringify(saved)})`)
  await tab.visit(`${site.origin}/?card=${card}${query}`)
}

async function openSheet(tab, card, moves = solutions[card]) {
  await openDraft(tab, card, moves, "&view=opened")
  const folds = moves.split("_").filter(it => it !== "turn").length
  await tab.until(`document.querySelectorAll(".step").length === ${folds}`)
}

const atRest = `document.querySelector(".pattern") && !document.getAnimations().length`

// Goes from the Gem's table to its sheet, and prints as soon as `moment` is true.
async function printGemWhen(tab, moment) {
  await openDraft(tab, "gem", solutions.gem)
  await tab.until(`document.querySelector("a.open")`)
  await tab.run(`document.querySelector("a.open").click()`)
  await tab.until(moment)
  return tab.printToPdf()
}

// Enters the size and presses the button. The browser's dialog would never be answered.
async function chooseSheetToFold(tab, size) {
  await tab.run(`{
    window.asked = false
    window.print = () => window.asked = !!document.querySelector(".to-fold.chosen")
    const field = document.querySelector("#paper-size")
    field.value = ${size}
    field.dispatchEvent(new Event("change", { bubbles: true }))
    document.querySelector(".to-fold button").focus()
  }`)

  await tab.pressEnter()
  await tab.until("window.asked")
}

const printPages = async (tab, paper) => pagesOf(await tab.printToPdf(paper))

function assertNear(found, wanted, within, what) {
  assert.ok(Math.abs(found - wanted) <= within, `${what} is ${found} mm, and not ${wanted}`)
}

// Chromium's own margins are 10 mm, less some rounding.
const fitsOn = page => mark =>
  Math.min(mark.left, mark.bottom, page.width - mark.right, page.height - mark.top) > 9

function assertTrueToSize(pages, size, what) {
  const isRed = page => page.marks.some(it => it.fill === paperRed)
  assert.deepEqual(pages.map(isRed), [false, true], `${what}: it isn't a white page and a red one`)

  // The white page's first stroke is the bar, and its second is the square's outline.
  const [[bar, front], [back]] = pages.map(page => page.marks.filter(it => it.stroke))
  assertNear(bar.points[1][0] - bar.points[0][0], 100, 0.05, `${what}: the bar`)
  for (const square of [front, back]) {
    assertNear(square.width, size, 0.05, `${what}: the square's width`)
    assertNear(square.height, size, 0.05, `${what}: the square's height`)
    assert.ok(square.left > 10 && square.bottom > 10, `${what}: the square is in the margin`)
  }

  // Chromium rounds the margins and the drawing's place to a pixel, which is about 0.26 mm.
  assertNear(back.top, front.top, 0.05, `${what}: the red face's top`)
  assertNear(pages[1].width - back.right, front.left, 0.53, `${what}: the flipped red face's left`)
}

function assertPatternIsWhole(pages, what) {
  const isOfPattern = mark =>
    tints.includes(mark.fill)
    || Object.values(creaseColors).includes(mark.stroke)
    || mark.font === legendFont
  const earlier = pages.slice(0, -1).flatMap(page => page.marks), last = pages.at(-1)
  assert.ok(!earlier.some(isOfPattern), `${what}: some of the pattern is before the last page`)
  assert.ok(last.marks.every(fitsOn(last)), `${what}: the last page is cut`)
  const hasLegend = tints.every(tint => last.marks.some(it => it.fill === tint))
    && last.marks.some(it => it.font === legendFont)
  assert.ok(hasLegend, `${what}: the legend isn't all there`)
}

// Each diagram is whole on one page, and has all of its caption below it there.
function assertDiagramsAreWhole(pages, count, what) {
  const isUnder = (line, panel) =>
    line.top < panel.bottom && line.left > panel.left - 1 && line.left < panel.right
  let found = 0
  for (const page of pages) {
    const panels = page.marks.filter(it => it.fill === panelColor)
    const lines = page.marks.filter(it => it.font === captionFont)
    assert.ok([...panels, ...lines].every(fitsOn(page)), `${what}: a diagram is cut`)
    const hasCaption = panel => lines.some(it => isUnder(it, panel) && panel.bottom - it.top < 8)
    assert.ok(panels.every(hasCaption), `${what}: a diagram has no caption`)
    const hasPanel = line => panels.some(panel => isUnder(line, panel))
    assert.ok(lines.every(hasPanel), `${what}: a caption has no diagram`)
    found += panels.length
  }

  assert.equal(found, count, `${what}: there are ${found} diagrams, and not ${count}`)
}

check("the printout has the creases, and is the same whatever is moving on screen", async tab => {
  const still = await printGemWhen(tab, atRest)

  // The legend has one stroke in the mountain folds' color, and the sheet has the other.
  const marks = pagesOf(still).flatMap(page => page.marks)
  assert.equal(marks.filter(it => it.stroke === creaseColors.mountain).length, 2)

  const moments = {
    "as the sheet starts to open": `document.querySelector("#sheet")`,
    "when it's partly open": `document.querySelector("#sheet .resting .layer, .pattern")`,
    "as the creases appear": `document.querySelector(".pattern")`,
  }
  for (const [name, moment] of Object.entries(moments)) {
    assert.ok(contentOf(await printGemWhen(tab, moment)) === contentOf(still), `it differs ${name}`)
  }
})

check("the sheet to fold is true to size, and the next printout is the diagrams", async tab => {
  await openSheet(tab, "gem")
  const before = contentOf(await tab.printToPdf())
  for (const [name, paper] of Object.entries(papers)) {
    for (const size of [75, 180, 150]) {
      await chooseSheetToFold(tab, size)
      assertTrueToSize(await printPages(tab, paper), size, `${size} mm on ${name}`)
    }
  }

  assert.ok(contentOf(await tab.printToPdf()) === before, "it isn't the diagrams again")
})

check("the card with the most to say takes a page of diagrams and one of creases", async tab => {
  await openSheet(tab, "checkered-flag")
  for (const paper of Object.values(papers)) assert.equal((await printPages(tab, paper)).length, 2)
})

check("a card's crease pattern is whole either way up, and full size in portrait", async tab => {
  const portraitWidths = {
    fox: { "A4": 159.7, "US Letter": 164.4 },
    house: { "A4": 149.6, "US Letter": 154 },
  }

  for (const [card, widths] of Object.entries(portraitWidths)) {
    await openSheet(tab, card)
    for (const [name, paper] of Object.entries(papers)) {
      const what = `the ${card} on ${name}`
      const upright = await printPages(tab, paper)
      assert.equal(upright.length, 2)
      assertPatternIsWhole(upright, `${what}, in portrait`)

      // The open sheet is the widest white paper on its page.
      const whites = upright[1].marks.filter(it => it.fill === paperWhite)
      assertNear(Math.max(...whites.map(it => it.width)), widths[name], 0.1, `${what}: the pattern`)

      const sideways = await printPages(tab, { ...paper, landscape: true })
      assertPatternIsWhole(sideways, `${what}, in landscape`)
    }
  }
})

// Rows of diagrams end at every height as a design grows. Each of this one's folds is on the other
// face, so the captions are long, and its legend soon has every kind of crease.
check("no page break cuts a diagram or the crease pattern, however long the design", async tab => {
  const design = "e.0_w.0.1.3.0.top se.-7 se.-7 ne.-7 ne.-7 s.-3 n.-3 e.-3 e.-3 s.-2 n.-2 e.-2 e.-2"
  for (const size of [1, 2, 4, 5, 7, 8, 10, 13]) {
    await openSheet(tab, "square", design.split(" ").slice(0, size).join("_turn_"))
    for (const [name, paper] of Object.entries(papers)) {
      for (const landscape of [false, true]) {
        const pages = await printPages(tab, { ...paper, landscape })
        const what = `${size + 1} folds on ${name}, in ${landscape ? "landscape" : "portrait"}`
        assertDiagramsAreWhole(pages, size + 2, what)
        assertPatternIsWhole(pages, what)
      }
    }
  }
})
