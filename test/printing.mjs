#!/usr/bin/env node
// Prints the opened sheet to PDF in Chromium. A page test can apply the print styles, but it can't
// see what reaches the paper, where an animation is caught at whatever point it has got to,
// where the pages break, and where the sheet to fold has to come out at its true size.
import assert from "node:assert/strict"
import { spawn } from "node:child_process"
import { once } from "node:events"
import { mkdtempSync, readFileSync, rmSync } from "node:fs"
import { createServer } from "node:http"
import { tmpdir } from "node:os"
import { extname, join } from "node:path"
import { inflateSync } from "node:zlib"

const millimetersPerPoint = 25.4 / 72
const a4 = { paperWidth: 210 / 25.4, paperHeight: 297 / 25.4 }
const letter = { paperWidth: 8.5, paperHeight: 11 }

const types = { ".html": "text/html", ".css": "text/css", ".js": "text/javascript" }
const site = createServer((request, response) => {
  const path = new URL(request.url, origin).pathname.replace(/^\/$/, "/index.html")
  try {
    const body = readFileSync(join(process.env.SITE, path))
    response.writeHead(200, { "content-type": types[extname(path)] ?? "" }).end(body)
  } catch {
    response.writeHead(404).end()
  }
})

await once(site.listen(0, "127.0.0.1"), "listening")
const origin = `http://127.0.0.1:${site.address().port}`

// It opens nothing but this site, and its sandbox won't start in a container.
const profile = mkdtempSync(join(tmpdir(), "printing-"))
const chromium = spawn(
  process.env.CHROME_PATH ?? "chromium",
  ["--headless", "--no-sandbox", "--remote-debugging-pipe", `--user-data-dir=${profile}`],
  { stdio: ["ignore", "ignore", "pipe", "pipe", "pipe"], timeout: 120_000 },
)

// Chromium takes and sends messages in JSON, each of which ends in a zero byte.
const waiting = []
let unread = "", sessionId
chromium.stdio[4].setEncoding("utf8").on("data", text => {
  const messages = (unread + text).split("\0")
  unread = messages.pop()
  for (const message of messages.map(it => JSON.parse(it))) waiting[message.id]?.(message)
})

// Its helpers go on writing to the profile after it exits, until they let go of its standard error.
chromium.stderr.resume()
const exited = once(chromium, "close")

async function call(method, params) {
  const reply = new Promise(resolve => {
    const id = waiting.push(resolve) - 1
    chromium.stdio[3].write(JSON.stringify({ id, sessionId, method, params }) + "\0")
  })

  const { result, error } = await Promise.race([reply, exited.then(() => ({ error: "exited" }))])
  assert.ifError(error)
  return result
}

async function until(expression) {
  const isTrue = async () =>
    (await call("Runtime.evaluate", { expression: `!!(${expression})` })).result.value
  while (!await isTrue()) await new Promise(resolve => setTimeout(resolve, 10))
}

async function print(paper) {
  const { data } = await call("Page.printToPDF", { generateTaggedPDF: false, ...paper })
  return Buffer.from(data, "base64").toString("latin1")
}

const unpack = packed => inflateSync(Buffer.from(packed, "latin1")).toString("latin1")

function allCommandsOf(pdf) {
  return [...pdf.matchAll(/FlateDecode[^>]*>> stream\n(.*?)\nendstream/gs)]
    .map(([, packed]) => unpack(packed))
    .join("")
}

function streamOf(pdf, id) {
  return unpack(pdf.match(new RegExp(`\n${id} 0 obj.*?>> stream\n(.*?)\nendstream`, "s"))[1])
}

// Each page's own drawing commands, and its size in millimeters.
function pagesOf(pdf) {
  const pages = pdf.matchAll(/MediaBox \[0 0 (\S+) (\S+)\].*?Contents (\d+) 0 R/gs)
  return [...pages].map(([, width, height, id]) => {
    const commands = streamOf(pdf, id)
    return { width: width * millimetersPerPoint, height: height * millimetersPerPoint, commands }
  })
}

// Every shape and line of text in the commands, with its color or its font's size, and its box in
// millimeters from the page's bottom left corner. What a page break cuts is there in full.
function marksIn(pdf, commands, outer = [millimetersPerPoint, 0, 0, millimetersPerPoint, 0, 0]) {
  const marks = [], earlier = []
  let state = { matrix: outer }, points = []
  const place = (x, y) => {
    const [a, b, c, d, e, f] = state.matrix
    return [a * x + c * y + e, b * x + d * y + f]
  }

  const mark = (kind, corners) => {
    const [xs, ys] = [0, 1].map(axis => corners.map(it => it[axis]))
    const [left, right] = [Math.min(...xs), Math.max(...xs)]
    marks.push({ kind, left, right, bottom: Math.min(...ys), top: Math.max(...ys) })
  }

  const hex = part => Math.round(part * 255).toString(16).padStart(2, "0")
  for (const line of commands.split("\n")) {
    const words = line.split(" "), n = words.map(Number)
    switch (words.at(-1)) {
      case "q": earlier.push({ ...state }); break
      case "Q": state = earlier.pop(); break
      case "cm": {
        const [a, b, c, d] = state.matrix
        const turn = (x, y) => [a * x + c * y, b * x + d * y]
        state.matrix = [...turn(n[0], n[1]), ...turn(n[2], n[3]), ...place(n[4], n[5])]
        break
      }
      case "rg": state.color = `#${n.slice(-4, -1).map(hex).join("")}`; break
      case "Tf": state.font = `${n[1].toFixed(1)}px`; break
      case "Tm": mark(state.font, [place(n[4], n[5])]); break
      case "m": case "l": case "c": points.push(place(n.at(-3), n.at(-2))); break
      case "re": points.push(place(n[0], n[1]), place(n[0] + n[2], n[1] + n[3])); break
      case "f": case "f*": case "S": mark(state.color, points.splice(0)); break
      case "n": points = []; break
      case "Do": marks.push(...marksIn(pdf, streamOf(pdf, words[0].slice(2)), state.matrix))
    }
  }

  return marks
}

// Opens the sheet of a folded Gem, and gives the printout's drawing commands once `moment` is true.
async function printWhen(moment) {
  await call("Page.navigate", { url: `${origin}/?card=gem` })
  await until(`document.querySelector("a.open")`)
  await call("Runtime.evaluate", { expression: `document.querySelector("a.open").click()` })
  await until(moment)
  return allCommandsOf(await print())
}

// Where the square's outline falls, in millimeters from the page's top left corner.
function squareOn({ commands }) {
  const outline = commands.match(/(\S+) (\S+) (\S+) (\S+) re\nS\n/)
  const transforms = [...commands.slice(0, outline.index).matchAll(/(\S+) 0 0 \S+ (\S+) (\S+) cm/g)]
  const dot = transforms[0][1] * millimetersPerPoint
  const [scale, left, top] = transforms.at(-1).slice(1).map(it => it * dot)
  const [x, y, width, height] = outline.slice(1).map(it => it * scale)
  return { left: left + x, top: top + y, width, height, scale }
}

function assertNear(found, wanted, within, what) {
  assert.ok(Math.abs(found - wanted) <= within, `${what} is ${found} mm, and not ${wanted}`)
}

// Enters the size and presses the button. The browser's dialog would never be answered.
async function chooseSheet(size) {
  await call("Runtime.evaluate", {
    expression: `{
      window.asked = false
      window.print = () => window.asked = !!document.querySelector(".to-fold.chosen")
      const field = document.querySelector("#paper-size")
      field.value = ${size}
      field.dispatchEvent(new Event("change", { bubbles: true }))
      document.querySelector(".to-fold button").focus()
    }`,
  })

  await call("Input.dispatchKeyEvent", { type: "keyDown", key: "Enter", text: "\r" })
  await call("Input.dispatchKeyEvent", { type: "keyUp", key: "Enter" })
  await until("window.asked")
}

async function checkSheet(size, paper) {
  await chooseSheet(size)
  const pages = pagesOf(await print(paper))
  assert.equal(pages.length, 2)
  const isRed = page => /\.878\d* \.254\d* \.184\d* rg/.test(page.commands)
  assert.deepEqual(pages.map(isRed), [false, true])

  const [front, back] = pages.map(squareOn)
  for (const square of [front, back]) {
    assertNear(square.width, size, 0.05, "the square's width")
    assertNear(square.height, size, 0.05, "the square's height")
    assert.ok(square.left > 10 && square.top + size < pages[0].height - 10, "it's in the margin")
  }

  // Chromium rounds the margins and the drawing's place to a pixel, which is about 0.26 mm.
  assertNear(back.top, front.top, 0.05, "the red face's top")
  assertNear(pages[1].width - back.left - size, front.left, 0.53, "the flipped red face's left")
  const [, from, to] = pages[0].commands.match(/(\S+) \S+ m\n(\S+) \S+ l\n/)
  assertNear((to - from) * front.scale, 100, 0.05, "the bar")
}

async function openSheet(card, moves) {
  const saved = JSON.stringify({ drafts: { [card]: moves } })
  await call("Page.addScriptToEvaluateOnNewDocument", {
    source: `localStorage.setItem("both-sides", ${JSON.stringify(saved)})`,
  })

  const folds = moves.split("_").filter(it => it !== "turn").length
  await call("Page.navigate", { url: `${origin}/?card=${card}&view=opened` })
  await until(`document.querySelectorAll(".step").length === ${folds}`)
}

// Nothing but the crease pattern and its legend has these colors, or text of this size.
const tints = ["#f6c0b4", "#d6e2f2"]
const creaseColors = ["#1f6fd0", "#b3220f", "#8a8478"]
const legendFont = "13.6px"

const panelColor = "#e8eef6"
const captionFont = "12.8px"

// Chromium's own margins are 10 mm, less some rounding.
const fitsOn = page => mark =>
  Math.min(mark.left, mark.bottom, page.width - mark.right, page.height - mark.top) > 9

async function printMarks(paper) {
  const pdf = await print(paper)
  return pagesOf(pdf).map(page => ({ ...page, marks: marksIn(pdf, page.commands) }))
}

function checkPattern(pages, what) {
  const kinds = [...tints, ...creaseColors, legendFont]
  const found = pages.map(page => page.marks.filter(it => kinds.includes(it.kind)))
  const last = found.pop()
  assert.equal(found.flat().length, 0, `${what}: some of the pattern is before the last page`)
  assert.ok(pages.at(-1).marks.every(fitsOn(pages.at(-1))), `${what}: the last page is cut`)
  for (const kind of [...tints, legendFont]) {
    assert.ok(last.some(it => it.kind === kind), `${what}: the legend isn't all there`)
  }
}

// Each diagram is whole on one page, and has all of its caption below it there.
function checkDiagrams(pages, count, what) {
  const isUnder = (line, panel) =>
    line.top < panel.bottom && line.left > panel.left - 1 && line.left < panel.right
  let found = 0
  for (const page of pages) {
    const panels = page.marks.filter(it => it.kind === panelColor)
    const lines = page.marks.filter(it => it.kind === captionFont)
    assert.ok([...panels, ...lines].every(fitsOn(page)), `${what}: a diagram is cut`)
    const hasCaption = panel => lines.some(it => isUnder(it, panel) && panel.bottom - it.top < 8)
    assert.ok(panels.every(hasCaption), `${what}: a diagram has no caption`)
    const hasPanel = line => panels.some(panel => isUnder(line, panel))
    assert.ok(lines.every(hasPanel), `${what}: a caption has no diagram`)
    found += panels.length
  }

  assert.equal(found, count, `${what}: there are ${found} diagrams, and not ${count}`)
}

// The open sheet is the widest white paper on its page.
const patternWidth = page =>
  Math.max(...page.marks.filter(it => it.kind === "#fbf7ee").map(it => it.right - it.left))

// The legend has one stroke in the mountain folds' red, and the sheet has the other.
const hasCreases = printout => printout.match(/\.702\d* \.133\d* \.058\d* RG/g)?.length === 2

try {
  const { targetId } = await call("Target.createTarget", { url: "about:blank" })
  sessionId = (await call("Target.attachToTarget", { targetId, flatten: true })).sessionId
  const saved = JSON.stringify({
    drafts: {
      gem: "se.-4_se.0_turn_e.-1_s.-1_turn",
      "checkered-flag": "se.1_s.3_turn_e.-2_turn_n.-7_turn_nw.-5.4.-1.5.right_turn_e.1_turn_e.-4_turn",
    },
  })
  await call("Page.enable")
  await call("Page.addScriptToEvaluateOnNewDocument", {
    source: `localStorage.setItem("both-sides", ${JSON.stringify(saved)})`,
  })

  const atRest = await printWhen(
    `document.querySelector(".pattern") && !document.getAnimations().length`,
  )
  assert.ok(hasCreases(atRest), "a printout of the open sheet has no creases")

  // Whatever is moving on the screen, the printout is the same, stroke for stroke.
  const moments = {
    "as the sheet starts to open": `document.querySelector("#sheet")`,
    "when it's partly open": `document.querySelector("#sheet .resting .layer, .pattern")`,
    "as the creases appear": `document.querySelector(".pattern")`,
  }
  const unlike = []
  for (const [name, moment] of Object.entries(moments)) {
    if (await printWhen(moment) !== atRest) unlike.push(name)
  }

  assert.deepEqual(unlike, [], `the printout differs ${unlike.join(", and ")}`)

  for (const paper of [a4, letter]) {
    for (const size of [75, 180, 150]) await checkSheet(size, paper)
  }

  const afterward = allCommandsOf(await print())
  assert.ok(afterward === atRest, "the next printout isn't the diagrams and the creases again")

  // The card that has the most to say still takes a page for its diagrams and one for its creases.
  await call("Page.navigate", { url: `${origin}/?card=checkered-flag&view=opened` })
  await until(`document.querySelectorAll(".step").length === 7`)
  for (const paper of [a4, letter]) assert.equal(pagesOf(await print(paper)).length, 2)

  // Each has its pattern's width in portrait, on A4 and on US Letter.
  const solutions = [
    ["fox", "se.-2_turn_nw.-3.1.1.1.right_turn_w.-2_n.-2_turn_sw.-4_ne.-4_turn", [159.7, 164.4]],
    ["house", "se.-4_sw.-4", [149.6, 154]],
  ]
  for (const [card, moves, widths] of solutions) {
    await openSheet(card, moves)
    for (const [i, paper] of [a4, letter].entries()) {
      const upright = await printMarks(paper)
      assert.equal(upright.length, 2)
      checkPattern(upright, `the ${card} in portrait`)
      assertNear(patternWidth(upright[1]), widths[i], 0.1, `the ${card}'s pattern`)
      checkPattern(await printMarks({ ...paper, landscape: true }), `the ${card} in landscape`)
    }
  }

  // Rows of diagrams end at every height as a design grows. Each of this one's folds is on the
  // other face, so the captions are long, and its legend soon has every kind of crease.
  const design = "e.0_w.0.1.3.0.top se.-7 se.-7 ne.-7 ne.-7 s.-3 n.-3 e.-3 e.-3 s.-2 n.-2 e.-2 e.-2"
  for (const size of [1, 2, 4, 5, 7, 8, 10, 13]) {
    await openSheet("square", design.split(" ").slice(0, size).join("_turn_"))
    for (const [name, paper] of Object.entries({ a4, letter })) {
      for (const landscape of [false, true]) {
        const pages = await printMarks({ ...paper, landscape })
        const what = `${size + 1} folds on ${name}, in ${landscape ? "landscape" : "portrait"}`
        checkDiagrams(pages, size + 2, what)
        checkPattern(pages, what)
      }
    }
  }
} finally {
  site.close()
  chromium.kill()
  await exited
  rmSync(profile, { recursive: true })
}
