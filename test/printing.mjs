#!/usr/bin/env node
// Prints the opened sheet to PDF in Chromium. A page test can apply the print styles, but it can't
// see what reaches the paper, where an animation is caught at whatever point it has got to,
// and where the sheet to fold has to come out at its true size.
import assert from "node:assert/strict"
import { spawn } from "node:child_process"
import { once } from "node:events"
import { mkdtempSync, readFileSync, rmSync } from "node:fs"
import { createServer } from "node:http"
import { tmpdir } from "node:os"
import { extname, join } from "node:path"
import { inflateSync } from "node:zlib"

const millimetersPerPoint = 25.4 / 72
const a4 = { paperWidth: 210 / 25.4, paperHeight: 297 / 25.4 }
const letter = { paperWidth: 8.5, paperHeight: 11 }

const types = { ".html": "text/html", ".css": "text/css", ".js": "text/javascript" }
const site = createServer((request, response) => {
  const path = new URL(request.url, origin).pathname.replace(/^\/$/, "/index.html")
  try {
    const body = readFileSync(join(process.env.SITE, path))
    response.writeHead(200, { "content-type": types[extname(path)] ?? "" }).end(body)
  } catch {
    response.writeHead(404).end()
  }
})

await once(site.listen(0, "127.0.0.1"), "listening")
const origin = `http://127.0.0.1:${site.address().port}`

// It opens nothing but this site, and its sandbox won't start in a container.
const profile = mkdtempSync(join(tmpdir(), "printing-"))
const chromium = spawn(
  process.env.CHROME_PATH ?? "chromium",
  ["--headless", "--no-sandbox", "--remote-debugging-pipe", `--user-data-dir=${profile}`],
  { stdio: ["ignore", "ignore", "pipe", "pipe", "pipe"], timeout: 120_000 },
)

// Chromium takes and sends messages in JSON, each of which ends in a zero byte.
const waiting = []
let unread = "", sessionId
chromium.stdio[4].setEncoding("utf8").on("data", text => {
  const messages = (unread + text).split("\0")
  unread = messages.pop()
  for (const message of messages.map(it => JSON.parse(it))) waiting[message.id]?.(message)
})

// Its helpers go on writing to the profile after it exits, until they let go of its standard error.
chromium.stderr.resume()
const exited = once(chromium, "close")

async function call(method, params) {
  const reply = new Promise(resolve => {
    const id = waiting.push(resolve) - 1
    chromium.stdio[3].write(JSON.stringify({ id, sessionId, method, params }) + "\0")
  })

  const { result, error } = await Promise.race([reply, exited.then(() => ({ error: "exited" }))])
  assert.ifError(error)
  return result
}

async function until(expression) {
  const isTrue = async () =>
    (await call("Runtime.evaluate", { expression: `!!(${expression})` })).result.value
  while (!await isTrue()) await new Promise(resolve => setTimeout(resolve, 10))
}

async function print(paper) {
  const { data } = await call("Page.printToPDF", { generateTaggedPDF: false, ...paper })
  return Buffer.from(data, "base64").toString("latin1")
}

const unpack = packed => inflateSync(Buffer.from(packed, "latin1")).toString("latin1")

function allCommandsOf(pdf) {
  return [...pdf.matchAll(/FlateDecode[^>]*>> stream\n(.*?)\nendstream/gs)]
    .map(([, packed]) => unpack(packed))
    .join("")
}

// Each page's own drawing commands, and its size in millimeters.
function pagesOf(pdf) {
  const pages = pdf.matchAll(/MediaBox \[0 0 (\S+) (\S+)\].*?Contents (\d+) 0 R/gs)
  return [...pages].map(([, width, height, id]) => {
    const [, packed] = pdf.match(new RegExp(`\n${id} 0 obj[^>]*>> stream\n(.*?)\nendstream`, "s"))
    const commands = unpack(packed)
    return { width: width * millimetersPerPoint, height: height * millimetersPerPoint, commands }
  })
}

// Opens the sheet of a folded Gem, and gives the printout's drawing commands once `moment` is true.
async function printWhen(moment) {
  await call("Page.navigate", { url: `${origin}/?card=gem` })
  await until(`document.querySelector("a.open")`)
  await call("Runtime.evaluate", { expression: `document.querySelector("a.open").click()` })
  await until(moment)
  return allCommandsOf(await print())
}

// Where the square's outline falls, in millimeters from the page's top left corner.
function squareOn({ commands }) {
  const outline = commands.match(/(\S+) (\S+) (\S+) (\S+) re\nS\n/)
  const transforms = [...commands.slice(0, outline.index).matchAll(/(\S+) 0 0 \S+ (\S+) (\S+) cm/g)]
  const dot = transforms[0][1] * millimetersPerPoint
  const [scale, left, top] = transforms.at(-1).slice(1).map(it => it * dot)
  const [x, y, width, height] = outline.slice(1).map(it => it * scale)
  return { left: left + x, top: top + y, width, height, scale }
}

function assertNear(found, wanted, within, what) {
  assert.ok(Math.abs(found - wanted) <= within, `${what} is ${found} mm, and not ${wanted}`)
}

// Enters the size and presses the button. The browser's dialog would never be answered.
async function chooseSheet(size) {
  await call("Runtime.evaluate", {
    expression: `{
      window.asked = false
      window.print = () => window.asked = !!document.querySelector(".to-fold.chosen")
      const field = document.querySelector("#paper-size")
      field.value = ${size}
      field.dispatchEvent(new Event("change", { bubbles: true }))
      document.querySelector(".to-fold button").focus()
    }`,
  })

  await call("Input.dispatchKeyEvent", { type: "keyDown", key: "Enter", text: "\r" })
  await call("Input.dispatchKeyEvent", { type: "keyUp", key: "Enter" })
  await until("window.asked")
}

async function checkSheet(size, paper) {
  await chooseSheet(size)
  const pages = pagesOf(await print(paper))
  assert.equal(pages.length, 2)
  const isRed = page => /\.878\d* \.254\d* \.184\d* rg/.test(page.commands)
  assert.deepEqual(pages.map(isRed), [false, true])

  const [front, back] = pages.map(squareOn)
  for (const square of [front, back]) {
    assertNear(square.width, size, 0.05, "the square's width")
    assertNear(square.height, size, 0.05, "the square's height")
    assert.ok(square.left > 10 && square.top + size < pages[0].height - 10, "it's in the margin")
  }

  // Chromium rounds the margins and the drawing's place to a pixel, which is about 0.26 mm.
  assertNear(back.top, front.top, 0.05, "the red face's top")
  assertNear(pages[1].width - back.left - size, front.left, 0.53, "the flipped red face's left")
  const [, from, to] = pages[0].commands.match(/(\S+) \S+ m\n(\S+) \S+ l\n/)
  assertNear((to - from) * front.scale, 100, 0.05, "the bar")
}

// The legend has one stroke in the mountain folds' red, and the sheet has the other.
const hasCreases = printout => printout.match(/\.702\d* \.133\d* \.058\d* RG/g)?.length === 2

try {
  const { targetId } = await call("Target.createTarget", { url: "about:blank" })
  sessionId = (await call("Target.attachToTarget", { targetId, flatten: true })).sessionId
  const saved = JSON.stringify({
    drafts: {
      gem: "se.-4_se.0_turn_e.-1_s.-1_turn",
      "checkered-flag": "se.1_s.3_turn_e.-2_turn_n.-7_turn_nw.-5.4.-1.5.right_turn_e.1_turn_e.-4_turn",
    },
  })
  await call("Page.enable")
  await call("Page.addScriptToEvaluateOnNewDocument", {
    source: `localStorage.setItem("both-sides", ${JSON.stringify(saved)})`,
  })

  const atRest = await printWhen(
    `document.querySelector(".pattern") && !document.getAnimations().length`,
  )
  assert.ok(hasCreases(atRest), "a printout of the open sheet has no creases")

  // Whatever is moving on the screen, the printout is the same, stroke for stroke.
  const moments = {
    "as the sheet starts to open": `document.querySelector("#sheet")`,
    "when it's partly open": `document.querySelector("#sheet .resting .layer, .pattern")`,
    "as the creases appear": `document.querySelector(".pattern")`,
  }
  const unlike = []
  for (const [name, moment] of Object.entries(moments)) {
    if (await printWhen(moment) !== atRest) unlike.push(name)
  }

  assert.deepEqual(unlike, [], `the printout differs ${unlike.join(", and ")}`)

  for (const paper of [a4, letter]) {
    for (const size of [75, 180, 150]) await checkSheet(size, paper)
  }

  const afterward = allCommandsOf(await print())
  assert.ok(afterward === atRest, "the next printout isn't the diagrams and the creases again")

  // The card that has the most to say still takes a page for its diagrams and one for its creases.
  await call("Page.navigate", { url: `${origin}/?card=checkered-flag&view=opened` })
  await until(`document.querySelectorAll(".step").length === 7`)
  for (const paper of [a4, letter]) assert.equal(pagesOf(await print(paper)).length, 2)
} finally {
  site.close()
  chromium.kill()
  await exited
  rmSync(profile, { recursive: true })
}
