#!/usr/bin/env node
// Prints the opened sheet to PDF in Chromium. A page test can apply the print styles, but it can't
// see what reaches the paper, where an animation is caught at whatever point it has got to.
import assert from "node:assert/strict"
import { spawn } from "node:child_process"
import { once } from "node:events"
import { mkdtempSync, readFileSync, rmSync } from "node:fs"
import { createServer } from "node:http"
import { tmpdir } from "node:os"
import { extname, join } from "node:path"
import { inflateSync } from "node:zlib"

const types = { ".html": "text/html", ".css": "text/css", ".js": "text/javascript" }
const site = createServer((request, response) => {
  const path = new URL(request.url, origin).pathname.replace(/^\/$/, "/index.html")
  try {
    const body = readFileSync(join(process.env.SITE, path))
    response.writeHead(200, { "content-type": types[extname(path)] ?? "" }).end(body)
  } catch {
    response.writeHead(404).end()
  }
})

await once(site.listen(0, "127.0.0.1"), "listening")
const origin = `http://127.0.0.1:${site.address().port}`

// It opens nothing but this site, and its sandbox won't start in a container.
const profile = mkdtempSync(join(tmpdir(), "printing-"))
const chromium = spawn(
  process.env.CHROME_PATH ?? "chromium",
  ["--headless", "--no-sandbox", "--remote-debugging-pipe", `--user-data-dir=${profile}`],
  { stdio: ["ignore", "ignore", "pipe", "pipe", "pipe"], timeout: 120_000 },
)

// Chromium takes and sends messages in JSON, each of which ends in a zero byte.
const waiting = []
let unread = "", sessionId
chromium.stdio[4].setEncoding("utf8").on("data", text => {
  const messages = (unread + text).split("\0")
  unread = messages.pop()
  for (const message of messages.map(it => JSON.parse(it))) waiting[message.id]?.(message)
})

// Its helpers go on writing to the profile after it exits, until they let go of its standard error.
chromium.stderr.resume()
const exited = once(chromium, "close")

async function call(method, params) {
  const reply = new Promise(resolve => {
    const id = waiting.push(resolve) - 1
    chromium.stdio[3].write(JSON.stringify({ id, sessionId, method, params }) + "\0")
  })

  const { result, error } = await Promise.race([reply, exited.then(() => ({ error: "exited" }))])
  assert.ifError(error)
  return result
}

async function until(expression) {
  const isTrue = async () =>
    (await call("Runtime.evaluate", { expression: `!!(${expression})` })).result.value
  while (!await isTrue()) await new Promise(resolve => setTimeout(resolve, 10))
}

// Opens the sheet of a folded Gem, and gives the printout's drawing commands once `moment` is true.
async function printWhen(moment) {
  await call("Page.navigate", { url: `${origin}/?card=gem` })
  await until(`document.querySelector("a.open")`)
  await call("Runtime.evaluate", { expression: `document.querySelector("a.open").click()` })
  await until(moment)
  const { data } = await call("Page.printToPDF", { generateTaggedPDF: false })
  const pdf = Buffer.from(data, "base64").toString("latin1")
  return [...pdf.matchAll(/FlateDecode[^>]*>> stream\n(.*?)\nendstream/gs)]
    .map(([, packed]) => inflateSync(Buffer.from(packed, "latin1")).toString("latin1"))
    .join("")
}

// The legend has one stroke in the mountain folds' red, and the sheet has the other.
const hasCreases = printout => printout.match(/\.702\d* \.133\d* \.058\d* RG/g)?.length === 2

try {
  const { targetId } = await call("Target.createTarget", { url: "about:blank" })
  sessionId = (await call("Target.attachToTarget", { targetId, flatten: true })).sessionId
  const saved = JSON.stringify({ drafts: { gem: "se.-4_se.0_turn_e.-1_s.-1_turn" } })
  await call("Page.enable")
  await call("Page.addScriptToEvaluateOnNewDocument", {
    source: `localStorage.setItem("both-sides", ${JSON.stringify(saved)})`,
  })

  const atRest = await printWhen(
    `document.querySelector(".pattern") && !document.getAnimations().length`,
  )
  assert.ok(hasCreases(atRest), "a printout of the open sheet has no creases")

  // Whatever is moving on the screen, the printout is the same, stroke for stroke.
  const moments = {
    "as the sheet starts to open": `document.querySelector("#sheet")`,
    "when it's partly open": `document.querySelector("#sheet .resting .layer, .pattern")`,
    "as the creases appear": `document.querySelector(".pattern")`,
  }
  const unlike = []
  for (const [name, moment] of Object.entries(moments)) {
    if (await printWhen(moment) !== atRest) unlike.push(name)
  }

  assert.deepEqual(unlike, [], `the printout differs ${unlike.join(", and ")}`)
} finally {
  site.close()
  chromium.kill()
  await exited
  rmSync(profile, { recursive: true })
}
