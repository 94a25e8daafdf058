// Drives Chromium by its debugging protocol.
import assert from "node:assert/strict"
import { spawn } from "node:child_process"
import { once } from "node:events"
import { mkdtempSync, rmSync } from "node:fs"
import { tmpdir } from "node:os"
import { join } from "node:path"

export function launch() {
  // It opens nothing but this site, and its sandbox won't start in a container.
  const profile = mkdtempSync(join(tmpdir(), "printing-"))
  const chromium = spawn(
    process.env.CHROME_PATH ?? "chromium",
    ["--headless", "--no-sandbox", "--remote-debugging-pipe", `--user-data-dir=${profile}`],
    { stdio: ["ignore", "ignore", "pipe", "pipe", "pipe"], timeout: 120_000 },
  )

  // Its helpers go on writing to the profile after it exits, until they let go of its standard
  // error.
  chromium.stderr.resume()
  const exited = once(chromium, "close")
  const call = connect(chromium, exited)

  return {
    openTab: () => openTab(call),
    async close() {
      chromium.kill()
      await exited
      rmSync(profile, { recursive: true })
    },
  }
}

// Chromium takes and sends messages in JSON, each of which ends in a zero byte.
function connect(chromium, exited) {
  const waiting = []
  let unread = ""
  chromium.stdio[4].setEncoding("utf8").on("data", text => {
    const messages = (unread + text).split("\0")
    unread = messages.pop()
    for (const message of messages.map(it => JSON.parse(it))) waiting[message.id]?.(message)
  })

  return async (method, params, sessionId) => {
    const reply = new Promise(resolve => {
      const id = waiting.push(resolve) - 1
      chromium.stdio[3].write(JSON.stringify({ id, sessionId, method, params }) + "\0")
    })

    const { result, error } = await Promise.race([reply, exited.then(() => ({ error: "exited" }))])
    assert.ifError(error)
    return result
  }
}

// Each tab has storage of its own, so it sees nothing that another has saved.
async function openTab(callBrowser) {
  const context = await callBrowser("Target.createBrowserContext")
  const { targetId } = await callBrowser("Target.createTarget", { url: "about:blank", ...context })
  const { sessionId } = await callBrowser("Target.attachToTarget", { targetId, flatten: true })
  const call = (method, params) => callBrowser(method, params, sessionId)
  const run = async expression => (await call("Runtime.evaluate", { expression })).result.value
  await call("Page.enable")

  return {
    run,
    runBeforeEachPage: source => call("Page.addScriptToEvaluateOnNewDocument", { source }),
    visit: url => call("Page.navigate", { url }),
    close: () => callBrowser("Target.disposeBrowserContext", context),

    async until(condition) {
      while (!await run(`!!(${condition})`)) await new Promise(resolve => setTimeout(resolve, 10))
    },

    async pressEnter() {
      await call("Input.dispatchKeyEvent", { type: "keyDown", key: "Enter", text: "\r" })
      await call("Input.dispatchKeyEvent", { type: "keyUp", key: "Enter" })
    },

    async printToPdf(paper) {
      const { data } = await call("Page.printToPDF", { generateTaggedPDF: false, ...paper })
      return Buffer.from(data, "base64").toString("latin1")
    },
  }
}
