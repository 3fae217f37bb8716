#!/usr/bin/env node
// Resets the graphics under the built page, and expects it to look as it did, with no help.
// A page test can't do that, so this drives Chromium through DevTools.
import assert from "node:assert/strict"
import { spawn } from "node:child_process"
import { once } from "node:events"
import { mkdtemp, readFile, rm } from "node:fs/promises"
import { createServer } from "node:http"
import { tmpdir } from "node:os"
import { extname, join } from "node:path"
import { setTimeout as sleep } from "node:timers/promises"

const types = { ".html": "text/html", ".js": "text/javascript", ".css": "text/css", ".svg": "image/svg+xml" }
const server = createServer(async (request, response) => {
  const path = request.url == "/" ? "index.html" : request.url
  const body = await readFile(join(process.env.SITE, path)).catch(() => null)
  response.writeHead(body ? 200 : 404, { "content-type": types[extname(path)] ?? "text/plain" }).end(body)
}).listen(0, "127.0.0.1")
await once(server, "listening")

// The canvases go on a GPU that's drawn in software. Chromium won't start as root with its sandbox.
const profile = await mkdtemp(join(tmpdir(), "orchard-"))
const chromium = spawn(
  process.env.CHROME_PATH ?? process.env.CHROME ?? "chromium",
  [
    "--headless", "--remote-debugging-pipe", `--user-data-dir=${profile}`,
    "--enable-gpu", "--use-gl=angle", "--use-angle=swiftshader", "--enable-unsafe-swiftshader",
    "--ignore-gpu-blocklist", "--enable-gpu-rasterization", "--force-prefers-reduced-motion",
    ...process.getuid?.() == 0 ? ["--no-sandbox"] : [],
  ],
  { stdio: ["ignore", "ignore", "ignore", "pipe", "pipe"], timeout: 300_000 },
)
const closed = once(chromium, "exit")

const waiting = new Map()
let unread = ""
chromium.stdio[4].setEncoding("utf8").on("data", text => {
  const messages = (unread + text).split("\0")
  unread = messages.pop()
  for (const message of messages.map(JSON.parse)) waiting.get(message.id)?.(message)
})

async function send(method, params = {}, sessionId = undefined) {
  const id = waiting.size + 1
  chromium.stdio[3].write(JSON.stringify({ id, method, params, sessionId }) + "\0")
  const reply = await Promise.race([new Promise(resolve => waiting.set(id, resolve)), closed])
  assert(reply.result, `${method} failed: ${JSON.stringify(reply)}`)
  return reply.result
}

const { targetId } = await send("Target.createTarget", { url: "about:blank" })
const { sessionId } = await send("Target.attachToTarget", { targetId, flatten: true })

async function in_page(work, ...values) {
  const expression = `(${work})(...${JSON.stringify(values)})`
  const reply = await send("Runtime.evaluate", { expression, returnByValue: true, awaitPromise: true }, sessionId)
  assert(!reply.exceptionDetails, JSON.stringify(reply.exceptionDetails))
  return reply.result.value
}

async function press(key) {
  for (const type of ["keyDown", "keyUp"]) await send("Input.dispatchKeyEvent", { type, key }, sessionId)
}

async function eventually(what, holds) {
  const deadline = Date.now() + 40_000
  while (!await holds()) {
    assert(Date.now() < deadline, `it never happened that ${what}`)
    await sleep(250)
  }
}

// The pixels of each canvas on the page. They're read from a copy, since a canvas that's often read
// is taken off the GPU.
const pictures = () => in_page(() => [...document.querySelectorAll("canvas")].map(canvas => {
  const pen = new OffscreenCanvas(canvas.width, canvas.height).getContext("2d")
  pen.drawImage(canvas, 0, 0)
  return [...pen.getImageData(0, 0, canvas.width, canvas.height).data.filter((_, at) => at % 29 == 0)]
}))

const are_same = (these, those) => JSON.stringify(these) == JSON.stringify(those)

// This runs before the page does, and so finds the canvases that are never put on it too.
function note_every_canvas() {
  window.pens = new Set()
  for (const { prototype } of [HTMLCanvasElement, OffscreenCanvas]) {
    const get_context = prototype.getContext
    prototype.getContext = function (...options) {
      const pen = get_context.apply(this, options)
      pens.add(pen)
      return pen
    }
  }
}

// A browser may lose only some canvases, and gives them back one by one, wiped of all that was drawn.
async function wipe(which, is_backward) {
  const lost = [...pens].filter(({ canvas }) => which == "all" || (which == "shown") == !!canvas.isConnected)
  for (const pen of lost) {
    pen.reset()
    pen.canvas.dispatchEvent(new Event("contextlost", { cancelable: true }))
  }

  for (const pen of is_backward ? lost.reverse() : lost) {
    await new Promise(resolve => setTimeout(resolve))
    pen.reset()
    pen.canvas.dispatchEvent(new Event("contextrestored"))
  }
}

try {
  await send("Page.enable", {}, sessionId)
  await send("Page.addScriptToEvaluateOnNewDocument", { source: `(${note_every_canvas})()` }, sessionId)
  await send("Emulation.setDeviceMetricsOverride", { width: 900, height: 600, deviceScaleFactor: 1, mobile: false }, sessionId)
  await send("Page.navigate", { url: `http://127.0.0.1:${server.address().port}/` }, sessionId)
  await eventually("the page opened", () => in_page(() => document.querySelector("[role=tab]") != null))
  await in_page(() => document.querySelectorAll("[role=tab]")[1].click())
  await press("w")

  let before
  await eventually("she came to rest", async () => {
    before = await pictures()
    await sleep(2000)
    return before.length == 2 && are_same(before, await pictures())
  })

  for (const [which, is_backward] of [["shown", false], ["unshown", false], ["all", false], ["all", true]]) {
    await in_page(wipe, which, is_backward)
    const is_as_before = async () => are_same(before, await pictures())
    await eventually(`all was as before, with ${which} canvases wiped`, is_as_before)

    // A canvas that isn't shown is only missed when the scene is next painted.
    await press("s")
    await eventually("she stepped back", async () => !await is_as_before())
    await press("w")
    await eventually(`all was as before, with ${which} canvases wiped and a step taken`, is_as_before)
  }

  await in_page(() => {
    window.restored = 0
    document.addEventListener("contextrestored", () => window.restored++, { capture: true })
  })

  for (const reset of [1, 2]) {
    await send("Browser.crashGpuProcess")
    await eventually(`reset ${reset} gave the canvases back`, async () => await in_page(() => window.restored) >= 2 * reset)
    await eventually(`all was as before, after reset ${reset}`, async () => are_same(before, await pictures()))
  }

  assert.equal(await in_page(() => document.querySelector("#position").textContent), "0 east, 1 north")
} finally {
  chromium.kill()
  await closed
  server.close()
  await rm(profile, { recursive: true, force: true, maxRetries: 5 })
}
