// Drives the built page in Chromium through DevTools, for what a page test can't do to it.
import assert from "node:assert/strict"
import { spawn } from "node:child_process"
import { once } from "node:events"
import { mkdtemp, readFile, rm } from "node:fs/promises"
import { createServer } from "node:http"
import { tmpdir } from "node:os"
import { extname, join } from "node:path"
import { setTimeout as sleep } from "node:timers/promises"

const types = { ".html": "text/html", ".js": "text/javascript", ".css": "text/css", ".svg": "image/svg+xml" }

let chromium, closed, session
const waiting = new Map()

export async function send(method, params = {}, sessionId = undefined) {
  const id = waiting.size + 1
  chromium.stdio[3].write(JSON.stringify({ id, method, params, sessionId }) + "\0")
  const reply = await Promise.race([new Promise(resolve => waiting.set(id, resolve)), closed])
  assert(reply.result, `${method} failed: ${JSON.stringify(reply)}`)
  return reply.result
}

export async function in_page(work, ...values) {
  const expression = `(${work})(...${JSON.stringify(values)})`
  const reply = await send("Runtime.evaluate", { expression, returnByValue: true, awaitPromise: true }, session)
  assert(!reply.exceptionDetails, JSON.stringify(reply.exceptionDetails))
  return reply.result.value
}

export async function press(key) {
  for (const type of ["keyDown", "keyUp"]) await send("Input.dispatchKeyEvent", { type, key }, session)
}

export async function eventually(what, holds) {
  const deadline = Date.now() + 120_000
  while (!await holds()) {
    assert(Date.now() < deadline, `it never happened that ${what}`)
    await sleep(250)
  }
}

// The pixels of each canvas on the page. They're read from a copy, since a canvas that's often read
// is taken off the GPU.
const pictures = () => in_page(() => [...document.querySelectorAll("canvas")].map(canvas => {
  const pen = new OffscreenCanvas(canvas.width, canvas.height).getContext("2d")
  pen.drawImage(canvas, 0, 0)
  return [...pen.getImageData(0, 0, canvas.width, canvas.height).data.filter((_, at) => at % 29 == 0)]
}))

// `slack` is how many of a color's 255 levels may differ.
const are_same = (these, those, slack = 0) => these.length == those.length && these.every((picture, i) =>
  picture.length == those[i].length && picture.every((level, at) => Math.abs(level - those[i][at]) <= slack))

async function start_chromium(profile, flags) {
  // It won't start as root with its sandbox.
  if (process.getuid?.() == 0) flags = [...flags, "--no-sandbox"]
  chromium = spawn(
    process.env.CHROME_PATH ?? process.env.CHROME ?? "chromium",
    ["--headless", "--remote-debugging-pipe", `--user-data-dir=${profile}`, "--force-prefers-reduced-motion", ...flags],
    { stdio: ["ignore", "ignore", "ignore", "pipe", "pipe"], timeout: 480_000 },
  )
  closed = once(chromium, "exit")

  let unread = ""
  chromium.stdio[4].setEncoding("utf8").on("data", text => {
    const messages = (unread + text).split("\0")
    unread = messages.pop()
    for (const message of messages.map(JSON.parse)) waiting.get(message.id)?.(message)
  })

  const { targetId } = await send("Target.createTarget", { url: "about:blank" })
  session = (await send("Target.attachToTarget", { targetId, flatten: true })).sessionId
}

// Opens the map and steps north, with a pink tree in view. `disturb` is given a test of whether the
// canvases still look that way.
export async function with_orchard({ flags = [], before_page, slack }, disturb) {
  const server = createServer(async (request, response) => {
    const path = request.url == "/" ? "index.html" : request.url
    const body = await readFile(join(process.env.SITE, path)).catch(() => null)
    response.writeHead(body ? 200 : 404, { "content-type": types[extname(path)] ?? "text/plain" }).end(body)
  }).listen(0, "127.0.0.1")
  await once(server, "listening")
  const profile = await mkdtemp(join(tmpdir(), "orchard-"))

  try {
    await start_chromium(profile, flags)
    await send("Page.enable", {}, session)
    await send("Page.addScriptToEvaluateOnNewDocument", { source: `(${before_page})()` }, session)
    await send("Emulation.setDeviceMetricsOverride", { width: 1100, height: 450, deviceScaleFactor: 1, mobile: false }, session)
    await send("Page.navigate", { url: `http://127.0.0.1:${server.address().port}/` }, session)
    await eventually("the page opened", () => in_page(() => document.querySelector("[role=tab]") != null))
    await in_page(() => document.querySelectorAll("[role=tab]")[1].click())
    await press("w")

    let before
    await eventually("she came to rest", async () => {
      before = await pictures()
      await sleep(2000)
      return before.length == 2 && are_same(before, await pictures())
    })

    await disturb(async () => are_same(before, await pictures(), slack))
    assert.equal(await in_page(() => document.querySelector("#position").textContent), "0 east, 1 north")
  } finally {
    chromium.kill()
    await closed
    server.close()
    await rm(profile, { recursive: true, force: true, maxRetries: 5 })
  }
}
