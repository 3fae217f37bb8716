#!/usr/bin/env node
// Crashes Chromium's GPU process twice, and expects the page to look as it did, with no help.
import { eventually, in_page, send, with_orchard } from "./chromium.mjs"

// These put the canvases on a GPU that's drawn in software.
const flags = [
  "--enable-gpu", "--use-gl=angle", "--use-angle=swiftshader", "--enable-unsafe-swiftshader",
  "--ignore-gpu-blocklist", "--enable-gpu-rasterization",
]

function count_restored() {
  window.restored = 0
  document.addEventListener("contextrestored", () => window.restored++, { capture: true })
}

// Even with no crash, that GPU sometimes draws a few pixels a level or two differently.
await with_orchard({ flags, before_page: count_restored, slack: 8 }, async is_as_before => {
  for (const reset of [1, 2]) {
    await send("Browser.crashGpuProcess")
    await eventually(`reset ${reset} gave the canvases back`, async () => await in_page(() => window.restored) >= 2 * reset)
    await eventually(`all was as before, after reset ${reset}`, is_as_before)
  }
})
