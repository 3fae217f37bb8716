#!/usr/bin/env node
// Wipes the page's canvases as a browser may, and expects it to look as it did, with no help.
import { eventually, in_page, press, with_orchard } from "./chromium.mjs"

// This runs before the page does, and so finds the canvases that are never put on it too.
function note_every_canvas() {
  window.pens = new Set()
  for (const { prototype } of [HTMLCanvasElement, OffscreenCanvas]) {
    const get_context = prototype.getContext
    prototype.getContext = function (...options) {
      const pen = get_context.apply(this, options)
      pens.add(pen)
      return pen
    }
  }
}

// A browser may lose only some canvases, and gives them back one by one, wiped of all that was drawn.
async function wipe(which, is_backward) {
  const lost = [...pens].filter(({ canvas }) => which == "all" || (which == "shown") == !!canvas.isConnected)
  for (const pen of lost) {
    pen.reset()
    pen.canvas.dispatchEvent(new Event("contextlost", { cancelable: true }))
  }

  for (const pen of is_backward ? lost.reverse() : lost) {
    await new Promise(resolve => setTimeout(resolve))
    pen.reset()
    pen.canvas.dispatchEvent(new Event("contextrestored"))
  }
}

await with_orchard({ before_page: note_every_canvas }, async is_as_before => {
  for (const [which, is_backward] of [["shown", false], ["unshown", false], ["all", false], ["all", true]]) {
    await in_page(wipe, which, is_backward)
    await eventually(`all was as before, with ${which} canvases wiped`, is_as_before)

    // A canvas that isn't shown is only missed when the scene is next painted.
    await press("s")
    await eventually("she stepped back", async () => !await is_as_before())
    await press("w")
    await eventually(`all was as before, with ${which} canvases wiped and a step taken`, is_as_before)
  }
})
