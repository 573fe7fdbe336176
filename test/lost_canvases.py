#!/usr/bin/env -S python3 -B
# Whenever the canvases are lost, and in whatever order they come back, all that's seen and saved is as
# it would have been. The losses here are staged, and slow/graphics_reset.py causes real ones.
from chromium import Chromium, expect
from resets import differences, visit

# As in Chromium, a lost canvas is blank, takes no paint, and comes back blank. New ones are sound.
LOSSES = """
  const pens = new Set(), lost = new Set()
  for (const [Sheet, Pen, encode] of [
    [HTMLCanvasElement, CanvasRenderingContext2D, "toBlob"],
    [OffscreenCanvas, OffscreenCanvasRenderingContext2D, "convertToBlob"],
  ]) {
    const { getContext, [encode]: encodeNow } = Sheet.prototype
    Sheet.prototype.getContext = function (...kind) {
      const pen = getContext.apply(this, kind)
      pens.add(pen)
      return pen
    }
    Sheet.prototype[encode] = function (...format) {
      if (window.isLostAtEncoding) lose()
      window.isLostAtEncoding = false
      return encodeNow.apply(this, format)
    }
    Pen.prototype.isContextLost = function () { return lost.has(this) }
    for (const name of ["fill", "stroke", "fillRect", "strokeRect", "fillText", "drawImage"]) {
      const paint = Pen.prototype[name]
      Pen.prototype[name] = function (...shape) { if (!lost.has(this)) paint.apply(this, shape) }
    }
  }

  window.lose = () => {
    for (const pen of pens) {
      pen.reset()
      lost.add(pen)
      setTimeout(() => pen.canvas.dispatchEvent(new Event("contextlost")))
    }
  }

  window.restore = async isNewestFirst => {
    for (const pen of isNewestFirst ? [...lost].reverse() : [...lost]) {
      await new Promise(resolve => setTimeout(resolve))
      pen.reset()
      lost.delete(pen)
      pen.canvas.dispatchEvent(new Event("contextrestored"))
    }
  }
"""


def visit_with(**scripts):
    with Chromium() as browser:
        browser.call("Page.addScriptToEvaluateOnNewDocument", source=f"{{{LOSSES}}}")
        browser.reload()
        return visit(browser, **{moment: lambda it, script=script: it.run(script)
                                 for moment, script in scripts.items()})


undisturbed = visit_with()
screens = ["shop", "flight", "mirror", "replay", "briefing", "pause"]
seen = visit_with(**{screen: "lose(); restore(false)" for screen in screens})
expect(differences(seen, undisturbed), [])

# The shave ends and the scroll is saved while the canvases are lost, or as they're being lost.
for loss in ["lose()", "isLostAtEncoding = true"]:
    seen = visit_with(last_second=loss, mirror="lose(); restore(true)", saving=loss, leaving="restore(true)")
    expect(differences(seen, undisturbed), [])
