# Plays one visit to the shop, for scripts that reset the graphics in the course of it.
import base64, os
from chromium import Chromium, eventually, expect

# The mirror hides the stage, which then isn't painted.
PICTURES = """
  [...document.querySelectorAll(document.querySelector("#scroll") ? "#scroll" : "canvas")]
    .map(it => it.toDataURL())
"""

SMALL_PICTURE = """(async picture => {
  await picture.decode()
  const sheet = document.createElement("canvas")
  Object.assign(sheet, { width: picture.naturalWidth, height: picture.naturalHeight })
  sheet.getContext("2d", { willReadFrequently: true }).drawImage(picture, 0, 0)
  return sheet.toDataURL()
})(document.querySelector(".album img"))"""

# Says how far two PNGs differ. A color counts for as much as it's opaque.
DIFFERENCE = """(async (...addresses) => {
  const [one, other] = await Promise.all(addresses.map(async address => {
    const bytes = Uint8Array.from(atob(address.split(",")[1]), it => it.charCodeAt(0))
    const picture = await createImageBitmap(new Blob([bytes]))
    const pen = new OffscreenCanvas(picture.width, picture.height).getContext("2d")
    pen.drawImage(picture, 0, 0)
    return pen.getImageData(0, 0, picture.width, picture.height)
  }))
  const [size, wanted] = [one, other].map(it => `${it.width} by ${it.height}`)
  if (size != wanted) return `it's ${size}, and not ${wanted}`

  const level = ({ data }, at) => at % 4 == 3 ? data[at] : Math.round(data[at] * data[at | 3] / 255)
  let count = 0, most = 0, worst = 0
  for (let pixel = 0; pixel < one.width * one.height; pixel++) {
    const gap = Math.max(...[0, 1, 2, 3].map(i => Math.abs(level(one, 4 * pixel + i) - level(other, 4 * pixel + i))))
    if (gap > 0) count++
    if (gap > most) [most, worst] = [gap, pixel]
  }
  return `${count} of its ${size} pixels differ, by at most ${most} in 255, ` +
    `at (${worst % one.width}, ${Math.floor(worst / one.width)})`
})"""


# Returns a line for each picture that isn't the very same in two visits.
def differences(seen, undisturbed):
    expect(list(seen), list(undisturbed))
    changed = [name for name in seen if seen[name] != undisturbed[name]]
    if not changed:
        return []
    with Chromium() as browser:
        return [f"{name}: " + browser.run(f"{DIFFERENCE}({seen[name]!r}, {undisturbed[name]!r})")
                for name in changed]


# `mishaps` has what to do to the browser at some of the visit's moments. This returns all that the
# player saw and saved, as PNGs by name.
def visit(browser, **mishaps):
    seen = {}

    def reach(moment):
        mishaps.pop(moment, lambda _: None)(browser)

    def look(moment):
        reach(moment)
        browser.wait(0.25)
        for number, picture in enumerate(browser.run(PICTURES), 1):
            seen[f"{moment}, canvas {number}"] = picture

    browser.call("Browser.setDownloadBehavior", behavior="allow", downloadPath=browser.profile)
    look("shop")
    browser.seat_tuft()
    browser.press(["Right", "Down"])
    browser.wait(10)
    look("flight")
    browser.wait(47)
    reach("last_second")
    browser.fly_to_mirror(["Right", "Down"])
    look("mirror")
    expect([it.split(",")[0] for it in browser.texts(".legend li")], ["16 red", "17 blue", "0 gray"])

    reach("saving")
    browser.click("Save the scroll")
    saved = f"{browser.profile}/The tail of Little Tuft.png"
    eventually(lambda: os.path.exists(saved), True)
    with open(saved, "rb") as file:
        seen["saved"] = "data:image/png;base64," + base64.b64encode(file.read()).decode()

    reach("leaving")
    browser.click("Watch it again")
    look("replay")
    browser.click("Back to the mirror")
    browser.click("Try again")
    look("briefing")
    browser.click("Pause")
    look("pause")
    browser.click("Back to the shop")
    eventually(browser.browse, ["Neck 0% whole, 33 strokes"])
    seen["album"] = browser.run(SMALL_PICTURE)
    expect(mishaps, {})
    return seen
