# Plays one visit to the shop, for scripts that reset the graphics in the course of it.
import hashlib, os
from chromium import eventually, expect

# The mirror hides the stage, which then isn't painted.
PICTURES = """
  [...document.querySelectorAll(document.querySelector("#scroll") ? "#scroll" : "canvas")]
    .map(it => it.toDataURL()).join()
"""

SMALL_PICTURE = """(async picture => {
  await picture.decode()
  const sheet = new OffscreenCanvas(picture.naturalWidth, picture.naturalHeight)
  const pen = sheet.getContext("2d", { willReadFrequently: true })
  pen.drawImage(picture, 0, 0)
  return pen.getImageData(0, 0, sheet.width, sheet.height).data.join()
})(document.querySelector(".album img"))"""


def digest(picture):
    return hashlib.sha256(picture).hexdigest()[:8]


# `mishaps` has what to do to the browser at some of the visit's moments. This returns all that the
# player saw and saved, which is the same to the pixel on every visit.
def visit(browser, **mishaps):
    seen = {}

    def reach(moment):
        mishaps.pop(moment, lambda _: None)(browser)

    def look(moment):
        reach(moment)
        browser.wait(0.25)
        seen[moment] = digest(browser.run(PICTURES).encode())

    browser.call("Browser.setDownloadBehavior", behavior="allow", downloadPath=browser.profile)
    look("shop")
    browser.seat_tuft()
    browser.press(["Right", "Down"])
    browser.wait(10)
    look("flight")
    browser.wait(47)
    reach("last_second")
    browser.fly_to_mirror(["Right", "Down"])
    look("mirror")
    expect([it.split(",")[0] for it in browser.texts(".legend li")], ["16 red", "17 blue", "0 gray"])

    reach("saving")
    browser.click("Save the scroll")
    saved = f"{browser.profile}/The tail of Little Tuft.png"
    eventually(lambda: os.path.exists(saved), True)
    with open(saved, "rb") as file:
        seen["saved"] = digest(file.read())

    reach("leaving")
    browser.click("Watch it again")
    look("replay")
    browser.click("Back to the mirror")
    browser.click("Try again")
    look("briefing")
    browser.click("Pause")
    look("pause")
    browser.click("Back to the shop")
    eventually(browser.browse, ["Neck 0% whole, 33 strokes"])
    seen["album"] = digest(browser.run(SMALL_PICTURE).encode())
    expect(mishaps, {})
    return seen
