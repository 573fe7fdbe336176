#!/usr/bin/env -S python3 -B
# The right mouse button neither steers nor folds, and a stall costs only a quarter of a second a frame.
from chromium import Chromium, expect

with Chromium(window=(800, 600)) as browser:
    def readings():
        return browser.texts("[data-name=Blade] dd, [data-name=Orbit] dd")

    # Returns the readings at each frame of a second for which the button is held.
    def hold_mouse(button, selector):
        place = browser.run(f"""(box => ({{ x: box.x + 20, y: box.y + box.height / 2 }}))
          (document.querySelector({selector!r}).getBoundingClientRect())""")
        browser.call("Input.dispatchMouseEvent", type="mousePressed", button=button, **place)
        seen = []
        for _ in range(4):
            browser.wait(0.25)
            seen.append(readings())
        browser.call("Input.dispatchMouseEvent", type="mouseReleased", button=button, **place)
        return seen

    browser.seat_tuft()
    for selector in ["#stage", ".fold"]:
        expect(hold_mouse("right", selector), [["In the sun", "70 s to go"]] * 4)

    browser.press(["Up"])
    browser.wait(1)
    expect(readings()[1], "69 s to go")
    browser.run("giveFrames(4, 5000)")
    expect(readings()[1], "68 s to go")
    browser.press(["Up"], "keyUp")

    # The left button does both, so the right one was held in the right places.
    browser.click("Pause")
    browser.click("Start over")
    expect(hold_mouse("left", ".fold"), [["Folded", "70 s to go"]] * 4)
    expect(hold_mouse("left", "#stage")[-1][1], "69 s to go")
