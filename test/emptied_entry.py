#!/usr/bin/env -S python3 -B
# An entry whose file is emptied on disk says that it can't be opened, and the album carries on.
import glob, os
from chromium import Chromium, eventually, expect

UNOPENED = "This shave can't be opened."
LEFT, RIGHT = "Neck 0% whole, 11 strokes", "Neck 17% whole, 119 strokes"
LEFT_DOWN = "Neck 0% whole, 8 strokes"

with Chromium() as browser:
    browser.keep_shave(["Right", "Down"], "Neck 0% whole, 33 strokes")
    [first] = glob.glob(f"{browser.profile}/Default/IndexedDB/*.blob/*/*/*")
    browser.keep_shave(["Left"], LEFT)
    browser.quit()
    os.truncate(first, 0)
    browser.start()
    expect(browser.browse(), [LEFT, UNOPENED])
    browser.open_entry(1)
    eventually(lambda: browser.texts(".mirror h1"), ["Little Tuft came apart"])

    browser.reload()
    for keys, entry in [(["Left"], LEFT), (["Right"], RIGHT), (["Left", "Down"], LEFT_DOWN)]:
        browser.keep_shave(keys, entry)
    browser.reload()
    expect(browser.browse(), [LEFT_DOWN, RIGHT, LEFT, LEFT, UNOPENED])
