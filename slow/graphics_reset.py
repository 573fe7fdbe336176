#!/usr/bin/env -S python3 -B
# With the canvases on the GPU, this ends Chromium's graphics process, and says how far that changes each
# picture that's seen or saved. Any difference fails it. One has been seen now and then in the ice, of at
# most 3 in 255, which is invisible. Its cause isn't known, so no allowance is made for it.
#
# It takes some minutes, on a GPU that's drawn in software. Run it from the project's top:
#     stet build && SITE=site/tmp/site slow/graphics_reset.py
import sys

sys.path.append("test")
from chromium import Chromium, eventually
from resets import differences, visit


def reset(browser):
    browser.run("""
      window.isRestored = false
      document.querySelector("#stage").addEventListener("contextrestored", () => isRestored = true)
    """)
    browser.call("Browser.crashGpuProcess")
    eventually(lambda: browser.run("isRestored"), True)


def visit_on_gpu(**mishaps):
    with Chromium("--use-angle=swiftshader", "--ignore-gpu-blocklist", "--enable-gpu-rasterization") as browser:
        return visit(browser, **mishaps)


undisturbed = visit_on_gpu()
is_same = True
for moment in ["mirror", "flight"]:
    lines = differences(visit_on_gpu(**{moment: reset}), undisturbed)
    print(f"With a reset at the {moment}:", *lines or ["every picture is the same"], sep="\n  ", flush=True)
    is_same = is_same and not lines
sys.exit(0 if is_same else 1)
