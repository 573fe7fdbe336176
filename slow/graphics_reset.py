#!/usr/bin/env -S python3 -B
# With the canvases on the GPU, ending Chromium's graphics process changes nothing that's seen or saved.
# It takes some minutes, on a GPU that's drawn in software. Run it from the project's top:
#     stet build && SITE=site/tmp/site slow/graphics_reset.py
import sys

sys.path.append("test")
from chromium import Chromium, eventually, expect
from resets import visit


def reset(browser):
    browser.run("""
      window.isRestored = false
      document.querySelector("#stage").addEventListener("contextrestored", () => isRestored = true)
    """)
    browser.call("Browser.crashGpuProcess")
    eventually(lambda: browser.run("isRestored"), True)


def visit_on_gpu(**mishaps):
    with Chromium("--use-angle=swiftshader", "--ignore-gpu-blocklist", "--enable-gpu-rasterization") as browser:
        return visit(browser, **mishaps)


undisturbed = visit_on_gpu()
expect(visit_on_gpu(mirror=reset), undisturbed)
expect(visit_on_gpu(flight=reset), undisturbed)
