#!/usr/bin/env -S python3 -B
# However many entries are slow to be read, or never are, the album lists them all within ten seconds,
# new shaves are kept, and no slow entry is discarded.
import time
from chromium import Chromium, eventually, expect

UNOPENED = "This shave can't be opened."
SAVE, LOSS, LATER = "Neck 17% whole, 119 strokes", "Neck 0% whole, 11 strokes", "Neck 0% whole, 8 strokes"

# `delays` has the milliseconds by which to hold up each read of a file, by the file's size.
SLOW_DISK = """
  window.delays = {}
  const turn = file => new Promise(resolve => setTimeout(resolve, delays[file.size] ?? 0))
  for (const name of ["arrayBuffer", "bytes"]) {
    const read = Blob.prototype[name]
    Blob.prototype[name] = function () { return turn(this).then(() => read.call(this)) }
  }

  const stream = Blob.prototype.stream
  Blob.prototype.stream = function () {
    return stream.call(this).pipeThrough(new TransformStream({ start: () => turn(this) }))
  }

  const answer = request => new Promise(resolve => request.onsuccess = () => resolve(request.result))
  const shelf = async () =>
    (await answer(indexedDB.open("stet-files/"))).transaction("files", "readwrite").objectStore("files")
  window.files = async () => answer((await shelf()).getAll())
  window.copyFile = async (index, key) => {
    const file = (await files())[index]
    await answer((await shelf()).put({ ...file, key }))
  }
"""
NEVER = 10**9

with Chromium() as browser:
    def sizes():
        return browser.run("files().then(all => all.map(it => it.body.size))")

    browser.call("Page.addScriptToEvaluateOnNewDocument", source=SLOW_DISK)
    browser.reload()
    browser.keep_shave(["Right"], SAVE)
    browser.keep_shave(["Left"], LOSS)
    save, loss = sizes()
    for number in range(3, 21):
        browser.run(f"copyFile(1, 'album/{number:09}-copy')")

    # An entry that's a little slow is listed as usual. One that then stalls holds up no other.
    browser.run(f"delays = {{ {save}: 1500 }}")
    expect(browser.browse(), [LOSS] * 19 + [SAVE])
    browser.run(f"delays = {{ {save}: {NEVER} }}")
    browser.open_entry(20)
    eventually(lambda: browser.texts(".album li > p"), [UNOPENED], seconds=10)
    browser.open_entry(1)
    eventually(lambda: browser.texts(".mirror h1"), ["Little Tuft came apart"])
    browser.leave_mirror()

    browser.run(f"delays = {{ {save}: {NEVER}, {loss}: {NEVER} }}")
    expect(browser.browse(), [UNOPENED] * 20)
    browser.click("Close the album")
    for count in [21, 22]:
        browser.seat_tuft()
        browser.fly_to_mirror(["Left", "Down"])
        eventually(lambda: len(sizes()), count)
        browser.leave_mirror()

    # This outlasts the tidying after both.
    time.sleep(11)
    expect(sizes()[:20], [save] + [loss] * 19)
    browser.reload()
    expect(browser.browse(), [LATER] * 2 + [LOSS] * 17 + [SAVE])
