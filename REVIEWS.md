# Reviews

## 2027-01-08, of d844ead (folding the blade)

I drove the built page in Chromium by keys, mouse and two fingers, in windows from 320 to 2560 pixels wide. I tried Space and "Fold" across pauses, menus, lessons, replays and a shave's end. I reopened and retouched a shave flown with random keys, pointer and folds, and opened an entry that the previous build had written. Each gave the same scroll. I also tried blocked, full and garbled storage, an overfull album, and Old Sungrazer, who takes under a second to seat, open, jump in or take up. Through the rules, I flew four shaves of each of the 104 customers with random detours and folds, and kept, reopened, replayed and took up each. No proved rule broke, and I found no bug in folding.

### Bugs, worst first

1. **A shave that's begun from the album is silent, though the sound is on.**
   - Input: finish any shave of Little Tuft, and reload. Choose "The album", open the entry, and choose "Try again". Hold Right and Down to the end.
   - Right answer: cuts and cracks sound unless the sound is off, as ticket ca481bb asks. The same flight plays 141 notes when he's seated from the shop.
   - What it did: it played none, and the button showed the sound as on. Turning the sound off and on again didn't help, and "Watch the master" from the next mirror was silent too. The sound came back once I seated a customer from the shop. I counted the oscillators that the page started.
2. **In a low, wide window, the mirror crops the scroll, and won't show all of it.**
   - Input: on a phone held sideways, at 844 by 340, seat Little Tuft and hold Right and Down to the end. Wait for the scroll to come to rest.
   - Right answer: the whole scroll is in view, or "Show all" brings it into view. SPEC.md says that you "see the entire tail", and only an upright phone is meant to show a part.
   - What it did: it showed the middle 144 of the scroll's 260 pixels of height. That cuts off the lowest blue strokes and the top of the customer's head. "Zoom out" and "Show all" are both disabled, though the scroll can be dragged. It shows 170 of 260 at 844 by 390, and 377 of 428 in a laptop's 1366 by 657.
3. **On a narrow phone, two of the pause menu's buttons are cut off.**
   - Input: on a touch screen of 320 by 568, seat anyone and tap "Pause".
   - Right answer: all four buttons fit across the menu, as they do at 375 pixels wide.
   - What it did: "Start over" and "Back to the shop" run past the menu's edge to 344 pixels, and their labels are cut short until it's scrolled sideways.

### For the owner to decide

1. **A tab that's still running the previous build deletes a regular's best shave.** With a tab of 99c529b left open, I saved Little Tuft twice in the new build, without folding the first time. The old tab listed every new entry as "can't be opened". After 19 more shaves there, both saves were gone for good, with no warning. A rollback would do the same. Should a build spare the entries that it can't read?
2. **An entry that no longer plays out still counts as a regular's best,** as README.md says. I put a spoiled 91% of Little Tuft and a sound 17% in a full album, and finished a shave. The sound one was discarded, which left him no save that opens. Any later change to how shaves play out would put players in this position.
3. **"Take it from here" is refused at some moments that can be saved,** since the master starts afresh, as its ticket says. Of the whole seconds in his own winning shaves of the five regulars, he can't save 14. Eleven are in caves. The others are Lady Hoarfrost at 5, 9 and 13 s, with her neck unhurt. I found these through the rules.
4. **At 568 by 320, the instructions hide the barber and the Blade gauge** until the fall begins, so a player can't see what holding the fold does there.

## 2027-01-08, of 6b310ee (a second look)

I looked where the review above didn't: at a browser that fails under the page, and at other ways of using it. In headless Chromium, I cut short, emptied and deleted an entry's file on disk, cleared the site's data under a running page, reset the graphics, went away and back in mid-shave, and reloaded just as a shave ended. I tried double clicks, a second finger on the buttons, the keyboard alone, 144 frames a second, dark mode, high contrast, reduced motion, turning a phone at the mirror, and windows from 1 to 3440 pixels wide. I retouched one shave six times over, and watched the heap through eight shaves. Through the rules, I flew 12 shaves of each of the 104 customers by random keys, mostly along the ground. The razor never sank into the ice or cut through it, and every lock has room for the blade somewhere along it. I found no bug in the rules. The code hasn't changed since the review above, so its findings stand.

### Bugs, worst first

1. **One emptied file blanks the album, and later shaves are lost without warning.**
   - Input: finish two shaves, and close the browser. Cut the first one's file to 0 bytes, as a power cut might. It's in the profile, under IndexedDB/*.indexeddb.blob/. Start the browser, and open the album. Then reload, and fly three shaves of Little Tuft to the end, holding Left, then Right, then Left and Down.
   - Right answer: that entry says that it can't be opened, and the other opens. Each new shave is kept, or its mirror says that it wasn't. README.md and ticket 64ac01c both say so.
   - What it did: the album showed only its heading, with no entry or message, even after a minute. It was the same after the three shaves. Only the first of them was stored, and no mirror warned of it. The second was my only save of Little Tuft, so his record became 17% with no entry to match. When I put the file back, the album listed the two old shaves and that first one.
   - Chromium's own read of the empty file never answered. A file that's cut in half or deleted is handled properly.
2. **After the browser resets its graphics, the comet is invisible, and "Save the scroll" saves a blank picture.**
   - Input: with the canvas on the GPU, seat Little Tuft and hold Right and Down to the end. At the mirror, end the GPU's process, as a driver's reset would. Choose "Save the scroll", and then "Try again". I used DevTools' `Browser.crashGpuProcess`, with `--use-angle=swiftshader --ignore-gpu-blocklist --enable-gpu-rasterization`.
   - Right answer: the scroll and the comet come back when the browser restores the canvases, as the sky, the locks and the barber do. The saved picture has the 33 strokes.
   - What it did: the mirror had no scroll, and "The tail of Little Tuft.png" was blank, with no warning. In the next shave, the locks and the face floated in the sky with no ice, cliffs or caves, on the chart too. Seating him again from the shop didn't help. Seating another customer did.
3. **"Pause" does nothing while a finger is steering.**
   - Input: on a touch screen of 390 by 844, seat Little Tuft, steer with one finger, and tap "Pause" with another.
   - Right answer: the game pauses. It's made for two fingers, and "Fold", in the same row, takes the second.
   - What it did: the fall went on, through two taps. The sound's button ignored its tap too. "Pause" worked once the first finger was lifted. The touch was emulated.

### For the owner to decide

1. **A shave is lost if the page is reloaded just as it ends.** It took about 0.7 s to reach the album here, and 2.5 s with the processor slowed four times. I saved Little Tuft and reloaded 0.2 s later. His record was set, but the album had no new entry. Is that gap acceptable?
2. **A double click on "Try again", "Start over" or "Take it from 35 s" begins the fall,** since its second press lands on the picture and steers. In case 2 of ticket 64ac01c, the master's forecast didn't stay up, and the neck went from 85% to 76% in three seconds with nobody flying. A double tap does the same on the first two. Should such a press count as steering?
3. **In a dark high-contrast mode (`forced-colors`), the day is black, and darker than the night.** The gauges lose their bars and the spin's needle, so nothing gives the blade's heat or the safe spin. Little of the customer's portrait shows but the eyes. Should the game support that mode? Ordinary dark mode is fine.
