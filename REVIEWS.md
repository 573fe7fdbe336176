# Reviews

## 2027-01-08, of d844ead (folding the blade)

I drove the built page in Chromium by keys, mouse and two fingers, in windows from 320 to 2560 pixels wide. I tried Space and "Fold" across pauses, menus, lessons, replays and a shave's end. I reopened and retouched a shave flown with random keys, pointer and folds, and opened an entry that the previous build had written. Each gave the same scroll. I also tried blocked, full and garbled storage, an overfull album, and Old Sungrazer, who takes under a second to seat, open, jump in or take up. Through the rules, I flew four shaves of each of the 104 customers with random detours and folds, and kept, reopened, replayed and took up each. No proved rule broke, and I found no bug in folding.

### Bugs, worst first

1. **A shave that's begun from the album is silent, though the sound is on.**
   - Input: finish any shave of Little Tuft, and reload. Choose "The album", open the entry, and choose "Try again". Hold Right and Down to the end.
   - Right answer: cuts and cracks sound unless the sound is off, as ticket ca481bb asks. The same flight plays 141 notes when he's seated from the shop.
   - What it did: it played none, and the button showed the sound as on. Turning the sound off and on again didn't help, and "Watch the master" from the next mirror was silent too. The sound came back once I seated a customer from the shop. I counted the oscillators that the page started.
2. **In a low, wide window, the mirror crops the scroll, and won't show all of it.**
   - Input: on a phone held sideways, at 844 by 340, seat Little Tuft and hold Right and Down to the end. Wait for the scroll to come to rest.
   - Right answer: the whole scroll is in view, or "Show all" brings it into view. SPEC.md says that you "see the entire tail", and only an upright phone is meant to show a part.
   - What it did: it showed the middle 144 of the scroll's 260 pixels of height. That cuts off the lowest blue strokes and the top of the customer's head. "Zoom out" and "Show all" are both disabled, though the scroll can be dragged. It shows 170 of 260 at 844 by 390, and 377 of 428 in a laptop's 1366 by 657.
3. **On a narrow phone, two of the pause menu's buttons are cut off.**
   - Input: on a touch screen of 320 by 568, seat anyone and tap "Pause".
   - Right answer: all four buttons fit across the menu, as they do at 375 pixels wide.
   - What it did: "Start over" and "Back to the shop" run past the menu's edge to 344 pixels, and their labels are cut short until it's scrolled sideways.

### For the owner to decide

1. **A tab that's still running the previous build deletes a regular's best shave.** With a tab of 99c529b left open, I saved Little Tuft twice in the new build, without folding the first time. The old tab listed every new entry as "can't be opened". After 19 more shaves there, both saves were gone for good, with no warning. A rollback would do the same. Should a build spare the entries that it can't read?
2. **An entry that no longer plays out still counts as a regular's best,** as README.md says. I put a spoiled 91% of Little Tuft and a sound 17% in a full album, and finished a shave. The sound one was discarded, which left him no save that opens. Any later change to how shaves play out would put players in this position.
3. **"Take it from here" is refused at some moments that can be saved,** since the master starts afresh, as its ticket says. Of the whole seconds in his own winning shaves of the five regulars, he can't save 14. Eleven are in caves. The others are Lady Hoarfrost at 5, 9 and 13 s, with her neck unhurt. I found these through the rules.
4. **At 568 by 320, the instructions hide the barber and the Blade gauge** until the fall begins, so a player can't see what holding the fold does there.
