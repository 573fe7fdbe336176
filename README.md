# A Close Shave for Comets

A game on a 2D canvas. You ride an open razor over an ink-brushed comet as it falls past the sun. Daylight grows its hair, every lock pushes like a rocket, and too much spin cracks its neck. At the end you hold up the mirror, and see all that you cut as one scroll painting, which you can save.

- **Fly** with the arrow keys or WASD, or press and hold where you want to go. Of several fingers, the latest steers. Escape pauses.
- **Mow the red locks,** which drive the spin, and **spare the blue,** which brake it. When no red is left, the haircut is even, and the locks fade to gray over half a second. They take a color at once. One stays blue if losing it would start the neck cracking. Locks grow by day, and sink slowly by night.
- **Fold the blade** by holding Space or the "Fold" button, and it passes through every lock without cutting.
- **Cool your blade** in the night or in a cave. If it overheats, it folds shut.
- **Hunt through the caves** for cowlicks, which push as hard as a whole forest and aren't on the chart. One shows once it's 10 paces long, and can be cut from then on. A forest's stubble, under 40 paces, can't.
- If a customer seems hopeless, pause and choose **Watch the master**.

There are five regulars and ninety-nine strangers. The shop shows your best shave of each regular.

    stet run --watch    # serves it, and needs Node 22.15 or later
    stet prove
    stet test --scripts # the page's tests need Chromium
    stet release        # writes the site to site/dist

It's written in Stet, whose pages are experimental. It has only been tried in Chromium.

## Folding

- A folded razor flies and heats as an open one does. It opens as soon as Space and "Fold" are both let go, unless it's too hot. The gauge says "Folded", or "Too hot to cut" if it's that too.
- Folding doesn't begin the fall, though the blade is shown shut while it waits. A pause, or leaving the window, lets go of the fold.
- From the briefing to the mirror, Space presses no button unless the game is paused. A Space that's still held from then presses none in the pause menu or the mirror.
- The master never folds, and nobody can fold his blade or a replay's. A replay shows the folds that were flown, and a shave that's taken up is folded only if you hold the fold again.

## The album, replays and retouching

- **The album,** in the shop, keeps each shave that you fly to its end, newest first. It holds 20. The oldest goes first, but never a regular's best saved shave there that isn't retouched. Best goes by the neck's gauge, and of two that are equal, the earlier is best.
- If the browser won't keep a shave, the mirror says so, and no older one makes way for it.
- A damaged entry says in the list that it can't be opened. It takes up one of the 20 places, and is nobody's best. One that no longer plays out as it was flown is only found out when you open it, and keeps its place like any other.
- **Watch it again,** on any mirror, replays the shave. Press or drag on the timeline to go to the nearest tenth of a second, or use Left and Right for five seconds. Escape pauses and plays. A replay that's paused at its end stays there.
- **Take it from here** hands back the razor, if the master can save the comet from that moment. If he can't, you're offered the latest earlier multiple of five seconds from which he can. A lesson can't be taken up.
- A shave that's taken up after its very start is **Retouched,** and sets no record. "Start over", "Try again" and "Shave again" begin an ordinary one.
- On an upright phone, up to 700 pixels wide, the scroll rests at least a third of the screen high, and slides sideways.

## Limits

- **Old Sungrazer is hard by keys.** The scripted apprentice keeps half of his neck in only four tries of ten.
- **A scroll that isn't in the album is lost** on leaving its mirror, on taking it up, or on a reload, without asking. That's a lesson's, or one that the browser wouldn't keep.
- **A very dense tail may hide a stroke** under later ones. That has been seen in a tail of 272.

## The rules that it keeps

**The spin comes only from the locks still standing, so a thoughtful cut always helps.** The comet has no momentum, so a cut takes effect at once.

- Proved: the spin is the sum of the standing locks' pushes, and each tick turns the comet by that sum alone. A cut takes away exactly the push of the piece that came off. Any cut of a lock that's driving the spin slows it, and any cut of one that's braking it speeds it up. One cut of a gray or a red lock never starts the neck cracking, though several gray ones together can. An uneven haircut always has a driving lock standing, though it may be too short for the blade. The neck is hurt just while the spin is too fast, and a slower spin never strains it more.
- Proved: the sun moves over a still comet, faster over an uneven one, either way round, and faster again as the spin grows. That's the sun's own swing less the comet's turn in a tick. An even comet's slow clockwise spin can still hold it back.
- Proved: no lock, not even a cowlick, turns the comet against the way that a rocket with its root and heading would. Only a lock's length ever changes. A cowlick is far stronger than such a rocket, on purpose.
- Proved: while the neck is cracking, some red lock is long enough for the blade to take off at the root. That rests on a check of every new comet, which is replanted if its stubble alone could crack the neck. A lock of 10 paces is long enough to be drawn, and a cowlick that's long enough to be drawn gets shorter at whatever height the blade meets it. The proof stops short of the meeting and the drawing.
- Only tested, on all 104 customers: that the razor can reach each cowlick from its chamber and meet it, that the sun's place in the sky moves at those speeds, that every lock does push, that it turns the comet away from its lean, and that a forest's lock pushes as hard as a rocket would.
- Only tested, on one or two: that the sun crosses the sky as the comet turns, that the sky is painted dark where it's night, that a young cowlick is painted, that driving locks are painted red and braking ones blue, at full strength, and that the customer only asks for the red while there is some.

**Every stroke in the tail is a lock you really cut, in the order you cut it.** A lock that's cut twice makes two strokes. A blade that meets a cowlick near its tip takes 40 paces, or all of a short one. A later stroke's strands may cross an earlier one, but its vapour lies underneath. A curl may run under the scroll's border.

- Proved: every shave starts with no tail, even on a second try. Each piece that a tick adds is just what its lock lost after that tick's growth. No lock gets shorter without leaving a piece, except by sinking less than a pace, and no loss is counted twice. An overheated blade adds nothing, and play never changes what's already there.
- Proved: the scroll's layout has one stroke for each piece and no other, from left to right in that order, and the painter is called once for the vapour of each, and then once for its strands, in that order and with its place. The proof stops at those calls.
- Only tested: that a lock is cut where the blade meets it, and what the ink looks like. Tests read the saved picture after a lesson, a player's save, a split, a packed tail, a young cowlick, "Try again" and "My turn". They check that every stroke's color shows somewhere. They look for it wherever no strand of another color crosses it, and for ink where no stroke belongs, and compare the file with the canvas at 200 pixels. They take a stroke's lane, slant and curl from the painter's own code.

**A blade that you've folded cuts nothing, and a shave with no folds goes as it always has.**

- Proved: a tick that's flown folded adds no stroke, and leaves every lock just as it grew or sank. No stroke in a tail was cut on such a tick, even in a shave that's retouched or opened from the album. On each tick the razor flies and heats the same, folded or not.
- Only tested: that Space and "Fold" decide which ticks those are, that they can't fold the master's blade, that the blade cuts again once it's let go, and that it's drawn shut and the gauge says so, in a replay too.
- Only tested, on the five regulars: that the master's shave and one by keys have the fingerprints that they had before there was folding. An album's file from then still opens.

**Every comet can be saved.** That's from the moment it sits down. Cracks never heal, so a neglected comet can get past saving.

- Checked on every call: before a comet is seated, the master flies the whole shave with the player's razor, only by steering. The comet is turned away unless he brings it past the sun with the neck's gauge at 70% or more. The gauge rounds up, here and below.
- Proved: booking returns no comet that fails this check, and every shave in the chair starts as the very one that passed it, for the customer who was asked for, and goes on by the same ticks. The compiler lets only booking make a shave (package.stet). A comet counts as saved only once its whole time has run with some of its neck left.
- Only tested, on all 104 customers: that booking passes the first comet that it tries, that no booking takes over twice as long as Old Sungrazer's (timed as native code, without painting the ice), and that the arrow keys are enough to save the comet with half of its neck. A scripted apprentice does that with four moves a second, in up to ten tries. He flies the rules and not the page, so a page test checks that the real keys steer as his do in all eight directions.
- Only tested, on all 104: that he can do as well with one finger on a small screen. That uses a model of the page's camera and pointer.
- Neither proved nor tested: that a person can match either of them.

**A kept or replayed shave is the very one that was flown.** The chair notes the steering and the fold of every tick, and an entry keeps those bit for bit, in a file of up to about 150 KB and its picture.

- Proved: after any jumps, a replay's shave is just as the chair's was on that tick, and a jump past either end stops there. The timeline is given the spin of each tick, and as cracking just the ticks on which the neck was strained. The same customer, steering and folds always give the same shave, at every moment.
- Checked on every opening: the file's checksum, and that flying it again ends the shave with the fingerprint, the neck and the number of strokes that were kept. The fingerprint covers the razor's place, the spin, the neck, the fold and the cuts on every tick. It's proved that no entry opens without that second check. Both sums have 32 bits, so they catch accidents and not forgery.
- Only tested: that a file reads back as it was written, and that the page shows, sounds and draws the replay and its timeline as the rules have them, by keys, mouse and finger. A jump flies at most five seconds' ticks. How long that takes was only timed by hand.

**A retouched tail has only locks that the player really cut, and the razor is never handed back on a comet that can't be saved.**

- Checked on every call: the master flies from the moment to the end before the chair goes back to it. Proved: it goes back just when he saves the comet, and gives the neck that he left. The moment that's offered instead is the latest earlier multiple of five seconds from which he saves it.
- Proved: the shave is then just as it was at that moment, and its tail has all the strokes cut before it, in order, and none cut since. It goes on by ordinary ticks. It's retouched unless the moment was the very start, and a retouched shave has no score for the records.
- Only tested: that the page takes up the moment that's on show, waits for the player, marks the shave, goes by that score, and never offers to take up a lesson.

**The album never gives up a regular's best shave.**

- Proved: of the entries that it's given, the rule picks just enough to leave 20, oldest first, passing over each regular's best. No regular is left with a worse best than before. A new shave only has files discarded once the browser has said that it's stored.
- Only tested: that the page stores the right shaves, lists them in order, and discards those that the rule picks, even with two tabs at once. Neither proved nor tested: what it does when the browser won't read its files.

The razor's handling, the controls, pausing, the gauges, the chart and the records are only tested, as is that nothing hides the barber in flight or in a replay, in ten sizes of window with a mouse. So are the fade to gray, gray locks against the night, the scroll on a phone, and that "Fold" stays clear of the barber on a touch screen. The same goes for the cracks, which a test reads from the picture, and the face's worry, which is proved only to reach the painters of the brows and the mouth. A test hears the notes of cuts and cracks, with the sound on and off, but not what the browser makes of them. The proofs say nothing of a call that panics or never ends.

## The code

Under site/src:

- rules/ is the game, with no page in it. Start with hair.stet and shave.stet.
- paint/ turns a shave into brushwork.
- state/ has the shave that's under way, the controls, the records, the album's files and the sound.
- views/ has the screens.

A change to how a shave plays out makes players' entries say that they can't be opened, and a test in rules/entry.tests is there to warn of that. It can also spoil the seeds in rules/customers.stet. The page then tries the next ones, which is slow, and the tests fail. This prints the strangers' new table, which then has to pass the tests of the keys and the pointer:

    stet eval site/src/rules/booking.stet 'List.filled_by(99, i => book(customers.walk_in(i + 1)).comet.seed % 1000)'

It uses Stet's look, icons, dialog, tooltips and extra/zoomable. It leaves out widgets/shortcuts, since steering and folding need held keys, and the only shortcuts are Escape and a replay's Left and Right. It leaves out widgets/toasts, since remarks and notices stay in place for as long as they apply, extra/data_table, since the album is a list of pictures in one fixed order, and widgets/range_slider, since the timeline has one mark, which has to line up with its graph.
