# A Close Shave for Comets

A game on a 2D canvas. You ride an open razor over an ink-brushed comet as it falls past the sun. Daylight grows its hair, every lock pushes like a rocket, and too much spin cracks its neck. At the end you hold up the mirror, and see all that you cut as one scroll painting, which you can save.

- **Fly** with the arrow keys or WASD, or press and hold where you want to go. Of several fingers, the latest steers, and a button answers a tap whatever the others are doing. Escape pauses.
- **Mow the red locks,** which drive the spin, and **spare the blue,** which brake it. When no red is left, the haircut is even, and the locks fade to gray over half a second. They take a color at once. One stays blue if losing it would start the neck cracking. Locks grow by day, and sink slowly by night.
- **Fold the blade** by holding Space or the "Fold" button, and it passes through every lock without cutting.
- **Cool your blade** in the night or in a cave. If it overheats, it folds shut.
- **Hunt through the caves** for cowlicks, which push as hard as a whole forest and aren't on the chart. One shows once it's 10 paces long, and can be cut from then on. A forest's stubble, under 40 paces, can't.
- If the browser resets its graphics, every picture is painted again, and the shave goes on unchanged.
- If a customer seems hopeless, pause and choose **Watch the master**.

There are five regulars and ninety-nine strangers. The shop shows your best shave of each regular.

    stet run --watch    # serves it, and needs Node 22.15 or later
    stet prove
    stet test --scripts # needs Chromium and Python 3
    stet release        # writes the site to site/dist

It's written in Stet, whose pages are experimental. It has only been tried in Chromium.

## Folding

- A folded razor flies and heats as an open one does. It opens as soon as Space and "Fold" are both let go, unless it's too hot. The gauge says "Folded", or "Too hot to cut" if it's that too.
- Folding doesn't begin the fall, though the blade is shown shut while it waits. A pause, or leaving the window, lets go of the fold.
- From the briefing to the mirror, Space presses no button unless the game is paused. A Space that's still held from then presses none in the pause menu or the mirror.
- The master never folds, and nobody can fold his blade or a replay's. A replay shows the folds that were flown, and a shave that's taken up is folded only if you hold the fold again.

## The album, replays and retouching

- **The album,** in the shop, keeps each shave that you fly to its end, newest first. It holds 20. The oldest goes first, but never a regular's best saved shave there that isn't retouched. Best goes by the neck's gauge, and of two that are equal, the earlier is best.
- If the browser won't keep a shave, the mirror says so, and no older one makes way for it.
- A damaged entry says in the list that it can't be opened. It takes up one of the 20 places, and is nobody's best. One that no longer plays out as it was flown is only found out when you open it, and keeps its place like any other.
- **The album waits five seconds** for its entries, all at once. One that hasn't been read by then is listed like a damaged one, and is tried again the next time. It's never discarded while it can't be read, though the list leaves it out if its turn to go has come. A new shave is stored without waiting for any other.
- **Watch it again,** on any mirror, replays the shave. Press or drag on the timeline to go to the nearest tenth of a second, or use Left and Right for five seconds. Escape pauses and plays. A replay that's paused at its end stays there.
- **Take it from here** hands back the razor, if the master can save the comet from that moment. If he can't, you're offered the latest earlier multiple of five seconds from which he can. A lesson can't be taken up.
- A shave that's taken up after its very start is **Retouched,** and sets no record. "Start over", "Try again" and "Shave again" begin an ordinary one.
- The scroll comes to rest wholly in view. On an upright phone, up to 700 pixels wide, it rests at least a third of the screen high instead, and slides sideways. "Show all" shows all of it in any window.

## Limits

- **Old Sungrazer is hard by keys.** The scripted apprentice keeps half of his neck in only four tries of ten.
- **A scroll that isn't in the album is lost** on leaving its mirror, on taking it up, or on a reload, without asking. That's a lesson's, or one that the browser wouldn't keep.
- **A very dense tail may hide a stroke** under later ones. That has been seen in a tail of 272.
- **A tab that still runs a build from before folding** takes newer entries for damaged ones, and can discard even a regular's best.
- **An entry that no longer plays out can still count as a regular's best,** so a sound but lesser save of his may be discarded.
- **"Take it from here" is refused at a few moments that could be saved,** mostly in caves, since the master starts afresh.
- **At 568 by 320, the instructions hide the barber** and the Blade gauge until the fall begins.
- **A reload just as a shave ends can lose its entry,** though not its record, since storing it takes about a second, or a few on a slow machine.
- **A double click on "Try again", "Start over" or "Take it from N s" begins the fall,** since its second press lands on the picture and steers.
- **A dark high-contrast mode isn't supported,** and in one the day is black and the gauges lose their bars.

## The rules that it keeps

A shave runs in ticks, 60 to the second. The master is the game's own pilot, who flies the player's razor and can only steer it. The neck's gauge rounds up.

The proofs are about the game's rules. That the page follows those rules, in what it draws, sounds and stores and in how it takes the controls, is only tested, except where a line below says more. No proof covers a call that panics or never ends.

**The spin comes only from the locks still standing, so a thoughtful cut always helps.** The comet has no momentum, so a cut takes effect at once.

- Proved: the spin is the sum of the standing locks' pushes, and nothing else turns the comet. A cut takes away exactly the push of the piece that came off.
- Proved: cutting a red lock slows the spin, and cutting a blue one speeds it up. One cut of a gray or a red lock never starts the neck cracking, though several gray ones together can.
- Proved: the neck is hurt when the spin is too fast, and at no other time. A slower spin never strains it more.
- Proved: an uneven haircut always has a red lock. While the neck is cracking, some red lock is long enough to cut at the root. A comet is replanted if its stubble alone could crack the neck.
- Proved: a lock of 10 paces is long enough to be drawn, and a cowlick that's drawn gets shorter wherever the blade meets it.
- Proved: an uneven spin, either way round, makes the sun cross the sky faster than it does over a still comet, and more so as the spin grows. An even comet's slow clockwise spin can still hold the sun back.
- Proved: no lock turns the comet the opposite way to a rocket in its place, and only a lock's length ever changes. A cowlick is far stronger than such a rocket, on purpose.
- Only tested, on all 104 customers: that the razor can reach and cut each cowlick from its chamber, and that the sun's place follows those speeds. The tests also check that every lock turns the comet away from its lean, and that a forest's lock pushes as hard as a rocket would.
- Only tested, on one or two: the painting of the sun, the night, a young cowlick and the locks' colors, and that the customer only asks for the red while there is some.

**Every stroke in the tail is a lock you really cut, in the order you cut it.** A lock that's cut twice makes two strokes. A blade that meets a cowlick near its tip takes 40 paces, or all of a short one. A later stroke's strands may cross an earlier one, but its vapour lies underneath. A curl may run under the scroll's border.

- Proved: every shave starts with no tail, even on a second try, and flying only adds to the tail's end. An overheated blade adds nothing.
- Proved: each piece in the tail is just what its lock lost, and no loss is counted twice. A lock can't get shorter without leaving a piece, except by sinking less than a pace in a tick.
- Proved: the scroll has one stroke for each piece and no other, from left to right in the order of cutting. The painter is told to paint each in its place, all the vapour first and then the strands.
- Only tested: that a lock is cut where the blade meets it, and what the ink looks like. Tests read the saved picture of several kinds of shave. They check that every stroke's color shows, that there's no ink where no stroke belongs, and that the file matches the screen at 200 pixels. They take a stroke's shape from the painter's own code.

**A blade that you've folded cuts nothing, and a shave with no folds goes as it always has.**

- Proved: while the blade is folded, it cuts no lock and adds no stroke. No tail has a stroke from a folded tick, even in a shave that's retouched or opened from the album. On each tick the razor flies and heats the same, folded or not.
- Only tested: that Space and "Fold" fold your blade and never the master's, that it cuts again once it's let go, and that the picture and the gauge show the fold, in a replay too.
- Only tested, on the five regulars: that the master's shave and one by keys play out as they did before there was folding. An album's file from then still opens.

**Every comet can be saved.** That's from the moment it sits down. Cracks never heal, so a neglected comet can get past saving.

- Checked on every call: before a comet is seated, the master rehearses the whole shave. The comet is turned away unless he saves it with the neck's gauge at 70% or more.
- Proved: no comet is seated without passing that check. Your shave starts as the very one that passed, and runs by the same rules as his. A comet counts as saved only once its whole time has run with some of its neck left.
- Only tested, on all 104 customers: that the first comet tried passes, and that none takes over twice as long to seat as Old Sungrazer (timed as native code, without painting the ice).
- Only tested, on all 104: that a scripted apprentice can save half of the neck with the arrow keys, at four moves a second, in up to ten tries. He can do as well with one finger on a small screen. He flies a model of the controls, and a page test checks that the real keys steer as his do.
- Neither proved nor tested: that a person can match the master or the apprentice.

**A kept or replayed shave is the very one that was flown.** An entry keeps the steering and the fold of every tick, in a file of up to about 150 KB and its picture.

- Proved: the same customer, steering and folds always give the same shave. After any jumps, a replay is just as the shave was at that moment, and a jump past either end stops there. The timeline is given each tick's spin, and just the stretches in which the neck was cracking.
- Checked on every opening: the file's checksum, and that flying the shave again gives the neck, the number of strokes and the fingerprint that were kept. It's proved that no entry opens without that second check.
- Only tested: that a sound entry reads back and opens, and that the fingerprint notices a shave that plays out differently. It's a checksum of the razor's place, the spin, the neck, the fold and the cuts on every tick. Both checksums have 32 bits, so they catch accidents and not forgery.
- Only timed by hand: how long a jump takes. It flies at most five seconds' ticks.

**A retouched tail has only locks that the player really cut, and the razor is never handed back on a comet that can't be saved.**

- Checked on every call: the master rehearses before the razor is handed back. That he starts from the moment you chose is only tested.
- Proved: the razor is handed back if he saves the comet in that rehearsal, and not otherwise, and you're told the neck that he left. The moment that's offered instead is the latest earlier multiple of five seconds whose rehearsal he wins.
- Proved: the shave is then just as it was at that moment. Its tail has all the strokes cut before then, in order, and none cut since. It's retouched unless the moment was the very start, and a retouched shave has no score for the records.
- Only tested: that the page takes up the moment that's on show, waits for the player, marks the shave, goes by that score, and never offers to take up a lesson.

**The album never gives up a regular's best shave.** It goes by what each entry says of itself, and Limits has two ways in which that can go wrong. An entry that can't be read is nobody's best for the time being, so a lesser shave may be spared as well, and a newer one go instead.

- Proved: the rule picks just enough entries to leave 20, oldest first, and never a regular's best.
- Only tested: that the page stores the right shaves with the right customer, neck and "Retouched" mark, lists them in order, and discards those that the rule picks, even with two tabs at once. A test also checks that nothing is discarded for a shave that the browser wouldn't keep.
- Proved: tidying up after a shave discards only entries that it has read.
- Only tested, in a real Chromium: that with entries emptied on disk, slow or never read, the list still comes within ten seconds, and new shaves are kept.
- Neither proved nor tested: what it does when the browser won't list its files at all.

**The rest is only tested:**

- The razor's handling, the controls, taps with a second finger, pausing, the gauges, the chart and the records.
- That the pause menu's four buttons are whole and in view on touch screens from 320 by 568 up, held either way. Its advice scrolls if it has to.
- That nothing hides the barber in flight or in a replay, in ten sizes of window with a mouse, and that "Fold" stays clear of him on a touch screen.
- That losing the canvases, on any screen or as a picture is made, changes no pixel of what's shown, saved or put in the album. The tests stage those losses, and slow/graphics_reset.py, which is run by hand, causes real ones in flight and at the mirror.
- The fade to gray, gray locks against the night, the cracks, the scroll on an upright phone, and that all of the scroll can be seen in 64 sizes of window.
- The face's worry, though it's proved to reach the painters of the brows and the mouth.
- Which notes are played for cuts and cracks, with the sound on and off, and that the speaker is woken first, however a shave, a lesson or a replay is begun. No test hears whether the browser sounds them.

## The code

Under site/src:

- rules/ is the game, with no page in it. Start with hair.stet and shave.stet.
- paint/ turns a shave into brushwork.
- state/ has the shave that's under way, the controls and taps, the records, the album's files and the sound.
- views/ has the screens.

The Python scripts in test/ and slow/ drive the built site in Chromium, to do what a page test can't: empty or stall a file, and lose a canvas.

A change to how a shave plays out makes players' entries say that they can't be opened, and a test in rules/entry.tests is there to warn of that. It can also spoil the seeds in rules/customers.stet. The page then tries the next ones, which is slow, and the tests fail. This prints the strangers' new table, which then has to pass the tests of the keys and the pointer:

    stet eval site/src/rules/booking.stet 'List.filled_by(99, i => book(customers.walk_in(i + 1)).comet.seed % 1000)'

It uses Stet's look, icons, dialog, tooltips and extra/zoomable. It leaves out widgets/shortcuts, since steering and folding need held keys, and the only shortcuts are Escape and a replay's Left and Right. It leaves out widgets/toasts, since remarks and notices stay in place for as long as they apply, extra/data_table, since the album is a list of pictures in one fixed order, and widgets/range_slider, since the timeline has one mark, which has to line up with its graph.
