# A Close Shave for Comets

This is a game for the browser. You ride an open razor over an ink-brushed comet as it falls past the sun. Daylight grows its hair, every lock pushes like a rocket, and too much spin cracks its neck. At the end you hold up the mirror, and see all that you cut as one scroll painting, which you can save.

## Your first shave

You need Stet, and Node 22.15 or later. Run this in the project's folder, and open http://127.0.0.1:8080.

    stet run --watch

1. Choose **Little Tuft**. The fall waits until you move.
2. Hold the **Right** arrow key for all 70 seconds. The razor circles him and mows whatever it meets.
3. The mirror says "You saved Little Tuft", with his neck 17% whole, and his scroll has 119 strokes.

To do better, choose "Shave again" and spare the blue locks. If a customer seems hopeless, pause with Escape and choose "Watch the master".

## The rules

A **pace** is the unit of length, and a tall lock is about 500 paces long. A **tick** is one step of the game, and there are 60 in a second. **The master** is the game's own pilot, who flies the same razor as you and can only steer it. A shave that you watch him fly is a **lesson**.

### The comet

- There are five regular customers and ninety-nine strangers. The shop shows your record for each regular.
- Locks grow by day, and sink slowly by night. The comet has no momentum, so a cut changes its spin at once.
- Red locks drive the spin, and blue ones brake it. When no red is left, the haircut is even, and the locks fade to gray over half a second, though they take a color at once. A lock stays blue if losing it would start the neck cracking.
- Cracks never heal, so a neglected comet can get past saving. The neck's gauge rounds up.
- A forest's stubble, under 40 paces, can't be cut.
- Cowlicks grow in caves, push as hard as a whole forest, and aren't on the chart. One shows once it's 10 paces long, and can be cut from then on. A blade that meets it near its tip takes 40 paces, or all of a short one.

### The razor

- You fly with the arrow keys or WASD, or press and hold where you want to go. Of several fingers, the latest steers, and a button answers a tap whatever the others are doing.
- If the blade overheats, it shuts until it has cooled in the night or in a cave.
- Holding Space or the "Fold" button folds the blade, so that it cuts nothing. It opens as soon as both are let go, unless it's too hot. The gauge says "Folded", or "Too hot to cut" if it's that too.
- Folding doesn't begin the fall, though the blade is shown shut while it waits. Pausing or leaving the window lets go of the fold. Nobody can fold the master's blade or a replay's.
- From the instructions to the mirror, Space presses no button unless the game is paused. A Space that's still held from then presses none in the pause menu or the mirror.

### The mirror and replays

- Each cut makes one stroke, even of a lock that was cut before. A later stroke's strands may cross an earlier one, but its vapour lies underneath. A curl may run under the scroll's border.
- The scroll comes to rest wholly in view. On an upright phone, up to 700 pixels wide, it rests at least a third of the screen high instead, and slides sideways. "Show all" shows all of it in any window.
- "Watch it again", on any mirror, replays the shave with its folds. You can press or drag on the timeline to go to the nearest tenth of a second, or jump five seconds with Left and Right. Escape pauses and plays, and a replay that's paused at its end stays there.
- "Take it from here" hands back the razor, if the master can save the comet from that moment. If he can't, you're offered the latest earlier multiple of five seconds from which he can. The blade is then folded only if you hold the fold again. A lesson can't be taken up.
- A shave that's taken up after its very start is marked "Retouched", and sets no record. "Start over", "Try again" and "Shave again" begin an ordinary one.
- If the browser resets its graphics, every picture is painted again, and the shave goes on unchanged.

### The album

- The album, in the shop, keeps each shave that you fly to its end, newest first. An entry has every tick's steering and fold, in a file of up to about 150 KB plus its picture. Entries from before the blade could be folded still open.
- It holds 20 entries. The oldest goes first, but never a regular's best saved shave there that isn't retouched. Best goes by the neck's gauge, and the earlier of two equals is best.
- A new shave is stored without waiting for any other. If the browser won't keep it, the mirror says so, and no older one makes way for it.
- The album waits five seconds for its entries, all at once. One that's damaged, or still unread by then, says that it can't be opened, takes up a place, and is nobody's best. A damaged one goes in its turn. An unread one is tried again the next time, and is never discarded, though the list leaves it out once its turn has come. Meanwhile a lesser shave may be spared as well, and a newer one go instead.

## Limits

- The game has only been tried in Chromium, and Stet's pages are experimental.
- Old Sungrazer is hard by keys. The tests' scripted player, the apprentice, keeps half of his neck in only four tries of ten.
- "Take it from here" is refused at a few moments that could be saved, mostly in caves, since the master starts afresh.
- A double click on "Try again", "Start over" or "Take it from N s" begins the fall, since its second press lands on the picture and steers.
- A very dense tail may hide a stroke under later ones, as has been seen in a tail of 272.
- A scroll that isn't in the album, such as a lesson's, is lost without asking when you leave its mirror, take it up or reload.
- A reload just as a shave ends can lose its entry, though not its record. Storing it takes about a second, or a few on a slow machine.
- An entry that no longer plays out as it was flown is only found out when you open it, and keeps its place. It can still count as a regular's best, so a sound but lesser save of his may be discarded.
- A tab that still runs a build from before folding takes newer entries for damaged ones, and can discard even a regular's best.
- At 568 by 320, the instructions hide the barber and the Blade gauge until the fall begins.
- A dark high-contrast mode isn't supported. In one, the day is black and the gauges lose their bars.

## What is proved, and what is only tested

What's proved holds for every input, unless a call panics or never ends. What's tested has only been tried on examples. The proofs cover the game's rules. That the page follows them, in what it draws, sounds and stores and in how it takes the controls, is only tested, except where this says more.

### A thoughtful cut always helps

These are proved:

- The spin is the sum of the standing locks' pushes, and nothing else turns the comet. A cut takes away exactly the push of the piece that came off.
- Cutting a red lock slows the spin, and cutting a blue one speeds it up. One cut of a gray or a red lock never starts the neck cracking, though several gray ones together can.
- The neck is hurt when the spin is too fast, and at no other time. A slower spin never strains it more.
- An uneven haircut always has a red lock. While the neck is cracking, some red lock is long enough to cut at the root, since a comet is replanted if its stubble alone could crack the neck.
- A lock of 10 paces is long enough to be drawn, and a cowlick that's drawn gets shorter wherever the blade meets it.
- An uneven spin, either way round, makes the sun cross the sky faster than it does over a still comet, and more so as the spin grows. An even comet's slow clockwise spin can still hold the sun back.
- No lock turns the comet the opposite way to a rocket in its place, and only a lock's length ever changes.

It's only tested, on all 104 customers, that the razor can reach and cut each cowlick, and that the sun's place follows those speeds. So is that every lock turns the comet away from its lean, and that a forest's lock pushes as hard as a rocket would. A cowlick is far stronger, on purpose.

### Every stroke is a lock that you really cut

These are proved:

- Every shave starts with no tail, even on a second try, and flying only adds to the tail's end.
- An overheated or folded blade cuts nothing. No tail has a stroke from a folded tick, even in a shave that's retouched or opened from the album. The razor flies and heats the same, folded or not.
- Each piece in the tail is just what its lock lost, and no loss is counted twice. A lock can't get shorter without leaving a piece, except by sinking less than a pace in a tick.
- The scroll has one stroke for each piece and no other, from left to right in the order of cutting. The painter is told to paint each in its place, all the vapour first and then the strands.

It's only tested that a lock is cut where the open blade meets it, and that a saved scroll matches the screen, shows every stroke's color and has no stray ink. Those tests take a stroke's shape from the painter's own code.

### Every comet can be saved

The master rehearses the whole shave each time a comet is seated, and it's turned away unless he saves it with 70% of its neck or more. It's proved that no comet is seated without passing that check, and that your shave starts as the very one that passed and runs by the same rules. It's also proved that a comet counts as saved only once its whole time has run with some neck left.

These are only tested, on all 104 customers:

- The first comet that's tried passes, and none takes over twice as long to seat as Old Sungrazer. That's timed as native code, without painting the ice.
- The apprentice can save half of the neck with the arrow keys, at four moves a second, in up to ten tries. He does as well with one finger on a small screen. He flies a model of the controls, and a page test checks that the real keys steer as his do.

Nothing shows that a person can match the master or the apprentice.

### A replay is the very shave that was flown

The master rehearses each time you take a shave up. Each time you open an entry, its file's checksum is checked, and the shave is flown again to compare its neck, its number of strokes and its fingerprint, which is a checksum of every tick. Both checksums have 32 bits, so they catch accidents and not forgery.

These are proved:

- The same customer, steering and folds always give the same shave, and no entry opens without passing that second flight.
- After any jumps, a replay is just as the shave was at that moment, and a jump past either end stops there. The timeline is given each tick's spin, and just the stretches in which the neck was cracking.
- The razor is handed back if the master saves the comet in his rehearsal, and not otherwise, and you're told the neck that he left. The moment that's offered instead follows the rule above.
- The shave is then just as it was at that moment, with all the strokes cut before then, in order, and none cut since. It's retouched unless the moment was the very start, and a retouched shave has no score for the records.

It's only tested that a sound entry opens, and that the fingerprint notices a shave that plays out differently. So is that the page takes up the moment on show, waits for you, marks the shave, goes by its score and never offers to take up a lesson. A jump flies at most five seconds' ticks, and has only been timed by hand.

### The album keeps a regular's best

It's proved that the album's rule picks just enough entries to leave 20, oldest first, and never a regular's best, and that tidying up discards only entries that it has read. The rule goes by what each entry says of itself, and Limits has two ways in which that can go wrong.

It's only tested that the page stores, labels, lists and discards the right entries, even with two tabs at once or a full disk. With entries that are emptied, slow or never read, tests check that the list comes within ten seconds and that new shaves are kept. Nothing checks what happens if the browser won't list its files at all.

### The rest is only tested

- Tests cover the razor's handling, the controls, folding, taps, pausing, stalls, the gauges, the chart and the records.
- They check the painting on one or two customers, and that a customer only asks for the red while there is some. The face's worry is proved only to reach the painters of the brows and the mouth.
- They check that nothing hides the barber in flight or in a replay, in ten sizes of window with a mouse, and that "Fold" stays clear of him on a touch screen. They try the scroll in 64 sizes.
- They check that the pause menu's four buttons are whole and in view on touch screens from 320 by 568 up, held either way. Its advice scrolls if it has to.
- They check which notes are played for cuts and cracks, with the sound on and off, and that the speaker is always woken first. No test hears the browser sound them.
- They stage the loss of the canvases, on any screen or as a picture is made, and check that it changes no pixel of what's shown, saved or put in the album. A real reset can change some. slow/graphics_reset.py causes real ones in flight and at the mirror, and says how far the pictures differ. The one difference that has been measured was invisible, at most 3 in 255 in the ice.

## The code

    stet prove          # proves the claims
    stet test --scripts # runs the tests, and needs Chromium and Python 3
    stet release        # writes the site to site/dist

The program is under site/src, and each test file is beside what it tests.

- rules/ is the game, with no page in it. Start with hair.stet and shave.stet.
- paint/ turns a shave into brushwork.
- state/ has what changes while the page is open. Start with phases.stet and game.stet.
- views/ has the screens.
- helpers/ has what the page tests share.

Some spec functions and tests' models look like copies of the code that they check. Keep them apart, so that one slip can't change both.

The Python scripts in test/ and slow/ drive the built site in Chromium, to do what a page test can't, such as emptying a file or losing a canvas. Those in slow/ are run by hand.

A change to how a shave plays out makes players' entries say that they can't be opened, and tests in rules/entry.tests are there to warn of that. It can also spoil the seeds in rules/customers.stet. The page then tries the next ones, which is slow, and the tests fail. This prints the strangers' new table, which then has to pass the tests of the keys and the pointer:

    stet eval site/src/rules/booking.stet 'List.filled_by(99, i => book(customers.walk_in(i + 1)).comet.seed % 1000)'

The page uses Stet's look, icons, dialog, tooltips and extra/zoomable. It leaves out widgets/shortcuts because steering needs held keys, and widgets/toasts because notices stay while they apply. It leaves out extra/data_table because the album is pictures in one fixed order, and widgets/range_slider because the timeline's one mark has to line up with its graph.
