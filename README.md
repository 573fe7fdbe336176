# A Close Shave for Comets

A game on a 2D canvas. You ride an open razor over an ink-brushed comet as it falls past the sun. Daylight grows its hair, every lock pushes like a rocket, and too much spin cracks its neck. At the end you hold up the mirror, and see all that you cut as one scroll painting, which you can save.

- **Fly** with the arrow keys or WASD, or press and hold where you want to go. Escape pauses.
- **Mow the red locks,** which drive the spin, and **spare the blue,** which brake it. When they're all gray, the haircut is even. Locks grow by day, and sink slowly by night.
- **Cool your blade** in the night or in a cave. If it overheats, it folds shut.
- **Hunt through the caves** for cowlicks, which push as hard as a whole forest and aren't on the chart.
- If a customer seems hopeless, pause and choose **Watch the master**.

There are five regulars and ninety-nine strangers. The shop shows your best shave of each regular.

    stet run --watch    # serves it, and needs Node 22.15 or later
    stet prove
    stet test           # the page's tests need Chromium
    stet release        # writes the site to site/dist

It's written in Stet, whose pages are experimental. It has only been tried in Chromium.

## The rules that it keeps

**The spin comes only from the locks still standing, so a thoughtful cut always helps.** The comet has no momentum, so a cut takes effect at once.

- Proved: the spin is the sum of the standing locks' pushes, and a cut takes away exactly the push of the piece that came off. Any cut of a lock that's driving the spin slows it, and any cut of one that's braking it speeds it up. An uneven haircut always has a driving lock standing. The neck is only hurt while the spin is too fast, and a slower spin never strains it more.
- Only tested: that the comet turns at the rate of that sum, that driving locks are painted red and braking ones blue, and that each lock on the five regulars turns the comet away from its lean.

**Every stroke in the tail is a lock you really cut, in the order you cut it.** A lock that's cut twice makes two strokes.

- Proved: a cut adds just the piece that came off to the end of the tail. Growing and sinking add nothing, a folded blade adds nothing, and play never changes what's already there. The scroll's layout has one stroke for each piece and no other, from left to right in that order.
- Only tested: that a lock is cut where the blade meets it, and that the canvas shows the layout, which a test samples from the pixels of one whole game.

**Every comet can be saved.** That's from the moment it sits down. Cracks never heal, so a neglected comet can get past saving.

- Checked on every call: before a comet is seated, the master flies the whole shave with the player's razor, only by steering. The comet is turned away unless he brings it past the sun with at least 70% of its neck. It's proved that booking returns no comet that fails this check.
- Only tested: that such a comet is found for each of the 104 customers. That a person can match the master is neither proved nor tested, though a test saves the first customer from the keyboard.

The razor's handling, the controls, pausing, the gauges and the records are only tested. The face, the cracks and the chart have only been looked at, and no test listens to the sound.

## The code

Under site/src:

- rules/ is the game, with no page in it. Start with hair.stet and shave.stet.
- paint/ turns a shave into brushwork.
- state/ has the shave that's under way, the controls, the records and the sound.
- views/ has the screens.

It uses Stet's look, icons, dialog and extra/zoomable. It leaves out widgets/shortcuts, since steering needs held keys and Escape is the only shortcut, and widgets/toasts, since the customer's remarks stay beside their face for as long as they apply.
