# Reviews

## 2027-01-09, at 7ca99c2

One small bug was found, and none in the puzzles, the hints or the rules for pins and crosses.

### Bug: Enter doesn't pin the ring that the mouse is trying, unless a button on the map has the focus

In `?level=errand&seed=1`, with a mouse:

1. Click Saffron to D7, Saffron to H7, Indigo to D5 and Saffron to H3, and then the Dead end button.
2. Point at Indigo's ring at D9. It's previewed, and the readout says "Indigo swings anticlockwise to D9."
3. Press Enter.

**Right answer:** beat 4 is pinned at H7, D9. "How to play" says "Enter pins the move that you’re trying", and Enter does pin the ring under the mouse when another ring has the focus.

**What it did:** it pressed Dead end again, which took back beat 3, a right pin, and crossed it out. After a click on Hint, the same gesture takes a second hint, which stays in the tally. On a page that has just opened, or after a click that pins a ring, Enter does nothing, though X crosses out the ring under the mouse.

If Enter is meant to stay with the button that has the focus, then the help is wrong in the first two cases.

### For the owner to decide

These are gaps that README.md names, and that could cost a player work.

- **Full storage is mentioned only once.** With two beats of Errand 1 pinned, fill the site's storage and pin two more. "Your changes couldn't be saved on this device" shows. Dismiss it and finish the flight: nothing more is said, and a reload has two beats. Saving starts again once there's room, unless another tab has saved meanwhile, even on another puzzle. Then this tab saves nothing until it's reloaded. That last part is how Stet's storage is documented to work. A logbook of 400 Fogs, all solved by hints, took 2.2 MB of about 5.
- **One damaged entry hides every puzzle's work, without a word.** With work on Errand 1 and Migration 7, change one "east" to "eest" in the Migration's saved moves. Errand 1 then opens blank, with no notice. Starting afresh is the owner's choice, and the old text is kept, but nothing tells the player so.

### What was tried

All of it was on the built page in Chromium, against a model that was written for this review and reads only the page's map and remarks.

- **300 puzzles,** 60 at each level, with the seeds of 20 days, random ones, and the largest and smallest. Each has one flight, hints alone reach it, and wrong moves and places run out as soon as promised.
- **About 2,000 random steps in 28 games,** by mouse, keys, and touch at 360 by 640: pins, places, crosses, Dead end, Back, Forward, changing ends, both answers to the question, and reloads. The pins, crosses, tally and questions agreed with the model. The one difference was a tap that was dropped just after a pin on the next square, which fits Stet's half-second guard against double taps. It didn't recur at a slower pace.
- **About 2,200 hints in 57 games.** The beats that the turtle names for remarks, dead ends and last moves were right, going both ways.
- **Odd input:** held keys, keys with modifiers or Caps Lock, keys and the browser's Back and Forward during a question, a double click on Dead end, Start over while another tab plays, odd seeds, and the page served from a folder.
- **A full logbook:** with 400 entries the page opens in under a second, and a pin takes a quarter to two thirds of a second, where it takes a sixth with none.

Other browsers, a real phone, a screen reader and midnight weren't tried.
