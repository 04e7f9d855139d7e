# Reviews

## 2027-01-09, a second look, at 80b1c86

This one went where the review below didn't: other devices and sizes, the date, and what happens once a puzzle is solved. It found three small bugs. None loses work or gives a wrong answer. The code hasn't changed, so the bug in the review below is still open.

### Bug: a stylus pins with one tap, where the page says that a tap tries

On a touch screen of 820 by 1180, open `?level=errand&seed=1`. The readout says "Tap a ring to try it." Tap Indigo's ring at F1 once with a pen that doesn't hover first.

**Right answer:** the move is previewed, with "Cross out" and "Pin", at no cost, as it is for a finger. README.md says "On a touch screen, tap once to try and again to pin."

**What it did:** it took the tap for a pin. The turtle said "No, no!", the move was crossed out, and the tally went to 1 grumble, which only Start over clears. One tap on Saffron's ring at D7 pins beat 1. The pen never brings up "Cross out". This was Chromium's emulated pen, and not a real one.

### Bug: on the small phone, Watch puts the start of a remark above the top of the screen

At 360 by 640, solve `?level=fog&seed=6`, press Watch, and wait for beat 7.

**Right answer:** the whole bubble shows, beginning "We turned clockwise."

**What it did:** the bubble began 23 pixels above the page, where no scrolling reaches, so it read "clockwise. I’m over a roof. …". The first line is also cut, wholly or in part, in Hops 5 and 6, Errands 2 and 8, and Fogs 3 and 5, out of seeds 1 to 12 at those levels. The commentary still has the words. That beat of Fog 6 just fits at 390 by 664.

### Bug: in a window a little wider than 672 pixels, a Fog runs off the side

Open `?level=fog&seed=1` at 683 by 650, which is half of a 1366-pixel laptop screen.

**Right answer:** the page fits the window's width, as it does at 671 and at 700.

**What it did:** the Landing button stuck out of its strip and past the window's edge, reading "Landin", and the page scrolled sideways by 19 pixels. Start over and the tally each took a line of their own. On a touch screen the page is too wide at 720 by 700 as well.

### For the owner to decide

Nothing promises these, but a player could meet them.

- **Start over still wraps onto a line of its own on a wide touch screen,** such as 1280 by 800 or 1366 by 950. It's what the ticket complained of at 900 by 700, where it's mended. With a mouse those widths are fine.
- **A small phone on its side never shows the map and the remarks together.** At 640 by 360, the map alone is taller than the screen, and the commentary starts 127 pixels below it. At 740 by 360 they stand side by side.
- **The letter keys do nothing on a keyboard that isn't Latin.** With a Russian layout, the D key doesn't back out. The buttons still work.

### What was tried

All of it was on the built page in Chromium, and found nothing more.

- **The date:** midnight passing on an open page, then a level, a hint, Today and the browser's Back. Also the day's seed at UTC+14, UTC−11 and UTC+5:45.
- **Layout:** a Fog in play at 35 sizes, by mouse and by touch. About 1,600 states of 24 Fogs and Migrations at 360 by 640, and 16 of them at 900 by 700, kept the due remarks in view and the buttons on one line, with no scrolling of the page. Dark mode and forced colors were looked at.
- **Touch and keys:** 90 broad taps just off a ring, none of which pinned it, a quick double tap, turning the phone with its menu open, the help on a phone, a whole flight typed at full speed on a slowed processor, and a key after the focused button was disabled.
- **Changing puzzles:** while the geese fly, and to a Fog with one end finished. Start over during Watch. Share, with and without the clipboard's API.
- **Saving:** reloads with seeds beyond 2^53, storage that's blocked or is cleared by another tab, and a page brought back from the browser's cache after another tab had played.

Other browsers, real devices and a screen reader still weren't tried.

## 2027-01-09, at 7ca99c2

One small bug was found, and none in the puzzles, the hints or the rules for pins and crosses.

### Bug: Enter doesn't pin the ring that the mouse is trying, unless a button on the map has the focus

In `?level=errand&seed=1`, with a mouse:

1. Click Saffron to D7, Saffron to H7, Indigo to D5 and Saffron to H3, and then the Dead end button.
2. Point at Indigo's ring at D9. It's previewed, and the readout says "Indigo swings anticlockwise to D9."
3. Press Enter.

**Right answer:** beat 4 is pinned at H7, D9. "How to play" says "Enter pins the move that you’re trying", and Enter does pin the ring under the mouse when another ring has the focus.

**What it did:** it pressed Dead end again, which took back beat 3, a right pin, and crossed it out. After a click on Hint, the same gesture takes a second hint, which stays in the tally. On a page that has just opened, or after a click that pins a ring, Enter does nothing, though X crosses out the ring under the mouse.

If Enter is meant to stay with the button that has the focus, then the help is wrong in the first two cases.

### For the owner to decide

These are gaps that README.md names, and that could cost a player work.

- **Full storage is mentioned only once.** With two beats of Errand 1 pinned, fill the site's storage and pin two more. "Your changes couldn't be saved on this device" shows. Dismiss it and finish the flight: nothing more is said, and a reload has two beats. Saving starts again once there's room, unless another tab has saved meanwhile, even on another puzzle. Then this tab saves nothing until it's reloaded. That last part is how Stet's storage is documented to work. A logbook of 400 Fogs, all solved by hints, took 2.2 MB of about 5.
- **One damaged entry hides every puzzle's work, without a word.** With work on Errand 1 and Migration 7, change one "east" to "eest" in the Migration's saved moves. Errand 1 then opens blank, with no notice. Starting afresh is the owner's choice, and the old text is kept, but nothing tells the player so.

### What was tried

All of it was on the built page in Chromium, against a model that was written for this review and reads only the page's map and remarks.

- **300 puzzles,** 60 at each level, with the seeds of 20 days, random ones, and the largest and smallest. Each has one flight, hints alone reach it, and wrong moves and places run out as soon as promised.
- **About 2,000 random steps in 28 games,** by mouse, keys, and touch at 360 by 640: pins, places, crosses, Dead end, Back, Forward, changing ends, both answers to the question, and reloads. The pins, crosses, tally and questions agreed with the model. The one difference was a tap that was dropped just after a pin on the next square, which fits Stet's half-second guard against double taps. It didn't recur at a slower pace.
- **About 2,200 hints in 57 games.** The beats that the turtle names for remarks, dead ends and last moves were right, going both ways.
- **Odd input:** held keys, keys with modifiers or Caps Lock, keys and the browser's Back and Forward during a question, a double click on Dead end, Start over while another tab plays, odd seeds, and the page served from a folder.
- **A full logbook:** with 400 entries the page opens in under a second, and a pin takes a quarter to two thirds of a second, where it takes a sixth with none.

Other browsers, a real phone, a screen reader and midnight weren't tried.
