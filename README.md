# Two Geese and a Stick

This is a deduction puzzle that runs in a web page. Two geese, Saffron and Indigo, carried a turtle across a map on a stick, and he talked most of the way. From what he said about ponds, roofs, trees and turns, you pin down both geese at every beat of the flight.

## Starting and playing

The page is written in Stet. This command serves it:

    stet run

Open <http://127.0.0.1:8080/?level=errand&seed=1>. Saffron takes off from D6 and Indigo from F2, and the rings show where each could go next.

1. On beat 1 the turtle said, "Indigo is over trees. A goose is over a pond." Indigo is over grass now, and only two of her rings have trees. Flying east takes her to G2, but puts Saffron over grass at E6. Flying south takes her to F3, and puts Saffron over the pond at D7. So click D7.
2. On beat 2 he said, "I’m over a roof." Point at each ring to see where he would hang. Only Saffron's swing to H7 puts him over a roof, at G5. So click H7.

A click pins a ring, and a right-click crosses it out or rubs the cross out. A finger or a pen taps once to try a ring, and again to pin it. "How to play" lists the keys, and a screen reader finds the map as a table.

## The rules

### The flight

The stick's ends are always two squares apart one way and four the other, and the turtle hangs halfway. On each beat, either both geese fly one square north, east, south or west, or one swings round the other, either way, to the nearest square that fits. Both stay on the map.

Every remark is true of its beat, and the ground that it names is where that beat ends. "A goose is over a pond" allows both to be, though he says it only when just one is. Just one flight fits, and no remark is left that the deduction could spare.

| Level | Beats | A wrong move shows itself | Most pins in a wrong turn |
|-|-|-|-|
| Hop | 6 | at once | 0 |
| Errand | 9 | within one more beat | 1 |
| Crossing | 12 | within two | 2 |
| Migration | 16 | within three | 3 |
| Fog | 10 | within two, in either direction | 2, or 3 for a place |

### The Fog

A Fog is the one level that doesn't give the take-off. You start at the *clearing*, which is one of beats 4 to 7, where the turtle names the ground under all three. Pick a square for Saffron and then a ring for Indigo, which together make a *place*. Picking her square again lifts her off it. Two to four places fit, and from a wrong one no second step fits in either direction.

From the clearing you work forward to the landing and backward to the take-off, and can change ends at any time. Going backward, the rings are where a goose came from, but arrows, words and keys give each move as it was flown. A step back from beat 6 must fit beat 6's remarks on flying and turning, and beat 5's on the ground.

Back goes in toward the clearing and then offers the places, and Forward goes out again. Finishing an end doesn't change ends. A Fog opens working forward, unless that end is finished. Only a hint gives away a square that you haven't pinned.

### Pins, crosses and hints

- A move or place that goes against a remark earns a grumble, and is crossed out. A ring that's crossed out can't be pinned. Only grumbles and hints count against you.
- Pinning another move lets go of the pin that it replaces and those beyond it, at that end alone. Pinning another place lets go of every pin.
- Crossing out a pinned ring takes back those same pins, and rubbing the cross out pins nothing. Dead end crosses out the pin that the geese are at, unless you're placing them or the puzzle is solved. The turtle never lets on whether it was right, but he says when every ring on offer is crossed out.
- The page asks before it lets go of more pins than a wrong turn can have, though never for a cross that takes just one. A yes does nothing if another tab has changed the puzzle meanwhile.
- A hint takes one step of the reasoning, and says why. It takes back a wrong place or pin first. In a Fog, hints draw the places that fit, cross out the wrong ones by where they run out going forward, and pin the last. Then they keep to your end until it's finished.
- Until the puzzle is solved, only the last two beats flown are drawn at full strength. Once it's solved, Back and Forward go along the whole flight, and Watch flies it again with the turtle's remarks in a bubble on the map.

### Keys

Enter pins the ring that's previewed, and X crosses it out. With no ring previewed, Enter presses whatever has the focus. An open question, help or menu keeps Enter, and so does a button that you've reached by Tab or with a screen reader, until you try a ring again. Reaching it drops the mouse's preview. A pen that hovers previews a ring until you've tapped one. Holding Enter, X, D, E or H counts as one press.

### Addresses and saving

Each day has a puzzle at each level, and "New map" draws another. A level and a seed always open the same puzzle. A day's seed goes into the address with your first move, and the address is the only way back to an earlier puzzle.

The browser keeps your work on the last 400 puzzles. Tabs share it, and one that has fallen behind catches up in place of making its move. If a save fails you can play on, and a red sign takes the title's place until a later move, on any puzzle, saves everything. Older saves still open, even with a cross on a pin.

## What is proved

`stet prove` proves these things for every seed and every move, of the code that works out the answers.

- The stick keeps its length, the moves are those above, and every legal move or place is offered. An onlooker would agree with every remark.
- Every seed gets a puzzle that just one flight fits, from any take-off in a Fog. A wrong move or place shows itself as soon as the rules say, and a Fog's clearing is as they describe. That no place is listed twice is only tested, and so is that seeds have Fogs of their own, since the setter keeps a spare.
- No beat has more false leads, which are wrong moves that seem to fit, than its level allows. Counting them is only tested.
- What's pinned is one legal flight that agrees with its remarks, and it counts as solved just when it's the whole of the right one. The turtle objects just when a remark would be false, and quotes such a remark.
- A pin or a cross lets go of just the pins that the rules say, and a cross is free. Without a yes, neither lets go of more than the rules allow, and leaving a wrong turn never needs one.
- A hint's reason is true. It never recommends a wrong move or place, warns against the right one, or takes back a pin from before your first wrong one. Once the place is right, it deals with a wrong pin first.
- A puzzle's notes give back the same work. A save never writes over notes that it hasn't seen, and keeps those on the first 399 puzzles in the logbook.
- No aside or silence comes twice in a puzzle.
- Setting a puzzle always finishes. Neither that, resuming a game nor choosing a hint can crash, short of running out of memory or stack. Elsewhere, a crash or a hang isn't ruled out.

## What is only tested

`stet test --scripts` runs the tests, which takes about ten minutes, and needs node and `chromium` on the PATH, or CHROME_PATH. They cover the rest of the rules, and above all these:

- Page tests check that the page asks the right rule, and read back what it says and draws. They play by mouse, keys, finger and an emulated pen, with reloads, midnight, several tabs, and damaged or full storage.
- A slow solver, which shares no code for moves or remarks, finds the same flight and the same false leads. Tests also check that no remark could go but a clearing's three, and that hints alone finish a puzzle.
- The page fits every width from 360 pixels up, and an upright phone of 360 by 640 shows all that play needs at once, with the levels folded into a menu.
- seeds.tests records 156 puzzles at each level. A change that fails there would break people's links and saved games.

The colors, apart from the geese's, were judged by eye. That the asides give nothing away was checked by reading them.

## Known limits

- The page has been tried only in Chromium, and never with a real phone, pen or screen reader. Stet's pages are experimental.
- Work that couldn't be saved is lost when its tab is closed or reloaded. If another tab saves meanwhile, or the logbook is cleared, this one can't save until it's reloaded. In a window too short for the page, the red sign scrolls away.
- A browser that's killed can lose its last minute of saves, and if two tabs save within a few milliseconds, one save may be lost.
- One damaged entry makes the whole logbook start afresh, without a word. Its old text is kept under "two-geese.unread". A page from before the Fog takes a logbook with a Fog in it for a damaged one.
- A full logbook takes about 2 MB of the browser's 5, and makes each move slower.
- A small phone on its side can't show the map and the remarks together. On a wide touch screen, Start over wraps onto a line of its own.
- The letter keys need a Latin keyboard layout.
- A tap on the next square within half a second of a pin may be dropped as a double tap.

## The code

The code is in site/src, with its tests and styles beside it. Page tests are filed by subject, and share the helpers in playing.tests and looking.tests. The rules for a small phone are in site/small-phone.css. `stet release` writes the site to site/dist.

| Job | Files |
|-|-|
| The rules | stick, land, remark, clues, deduction, outward |
| Setting a puzzle | route, setter |
| Playing one | attempt, choice, change, hint, place_hint, logbook |
| Words and geometry | words, speech, motion |
| The page's state | address, saving, game, geese, news, animation |
| What the player does | aim, keys, pinning, hinting, replay |
| Views | app, and all the rest |

The page uses Stet's look, icons, dialog, popover, toasts and shortcuts. It leaves out Menu, tabs, list_keys and data_table, since the arrow keys belong to the geese and nothing needs sorting. It leaves out zoomable, panes, tooltips and floating, since the whole map and its buttons have to stay in view, and undo, since going back shouldn't take back a grumble or a cross.
