# Two Geese and a Stick

A deduction puzzle. Two geese, Saffron and Indigo, carried a turtle across a map on a stick, and he talked most of the way. Except in a Fog, you know where they took off. From what he said about ponds, roofs, trees and turns, pin down both geese at every beat.

    stet run --watch       # serves it at http://127.0.0.1:8080
    stet prove             # proves the claims
    stet test --scripts    # runs the tests, most of the page's in Chromium
    stet release           # writes the site to site/dist

It's written in Stet, whose pages are experimental. It has been tried only in Chromium.

## How to play

The rings on the map are the squares that a goose could reach next. Point at one to see where all three would be, click to pin it, and right-click to cross it out. With a finger or a pen, tap once to try and again to pin. A pen that hovers previews a ring until you've tapped one, and never counts as a tap. "How to play" lists the keys. The letter keys need a Latin keyboard layout. A screen reader finds the map as a table, with each square's name and ground.

Enter pins the move or place that's previewed, and does nothing else. With none previewed, it presses whatever has the focus. A button or link that you tab to keeps Enter, even if the mouse is resting on the map, until you move the mouse onto a ring or try one by key or touch. An open question, help or menu keeps Enter too.

Until the puzzle is solved, only the last two beats flown are drawn at full strength. Older ones are thin lines with small numbers. On a small phone, the levels and the buttons at the top fold into a menu, so that the map and the clues show together. A small phone is best held upright, since on its side it has no room for both. Wherever the buttons under the commentary are short of room, their words go under their icons. The page fits every width from 360 pixels up, and in a narrow window it's the map that gives way.

Once it's solved, Watch flies it again with the turtle's remarks in a bubble. That stays on the map and points at him, from below while he's in the top half.

A move that goes against a remark is refused, and earns a grumble. One that fits may still be a dead end, and going back is free. A hint takes one step of the reasoning, and says why.

Another move on an earlier beat lets go of the pins from there on. The page asks first if those are more than a wrong turn can have: one on an Errand, two on a Crossing or a Fog, and three on a Migration. Only right pins can prompt it. If another tab changes the puzzle while it's asking, accepting pins nothing.

| Level | Beats | A wrong move shows itself |
|-|-|-|
| Hop | 6 | at once |
| Errand | 9 | within one more beat |
| Crossing | 12 | within two |
| Migration | 16 | within three |
| Fog | 10 | within two, in either direction |

Each day has a puzzle at each level, and "New map" draws another seed. An address such as `?level=errand&seed=1` always opens the same puzzle. Once you've worked on a day's puzzle, its seed goes into the address, so that a reload or Back finds it on a later day too. The browser keeps your work on the last 400 that you've played. Tabs share that work, and one that has fallen behind catches up in place of making its move.

If a save fails, as it does when storage is full, you can play on. For as long as the tab has work that it couldn't save, on any puzzle, a red sign takes the title's place: "Your latest work isn’t saved on this device." It's an alert for a screen reader, and can't be dismissed. Each move tries again, and the first that's saved takes all the rest with it and clears the sign.

### Dead ends

**Dead end**, or the D key, takes back the pin that the geese are at, with any beyond it, and crosses out its move. The geese go to the pin before. In a Fog it works at either end, and at the clearing it takes back the place with all its steps, crosses it out, and offers the places again. It's disabled at a given take-off, while you're placing, and once the puzzle is solved. A key that's held down counts as one press.

- **Crossing something out never leaves it pinned.** Crossing out the ring of a pinned move or place does the same to that pin. Rubbing out the cross pins nothing, and other crosses stay.
- **Backing out is free.** It never counts as a grumble or a hint, and it's saved like any move.
- The turtle names what was crossed out, in the same words for a right pin as for a wrong one. If that leaves every ring crossed, he says so too.
- **One slip can't lose the flight.** If more pins would go than a wrong turn can have, the page asks first, as it does for another move or place. So a real dead end always takes one press, and so does a single pin, even on a Hop. Accepting does nothing if another tab has left the puzzle changed meanwhile.

### The Fog

Nobody saw a Fog's take-off, and it opens with no geese on the map. One of beats 4 to 7 is the *clearing*, where the turtle names the ground under all three. A *place* is a square for each goose, a stick apart, and two to four places fit the clearing.

- **Placing.** Pick a square for Saffron, and rings show where Indigo could be. They're tried, crossed out and pinned as moves are, and a place that goes against the clearing's ground earns a grumble. Picking Saffron's square again lifts her off it. The arrow keys go from square to square, Enter picks one, and Tab goes on to the rings.
- **Working outward.** From the clearing you pin forward to the landing and backward to the take-off, and can change ends at any time, by the Take-off and Landing buttons or the E key. Going backward, the rings are where a goose could have come from. A step back from beat 6 must fit beat 6's remarks on flying and turning, and beat 5's on the ground. Those remarks are highlighted. Arrows, words and keys give each move as it was flown, so the up arrow tries "flew north", whose rings lie to the south.
- **Deduction.** Just one flight fits, from any take-off. A wrong step shows itself within two more, with a Crossing's limit on false leads, and never reaches a take-off or a landing. From a wrong place, no second step fits in either direction. No remark is left that could go, apart from the clearing's three.
- **Changing your mind.** Another step lets go of the pin that it replaces and those beyond it, on that side alone. Another place, which Place or the P key offers, lets go of every pin. The page asks first about more than two pins for a step, or three for a place.
- **Hints** first draw the places that fit, then cross out the wrong ones, and then pin the last. Once the geese are placed, a hint takes back a wrong place or pin first. Otherwise it reasons at the end where you're working, or at the other if yours is finished.
- Apart from hints, nothing that's drawn or read out gives away a square that you haven't pinned.

## Where the brief was open

- **A goose swings either way.** "The nearest fitting square" is the nearest in the direction of the swing.
- **There are four glides:** north, east, south and west. Every beat ends with both geese on the map.
- **The take-off is given,** except in a Fog.
- **In a Fog, Back goes in toward the clearing and Forward goes out again,** at either end. Back from the clearing offers the places. Once it's solved, they go along the flight from take-off to landing.
- **Finishing one end of a Fog doesn't change ends,** though a hint does. The end isn't saved, so a Fog opens working forward, unless that end is finished.
- **A hint names the beat where a wrong place runs out going forward.**
- **A day's seed goes into the address once there's work,** so a bookmark that's made after the first move keeps opening that day.
- **There's no list of unfinished puzzles.** An earlier one is saved, and its address leads back to it.
- **A damaged logbook starts afresh,** and its old text is kept under "two-geese.unread".
- **Dead end asks before it lets go of many pins,** though its ticket mentions no question. Otherwise a slip of the finger from F to D, or a right-click at the take-off, would lose a whole flight for good. It doesn't ask about one pin, since the cross shows which that was.
- **A pin that an older page saved with a cross on it opens with both,** so that no work is lost. Dead end takes it back, or the cross can be rubbed out.
- **For a place, "every ring" means Indigo's rings round that square of Saffron's.** Crossing out the ring leaves her square picked, and Dead end doesn't pick one.
- **Tabbing to a button drops the mouse's preview,** so a nudge within the ring where the mouse was resting doesn't take Enter back. Moving there with a screen reader counts as tabbing.
- **Unsaved work is tried again at the next move,** on any puzzle, and not by itself. The sign is at the top of the page, so in a window too short for the page it scrolls away with the levels.
- A remark about the ground is about where its beat ends.
- "A goose is over a pond" allows both to be, though he says it only when just one is.

## The rules, and what's proved

The rules below are proved for every seed and every move. The proofs cover the code that works out the answers. **That the page asks the right rule, and all that it then says and draws, are only tested.** That includes the wording of the turtle's remarks and the beat numbers in his speeches.

**The flight**

- **The stick keeps its length.** Its ends are two squares apart one way and four the other, and the turtle is exactly halfway, over a whole square.
- **The moves are the brief's.** A glide takes both geese one square the same way. A swing leaves one goose still, and takes the other to the nearest fitting square on that side. A step back leads to where that move would have come from.
- **No choice is missing.** Every move that stays on the map is offered, and no two rings share a square. When you place the geese, every square that fits is offered for Indigo.
- **Every remark is true of the beat that it names.** Someone who saw just the map, and the geese before and after that beat, would agree with it.

**The puzzle**

- **Just one flight fits.** In a Fog, no other fits from any take-off.
- **The setter removes a remark only while the flight can still be deduced.** Every wrong move shows itself within the beats that the table above allows, and none leads to a landing or a take-off. From a wrong place in a Fog, no second step fits either way.
- **A Fog has a fair clearing.** It's one of beats 4 to 7, it names the ground under all three, and its list of two to four places has just those that fit. That no place is listed twice is only tested.
- **No beat has more false leads than its level allows.** A false lead is a wrong move that fits, or a move that fits after one. Counting them rightly is only tested.
- **Every seed gets a puzzle.** For a Fog, the setter checks up to 200 flights for a fair clearing, which about half of them have, and otherwise uses a spare. That each seed has a map of its own is only tested, on 200 of them.
- **Setting a puzzle, resuming a saved game and choosing a hint never crash,** short of running out of memory or stack. The setter always finishes, too. Elsewhere, the proofs don't rule out a crash or a hang.
- **No aside or silence comes twice in a puzzle.** That every silent beat has its line, and that none pleads ignorance, are only tested. That their words give nothing away was checked by reading them.

**Pins and crosses**

- **What's pinned is one legal flight that agrees with the remarks on its beats,** across both ends of a Fog too.
- **The turtle's objections are fair.** He objects just when a move or a place makes a remark false, and he quotes such a remark.
- **Crossing something out never leaves it pinned.** For a move, it takes back just that pin and those beyond it, and for the place, every pin. Any other cross, or rubbing one out, changes no pin, and other crosses stay. That a crossed ring can't then be pinned is only tested, as are which pin Dead end crosses out, where the geese go, and when it's disabled.
- **Backing out is free.** A cross leaves the tally as it was. Only pinning or taking a hint can add to it.
- **One slip can't lose the flight.** Unless you've said yes to a question, a pin or a cross costs no more pins than a wrong turn can have. For a place that's three, and on a Hop a cross may cost one. A step leaves the other end of a Fog alone, and leaving a wrong move or place never needs the question. The number in the question, and that it heeds another tab, are only tested.
- **A puzzle counts as solved just when the pins are the setter's flight.** The same goes for a level's "solved" mark, whatever has been saved.

**Hints**

- **A hint never recommends a wrong move or place, or warns against the right one.** Its reason is true, down to the step at which a dead end runs out, and the places that it lists are just those that fit.
- **A hint never spoils your work.** It takes back pins only from your first wrong one on, pins nothing wrong, and crosses out or puts back just what it speaks of.
- **With the right place pinned, a hint deals with a wrong pin first,** at either end. Otherwise it keeps to your end until that's finished. The order of the hints about places, and that hints alone finish a puzzle, are only tested.

**Saving**

- **The notes on a puzzle give back the same place, pins, crosses and tally.**
- **A save never writes over notes that it hasn't seen.** It's refused just when they've changed since it read them.
- **A save keeps the notes on the first 399 puzzles in the logbook,** and puts its own at the front. That the rest stay in order, so that the oldest is the one to go, is only tested.

Getting the logbook into the browser's storage and out again is only tested, and work can be lost there. Work that couldn't be saved is lost when its tab is closed or reloaded. If another tab saves meanwhile, or the logbook is cleared from the browser, this one can't save until it's reloaded, and its sign stays. A browser that's killed can lose its last minute of saves, and if two tabs save within a few milliseconds, one save may be lost.

### What else is tested

- A slow solver, which shares no code for moves or remarks, finds the setter's flight and no other, and counts the same false leads. For Fogs 0 to 199 it searches from every take-off.
- No remark that's left could go without breaking the deduction or the limit on false leads, apart from a clearing's three.
- A Fog opens with no square drawn or named, and at each step of Fog 1 the paths, the commentary and the readout show only what's pinned.
- A logbook from before the Fog still opens. The reverse isn't so: the older page takes a logbook with a Fog in it for a damaged one.
- A seed keeps its puzzle. Saved games and shared links hold only a seed, so seeds.tests pins down 156 puzzles at each level, and opens six of each in the browser. A change that fails there would break people's links and games.
- The pictures agree with the words. Tests read back all 26 remarks with their pictures, each ring with its arrow, the arcs, the readout, the help's pictures, and the scenery and water on every square.
- At every beat of a flight, at a laptop's size, older pins are small, and their numbers stand off the rings' marks. How faint they look was judged by eye.
- The ground that's read out for each square is the ground that's drawn there. No real screen reader has been tried.
- The stick keeps its length between beats too, and is drawn from goose to goose.
- Page tests play by mouse, keyboard, touch and mixtures of them, and read back the paths, the turtle's speeches and the tally. They also cover reloads, midnight, several tabs, damaged or full storage, shared links and six sizes of screen.
- Enter does what a click on the previewed ring does, whichever kind of button was clicked before, and what a click on the button does after a Tab.
- Amid random taps and hovers of a pen, a finger and a mouse, only a second tap on a ring changes the work. Stet's page tests have no pen, so test/pen.mjs drives Chromium's emulated one, and needs `chromium` on the PATH, or CHROME_PATH. No real pen has been tried.
- Amid random moves, reloads, full storage and other tabs, what a tab shows is saved, or its sign is up. The sign covers nothing at six sizes.
- At 38 widths from 360 to 1280 and three heights, by mouse and by touch, nothing scrolls sideways and every button is inside its strip.
- For each row of the map, the longest speech of 200 Fogs stays on the map and off the turtle's square, at five sizes.
- At 360 by 640 and 390 by 664, all that play needs stays in view through whole games, with squares of 26 pixels or more and four lines of remarks. The current beat stays in view after a resize.
- At 900 by 700, and four other sizes with the commentary beside the map, a Fog opens with its five buttons on one line, at least 250 pixels of commentary, and no scrolling of the page.

Of the colors in the style sheets, only the two geese's are checked. The tests see whose color a thing is given and which shapes are drawn, and not the pixels.

## The code

It's all in site/src, with each file's tests and styles beside it. The pen's test is in test/.

| | Files |
|-|-|
| The rules | stick, land, remark, clues, deduction, outward |
| Setting a puzzle | route, setter |
| Playing one | attempt, hint, place_hint, logbook |
| Words and geometry | words, speech, motion |
| State | address, game, animation, keys |
| Views | app, masthead, board, scenery, survey, paths, fliers, targets, placing, arrows, ends, commentary, narrator, readout, controls, finale, help |

The page uses Stet's look, icons, dialog, popover, toasts and shortcuts. It leaves out these parts:

- widgets/menus' Menu, since its arrow keys and typing would clash with the game's. The phone's menu is a popover.
- widgets/tabs, since the levels are links, a Fog's ends share one panel, and the arrow keys belong to the geese.
- widgets/list_keys, since it moves along a list, and placing the geese moves over a grid with the game's own keys.
- extra/data_table, since the commentary is a list in a fixed order, with nothing to sort or filter. Nor does it suit the map's table, which is never seen and needs a header for each row. Its grid would take the geese's arrow keys.
- extra/undo, since Back and Forward move along the pins, and neither they nor Dead end should take back a grumble or a cross.
- extra/zoomable and extra/panes, since the whole map has to stay in view.
- widgets/floating, since it would keep Watch's bubble in the window and not on the map, where it could cover the buttons or the sign of unsaved work.
- widgets/tooltips, since the readout describes a move without covering the map, and works by touch.
