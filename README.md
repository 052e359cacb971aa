# The Back of the Sampler

This is a puzzle in which you work out the front of an embroidery from its back. Twelve samplers by four stitchers hang facing the wall, with paper over their backs. You tear the paper in a few places, read the thread, and chart the little animal. Then you turn the frame, and watch the needle sew it.

## How to start it

Run `stet run --watch`, and open http://127.0.0.1:8080. The game is written in Stet, whose pages are experimental, and it has been tried only in Chromium.

## How to play

A sampler is a grid of squares, with a hole at each corner. A square is either bare or has one *cross*, and your *chart* is where you mark the crosses with colored pencils. You chart the sampler as it's seen from behind, so the front is its mirror image.

Each color is one continuous thread, which changes sides at every hole and never goes straight back through the hole that it came from. The front has both diagonals of each cross, once each and in its own color, and nothing else. On the back are the *strands* that lead from hole to hole, and a knot at each end.

A *window* is a tear in the paper over one square. It shows just the strands and knots that come within its rim, even those that only touch it. You can follow such a strand under the paper to both of its holes.

Each cross at the end of such a strand gets a *tag*. A color's crosses are numbered along the stitcher's route, and each one's holes are lettered a to d. So the tag `7c` marks hole c of that color's seventh cross, and the stitcher's card says which corner c is.

A picture *fits* if it has as many crosses of each color as the real one, and sewing it would show the same strands in the windows. A color fits if that's so of its own crosses and strands.

### An example: No. 1

1. The gold tag `1a` is at the bottom left of D1, and Ada's card says that a is a cross's bottom left corner. So click D1.
2. Read the other gold tags in the same way, and click E1, D2, E2, A3, D3, E3 and A4. Take the orange pencil, and click F2 and C6. The pencils read 8/16 and 2/3.
3. Click "Tear a window", and then B4. Take the gold pencil, and chart the new tags on B4, C4, D4, E4, B5, C5 and D5.
4. Two crosses have no tags, so try gold on E5 and orange on E6. The page says "Another chart fits too, and 7 squares are in doubt."
5. D6 is one of those, so tear a window there. The orange tag `3c` shows that the last cross is on D6. Click E6 to rub it out, and then D6. Both pencils are ticked, and the page says "Only your chart fits."
6. Click "Turn the frame", and watch the duckling being sewn. You earn all three stars.

### The rules

**Charting.** Click or drag with a pencil to chart crosses, or dots for bare squares. A drag that leaves the grid goes on from where it comes back, with nothing between. Point between two charted numbers, and the page counts the crosses that lie there. "How to play" on the page lists the keys.

**Tearing.** Each sampler has one old tear, and allows three to six more, on any squares that have no window. A ring shows where the tear will go, and stays under the mouse as the page scrolls. A click or a key that finds the ring elsewhere just brings it, as does a key whose square is out of sight. A tap tears at once. To think again, slide off the square before you let go.

**Ticks.** A pencil is ticked when its color is *done*, which means that every picture that fits has that color just where you've charted it. So a lucky guess gets no tick. A color that has its full number and isn't done shows a question mark: either a cross is misplaced, or the thread doesn't settle that color yet. Only once it's settled can these signs be used to try out squares. Each color has its own sign, whatever other crosses and dots are charted, and no sign points to a square. A screen reader says "done" or "not done" after the count.

**Advice.** If every color has crosses enough and the chart doesn't fit, the advice says so, and names each color that doesn't fit. It says how many tagged crosses aren't charted in their color. If there are none, either a count is wrong or your chart sends a strand by a window where none shows.

**The verdict.** Whenever your chart fits, and only then, the page says that only your chart fits, or that another fits too and how many squares are *in doubt*. A square is in doubt if two pictures that fit differ there, by a cross or by its color. Those squares are outlined, and a screen reader says "in doubt" of each. The other chart is never shown.

**Earned tears.** Once your tears are spent, a chart that fits with squares in doubt earns one more, which can go only on one of those. It can't be saved up: if the chart stops fitting, it's withdrawn and the pencil comes back to hand. Once made, it's a window like any other, and you can earn the next, with no limit. With no tears left, the advice is to finish any chart that fits, and never to guess.

**Hints.** "What's forced?" gives a cross that's in every picture that fits, or rules out a charted one that's in none. It never tells you to guess. "What's likely?" gives a guess, with its odds in up to 40 trial charts. Those favor patches of one color, so the odds aren't exact. Beside the guess is a rival that fits without it, which is your own chart if that fits.

**When it's too tangled.** The page limits its work, so that it can't hang. Past the limit, a hint says that it can't tell. So does a verdict, which then outlines nothing but counts as doubt, and an earned tear may go on any square that has no window. A full color that the page can't settle shows a question mark, unless only your chart fits.

**Stars.** Turning the frame ends the game, so the page asks first unless yours is known to be the only chart that fits. A true chart earns a star, a second if you took no hints, and a third if you have a tear to spare. An earned tear is never one to spare, and the result says how many you made. Any hint that's shown costs the second star, even one that finds nothing or can't tell, and a warning beside the buttons says so until that star is lost. The signs and the verdict aren't hints, and cost nothing.

**Saving.** Games are saved in the browser, earned windows included. A tab that has fallen behind another drops its move, and catches up. Only "Start over" replaces a turned game. A saved game that has two windows in one place is ignored, and replaced at the next move.

**The focus.** Take down a sampler or paper it over by key, and the focus goes to A1, or to the button that plays the sewing if that sampler is turned. After "Chart it" or "Rub it out" by key, it goes to the square that changed. The key marks and tears nothing there, even if it's held.

**Double clicks.** A double click or tap that begins anywhere off the grid, as on a dialog or the wall, never marks or tears. A press counts as part of one if it comes within half a second of the last and close to it, or if the browser says that it's a mouse's double click. For 0.4 seconds after a tear, only a key can mark.

## Limits

- If "Turn the frame already?" is left open while another tab starts that sampler over, "Turn it anyway" ends the new game.
- If the save can't be read, the page starts afresh and doesn't say so. The old text is kept in the browser under "samplers.unread".
- A browser that's killed can lose its last minute of moves. If two tabs save within a few milliseconds, one move may be lost.
- A finger can't point without marking, so on a phone the tap that shows a count also marks its square.
- A screen reader isn't told which squares have windows.
- The page is too wide for a window of 320 pixels.
- While the frame swings back after "Paper it over", a press near a square's edge may go to its neighbor.
- Nothing stops someone from reading the pictures in the page's source.

## What is proved

`stet prove` proves these of the functions that work out each answer. It doesn't prove that they always come to an answer, or that the page shows it rightly.

- **The thread** is sewn, numbered and lettered as described above, and you're given just the strands and knots that come within a window's rim.
- **A "forced" or "ruled out" hint** is right about every picture that fits, the real one included. So is the count between two numbers. No hint offers a cross that's already charted, or rules out one that isn't.
- **"No other forced cross was found"** means that every forced cross is charted, and that no charted cross is ruled out. **A likely cross** is in one picture that fits, and not in its rival, which is your chart if that's found to fit. The pictures behind both answers are checked on every call, by sewing them.
- **A chart that's found to fit** does fit, though it may still be wrong, and the true chart is always found to fit.
- **A verdict** gives exactly the squares in doubt, unless it's too tangled, and is the same for a right chart and a wrong one. After "Only your chart fits", no square is in doubt, your chart is the true one and every color is done. After any other, there's a square that you can tear.
- **A color that's found to be done** is charted just as it was sewn, so none of its crosses ever has to be moved. Unless the search gives up on it, it's found to be done just when it is.
- **A drag** gains no square while it's off the grid, and just one as it comes back. Finding the pointer's square is only tested.
- **Tears,** allowed or earned, can go on just the squares that the rules allow, and none is spent on a window that's already there.
- **Stars** are earned just as the rules say, for the hints that were counted. Once the frame is turned, no tear, mark or hint changes the game.
- **A move is saved** just when the saved game is the one that you were shown, and it leaves the other samplers' games alone. No save with a doubled window is opened, and none that was played with the sampler's own squares and colors is ignored.
- **The picture is secret** until the frame is turned. Two pictures that look the same from behind give the page the same thread, colors, tears and stars, and no front, name or verse. The compiler also keeps the hints, the signs, the advice and the back of the frame from reading the picture (see package.stet), though it wouldn't stop code that went through a saved game's JSON.

## What is only tested

`stet test` runs the tests, some of them in Chromium. They cover the example, everything that the page draws and says, and the rest of the rules, such as those for the focus, for reading a save back and for catching up with another tab. They also cover these.

- **The search comes to an answer** in a fixed set of real games with scattered tears. It can give up, though rarely, and in real games has done so only on the owl. On small generated samplers, the hints, verdicts and ticks agree exactly with brute force.
- **Every chart that fits is recognized.** The page gives the verdict and the signs for the chart and the windows as they stand, and the outlines, the tear button and the question before turning follow the verdict.
- **The words are the right ones:** the advice, a hint's reason and the two numbers that a count names. No tag is missing.
- **Likely crosses are good bets.** At the start of the twelve samplers, at least two in three are right.
- **Three stars can always be earned without guessing at a cross,** since each sampler has a set of tears that forces every cross and leaves one to spare. Finding those takes luck, so even a careful player often needs earned tears.
- **The page asks only about your own windows,** and counts the hints that it shows.
- **Linen shows only within a window's true rim,** on every square, so every strand that crosses it is drawn. The ring goes round just that linen, and the pale torn paper may lie outside the rim.
- **A tear keeps to its ring,** or to a tap, whatever scrolls, resizes and keys came before.
- **Each point of the grid belongs to one square.** A mouse or a finger changes only squares that it pressed or was dragged over, and a quick drag leaves no gaps. A double click that takes over half a second has been tried only by hand.
- **A stroke is kept whatever interrupts it,** unless the browser cancels the touch or another tab saves.

## The code

It's all in site/src, and `stet release` writes the site to site/dist.

| Files | What they hold |
|-|-|
| cloth, habits, thread | Squares and holes, the stitchers, and sewing |
| windows, evidence | What shows from behind. Hints are given this, and never the picture |
| clues, deduction, ways, search, solver | From the thread to the pictures that fit |
| hints, doubt, signs, advice | What's forced, likely, in doubt or done, and what to do next |
| numbering, backs, proofs/ | What the claims mean by a cross's number and by a picture's back, and the lemmas |
| patterns, samplers, game, stroke, album | The puzzles, and a player's work on them |
| wording, shapes | Sentences and geometry |
| play, asking, sewing | The page's state: the game and the tool in hand, the latest hint, and the needle |
| presses, cursor, focus, commands | What a press means, which square a pointer is on, the focus, and the shortcuts |
| The other .stet files | Views, with their style sheets |
| NAME.tests, SUBJECT_page.tests | The tests of one file, and of one subject on the page |
| helpers.tests, steps.tests | The samplers, slow models and page steps that the tests share |

A verdict usually takes 10 to 20 ms, but on the owl it can take a second, and the signs a third of that. So workers find both ahead of time (see play.stet).

The page uses Stet's look, icons, dialogs, shortcuts and undo. It leaves out extra/zoomable, because a drag on the paper draws and can't also pan, so a phone uses its own pinch zoom. It leaves out widgets/list_keys, which moves along a list and not over a grid, and tooltips and toasts, because advice has to stay in view while you act on it.
