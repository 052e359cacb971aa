# The Back of the Sampler

A puzzle in which you work out the front of an embroidery from its back. Twelve samplers by four stitchers hang facing the wall, with paper over their backs. Tear a few windows, read the thread, and chart the little animal. Then turn the frame, and watch the needle sew it.

    stet run --watch    # serves it at http://127.0.0.1:8080
    stet test           # runs the tests, some of them in Chromium
    stet prove          # proves the claims
    stet release        # writes the site to site/dist

It's written in Stet, whose pages are experimental. It has been tried only in Chromium.

## How to play

- **Read the tags.** `7c` marks hole c of that color's seventh cross, and the stitcher's card says which corner c is. Click or drag with a pencil to chart crosses. A drag that leaves the grid goes on from where it comes back, with nothing between.
- **Count.** Crosses are numbered along the stitcher's route, so two numbers say how many lie between them. Point between two charted numbers, and the page does the subtraction.
- **Watch the pencils.** A tick means that you're done with that color: it has its full number of crosses, and every picture that fits has them in just those squares. A color that has its full number and no tick shows a question mark. Either a cross is misplaced, or the thread that you can see doesn't settle that color yet. The signs go by the thread alone, as a verdict does, so a lucky guess gets no tick. They can't be used to try out squares of a color that the thread leaves open, but they can once it's settled. Each color has its own sign, whatever else is charted, and dots make no difference. A screen reader says "done" or "not done" after the count. The signs point to no square, aren't hints and cost no star.
- **Heed the advice.** If every color has crosses enough and the chart doesn't fit, the advice says so, and names each color that doesn't fit the thread. It says how many tagged crosses aren't charted in their color. If there are none, either a count is wrong or your chart sends a strand by a window where none shows. Even one that just touches a window's rim counts.
- **Tear with care.** Each sampler has one old tear, and allows three to six more. A strand that shows in a window can be followed under the paper to both of its holes. A ring shows where the tear will go, and stays under the mouse as the page scrolls. A click or a key that finds the ring elsewhere just brings it, as does a key whose square is out of sight. A tap tears at once. To think again, slide off the square before you let go.
- **Read the verdict.** Whenever your chart fits all the thread that you can see, the page says that only your chart fits, or that another fits too and how many squares are in doubt. A square is in doubt if two pictures that fit differ there, by a cross or by its color. Those squares are outlined, and a screen reader says "in doubt" of each. A verdict isn't a hint and costs no star. A chart that doesn't fit gets none. The other chart is never shown, so while yours fits, it's the one that "What's likely?" shows beside its guess.
- **Earn a tear.** Once your tears are spent, a chart that fits with squares in doubt earns one more, which can be made only on a square in doubt. It can't be saved up: if the chart stops fitting, it's withdrawn and the pencil comes back to hand. Once made, it's a window like any other, and you can earn the next, with no limit. So with no tears left, the advice is to finish any chart that fits, and never to guess.
- **If the page can't tell** about every square within its limit on work, it says so and outlines nothing. That counts as doubt, and an earned tear may then go on any square that has no window.
- **Ask** "What's forced?" or "What's likely?" if you're stuck. "What's forced?" never tells you to guess. "What's likely?" gives the odds in its trial charts. Any hint that's shown costs the second star, even one that finds nothing or can't tell. A warning beside the buttons says so until that star is lost.
- **Turn the frame.** That ends the game, so the page asks first unless yours is known to be the only chart that fits. A true chart earns a star, another if you took no hints, and another if you have a tear to spare. An earned tear is never one to spare, and the result says how many you made.

You chart the sampler as it's seen from behind, so the front is its mirror image. Games are saved in the browser, earned windows included, but a browser that's killed can lose its last minute of moves. "How to play" lists the keys.

The focus follows the keyboard. Take down a sampler or paper it over by key, and it goes to A1, or to the button that plays the sewing if that sampler is turned. After "Chart it" or "Rub it out" by key, it goes to the square that changed.

A double click or tap that begins on a dialog, on the wall or anywhere else off the grid never marks or tears. A press counts as part of one if it comes within half a second of the last and close to it, or if the browser says that it's a mouse's double click.

## Limits

- If "Turn the frame already?" is left open while another tab starts that sampler over, "Turn it anyway" ends the new game.
- If the save can't be read, the page starts afresh and doesn't say so. The old text is kept in the browser under "samplers.unread".
- A finger can't point without marking, so on a phone the tap that shows a count also marks its square.
- A screen reader isn't told which squares have windows.

## The rules, and how they're kept

A picture *fits* if it has as many crosses of each color as the real one, and sewing it would show the same strands in the windows. A color fits if that's so of its own crosses and strands.

The rules below are proved of the functions that work out each answer. The proofs don't say that a function always comes to an answer, or that the page shows it rightly.

The thread:

- Each color is one continuous thread, which changes sides at every hole and never goes straight back through the hole that it came from.
- Every cross gets both of its diagonals in its own color, once each, and nothing else is on the front.
- Each hole's number and letter name its cross, in the order of the stitcher's route, and its corner.
- The player is given just those strands and knots on the back that come within the rim of a window.

Hints:

- A "forced" or "ruled out" hint is right about every picture that fits, the real one included. So is the count of crosses in the lit squares between two numbers.
- "No other forced cross was found" means that every forced cross is charted, and that no charted cross is ruled out. The pictures that show this are checked on every call, by sewing them.
- A "likely" cross is neither impossible nor forced: one picture that fits has it, and a rival that fits doesn't. Both are checked on every call, by sewing them. If your own chart is found to fit, it's the rival.
- No hint offers a cross that's already charted, or rules out one that isn't.

Verdicts and ticks:

- A chart that's found to fit does fit, though it may still be wrong, and the true chart is always found to fit. That every other chart that fits is recognized is only tested.
- Unless it's too tangled to tell, a verdict gives exactly the squares in doubt. It's the same for a right chart and a wrong one.
- When the verdict is "Only your chart fits", no square is in doubt, your chart is the true one, and every color is done.
- A color that's done is charted just as it was sewn, so none of its crosses ever has to be moved. Unless the search gives up on it, a color is done just when every picture that fits has it as it's charted.

Strokes, tears, stars and saves:

- A stroke gains no square while its pointer is off the grid, and gains just one as it comes back. Finding where the pointer is, and filling in a quick move, are only tested.
- You can tear any square that has no window until your allowance is spent. After that, you can tear only where the verdict earns it: on a square in doubt, or on any that has no window if it's too tangled. No tear is spent on a window that's already there.
- Unless the verdict is "Only your chart fits", a chart that fits always leaves you a square to tear.
- Once the frame is turned, no tear, mark or hint changes the game.
- A game earns its first star just when it's turned with a true chart. It then earns the second if it counted no hints, and the third if some of its allowance is left.
- A move goes into the saved game just when that's the game that you were shown, so a tab that has fallen behind drops its move. A move leaves the other samplers' games alone.
- A saved game that has two windows in one place is ignored, and replaced at the next move. That never happens to one that was played with the sampler's own squares and colors.

The secret:

- Until the frame is turned, two pictures that look the same from behind give the page the same thread, colors, tears and stars. Neither gives it a front, a name or a verse.
- The compiler keeps the hints, the signs on the pencils, the advice and the back of the frame from reading the picture (see package.stet). It wouldn't stop code that went through a saved game's JSON.

These are only tested:

- That the search comes to an answer. Its work is limited, so that it can't hang the page, and past the limit the hint says that it can't tell. That doesn't happen in a fixed set of real games with scattered tears. On generated samplers of four and six squares a side, with up to three colors and seven windows, the hints and the verdict agree exactly with brute force. A verdict takes many searches, and is too tangled if any of them gives up. Of some 25,000 games with scattered tears, that happened in five, all of the owl.
- That the page gives a verdict just when the chart fits, that it's the one for the windows that are open, and that the outlines, the tear button and the question before turning all follow it.
- That the search settles a color or finds it open. If it gives up, a full color shows a question mark, unless only your chart fits. That happened in none of some 57,000 games with scattered tears. On the generated samplers, the ticks agree exactly with brute force.
- That a pencil shows its tick just when its color is done, for the chart and the windows as they stand, and that the advice names just the colors that don't fit and counts the tagged crosses that are left.
- That a hint's reason and advice are the right ones, that a count names the right two numbers, and that every pinned cross gets a tag.
- That likely crosses are good bets. At the start of the twelve samplers, at least two in three are right. A hint's odds come from up to 40 trial charts, drawn with a bias toward patches of one color, and aren't exact probabilities.
- That each sampler has a set of tears that forces every cross and leaves one tear to spare, so all three stars can be earned without guessing at a cross. Finding those tears takes some luck, since they were chosen with the picture in view. Even a player who always tears where the most squares are in doubt often needs earned tears, and so gets two stars, on the hen, the frog and the crab for example.
- That the page asks only about the player's own windows, and counts the hints that it shows. Nothing stops someone from reading the pictures in the page's source.
- That linen shows only within a window's true rim, so every strand that crosses it is drawn, and that the ring which aims a tear goes round just that linen. The outlines are read back for every square. The pale torn paper may lie outside the rim.
- That a tear is made only on the square whose ring was shown, or that was tapped, whatever scrolls, resizes and keys came before.
- That each point of the grid belongs to one square, and that a mouse or a finger changes only squares that it pressed or was dragged over, by a press that was meant for the paper. A double click that takes over half a second has been tried only by hand.
- That a stroke is kept whatever interrupts it, unless the browser cancels the touch or another tab saves.
- Where the focus goes, and that the key which moves it marks and tears nothing there, even if it's held.
- That only "Start over" replaces a turned game.
- That a save is written to the browser and read back whole, and that a tab which has fallen behind catches up. The browser has no lock, so if two tabs save within a few milliseconds, one move may be lost.
- Everything that the page draws and says.

## The code

It's all in site/src.

| Files | What they hold |
|-|-|
| cloth, habits, thread | Squares and holes, the stitchers, and sewing |
| windows, evidence | What shows from behind. Hints are given this, and never the picture |
| clues, deduction, ways, search, solver, hints, doubt, signs | From the thread to what's forced, likely, in doubt or done |
| numbering, backs, proofs/ | What the claims mean by a cross's number and by a picture's back, and the lemmas |
| patterns, samplers, game, stroke, album | The puzzles, and a player's work on them |
| advice, wording, shapes | What to do next, sentences and geometry |
| play, asking, sewing, commands, focus, cursor, presses | The page's state |
| The rest | Views, with their style sheets |

A verdict usually takes 10 to 20 ms, and on the owl it can take a second. So a worker finds it whenever the windows change, and drawing doesn't wait for it. If it's needed before the worker has answered, as when a chart still fits after a tear or a reload, the page finds it on the spot. The same goes for which colors are settled, which has a worker of its own and is needed once a color has its full number. That's quicker, and at worst holds up a tear or a reload of the owl by about a third of a second.

The page uses Stet's look, icons, dialogs, shortcuts and undo. It leaves out extra/zoomable, because a drag on the paper draws and can't also pan, so a phone uses its own pinch zoom. It leaves out widgets/list_keys, which moves along a list and not over a grid, and tooltips and toasts, because advice has to stay in view while you act on it.
