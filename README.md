# The Back of the Sampler

A puzzle in which you work out the front of an embroidery from its back. Twelve samplers by four stitchers hang facing the wall, with paper over their backs. Tear a few windows, read the thread, and chart the little animal. Then turn the frame, and watch the needle sew it.

    stet run --watch    # serves it at http://127.0.0.1:8080
    stet test           # runs the tests, some of them in Chromium
    stet release        # writes the site to site/dist

It's written in Stet, whose pages are experimental. It has been tried only in Chromium.

## How to play

- **Read the tags.** `7c` marks hole c of that color's seventh cross, and the stitcher's card says which corner c is. Click or drag with a pencil to chart crosses.
- **Count.** Crosses are numbered along the stitcher's route, so two numbers say how many lie between them. Point between two charted numbers, and the page does the subtraction.
- **Tear with care.** Each sampler has one old tear, and allows three to six more. A strand that shows in a window can be followed under the paper to both of its holes.
- **Ask** "What's forced?" or "What's likely?" if you're stuck.
- **Turn the frame.** That ends the game. A true chart earns a star, another if you took no hints, and another if you have a tear to spare.

You chart the sampler as it's seen from behind, so the front is its mirror image. Games are saved in the browser. "How to play" lists the keys.

## The rules, and how they're kept

These are proved, for every call that returns:

- Each color is one continuous thread, which changes sides at every hole and never goes straight back through the hole that it came from.
- Every cross gets both of its diagonals in its own color, once each, and nothing else is on the front.
- Each hole's number and letter name its cross, in the order of the stitcher's route, and its corner.
- A "forced" or "ruled out" hint that rests on a tag, a bare hole or a count is right about every picture that the clues are true of. That the clues are read correctly from the thread is only tested.
- A "likely" hint comes with a rival chart that lacks the cross and looks the same through the windows, so it's never a forced cross in disguise. This holds because the rival is checked on every call, by sewing it. Which strands a window shows is only tested.
- A tear can't go over the allowance or be spent on a window that's already there, and once the frame is turned, neither tearing nor charting changes the game.

These are only tested:

- The subtler forced hints, which come from a search that finds no other way to sew the sampler. On small generated samplers, the hints give exactly the crosses shared by all the pictures that fit, as listed by brute force. On a large one the search may give up, and then a forced cross goes unmentioned.
- That likely crosses are good bets. At the start of the twelve samplers, at least two in three are right. A hint's odds come from up to 40 trial charts, drawn with a bias toward patches of one color, and aren't exact probabilities.
- That each sampler has a set of tears that forces every cross and leaves one tear to spare, so all three stars can be earned without guessing at a cross. Finding those tears takes some luck, since they were chosen with the picture in view. Even a player who always tears where the most squares are in doubt is often left guessing, on the hen, the frog and the crab for example.
- The stars, the saving, and everything that the page draws and says.

## The code

It's all in site/src.

| Files | What they hold |
|-|-|
| cloth, habits, thread | Squares and holes, the stitchers, and sewing |
| windows, evidence | What shows from behind. Hints are given this, and never the picture |
| clues, deduction, ways, search, hints | From the thread to what's forced or likely |
| patterns, samplers, game, stroke, album | The puzzles, and a player's work on them |
| wording, coaching, shapes | Sentences and geometry |
| play, advice, sewing, commands | The page's state |
| The rest | Views, with their style sheets |

The page uses Stet's look, icons, dialogs, shortcuts and undo. It leaves out extra/zoomable, because a drag on the paper draws and can't also pan, so a phone uses its own pinch zoom. It leaves out widgets/list_keys, which moves along a list and not over a grid, and tooltips and toasts, because advice has to stay in view while you act on it.
