# Reviews

## 2027-01-09, of 5ace32b

Three bugs, all seen in the built page in Chromium. None gave a false hint, verdict, tick or star.

### Bugs, worst first

**1. A double click on a button can change the chart.**

- Input: at 1280 by 800, chart the true fox on No. 12, with no tears. Click "Turn the frame", and double-click "Keep charting".
- Right: the question closes and the chart is as it was, since the player never pointed at a square. The page already guards against this after a tear.
- Seen: the orange cross on I6, which lay under the button, is rubbed out. Undo brings it back, if the player notices.
- "Cancel" in "Start over" does it too. On No. 1, with B4 and D6 torn and the true duckling, it adds gold on F4, and "Only your chart fits" goes.
- So does the wall on a phone, at 390 by 800. Chart the true whale on No. 6, take down No. 1, tap "Go to the wall" and double-tap No. 6. Its blue I6 is rubbed out. On No. 5, the same steps turn E6 from gold to green.

**2. A drag that leaves the grid and comes back marks squares that it never touched.**

- Input: on a new No. 1, press A1. Drag off the left of the grid, down its side and along the bottom, staying outside it. Come up into F6, and let go.
- Right: A1 and F6 at most, as those are the only squares that the pointer was on.
- Seen: A1, B2, C3, D4, E5 and F6 are charted. On No. 2, going from A1 to G1 by the margin above the grid fills the whole row.

**3. The advice doesn't name the color that doesn't fit, if the misplaced cross has a tag.**

- Input: on No. 1, tear B4 and D6 and chart the true duckling. Rub out A3, and chart B3 in gold. The pencils read 16/16 and 3/3.
- Right: the advice names gold. README.md says "If every color has crosses enough and the chart doesn't fit, the advice names each color that doesn't fit the thread."
- Seen: "Every tag is on a corner of a cross, and the stitcher's card says which. 1 left to chart." It names no color, and doesn't say that the chart doesn't fit.
- The fox of TICKET.md's case 5 does the same, with "2 left to chart". The ticket asks for the names only where the advice already said "crosses enough", so it may be README.md that should change.

### For the owner to decide

- **Should a hint that can't tell still cost the star?** README.md names this gap, and it takes only two tears. On No. 9, tear B7 and H7, and follow "What's forced?" for 32 crosses. It then says "This is too tangled to tell", though D7 is forced to be gold, as a copy with a higher limit on work finds. "What's likely?" can't tell either, nor can the verdict on the true owl. The search gave up in 12 of 85,000 scattered games, over half of which were owls. All 12 were owls.
- **May the signs be used to try out squares?** README.md says that they can't, but that holds only for a color that the thread leaves open. On No. 12, tear I6, G9, B2, D7 and B5, and chart all the orange but I2, which has no tag. The last cross gives "?" on H1 and I1, and a tick on I2, at no cost. The ticket seems to want just that.
- **Should a question be withdrawn when another tab changes its game?** Leave "Turn the frame already?" open, and in a second tab start that sampler over and mark a square. "Turn it anyway" then ends the new game.
- **Should the page say when it can't read its save?** With the saved text cut short, it starts a new game without a word. The old text is kept under "samplers.unread", where no player would find it.

### Tried, with nothing wrong

- 96 games in Chromium, on all twelve samplers, with scattered tears, moved crosses and Undo. A separate model of the thread agreed with the page at each of 480 steps, on how many strands and tags show, whether the chart fits, and any colors that the advice named. Every tick was true, every wrong square of a fitting chart was in doubt, and the stars and red rings were right in number.
- 85,000 scattered games through the rules alone, following "What's forced?" to its end. There was no panic and no false forced cross, and the search behind the signs never gave up.
- The slowest owls among those, in Chromium. A tear took at most 0.6 s, and a hint 0.3 s.
- Two tabs marking by turns, turning and starting over. Going offline. Storage that's full or blocked, where the page plays on and warns that it can't save.
- Shortcuts with Ctrl, Alt or capitals. Widths from 360 to 1280, and tags hiding each other on a phone. At 320 the page is still 13 pixels too wide.
