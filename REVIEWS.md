# Reviews

## 2027-01-09, of 5ace32b

Three bugs, all seen in the built page in Chromium. None gave a false hint, verdict, tick or star.

### Bugs, worst first

**1. A double click on a button can change the chart.**

- Input: at 1280 by 800, chart the true fox on No. 12, with no tears. Click "Turn the frame", and double-click "Keep charting".
- Right: the question closes and the chart is as it was, since the player never pointed at a square. The page already guards against this after a tear.
- Seen: the orange cross on I6, which lay under the button, is rubbed out. Undo brings it back, if the player notices.
- "Cancel" in "Start over" does it too. On No. 1, with B4 and D6 torn and the true duckling, it adds gold on F4, and "Only your chart fits" goes.
- So does the wall on a phone, at 390 by 800. Chart the true whale on No. 6, take down No. 1, tap "Go to the wall" and double-tap No. 6. Its blue I6 is rubbed out. On No. 5, the same steps turn E6 from gold to green.

**2. A drag that leaves the grid and comes back marks squares that it never touched.**

- Input: on a new No. 1, press A1. Drag off the left of the grid, down its side and along the bottom, staying outside it. Come up into F6, and let go.
- Right: A1 and F6 at most, as those are the only squares that the pointer was on.
- Seen: A1, B2, C3, D4, E5 and F6 are charted. On No. 2, going from A1 to G1 by the margin above the grid fills the whole row.

**3. The advice doesn't name the color that doesn't fit, if the misplaced cross has a tag.**

- Input: on No. 1, tear B4 and D6 and chart the true duckling. Rub out A3, and chart B3 in gold. The pencils read 16/16 and 3/3.
- Right: the advice names gold. README.md says "If every color has crosses enough and the chart doesn't fit, the advice names each color that doesn't fit the thread."
- Seen: "Every tag is on a corner of a cross, and the stitcher's card says which. 1 left to chart." It names no color, and doesn't say that the chart doesn't fit.
- The fox of TICKET.md's case 5 does the same, with "2 left to chart". The ticket asks for the names only where the advice already said "crosses enough", so it may be README.md that should change.

### For the owner to decide

- **Should a hint that can't tell still cost the star?** README.md names this gap, and it takes only two tears. On No. 9, tear B7 and H7, and follow "What's forced?" for 32 crosses. It then says "This is too tangled to tell", though D7 is forced to be gold, as a copy with a higher limit on work finds. "What's likely?" can't tell either, nor can the verdict on the true owl. The search gave up in 12 of 85,000 scattered games, over half of which were owls. All 12 were owls.
- **May the signs be used to try out squares?** README.md says that they can't, but that holds only for a color that the thread leaves open. On No. 12, tear I6, G9, B2, D7 and B5, and chart all the orange but I2, which has no tag. The last cross gives "?" on H1 and I1, and a tick on I2, at no cost. The ticket seems to want just that.
- **Should a question be withdrawn when another tab changes its game?** Leave "Turn the frame already?" open, and in a second tab start that sampler over and mark a square. "Turn it anyway" then ends the new game.
- **Should the page say when it can't read its save?** With the saved text cut short, it starts a new game without a word. The old text is kept under "samplers.unread", where no player would find it.

### Tried, with nothing wrong

- 96 games in Chromium, on all twelve samplers, with scattered tears, moved crosses and Undo. A separate model of the thread agreed with the page at each of 480 steps, on how many strands and tags show, whether the chart fits, and any colors that the advice named. Every tick was true, every wrong square of a fitting chart was in doubt, and the stars and red rings were right in number.
- 85,000 scattered games through the rules alone, following "What's forced?" to its end. There was no panic and no false forced cross, and the search behind the signs never gave up.
- The slowest owls among those, in Chromium. A tear took at most 0.6 s, and a hint 0.3 s.
- Two tabs marking by turns, turning and starting over. Going offline. Storage that's full or blocked, where the page plays on and warns that it can't save.
- Shortcuts with Ctrl, Alt or capitals. Widths from 360 to 1280, and tags hiding each other on a phone. At 320 the page is still 13 pixels too wide.

## 2027-01-09, a second review, of 37943be

Three more bugs, all small, and seen in the built page in Chromium at 1280 by 800. Each can spend a tear on a square that had no ring, and a tear can't be undone. README.md says "a tear is made only where its ring is shown". The code hasn't changed since the review above, so its bugs still stand.

### Bugs, worst first

**1. After a scroll, the ring is on one square and a click tears another.**

- Input: on a new No. 1, click "Tear a window" and point at the middle of C3. Scroll down 100 pixels by the wheel, and click without moving the mouse.
- Right: the window opens where the ring was. Either the ring moves with the scroll, or the click doesn't tear.
- Seen: two seconds after the scroll, the ring is still on C3. The click tears C4. The ring jumps there only as the button goes down, which is too late for an ordinary click.

**2. Enter or Space tears with no ring on the paper.**

- Input: on No. 1, have B4 and D6 torn and the true duckling charted. Click A1 to mark it, and again to rub it out. Move the mouse off the paper, and press T and then Enter.
- Right: the ring shows on A1 before A1 can be torn. That's what happens if the mouse rests on another square, where the first Enter only brings the ring back.
- Seen: there's no ring, only A1's focus outline, and A1 is torn at once. The game then ends with two stars and not three. Space tears it too.

**3. One pixel at the edge of a square counts as two different squares.**

- Input: on a new No. 12, take up a tear and point at the line between A5 and B5, which is at x = 186 with a scroll bar showing. Click without moving.
- Right: the ring and the tear are on the same square.
- Seen: the ring is on A5, and B5 is torn. With a pencil, a click there that slips one pixel straight down charts both A5 and B5. At 185 and 187 all is well.

### For the owner to decide

- **Should a chart be refused for a strand that would cross no linen?** On No. 1, tear C3 and chart the true duckling with A5 in place of E5. The advice says that it doesn't fit in gold, and to "Check the counts between the numbers". The counts are all right, and "What's forced?" rules nothing out. The only fault is that gold 12d to 13a would just touch the window's true rim, which isn't drawn. That straight line crosses no linen. The answer keeps to the rules, but a player can hardly find the reason.
- **Should "What's likely?" state its odds as fact?** README.md says that they aren't exact, but the page doesn't. On No. 1 with E5 torn, just three charts fit, and A5, B5 and C5 are each gold in two of them. Chart all that's forced, and follow the hint to B5 and A5. It then says "no uncharted cross has better than even odds", though C5 is in two charts of three.
- **How should a phone count?** The advice says "Point between two numbers", but a finger can't point without marking. On No. 1, tear B4, chart D1, E1 and B4, and tap C3. The count shows, but C3 is charted too, and counted.
- **Should a screen reader say where the windows are?** On No. 1, tear A1. It's still described as just "blank", like a papered square. So nothing says that its holes have no thread, which is a clue, or why it can't be torn again.

### Tried, with nothing wrong

- The hints' reasons and the counts, which are only tested. In 72 games on all twelve samplers, with wrong charts and up to four tears past the allowance, 844 hints agreed with the true picture. Their tags, rings, numbers and lit squares agreed with a separate model of the thread, and so did 339 counts.
- Some 2,000 random steps by mouse, touch and key, with keys pressed in the middle of strokes. After each, the chart that was shown was the one saved, and there was a verdict just when the model said that it fitted. Nothing panicked.
- The ending: all twelve fronts have two stitches in each true square, mirrored. The slider works by key and by mouse, and double clicks on the ending's buttons do no harm.
- Shortcuts while nothing has the focus, and behind each dialog. Undoing 260 strokes. Pinching, panning with two fingers, a long press, and sliding a finger off a tear.
- Coming back by the Back button after another tab has played. Storage that fills and is then freed. A missing worker script, and 120 quick changes of sampler.
- Finishing the fox with the processor slowed four times, which didn't stutter. High-contrast colors.
