# Reviews

## 2027-01-08, of 08aa253

I read all the code, and drove the built page in Chromium on a software GPU, with the mouse, keys and an emulated phone. These were right:

- 142 dabs of random mixes, many on slivers and at the rim, against the rule for rounding, and a slow streak of a rare color.
- Generations and meetings for 40 pairs of cells, and pens that were closed, cut open and run again.
- Trials of experiments, of dishes with dozens of cuts, and of one with 69,000 founders. Every dish that I opened passed the page's check against its count.
- Replacing work and a trial, getting them back and undoing that, and 1,100 random steps, with no panic.

No real GPU, phone or screen reader was tried.

### Bug

**1. A paused dish shows the wrong Cells and Food left, so a dab seems to cost food, and a wall to make cells.**

- **Input.** Choose "Pure luck", and press Pause at about hour 26. Note the figures, and tap Yeast on bare agar at (0, -145), in cell widths from the center.
- **Right answer.** Cells goes up by the founders that landed, and Food left doesn't change. README.md gives founders "no cost in food", and nothing grows during a pause. With Wall in place of Yeast, neither figure should change.
- **What it did.** 124 founders landed, but Cells went from 29,107 to 29,641, and Food left from 158,005 to 157,595. In another pause, a pillar took Cells from 28,512 to 28,767, and Food left from 158,637 to 158,382. All six pauses that I tried were off, by 115 to 410 cells, and waiting didn't mend them.
- **To see it without building,** choose "One cell" at ¼×, and pause within a second. In some runs the microscope shows three or four cells while Cells reads 1.

The dish itself is right, and so are the figures once a run is over. It matters to a class that pauses to check that each new cell costs one unit of food.

### For the owner to decide

Each of these follows the rules as they're written, but could mislead a student.

1. **A drag over the colony does nothing that shows, and then changes every later run.** Let "Pure luck" fill the dish, choose only Gold, and drag Yeast from (-100, -80) to (100, -80). Nothing changes and there's no notice, though a tap there would get one. After "Run again", Gold has 2,175 founders to each other color's 287 or so, and ends with 67% of the edge. Starting over keeps the streak, and Wipe doesn't remove yeast. Should a drag that lands nothing be refused, as a tap is?
2. **A tap that slips isn't measured out.** If the mouse moves 5 pixels while it's down, or a finger 11, the dab is a streak, with no notice. The even mix then gave 32, 31, 25, 27 and 39, which is what the last ticket set out to end. Should so short a drag count as a tap?
3. **"One cell" leaves out every color but the one with the most parts, yet a trial judges them.** Give Gold 9 parts at 130% beside Sky's 10, start over and run a trial. No dish has a Gold founder, but the report lists Gold at "rate 130%" with "no clear difference". Should it say that a color had no founders?
4. **"Pure luck" keeps its name and lesson after it's given an advantage.** Start over with Gold at 130%. Gold takes the whole edge beside "All five colors grow at the same rate", and the report is headed "A trial of “Pure luck”". Should they say that the dish was changed?

## 2027-01-08, a second look, of 866d549

The code is the same as above, so all of that still stands. I read it, and drove the built page in Chromium on a software GPU, where the first review hadn't. These were right:

- **False verdicts.** 2 of 230 trials of "A straight race" at equal rates had one, which fits "under 2%". There was none in 24 trials, of three experiments, in which mutations could change the rates.
- **A network that fails.** With the worker's script or its Wasm cut off, a trial stopped or a dish didn't open, and both worked once it was back.
- **Doing things twice.** Starting over twice and undoing back to a trial, choosing all 40 pictures in a rush, and 150 presses of "Run again". The browser asked before a reload, and the tour reached all seven experiments by itself.
- **Input.** A drag that's let go off the canvas, a touch on a scrolled page, and shortcuts with the focus on a slider, a switch or a tab. No window that I tried, from 320 pixels up, scrolled sideways.
- **Odd dishes.** A pen against the glass and a cut in it, and three dishes with 15 walls or pillars each, built and cut by the keys. All nine that I opened from those three trials matched their counts.

I found no wrong count or ancestor, no lost work and no panic. No real GPU, phone, screen reader or other browser was tried.

### Bug

**1. On a phone, the tags "A" and "B" are cut off at the rim.** It's small, since the lines and the words under "Ancestry" are right.

- **Input.** In a window of 390 by 800, let "Pure luck" fill the dish. Touch (-20, -157) and then (20, -157), in cell widths from the center.
- **Right answer.** Both letters can be read, since they alone say which cell is the panel's A and which is its B. There's room below and beside both cells.
- **What it did.** Both tags went above their cells, where the top of the picture cuts off 10 of their 18 pixels, and most of each letter. With (158, 0) and (158, 8), B went to the right, and lost 14 of its 20 pixels. A window of 1366 by 650 lost only 2.

### For the owner to decide

1. **A swipe beside the dish counts as a streak, and then starting over won't take the pipette's parts.** On a phone held sideways (844 by 390), choose "Pure luck", "Only Gold" and Yeast. Swipe up on the black margin, as if to scroll. Nothing moves or lands, and there's no notice. Now choose "Only Coral" and start over. The dish has about 285 founders of each color, and says that "the drops had different parts", though only one was ever in it. Without the swipe, they're all Coral. A mouse does the same from (-160, -150) to (-150, -165), and a trial lists a color that was only dragged there. Only choosing an experiment clears it. This is like the first question above, but here no run could ever land a cell. Should a drag that's wholly outside the dish be ignored?
2. **"Earlier runs" mixes different dishes, and doesn't say so.** Run "Pure luck" to its end twice. Run it again, drag only Gold from (-100, -80) to (100, -80) at hour 0, let it end, and run again. The three bars gave Gold 24%, 5% and 67%, as if luck alone differed. Runs before and after a change to Mutations are mixed too. Starting over clears the bars, and a trial says that it's of the dish as it was. Should the bars be marked in that way?
3. **A pinch builds if one finger moves before the other lands.** With Yeast chosen, a first finger that had moved 12 pixels left a streak of 179 founders, and at 8 pixels it left none. No Undo takes it back, and Wipe doesn't remove yeast. Should a second finger cancel the stroke?
