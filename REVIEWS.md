# Reviews

## 2027-01-08, of 08aa253

I read all the code, and drove the built page in Chromium on a software GPU, with the mouse, keys and an emulated phone. These were right:

- 142 dabs of random mixes, many on slivers and at the rim, against the rule for rounding, and a slow streak of a rare color.
- Generations and meetings for 40 pairs of cells, and pens that were closed, cut open and run again.
- Trials of experiments, of dishes with dozens of cuts, and of one with 69,000 founders. Every dish that I opened passed the page's check against its count.
- Replacing work and a trial, getting them back and undoing that, and 1,100 random steps, with no panic.

No real GPU, phone or screen reader was tried.

### Bug

**1. A paused dish shows the wrong Cells and Food left, so a dab seems to cost food, and a wall to make cells.**

- **Input.** Choose "Pure luck", and press Pause at about hour 26. Note the figures, and tap Yeast on bare agar at (0, -145), in cell widths from the center.
- **Right answer.** Cells goes up by the founders that landed, and Food left doesn't change. README.md gives founders "no cost in food", and nothing grows during a pause. With Wall in place of Yeast, neither figure should change.
- **What it did.** 124 founders landed, but Cells went from 29,107 to 29,641, and Food left from 158,005 to 157,595. In another pause, a pillar took Cells from 28,512 to 28,767, and Food left from 158,637 to 158,382. All six pauses that I tried were off, by 115 to 410 cells, and waiting didn't mend them.
- **To see it without building,** choose "One cell" at ¼×, and pause within a second. In some runs the microscope shows three or four cells while Cells reads 1.

The dish itself is right, and so are the figures once a run is over. It matters to a class that pauses to check that each new cell costs one unit of food.

### For the owner to decide

Each of these follows the rules as they're written, but could mislead a student.

1. **A drag over the colony does nothing that shows, and then changes every later run.** Let "Pure luck" fill the dish, choose only Gold, and drag Yeast from (-100, -80) to (100, -80). Nothing changes and there's no notice, though a tap there would get one. After "Run again", Gold has 2,175 founders to each other color's 287 or so, and ends with 67% of the edge. Starting over keeps the streak, and Wipe doesn't remove yeast. Should a drag that lands nothing be refused, as a tap is?
2. **A tap that slips isn't measured out.** If the mouse moves 5 pixels while it's down, or a finger 11, the dab is a streak, with no notice. The even mix then gave 32, 31, 25, 27 and 39, which is what the last ticket set out to end. Should so short a drag count as a tap?
3. **"One cell" leaves out every color but the one with the most parts, yet a trial judges them.** Give Gold 9 parts at 130% beside Sky's 10, start over and run a trial. No dish has a Gold founder, but the report lists Gold at "rate 130%" with "no clear difference". Should it say that a color had no founders?
4. **"Pure luck" keeps its name and lesson after it's given an advantage.** Start over with Gold at 130%. Gold takes the whole edge beside "All five colors grow at the same rate", and the report is headed "A trial of “Pure luck”". Should they say that the dish was changed?
