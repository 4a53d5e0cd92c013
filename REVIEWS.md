# Reviews

## 2027-01-08, at 3240fa8

Places are a cell's column and row, from 0. "Finished bed 12" is that bed left to finish untouched, with 996,203 t hauled, and then at the Work pace. Each bug was seen in the page, in Chromium, with the whole bed in view at two pixels to a cell.

### Bugs

**1. A mouse's click on a wall can also take a pillar.**
- Input: in finished bed 12, point at 269, 230, whose caption is "This wall is 100% salt." Press the button, and lift it a tenth of a second later, at 60 frames a second.
- Right answer: a chamber, and an empty trial. README.md says that "on any other rock" than a floor or a pillar, "the trial stays as it is". A tap on the same cell does leave it empty.
- What it did: the trial said "Without 1 pillar, you'd win at least 175 t of salt, and 60 m² of roof would fall." The walls at 346, 280 and 246, 221 and 233, 269 each took a pillar too. At 346, 280, the visitor's new chamber is shown caving in.
- How often: in the world's own code, such a click chooses a pillar at 1,266 or more of that bed's 20,490 walls.

**2. A click on unseen rock can get no chamber, and its road never arrives.**
- Input: open bed 12, and pause before the miners' first step, at 74,027 t hauled. (In a test, open bed 11, call `lose_gpu(1s)`, and press N and P.) Click these in order, which are all unseen rock: (420, 262), (430, 287), (412, 299), (422, 299), (402, 278), (389, 254), (358, 269), (354, 250), (376, 230), (389, 279). Move the pointer off the picture, and hurry until the mine is worked out.
- Right answer: half a chamber about 422, 299. TICKET.md says "Each such click has its own chamber". The roof doesn't forbid it, since no cell in that circle is required, and that click alone clears all 63 cells.
- What it did: the mine ended with 422, 299 still unseen, and an ordinary wall at 419, 299. Just 6 of the 63 cells are floor, and those are in the chamber of 412, 299. The visitor is told nothing.
- How often: seldom. It took a burst of clicks in a young mine, as in a pause, and four of about 1,700 such bursts left a chamber undug or half dug. One left all 63 cells unseen. The input above no longer fails if the pause comes half a second later.

**3. A tap that slips takes the wrong pillar.**
- Input: in finished bed 12, put a finger down on the pillar at 239, 137, slide it 6 pixels to the left, and lift it. The page counts that as a tap.
- Right answer: that pillar, with 300 t and 224 m², as with no slip. README.md says that a tap on a pillar takes it, and that "a click that slips a little is still on that cell".
- What it did: it took the pillar at 232, 137, with 200 t and 148 m², which the finger never touched.

### For the owner to decide

- **Pillars can wall off nearly all of a chamber.** README.md says that a chamber's pillars "may have unseen rock behind them", and that can include the clicked cell. In finished bed 12, pause, click (8, 0), (13, 0), (18, 0), (23, 0) and (13, 9), and choose Work. Of the 63 cells about 23, 0, just 4 become floor, 12 are required, and 47 stay unseen. That click alone clears 50. The roof rule is kept, but the visitor has no mark on the plan. Is that acceptable?

### Also tried, with no bug found

- In the world's own code: 3,000 single clicks on rock in finished beds 1 and 12, and a click on each cell of rock within three of a required one in finished beds 1, 4 and 12. Each cleared at least two fifths of its circle. Over 15,000 bursts of clicks in 33 finished beds showed no case of bug 2.
- After 3,000 clicks all over a working bed 12, the mine ended. A plain recount found every roof held, the salt adding up, and just the exposed rock in the survey.
- In the page: two clicks and R on one cell, "Take all" twice, putting a pillar back and taking it again, "New bed" twice, and a reload, which gave the same mine. A click beyond the bed, just above a floor that would choose a pillar, took nothing.
- I looked at "Take all" in the Plan, in a wide window and at 320 by 568.

A real GPU and a real touch screen weren't tried.
