# Reviews

Bugs 1 to 5 have since been fixed, and the owner has settled both questions. README.md says what holds today.

## 2027-01-08, at 3240fa8

Places are a cell's column and row, from 0. "Finished bed 12" is that bed left to finish untouched, with 996,203 t hauled, and then at the Work pace. Each bug was seen in the page, in Chromium, with the whole bed in view at two pixels to a cell.

### Bugs

**1. A mouse's click on a wall can also take a pillar.**
- Input: in finished bed 12, point at 269, 230, whose caption is "This wall is 100% salt." Press the button, and lift it a tenth of a second later, at 60 frames a second.
- Right answer: a chamber, and an empty trial. README.md says that "on any other rock" than a floor or a pillar, "the trial stays as it is". A tap on the same cell does leave it empty.
- What it did: the trial said "Without 1 pillar, you'd win at least 175 t of salt, and 60 m² of roof would fall." The walls at 346, 280 and 246, 221 and 233, 269 each took a pillar too. At 346, 280, the visitor's new chamber is shown caving in.
- How often: in the world's own code, such a click chooses a pillar at 1,266 or more of that bed's 20,490 walls.

**2. A click on unseen rock can get no chamber, and its road never arrives.**
- Input: open bed 12, and pause before the miners' first step, at 74,027 t hauled. (In a test, open bed 11, call `lose_gpu(1s)`, and press N and P.) Click these in order, which are all unseen rock: (420, 262), (430, 287), (412, 299), (422, 299), (402, 278), (389, 254), (358, 269), (354, 250), (376, 230), (389, 279). Move the pointer off the picture, and hurry until the mine is worked out.
- Right answer: half a chamber about 422, 299. TICKET.md says "Each such click has its own chamber". The roof doesn't forbid it, since no cell in that circle is required, and that click alone clears all 63 cells.
- What it did: the mine ended with 422, 299 still unseen, and an ordinary wall at 419, 299. Just 6 of the 63 cells are floor, and those are in the chamber of 412, 299. The visitor is told nothing.
- How often: seldom. It took a burst of clicks in a young mine, as in a pause, and four of about 1,700 such bursts left a chamber undug or half dug. One left all 63 cells unseen. The input above no longer fails if the pause comes half a second later.

**3. A tap that slips takes the wrong pillar.**
- Input: in finished bed 12, put a finger down on the pillar at 239, 137, slide it 6 pixels to the left, and lift it. The page counts that as a tap.
- Right answer: that pillar, with 300 t and 224 m², as with no slip. README.md says that a tap on a pillar takes it, and that "a click that slips a little is still on that cell".
- What it did: it took the pillar at 232, 137, with 200 t and 148 m², which the finger never touched.

### For the owner to decide

- **Pillars can wall off nearly all of a chamber.** README.md says that a chamber's pillars "may have unseen rock behind them", and that can include the clicked cell. In finished bed 12, pause, click (8, 0), (13, 0), (18, 0), (23, 0) and (13, 9), and choose Work. Of the 63 cells about 23, 0, just 4 become floor, 12 are required, and 47 stay unseen. That click alone clears 50. The roof rule is kept, but the visitor has no mark on the plan. Is that acceptable?

### Also tried, with no bug found

- In the world's own code: 3,000 single clicks on rock in finished beds 1 and 12, and a click on each cell of rock within three of a required one in finished beds 1, 4 and 12. Each cleared at least two fifths of its circle. Over 15,000 bursts of clicks in 33 finished beds showed no case of bug 2.
- After 3,000 clicks all over a working bed 12, the mine ended. A plain recount found every roof held, the salt adding up, and just the exposed rock in the survey.
- In the page: two clicks and R on one cell, "Take all" twice, putting a pillar back and taking it again, "New bed" twice, and a reload, which gave the same mine. A click beyond the bed, just above a floor that would choose a pillar, took nothing.
- I looked at "Take all" in the Plan, in a wide window and at 320 by 568.

A real GPU and a real touch screen weren't tried.

## 2027-01-08, a second review, at d45214f

The first review looked at clicks, so this one looked at drags, other beds, the label, the keys, windows and the GPU. Places and "finished bed 12" are as above. Each bug was seen in the built site, in Chromium. The first review's three weren't tried again, and no code has changed since.

### Bugs

**4. A drag across a hall digs far from where it went.**
- Input: in finished bed 12, with the whole bed in view at two pixels to a cell, drag straight along row 137, from 193, 137 to 265, 137. Take half a second over it, or two.
- Right answer: a road along that row, which is through its last block by column 222. The rest is a hall's floor and pillars, with nothing to cut. README.md says that a drag stakes out a road, and that a stake on a floor or a pillar "only carries on" one. The owner has already called it a fault when a stake on a pillar "digs somewhere else" (the ticket in 5204119).
- What it did: it carved up blocks on both sides of the hall, where no road leads. The unseen rock at 258, 114 became floor, 46 m above the drag, and so did the wall at 259, 161, 48 m below it. It hauled 2,812 t, against 863 t for the same drag stopped at 222, 137. Taken over five seconds, the whole drag hauled 770 t, and left both of those cells alone.
- How often: in the world's own code, of 1,993 quick, straight drags that began in that bed's workings and brought a road, 167 sent it to cut more than 20 m from the line.

**5. On a phone, "Why lace?" opens below its answer.**
- Input: open the page at 375 by 667, with a touch screen, and tap "Why lace?".
- Right answer: the label from its top, with "Why old mine plans look like lace" and the three paragraphs that say why. SPEC.md gives that as the exhibit's purpose.
- What it did: the label opened already scrolled down by 498 pixels. The title and all three paragraphs were out of sight, so the visitor gets only "Your part", unless they think to scroll up. The same happened at 320 by 568, 800 by 390 and 844 by 390. At 390 by 800, the title and two paragraphs were lost. With a mouse, it opens past the title at 320 by 568, 375 by 667 and 800 by 390, and at the top at 1024 by 600 and larger.

### For the owner to decide

- **A window that's both narrow and short can lose the picture.** At 360 by 340, about half of a phone's split screen, the picture has no height at all, and "New bed" and "Why lace?" are below the bottom edge. Many other sizes up to 500 by 412 cut off buttons or overlap words. Every size tried that was at least 568 wide or 430 high fitted, down to 568 by 280. README.md gives a least width, 320, and no least height. Should such windows work?

### Also tried, with no bug found

- In the world's own code, all 9,999 beds were still at work after 80 seconds. I ran 1,715 to the end, among them the 1,000 with the fewest faces at that time, and all ended. The longest, bed 1342, takes over 11 minutes in the page, where README.md says "a few take nine". The smallest, bed 9744, hauls 338,339 t with at most 46 faces. Beds 1342, 9744 and 9999 gave the same ledger in the page, and 9999 gave way to bed 1.
- None of over 2,000 drags in finished bed 12 left its last cell as a wall or unseen.
- The GPU was destroyed twice, and then its process was crashed, with a trial under way. The mine, the trial and the picture came back.
- A pinch, a canceled touch, the middle and right buttons, a click with Shift, and opening the label with the button held all dug nothing and took nothing.
- N and 3 do nothing in the label. The keys still work after it closes, by Escape or after two minutes, and after "Zoom out" is disabled under the focus.
- The page went on working after windows of 1 by 1 and 5000 by 3000. Its heap stayed at 33 MB over 40 new beds, with "Take all" in each.

Touches were Chromium's emulated ones. A real GPU and a real touch screen weren't tried.
