# Reviews

## 2027-01-09, of 6cb0685

A plot is given as its column and row. Each bug was seen on the page, in Chromium.

### Bugs, worst first

1. **A pennant up to 5 paces from either end of the tarn gets no pile.**
   - Input: in a valley 92 that has just been begun, at once lead the blue herd to the middle of
     49, 21. That's dry gravel, 4.7 paces from the nearest water, with no pile in reach.
   - Right answer: the pile is on 49, 21. README.md and the ticket only excuse a pennant within 2.5
     paces of water, and a pile that's started within 8 paces of any other must be on its plot.
   - What it did: within 30 seconds the pile was on 49, 26, five paces from the pennant. Led to
     78, 23, which is 4.5 paces from water, the herd started it on 80, 32. Led to 79, 23, it was right.
   - How far it goes: with the rules run outside the page, 28 plots at the tarn's ends that are 3.4
     to 4.7 paces from water were each tried with two herds, and all 56 piles missed by 1 to 12 paces.
     Some 30 more plots, by the tarn and the stream's bends, count as too wet at 2.6 to 3.1 paces.
     Three count as dry at under 2.4, such as 66, 67.

2. **A double click on the shelf changes the valley that it opens.**
   - Input: in a window of 800 by 500, have a paused valley 7 with four licks out in the shelf's
     second place. Press v, and double-click its "Open".
   - Right answer: it opens as it was kept, since "a valley that's brought back goes on as if it had
     never been left". A double click on "Delete" is already taken as one.
   - What it did: it put a lick down on 14, 47, under the button, which took away the oldest, on
     44, 74. The valley was kept that way at once. A double click on "Begin a valley" likewise begins
     valley 7 with two licks and not one, so it isn't the start that a friend gets.

3. **On a small phone that's held sideways, a llama's card can't be read.**
   - Input: tap a llama, with a window of 568 by 320, which is one of the sizes that the tests use.
   - Right answer: the card shows its hunger, the smell and its tolerance, as README.md says.
   - What it did: the hint is printed across those three labels, and the toolbar cuts their figures
     in half. The card is clear at 667 by 375 and at 320 by 568.

### For the owner to decide

- **Should a second tab be able to cost a tab its unkept play?** With the browser's storage all but
  full, tab A kept valley 92 until 0:00:22, and played on unkept to 0:05:00. Tab B then loaded the
  page, and A stopped. A still showed its own figures, but its "Save to a file" gave the valley of
  0:00:22, and "Play here" went back to that without asking. That's "as it was last kept", but
  README.md also says that an unkept valley can be saved, and that leaving it always asks first.
- **Should a reload ask first, too?** While "This valley isn't being kept." shows, a reload drops the
  unkept play with no question.
- **Should a valley that has been led a lot still feed its herds on its second day?** README.md only
  vouches for eight hours. Four valleys had their resting herds led at random for eight hours, to the
  walls too, and were then left alone. In two, a herd starved for over ten minutes on end, first in
  hours 28 and 37, and later for 70% of an hour. Hour 28 is under six hours at fast forward.

### Tried, and found sound

- 200 valleys for an hour each, with taps at random on the floor, the shore, the walls and the sky.
  Each stayed fit to keep and read back the same, and no llama or herd got stuck. Apart from bug 1,
  no pile that was begun within 8 paces of a dry pennant missed its plot.
- Eight valleys left alone for 48 hours, and 16 led about the floor for 24. No herd starved for ten
  minutes on end, and the largest file at 48 hours was under 300 KB.
- Opening a file beside the valley that it came from. Files with a byte order mark, a field given
  twice, or thousands of huge amounts. A number typed as " 007 ". 150 random steps on the page.
