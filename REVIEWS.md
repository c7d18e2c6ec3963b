# Reviews

## 2027-01-09, of 6cb0685

A plot is given as its column and row. Each bug was seen on the page, in Chromium.

### Bugs, worst first

1. **A pennant up to 5 paces from either end of the tarn gets no pile.**
   - Input: in a valley 92 that has just been begun, at once lead the blue herd to the middle of
     49, 21. That's dry gravel, 4.7 paces from the nearest water, with no pile in reach.
   - Right answer: the pile is on 49, 21. README.md and the ticket only excuse a pennant within 2.5
     paces of water, and a pile that's started within 8 paces of any other must be on its plot.
   - What it did: within 30 seconds the pile was on 49, 26, five paces from the pennant. Led to
     78, 23, which is 4.5 paces from water, the herd started it on 80, 32. Led to 79, 23, it was right.
   - How far it goes: with the rules run outside the page, 28 plots at the tarn's ends that are 3.4
     to 4.7 paces from water were each tried with two herds, and all 56 piles missed by 1 to 12 paces.
     Some 30 more plots, by the tarn and the stream's bends, count as too wet at 2.6 to 3.1 paces.
     Three count as dry at under 2.4, such as 66, 67.

2. **A double click on the shelf changes the valley that it opens.**
   - Input: in a window of 800 by 500, have a paused valley 7 with four licks out in the shelf's
     second place. Press v, and double-click its "Open".
   - Right answer: it opens as it was kept, since "a valley that's brought back goes on as if it had
     never been left". A double click on "Delete" is already taken as one.
   - What it did: it put a lick down on 14, 47, under the button, which took away the oldest, on
     44, 74. The valley was kept that way at once. A double click on "Begin a valley" likewise begins
     valley 7 with two licks and not one, so it isn't the start that a friend gets.

3. **On a small phone that's held sideways, a llama's card can't be read.**
   - Input: tap a llama, with a window of 568 by 320, which is one of the sizes that the tests use.
   - Right answer: the card shows its hunger, the smell and its tolerance, as README.md says.
   - What it did: the hint is printed across those three labels, and the toolbar cuts their figures
     in half. The card is clear at 667 by 375 and at 320 by 568.

### For the owner to decide

- **Should a second tab be able to cost a tab its unkept play?** With the browser's storage all but
  full, tab A kept valley 92 until 0:00:22, and played on unkept to 0:05:00. Tab B then loaded the
  page, and A stopped. A still showed its own figures, but its "Save to a file" gave the valley of
  0:00:22, and "Play here" went back to that without asking. That's "as it was last kept", but
  README.md also says that an unkept valley can be saved, and that leaving it always asks first.
- **Should a reload ask first, too?** While "This valley isn't being kept." shows, a reload drops the
  unkept play with no question.
- **Should a valley that has been led a lot still feed its herds on its second day?** README.md only
  vouches for eight hours. Four valleys had their resting herds led at random for eight hours, to the
  walls too, and were then left alone. In two, a herd starved for over ten minutes on end, first in
  hours 28 and 37, and later for 70% of an hour. Hour 28 is under six hours at fast forward.

### Tried, and found sound

- 200 valleys for an hour each, with taps at random on the floor, the shore, the walls and the sky.
  Each stayed fit to keep and read back the same, and no llama or herd got stuck. Apart from bug 1,
  no pile that was begun within 8 paces of a dry pennant missed its plot.
- Eight valleys left alone for 48 hours, and 16 led about the floor for 24. No herd starved for ten
  minutes on end, and the largest file at 48 hours was under 300 KB.
- Opening a file beside the valley that it came from. Files with a byte order mark, a field given
  twice, or thousands of huge amounts. A number typed as " 007 ". 150 random steps on the page.

## 2027-01-09, a second review, of 159b7e3

This one looked where the first didn't: at touch screens, real tabs, and what a win's gaps really
measure. Each bug was seen on the page, in Chromium with a touch screen emulated. No test gives its
tab one, which `tab.add_touch_screen()` does. The first review's bugs weren't tried again, and the
code hasn't changed since.

### Bugs, worst first

1. **On a phone that's held sideways, the toolbar hides the herds.**
   - Input: make a first visit with a touch screen, in a window of 667 by 375 or 568 by 320. The
     tests use both sizes, with a mouse.
   - Right answer: the llamas are in sight and can be tapped, as they are at those sizes with a mouse.
     The hint says "tap a llama to lead its herd", and README.md that a phone can zoom out to the
     whole floor.
   - What it did: the help button went onto a second row, so the toolbar was 104 pixels tall and not
     56. It covered 15 of the 21 llamas at 667 by 375, and all 21 at 568 by 320. The hint lay over
     the rest. Dragging up and zooming out didn't uncover them. At 667 by 375 the hint also ran
     across a llama's card, which the first review found clear with a mouse.
   - How far it goes: the toolbar had two rows at each width that was tried from 568 to 615 and from
     641 to 715, and one at 620, 640 and from 720. Those may shift with a phone's fonts.

2. **A finger can't pick a llama that stands where its card's Close button will appear.**
   - Input: with a touch screen of 844 by 390, in a valley 92 that has just been begun, at once lead
     the red herd to 18, 69. Pause after 12 seconds, and tap each of its llamas. They're around the
     pixel 265, 201, and nothing covers them.
   - Right answer: the card shows, and the next tap on the ground leads the herd, as README.md says.
     A mouse's click on a llama at that pixel works.
   - What it did: for six of the seven, no card stayed up and the salt was still in hand. The next tap
     on the ground put down a lick, and led nobody. The seventh, just outside that spot, worked.

3. **The help sends a phone's viewer to dashed circles that a finger never brings up.**
   - Input: with a touch screen of 390 by 800, open the help. It says that to start a new pile, you
     "have a herd rest well outside the dashed circles". Take a herd in hand, and press or tap the
     ground beside a pile.
   - Right answer: the circles can be seen, or the help doesn't rely on them. They're all that shows
     where a pennant will get no pile, because a known one is in reach.
   - What it did: it drew none, with the finger down or moving. A mouse at the same point of the same
     valley drew four.

### For the owner to decide

- **Should a toast go when its valley does?** Valley 92 was won, and valley 7 was begun two seconds
  later. "The gardens have reached the ice!" stayed up beside "The chain is 59 paces from the ice."
  A birth's toast likewise stayed over a valley that had no cria.
- **Should a birth be kept at once, as a win is?** On a first visit at fast forward, a reload just
  after Ch'iti's toast went back to before the birth, which was then announced again. That's "as last
  kept", but README.md also says that old births aren't announced again.
- **Is a quarter of a second still "the same instant"?** README.md gives the limit for tabs as a few
  milliseconds. A loading tab wrote over what another had kept up to 253 ms before. In 3 of 40 loads
  that were aimed at the other tab's keep, it was the new tab that stopped, with the writes 8 to 19 ms
  apart. One tab always played on.
- **Should a key that's held down count once?** Holding p pauses and resumes at every repeat, so it
  may end either way. Enter on the valley already counts once.

### Tried, and found sound

- 160 valleys played to a win, left alone or led. Measured from the plants themselves, none had a gap
  of over 9 paces, between the meadow and the top garden or from the green to the ice.
- 1,200 herds led to dry plots with no pile in reach, fed or hungry. 1,187 got their pile on the
  pennant's plot. The five piles that were within 8 paces and off it were another herd's, or came
  from a squat that had begun.
- Three valleys of 20 hours read back the same. One played on with its age set to 5,000 hours.
- Opening a picture and then a good file, the same file twice, and saving it again unchanged.
  Beginning a valley while the 33rd llama's card shows. A browser that blocks storage altogether, a
  GPU lost while the valley is unkept, and a browser whose font is half as large again.
- A drag that ends on the toolbar, the right and middle buttons, a tap with two fingers, a click
  outside the shelf, Escape and Enter at Delete's question, and a double click on "Delete it".
