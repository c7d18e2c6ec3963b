# Gardens the Llamas Leave

This is a small living world that runs in a browser. It shows how llamas turn bare ground into
gardens, by eating in one place and leaving their dung in another.

A glacier has drawn back from a valley of gray gravel, and only the **old meadow** at its foot is
green. Three herds graze there, rest somewhere else, and share dung **piles** where they rest. Grass
and flowers grow around each pile to make a **garden**, which the llamas won't touch until the smell
fades. A garden on the gravel is called a **ring**. You steer the herds, to coax a **chain** of
gardens from the meadow up to the ice. That takes some ten minutes. New rings bring baby llamas,
called **crias**, and in time the gardens that the llamas leave grow trees.

Distances are in **paces**. The ground is a grid of square **plots**, each one pace across, in 104
columns and 100 rows. The **floor** is the part that's clear of the rock walls, the ice and the
**tarn**, which is the lake below the glacier. A shallow stream runs from that down the valley.

## The three main rules

All three are proved, and they cover every bite and every dropping.

1. **Nutrients in soil, plants, llamas and dung always add up to 600,000.**
2. **A llama uses a known pile within reach before starting one.** That's any pile within 12 paces,
   or within 15 if it has the scent of the llama's herd.
3. **A llama never grazes where the smell exceeds its tolerance,** which is the strongest smell that
   it will put up with. That goes from 8 on a full stomach to 58 on an empty one, and never falls as
   the stomach empties.

## Running it

    stet run     # serves the page at http://127.0.0.1:8080, for a browser that has WebGPU
    stet prove   # proves the claims in the code
    stet test    # runs the tests, which takes some twenty minutes and needs Chromium

### Your first ring

1. Run `stet run`, and open http://127.0.0.1:8080. A first visit begins valley number 92. The panel
   at the top left is the **almanac**, and it says "2 rings on the gravel. The chain is 54 paces from
   the ice."
2. Within the first half minute, while the blue herd is well fed, press its button in the toolbar at
   the bottom. A dashed circle appears around each pile, to show that pile's reach.
3. Tap the bare gravel about halfway up the valley, well to the left of the stream and outside every
   circle. A blue flag, the herd's **pennant**, goes up there, and its button says "on its way".
4. Wait for up to a minute. The herd walks there and starts a pile at the pennant, and grass comes up
   around it. The almanac then says "3 rings on the gravel, with 1 not yet linked."

The new ring is circled in purple, because it's too far from the chain. To link it, grow another in
the gap below it.

## Playing

- **Tap the ground** to put down a block of salt, called a **lick**, and tap the lick to pick it up.
  A herd that has eaten comes to rest by it, and one that's led there uses it too.
- **Tap a llama,** or its herd's button, to take that herd **in hand**. The next tap on the ground
  leads the herd there, and then you have the salt in hand again. A tapped llama has a **card**, which
  shows its hunger, and the smell where it stands against its tolerance.
- **Drag** to look around, and scroll or pinch to zoom. A phone can zoom out to the whole floor.
- **With a keyboard,** tab to the valley. The arrows aim, Enter taps, and + and - zoom.
- **Valleys,** or the key v, shows a **shelf** with places for three valleys. There you can begin
  another, save one to a file, or open a file.
- The other buttons pause, run five times as fast, map the smell, and list the keys.

The browser **keeps** the open valley in its storage, so a reload brings it back.

## The other rules

Where a point is marked *(proved)*, all of it is proved, for every valley and whatever the viewer
does. The other points are only tested. [How far the checks go](#how-far-the-checks-go) says more
about both.

### Piles and grazing

- **Only a llama eats or leaves dung** *(proved)*. Each time, the rules go by its own belly, its own
  herd and the plot that it stands on.
- **Dung only lands on a pile** *(proved)*. With no known pile in reach, a llama's dung starts a new
  one. Otherwise all of it lands on a pile within 2 paces, or the llama holds on if it isn't that near
  one. Of the piles in reach, it sets off for the one with the most of its herd's scent.
- **A llama only leaves dung from a squat** *(proved)*. Nothing moves it during one or cuts one
  short, even if its pennant is moved or comes down.
- **Piles never move or vanish,** and no two are within 12 paces *(proved)*.
- **A pile has a smell, which puts any llama off, and a scent for each herd** *(proved)*. A dropping
  adds 60 to the smell, up to 160, and 90 to its own herd's scent, up to 300. A second takes 1 from
  each, and nothing else changes them. A smell thins to nothing at 9 paces, and where several meet
  they add up.
- **Where the smell allows, a llama with room gets something from any bite** at plants that stand
  above their roots *(proved)*. However hungry it is, it eats nothing within 5 paces of a pile whose
  smell is 90 or more.
- **A llama by the water walks to dry ground to start a pile,** unless its pennant draws it. It judges
  that roughly. A little over 2 paces from a bend of the stream will do, but at the tarn's ends it
  takes 5.

### Leading and salt

- **Herds go where they're led, and come to salt.** They keep off the walls and the ice, stay out of
  the tarn, and aren't drawn to grass that they can't reach.
- **At most four licks are out, and one that has worn away is gone** *(proved)*.
- **Llamas wear licks away,** and a fifth lick takes the place of the oldest.
- **A herd starts its pile at its pennant,** which is up while the herd is "on its way" or "settled".
  A llama of that herd that would start a pile within 8 paces of it walks there, and starts the pile
  on the pennant's plot. Meanwhile its card says "Walking to the pennant". The 8 paces are measured
  from the llama's feet to the pennant's, and not between their plots. Another herd's pennant has no
  such effect, and nor has a lick.
- **A pennant within 2.5 paces of water draws no pile.** That's the straight distance to the nearest
  of the tarn and the stream, to within a tenth of a pace. It leaves out the ragged edge that's drawn
  on the shore.
- **A llama only sets off for the pennant from within those 8 paces** *(proved)*, when the pennant is
  judged to be clear of water and no known pile is in reach. It gives up if the pennant is moved or
  comes down. Within 8 paces of such a pennant, it only begins to squat at the pennant or at the end
  of a walk to a pile.
- **A llama thinks again where it is** when it gives up that walk, and when it gets to the pennant. If
  it then has a known pile in reach, it walks on to that. So a pennant gets no pile if it's within 12
  paces of one, or 15 of one that has its herd's scent.
- **With a herd in hand, every pile is given a dashed circle** of those 12 or 15 paces *(proved)*.
- **With the salt in hand,** a circle only shows near the mouse or the keyboard's aim, and is 15 paces
  for any herd's scent.

### Soil and plants

- **Each of the four totals that are worked out for the almanac is the true sum of its kind**
  *(proved)*. They're soil, plants, llamas and dung.
- **Nothing else holds nutrients.** Salt, trees, paths, butterflies, the condor and the grass beyond
  the valley's last row have none.
- **Dung rots into a ring,** and herds come back to eat an old garden.
- **A plot of gravel only gains nutrients from a pile** *(proved)*. That's when dung is dropped on a
  pile there, or as a second passes with dung on a pile within 10 rows and columns of it.
- **Plants are only lost to grazing, which leaves their roots** *(proved)*. So neither time nor the
  viewer takes a garden back to gravel.
- **Soil washes back to the old meadow** from every plot where no llama can graze: on the walls, under
  water or ice, and in the last two rows. Every ten seconds such a plot loses a hundredth of its
  soil, rounded up. That lands on a plot of the old meadow, drawn at random from those whose middle
  can be grazed. A plot that can be grazed even in part loses none.
- **Washing only moves soil, and never onto the gravel** *(proved)*. It only takes from plots that are
  judged out of reach, and only gives to plots of the old meadow that aren't.

### The chain, the win and births

- **A garden is looked for around every pile,** even one whose smell and scents have gone, and each
  one that's found on the gravel counts as a ring *(proved)*. The chain and the count of rings are
  worked out afresh in every second, after a win too.
- **The chain has no gap of over 9 paces** *(proved)*. Its first garden is linked to the meadow, and
  each one's edge is within 9 paces of the next one's. It has reached the ice exactly when the gap
  from its last garden is 9 or less.
- **The chain takes the way that gets nearest the ice,** and that gap is rounded up to a whole pace.
  A garden that's not yet linked is circled in purple, by day and by night.
- **A valley is won exactly when its chain has at some time reached the ice** *(proved)*. Nothing
  takes a win back or changes its time.
- **The page cheers a win as it happens, and never again.** The ice draws back for 25 minutes, so the
  gap can widen again. The almanac then gives it, after saying that the chain has reached the ice.
- **The herds may win by themselves.** With nobody watching, that mostly takes two to four hours.
- **Every three minutes a cria is born, if there are two rings for it and two for each earlier one**
  *(proved)*, until the 21 llamas have become 33. None is born at any other time. It starts with an
  empty belly. No llama dies or changes its herd.
- **Crias go to each herd in turn,** and grow up.

### Taps and the window

- **A tap is for the llama or lick that shows at that point,** and the keyboard can do all that a tap
  does.
- **One tap or double click does only what it was aimed at.** A tap on a llama never presses the card
  that it brings up, and a double click on a button never taps the valley. So after a press on a
  panel, one on the valley is ignored if it's within half a second and 10 pixels, or 24 for a finger.
  That goes the other way too. Quick taps on the valley all count.
- **In a sideways window from 568 by 320 to 932 by 430,** no panel or hint covers a llama as a first
  visit begins, and a card is whole and clear, by touch or mouse. The toolbar has one row, and the
  card is at the top right. So is the line of hints, in a window under 800 wide. In one that's two and
  a half times as wide as it's tall, the almanac has no title.

### Keeping valleys

- **A valley's number, from 1 to 9999, sets the herds' luck,** so the same number, with the same
  taps at the same moments, gives the same valley. Each begins in the morning, unwon, and with a ring.
  Its age, and the time of its win, count from then.
- **The open valley is kept** at once when it's opened, put away, paused, resumed or won, or a lick is
  tapped or a herd led, and otherwise every five seconds.
- **A valley that's brought back goes on from its last keep as if it had never been left,** and no
  time passes in one that isn't open. It's paused if it was paused, whether it comes from a reload,
  the shelf or a file. Wins and births from before that keep aren't announced again. The camera, the
  speed and the smell map belong to the page, and aren't kept.
- **Loading the page opens the valley that was last open.** A reload stays with that tab's own. If it
  has been deleted, the page opens another from the shelf. An empty shelf begins valley 92.
- **A kept valley is only replaced by its own later self,** within the limits on tabs below, and only
  Delete removes it. One that fails the checks below is listed as "Can't be read" until then.
- **A tab only writes over what it last saw in its valley's place** *(proved)*, and a new valley only
  goes in an empty one, unless another tab has written since it looked. A valley only counts as kept
  if the browser took it. Nothing else changes a place but Delete, after the viewer has said yes to a
  question.
- **When the open valley isn't being kept,** play goes on and the almanac says so. The shelf can save
  it to a file, and leaving it by the shelf asks first. That goes for the fresh valley 92 that stands
  in for one that can't be read, too.
- **A valley plays in the tab that opened it last.** Any other stops, and can take it back as it was
  last kept. If another tab deletes it, it plays on unkept.
- **While storage refuses every write,** a tab can't tell the others that it has opened a valley. Both
  play on unkept, and the first to find room keeps it.

### What's checked before a valley is opened

A file and a kept valley get the same checks, and no valley is kept that would fail them. There's no
checksum, so one that has been edited opens if it passes.

- **A valley that's read, from a file or the shelf, has passed the checks** *(proved)*. Whatever the
  text says, it has 600,000 nutrients, no two piles within 12 paces, 21 to 33 llamas with some in each
  herd, and at most four licks.
- It's JSON with the right fields, and no others. A file of over 2 MB is refused unread, and a real
  one is under a quarter of that.
- Its number is from 1 to 9999, and its age from nothing to about three thousand years.
- It has 10,400 plots. No plot or belly holds more than it can, dung is only on piles, and gravel only
  has nutrients within 10 rows and columns of one.
- Its piles' smells and scents are within their limits.
- It has three herds, and its llamas belong to them in turn and have a belly each. There are no more
  crias than its rings and its age allow.
- Each lick has some salt left, but no more than a new one.
- Llamas, piles, licks and the places that llamas and herds are making for are on the floor. Trees
  stand where one could sprout, at least 8 paces apart.
- Its chain and its count of rings are just what its gardens give. If the chain has reached the ice,
  it's won. If it's won, its gardens reach to where the ice was at that time, which has passed.
- Timers, poses, growth and worn paths are within their ranges, and its luck is a generator that runs.

## Limits

- **Play that isn't being kept is lost without a question** on a reload, or when another tab takes the
  valley.
- **A browser that crashes may lose the last minute,** since it writes its storage to disk when it
  likes.
- **A birth since the last keep happens again after a reload,** and is announced again.
- **Tabs that act at about the same time aren't kept apart.** A browser has no lock on its storage,
  so the later write wins, and a tab that's loading can write over what another kept a quarter of a
  second before. If both had the same valley, one tab stops, and loses what it had just done. If
  both filled an empty place, the other's valley plays on unkept. A valley that's deleted just as
  it's kept may come back.
- **A valley that has been led a lot may starve a herd** after some twenty hours.
- A herd can walk behind a panel, the notice of a birth or a win may outlast its valley, and a held
  key may repeat.

## How far the checks go

The proofs are about calls that return, so they don't rule out a panic. Indexes, sums and ranges
that aren't proved safe are checked at run time. The proofs also trust Stet's page runtime not to call
the rules by itself.

These things are only tested, along with each rule above that isn't marked as proved.

- **Llamas do bite and drop.** The proofs only say what happens when they do. Runs of the whole
  valley, some with a viewer who taps at random, check every bite, dropping, squat and walk to a pile
  or a pennant against a plain model. They also show that smells fade once in each second.
- **A llama gets to its pile.** Turning a llama's place into a plot is tested for every plot. That the
  place it's sent to is on its pile is tested for piles all over the valley, and so is that a walk to
  a pile never ends in a new one. It can take a second try by a wall or the shore, or when another
  llama has just started a pile nearby.
- **A llama does set off for the pennant, and gets there.** That's tested from eight sides of pennants
  all over the floor. That "clear of water" means 2.5 paces is tested for a pennant on every plot,
  against shores that the test traces for itself.
- **Time runs at the right speed.** The proofs count it in steps, called ticks, and the page runs ten
  of them a second.
- **Soil does wash, and at the right rate.** Whether a plot is out of reach is judged at 25 points,
  and tested at 441 for every plot, with the ice in five places.
- **Gardens are found and measured rightly.** Births, the chain and a win go by the ones that were
  found. A ring still counts however long the llamas leave it. The gaps at the chain's two ends, to
  the nearest meadow and the nearest ice, are tested from every plot of the floor.
- **A patient viewer can win,** and the first ring above comes as it's described.
- **No herd starves for ten minutes on end,** where starving is a mean hunger over 80. That's tested
  for eight hours of valley 92 left alone, and in three runs of eight hours where resting herds are
  led about at random after a win. Left alone, no herd starves for a tenth of the eighth hour. Other
  runs can differ, and longer ones do, as the limits say.
- **Every number begins unwon and with a ring.** slow/every_number.stet tries all 9,999, and isn't run
  by `stet test`. Valley 92's figures are pinned, left alone, with salt and with herds led.
- **The checks on a saved valley are the right ones.** There's a file that breaks each. They pass a
  valley that has only been played, in runs of up to eight hours, and it reads back the same in every
  detail. The two saved valleys in site/src/golden, which an earlier page wrote, open.
- **No file crashes or hangs the page.** Each kind of number in a file is changed to seven extremes,
  and the file is refused or its valley plays on. Huge, deep and crowded files are refused.
- **What a tab writes is the later self of what it replaces.** That's tested against a model in which
  three tabs act in any order. It's also tested that Delete removes the valley that it asked about.
- **The page shows what's so.** The picture has each kind of thing where it is, the dashed circles
  are drawn, the smell map has the smell that llamas go by, and the panels, the shelf and the tabs say
  what's true. The tests use a GPU that's drawn in software, so the frame rate on a real one hasn't
  been measured.
- **Presses and panels keep out of each other's way.** Each of the page's buttons is double-clicked
  and double-tapped, and a llama is picked where its card's Close button appears. The panels are tried
  in 65 sideways windows, with a mouse and with a touch screen. That's in Chromium, and no real phone
  has been tried.

## The code

| In site/src | What's there |
|-|-|
| rules/ | Nutrients, piles and grazing, in whole numbers. Start with pasture.stet. |
| life/ | What llamas and herds decide to do, ten times a second. Start with valley.stet. |
| picture/ | The shaders. There are no images, since each shape is a formula. Start with scene.stet. |
| snapshot.stet, shelf.stet | A valley as it's saved, and its place in the browser's storage. |
| session.stet, play.stet, viewer.stet | The page's state: the open valley and its keeping, what time and taps do to it, and the settings that outlast it. |
| app.stet, almanac.stet, portrait.stet, toolbar.stet, help.stet, shelf_dialog.stet | The page and its panels, which ../style.css lays out. The portrait is a llama's card. |
| stage.stet, lookout.stet, target.stet, presses.stet | The canvas, its camera, what a tap is for, and keeping a press to what it was aimed at. |

A module's tests are in the .tests file beside it. These test files have no module of their own.

| In site/src | What's there |
|-|-|
| life/model.tests | The plain model that whole valleys are run beside. |
| life/samples.tests | The valleys that tests start from. Helpers that need a valley's private fields are at the top of life/valley.tests. |
| life/valley_92.tests, life/famine.tests | The figures that pin valley 92, and the runs of many hours. |
| looking.tests, keeping.tests | Helpers to open, look at and tap the page, and to work its shelf. |
| layout.tests | Where the panels are. |

The page uses Stet's look, icons, dialog, toasts, tooltips, shortcuts, the file button of uploads
and extra/gestures. It leaves extra/zoomable, which scales an element, because here zooming moves
the shaders' camera so that the picture stays sharp. It leaves `gestures.Taps`, which doesn't wait
as long as a slow double click takes, and doesn't say what the first half was on. It leaves
extra/data_table, because the shelf is three sentences with nothing to sort. It uses `Storage` in
place of a slot, which would write over a valley that can't be read, or that another tab has taken.
