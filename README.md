# Gardens the Llamas Leave

A glacier has drawn back from a valley of gray gravel. Three herds of llamas graze its green edge,
rest somewhere else, and share dung piles there. A ring of grass and flowers grows around each pile,
and the llamas won't touch it until the smell fades. Coax a chain of those rings up to the ice. That
takes some ten minutes, and in time the gardens that the llamas leave grow trees.

    stet run     # serves it at http://127.0.0.1:8080, for a browser that has WebGPU
    stet prove   # proves the claims
    stet test    # runs the tests, which takes some twenty minutes and needs Chromium

- **Tap the ground** to put down a salt lick, and tap the lick to pick it up. A herd that has eaten
  comes to rest by it, and one that's led there uses it too. Licks wear away. Four can be out at
  once, and a fifth takes the place of the oldest.
- **Tap a llama,** or its herd's button, and then tap the ground to lead that herd there. Its pennant
  marks the spot, and says where its new pile goes. The llama's card shows its hunger, and the smell
  where it stands against its tolerance.
- **Drag** to look around, and scroll or pinch to zoom. A phone can zoom out to the whole floor.
- **With a keyboard,** tab to the valley. The arrows aim, Enter taps, and + and - zoom.
- **Valleys,** or the key v, shows a shelf with places for three valleys.
- The other buttons pause, run five times as fast, map the smell, and list the keys.

The browser keeps the open valley, so a reload brings it back.

## The rules

- **Soil washes back to the old meadow** from every plot where no llama can graze: on the walls, under
  water or ice, and in the last two rows. Every ten seconds such a plot loses a hundredth of its
  soil, rounded up. That lands on a plot of the old meadow, drawn at random from those whose middle
  can be grazed. Plants and dung stay, and so does the soil of a plot that can be grazed even in
  part. Nothing washes onto the gravel.
- **A win is kept.** The first second in which the chain is within 9 paces of the ice wins the valley,
  and the page cheers then and never again. The ice draws back for 25 minutes, so the gap can widen
  again. The almanac then gives it, after saying that the chain has reached the ice.
- **The herds may win by themselves.** With nobody watching, that mostly takes two to four hours.
- **Births stop at 33 llamas.**
- **A garden that's not yet linked is circled in purple,** by day and by night.

### Taps and the window

- **One tap or double click does only what it was aimed at.** A tap on a llama never presses the card
  that it brings up, and a double click on a button never taps the valley. So after a press on a
  panel, one on the valley is ignored if it's within half a second and 10 pixels, or 24 for a finger.
  That goes the other way too. Quick taps on the valley all count.
- **In a sideways window from 568 by 320 to 932 by 430,** no panel or hint covers a llama as a first
  visit begins, and a card is whole and clear, by touch or mouse. The toolbar has one row, and the
  card is at the top right. So is the hint, in a window under 800 wide. In one that's two and a half
  times as wide as it's tall, the almanac has no title. A herd can still walk behind a panel.

### The pennant

- **A herd starts its pile at its pennant,** which is up while the herd is "on its way" or "settled".
  A llama of that herd that would start a pile within 8 paces of it walks there, and starts the pile
  on the pennant's plot. Meanwhile its card says "Walking to the pennant". The 8 paces are measured
  from the llama's feet to the pennant's, and not between their plots.
- **If the pennant is moved or comes down during that walk,** the llama thinks again where it is. One
  that has begun to squat finishes there.
- **A pennant within 2.5 paces of water has no such effect.** Nor has another herd's, or a salt lick.
  That's the straight distance to the nearest of the tarn and the stream, to within a tenth of a pace,
  and leaves out the ragged edge that's drawn on the shore.
- **A known pile within reach still comes first.** If the llama has one where it stands, it goes there
  and not to the pennant. If it has one when it gets to the pennant, it walks on to that. So a
  pennant gets no pile if it's within 12 paces of one, or 15 of one that has its herd's scent.
- **While a herd is in hand, every pile has a dashed circle** of those 12 or 15 paces. With the salt
  in hand, a circle only shows near the mouse or the keyboard's aim, and is 15 for any herd's scent.

### Keeping valleys

- **A valley that's brought back goes on from its last keep as if it had never been left,** and no
  time passes in one that isn't open. It's paused if it was paused, whether it comes from a reload,
  the shelf or a file. Wins and births from before that keep aren't announced again. The camera, the
  speed and the smell map belong to the page, and aren't kept.
- **The open valley is kept** at once when it's opened, put away, paused, resumed or won, or a lick is
  tapped or a herd led, and otherwise every five seconds. A browser that crashes may lose the last
  minute, since it writes its storage to disk when it likes.
- **Loading the page opens the valley that was last open.** A reload stays with that tab's own. If it
  has been deleted, the page opens another from the shelf. An empty shelf begins valley 92.
- **A valley's number, from 1 to 9999, sets the herds' luck.** Each begins in the morning, unwon, and
  with a ring. Its age, and the time of its win, count from then.
- **A kept valley is only replaced by its own later self,** within the limits on tabs below, and only
  Delete removes it. One that fails the checks is listed as "Can't be read" until then.
- **When the open valley isn't being kept,** play goes on and the almanac says so. The shelf can save
  it to a file, and leaving it by the shelf asks first. That goes for the fresh valley 92 that stands
  in for one that can't be read, too.
- **A valley plays in the tab that opened it last.** Any other stops, and can take it back as it was
  last kept. If another tab deletes it, it plays on unkept.
- **While storage refuses every write,** a tab can't tell the others that it has opened a valley. Both
  play on unkept, and the first to find room keeps it.

### Limits

- **Play that isn't being kept is lost without a question** on a reload, or when another tab takes the
  valley. Only leaving it by the shelf asks first.
- **A birth since the last keep happens again after a reload,** and is announced again.
- **Tabs that act at about the same time aren't kept apart.** A browser has no lock on its storage,
  so the later write wins, and a tab that's loading can write over what another kept a quarter of a
  second before. If both had the same valley, one tab stops, and loses what it had just done. If
  both filled an empty place, the other's valley plays on unkept. A valley that's deleted just as
  it's kept may come back.
- **A valley that has been led a lot may starve a herd** after some twenty hours.
- A toast may outlast its valley, and a held key may repeat.

### What's checked before a valley is opened

A file and a kept valley get the same checks, and no valley is kept that would fail them. There's no
checksum, so one that has been edited opens if it passes.

- It's JSON with the right fields, and no others. A file of over 2 MB is refused unread, and a real
  one is under a quarter of that.
- Its number is from 1 to 9999, and its age from nothing to about three thousand years.
- It has 10,400 plots and 600,000 nutrients. No plot or belly holds more than it can, dung is only on
  piles, and gravel only has nutrients within 10 rows and columns of one.
- No two piles are within 12 paces, and their smells and scents are within their limits.
- It has three herds and 21 to 33 llamas, which belong to the herds in turn and have a belly each.
  There are no more crias than its rings and its age allow.
- At most four licks are out, and each has some salt left, but no more than a new one.
- Llamas, piles, licks and the places that llamas and herds are making for are on the floor. Trees
  stand where one could sprout, at least 8 paces apart.
- Its chain and its count of rings are just what its gardens give. If the chain has reached the ice,
  it's won. If it's won, its gardens reach to where the ice was at that time, which has passed.
- Timers, poses, growth and worn paths are within their ranges, and its luck is a generator that runs.

### Proved

These rules cover every bite and dropping. Only a llama eats or leaves dung, and each time the rules
go by its own belly, its own herd and the plot that it stands on.

- **Nutrients in soil, plants, llamas and dung always add up to 600,000.** Each of the four totals
  that are worked out for the page is the true sum of its kind.
- **A llama uses a known pile within reach before founding one.** That's any pile within 12 paces, or
  within 15 if it has the herd's scent. With none, its dung starts a new pile. Otherwise all of it
  lands on a pile within 2 paces, or the llama holds on if it isn't that near one. Of the piles in
  reach, it sets off for the one with the most of its herd's scent.
- **Within 8 paces of its herd's pennant, a llama only begins to squat at the pennant,** or at the end
  of a walk to a pile, so long as the pennant is judged to be clear of water. It only leaves dung
  from a squat, and nothing moves it during one or cuts one short.
- **A llama only sets off for the pennant from within those 8 paces,** when the pennant is judged to
  be clear of water and no known pile is in reach. It gives up if the pennant is moved or comes down.
- **With a herd in hand, every pile is given a dashed circle of that herd's reach.** That the GPU
  draws it is only tested.
- **Piles never move or vanish,** and no two are within 12 paces. A dropping adds 60 to that pile's
  smell, up to 160, and 90 to its own herd's scent there, up to 300. A second takes 1 from each.
  Nothing else changes them.
- **A llama never grazes where the smell exceeds its tolerance.** A pile's smell thins to nothing at
  9 paces, and where several meet they add up. Tolerance goes from 8 on a full stomach to 58 on an
  empty one, and never falls as the stomach empties. Where the smell allows, a llama with room gets
  something from any bite at plants that stand above their roots. However hungry it is, it eats
  nothing within 5 paces of a pile whose smell is 90 or more.
- **Plants are only lost to grazing, which leaves their roots,** so neither time nor the viewer takes
  a garden back to gravel.
- **Washing only moves soil, and never onto the gravel.** It only takes from plots that are judged out
  of reach, and only gives to plots of the old meadow that aren't.
- **A plot of gravel only gains nutrients when dung is dropped on a pile there,** or as a second
  passes with dung on a pile within 10 rows and columns of it.
- **Every three minutes a cria is born, if there are two rings for it and two for each earlier one,**
  until the 21 llamas have become 33. None is born at any other time. It starts with an empty belly.
  No llama dies or changes its herd.
- **The chain has no gap of over 9 paces.** Its first garden is linked to the meadow, and each one's
  edge is within 9 paces of the next one's. It has reached the ice exactly when the gap from its last
  garden is 9 or less.
- **A garden is looked for around every pile,** even one whose smell and scents have gone. Each one
  that's found on the gravel counts as a ring.
- **The chain and the count of rings are worked out afresh in every second,** after a win too.
- **A valley is won exactly when its chain has at some time reached the ice.** Nothing takes a win
  back or changes its time.
- At most four licks are out, and one that has worn away is gone.
- **A valley that's read, from a file or the shelf, has passed the checks.** Whatever the text says,
  it has 600,000 nutrients, no two piles within 12 paces, 21 to 33 llamas with some in each herd,
  and at most four licks.
- **A tab only writes over what it last saw in its valley's place,** and a new valley only goes in
  an empty one, unless another tab has written since it looked. A valley only counts as kept if the
  browser took it. Nothing else changes a place but Delete, after the viewer has said yes to a
  question.

### Where the proofs stop

Each of these is only tested.

- The proofs say what happens when a llama bites or drops, and not that it ever does. Runs of the
  whole valley, some with a viewer who taps at random, check every bite, dropping, squat and walk to a
  pile or a pennant against a plain model. They also show that smells fade once in each second.
- That a llama does set off for the pennant, and gets there, is tested from eight sides of pennants
  all over the floor. So is that a walk to a pile never ends in a new one.
- That "clear of water" means 2.5 paces is tested for a pennant on every plot, against shores that
  the test traces for itself.
- The proofs count time in steps, called ticks. That the page runs ten of them a second is tested.
- Turning a llama's place into a plot is tested for every plot. That the place it's sent to is on its
  pile is tested for piles all over the valley. It can take a second try by a wall or the shore, or
  when another llama has just started a pile nearby.
- That soil does wash, and how fast, is tested. So is judging a plot's reach, which is done at 25
  points, and checked at 441 for every plot with the ice in five places.
- Births, the chain and a win go by the gardens that were found. Finding and measuring them are
  tested, and so is that a ring still counts however long the llamas leave it. So is that the chain
  takes the way that gets nearest the ice.
- The gaps at the chain's two ends, to the nearest meadow and the nearest ice, are checked from every
  plot of the floor. The gap to the ice is rounded up to a whole pace.
- That the other checks on a saved valley are the right ones is tested, with a file that breaks each.
  So is that they pass a valley that has only been played, in runs of up to eight hours, and that it
  reads back the same in every detail.
- That what a tab writes is the later self of what it replaces is tested, against a model in which
  three tabs act in any order. So is that Delete removes the valley that it asked about.

The proofs are about calls that return, so they don't rule out a panic. Indexes, sums and ranges
that aren't proved safe are checked at run time. The proofs also trust Stet's page runtime not to call
the rules by itself.

### Only tested

- A llama by the water walks to dry ground to start a pile, unless its pennant draws it. It judges
  that roughly: a little over 2 paces from a bend of the stream will do, but at the tarn's ends it
  takes 5.
- A valley that has only had salt, or been left alone, goes as it did before pennants placed piles. A
  file and a won valley from that time, which are in site/src/golden, still open.
- Dung rots into a ring, and herds come back to eat an old garden.
- Herds come to salt and wear it away, and go where they're led. They keep off the walls and the ice,
  and out of the tarn, and aren't drawn to grass that they can't reach.
- A tap is for the llama or lick that shows at that point, and the keyboard can do all that a tap
  does.
- A double click or tap on each of the page's buttons leaves the valley alone, and a llama can be
  picked where its card's Close button appears.
- The panels are clear of the llamas and the card in 65 sideways windows, with a mouse and with a
  touch screen. That's in Chromium, and no real phone has been tried.
- A patient viewer can link the gardens to the ice, and the page cheers once.
- Crias go to each herd in turn, and grow up.
- Every number begins unwon and with a ring. slow/every_number.stet tries all 9,999, and isn't run by
  `stet test`.
- When a valley is kept, and all that the shelf and the tabs show.
- No file crashes or hangs the page. Each kind of number in a file is changed to seven extremes, and
  the file is refused or its valley plays on. Huge, deep and crowded files are refused.
- No herd starves for ten minutes on end, in eight hours of the page's valley left alone, or in three
  runs of eight hours where resting herds are led about at random after a win. Left alone, none
  starves for a tenth of the eighth hour. Starving is a mean hunger over 80. Other runs can differ,
  and longer ones do, as the limits say.
- The picture shows each kind of thing where it is, the smell map has the smell that llamas go by,
  and the panels say what's so. The tests use a GPU that's drawn in software, so the frame rate on a
  real one hasn't been measured.

Salt, trees, paths, butterflies, the condor and the grass beyond the valley's last row hold no
nutrients.

## The code

| In site/src | |
|-|-|
| rules/ | Nutrients, piles and grazing, in whole numbers. Start with pasture.stet. |
| life/ | What llamas and herds decide to do, ten times a second. Start with valley.stet. |
| picture/ | The shaders. There are no images, since each shape is a formula. Start with scene.stet. |
| snapshot.stet, shelf.stet | A valley as it's saved, and its place in the browser's storage. |
| the rest | The page. session.stet has its state, stage.stet its canvas, and valleys.stet the shelf's dialog. presses.stet keeps a press to what it was aimed at. |

The page uses Stet's look, icons, dialog, toasts, tooltips, shortcuts, the file button of uploads
and extra/gestures. It leaves extra/zoomable, which scales an element, because here zooming moves
the shaders' camera so that the picture stays sharp. It leaves `gestures.Taps`, which doesn't wait
as long as a slow double click takes, and doesn't say what the first half was on. It leaves
extra/data_table, because the shelf is three sentences with nothing to sort. It uses `Storage` in
place of a slot, which would write over a valley that can't be read, or that another tab has taken.
