# Gardens the Llamas Leave

A glacier has drawn back from a valley of gray gravel. Three herds of llamas graze its green edge,
rest somewhere else, and share dung piles there. A ring of grass and flowers grows around each pile,
and the llamas won't touch it until the smell fades. Coax a chain of those rings up to the ice. That
takes some ten minutes, and in time the gardens that the llamas leave grow trees.

    stet run     # serves it at http://127.0.0.1:8080, for a browser that has WebGPU
    stet prove   # proves the claims
    stet test    # runs the tests, which takes some ten minutes and needs Chromium

- **Tap the ground** to put down a salt lick, and tap the lick to pick it up. A herd that has eaten
  comes to rest by it, and one that's led there uses it too. Licks wear away. Four can be out at
  once, and a fifth takes the place of the oldest.
- **Tap a llama,** or its herd's button, and then tap the ground to lead that herd there. The llama's
  card shows its hunger, and the smell where it stands against its tolerance.
- **Drag** to look around, and scroll or pinch to zoom.
- **With a keyboard,** tab to the valley. The arrows aim, Enter taps, and + and - zoom.
- **Valleys,** or the key v, shows a shelf with places for three valleys.
- The other buttons pause, run five times as fast, map the smell, and list the keys.

The browser keeps the open valley, so a reload brings it back.

## The rules

- **Soil washes back to the old meadow** from every plot where no llama can graze: on the walls, under
  water or ice, and in the last two rows. Every ten seconds such a plot loses a hundredth of its
  soil, rounded up. That lands on a plot of the old meadow, drawn at random from those whose middle
  can be grazed. Plants and dung stay, and so does the soil of a plot that can be grazed even in
  part. Nothing washes onto the gravel.
- **A win is kept.** The first second in which the chain is within 9 paces of the ice wins the valley,
  and the page cheers then and never again. The ice draws back for 25 minutes, so the gap can widen
  again. The almanac then gives it, after saying that the chain has reached the ice.
- **The herds may win by themselves.** With nobody watching, that mostly takes two to four hours.
- **Births stop at 33 llamas.**
- **A garden that's not yet linked is circled in purple,** by day and by night.

### Keeping valleys

- **A valley that's brought back goes on as if it had never been left,** and no time passes in one
  that isn't open. It's paused if it was paused. Old wins and births aren't announced again.
- **The open valley is kept** at once when it's opened, put away, paused or won, or a lick is tapped or
  a herd led, and otherwise at least every ten seconds. A first visit begins valley 92.
- **A valley's number, from 1 to 9999, sets the herds' luck.** Each begins in the morning, unwon, and
  with a ring. Its age, and the time of its win, count from then.
- **A kept valley is only replaced by its own later self, and only Delete removes it.** One that fails
  the checks is listed as "Can't be read" until then.
- **No valley that breaks the rules is opened,** and no file can crash or hang the page.
- **When the open valley isn't being kept,** play goes on and the almanac says so. It can be saved to
  a file, and leaving it asks first.
- **A valley plays in the tab that opened it last.** Any other stops, and can take it back as it was
  last kept. If another tab deletes it, it plays on unkept.

### Proved

Only the code in site/src/rules can write the nutrients or the piles, and only a llama can ask it for
a bite or leave dung. Each llama gives it its own belly, its own herd and the plot that it stands on.

- **Nutrients in soil, plants, llamas and dung always add up to 600,000.** Each of the four totals
  that are worked out for the page is the true sum of its kind.
- **A llama uses a known pile within reach before founding one.** It knows a pile that carries its
  herd's scent, whose reach is 15 paces, and any pile within 12 paces. When it relieves itself, it
  starts a pile exactly when there's no such pile. Otherwise all of its dung lands on the pile that
  it's standing on, and it's only turned away if it isn't within 2 paces of one. When it sets off for
  a pile, no other that it knows within reach has more of its herd's scent.
- **Piles never move or vanish,** and no two are within 12 paces. A dropping adds 60 to that pile's
  smell, up to 160, and 90 to its own herd's scent there, up to 300. A second takes 1 from each.
  Nothing else changes them.
- **A llama never grazes where the smell exceeds its tolerance.** A pile's smell thins to nothing at
  9 paces, and where several meet they add up. Tolerance goes from 8 on a full stomach to 58 on an
  empty one, and never falls as the stomach empties. Where the smell allows, a llama with room gets
  something from any bite at plants that stand above their roots. However hungry it is, it eats
  nothing within 5 paces of a pile whose smell is 90 or more.
- **Plants are only lost to grazing, which leaves their roots,** so neither time nor the viewer takes
  a garden back to gravel.
- **Washing only moves soil, and never onto the gravel.** It only takes from plots that are judged out
  of reach, and only gives to plots of the old meadow that aren't.
- **A plot of gravel only gains nutrients when dung is dropped on a pile there,** or as a second
  passes with dung on a pile within 10 rows and columns of it.
- **A cria is born on every third minute that there are two rings to spare for it,** and at no other
  time, until the 21 llamas have become 33. It starts with an empty belly. No llama dies or changes
  its herd.
- **The chain has no gaps.** It's made of gardens that were found, and starts with one that's linked
  to the meadow. Each one's edge is within 9 paces of the next one's, and it has reached the ice
  exactly when the last gap is 9 or less.
- **A ring is counted however long the llamas leave it.** A garden is looked for around every pile,
  whatever its smell and scents, and each one that's found on the gravel is a ring.
- **The chain and the count of rings are worked out afresh in every second,** after a win too.
- **A valley is won exactly when its chain has at some time reached the ice.** It doesn't start out
  won, and nothing takes a win back.
- At most four licks are out, and one that has worn away is gone.

### Where the proofs stop

Each of these is only tested.

- The proofs say what happens when a llama bites or drops, and not that it ever does. Runs of the
  whole valley, some with a viewer who taps at random, check every bite, dropping and walk to a pile
  against a plain model. They also show that smells fade once in each second.
- The proofs count time in ticks. That the page runs ten of them a second is tested.
- Turning a llama's place into a plot is tested for every plot. That the place it's sent to is on its
  pile is tested for piles all over the valley. It can take a second try by a wall or the shore, or
  when another llama has just started a pile nearby.
- That soil does wash, and how fast, is tested. So is judging a plot's reach, which is done at 25
  points, and checked at 441 for every plot with the ice in five places.
- Births and the chain go by the gardens that were found. Finding them and measuring them are tested,
  and so is that the chain is the one that gets nearest the ice, however old its gardens are.
- So are the chain's two ends. The gaps to the nearest meadow and the nearest ice are checked from
  every plot of the floor. The gap to the ice is rounded up to a whole pace.

The proofs are about calls that return, so they don't rule out a panic. Indexes, sums and ranges
that aren't proved safe are checked at run time. The proofs also trust Stet's page runtime not to call
the rules by itself.

### Only tested

- A llama by the water walks to dry ground to start a pile.
- Dung rots into a ring, and herds come back to eat an old garden.
- Herds come to salt and wear it away, and go where they're led. They keep off the walls and the ice,
  and out of the tarn, and aren't drawn to grass that they can't reach.
- A tap is for the llama or lick that shows at that point, and the keyboard can do all that a tap does.
- A patient viewer can link the gardens to the ice, and the page cheers once.
- Crias go to each herd in turn, and grow up.
- No herd starves for ten minutes on end, in eight hours of the page's valley left alone, or in three
  runs of eight hours where resting herds are led about at random after a win. Left alone, none
  starves for a tenth of the eighth hour. Starving is a mean hunger over 80. Other runs can differ.
- The picture shows each kind of thing where it is, the smell map has the smell that llamas go by,
  and the panels say what's so. The tests use a GPU that's drawn in software, so the frame rate on a
  real one hasn't been measured.

Salt, trees, paths, butterflies, the condor and the grass beyond the valley's last row hold no
nutrients.

## The code

| In site/src | |
|-|-|
| rules/ | Nutrients, piles and grazing, in whole numbers. Start with pasture.stet. |
| life/ | What llamas and herds decide to do, ten times a second. Start with valley.stet. |
| picture/ | The shaders. There are no images, since each shape is a formula. Start with scene.stet. |
| the rest | The page. session.stet has its state, and stage.stet its canvas. |

The page uses Stet's look, icons, dialog, toasts, tooltips, shortcuts and extra/gestures. It leaves
extra/zoomable, which scales an element, because here zooming moves the shaders' camera so that the
picture stays sharp.
