# Gardens the Llamas Leave

A glacier has drawn back from a valley of gray gravel. Three herds of llamas graze its green edge,
rest somewhere else, and share dung piles there. A ring of grass and flowers grows around each pile,
and the llamas won't touch it until the smell fades. Coax a chain of those rings up to the ice. That
takes some ten minutes, and in time the gardens that the llamas leave grow trees.

    stet run     # serves it at http://127.0.0.1:8080, for a browser that has WebGPU
    stet prove   # proves the claims
    stet test    # runs the tests, which takes a few minutes and needs Chromium

- **Tap the ground** to put down a salt lick, and tap the lick to pick it up. A herd that has eaten
  comes to rest by it. Four can be out at once, and they wear away.
- **Tap a llama,** or its herd's button, and then tap the ground to lead that herd there. The llama's
  card shows its hunger, and the smell where it stands against its tolerance.
- **Drag** to look around, and scroll or pinch to zoom.
- The other buttons pause, run five times as fast, map the smell, and list the keys.

Nothing is saved, so a reload begins again from the same morning.

## The rules

These are proved, of the code in site/src/rules. Nothing else can write the nutrients or the piles.

- **Nutrients in soil, plants, llamas and dung always add up to 600,000,** and so do the four totals
  that are worked out for the page.
- **A llama uses a known pile within reach before founding one.** It knows a pile that carries its
  herd's scent, whose reach is 15 paces, and any pile within 12 paces. It starts a pile exactly when
  there's no such pile, and otherwise its dung only lands on one that it's standing on. The pile
  that it's sent to has the most of its herd's scent. No two piles are within 12 paces.
- **A llama never grazes where the smell exceeds its tolerance,** which never falls as it gets
  hungrier. Where the smell allows, a llama with room does eat whatever stands above the roots.
  However hungry it is, it eats nothing within 5 paces of a pile whose smell is 90 or more, out of a
  possible 160.
- **Plants are only lost to grazing, which leaves their roots,** so a garden never goes back to
  gravel.

The proofs take a llama's place and herd as they're given. That a living llama gives its true ones is
only tested, by checking every bite and dropping in runs of the whole valley, some with a viewer who
taps at random.

These are only tested too:

- Dung rots into a ring, smells and scents fade, and herds come back to eat an old garden.
- Herds come to salt, go where they're led, and keep off the walls and out of the tarn.
- Gardens link across at most 9 paces of gravel, and a patient viewer can link them to the ice.
- A cria is born for every two rings, at most one every three minutes. It starts with an empty belly.
- No herd starves for ten minutes on end, in three runs of three hours.
- The picture shows each kind of thing where it is, and the panels say what's so. The tests use a GPU
  that's drawn in software, so the frame rate on a real one hasn't been measured.

Salt, trees, paths, butterflies, the condor and the grass beyond the valley's last row hold no
nutrients. Llamas don't die. After a couple of hours the old meadow is spent, and they live on the
gardens and are often hungry.

## The code

| In site/src | |
|-|-|
| rules/ | Nutrients, piles and grazing, in whole numbers. Start with pasture.stet. |
| life/ | What llamas and herds decide to do, ten times a second. Start with valley.stet. |
| picture/ | The shaders. There are no images, since each shape is a formula. Start with scene.stet. |
| the rest | The page. session.stet has its state, and stage.stet its canvas. |

The page uses Stet's look, icons, dialog, toasts, tooltips, shortcuts and extra/gestures. It leaves
extra/zoomable, which scales an element, because here zooming moves the shaders' camera so that the
picture stays sharp.
