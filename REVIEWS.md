# Reviews

## 2027-01-08, a second look, at the keys, the windows and the earth (0a699ab)

Three small bugs were found, and each was seen in pictures of the page. No run panicked or lost anything. Places are in grains from the left side.

### Bug 1: the down arrow forgets the spot that was offered

- **Input:** Open the page, and at once press Tab and the left arrow, which offers 85. The hut pecks there, and goes off after a worm. At ten seconds, press the down arrow.
- **The right answer:** The star goes back to 85, and the hut digs there again. README.md says that the down arrow "taps the latest spot again", and the hint says "Left and right arrows offer a spot. The down arrow offers it again."
- **What it did:** It offered 25, which the hut had chosen for itself and nobody had tapped. The star appeared there, and the hut stayed there. With the dials untouched, the down arrow finds the offered spot for only about two seconds after the peck, so someone who watches the spill and then asks for more gets another spot. The page's test of this key has Hunger at 0.

### Bug 2: a window that's both narrow and short cuts off the hut

- **Input:** Open the page in a window of 412 by 320, about what a phone's split screen leaves, and touch nothing. Look at 5 and at 13 seconds.
- **The right answer:** The whole hut is in the picture, as it is at 480 by 320. README.md lets its roof leave only "on the tallest heaps", and gives the layout for windows from 320 pixels wide.
- **What it did:** The top 30% of the world is missing. At 5 seconds, "Not the beans!" covers most of the hut and its first spill. At 13 seconds the roof, the chimney and part of the room are out of the picture. Some sky is lost at 320 by 320, 360 by 340, 412 by 360 and 479 by 390 too, and 479 by 320 is the worst. With the browser's font at 20 pixels, it also happens at 540 by 320.

### Bug 3: an arrow's waiting spot has no star near a side

- **Input:** Open the page, and at once press Tab and the left arrow. At 11.5 seconds, as the hut tips near the left side, press the left arrow again.
- **The right answer:** The star shows at 22, where the hut will dig next. README.md says that the spot that was tapped last "waits under the star until the peck is over".
- **What it did:** Baba Yaga remarks on the press, but there's no star in the picture until the hut sets out, three seconds later. It does then go to 22.

### For the owner to decide

- **Should a pinch or a right click count as a tap?** Both do. With Hunger at 0, one pinch to zoom in on the sleeping hut woke it, and it pecked and spilled ten things.
- **May more than the roof leave the picture?** Set Kick to 100, and drum for ten seconds at each of eight spots from 130 to 458, round and round. In five minutes the heap at the left side is up at row 41. A tap on it lifts the hut's floor to row 25, which puts the top third of its room out of the picture. This was measured, and not pictured.
- **May wet earth hang in the air?** With only Rain at 100, a clod of about 20 grains floats over 365 at 5:04. It touches nothing, and stays for 12 seconds.

### What was tried

- **The built page in Chromium, on the real clock and a software GPU:** a held arrow key, a pinch, a right click, a reload, and Back with and without the browser's cache of pages. In five minutes of frenzy and drought, its heap stayed near 7.5 MB. No real phone or GPU was tried.
- **The layout:** 1,026 windows from 320 by 280 to 5,120 by 2,160, and 266 of them again with each of two larger fonts. No parts of the panel overlapped, and nothing scrolled sideways.
- **Ten hours untouched,** under the project's watches, which is twice past the point where the animation's clock starts over.
- **Earth shoveled to one side** for 40 minutes at a time, in eight ways. The highest heap reached row 13.
- **Her trips:** 1,373 of them at four settings of the dials, with no taps, stray taps, or drumming on her shaft. None stalled. She took the heirloom first in 92 of 93 other trips, and in the last the hut had just kicked it away. From 24 different starts, in rain and drought, she had all 180 home within four minutes of Hunger going to 0.

## 2027-01-08, after the chimney's lid (41b6efa)

One small bug was found, in how the lid moves. No run panicked, lost a grain or a belonging, or left the hut, a worm or Baba Yaga stuck.

### The bug: the lid flies open again for a worm that's already out

It happens when a worm floats past the chimney under its toadstool. Both cases were seen in pictures of the page, and the times come from stepping the same world.

- **Input:** Open the page, touch nothing, and watch the chimney from 13 to 16 seconds. Or open it, set Hunger and Rain to 100 at once, and watch from 2:42 to 2:45.
- **The right answer:** README.md says that the lid "falls back within a second of their passing", and the ticket that it shuts by its own weight. So once the worms are out, it should come to rest within a second, and stay there until someone else comes up the chimney.
- **What it did, in fair weather:** Two worms are clear of the chimney at 13.4 seconds, and the lid is back on its prop by 14.1. At 15.0 they drift in front of the chimney, and the lid flies wide open with nobody inside. It's at rest again at 16.0. In the first 20 minutes it went up again 50 times, and 27 of those were from its prop.
- **What it did, in the downpour:** The worm is clear at 2:42.9. The lid starts to fall, goes back up twice, and isn't shut until 2:44.8. Smoke leaves and the haze thins for all of that time. With only Rain at 100, the first such case is at 33 seconds, and takes a second and a half.

### For the owner to decide

- **Someone who only turns Rain up hardly sees the haze for minutes.** README.md's open question says that a hut that eats many worms has a thinner one, but the hut that the page opens with is already such a hut. With Rain at 100 from the start and nothing else touched, the haze is half thick for only ten of the first 150 seconds. She first complains of it at 2:34, and it's first at its thickest at 2:44. Is that enough? The ticket's cases don't show it, since they all have Hunger at 0.
- **A floating worm sometimes crosses the shut lid in the picture,** and more rarely so does Baba Yaga in flight. With only Rain at 100, a worm does it at 1:07, and seven more times in 20 minutes. They pass in front of the chimney and never go down it, so this wasn't counted against "nothing passes through the lid".

### What was tried

- **Random play:** 156 runs of eight minutes in the page's own world, under the project's watches. The dials were often at their ends, the button was pressed again and again, and taps fell on one spot, all over, at the edges and under the mortar.
- **Long runs:** two hours at each of eight settings of the dials, also under the watches. Her loads and times were read over 92 more trips, in rain and drought, and down to the last stray.
- **The lid:** its swings, the haze and her complaints, with the hut awake. Two minutes at Rain 69, with taps and a trip, leave the ground's surface, the belongings, the worms and the puffs just where they were before there was a lid.
- **The page, on a software GPU:** the haze and the lid in windows from 320 to 1,600 pixels wide, a double press of the button, a GPU lost as she leaves, a hidden tab, a window of one pixel, and random steps. No real phone or GPU was tried.
- **The proofs:** nine kinds of slip were planted in a copy, one at a time, for the sentences that looked weakest. Eight passed `stet prove`, and the tests caught all eight. The worst two end her trip in midair, and never count the lid as shut. README.md now calls those parts only tested.
