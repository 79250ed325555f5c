# Reviews

## 2027-01-08, after the chimney's lid (41b6efa)

One small bug was found, in how the lid moves. No run panicked, lost a grain or a belonging, or left the hut, a worm or Baba Yaga stuck.

### The bug: the lid flies open again for a worm that's already out

It happens when a worm floats past the chimney under its toadstool. Both cases were seen in pictures of the page, and the times come from stepping the same world.

- **Input:** Open the page, touch nothing, and watch the chimney from 13 to 16 seconds. Or open it, set Hunger and Rain to 100 at once, and watch from 2:42 to 2:45.
- **The right answer:** README.md says that the lid "falls back within a second of their passing", and the ticket that it shuts by its own weight. So once the worms are out, it should come to rest within a second, and stay there until someone else comes up the chimney.
- **What it did, in fair weather:** Two worms are clear of the chimney at 13.4 seconds, and the lid is back on its prop by 14.1. At 15.0 they drift in front of the chimney, and the lid flies wide open with nobody inside. It's at rest again at 16.0. In the first 20 minutes it went up again 50 times, and 27 of those were from its prop.
- **What it did, in the downpour:** The worm is clear at 2:42.9. The lid starts to fall, goes back up twice, and isn't shut until 2:44.8. Smoke leaves and the haze thins for all of that time. With only Rain at 100, the first such case is at 33 seconds, and takes a second and a half.

### For the owner to decide

- **Someone who only turns Rain up hardly sees the haze for minutes.** README.md's open question says that a hut that eats many worms has a thinner one, but the hut that the page opens with is already such a hut. With Rain at 100 from the start and nothing else touched, the haze is half thick for only ten of the first 150 seconds. She first complains of it at 2:34, and it's first at its thickest at 2:44. Is that enough? The ticket's cases don't show it, since they all have Hunger at 0.
- **A floating worm sometimes crosses the shut lid in the picture,** and more rarely so does Baba Yaga in flight. With only Rain at 100, a worm does it at 1:07, and seven more times in 20 minutes. They pass in front of the chimney and never go down it, so this wasn't counted against "nothing passes through the lid".

### What was tried

- **Random play:** 156 runs of eight minutes in the page's own world, under the project's watches. The dials were often at their ends, the button was pressed again and again, and taps fell on one spot, all over, at the edges and under the mortar.
- **Long runs:** two hours at each of eight settings of the dials, also under the watches. Her loads and times were read over 92 more trips, in rain and drought, and down to the last stray.
- **The lid:** its swings, the haze and her complaints, with the hut awake. Two minutes at Rain 69, with taps and a trip, leave the ground's surface, the belongings, the worms and the puffs just where they were before there was a lid.
- **The page, on a software GPU:** the haze and the lid in windows from 320 to 1,600 pixels wide, a double press of the button, a GPU lost as she leaves, a hidden tab, a window of one pixel, and random steps. No real phone or GPU was tried.
- **The proofs:** nine kinds of slip were planted in a copy, one at a time, for the sentences that looked weakest. Eight passed `stet prove`, and the tests caught all eight. The worst two end her trip in midair, and never count the lid as shut. README.md now calls those parts only tested.
