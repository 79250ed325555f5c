# The Hut Is Hungry

Baba Yaga's hut rakes the forest floor for worms, and spills her belongings out of the front door with every peck. The worms tow them underground, and over a few minutes furnish a parlor, a bedroom, a ballroom and a bathroom. The hut digs down after the two shallow rooms, and Baba Yaga hangs on to the stove.

- **Hunger** sets how often the hut digs. With none, it sits down for a nap.
- **Kick** sets how deep it rakes, and how far the earth flies.
- **Rain** brings the worms up. With none, the ground dries out and the upper tunnels cave in.
- **Tap the soil** to offer it a spot. That brings up a worm and improves the hut's luck. More taps within 10 grains make it dig deep, and never interrupt it: one earns the spot another round of raking and pecking, and the next few each add a stroke to that round. However fast they come, it pecks at least every 10 seconds. A tap further away calls it over.
- **The left and right arrow keys** tap 90 grains to that side of the hut, while the picture has the focus. Keep pressing, and it walks to that side of the world and digs there.

It's written in Stet, and needs a browser that has WebGPU.

    stet run      # serves it at http://127.0.0.1:8080
    stet prove    # proves the claims
    stet test     # runs the tests. Those that look at the picture need Chromium, and a few minutes

## The rules

| Rule | Proved | Only tested |
|-|-|-|
| Every grain is somewhere | The grains of needles, of loam and of clay that are buried, airborne or indoors always add up to what the earth began with | That a thrown grain comes down, and that swallowed earth pours out again |
| Every belonging is somewhere | There are always 180, each in one place, and none changes its kind. One can leave the hut only through the air. No worm tows two, and no niche holds two. The tally's four counts are right | That every peck spills something and a lucky one scoops things back, that a thing's position stays in the world, and that the page shows the tally |
| Dry earth slides, and wet earth holds | Given what's around it, a dry grain chooses to move just when it has a way down. A wet one stays if it has four neighbors, and never takes a gentle slope | Working out what's around a grain and moving it, and so that tunnels stand while they're wet. Rain and drying. Tall cliffs crumble even when they're wet, by a rule of their own |
| Swallowed worms escape | A worm's stay is at most 420 ticks, which is seven seconds. Each tick takes one off, the worm is released at the last, and another peck can't add any | That the world keeps this clock running, and that the worm comes out of the chimney |

The rest is only tested too: the dials, the hut's manners, the worms' errands and the raids. The page's tests step a twin of the world beside the real one, and look in the picture for the hut, the witch, the flying earth, the belongings, the worms and the rain where the twin has them. The heirlooms, the cat, the smoke and other ornaments were only checked by eye. It has only been run on a software GPU.

## The code

It's all in site/src.

- rules/ has the four proved modules. Other code can't write the earth, the belongings or the belly except through them.
- sim/ moves the world, on the CPU. Start with world.stet.
- art/ draws it. Start with scene.stet. The sky and the ground are shaders of their own, and all else is painted from the few shapes in shape.stet. There are no images.
- app.stet and panel.stet are the page.

The page uses Stet's look and its shortcuts. Baba Yaga's speech bubble is plain markup, since a toast stays in a corner and a tooltip waits for the pointer, while this has to follow the hut.
