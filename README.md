# The Hut Is Hungry

Baba Yaga's hut rakes the forest floor for worms, and spills her belongings out of the front door with every peck. The worms tow them underground, and over a few minutes furnish a parlor, a bedroom, a ballroom and a bathroom. The hut digs down after the two shallow rooms, and Baba Yaga hangs on to the stove.

- **Hunger** sets how often the hut digs. With none, it sits down for a nap.
- **Kick** sets how deep it rakes, and how far the earth flies. On the tallest heaps, its roof may leave the top of the picture.
- **Rain** brings the worms up. With none, the ground dries out and the upper tunnels cave in.
- **Tap the soil** to offer it a spot. That brings up a worm and improves the hut's luck. More taps within 10 grains make it dig deep, and never interrupt it: one earns the spot another round of raking and pecking, and the next few each add a stroke to that round. A tap further away calls it over. A spot is a place in the soil, so in a narrow window it scrolls with the picture.
- **The left and right arrow keys** tap 90 grains to that side of the hut, while the picture has the focus. Keep pressing, and it walks to that side of the world and digs there.

It's written in Stet, and needs a browser that has WebGPU.

    stet run      # serves it at http://127.0.0.1:8080
    stet prove    # proves the claims
    stet test     # runs the tests. Those that look at the picture need Chromium, and a few minutes

## The rules

| Rule | Proved | Only tested |
|-|-|-|
| Every grain is somewhere | The grains of needles, of loam and of clay that are buried, airborne or indoors always add up to what the earth began with | That a thrown grain comes down, and that swallowed earth pours out again |
| Every belonging is somewhere | There are always 180, each in one place, and none changes its kind. One can leave the hut only through the air. No worm tows two, and no niche holds two. The tally's four counts are right | That every peck spills something and a lucky one scoops things back, that a thing's position stays in the world, and that the page shows the tally |
| Dry earth slides, and wet earth holds | Given what's around it, a dry grain chooses to move just when it has a way down. A wet one stays if it has four neighbors, and never takes a gentle slope | Working out what's around a grain and moving it, and so that tunnels stand while they're wet. Rain and drying. Tall cliffs crumble even when they're wet, by a rule of their own |
| Earth heaps up, and never stands in a thread | Nothing | Thrown earth lands in heaps. No earth, wet or dry, stands for more than a quarter of a second over 20 grains above the surface five grains away on both sides, or on the one side at an edge. A wall between two shafts may stay: that's unbroken earth, with the ground ten grains to each side no more than 8 below its top |
| Tapping never stalls the hut | Nothing | With any rhythm of taps within 10 grains of an offered spot, it rakes and pecks there within 10 seconds of arriving, and every 10 seconds after. Five taps dig deeper than one |
| Swallowed worms escape | A worm's stay is at most 420 ticks, which is seven seconds. Each tick takes one off, the worm is released at the last, and another peck can't add any | That the world keeps this clock running, and that the worm comes out of the chimney |

The rest is only tested too: the dials, the hut's manners, the worms' errands and the raids. The page's tests step a twin of the world beside the real one, and look in the picture for the hut, the witch, the flying earth, the belongings, the worms and the rain where the twin has them. The heirlooms, the cat, the smoke and other ornaments were only checked by eye. It has only been run on a software GPU.

## The code

It's all in site/src.

- rules/ has the four proved modules. Other code can't write the earth, the belongings or the belly except through them.
- sim/ moves the world, on the CPU. Start with world.stet.
- art/ draws it. Start with scene.stet. The sky and the ground are shaders of their own, and all else is painted from the few shapes in shape.stet. There are no images.
- app.stet and panel.stet are the page.

The page uses Stet's look and its shortcuts. Baba Yaga's speech bubble is plain markup, since a toast stays in a corner and a tooltip waits for the pointer, while this has to follow the hut.
