# The Hut Is Hungry

Baba Yaga's hut rakes the forest floor for worms, and spills her belongings out of the front door with every peck. The worms tow them underground, and over a few minutes furnish a parlor, a bedroom, a ballroom and a bathroom. The hut digs down after the two shallow rooms, and Baba Yaga hangs on to the stove, until she has had enough and takes to her mortar.

- **Hunger** sets how often the hut digs. With none, it sits down for a nap.
- **Kick** sets how deep it rakes, and how far the earth flies. On the tallest heaps, its roof may leave the top of the picture, and so may part of its room.
- **Rain** brings the worms up. With none, the ground dries out and the upper tunnels cave in. Wet earth that's cut loose may hang in the air. At 70 it's a downpour, which shuts the chimney's lid and fills the hut with smoke, until Rain comes down to 50.
- **Tap the soil** to offer it a spot. That brings up a worm and improves the hut's luck. A star shows at once where the hut will dig, which is 22 grains from a side for any offer that's nearer to it, or beyond it. More taps within 10 grains make it dig deep, and never interrupt it: one earns the spot another round of raking and pecking, and the next few each add a stroke to that round. In a narrow window, where the picture follows the hut, a tap holds the picture still until the hut tips to peck at the spot that was tapped last. It stays still while the taps come no more than two seconds apart, so fingers near its edge can have the hut stand partly out of view.
- **A tap further away** calls it over, but can call it off an offered spot only once between one peck and the next. After that it finishes its round. Taps still bring up worms, and the spot that was tapped last waits under the star until the peck is over. More taps there add strokes. It doesn't count as being called off when the hut leaves its own business, or when a tap beyond the spot that it's still walking to only lengthens the walk.
- **What counts as a tap.** A finger or a pen offers the soil under it as it lifts, unless it has been over 15 pixels from where it landed, or the browser has taken it over, as for a pinch. Each finger counts for itself, even if another is down. One that slips off a side of the picture offers the soil at that side. A mouse's main button counts as it's pressed. Its other buttons don't count at all, and nor do a pen's buttons or its eraser.
- **Quick taps** on the picture never zoom the page or select anything. A pinch still zooms.
- **The left and right arrow keys** tap 90 grains to that side of the hut, while the picture has the focus. Keep pressing, and it walks to that side of the world and digs there. **The down arrow** taps again just where the last tap or arrow did, however long ago that was. Before there's been one, it taps the hut's own spot. The hint names all three while the picture has the keyboard's focus. After a click or a touch, it's about tapping until an arrow is pressed.
- **Send Baba Yaga** sends her out to fetch her things. While she's away, the button reads "She's out", does nothing, and keeps the focus. With all 180 things indoors she stays home, and says why.

Every window of 320 by 320 or more shows the world's whole height, and one that's both narrow and short gives up the title for that. With the browser's font at 20 pixels the whole height still shows, but the page may scroll down. A remark from the stove stays above the hut's room, in a bubble that's smaller if the picture is low. A tall heap can still lift the room into it.

It's written in Stet, and needs a browser that has WebGPU.

    stet run      # serves it at http://127.0.0.1:8080
    stet prove    # proves the claims
    stet test     # runs the tests. Those that look at the picture need Chromium, and a few minutes

## Baba Yaga's trips

- **She also goes by herself** when fewer than 90 things are indoors, some room has at least ten on display, and she's been home for two minutes. Opening the page starts that count.
- **She chooses a room as she leaves,** from all four. Of those with at least ten things on display, it's the one that she has left alone longest, then the fullest, then the leftmost. If none has ten, it's the fullest, then the leftmost. If nothing is on display, she goes straight for strays.
- **She shoots out of the chimney,** and pounds her way down with the pestle. She never passes through solid earth, and digs herself out if it falls in. The worms are alarmed, but unharmed.
- **The mortar holds 20 things.** She takes the room's heirloom first, then its other furniture, and then strays at any depth, until the mortar is full, none are left, or it's time to go home, 44 seconds after she left. Furniture that falls as she breaks in still counts as the room's, and a thing in the air counts as a stray. She takes only what's within 15 grains of the middle of the mortar's rim, and never what a worm is towing.
- **She sweeps earth back into her shaft,** and is home by the chimney within 60 seconds of leaving. The earth may fill the room too, which the worms then dig out again. Her load tumbles out indoors, and if all 180 are then at home, she dances under fireworks and a banner.
- **The hut carries on without her.** In a narrow window the picture follows her, unless taps are holding it. A tap on the soil or an arrow key gives the picture back to the hut for the rest of that trip, and her speech bubble shows only while she's in view. The hut pecks no lower than row 214 of the world's 240, even over her shaft.

No wallpaper shows above the surface of the ground, even in a room that's laid open.

## The chimney's lid

- **A downpour** begins when Rain reaches 70, and ends when it comes down to 50. In between, the weather stays what it was. The page opens in fair weather.
- **The lid** is propped open in fair weather. In a downpour the prop is taken away, and it falls shut. Either swing takes under a second, and it never jumps.
- **Nothing passes through it while it's shut.** It has no latch, so an escaping worm pushes it wide open, and so does Baba Yaga as she leaves and as she lands. It never delays them, even in a downpour, and some smoke gets out with them, so a hut that's eating many worms has a thinner haze. It stays up for them even if a downpour has just begun, and falls back within a second of their passing. It rises above its prop for nobody else: once a worm's tail has cleared the chimney, that worm never moves it until it's swallowed again. A floating worm, or Baba Yaga in flight, may pass in front of the shut lid. Rain, flying earth and spilled things go behind the hut or in front of it, and never down the chimney.
- **While it's shut, no smoke leaves.** A haze gathers under the ceiling instead, from none to its thickest in 20 seconds, and everything can still be seen through it. Whenever the lid is open, however little and for whatever reason, the chimney smokes and the haze thins, from its thickest to none in five seconds.
- **Once the haze is half thick,** Baba Yaga coughs now and then, if she's at home. She complains of it too, but starts no remark about it while the lid is open.
- **The lid and the haze move no grain and no belonging.**

## The rules

The world moves in steps, and the seconds below assume 60 steps a second. That the page keeps this pace is only tested.

| Rule | Proved | Only tested |
|-|-|-|
| Every grain is somewhere | The grains of needles, of loam and of clay that are buried, airborne or indoors always add up to what the world began with | That a thrown grain comes down, and that swallowed earth pours out again |
| Every belonging is somewhere | There are always 180, each in one place, and none changes its kind. One can leave the hut only through the air. A towed thing has a worm whose job is to tow it, and no worm tows two. The tally's five counts are right | That every peck spills something unless the hut is empty, that luck comes within four pecks outside a raid and scoops things back, that a thing's position stays in the world, and that the page shows the tally |
| The worms' furniture is in order | A thing on display is in a niche that exists and is meant for its kind. No niche holds two things. No two worms work on one niche, or any on a full one | That the worms do fetch things and furnish all four rooms, that they bring deep clutter up to where the hut can get it, and that a thing is drawn where its niche is |
| Dry earth slides, and wet earth holds | In every step, each grain that could move as the sliding begins gets a turn. At its turn, a dry grain drops a row just when it has a way down within two columns. A wet one does just when it has a way down within one, and fewer than four neighbors | Rain and drying, and so that tunnels stand in the wet and cave in during a drought. Other things move wet earth too, by rules of their own: tall cliffs crumble, soils sort into layers, and worms fill disused tunnels |
| Earth heaps up, and never stands in a thread | At the end of every step, no earth stands over 20 grains above the surface five grains away on both sides, or on the one side at an edge. A wall between two shafts may stay: that's earth unbroken for 20 grains down, with the ground ten grains to each side no more than 8 below its top. The cell that's chosen for a thrown grain to land in has no steep drop beside it | That a stream of grains makes a heap, and that wet earth flies in clods |
| Tapping never stalls the hut | Between one peck and the next, the hut leaves an offered spot at most once, apart from walking on for a tap that was beyond it. Once it has reached an offered spot, it starts to peck there within six seconds, however many taps fall within 10 grains of it, unless a tap further away calls it off. If it has been called off already, no tap can delay that | That it gets there and rakes, and which taps are beyond its spot. So also that it pecks within 40 seconds of any tap, and every 40 seconds while taps at any spots come up to 10 seconds apart, or every 10 seconds while they keep to one spot. Five taps dig deeper than one. Which presses are taps, that the page offers the soil under the finger, and that still fingers get their pecks in a window of any shape |
| The last tap is never lost | Every tap leaves an offer within 10 grains of it, or at the same side of the world. The offer stays as it is until there's another tap, or the hut sets out for it. The hut does that as soon as it's at rest after a peck. If the tap can call it away, it does so as soon as it isn't turning or in a peck. It sets out for just the place that the waiting offer gave for the star | That it then gets there and pecks, within two rounds of the last tap, that the star is drawn there until it does, and that two taps within one frame both count |
| The world remembers the last offer | It keeps the place of the last offer until there's another. Nothing that the hut or Baba Yaga does makes an offer | That only a tap or an arrow key makes the page offer a spot, and that the down arrow offers the one that was kept |
| Swallowed worms escape | A swallowed worm is free again within seven seconds. No peck or tap delays it | That it comes out at the top of the chimney and lands |
| Raids reach only the shallow rooms | The hut never picks the bedroom or the ballroom for a raid | That it digs over the room that it picked, breaks in and wins things back, and that the clearing doesn't wear down to the deep rooms |
| She always comes home | Every trip is over in under 60 seconds. No tap, peck, cave-in or press of the button stops or restarts that clock | That she's out of the hut within three seconds, that a trip ends only once she has flown home and landed, that she leaves and lands by the chimney, and that she never jumps on the way |
| The mortar keeps its load | It never holds more than 20 things. What's in it stays there until the trip is over, and then is indoors. It's empty between trips. It takes nothing from indoors or from a worm's tow | That she takes only what's within 15 grains. That she does fill it, with the heirloom first, then the furniture, then strays at any depth, and that she can get all 180 home and celebrates |
| She goes when and where she should | Sent from home, she goes unless all 180 are indoors. Sending her again changes nothing. She goes by herself just when she's been home for two minutes, with fewer than 90 indoors and a room that has ten. Given what each room has on display and when she last went there, she chooses by the order above | Counting what's on display, remembering her visits from trip to trip, that she flies to the room that she chose, and that the button sends her |
| Her trips harm nothing | She never moves the hut or a worm herself, or changes their plans, and every rule above holds while she's out. While she's outside the hut, each step ends with no earth in the space around the mortar | Measuring that space, that her shaft is filled and the rooms are furnished again, and that a worm gives up on a thing that she has taken |
| The lid follows the weather | A downpour begins at 70 and ends at 50, and the world starts without one. If nothing pushes the lid, within a second it's down in a downpour, and on its prop in fair weather. Even a push moves it only a little in each step. A worm that no longer counts as leaving doesn't count again until it's swallowed. While no worm is swallowed or leaving, and Baba Yaga is neither setting out nor on her way home, the lid is falling or no higher than its rest | Telling when a worm's tail has cleared the chimney, and that a push comes only from someone who's at the chimney. That its swing looks smooth, and that it's drawn on the chimney |
| Nothing passes the shut lid | While it's shut, no puff leaves, no swallowed worm is within a second of escaping, and Baba Yaga doesn't pass in or out of the hut during a trip | That her trips begin and end inside the hut, so that she always has to pass the lid. That it's open wide enough by the time that she or a worm gets there, that it waits for a worm's tail, that old puffs drift away, and that the open chimney smokes |
| The haze follows the lid | It thickens evenly over 20 seconds while the lid is shut, and thins evenly over five while it isn't. Moving the lid and the haze changes nothing else in that moment | That the earth, the belongings, the worms and the hut then go on just as they would with the lid open, her coughs and remarks, and that things show through the haze |

Every step of the world and every tap is also proved to end, so neither can loop for ever.

**Where the proofs stop.** They're about the simulation, and none covers the page's handlers or the drawing. They follow counts and states, and not the positions and speeds of things in motion. They take the program's own word for when the lid is shut, when Baba Yaga is inside the hut, and how near an edge counts as the side of the world, so those three are only tested. An index, a sum or a range that the compiler can't prove safe is checked as the page runs, and the proofs say nothing of a step that such a check stops. No rule above is kept true by such a check.

**The rest is only tested:** the dials, the hut's other manners, the worms' errands and their alarm, the hint, what a narrow picture follows, the wallpaper, and the page's layout in windows from 320 to 2,560 pixels wide.

- The long runs play over an hour and a half of the world, with the dials both fixed and turning. The longest is 45 minutes. sim/world_watch.tests checks them at every step for a thread, anything out of the world, a peck that spills nothing, a stuck hut or worm, or a worm that leaves behind the thing that it came for. sim/trip_watch.tests checks her flight and her load as often, and sim/lid_watch.tests that nothing goes through the lid, and that it rises only for someone in the chimney. Once a second, the watch counts the grains and checks that the clearing hasn't worn down.
- Lucky pecks, raids and catching a tapped worm are down to the dice, so their tests pool several worlds.
- The page's tests step a twin of the world beside the real one, and look in the picture for the hut, the witch, her mortar and its load, the fireworks, the flying earth, the belongings, the worms, the rain, the star, the lid, the smoke, the haze and the cat where the twin has them. The heirlooms, the lid's prop, her pestle and broom, her dance, her coughing and other ornaments were only checked by eye. It has only been run on a software GPU, and not on a real phone.
- test/quick_taps.py checks in Chromium that quick clicks select nothing, that a pinch zooms, and that the picture's style forbids zooming for a double tap. test/window_sizes.py measures the picture, and how high each of her remarks can rise, in 306 windows with the browser's font at 16 and at 20 pixels. `stet test --scripts` runs both, and they need Python.

## The code

It's all in site/src.

- rules/ has the proved types that the world is built from. Other code can't write the earth, the belongings, the belly or the lid except through them.
- sim/ moves the world, on the CPU. Start with world.stet, which has the claims about a whole step, and go on to trip.stet for Baba Yaga's trips. The files named `_spec` define the words that claims use.
- art/ draws it. Start with scene.stet. The sky and the ground are shaders of their own, and all else is painted from the few shapes in shape.stet. There are no images.
- app.stet and panel.stet are the page. input.stet turns taps and keys into offers, and camera.stet chooses what a narrow window shows.

The page uses Stet's look and its shortcuts. Baba Yaga's speech bubble is plain markup, since a toast stays in a corner and a tooltip waits for the pointer, while this has to follow her. The banner is too, since it belongs in the picture, with the fireworks.
