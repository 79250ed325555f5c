# The Hut Is Hungry

This is a small world to watch and to meddle with, in a web page. Baba Yaga's hut rakes the forest floor for worms, and spills her belongings out of the front door with every peck. The worms tow them underground, and over a few minutes furnish a parlor, a bedroom, a ballroom and a bathroom. The hut digs down after the two shallow rooms, and Baba Yaga hangs on to the stove, until she has had enough and takes to her mortar.

## Running it

It's written in Stet, and needs a browser that has WebGPU. Run this in the project's folder, and then open http://127.0.0.1:8080.

    stet run

## Playing with it

The world runs by itself, and a tally beside the dials says where her 180 belongings are.

- **Hunger** sets how often the hut digs. With none, it sits down for a nap.
- **Kick** sets how deep it rakes, and how far the earth flies.
- **Rain** brings the worms up, and enough of it shuts the chimney's lid.
- **Tap or click the soil** to offer the hut a spot, and keep tapping to have it dig deep. The arrow keys do this too, once the picture has the focus.
- **Send Baba Yaga** sends her out to fetch her things.

For example, try this:

1. Open the page, and touch nothing for a minute. As the minute ends, the tally has 117 things indoors, 38 in the dirt and 25 with the worms.
2. Set Hunger to 0. The hut finishes its round, and sits down.
3. Click the soil. A star appears, and the hut walks over, rakes, pecks and spills some more.
4. Press Send Baba Yaga. She shoots out of the chimney, and is back within a minute with a mortarful.
5. Set Rain to 70. The lid falls shut, the room fills with smoke, and she starts to cough.

## What's proved, in brief

It's proved that no grain of earth and no belonging is ever lost, that every swallowed worm gets out, and that each of Baba Yaga's trips is over in under a minute. So are the rules for when she goes out, for how the lid and the haze move, and for when a tap may call the hut away.

The proofs follow counts and states. Where things are as they move, what the picture shows, how the page is laid out and how it takes taps and keys are only tested.

    stet prove             # proves the claims
    stet test --scripts    # runs the tests, which need Chromium, Python and about a quarter of an hour

## The rules

Each subject lists what's proved, and then what's only tested. Places are in grains, and the world is 480 wide and 240 high. It moves in steps, and the times here assume 60 steps a second. That the page keeps this pace is only tested. Every step and every tap is proved to end, so neither can loop for ever.

### The earth

Proved:

- The grains of needles, of loam and of clay that are buried, airborne or indoors always add up to what the world began with.
- In every step, each grain that could move as the sliding begins gets a turn. At its turn, a dry grain drops a row just when it has a way down within two columns. A wet one does just when it has a way down within one, and fewer than four neighbors.
- Earth never stands in a thread. At the end of every step, none stands over 20 grains above the surface five grains away on both sides, or on the one side at an edge. A wall between two shafts may stay: that's earth unbroken for 20 grains down, with the ground ten grains to each side no more than 8 below its top.
- The cell that's chosen for a thrown grain to land in has no steep drop beside it.

Only tested:

- A thrown grain comes down, a stream of grains makes a heap, and swallowed earth pours out again.
- Rain wets the ground, and tunnels stand in the wet. With no rain it dries out, and the upper tunnels cave in.
- Wet earth flies in clods, and may hang in the air when it's cut loose. Other things move it too, by rules of their own: tall cliffs crumble, soils sort into layers, and worms fill disused tunnels.

### The belongings and the worms

Proved:

- There are always 180 belongings, each in one place, and none changes its kind. One can leave the hut only through the air. The tally's five counts are right.
- A towed thing has a worm whose job is to tow it, and no worm tows two.
- A thing on display is in a niche that exists and is meant for its kind. No niche holds two things. No two worms work on one niche, or any on a full one.
- A swallowed worm is free again within seven seconds. No peck or tap delays it.
- The hut never picks the bedroom or the ballroom for a raid.

Only tested:

- Every peck spills something, unless the hut is empty. Outside a raid, a lucky one comes within four pecks, and scoops things back.
- A thing's position stays in the world, one on display is drawn where its niche is, and the page shows the tally.
- The worms fetch things and furnish all four rooms, and bring deep clutter up to where the hut can get it.
- A swallowed worm comes out at the top of the chimney, and lands.
- In a raid, the hut digs over the room that it picked, breaks in and wins things back. The clearing doesn't wear down to the deep rooms.
- The hut pecks no lower than row 214, even over one of Baba Yaga's shafts.

### How the hut answers a tap

A *round* is the hut's walk to a spot, its raking and its peck. A click or an arrow key counts as a tap.

Proved:

- Every tap leaves an offer within 10 grains of it, or at the same side of the world. The world keeps the place of the last tap until there's another. Nothing that the hut or Baba Yaga does makes an offer.
- An offer waits, just as it is, until there's another tap or the hut sets out for it. The hut does that as soon as it's at rest after a peck. If the tap can call it away, it does so as soon as it isn't turning or in a peck. It sets out for just the place that the waiting offer gave for the star.
- A tap further away can call the hut off an offered spot only once between one peck and the next. After that it finishes its round. It doesn't count when the hut leaves its own business, or when a tap beyond the spot that it's still walking to only lengthens the walk.
- Once the hut has reached an offered spot, it starts to peck there within six seconds, however many taps fall within 10 grains of it, unless a tap further away calls it off. If it has been called off already, no tap can delay that.

Only tested:

- Every tap brings up a worm, even one whose offer has to wait, and an offered spot improves the hut's luck.
- A star shows at once where the hut will dig for the last tap, and stays until it has pecked there. That's 22 grains from a side for any offer that's nearer to it, or beyond it.
- More taps within 10 grains make the hut dig deep, and never interrupt it. One earns the spot another round, and the next few each add a stroke to that round, as they do to any that's waiting. So five taps dig deeper than one.
- The hut tells rightly which taps are beyond its spot. It gets to the spot that was tapped last, and rakes and pecks there, within two rounds.
- The hut pecks within 40 seconds of any tap. It pecks every 40 seconds while taps at any spots come up to 10 seconds apart, and every 10 seconds while they keep to one spot.

### Fingers, mice and keys

All of this is only tested.

- Only a tap or an arrow key makes the page offer a spot. Two taps within one frame both count.
- A finger or a pen offers the soil under it as it lifts, unless it has been over 15 pixels from where it landed, or the browser has taken it over, as for a pinch. Each finger counts for itself, even if another is down. One that slips off a side of the picture offers the soil at that side.
- A mouse's main button counts as it's pressed. Its other buttons don't count at all, and nor do a pen's buttons or its eraser.
- Quick taps on the picture never zoom the page or select anything. A pinch still zooms.
- While the picture has the focus, the left and right arrow keys tap 90 grains to that side of the hut. If the presses keep coming, it walks to that side of the world and digs there.
- The down arrow taps again just where the last tap or arrow did, however long ago that was. Before there's been one, it taps the hut's own spot.
- The hint names all three arrows while the picture has the keyboard's focus. After a click or a touch, it's about tapping until an arrow is pressed.

### Baba Yaga's trips

Proved:

- Sent from home, she goes unless all 180 things are indoors. Sending her again changes nothing.
- She goes by herself just when she's been home for two minutes, with fewer than 90 things indoors and some room that has at least ten on display.
- She chooses a room from all four, given what each has on display and when she last went there. Of those with at least ten things, it's the one that she has left alone longest, then the fullest, then the leftmost. If none has ten, it's the fullest, then the leftmost.
- Every trip is over in under 60 seconds. No tap, peck, cave-in or press of the button stops or restarts that clock.
- The mortar never holds more than 20 things, and takes nothing from indoors or from a worm's tow. What's in it stays there until the trip is over, and then is indoors. It's empty between trips.
- She never moves the hut or a worm herself, or changes their plans, and every proved rule holds while she's out.
- While she's outside the hut, each step ends with no earth in the space around the mortar.

Only tested:

- The button sends her. While she's away, it reads "She's out", does nothing, and keeps the focus. If she stays home, she says why.
- Opening the page starts the count of her two minutes.
- As she leaves, she counts what's on display and remembers her earlier visits, and then flies to the room that she chose. If nothing is on display, she goes straight for strays.
- She's out of the hut within three seconds. She leaves and lands by the chimney, and never jumps on the way. A trip begins and ends inside the hut, so it's over only once she has flown home and landed, and she always has to pass the lid.
- She pounds her way down with the pestle. The space around the mortar is measured rightly, so she never passes through solid earth, and digs herself out if it falls in. The worms are alarmed, but unharmed, and the hut carries on without her.
- She takes the room's heirloom first, then its other furniture, and then strays at any depth, until the mortar is full, none are left, or it's time to go home, 44 seconds after she left. Furniture that falls as she breaks in still counts as the room's, and a thing in the air counts as a stray.
- She takes only what's within 15 grains of the middle of the mortar's rim. A worm gives up on a thing that she has taken.
- She sweeps earth back into her shaft. It may fill the room too, which the worms then dig out and furnish again.
- Her load tumbles out indoors. She can get all 180 things home, and then she dances under fireworks and a banner.

### The chimney's lid

Proved:

- A downpour begins when Rain reaches 70, and ends when it comes down to 50. In between, the weather stays what it was. The world starts in fair weather.
- If nothing pushes the lid, within a second it's on its prop in fair weather, and shut in a downpour. It never jumps, since even a push moves it only a little in each step.
- While no worm is swallowed or leaving, and Baba Yaga is neither setting out nor on her way home, the lid is falling or no higher than its rest. A worm that no longer counts as leaving doesn't count again until it's swallowed.
- While the lid is shut, no puff of smoke leaves, no swallowed worm is within a second of escaping, and Baba Yaga doesn't pass in or out of the hut during a trip.
- While it's shut, a haze thickens evenly, from none to its thickest in 20 seconds. Whenever it's open, however little and for whatever reason, the haze thins evenly, from its thickest to none in five seconds.
- Moving the lid and the haze changes nothing else in that moment.

Only tested:

- The lid is drawn on the chimney, and its swing looks smooth. Its prop is taken away in a downpour.
- It has no latch, so an escaping worm pushes it wide open, and so does Baba Yaga as she leaves and as she lands. It's open wide enough by the time that they get there, so it never delays them. It stays up for them even if a downpour has just begun, and falls back within a second of their passing.
- A push comes only from someone who's at the chimney. A worm counts as leaving until its tail has cleared it.
- A floating worm, or Baba Yaga in flight, may pass in front of the shut lid. Rain, flying earth and spilled things go behind the hut or in front of it, and never down the chimney.
- The open chimney smokes, and old puffs drift away. Some smoke gets out with each push, so a hut that's eating many worms has a thinner haze.
- The haze gathers under the ceiling, and everything can still be seen through it. Once it's half thick, Baba Yaga coughs now and then, if she's at home. She complains of it too, but starts no remark about it while the lid is open.
- The lid and the haze move no grain and no belonging. The earth, the belongings, the worms and the hut go on just as they would with the lid open.

### The picture and the window

All of this is only tested.

- Every window of 320 by 320 or more shows the world's whole height, and one that's both narrow and short gives up the title for that. With the browser's font at 20 pixels the whole height still shows, but the page may scroll down.
- A remark from the stove stays above the hut's room, in a bubble that's smaller if the picture is low. A tall heap can still lift the room into it. On the tallest heaps, the hut's roof may leave the top of the picture, and so may part of its room.
- In a narrow window the picture follows the hut, or Baba Yaga while she's out. A tap or an arrow key gives it back to the hut for the rest of that trip, and her speech bubble shows only while she's in view.
- A tap on the soil holds the picture still, until the hut tips to peck at the spot that was tapped last. It stays still while the taps come no more than two seconds apart. So still fingers get their pecks in a window of any shape, though fingers near its edge can have the hut stand partly out of view.
- No wallpaper shows above the surface of the ground, even in a room that's laid open.

## How it's checked

**Where the proofs stop.** They're about the simulation, and none covers the page's handlers or the drawing, or the positions and speeds of things in motion. They take the program's own word for when the lid is shut, when Baba Yaga is inside the hut, and how near an edge counts as the side of the world, so those three are only tested. An index, a sum or a range that the compiler can't prove safe is checked as the page runs, and the proofs say nothing of a step that such a check stops. No rule above is kept true by such a check.

**The tests** also cover the dials, the hut's other manners and the worms' errands, none of which is proved, and the layout in windows from 320 to 2,560 pixels wide.

- The long runs play over an hour and a half of the world, with the dials both fixed and turning. The longest is 45 minutes. sim/world_watch.tests checks them at every step for a thread, anything out of the world, a peck that spills nothing, a stuck hut or worm, or a worm that leaves behind the thing that it came for. sim/trip_watch.tests checks her flight and her load as often, and sim/lid_watch.tests that nothing goes through the lid, and that it rises only for someone in the chimney. Once a second, the watch counts the grains and checks that the clearing hasn't worn down.
- Lucky pecks, raids and catching a tapped worm are down to the dice, so their tests pool several worlds.
- The page's tests step a twin of the world beside the real one, and look in the picture for the hut, the witch, her mortar and its load, the fireworks, the flying earth, the belongings, the worms, the rain, the star, the lid and its prop, the smoke, the haze and the cat where the twin has them. The heirlooms, her pestle and broom, her dance, her coughing and other ornaments were only checked by eye. The page has only been run on a software GPU, and not on a real phone.
- test/quick_taps.py checks in Chromium that quick clicks select nothing, that a pinch zooms, and that the picture's style forbids zooming for a double tap. test/window_sizes.py measures the picture, and how high each of her remarks can rise, in 306 windows with the browser's font at 16 and at 20 pixels.

## The code

The layouts are listed at the end of site/style.css, and all the rest is in site/src.

- rules/ has the proved types that the world is built from. Other code can't write the earth, the belongings, the belly or the lid except through them.
- sim/ moves the world, on the CPU. Start with `World.step` in world.stet, which gives the order of a step. Then go on to manners.stet for taps, outings.stet and trip.stet for Baba Yaga's trips, or chimney.stet for the lid and the smoke. The files named `_spec` spell out what's claimed of each subject. They, the watches and the tests' models are kept apart from the code that they check, so that one slip can't change both.
- art/ draws it. Start with scene.stet. The sky and the ground are shaders of their own, and all else is painted from the few shapes in shape.stet. There are no images.
- app.stet and panel.stet are the page. input.stet turns taps and keys into offers, and camera.stet chooses what a narrow window shows.
- app.tests and page_tests/ test the page, with the helpers in page_tests/show.tests. The tests in sim/ share plots.tests, props.tests, runs.tests and drummer.tests.

The page uses Stet's look and its shortcuts. Baba Yaga's speech bubble is plain markup, since a toast stays in a corner and a tooltip waits for the pointer, while this has to follow her. The banner is too, since it belongs in the picture, with the fireworks.
