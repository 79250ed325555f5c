import ./sim/dials { Dials, Percent }
import ./sim/world { step_hut_alone }

// ## Which presses are taps

type Device = finger | pen | mouse
type OtherButton = Int where 1 <= it <= 4
type Pixel = Int where 0 <= it <= 400
type Slip = Int where -20 <= it <= 20

// A pointer goes down on a picture that's 400 pixels wide, and visits each place on its `path`,
// which is measured from there. Then it lifts, or the browser takes it over.
data Gesture {
  device: Device,
  x: Pixel,
  path: List<(Slip, Slip)> = [],
  other_button: OtherButton? = none,
  is_taken_over: Bool = false,
}

// Step 0 is the press, and the one after the path is the end.
fn Gesture.last_step(self) -> Int { @path.size + 1 }

fn Gesture.place(self, step: Int) -> (Int, Int) {
  (across, down) = @path[..min(step, @path.size)].last() else (0, 0)
  (@x + across, 300 + down)
}

fn Gesture.perform(self, step: Int, id: Int, edit input: Input) {
  (x, y) = @place(step)
  event = PointerEvent {
    x: F64(x),
    y: F64(y),
    client_x: F64(x + 12),
    client_y: F64(y + 12),
    width: 400.0,
    height: 600.0,
    button: if 0 < step < @last_step() { -1 } else { @other_button else 0 },
    touch: @device == :finger,
    pen: @device == :pen,
    id,
  }

  if step == 0 {
    input.press(event)
  } else if step < @last_step() {
    input.move(event)
  } else if @is_taken_over {
    input.cancel(event)
  } else {
    input.lift(event)
  }
}

// The step at which a gesture offers a spot, if it ever does.
fn Gesture.tapping_step(self) -> Int? {
  if @other_button is not none { return none }
  if @device == :mouse { return 0 }
  if @is_taken_over or @path.any(((x, y)) => x * x + y * y > 15 * 15) { return none }
  @last_step()
}

test "however gestures overlap, each tap offers its soil at its moment, and nothing else does" (
  gestures: List<Gesture>,
  turns: List<u8>,
) {
  var input = Input(), steps = List.filled(gestures.size, 0), offers = List<Offer>()
  var unfinished = List.filled_by(gestures.size, id => id), turn = 0
  while not unfinished.is_empty() {
    id = unfinished[Int(turns.get(turn) else 0) % unfinished.size]
    (gesture, step) = (gestures[id], steps[id])
    gesture.perform(step, id, edit input)
    if gesture.tapping_step() == step {
      offers.push(:across(F32(F64(gesture.place(step).0.clamp(0, 400)) / 400.0)))
    }

    expect input.waiting == offers
    if step == gesture.last_step() { unfinished.retain(other => other != id) }
    (steps[id], turn) = (step + 1, turn + 1)
  }

  expect input.waiting.size == gestures.count(gesture => gesture.tapping_step() is not none)
}

test "a finger or a pen may slip 15 pixels, but no further, even if it comes back" {
  (path, taps): (List<(Slip, Slip)>, Int) = each(
    ([(15, 0)], 1),
    ([(-9, 12)], 1),
    ([(8, 0), (-8, 0), (8, 0)], 1),
    ([(0, 16)], 0),
    ([(11, -11)], 0),
    ([(8, 0), (16, 0), (0, 0)], 0),
  )
  gesture = Gesture { device: each(:finger, :pen), x: 200, path }

  // A browser may give a pointer the number of an earlier one.
  var input = Input()
  for _ in 0..2 {
    for step in 0..=gesture.last_step() { gesture.perform(step, 1, edit input) }
  }

  expect input.waiting.size == 2 * taps
}

// ## The down arrow

type Move = tap(Percent) | left | right | down
type Pause = Int where 0 <= it <= 1200

// The twin is offered each spot by its number.
test "the down arrow offers the last spot that I gave, or before any, the hut's own" (
  moves: List<(Pause, Move)>,
  dials: Dials,
) {
  set_time_limit(5m)
  var world = World(1), twin = World(1), input = Input(), mine: F32? = none
  var viewpoint = Viewpoint(world)
  for (pause, move) in moves + [(1200, :down)] {
    for _ in 0..pause {
      step_hut_alone(edit world, dials)
      step_hut_alone(edit twin, dials)
    }

    (offer, spot): (Offer, F32) = match move {
      :tap(percent) => (:across(F32(percent) / 100), F32(percent) / 100 * 480)
      :left => (:beside_hut(-90), twin.hut.at.x - 90)
      :right => (:beside_hut(90), twin.hut.at.x + 90)
      :down => (:same_spot, mine else twin.hut.spot)
    }

    input.add(offer)
    input.pass_on(edit world, edit viewpoint)
    twin.offer(spot)
    mine = spot
    expect world.manners.waiting == twin.manners.waiting
    expect world == twin
  }
}
