// Which of the worms' rooms Baba Yaga goes for next.
import ./floor_plan { Room }

// A room with this many things on display is worth a trip for its own sake.
pub const well_furnished = 10

// `visits` has the number of her latest visit to each room, or 0 if she has never been there.
pub type Grudges { visits: List<Int> = List.filled(Room.all.size, 0), visit_count: Int = 0 }
  claim @visits.size == 4 and every visit in @visits { 0 <= visit <= @visit_count }

pub fn Grudges.new() -> Grudges { Grudges {} }

// Chooses a room, and remembers that she has been there. `on_display` has a count for each room.
pub fn Grudges.choose(edit self, on_display: [Int]) -> Room? {
  require on_display.size == 4
  claim (result is none) == every count in on_display { count <= 0 }
  claim if result is some(room) {
    every other: Room {
      other == room or goes_before(room, other, on_display, old @visits)
    }
  }

  // It's then the room that she has left alone for the shortest time.
  claim every room: Room {
    visit = @visits[Int(room)]
    if result == room { visit > old @visit_count } else { visit == old @visits[Int(room)] }
  }

  var best = Room.parlor
  for room in Room.all {
    (rank, best_rank) = (@rank(room, on_display), @rank(best, on_display))
    if rank < best_rank or (rank == best_rank and room.x < best.x) { best = room }
  }

  if on_display[Int(best)] <= 0 { return none }
  @visit_count += 1
  @visits[Int(best)] = @visit_count
  best
}

// The lowest goes first. A bare room ranks as if she had only just left it.
fn Grudges.rank(self, room: Room, on_display: [Int]) -> (Int, Int) {
  count = on_display[Int(room)]
  (if count >= well_furnished { @visits[Int(room)] } else { @visit_count + 1 }, -count)
}

spec fn goes_before(room: Room, other: Room, on_display: [Int], visits: [Int]) -> Bool {
  (here, there) = (on_display[Int(room)], on_display[Int(other)])
  if here >= 10 and there >= 10 and visits[Int(room)] != visits[Int(other)] {
    return visits[Int(room)] < visits[Int(other)]
  }

  here > there or (here == there and room.x < other.x)
}
