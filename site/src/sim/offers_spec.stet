// How the hut has to answer taps.
import ./hut { Hut, nearest_spot }
import ./manners { Manners }

spec fn is_within_fingertip(x: F32, spot: F32) -> Bool { (x - spot).abs() <= 10 }

// A tap is meant for a spot if it's within a fingertip, or sends the hut to the very same place, as
// all the taps near a side do.
spec fn is_meant_for(x: F32, spot: F32) -> Bool {
  is_within_fingertip(x, spot) or nearest_spot(x) == nearest_spot(spot)
}

// Whether a tap at x falls on the offered spot that the hut is heading for, or working at. Near a
// side this takes in less than `is_meant_for`. It's for the promise that the hut gets on with its
// round, which README.md makes only for taps within 10 grains, wherever the sides may be.
spec fn is_on_accepted_spot(x: F32, manners: Manners, hut: Hut) -> Bool {
  manners.aim == :offer and hut.act != :rest and is_within_fingertip(x, hut.spot)
}

// Whether the waiting offer is outside that promise.
pub spec fn may_call_away(manners: Manners, hut: Hut) -> Bool {
  manners.waiting is some(plan) and not is_on_accepted_spot(plan.x, manners, hut)
}

// ## At a tap

pub spec fn takes_offer(x: F32, manners: Manners, hut: Hut, next: Manners) -> Bool {
  plan = next.waiting else return false
  is_kept = identical(next.last_tap, some(x)) and (identical(plan.x, x) or is_meant_for(x, plan.x))
  leaves_round_alone = next.aim == manners.aim and next.was_called_off == manners.was_called_off

  // A tap at a new spot lengthens the walk just when it's beyond the spot that the hut is going to.
  is_repeat = manners.waiting is some(earlier) and is_meant_for(x, earlier.x)
  lengthens_walk = if is_repeat { manners.lengthens_walk } else { hut.is_on_way_to(plan.x) }

  is_kept
    and leaves_round_alone
    and next.lengthens_walk == lengthens_walk
    and if is_on_accepted_spot(x, manners, hut) and not may_call_away(manners, hut) {
      not may_call_away(next, hut)
    }
}

// ## At each step

pub spec fn keeps_offer_rules(manners: Manners, hut: Hut, next: Manners, next_hut: Hut) -> Bool {
  gets_on_with_round(manners, hut, next, next_hut)
    and is_called_off_once(manners, hut, next, next_hut)
    and keeps_offer_waiting(manners, hut, next)
    and drops_no_offer(manners, hut, next, next_hut)
}

// Once the hut has arrived, only a tap somewhere else can keep it from pecking. Once it has been
// called off, no tap can.
spec fn gets_on_with_round(manners: Manners, hut: Hut, next: Manners, next_hut: Hut) -> Bool {
  if hut.act is :peer | :rake | :tip
      and (manners.was_called_off or not may_call_away(manners, hut)) {
    next_hut.is_a_tick_nearer_pecking(hut)
      and identical(next, manners)
      and may_call_away(next, next_hut) == may_call_away(manners, hut)
  }
}

// The hut is called off only once between pecks.
spec fn is_called_off_once(manners: Manners, hut: Hut, next: Manners, next_hut: Hut) -> Bool {
  // It only comes to rest by pecking, and the count starts again as it sets out.
  if hut.act == :rest { return next_hut.act == :rest or not next.was_called_off }
  if next_hut.act is :gulp | :rest and hut.act is not :peck | :gulp { return false }

  // Leaving its own business doesn't count, and nor does lengthening its walk.
  sets_out = manners.waiting is not none and next.waiting is none
  walks_on = hut.act == :walk and manners.lengthens_walk
  if sets_out and manners.aim == :offer and not walks_on {
    next.was_called_off and not manners.was_called_off
  } else {
    next.was_called_off == manners.was_called_off
      and (sets_out or identical(next_hut.spot, hut.spot))
  }
}

// An offer stays as it is, until the hut sets out for it straight after its peck, or at once if the
// tap can call it away.
spec fn keeps_offer_waiting(manners: Manners, hut: Hut, next: Manners) -> Bool {
  plan = manners.waiting else return next.waiting is none
  is_elsewhere = manners.aim != :offer or not is_meant_for(plan.x, hut.spot)
  is_free = not manners.was_called_off or (hut.act == :walk and manners.lengthens_walk)
  if hut.act == :rest or (hut.act is :walk | :peer | :rake and is_elsewhere and is_free) {
    next.waiting is none
  } else {
    identical(next, manners)
  }
}

// When an offer stops waiting, the hut sets out for the very place that had the star. It knows that
// its spot was offered until it has pecked there, so that more taps count as encouragement.
spec fn drops_no_offer(manners: Manners, hut: Hut, next: Manners, next_hut: Hut) -> Bool {
  if manners.waiting is not none and next.waiting is none {
    next.aim == :offer and identical(some(next_hut.spot), manners.star(hut))
  } else if manners.aim == :offer and hut.act != :rest {
    next.aim == :offer
  }
}
