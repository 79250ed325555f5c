// How the hut has to answer taps.
import ./hut { Hut, within_reach }
import ./manners { Manners }

// Whether a tap at x is within a fingertip of a spot, or sends the hut to the very same place.
spec fn is_meant_for(x: F32, spot: F32) -> Bool {
  (x - spot).abs() <= 10 or within_reach(x) == within_reach(spot)
}

// ## At a tap

pub spec fn takes_offer(x: F32, manners: Manners, hut: Hut, next: Manners) -> Bool {
  plan = next.offered else return false
  is_kept =
    identical(next.last_offer, some(x)) and (identical(plan.x, x) or is_meant_for(x, plan.x))
  leaves_round_alone = next.aim == manners.aim and next.was_called_off == manners.was_called_off

  // A tap at a new spot lengthens the walk just when it's beyond the spot that the hut is going to.
  is_repeat = manners.offered is some(earlier) and is_meant_for(x, earlier.x)
  lengthens_walk = if is_repeat { manners.lengthens_walk } else { hut.is_on_way_to(plan.x) }

  is_kept
    and leaves_round_alone
    and next.lengthens_walk == lengthens_walk
    and if manners.encourages(x, hut) and not manners.calls_away(hut) { not next.calls_away(hut) }
}

// ## At each step

pub spec fn keeps_offer_rules(manners: Manners, hut: Hut, next: Manners, next_hut: Hut) -> Bool {
  gets_on_with_round(manners, hut, next, next_hut)
    and is_called_off_once(manners, hut, next, next_hut)
    and keeps_offer_waiting(manners, hut, next)
    and drops_no_offer(manners, hut, next, next_hut)
}

// Once the hut has arrived, only a tap somewhere else can keep it from pecking. Once it has been
// called off, no tap can.
spec fn gets_on_with_round(manners: Manners, hut: Hut, next: Manners, next_hut: Hut) -> Bool {
  if hut.act is :peer | :rake | :tip and (manners.was_called_off or not manners.calls_away(hut)) {
    next_hut.is_a_tick_nearer_pecking(hut)
      and identical(next, manners)
      and next.calls_away(next_hut) == manners.calls_away(hut)
  }
}

// The hut is called off only once between pecks.
spec fn is_called_off_once(manners: Manners, hut: Hut, next: Manners, next_hut: Hut) -> Bool {
  // It only comes to rest by pecking, and the count starts again as it sets out.
  if hut.act == :rest { return next_hut.act == :rest or not next.was_called_off }
  if next_hut.act is :gulp | :rest and hut.act is not :peck | :gulp { return false }

  // Leaving its own business doesn't count, and nor does lengthening its walk.
  sets_out = manners.offered is not none and next.offered is none
  walks_on = hut.act == :walk and manners.lengthens_walk
  if sets_out and manners.aim == :offering and not walks_on {
    next.was_called_off and not manners.was_called_off
  } else {
    next.was_called_off == manners.was_called_off
      and (sets_out or identical(next_hut.spot, hut.spot))
  }
}

// An offer stays as it is, until the hut sets out for it straight after its peck, or at once if the
// tap can call it away.
spec fn keeps_offer_waiting(manners: Manners, hut: Hut, next: Manners) -> Bool {
  plan = manners.offered else return next.offered is none
  is_elsewhere = manners.aim != :offering or not is_meant_for(plan.x, hut.spot)
  is_free = not manners.was_called_off or (hut.act == :walk and manners.lengthens_walk)
  if hut.act == :rest or (hut.act is :walk | :peer | :rake and is_elsewhere and is_free) {
    next.offered is none
  } else {
    identical(next, manners)
  }
}

// When an offer stops waiting, the hut sets out for the very place that had the star. It knows that
// its spot was offered until it has pecked there, so that more taps count as encouragement.
spec fn drops_no_offer(manners: Manners, hut: Hut, next: Manners, next_hut: Hut) -> Bool {
  if manners.offered is not none and next.offered is none {
    next.aim == :offering and identical(some(next_hut.spot), manners.offering(hut))
  } else if manners.aim == :offering and hut.act != :rest {
    next.aim == :offering
  }
}
