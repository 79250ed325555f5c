// The words that claims use for how the hut answers taps.
import ./hut { Hut, within_reach }
import ./manners { Manners }

// Whether a tap at x is within a fingertip of a spot, or sends the hut to the very same place.
pub spec fn is_meant_for(x: F32, spot: F32) -> Bool {
  (x - spot).abs() <= 10 or within_reach(x) == within_reach(spot)
}

// Whether a step keeps to the rule that the hut is called off only once between pecks.
pub spec fn is_called_off_once(manners: Manners, hut: Hut, next: Manners, next_hut: Hut) -> Bool {
  // It only comes to rest by pecking, and the count starts again as it sets out.
  if hut.act == :rest { return next_hut.act == :rest or not next.was_called_off }
  if next_hut.act is :gulp | :rest and hut.act is not :peck | :gulp { return false }

  // Leaving its own business doesn't count, and nor does lengthening its walk.
  sets_out = manners.offered is not none and next.offered is none
  walks_on = hut.act == :walk and manners.lengthens_walk
  if sets_out and manners.aim == :offering and not walks_on {
    next.was_called_off and not manners.was_called_off
  } else {
    next.was_called_off == manners.was_called_off
      and (sets_out or identical(next_hut.spot, hut.spot))
  }
}

// Whether a step leaves an offer as it is, until the hut sets out for it straight after its peck,
// or at once if the tap can call it away.
pub spec fn keeps_offer_waiting(manners: Manners, hut: Hut, next: Manners) -> Bool {
  plan = manners.offered else return next.offered is none
  is_elsewhere = manners.aim != :offering or not is_meant_for(plan.x, hut.spot)
  is_free = not manners.was_called_off or (hut.act == :walk and manners.lengthens_walk)
  if hut.act == :rest or (hut.act is :walk | :peer | :rake and is_elsewhere and is_free) {
    next.offered is none
  } else {
    identical(next, manners)
  }
}
