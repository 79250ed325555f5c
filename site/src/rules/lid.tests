type Rain = Int where 0 <= it <= 100

test "a second at any setting settles the lid, by the last setting outside 51 to 69" (
  earlier: List<(Rain, Bool)>,
  rain: Rain,
) {
  var lid = Lid()
  steps = earlier + List.filled(60, (each(rain, 50, 51, 69, 70), false))
  for (setting, is_pushed) in steps { lid.step(setting, is_pushed) }

  settings = steps.map(step => step.0)
  is_downpour = (settings.last_where(setting => setting is not 51..=69) else 0) >= 70
  expect lid.is_downpour == is_downpour
  expect lid.lift == if is_downpour { 0 } else { Lid().lift }
}
