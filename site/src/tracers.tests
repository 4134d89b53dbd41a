import ./playing { element_for }

test "tracers run from left to right over the heart, and keep off its island, at any power" {
  watts: F32 = each(12.0, 700.0)
  var element = element_for(:heart), tracers = List<Tracer>(), dice = Dice(1)
  for _ in 0..180 {
    element.step(watts)
    step(edit tracers, element, edit dice)
  }

  on_top = tracers.filter(tracer => 16 < tracer.at.y < 19 and (tracer.at.x - 53).abs() < 5)
  expect tracers.size > 100 and on_top.size > 0
  expect on_top.all(tracer => 10 < tracer.velocity.x < 40)
  expect tracers.all(tracer => (tracer.at - vec2(40, 42)).length() > 8)
}
