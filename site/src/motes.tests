import ./playing { element_for }

// The kinds of mote that are seen over the foil and over the toaster while a heart is toasted.
fn kinds_seen(watts: toaster.Watts, seconds: Int) -> (List<Kind>, List<Kind>) {
  var element = element_for(:heart), oven = Toaster(), air = Air(), dice = Dice(1)
  var over_foil = Set<Kind>(), over_toaster = Set<Kind>()
  (oven.watts, oven.timer) = (watts, 30)
  oven.push_down()
  for _ in 0..seconds * 60 {
    element.step(oven.power())
    oven.step(element)
    air.step(element, oven, edit dice)
    for mote in air.over_foil { over_foil.add(mote.kind) }
    for mote in air.over_toaster { over_toaster.add(mote.kind) }
  }

  (Kind.all.filter(kind => over_foil.has(kind)), Kind.all.filter(kind => over_toaster.has(kind)))
}

test "toast steams, and only smokes once it's burnt" {
  set_time_limit(120s)
  expect kinds_seen(700, 7) == ([], [:steam])
  expect kinds_seen(700, 18) == ([], [:smoke, :steam])
}

test "melting foil throws sparks and smoke" { expect kinds_seen(2500, 2).0 == [:spark, :smoke] }

test "sparks fall, smoke rises, and both die away" {
  var motes = Kind.all.map(kind => Mote { kind, at: Vec2.zero(), velocity: Vec2.zero(), look: 0 })
  for _ in 0..30 { drift(edit motes) }
  expect motes.map(mote => mote.at.y > 0) == [true, false, false]
  for _ in 0..220 { drift(edit motes) }
  expect motes.is_empty()
}
