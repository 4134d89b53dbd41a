// Prints that the player layers by hand, with Same slice.
import shading { vec2 }
import ./bread { Slice }
import ./grid { cell_at }
import ./models { is_no_paler }
import ./playing { prints, step_until_popped }
import ./world { Command, World }

// The heart has been toasted for long enough to hang up.
fn with_a_heart_left_in() -> World {
  var world = World(1)
  world.obey(:set_timer(4))
  step_until_popped(edit world)
  world.obey(:set_same_slice(true))
  world
}

test "the star is printed over the heart, and they're hung up together once the switch is off" {
  set_time_limit(120s)
  var world = World(1)
  step_until_popped(edit world)
  heart = copy world.toaster.slice
  world.obey(:set_same_slice(true))
  world.obey(:begin(:star))
  step_until_popped(edit world)
  both = copy world.toaster.slice
  on_star = cell_at(55, 56)
  expect heart.browning[on_star] < 0.1 and both.browning[on_star] > 0.5
  expect heart.browning[cell_at(53, 17)] > 0.8 and is_no_paler(heart, both)
  world.obey(:set_same_slice(false))
  expect prints(world).is_empty()
  world.obey(:pull_lever)
  expect prints(world).map(print => print.browning) == [both.browning]
  expect world.toaster.stage == :toasting and world.toaster.slice == Slice()
}

test "toast that's left in stays through any command, and is hung up once the switch is off" {
  set_time_limit(120s)
  var world = with_a_heart_left_in()
  heart = copy world.toaster.slice.browning
  commands = [Command.pull_lever, :renew_foil, :begin(:drawing), :begin(:blank), :begin(:cat)]
  for command in commands {
    world.obey(command)
    expect world.toaster.slice.browning == heart and prints(world).is_empty()
  }

  world.obey(:set_same_slice(false))
  world.obey(each(Command.pull_lever, Command.renew_foil, Command.begin(:drawing)))
  expect prints(world).map(print => print.browning) == [heart] and world.toaster.slice == Slice()
}

test "if the switch goes off before a design or a drawing is cut, that gets its own slice" {
  set_time_limit(120s)
  var world = with_a_heart_left_in()
  world.obey(:begin(each(:star, :drawing)))
  world.obey(:set_same_slice(false))
  if world.paper is :sketch {
    world.obey(:press(:knife, vec2(30, 30), false))
    world.obey(:pull_lever)
  }

  while world.toaster.stage != :toasting { world.step() }
  expect prints(world).size == 1 and world.toaster.slice.verdict() == :raw
}

test "Watch turns the switch off, and each design of the tour gets one sheet and its own slice" {
  set_time_limit(240s)
  var world = with_a_heart_left_in()
  expect not world.is_touring
  world.obey(:set_touring(true))
  expect not world.is_same_slice
  for hung, title in ["Smile", "Zipper", "Teacup", "Cat"] {
    while world.toaster.stage != :toasting { world.step() }
    expect world.design.title == title
    expect prints(world).size == hung + 1 and world.toaster.slice.verdict() == :raw
    step_until_popped(edit world)
  }
}

test "if the switch goes off while she plans or cuts a drawing, it gets the slice she planned for" {
  set_time_limit(120s)
  var world = with_a_heart_left_in()
  heart = copy world.toaster.slice.browning
  world.obey(:begin(:drawing))
  world.obey(:press(:knife, vec2(30, 30), false))
  world.obey(:pull_lever)
  (is_cutting, is_hurried) = each((false, false), (true, false), (true, true))
  while is_cutting and not world.inventor.is_busy() { world.step() }
  world.obey(:set_same_slice(false))
  if is_hurried { world.obey(:pull_lever) }
  while world.toaster.stage != :toasting { world.step() }
  expect prints(world).is_empty() and world.toaster.slice.browning == heart
}
