// The toaster's lever, timer and spring, and the slice that's in it.
import ./bread { Slice }
import ./element { Element, step_seconds }

// Toast that's `left_in` has popped, and is waiting for its next layer.
pub type Stage = ready | toasting | popped | left_in

// These are the ranges of the two dials.
pub type Watts = Int where 100 <= it <= 2500
pub type Seconds = Int where 2 <= it <= 30

// While the lever is up, a trickle of power shows where the current would go.
const trickle_watts: F32 = 12

// `lift` is 0 when the slice is all the way down, and 1 when it rests at the top.
pub type Toaster {
  pub watts: Watts = 700,
  pub timer: Seconds = 10,
  pub readonly stage: Stage = :ready,
  pub readonly slice: Slice,
  pub readonly seconds_in_stage: F32 = 0,
  pub readonly lift: F32 = 1,
  lift_speed: F32 = 0,
}

pub fn Toaster.new() -> Toaster { Toaster { slice: Slice() } }

pub fn Toaster.power(self) -> F32 {
  if @stage == :toasting { F32(@watts) } else { trickle_watts }
}

pub fn Toaster.seconds_left(self) -> F32 {
  if @stage == :toasting { max(F32(@timer) - @seconds_in_stage, 0) } else { 0 }
}

pub fn Toaster.push_down(edit self) {
  if @stage is :ready | :left_in { @enter(:toasting) }
}

pub fn Toaster.pop(edit self) {
  if @stage != :toasting { return }
  @enter(:popped)
  @slice.remember_scorching()

  // The spring is only as tight as the lever has been pushed.
  @lift_speed = 5.6 * max(1 - @lift, 0).sqrt()
}

pub fn Toaster.has_toast(self) -> Bool { @stage is :popped | :left_in }

// It cools, or the last layer would go on darkening under the next.
pub fn Toaster.leave_in(edit self) {
  if @stage != :popped { return }
  @stage = :left_in
  @slice.cool()
}

// If there's toast, takes it out, and drops in a fresh slice.
pub fn Toaster.reload(edit self) -> Slice? {
  if not @has_toast() { return none }
  @enter(:ready)
  (@lift, @lift_speed) = (4, 0)
  replace(edit @slice, Slice())
}

fn Toaster.enter(edit self, stage: Stage) { (@stage, @seconds_in_stage) = (stage, 0) }

pub fn Toaster.step(edit self, element: Element) {
  @seconds_in_stage += step_seconds
  if @stage != :toasting { return @fall() }
  @lift *= 0.85
  @slice.toast(element)
  if @seconds_left() == 0 { @pop() }
}

// The slice flies freely, and bounces when it comes down on the carriage.
fn Toaster.fall(edit self) {
  @lift_speed -= 10 * step_seconds
  @lift += @lift_speed * step_seconds
  if @lift < 1 and @lift_speed < 0 { (@lift, @lift_speed) = (1, @lift_speed * -0.3) }
}
