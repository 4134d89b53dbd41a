// Random numbers that a seed repeats. They're cheap enough to roll for each tracer in each step.
import shading { Vec2 }

pub type Dice { rolls: u32 }

pub fn Dice.new(seed: u32) -> Dice { Dice { rolls: seed *% 7919 } }

pub fn Dice.between(edit self, low: F32, high: F32) -> F32 {
  @rolls = @rolls +% 1
  shading.mix(low, high, shading.random(@rolls))
}

pub fn Dice.below(edit self, limit: Int) -> Int {
  @between(0, F32(limit)).to_int_clamped(0, limit - 1)
}

pub fn Dice.chance(edit self, probability: F32) -> Bool { @between(0, 1) < probability }

pub fn Dice.direction(edit self) -> Vec2 { shading.direction(@between(0, 360).to_radians()) }
