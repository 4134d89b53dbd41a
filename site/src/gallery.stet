// The latest slices of toast, pegged on a string like prints in a darkroom.
import ./bread { Slice }
import ./element { step_seconds }

pub const peg_count = 4

// `age` is the seconds since the print left the toaster, or for one that's falling, since it fell.
pub data Print { slice: Slice, peg: Int, age: F32 = 0 }

pub type Gallery {
  pub readonly hanging: List<Print> = [],
  pub readonly falling: Print? = none,
  next_peg: Int = 0,
}

pub fn Gallery.new() -> Gallery { Gallery {} }

// When the string is full, the oldest print gives up its peg.
pub fn Gallery.hang(edit self, take slice: Slice) {
  if @hanging.size == peg_count { @falling = Print { ..@hanging.remove(0), age: 0 } }
  @hanging.push(Print { slice, peg: @next_peg })
  @next_peg = (@next_peg + 1) % peg_count
}

pub spec fn has_same_prints(before: Gallery, after: Gallery) -> Bool {
  after.hanging.size == before.hanging.size
    and every k, print in before.hanging { identical(after.hanging[k].slice, print.slice) }
}

pub fn Gallery.step(edit self) {
  claim has_same_prints(old self, self)

  for edit print in @hanging { print.age += step_seconds }
  if edit @falling is some(print) { print.age += step_seconds }
  if @falling is some(print) and print.age > 2 { @falling = none }
}

test "a fifth print takes the first one's peg" {
  var gallery = Gallery()
  for _ in 0..5 { gallery.hang(Slice()) }
  expect gallery.hanging.map(print => print.peg) == [1, 2, 3, 0]
  expect gallery.falling?.peg == 0
  for _ in 0..130 { gallery.step() }
  expect gallery.falling is none
}
