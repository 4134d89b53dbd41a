// Other tests borrow these helpers, which are here because they reach into a Slice.

// A slice that's this dark at these spots, and fresh elsewhere.
pub fn marked(spots: [Cell], darkness: F32) -> Slice {
  var slice = Slice()
  for spot in spots { slice.browning[spot] = darkness }
  slice
}

pub type Spots = Int where 1 <= it <= cell_count

pub fn darken(edit slice: Slice, spots: Spots, by: F32) {
  for edit spot in slice.browning[..spots] { spot += by }
}

// The verdict on a slice that has this one's browning, and no past.
pub fn judged_afresh(slice: Slice) -> Verdict {
  (Slice { ..Slice(), browning: slice.browning }).verdict()
}

test "an even print is judged by how dark it is, whatever its size" (spots: Spots) {
  (darkness, verdict): (F32, Verdict) =
    each((0.1, Verdict.raw), (0.3, Verdict.faint), (1.0, Verdict.good), (2.0, Verdict.scorched))
  var slice = Slice()
  slice.browning[..spots].fill(darkness)
  expect slice.verdict() == verdict
}

test "a few darker spots don't decide the verdict on a large print" {
  (most, few, verdict): (F32, F32, Verdict) =
    each((0.3, 1.0, Verdict.faint), (1.0, 2.0, Verdict.good))
  var slice = Slice()
  slice.browning[..600].fill(most)
  slice.browning[..60].fill(few)
  expect slice.verdict() == verdict
}
