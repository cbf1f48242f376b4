// Finds out whether a few draws dominate a total, without keeping all of its draws.

import bytes { Bytes }

const few = 5

// The largest sizes that it has been offered, largest first.
pub type Heaviest { sizes: [F64; few] }

pub Heaviest is Bytes

pub fn Heaviest.new() -> Heaviest { Heaviest { sizes: [0.0; few] } }

pub fn Heaviest.offer(edit self, size: F64) {
  var displaced = size
  for edit kept in @sizes {
    if displaced > kept { swap(edit displaced, edit kept) }
  }
}

pub fn Heaviest.merge(edit self, other: Heaviest) {
  for size in other.sizes { @offer(size) }
}

pub fn Heaviest.sum(self) -> F64 { @sizes.sum() }
