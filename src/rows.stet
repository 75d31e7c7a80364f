// Vectors of sixteen bytes, with the shuffle and the sorting network that pairing is built from.
// Everything here is inlined into a `simd` caller, where a row stays in one register.

pub const lanes = 16

pub type Row = [u8; lanes]
pub type Lane = u8 where it < lanes

// For each lane of the result, the lane that it's taken from.
pub type Shuffle = [Lane; lanes]

pub inline fn shuffle(row: Row, sources: Shuffle) -> Row {
  claim every k in 0..lanes { result[k] == row[sources[k]] }

  var shuffled = [u8(0); lanes]
  for k in 0..lanes { shuffled[k] = row[sources[k]] }
  shuffled
}

// One layer of a sorting network. Each lane is compared with its partner, and the earlier of the
// two gets the smaller value. A lane that's its own partner keeps its value.
pub inline fn order_pairs(row: Row, partners: Shuffle) -> Row {
  claim every k in 0..lanes {
    result[k]
      == if k < partners[k] { min(row[k], row[partners[k]]) } else { max(row[k], row[partners[k]]) }
  }

  other = shuffle(row, partners)
  var ordered = [u8(0); lanes]
  for k in 0..lanes {
    ordered[k] = if u8(k) < partners[k] { min(row[k], other[k]) } else { max(row[k], other[k]) }
  }

  ordered
}

// How many lanes hold a value. It's spelled out, so that a proof needs no induction.
pub spec fn copies(row: Row, value: u8) -> Int {
  copies_in_four(row, 0, value)
    + copies_in_four(row, 4, value)
    + copies_in_four(row, 8, value)
    + copies_in_four(row, 12, value)
}

spec fn copies_in_four(row: Row, at: Int, value: u8) -> Int {
  Int(row.get(at) == value)
    + Int(row.get(at + 1) == value)
    + Int(row.get(at + 2) == value)
    + Int(row.get(at + 3) == value)
}

// A layer in which the numbers of two partners differ by the bits of `flip`.
inline fn layer(row: Row, flip: Lane) -> Row {
  claim every value: u8 { copies(result, value) == copies(row, value) } by {
    layer_keeps_values(row, result, flip, value)
  }

  var partners: Shuffle = [0; lanes]
  for k in 0..lanes { partners[k] = u8(k) ^ flip }
  order_pairs(row, partners)
}

// Partners only ever trade values.
proof fn layer_keeps_values(before: Row, after: Row, flip: Lane, value: u8) {
  require every k in 0..lanes {
    after[k]
      == if k < (u8(k) ^ flip) {
        min(before[k], before[u8(k) ^ flip])
      } else {
        max(before[k], before[u8(k) ^ flip])
      }
  }

  claim copies(after, value) == copies(before, value)

  prove every k in 0..lanes {
    Int(after[k] == value) + Int(after[u8(k) ^ flip] == value)
      == Int(before[k] == value) + Int(before[u8(k) ^ flip] == value)
  }
}

// Batcher's bitonic network, in ten layers. Each line merges sorted runs in twos.
pub inline fn sort(row: Row) -> Row {
  // The result is in order, and nothing is lost or doubled.
  claim every k in 1..lanes { result[k - 1] <= result[k] } by bits
  claim every value: u8 { copies(result, value) == copies(row, value) }

  twos = layer(row, 1)
  fours = layer(layer(twos, 3), 1)
  eights = layer(layer(layer(fours, 7), 2), 1)
  layer(layer(layer(layer(eights, 15), 4), 2), 1)
}
