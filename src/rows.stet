// Vectors of sixteen bytes, with the shuffle and the sorting network that pairing is built from.
// Everything here is inlined into a `simd` caller, where a row stays in one register.

pub const lanes = 16

pub type Row = [u8; lanes]
pub type Lane = u8 where it < lanes

// For each lane of the result, the lane that it's taken from.
pub type Shuffle = [Lane; lanes]

pub inline fn shuffle(row: Row, sources: Shuffle) -> Row {
  var shuffled = [u8(0); lanes]
  for k in 0..lanes { shuffled[k] = row[sources[k]] }
  shuffled
}

// One layer of a sorting network. Each lane is compared with its partner, and the earlier of the
// two gets the smaller value. A lane that's its own partner keeps its value.
pub inline fn order_pairs(row: Row, partners: Shuffle) -> Row {
  other = shuffle(row, partners)
  var ordered = [u8(0); lanes]
  for k in 0..lanes {
    ordered[k] = if u8(k) < partners[k] { min(row[k], other[k]) } else { max(row[k], other[k]) }
  }

  ordered
}

// A layer in which the numbers of two partners differ by the bits of `flip`.
inline fn layer(row: Row, flip: Lane) -> Row {
  var partners: Shuffle = [0; lanes]
  for k in 0..lanes { partners[k] = u8(k) ^ flip }
  order_pairs(row, partners)
}

// Batcher's bitonic network, in ten layers. Each line merges sorted runs in twos.
pub inline fn sort(row: Row) -> Row {
  tested claim result[..] == row.sorted()

  twos = layer(row, 1)
  fours = layer(layer(twos, 3), 1)
  eights = layer(layer(layer(fours, 7), 2), 1)
  layer(layer(layer(layer(eights, 15), 4), 2), 1)
}
