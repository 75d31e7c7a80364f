const counting: Row = [0, 1, 2, 3, 4, 5, 6, 7, 8, 9, 10, 11, 12, 13, 14, 15]

test "a shuffle takes each lane from its source" (row: Row, sources: Shuffle) {
  expect shuffle(row, sources)[..] == sources.map(source => row[source])
}

test "a layer orders partners, and leaves the other lanes alone" {
  row: Row = [9, 5, 3, 2, 7, 0, 0, 0, 0, 0, 0, 0, 0, 0, 0, 0]
  partners: Shuffle = [0, 2, 1, 4, 3, 5, 6, 7, 8, 9, 10, 11, 12, 13, 14, 15]
  expect order_pairs(row, partners) == [9, 3, 5, 2, 7, 0, 0, 0, 0, 0, 0, 0, 0, 0, 0, 0]
}

expect sort([15, 14, 13, 12, 11, 10, 9, 8, 7, 6, 5, 4, 3, 2, 1, 0]) == counting

test "the network agrees with an ordinary sort" (row: Row) { expect sort(row)[..] == row.sorted() }

// A network that sorts all of these sorts every row, by the zero-one principle.
test "the network sorts every row of zeros and ones" {
  set_time_limit(120s)
  for bits in 0..1 << lanes {
    var row = [u8(0); lanes], expected = [u8(0); lanes]
    for k in 0..lanes { row[k] = u8((bits >> k) & 1) }
    expected[lanes - u16(bits).count_ones()..].fill(1)
    expect sort(row) == expected
  }
}
