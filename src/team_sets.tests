expect [count(16, 0), count(16, 4), count(16, 8), count(12, 2), count(3, 5)]
  == [1, 1820, 12_870, 66, 0]

test "the sets of each size are numbered in order, with no gaps" {
  var next = [0; max_teams + 1]
  for bits in 0..1 << max_teams {
    size = u16(bits).count_ones()
    expect number(u16(bits), size) == next[size]
    next[size] += 1
  }
}
