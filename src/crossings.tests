type Row = Int where 0 <= it <= 5

fn count(pairs: [(Int, Int)]) -> Int {
  count_crossings(pairs.map(((left, right)) => Line { left, right }))
}

expect count([]) == 0
expect count([(0, 1), (1, 0)]) == 1

test "lines that share an end don't cross" {
  expect count([(0, 1), (0, 0)]) == 0
  expect count([(1, 0), (0, 0)]) == 0
  expect count([(1, 1), (1, 0), (0, 1), (0, 0)]) == 1
}

test "every pair crosses when one side is upside down" {
  expect count(List.filled_by(3000, row => (row, -row))) == 3000 * 2999 / 2
}

test "the count is that of trying each pair" (pairs: List<(Row, Row)>) {
  var expected = 0
  for at, (a, b) in pairs {
    expected += pairs[..at].count(((c, d)) => (a - c) * (b - d) < 0)
  }

  expect count(pairs.map(((left, right)) => (Int(left), Int(right)))) == expected
}
