type Row = Int where 0 <= it < 8

fn even(count: Size) -> Spacing {
  Spacing { rows: List.filled_by(count, row => 10 * (row + 1)), height: 10 * (count + 1) }
}

fn aligned(left: Size, right: Size, pairs: [(Int, Int)]) -> (List<Int>, List<Int>) {
  lines = pairs.map(((from, to)) => Line { left: from, right: to })
  (left_side, right_side) = align(even(left), even(right), lines)
  (left_side.rows, right_side.rows)
}

test "the lines that one row moves past stay level" {
  expect aligned(3, 3, [(0, 2), (1, 0), (2, 1)]) == ([10, 20, 30], [20, 30, 40])
}

test "a split fans out from its middle" {
  expect aligned(1, 3, [(0, 0), (0, 1), (0, 2)]) == ([20], [10, 20, 30])
}

test "rows keep their order and their room, inside one height" (pairs: List<(Row, Row)>) {
  lines = pairs.map(((left, right)) => Line { left, right })
  (left, right) = align(even(8), even(11), lines)
  expect left.height == right.height and left.rows.size == 8 and right.rows.size == 11
  for side in [left, right] {
    for row in 0..=side.rows.size { expect side.mark(row) - side.mark(row - 1) >= 10 }
  }
}
