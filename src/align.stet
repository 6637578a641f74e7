// Spaces the rows of both sides so that many lines lie level, as in a side-by-side diff.
import ./crossings { Line }

// Each row's distance from the top of its side, and the side's whole height.
pub data Spacing { rows: List<Int>, height: Int }

// The distance to a boundary: first the top, then each row, and then the bottom.
fn Spacing.mark(self, row: Int) -> Int {
  if row < 0 { 0 } else if row == @rows.size { @height } else { @rows[row] }
}

// Stretches both sides to one height. No two rows get closer than they were.
pub fn align(left: Spacing, right: Spacing, lines: [Line]) -> (Spacing, Spacing) {
  var left_rows = List<Int>(), right_rows = List<Int>()
  var above = Line { left: -1, right: -1 }, top = 0
  bottom = Line { left: left.rows.size, right: right.rows.size }
  for level in level_lines(lines) + [bottom] {
    span = max(
      left.mark(level.left) - left.mark(above.left),
      right.mark(level.right) - right.mark(above.right),
    )
    left_rows.append(spread(left, above.left, level.left, top, span))
    right_rows.append(spread(right, above.right, level.right, top, span))
    (above, top) = (level, top + span)
  }

  (Spacing { rows: left_rows, height: top }, Spacing { rows: right_rows, height: top })
}

// Places the rows that follow `from`, which is at `top`, so that `to` is `span` below it.
fn spread(side: Spacing, from: Int, to: Int, top: Int, span: Int) -> List<Int> {
  start = side.mark(from)
  side.rows[from + 1..min(to + 1, side.rows.size)].map(
    at => top + (at - start) * span / (side.mark(to) - start)
  )
}

// Picks as many lines as can be level at once, from the top down. Those of a split or a merge are
// left out, since a fan looks best around its middle.
fn level_lines(lines: [Line]) -> List<Line> {
  by_left = lines.group_by(line => line.left)
  by_right = lines.group_by(line => line.right)
  single = lines.filter(line => by_left[line.left].size == 1 and by_right[line.right].size == 1)
  longest_chain(single.sorted_by(line => line.left))
}

// Finds the longest run of lines, not always neighbors, whose right ends go down.
fn longest_chain(lines: [Line]) -> List<Line> {
  // For each length, the last line of the chain that ends highest.
  var tails = List<Size>(), previous = List<Size?>()
  for at, line in lines {
    length = tails.partition_point(tail => lines[tail].right < line.right)
    previous.push(tails.get(length - 1))
    if length == tails.size { tails.push(at) } else { tails[length] = at }
  }

  var chain = List<Line>(), next: Size? = tails.last()
  while next is some(at) {
    chain.push(lines[at])
    next = previous[at]
  }

  chain.reversed()
}
