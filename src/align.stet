// Spaces the rows of both sides so that many lines lie level, as in a side-by-side diff.
part proofs/align

import ./crossings { Line }

// Each row's distance from the top of its side, and the side's whole height.
pub data Spacing { rows: List<Int>, height: Int }

// The distance to a boundary: first the top, then each row, and then the bottom.
fn Spacing.mark(self, row: Int) -> Int {
  if row < 0 { 0 } else if row == @rows.size { @height } else { @rows[row] }
}

// The rows go down in order, at least `room` from each other and from the top and the bottom.
pub spec fn Spacing.leaves(self, room: Int) -> Bool {
  room <= @height and every j, y in @rows {
    room <= y <= @height - room and every i in 0..j { @rows[i] + room <= y }
  }
}

// This has the same rows as `other`, and each gap between two boundaries is at least as large.
pub spec fn Spacing.stretches(self, other: Spacing) -> Bool {
  @rows.size == other.rows.size and @height >= other.height and every j, y in @rows {
    0 <= y - other.rows[j] <= @height - other.height
      and every i in 0..j { y - @rows[i] >= other.rows[j] - other.rows[i] }
  }
}

// Stretches both sides to one height, and leaves their rows at least as much room as they had.
pub fn align(left: Spacing, right: Spacing, lines: [Line]) -> (Spacing, Spacing) {
  proved require left.leaves(1) and right.leaves(1)
  proved require every line in lines {
    0 <= line.left < left.rows.size and 0 <= line.right < right.rows.size
  }

  claim result.0.stretches(left) and result.1.stretches(right)
  claim result.0.height == result.1.height

  var left_rows = List<Int>(), right_rows = List<Int>()
  var above = Line { left: -1, right: -1 }, top = 0
  bottom = Line { left: left.rows.size, right: right.rows.size }
  levels = level_lines(lines) + [bottom]
  for at, level in levels {
    invariant above == if at == 0 { Line { left: -1, right: -1 } } else { levels[at - 1] }

    // Both sides are placed down to the last level line, which is at `top`.
    invariant is_placed(left, left_rows, above.left, top)
      and is_placed(right, right_rows, above.right, top)

    span = max(
      left.mark(level.left) - left.mark(above.left),
      right.mark(level.right) - right.mark(above.right),
    )
    spread(left, edit left_rows, above.left, level.left, top, span)
    spread(right, edit right_rows, above.right, level.right, top, span)
    (above, top) = (level, top + span)
  }

  (Spacing { rows: left_rows, height: top }, Spacing { rows: right_rows, height: top })
}

// Places the rows that follow `from`, which is at `top`, so that `to` is `span` below it.
fn spread(side: Spacing, edit rows: List<Int>, from: Int, to: Int, top: Int, span: Int) {
  proved require side.leaves(1) and -1 <= from <= to <= side.rows.size and from < side.rows.size
  proved require is_placed(side, rows, from, top)
  proved require span >= position(side, to) - position(side, from)
  claim is_placed(side, rows, to, top + span)

  start = side.mark(from)
  length = side.mark(to) - start
  for row in from + 1..min(to + 1, side.rows.size) {
    invariant is_placed(
      side,
      rows,
      row - 1,
      top + scaled(position(side, row - 1) - start, span, length),
    )

    proof scaling_widens_gaps(position(side, row - 1) - start, side.rows[row] - start, span, length)
    rows.push(top + (side.rows[row] - start) * span / length)
  }

  proof if from < to {
    scaling_widens_gaps(position(side, rows.size - 1) - start, length, span, length)
  }
}

// No line starts or ends above an earlier one.
spec fn goes_down(lines: [Line]) -> Bool {
  every j in 0..lines.size {
    every i in 0..j {
      lines[i].left <= lines[j].left and lines[i].right <= lines[j].right
    }
  }
}

// Picks as many lines as can be level at once, from the top down. Those of a split or a merge are
// left out, since a fan looks best around its middle.
fn level_lines(lines: [Line]) -> List<Line> {
  claim goes_down(result) and every line in result { lines.has(line) }

  by_left = lines.group_by(line => line.left)
  by_right = lines.group_by(line => line.right)
  single = lines.filter(line => by_left[line.left].size == 1 and by_right[line.right].size == 1)
  longest_chain(single.sorted_by(line => line.left))
}

// Finds the longest run of lines, not always neighbors, whose right ends go down.
fn longest_chain(lines: [Line]) -> List<Line> {
  proved require every j in 0..lines.size {
    every i in 0..j { lines[i].left <= lines[j].left }
  }

  claim goes_down(result) and every line in result { lines.has(line) }

  // For each length, the last line of the chain that ends highest.
  var tails = List<Size>(), previous = List<Size?>()
  for at, line in lines {
    invariant previous.size == at and every tail in tails { tail < at }
    invariant every j, before in previous {
      if before is some(i) { i < j and lines[i].right < lines[j].right }
    }

    length = tails.partition_point(tail => lines[tail].right < line.right)
    previous.push(tails.get(length - 1))
    if length == tails.size { tails.push(at) } else { tails[length] = at }
  }

  var chain = List<Line>(), next: Size? = tails.last()
  while next is some(at) {
    invariant every j in 0..chain.size {
      every i in 0..j {
        chain[j].left <= chain[i].left and chain[j].right <= chain[i].right
      }
    }

    chain.push(lines[at])
    next = previous[at]
  }

  chain.reversed()
}
