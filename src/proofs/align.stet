// Why stretching a side brings no two of its rows closer.
part of align

// This is `Spacing.mark`, for any row.
spec fn position(side: Spacing, row: Int) -> Int {
  if row < 0 { 0 } else if row >= side.rows.size { side.height } else { side.rows[row] }
}

// The rows down to the boundary `last` are placed, each pushed down at least as far as those above
// it, and no further than that boundary, which is now at `top`.
spec fn is_placed(side: Spacing, rows: [Int], last: Int, top: Int) -> Bool {
  rows.size == min(last + 1, side.rows.size)
    and top >= position(side, last)
    and every j, y in rows {
      0 <= y - side.rows[j] <= top - position(side, last)
        and every i in 0..j { y - rows[i] >= side.rows[j] - side.rows[i] }
    }
}

spec fn scaled(distance: Int, span: Int, length: Int) -> Int {
  if length <= 0 { 0 } else { distance * span / length }
}

proof fn scaling_widens_gaps(near: Int, far: Int, span: Int, length: Int) {
  require 0 <= near <= far, 0 < length <= span
  claim scaled(far, span, length) - scaled(near, span, length) >= far - near
  claim scaled(length, span, length) == span
}
