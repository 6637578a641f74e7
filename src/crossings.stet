// Counts the crossings among lines that run from a row on the left to a row on the right.

// The numbers of its two rows.
pub data Line { left: Int, right: Int }

// The number of pairs that cross, which they do if one starts above the other and ends below it.
pub spec fn crossing_pairs(lines: [Line]) -> Int {
  lines.sum(line => lines.count(other => other.left < line.left and other.right > line.right))
}

pub fn count_crossings(lines: [Line]) -> Int {
  claim result == crossing_pairs(lines)

  // Lines that share a start go in the order of their ends, so that they aren't counted.
  in_order = lines.sorted_by(line => (line.left, line.right))
  var ends = in_order.map(line => line.right)
  proof crossings_are_inversions(in_order)
  sort_and_count(edit ends)
}

pub spec fn ascends(rows: [Int]) -> Bool {
  every j in 0..rows.size {
    every i in 0..j { rows[i] <= rows[j] }
  }
}

// The number of ways to pick a row from each list so that the first is the greater.
pub spec fn inversions_between(first: [Int], second: [Int]) -> Int {
  second.sum(row => first.count(other => other > row))
}

// The number of pairs in a list that are out of order.
spec fn inversions(rows: [Int]) -> Int {
  last = rows.last() else return 0
  inversions(rows[..rows.size - 1]) + rows[..rows.size - 1].count(other => other > last)
}

// Counts how often one group of lines crosses the group below it, given where each group ends.
pub fn crossings_between(upper: [Int], lower: [Int]) -> Int {
  proved require ascends(upper) and ascends(lower)
  claim result == inversions_between(upper, lower)

  var total = 0, passed: Size = 0
  for at, row in lower {
    // Each row crosses the upper lines that it hasn't passed, since those end below it.
    invariant total == inversions_between(upper, lower[..at])

    while passed < upper.size and upper[passed] <= row { passed += 1 }

    proof count_above(upper, passed, row)
    total += upper.size - passed
  }

  total
}

fn sort_and_count(edit rows: [Int]) -> Int {
  claim result == inversions(old rows)
  claim ascends(rows) and is_permutation(rows, old rows)

  if rows.is_sorted() {
    proof none_when_ascending(rows)
    return 0
  }

  middle = rows.size / 2
  spec given = rows
  within = sort_and_count(edit rows[..middle]) + sort_and_count(edit rows[middle..])
  between = crossings_between(rows[..middle], rows[middle..])
  proof inversions_of_join(given[..middle], given[middle..])
  proof between_ignores_order(rows[..middle], rows[middle..], given[..middle], given[middle..])
  rows.sort()
  within + between
}

proof fn count_above(rows: [Int], passed: Int, row: Int) {
  require ascends(rows), 0 <= passed <= rows.size
  require passed == 0 or rows[passed - 1] <= row
  require passed == rows.size or rows[passed] > row
  claim rows.count(other => other > row) == rows.size - passed
}

proof fn none_when_ascending(rows: [Int]) {
  require ascends(rows)
  claim inversions(rows) == 0
}

proof fn inversions_of_join(a: [Int], b: [Int]) {
  claim inversions(a + b) == inversions(a) + inversions(b) + inversions_between(a, b)

  if b.last() is some(last) {
    rest = b[..b.size - 1]
    inversions_of_join(a, rest)
  }
}

proof fn between_ignores_order(a: [Int], b: [Int], c: [Int], d: [Int]) {
  require is_permutation(a, c), is_permutation(b, d)
  claim inversions_between(a, b) == inversions_between(c, d)
}

proof fn crossings_are_inversions(lines: [Line]) {
  require every j in 0..lines.size {
    every i in 0..j {
      lines[i].left < lines[j].left
        or (lines[i].left == lines[j].left and lines[i].right <= lines[j].right)
    }
  }

  claim crossing_pairs(lines) == inversions(lines.map(line => line.right))

  if lines.last() is some(last) {
    rest = lines[..lines.size - 1]
    crossings_are_inversions(rest)
    prove every line in rest {
      lines.count(other => other.left < line.left and other.right > line.right)
        == rest.count(other => other.left < line.left and other.right > line.right)
    }

    prove rest.count(other => other.left < last.left and other.right > last.right)
      == rest.count(other => other.right > last.right)
  }
}
