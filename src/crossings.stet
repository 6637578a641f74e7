// Counts the crossings among lines that run from a row on the left to a row on the right.

pub data Line { left: Int, right: Int }

// The number of pairs that cross, which they do if one starts above the other and ends below it.
pub spec fn crossing_pairs(lines: [Line]) -> Int {
  lines.sum(line => lines.count(other => other.left < line.left and other.right > line.right))
}

pub fn count_crossings(lines: [Line]) -> Int {
  claim result == crossing_pairs(lines)

  // Lines that share a start go in the order of their ends, so that they aren't counted.
  in_order = lines.sorted_by(line => (line.left, line.right))
  var ends = in_order.map(line => line.right)
  proof crossings_are_inversions(in_order)
  proof order_is_ignored(in_order, lines)
  sort_and_count(edit ends)
}

pub spec fn ascends(rows: [Int]) -> Bool {
  every j in 0..rows.size {
    every i in 0..j { rows[i] <= rows[j] }
  }
}

// The number of ways to pick a row from each list so that the first is the greater.
pub spec fn inversions_between(first: [Int], second: [Int]) -> Int {
  second.sum(row => first.count(other => other > row))
}

// The number of pairs in a list that are out of order.
spec fn inversions(rows: [Int]) -> Int {
  last = rows.last() else return 0
  inversions(rows[..rows.size - 1]) + rows[..rows.size - 1].count(other => other > last)
}

// Counts how often one group of lines crosses the group below it, given where each group ends.
pub fn crossings_between(upper: [Int], lower: [Int]) -> Int {
  proved require ascends(upper) and ascends(lower)
  claim result == inversions_between(upper, lower)

  var total = 0, passed: Size = 0
  for at, row in lower {
    invariant passed <= upper.size and total == inversions_between(upper, lower[..at])
    invariant passed == 0 or (at > 0 and upper[passed - 1] <= lower[at - 1])

    while passed < upper.size and upper[passed] <= row {
      invariant passed <= upper.size and (passed == 0 or upper[passed - 1] <= row)

      passed += 1
    }

    proof count_above(upper, passed, row)
    total += upper.size - passed
  }

  total
}

fn sort_and_count(edit rows: [Int]) -> Int {
  claim result == inversions(old rows)
  claim ascends(rows) and is_permutation(rows, old rows)

  if rows.is_sorted() {
    proof none_when_ascending(rows)
    return 0
  }

  middle = rows.size / 2
  spec given = rows
  within = sort_and_count(edit rows[..middle]) + sort_and_count(edit rows[middle..])
  between = crossings_between(rows[..middle], rows[middle..])
  prove given == given[..middle] + given[middle..]
  prove rows == rows[..middle] + rows[middle..]
  proof inversions_of_join(given[..middle], given[middle..])
  proof between_ignores_order(rows[..middle], rows[middle..], given[..middle], given[middle..])
  rows.sort()
  within + between
}

proof fn count_above(rows: [Int], passed: Int, row: Int) {
  require ascends(rows), 0 <= passed <= rows.size
  require passed == 0 or rows[passed - 1] <= row
  require passed == rows.size or rows[passed] > row
  claim rows.count(other => other > row) == rows.size - passed

  prove rows[..passed].count(other => other > row) == 0
  prove rows[passed..].count(other => other > row) == rows.size - passed

  count_join(rows[..passed], rows[passed..], other => other > row)
}

proof fn none_when_ascending(rows: [Int]) {
  require ascends(rows)
  claim inversions(rows) == 0
}

proof fn inversions_of_join(a: [Int], b: [Int]) {
  claim inversions(a + b) == inversions(a) + inversions(b) + inversions_between(a, b)

  if b.last() is some(last) {
    rest = b[..b.size - 1]
    inversions_of_join(a, rest)
    prove (a + b)[..a.size + b.size - 1] == a + rest
    count_join(a, rest, other => other > last)
  }
}

proof fn between_ignores_order(a: [Int], b: [Int], c: [Int], d: [Int]) {
  require is_permutation(a, c), is_permutation(b, d)
  claim inversions_between(a, b) == inversions_between(c, d)

  prove every row in b {
    a.count(other => other > row) == c.count(other => other > row)
  }

  prove inversions_between(a, b) == inversions_between(c, b)
}

proof fn order_is_ignored(a: [Line], b: [Line]) {
  require is_permutation(a, b)
  claim crossing_pairs(a) == crossing_pairs(b)

  prove every line in a {
    a.count(other => other.left < line.left and other.right > line.right)
      == b.count(other => other.left < line.left and other.right > line.right)
  }

  prove crossing_pairs(a)
    == a.sum(line => b.count(other => other.left < line.left and other.right > line.right))
}

proof fn crossings_are_inversions(lines: [Line]) {
  require every j in 0..lines.size {
    every i in 0..j {
      lines[i].left < lines[j].left
        or (lines[i].left == lines[j].left and lines[i].right <= lines[j].right)
    }
  }

  claim crossing_pairs(lines) == inversions(lines.map(line => line.right))

  if lines.last() is some(last) {
    rest = lines[..lines.size - 1]
    crossings_are_inversions(rest)
    prove lines == rest + [last]
    prove every line in rest {
      lines.count(other => other.left < line.left and other.right > line.right)
        == rest.count(other => other.left < line.left and other.right > line.right)
    }

    prove rest.sum(
      line => lines.count(other => other.left < line.left and other.right > line.right)
    ) == crossing_pairs(rest)
    prove rest.count(other => other.left < last.left and other.right > last.right)
      == rest.count(other => other.right > last.right)
    prove lines.map(line => line.right)[..rest.size] == rest.map(line => line.right)
    prove rest.map(line => line.right).count(other => other > last.right)
      == rest.count(other => other.right > last.right)
  }
}
