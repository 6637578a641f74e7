// Turns the branches of one tree to suit the other, which is held still.
//
// Whether the lines of two sibling branches cross depends only on which of the two is on top. So
// each section is ordered by itself, and all that it needs is where each branch's lines end.
import ./crossings { Line, ascends, count_crossings, crossings_between }
import ./tree { Id }
import ./view { View }

// How many places a branch is tried in, each way. This keeps a very wide section from taking
// quadratic time, and sorting by averages has brought its branches near their places already.
const reach = 24

// The rows across the gap where a branch's lines end.
type Ends { rows: List<Int> = [] }
  claim ascends(@rows)

// Reorders each section, given the far row of each line by the category at its near end. A section
// only changes if that removes crossings.
pub fn rotate(edit view: View, far_rows: [(Id, Int)]) {
  claim view.reorders(old view)

  var ends = List.filled(view.branches.size, Ends {})
  for id, pairs in far_rows.group_by(((id, _)) => id) {
    ends[id] = Ends { rows: pairs.map(((_, row)) => row).sorted() }
  }

  for _, id in reverse view.visible() {
    if view.branches[id].is_empty() { continue }
    if not all_ends(view.branches[id], ends).is_sorted() {
      sort_by_averages(edit view.branches[id], ends)
      sift(edit view.branches[id], ends)
    }

    ends[id] = Ends { rows: all_ends(view.branches[id], ends).sorted() }
  }
}

fn all_ends(branches: [Id], ends: [Ends]) -> List<Int> {
  var rows = List<Int>()
  for branch in branches { rows.extend(ends[branch].rows) }
  rows
}

fn crossings_among(branches: [Id], ends: [Ends]) -> Int {
  var lines = List<Line>()
  for left, branch in branches {
    for right in ends[branch].rows { lines.push(Line { left, right }) }
  }

  count_crossings(lines)
}

// Sorts branches by the average row that they lead to, if that helps.
fn sort_by_averages(edit branches: List<Id>, ends: [Ends]) {
  claim is_permutation(branches, old branches)

  // A branch with no lines stays behind the one that it follows.
  var averages = Map<Id, F64>(), average = -1.0
  for branch in branches {
    rows = ends[branch].rows
    if not rows.is_empty() { average = F64(rows.sum()) / F64(rows.size) }
    averages[branch] = average
  }

  sorted = branches.sorted_by(branch => averages[branch])
  if crossings_among(sorted, ends) < crossings_among(branches, ends) { branches = sorted }
}

// Slides each branch in turn to the place where it has the fewest crossings.
fn sift(edit branches: List<Id>, ends: [Ends]) {
  claim is_permutation(branches, old branches)

  for at, branch in copy branches {
    // Only the last few branches can have slid past this one, so it's at most `reach` higher up.
    from = branches[..=at].find_last_where(other => other == branch)
      else panic("a branch doesn't go down before its turn")
    slide(edit branches, from, best_place(branches, from, ends))
  }
}

fn best_place(branches: [Id], from: Size, ends: [Ends]) -> Size {
  own = ends[branches[from]]
  var best = from, best_saving = 0, saving = 0
  for at in reverse max(from - reach, 0)..from {
    saving += saving_by_swap(ends[branches[at]], own)
    if saving > best_saving { (best, best_saving) = (at, saving) }
  }

  saving = 0
  for at in from + 1..min(from + 1 + reach, branches.size) {
    saving += saving_by_swap(own, ends[branches[at]])
    if saving > best_saving { (best, best_saving) = (at, saving) }
  }

  best
}

fn saving_by_swap(upper: Ends, lower: Ends) -> Int {
  crossings_between(upper.rows, lower.rows) - crossings_between(lower.rows, upper.rows)
}

// Moves one branch to another place, and keeps the others in their order.
pub fn slide(edit branches: List<Id>, from: Size, to: Size) {
  claim is_permutation(branches, old branches)

  for at in from..to { branches.swap(at, at + 1) }
  for at in reverse to..from { branches.swap(at, at + 1) }
}
