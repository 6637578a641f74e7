// Decides where each category goes, in pixels. Both trees are laid out with the root on the left,
// and the picture mirrors the new one.
import ./align { Spacing, align }
import ./diagram { Diagram }
import ./plan { Plan }
import ./scope { Scope }
import ./tree { Id, Tree, root }
import ./typeface { text_width }
import ./view { View }

pub const row_height = 24
pub const padding = 9   // at each end of a label
pub const note_gap = 7  // between a name and its note
const section_gap = 8   // between rows that have different parents
const twig = 16         // between a label and the fork on either side of it

pub type Role = open | collapsed | linked | unlinked

pub data Label { role: Role, note: Text, width: Int, x: Int = 0, y: Int = 0 }

// One tree's half of the picture. A section's branches fork from `forks[id]`, a distance from the
// left. The root has a fork and a label's position, but nothing is written there.
pub data Wing { labels: Map<Id, Label>, forks: Map<Id, Int>, width: Int }

pub data Layout { left: Wing, right: Wing, height: Int }

// Each of these rows has a label inside the height, and at least a row's height below those before.
pub spec fn Wing.stacks(self, rows: [Id], height: Int) -> Bool {
  every j, id in rows {
    @labels.get(id) is some(label)
      and row_height <= label.y <= height - row_height
      and every i in 0..j {
        @labels.get(rows[i]) is some(above) and above.y + row_height <= label.y
      }
  }
}

pub fn Layout.new(plan: Plan, scope: Scope, diagram: Diagram) -> Layout {
  proved require diagram.is_of(plan)
  claim result.left.stacks(diagram.left.rows(), result.height)
  claim result.right.stacks(diagram.right.rows(), result.height)

  (left_rows, right_rows) =
    align(stack(plan.old_tree, diagram.left), stack(plan.new_tree, diagram.right), diagram.lines())
  prove left_rows.leaves(row_height) and right_rows.leaves(row_height)
  left = make_labels(
    plan.old_tree,
    scope.in_old,
    diagram.left,
    "no destination",
    id => plan.is_dropped(id),
  )
  right = make_labels(plan.new_tree, scope.in_new, diagram.right, "new", id => plan.is_added(id))
  Layout {
    left: Wing(left, diagram.left, left_rows),
    right: Wing(right, diagram.right, right_rows),
    height: left_rows.height,
  }
}

// Puts a side's rows as close together as they may be.
fn stack(tree: Tree, view: View) -> Spacing {
  claim result.rows.size == view.rows().size and result.leaves(row_height)

  ids = view.rows()
  var rows = List<Int>(), y = 0
  for at, id in ids {
    if at > 0 and tree.parents[id] != tree.parents[ids[at - 1]] { y += section_gap }
    y += row_height
    rows.push(y)
  }

  Spacing { rows, height: y + row_height }
}

// Words and measures each visible category's label.
fn make_labels(
  tree: Tree,
  shown: [Bool],
  view: View,
  unlinked_note: Str,
  is_unlinked: fn(Id) -> Bool,
) -> Map<Id, Label> {
  leaf_counts = tree.leaf_counts()
  shown_counts = tree.count_leaves(id => shown[id])
  var labels = Map<Id, Label>()
  for id in view.visible() {
    role: Role = if tree.is_leaf(id) {
      if is_unlinked(id) { :unlinked } else { :linked }
    } else {
      if view.branches[id].is_empty() { :collapsed } else { :open }
    }

    note: Text = match role {
      :collapsed => "{leaf_counts[id].with_commas()} inside"
      :unlinked => unlinked_note
      :open if shown_counts[id] < leaf_counts[id] =>
        "{shown_counts[id].with_commas()} of {leaf_counts[id].with_commas()} shown"
      :open | :linked => ""
    }

    note_width = if note.is_empty() { 0 } else { note_gap + text_width(note) }
    labels[id] = Label { role, note, width: text_width(tree.names[id]) + note_width + 2 * padding }
  }

  labels
}

// Open sections go in a column for each depth, and the rows line up along the inner edge.
fn Wing.new(take labels: Map<Id, Label>, view: View, spacing: Spacing) -> Wing {
  claim if view.rows().all_distinct(id => id) { are_spaced(result.labels, view.rows(), spacing) }

  var forks = Map<Id, Int>(), width = 0, fork = 0, sections: List<Id> = [root]
  while not sections.is_empty() {
    var below = List<Id>(), widest = 0
    for section in sections {
      forks[section] = fork
      for branch in view.branches[section] {
        edit label = labels[branch]
        label.x = fork + twig
        width = max(width, label.x + label.width)
        if label.role is :open {
          below.push(branch)
          widest = max(widest, label.width)
        }
      }
    }

    (sections, fork) = (below, fork + widest + 2 * twig)
  }

  rows = view.rows()
  for row, id in rows {
    invariant if rows.all_distinct(each => each) { are_spaced(labels, rows[..row], spacing) }

    edit label = labels[id]
    (label.x, label.y) = (width - label.width, spacing.rows[row])
  }

  for _, id in reverse view.visible() {
    invariant if rows.all_distinct(each => each) { are_spaced(labels, rows, spacing) }

    branches = view.branches[id]
    if branches.is_empty() { continue }
    labels[id].y = (labels[branches[0]].y + labels[branches[branches.size - 1]].y) / 2
  }

  Wing { labels, forks, width }
}

spec fn are_spaced(labels: Map<Id, Label>, rows: [Id], spacing: Spacing) -> Bool {
  every row, id in rows {
    labels.get(id) is some(label) and spacing.rows.get(row) == label.y
  }
}
