// Which categories are drawn, under which parents, and which of them are collapsed.
import ../comparison { Steps }
import ../model
import ../readback { DrawnLabel, Side }
import ../samples { Names, is_within, random_plan }
import ./drawing { drawn, random_cases }

fn DrawnLabel.contains(self, other: DrawnLabel) -> Bool { is_within(other.path, @path) }

fn count_in(leaves: [Names], label: DrawnLabel) -> Int {
  leaves.count(leaf => is_within(leaf, label.path))
}

test "each category's branch comes from its own parent" (seed: u32, steps: Steps) {
  svg = drawn(random_plan(seed), steps)
  for side in Side.all {
    for label in svg.labels(side) {
      expect label.branch.end.y == label.y()
      if label.parent() is some(parent) {
        expect label.branch.start.y == svg.label(side, parent).y()
      }
    }
  }
}

test "each shown leaf is in one row, and a section's rows stay together" (seed: u32, steps: Steps) {
  for (files, only, changed) in random_cases(seed) {
    (svg, shown) = (drawn(files.plan(), steps, only, changed), model.shown(files, only, changed))
    for (side, leaves) in [(Side.old_tree, shown.old_leaves), (Side.new_tree, shown.new_leaves)] {
      labels = svg.labels(side)
      rows = labels
        .filter(label => labels.count(other => label.contains(other)) == 1)
        .sorted_by(row => row.y())
      expect Set.of(labels.map(label => label.title)).size == labels.size
      for leaf in leaves { expect rows.count(row => is_within(leaf, row.path)) == 1 }

      for row in rows {
        inside = leaves.count(leaf => leaf != row.path and is_within(leaf, row.path))
        expect (row.note == "{inside} inside") == (inside > 0)
      }

      for label in labels {
        expect rows.chunks_by(row => label.contains(row)).count(run => label.contains(run[0])) == 1
      }
    }
  }
}

test "only what's shown is drawn, and a partly shown section is open and says so" (
  seed: u32,
  steps: Steps,
) {
  for (files, only, changed) in random_cases(seed) {
    (svg, shown) = (drawn(files.plan(), steps, only, changed), model.shown(files, only, changed))
    whole = drawn(files.plan(), steps)
    for (side, leaves, all) in [
      (Side.old_tree, shown.old_leaves, files.old_leaves),
      (Side.new_tree, shown.new_leaves, files.new_leaves),
    ] {
      collapsed = whole.labels(side).filter(label => label.is_collapsed())
      for label in svg.labels(side) {
        (count, total) = (count_in(leaves, label), count_in(all, label))
        expect count > 0
        expect label.note.ends_with(" shown") == (count < total)
        expect (label.note == "{count} of {total} shown") == (count < total)
        is_section = not all.has(label.path)
        expect label.is_collapsed()
          == (is_section and count == total and collapsed.any(other => other.contains(label)))
      }
    }
  }
}
