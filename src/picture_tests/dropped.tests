// Every old category with no destination stays visible, and is counted.
import ../comparison { Steps }
import ../readback { DrawnLabel, red }
import ../samples { random_files, random_plan, sample }
import ./drawing { drawn, random_cases }

fn dropped_paths(labels: [DrawnLabel]) -> List<Text> {
  labels.filter(label => label.note == "no destination").map(label => label.title)
}

test "the leaves with no destination are all drawn, and marked" (seed: u32, steps: Steps) {
  plan = random_plan(seed)
  var expected = List<Text>()
  for id in 1..plan.old_tree.size() {
    if plan.old_tree.is_leaf(id) and plan.links.all(link => link.source != id) {
      expected.push(plan.old_tree.path(id))
    }
  }

  expect dropped_paths(drawn(plan, steps).labels(:old_tree)).sorted() == expected.sorted()
}

test "the red labels are the old leaves with no destination" (seed: u32, steps: Steps) {
  for files in random_files(seed) {
    svg = drawn(files.plan(), steps)
    expect svg.labels_in(red).sorted() == files.dropped()
  }
}

test "each leaf with no destination is in the tree, or else in red below it" (
  seed: u32,
  steps: Steps,
) {
  for (files, only, changed) in random_cases(seed) {
    svg = drawn(files.plan(), steps, only, changed)
    in_tree = dropped_paths(svg.labels(:old_tree))
    title = if changed { "No destination" } else { "No destination elsewhere" }
    below = svg.band_texts("elsewhere").filter(line => line != title)
    expect (in_tree + below).sorted() == files.dropped()
    expect svg.source.count("No destination") == Int(not below.is_empty())
    expect svg.band("elsewhere").all(words => words.color == red)

    in_order =
      drawn(files.plan(), Steps { untangle: false }).labels(:old_tree).sorted_by(label => label.y())
    expect below == dropped_paths(in_order).filter(path => not in_tree.has(path))
  }
}

test "whatever the options, the caption counts all that's dropped, and says how many are listed" (
  seed: u32,
  steps: Steps,
) {
  for (files, only, changed) in random_cases(seed) {
    svg = drawn(files.plan(), steps, only, changed)
    dropped = files.dropped().size
    below = dropped - dropped_paths(svg.labels(:old_tree)).size
    ending = if below == 0 { "" } else { " ({below} listed below)" }
    expect svg.captions()[0].ends_with(", {dropped} with no destination{ending}")
  }
}

test "the list below is in the tree's order, even if the file lists a section apart" {
  svg = drawn(sample("A > a; B > b; A > c; d", "d", "d,d"), only: ["d"])
  expect svg.band_texts("elsewhere") == ["No destination elsewhere", "A > a", "A > c", "B > b"]
}
