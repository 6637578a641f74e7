// The geometry of the curves, labels and branches. The picture's other rules each have a file in
// picture_tests/.
import ./comparison { Steps, compare }
import ./picture_tests/drawing { drawn, random_cases, scope_of }
import ./readback { Branch, Side, Svg, gray }
import ./samples { random_plan, sample }

fn check_labels_are_on_the_page(svg: Svg) {
  (width, height, top) = (svg.width(), svg.height(), svg.trees_top())
  expect svg.view_box() == "0 0 {width} {height}"
  header_bottom = svg.legend().box.bottom
  for label in svg.all_labels() {
    (box, name) = (label.box, label.name)
    expect 0 <= box.left < box.right <= width
    expect header_bottom <= top + box.top < top + box.bottom <= height
    expect box.left < name.x < box.right and box.top < name.y < box.bottom
    expect name.text == label.path.last()
  }
}

// The count is only right for curves of this shape, which cross once or never.
fn check_curves_span_the_gap(svg: Svg) {
  old_edge = svg.labels(:old_tree).map(label => label.box.right).max()
  new_edge = svg.labels(:new_tree).map(label => label.box.left).min()
  for curve in svg.curves() {
    (start, (first_bend, second_bend), end) = (curve.start, curve.bends, curve.end)
    expect start.x < first_bend.x <= second_bend.x < end.x
    expect first_bend.y == start.y and second_bend.y == end.y
    expect curve.dots == [start, end]
    expect old_edge == start.x - inset and new_edge == end.x + inset
  }
}

test "the count is that of the curves that cross" (seed: u32, steps: Steps) {
  for (files, only, changed) in random_cases(seed) {
    plan = files.plan()
    comparison = compare(plan, scope_of(plan, only, changed), steps)
    svg = Svg { source: draw(plan, comparison) }
    curves = svg.curves()
    var crossings = 0
    for at, a in curves {
      for b in curves[..at] {
        expect a.start.x == b.start.x and a.end.x == b.end.x
        expect a.bends.0.x == b.bends.0.x and a.bends.1.x == b.bends.1.x
        if (a.start.y - b.start.y) * (a.end.y - b.end.y) < 0 { crossings += 1 }
      }
    }

    expect comparison.crossings == crossings
    expect svg.contains(">{crossings} crossing")
  }
}

test "the curves span the gap between the trees, with the gray ones underneath" (
  seed: u32,
  steps: Steps,
) {
  svg = drawn(random_plan(seed), steps)
  check_curves_span_the_gap(svg)
  expect svg.curves().map(curve => curve.colors != [gray]).is_sorted()
}

test "a branch touches its parent, and no other section's fork" (seed: u32, steps: Steps) {
  svg = drawn(random_plan(seed), steps)
  for side in Side.all {
    labels = svg.labels(side)
    for label in labels {
      Branch { start, fork_x, end } = label.branch
      expect end.x == label.outer_x(side)
      if label.parent() is some(parent) { expect start.x == svg.label(side, parent).inner_x(side) }
      expect min(start.x, end.x) <= fork_x <= max(start.x, end.x)
      for other in labels {
        if other.parent() == label.parent() or other.branch.fork_x != fork_x { continue }
        expect max(start.y, label.y()) < min(other.branch.start.y, other.y())
          or max(other.branch.start.y, other.y()) < min(start.y, label.y())
      }
    }
  }
}

test "each label is on the page, with its own name inside it" (seed: u32, steps: Steps) {
  for (files, only, changed) in random_cases(seed) {
    check_labels_are_on_the_page(drawn(files.plan(), steps, only, changed))
  }
}

test "the page grows to hold long names" {
  long = "W".repeat(300)
  svg = drawn(sample("{long} > a; {long} > b", "{long}", "a,{long}"))
  check_labels_are_on_the_page(svg)
  check_curves_span_the_gap(svg)
}
