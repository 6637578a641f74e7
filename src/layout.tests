import ./samples { random_plan, sample }
import ./scope { Scope }
import ./twins { find_twins }

fn lay_out(plan: Plan) -> Layout {
  Layout(
    plan,
    Scope.whole(plan),
    Diagram(plan, Scope.whole(plan), find_twins(plan, Scope.whole(plan))),
  )
}

fn notes(tree: Tree, wing: Wing) -> List<Text> {
  wing.labels.filter_map((id, label) => {
    if label.note.is_empty() { none } else { "{tree.names[id]}: {label.note}" }
  })
}

test "a label says what a section holds, or that a leaf has no link" {
  plan = sample("A > a; A > B > b; gone; c", "A > a; A > B > b; c; fresh", "a,a; b,b; c,c")
  layout = lay_out(plan)
  expect notes(plan.old_tree, layout.left) == ["A: 2 inside", "gone: no destination"]
  expect notes(plan.new_tree, layout.right) == ["A: 2 inside", "fresh: new"]
}

test "labels stay inside their wing, beyond their parent's fork and off each other" (seed: u32) {
  plan = random_plan(seed)
  layout = lay_out(plan)
  for (tree, wing) in [(plan.old_tree, layout.left), (plan.new_tree, layout.right)] {
    for id, label in wing.labels {
      if id == root { continue }
      expect wing.forks[tree.parents[id]] < label.x and label.x + label.width <= wing.width
      expect row_height <= label.y <= layout.height - row_height
      for other_id, other in wing.labels {
        if other_id == root or other_id == id { continue }
        expect (label.y - other.y).abs() >= row_height
          or label.x + label.width < other.x
          or other.x + other.width < label.x
      }
    }
  }
}
