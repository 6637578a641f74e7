import ./samples { random_plan, sample }
import ./twins { find_twins, no_twins }

fn left_rows(plan: Plan, diagram: Diagram) -> List<Text> {
  diagram.left.rows().map(id => plan.old_tree.path(id))
}

test "a collapsed section has one row and one line" {
  plan = sample("A > B > a; A > b; C > c; C > d", "C > c; A > b; A > B > a", "a,a; b,b; c,c")
  collapsed = Diagram(plan, Scope.whole(plan), find_twins(plan, Scope.whole(plan)))
  expect left_rows(plan, collapsed) == ["A", "C > c", "C > d"]
  expect collapsed.lines() == [Line { left: 0, right: 1 }, Line { left: 1, right: 0 }]
  expect collapsed.crossings() == 1

  expanded = Diagram(plan, Scope.whole(plan), no_twins(plan))
  expect left_rows(plan, expanded) == ["A > B > a", "A > b", "C > c", "C > d"]
  expect expanded.crossings() == 3
}

test "each link is drawn once, or is inside the two ends of one line" (seed: u32) {
  plan = random_plan(seed)
  diagram = Diagram(plan, Scope.whole(plan), find_twins(plan, Scope.whole(plan)))
  expect diagram.lines().size == diagram.links.size
  for link in plan.links {
    sources = plan.old_tree.lineage(link.source)
    targets = plan.new_tree.lineage(link.target)
    expect diagram.links.count(line => sources.has(line.source) and targets.has(line.target)) == 1
  }
}
