import ./department { find_scope }
import ./samples { sample }
import ./wording { crossings_caption }

fn of_whole(plan: Plan, steps: Steps) -> Comparison { compare(plan, Scope.whole(plan), steps) }

test "each step can be left out" {
  plan = sample("A > a; A > b; c", "c; A > b; A > a", "a,a; b,b; c,c")
  expect crossings_caption(of_whole(plan, Steps {})) == "0 crossings, down from 1"
  expect crossings_caption(of_whole(plan, Steps { collapse: false })) == "0 crossings, down from 3"
  expect crossings_caption(of_whole(plan, Steps { untangle: false })) == "1 crossing"
  expect crossings_caption(of_whole(plan, Steps { collapse: false, untangle: false }))
    == "3 crossings"
}

test "a leaf with no destination opens every section above it, and no other" {
  plan = sample("A > B > a; A > B > gone; A > C > c", "A > B > a; A > C > c", "a,a; c,c")
  expect of_whole(plan, Steps {}).diagram.left.rows().map(id => plan.old_tree.path(id))
    == ["A > B > a", "A > B > gone", "A > C"]
}

test "the summary gives the count that's left, and the one that it started from" {
  plan = sample("A > a; A > b; B > c; B > d", "Y > d; Y > b; X > c; X > a", "a,a; b,b; c,c; d,d")
  expect crossings_caption(of_whole(plan, Steps {})) == "1 crossing, down from 5"
}

fn rows(plan: Plan, only: [Text]) -> Text {
  diagram = compare(plan, find_scope(plan, only), Steps { untangle: false }).diagram
  left = diagram.left.rows().map(id => plan.old_tree.path(id))
  right = diagram.right.rows().map(id => plan.new_tree.path(id))
  "{left.join("; ")} | {right.join("; ")}"
}

test "a section collapses only if it matches in the whole plan, and all of it is shown" {
  plan = sample(
    "A > B > a; A > B > b; A > c; C > d; C > gone",
    "A > B > a; A > B > b; A > c; C > d",
    "a,a; b,b; c,c; d,d",
  )
  expect rows(plan, ["A"]) == "A | A"
  expect rows(plan, ["A > c", "A > B > b", "A > B > a"]) == "A | A"
  expect rows(plan, ["A > B"]) == "A > B | A > B"
  expect rows(plan, ["A > B > a", "A > c"]) == "A > B > a; A > c | A > B > a; A > c"
  expect rows(plan, ["C > d"]) == "C > d | C > d"
  expect rows(plan, ["C > gone"]) == "C > gone | "
}

test "a department is untangled and counted by itself" {
  plan = sample("A > a; A > b; B > c; B > d", "Y > d; Y > b; X > c; X > a", "a,a; b,b; c,c; d,d")
  expect crossings_caption(compare(plan, find_scope(plan, ["A"]), Steps {}))
    == "0 crossings, down from 1"
}
