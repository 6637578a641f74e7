import ./samples { sample }

test "each step can be left out" {
  plan = sample("A > a; A > b; c", "c; A > b; A > a", "a,a; b,b; c,c")
  expect compare(plan, Steps {}).summary() == "0 crossings, down from 1"
  expect compare(plan, Steps { collapse: false }).summary() == "0 crossings, down from 3"
  expect compare(plan, Steps { untangle: false }).summary() == "1 crossing"
  expect compare(plan, Steps { collapse: false, untangle: false }).summary() == "3 crossings"
}

test "a leaf with no destination opens every section above it, and no other" {
  plan = sample("A > B > a; A > B > gone; A > C > c", "A > B > a; A > C > c", "a,a; c,c")
  expect compare(plan, Steps {}).diagram.left.rows().map(id => plan.old_tree.path(id))
    == ["A > B > a", "A > B > gone", "A > C"]
}
