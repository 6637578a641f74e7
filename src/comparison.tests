import ./samples { sample }

test "each step can be left out" {
  plan = sample("A > a; A > b; c", "c; A > b; A > a", "a,a; b,b; c,c")
  expect compare(plan, Steps {}).summary() == "0 crossings, down from 1"
  expect compare(plan, Steps { collapse: false }).summary() == "0 crossings, down from 3"
  expect compare(plan, Steps { untangle: false }).summary() == "1 crossing"
  expect compare(plan, Steps { collapse: false, untangle: false }).summary() == "3 crossings"
}

test "a leaf with no destination opens every section above it, and no other" {
  plan = sample("A > B > a; A > B > gone; A > C > c", "A > B > a; A > C > c", "a,a; c,c")
  expect compare(plan, Steps {}).diagram.left.rows().map(id => plan.old_tree.path(id))
    == ["A > B > a", "A > B > gone", "A > C"]
}

test "the summary gives the count that's left, and the one that it started from" {
  plan = sample("A > a; A > b; B > c; B > d", "Y > d; Y > b; X > c; X > a", "a,a; b,b; c,c; d,d")
  expect compare(plan, Steps {}).summary() == "1 crossing, down from 5"
}
