import ./department { find_scope }
import ./samples { sample }

test "the captions count the leaves, and those with no link" {
  plan = sample("A > a; A > b; c", "a", "a,a")
  expect old_caption(plan, Scope.whole(plan), 0) == "3 categories, 2 with no destination"
  expect new_caption(plan, Scope.whole(plan)) == "1 category, 0 new"
}

test "a department's captions count what's shown, out of all, and all that's dropped" {
  plan = sample("A > a; A > b; c", "a", "a,a")
  expect old_caption(plan, find_scope(plan, ["A"]), 1)
    == "2 of 3 categories, 2 with no destination (1 listed below)"
  expect new_caption(plan, find_scope(plan, ["A"])) == "1 of 1 category, 0 new"
  expect new_caption(plan, find_scope(plan, ["c"])) == "0 of 1 category, 0 new"
}
