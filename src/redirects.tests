import ./department { find_scope }
import ./model
import ./samples { random_files, sample }
import ./scope_checks { check_shows_just, shown_paths }

fn shown(plan: Plan, only: [Text] = []) -> Text {
  shown_paths(plan, keep_changed(plan, find_scope(plan, only)), with_sections: true)
}

test "a link is changed if any name in its path is" {
  expect shown(sample("A > a; A > b", "A > b; A > a", "a,a; b,b")) == " | "
  expect shown(sample("A > a; A > b", "A > a; A > c", "a,a; b,c")) == "A; A > b | A; A > c"
  expect shown(sample("A > B > a; b", "X > B > a; b", "a,a; b,b"))
    == "A; A > B; A > B > a | X; X > B; X > B > a"
}

test "a path that's only the end of the other is a different path" {
  expect shown(sample("A > a", "A > A > a", "a,a")) == "A; A > a | A; A > A; A > A > a"
  expect shown(sample("A > a", "a", "a,a")) == "A; A > a | a"
}

test "a link that keeps its path is changed if it's part of a split or a merge" {
  expect shown(sample("a; c", "a; b; c", "a,a; a,b; c,c")) == "a | a; b"
  expect shown(sample("a; b; c", "a; c", "a,a; b,a; c,c")) == "a; b | a"
  expect shown(sample("a", "a", "a,a; a,a")) == " | "
}

test "two categories that trade names are both changed" {
  expect shown(sample("a; b", "a; b", "a,b; b,a")) == "a; b | a; b"
}

test "a category with no link isn't shown, even if it's picked" {
  plan = sample("A > a; A > gone", "B > a; B > fresh", "a,a")
  expect shown(plan) == "A; A > a | B; B > a"
  expect shown(plan, ["A > gone", "B > fresh"]) == " | "
}

test "a department keeps just its own changed links" {
  plan = sample("A > a; A > b; c", "A > a; b; d", "a,a; b,b; c,d")
  expect shown(plan, ["A"]) == "A; A > b | b"
}

test "what's shown is what the model shows" (seed: u32) {
  for files in random_files(seed) {
    plan = files.plan()
    for only in [List<Text>(), files.random_paths(seed)] {
      scope = keep_changed(plan, find_scope(plan, only))
      check_shows_just(plan, scope, model.shown(files, only, changed: true))
    }
  }
}
