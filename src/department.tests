import ./model
import ./samples { random_files, sample }
import ./scope_checks { check_shows_just, shown_paths }

fn shown(plan: Plan, only: [Text]) -> Text { shown_paths(plan, find_scope(plan, only)) }

test "a path picks its category in each tree that has it" {
  plan = sample("A > a; A > b; B; c", "A > d; B > e; X > a; c", "a,a")
  expect shown(plan, ["A"]) == "A > a; A > b | A > d; X > a"
  expect shown(plan, ["B"]) == "B | B > e"
  expect shown(plan, ["A > b"]) == "A > b | "
  expect shown(plan, ["c", "B > e", "c"]) == "c | B > e; c"
}

test "either name of a renamed section picks both" {
  plan = sample("A > a; A > gone; c", "B > a; B > fresh; c", "a,a; c,c")
  expect shown(plan, [each("A", "B")]) == "A > a; A > gone | B > a; B > fresh"
  expect shown(plan, ["A > a"]) == "A > a | B > a"
}

test "a name that's now a lowest category picks that, and the section's new name" {
  plan = sample("A > a", "A; B > a; B > fresh", "A > a,B > a")
  expect shown(plan, ["A"]) == "A > a | A; B > a; B > fresh"
  expect shown(plan, ["B"]) == "A > a | B > a; B > fresh"
}

test "links are followed through any number of splits and merges" {
  plan = sample("a; b; c; d", "w; x; y; z", "c,y; c,x; b,x; b,w; a,w; d,z")
  expect shown(plan, [each("a", "y")]) == "a; b; c | w; x; y"
}

test "a path has to be a full one, in one tree" {
  plan = sample("A > a", "B > a; B > b", "a,a")
  wrong = each("a", "A > b", "b", "A > a > a", "", "A >")
  expect find_scope(plan, ["A", wrong]) fails WrongPath { given, .. } and given == wrong
}

test "what's shown is what the model shows" (seed: u32) {
  for files in random_files(seed) {
    (plan, only) = (files.plan(), files.random_paths(seed))
    check_shows_just(plan, find_scope(plan, only), model.shown(files, only))
  }
}
