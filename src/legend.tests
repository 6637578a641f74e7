import ./department { find_scope }
import ./samples { sample }

fn texts(plan: Plan, only: [Text] = []) -> Text {
  entries(plan, find_scope(plan, only), Counterparts(plan)).map(entry => entry.text).join(", ")
}

test "sections count as renames, and what's in them as unchanged or moved" {
  plan = sample(
    "A > a; A > b; S > c; S > d; e",
    "B > a; B > b; X > S > c; X > S > d; f",
    "a,a; b,b; c,c; d,d; e,f",
  )
  expect texts(plan) == "2 unchanged, 2 renames, 2 moves, 0 splits, 0 merges"
}

test "a split or a merge counts once" {
  expect texts(sample("a; b", "x; y; z", "a,x; a,y; a,z; b,z"))
    == "0 unchanged, 0 renames, 0 moves, 1 split, 1 merge, split and merge"
}

test "a renamed section counts once if either name is drawn" {
  plan = sample("A > a; A > gone; c", "B > a; B > fresh; c", "a,a; c,c")
  expect texts(plan, [each("A", "A > gone", "B > fresh")]).contains(" 1 rename,")
  expect texts(plan, ["c"]) == "1 unchanged, 0 renames, 0 moves, 0 splits, 0 merges"
}
