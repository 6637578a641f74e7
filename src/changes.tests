import ./model
import ./samples { random_files, random_plan, sample }

fn changes(plan: Plan) -> List<Change> {
  counterparts = Counterparts(plan)
  plan.links.map(link => counterparts.change(plan, link))
}

fn renamed_sections(plan: Plan) -> List<Text> {
  Counterparts(plan)
    .renamed_sections(plan)
    .map(pair => "{plan.old_tree.path(pair.source)} -> {plan.new_tree.path(pair.target)}")
}

test "a one-for-one link is unchanged, a rename or a move" {
  plan = sample("A > a; A > b; A > c; A > d", "A > a; A > x; B > c; B > y", "a,a; b,x; c,c; d,y")
  expect changes(plan) == [:unchanged, :rename, :move, :move]
}

test "links that share an end are splits or merges, even where one keeps its name" {
  expect changes(sample("a", "a; b", "a,a; a,b")) == [:split, :split]
  expect changes(sample("a; b", "a", "a,a; b,a")) == [:merge, :merge]
  expect changes(sample("a; b", "x; y", "a,x; a,y; b,y")) == [:split, :split_and_merge, :merge]
}

test "renaming a section doesn't move what's in it" {
  plan = sample("A > B > a; A > B > b; A > c", "X > Y > a; X > Y > b; c", "a,a; b,b; c,c")
  expect changes(plan) == [:unchanged, :unchanged, :move]
  expect renamed_sections(plan) == ["A -> X", "A > B -> X > Y"]
}

test "moving a section moves what's in it" {
  plan = sample("A > S > a; A > b; B > c", "A > b; B > S > a; B > c", "a,a; b,b; c,c")
  expect changes(plan) == [:move, :unchanged, :unchanged]
  expect renamed_sections(plan) == []
}

test "a section that's cut in half, or made of two halves, isn't renamed" {
  expect changes(sample("A > a; A > b", "X > a; Y > b", "a,a; b,b")) == [:move, :move]
  expect changes(sample("A > a; B > b", "X > a; X > b", "a,a; b,b")) == [:move, :move]
}

test "a section that keeps its name isn't taken for another" {
  expect changes(sample("A > a; B > b", "A > b; B > a", "a,a; b,b")) == [:move, :move]
  expect changes(sample("A > a; B > b", "B > a", "a,a")) == [:move]
  expect changes(sample("A > a", "A > b; B > a", "a,a")) == [:move]
}

test "only the shared links' depths decide a rename, whichever way they change" {
  plan = sample("A > a; A > B > b; A > c", "X > a; X > b; c", "a,a; b,b; c,c")
  expect renamed_sections(plan) == ["A -> X"]
  opposite = sample("A > a; A > B > b; A > c", "X > Y > a; X > b; Z > c", "a,a; b,b; c,c")
  expect renamed_sections(opposite) == []
}

test "a split or a merge stays one where its sections aren't renamed" {
  plan = sample("A > a; A > b; A > c", "X > Y > a; X > Y > b; X > Y > z", "a,a; a,z; b,b; c,b")
  expect changes(plan) == [:split, :split, :merge, :merge]
  expect renamed_sections(plan) == []
}

test "a leaf isn't a section's namesake" {
  expect changes(sample("A > a", "A; B > a", "a,a")) == [:unchanged]
}

test "a category that keeps its path is no move, and an unchanged one keeps its name" (seed: u32) {
  plan = random_plan(seed)
  for at, change in changes(plan) {
    link = plan.links[at]
    (from, to) = (plan.old_tree.path(link.source), plan.new_tree.path(link.target))
    if from == to { expect change is not :move | :rename }
    if change is :unchanged {
      expect plan.old_tree.names[link.source] == plan.new_tree.names[link.target]
      expect from == to or not renamed_sections(plan).is_empty()
    }
  }
}

test "the changes and the renamed sections are the model's" (seed: u32) {
  for files in random_files(seed) {
    plan = files.plan()
    expect changes(plan) == model.links(files).map(((from, to)) => model.change(files, from, to))
    expect renamed_sections(plan).sorted()
      == model.renamed_sections(files).map(((from, to)) => "{from} -> {to}").sorted()
  }
}
