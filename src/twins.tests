import ./samples { random_plan, sample }
import ./tree { Tree }

fn section_twins(plan: Plan) -> List<Text> {
  var pairs = List<Text>()
  for source, twin in find_twins(plan, Scope.whole(plan)).of_old {
    if twin is some(target) and not plan.old_tree.is_leaf(source) {
      pairs.push("{plan.old_tree.path(source)} = {plan.new_tree.path(target)}")
    }
  }

  pairs
}

test "a section matches whatever its order, its own name and its place" {
  expect section_twins(sample("A > a; A > b", "A > b; A > a", "a,a; b,b")) == ["A = A"]
  expect section_twins(sample("A > a; A > b", "X > B > a; X > B > b", "a,a; b,b")) == ["A = X > B"]
}

test "any change inside a section keeps it from matching" {
  (new_paths, rows) = each(
    ("A > a; A > x", "a,a; b,x"),          // a rename
    ("A > a; b", "a,a; b,b"),              // a move out
    ("A > a; A > b; A > c", "a,a; b,b"),   // an addition
    ("A > a", "a,a"),                      // a removal
    ("A > a; A > b", "a,a"),               // a missing link
    ("A > a; A > b", "a,b; b,a"),          // swapped links
    ("A > a; A > b; x", "a,a; b,b; b,x"),  // a split to outside
    ("A > a; A > b", "a,a; b,b; z,b"),     // a merge from outside
    ("A > a; A > b > b", "a,a; b,b"),      // a new level
    ("a; b", "a,a; b,b"),                  // no section left
  )
  expect section_twins(sample("A > a; A > b; z", new_paths, rows)) == []
}

test "a renamed section matches, and the one around it doesn't" {
  expect section_twins(sample("A > B > a", "A > C > a", "a,a")) == ["A > B = A > C"]
}

// The model works on the paths of a section's leaves, as they go on from the section's own.
fn contents(tree: Tree, section: Id) -> List<(Text, Id)> {
  var found = List<(Text, Id)>()
  for id in 1..tree.size() {
    if tree.is_leaf(id) and tree.path(id).strip_prefix("{tree.path(section)} > ") is some(rest) {
      found.push((rest, id))
    }
  }

  found.sorted()
}

fn model_matches(plan: Plan, old_section: Id, new_section: Id) -> Bool {
  old_leaves = contents(plan.old_tree, old_section)
  new_leaves = contents(plan.new_tree, new_section)
  if old_leaves.is_empty() or old_leaves.size != new_leaves.size { return false }
  for at, (old_rest, source) in old_leaves {
    (new_rest, target) = new_leaves[at]
    touching = plan.links.filter(link => link.source == source or link.target == target)
    if old_rest != new_rest or touching != [Link { source, target }] { return false }
  }

  true
}

test "the twins are all the sections that match, and no others" (seed: u32) {
  plan = random_plan(seed)
  var expected = List<Text>()
  for source in 1..plan.old_tree.size() {
    for target in 1..plan.new_tree.size() {
      if model_matches(plan, source, target) {
        expected.push("{plan.old_tree.path(source)} = {plan.new_tree.path(target)}")
      }
    }
  }

  expect section_twins(plan) == expected
}
