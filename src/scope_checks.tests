// Ways to look at a scope, for the tests of --only and --changed.
import ./plan { Plan }
import ./samples { Files, is_within }
import ./scope { Scope }
import ./tree { Tree }

// Lists each tree's shown lowest categories, as in "A > a; b | B > a", and its sections if asked.
pub fn shown_paths(plan: Plan, scope: Scope, with_sections: Bool = false) -> Text {
  old_paths = paths_of(plan.old_tree, scope.in_old, with_sections)
  "{old_paths} | {paths_of(plan.new_tree, scope.in_new, with_sections)}"
}

fn paths_of(tree: Tree, shown: [Bool], with_sections: Bool) -> Text {
  var paths = List<Text>()
  for id in 1..tree.size() {
    if shown[id] and (with_sections or tree.is_leaf(id)) { paths.push(tree.path(id)) }
  }

  paths.join("; ")
}

// Expects the scope to have these lowest categories, the sections above them and nothing else.
pub fn check_shows_just(plan: Plan, scope: Scope, expected: Files) {
  for (tree, shown, leaves) in [
    (plan.old_tree, scope.in_old, expected.old_leaves),
    (plan.new_tree, scope.in_new, expected.new_leaves),
  ] {
    for id in 1..tree.size() {
      expect shown[id] == leaves.any(leaf => is_within(leaf, tree.path_names(id)))
    }
  }
}
