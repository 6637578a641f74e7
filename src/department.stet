// Finds the part of a plan that the paths of --only ask for.
import ./changes { Counterparts }
import ./outline
import ./plan { Plan }
import ./scope { Scope }
import ./tree { Id }

// A path as it was given, and what's wrong with it.
pub data WrongPath { given: Text, reason: Text }

// Returns the names in a path that at least one of the trees has.
fn read_path(plan: Plan, given: Str) -> List<Text> {
  names = outline.parse_path(given) catch e { fail WrongPath { given, reason: e.message } }
  if plan.old_tree.at_path(names) is none and plan.new_tree.at_path(names) is none {
    fail WrongPath { given, reason: "neither tree has a category with that full path" }
  }

  names
}

// With no paths, that's the whole plan.
pub fn find_scope(plan: Plan, given: [Text]) -> Scope {
  if given.is_empty() { return Scope.whole(plan) }
  paths = Set.of(given.map(path => read_path(plan, path))).keys()
  (old_picks, new_picks) = with_counterparts(
    plan,
    Set.of(paths.filter_map(names => plan.old_tree.at_path(names))),
    Set.of(paths.filter_map(names => plan.new_tree.at_path(names))),
  )
  Scope { ..Scope.around(plan, old_picks, new_picks), paths }
}

// A section also picks the one that it's the same as in the other tree.
fn with_counterparts(plan: Plan, old_named: Set<Id>, new_named: Set<Id>) -> (Set<Id>, Set<Id>) {
  var old_picks = copy old_named, new_picks = copy new_named
  for source, target in Counterparts(plan).of_old {
    if old_named.has(source) { new_picks.add(target) }
    if new_named.has(target) { old_picks.add(source) }
  }

  (old_picks, new_picks)
}
