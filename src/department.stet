// Finds the part of a plan that the paths of --only ask for.
import ./changes { Counterparts, is_same_section }
import ./path { parse_path }
import ./plan { Plan }
import ./scope { Scope }
import ./tree { Id }

// A path as it was given, and what's wrong with it.
pub data WrongPath { given: Text, reason: Text }

// Returns the names in a path that at least one of the trees has.
fn read_path(plan: Plan, given: Str) -> List<Text> {
  names = parse_path(given) catch e { fail WrongPath { given, reason: e.message } }
  if plan.old_tree.at_path(names) is none and plan.new_tree.at_path(names) is none {
    fail WrongPath { given, reason: "neither tree has a category with that full path" }
  }

  names
}

// With no paths, that's the whole plan.
pub fn find_scope(plan: Plan, given: [Text]) -> Scope {
  claim if succeeds { result.is_of(plan) }
  claim if given.is_empty() {
    succeeds and (result.in_old + result.in_new).all(is_shown => is_shown)
  }

  if given.is_empty() { return Scope.whole(plan) }
  paths = Set.of(given.map(path => read_path(plan, path))).keys()
  (old_picks, new_picks) = with_counterparts(
    plan,
    Set.of(paths.filter_map(names => plan.old_tree.at_path(names))),
    Set.of(paths.filter_map(names => plan.new_tree.at_path(names))),
  )
  Scope { ..Scope.around(plan, old_picks, new_picks), paths }
}

// A section also picks the one that it's the same as in the other tree.
fn with_counterparts(plan: Plan, old_named: Set<Id>, new_named: Set<Id>) -> (Set<Id>, Set<Id>) {
  claim every source: Id {
    result.0.has(source)
      == (old_named.has(source)
        or any target in new_named { is_same_section(plan, source, target) })
  }

  claim every target: Id {
    result.1.has(target)
      == (new_named.has(target)
        or any source in old_named { is_same_section(plan, source, target) })
  }

  same = Counterparts(plan).of_old
  var old_picks = copy old_named, new_picks = copy new_named
  for source, target in same {
    invariant every a: Id {
      old_picks.has(a)
        == (old_named.has(a) or (not _rest.has(a) and same.get(a) is some(b) and new_named.has(b)))
    }

    invariant every b: Id {
      new_picks.has(b)
        == (new_named.has(b) or any a in old_named { not _rest.has(a) and same.get(a) == b })
    }

    if old_named.has(source) { new_picks.add(target) }
    if new_named.has(target) { old_picks.add(source) }
  }

  (old_picks, new_picks)
}
