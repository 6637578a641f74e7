// Finds the parts of the trees that match one for one, which are the ones that may collapse.
part proofs/twins

import ./plan { Link, Plan }
import ./scope { Scope, is_all_shown }
import ./tree { Id, root }

// Each category's match in the other tree, if it has one and all of both is shown.
pub data Twins { of_old: List<Id?>, of_new: List<Id?> }

// Two leaves match if they're linked to each other and to nothing else. Two sections match if each
// child on either side matches one of the same name on the other. Their own names may differ.
pub spec fn matches(plan: Plan, source: Id, target: Id) -> Bool {
  decreases plan.old_tree.size() - source

  if source >= plan.old_tree.size() or target >= plan.new_tree.size() { return false }
  old_children = plan.old_tree.children[source]
  new_children = plan.new_tree.children[target]
  if old_children.size == 0 {
    return new_children.size == 0
      and plan.links.has(Link { source, target })
      and every link in plan.links { (link.source == source) == (link.target == target) }
  }

  (every a in old_children {
    any b in new_children { same_name(plan, a, b) and matches(plan, a, b) }
  })
    and every b in new_children {
      any a in old_children { same_name(plan, a, b) and matches(plan, a, b) }
    }
}

spec fn same_name(plan: Plan, source: Id, target: Id) -> Bool {
  plan.old_tree.names.get(source) == plan.new_tree.names.get(target)
}

// Each category that has a twin matches it.
pub spec fn Twins.is_sound(self, plan: Plan) -> Bool {
  @of_old.size == plan.old_tree.size()
    and @of_new.size == plan.new_tree.size()
    and (every source, twin in @of_old {
      if twin is some(target) { matches(plan, source, target) }
    })
    and every target, twin in @of_new {
      if twin is some(source) { matches(plan, source, target) }
    }
}

// All of both twins is shown.
pub spec fn Twins.are_shown(self, plan: Plan, scope: Scope) -> Bool {
  (every source, twin in @of_old {
    if twin is some(target) { is_shown_match(plan, scope, source, target) }
  })
    and every target, twin in @of_new {
      if twin is some(source) { is_shown_match(plan, scope, source, target) }
    }
}

spec fn is_shown_match(plan: Plan, scope: Scope, source: Id, target: Id) -> Bool {
  matches(plan, source, target)
    and is_all_shown(plan.old_tree, scope.in_old, source)
    and is_all_shown(plan.new_tree, scope.in_new, target)
}

// Any two categories that match are twins, if all of them is shown.
pub spec fn Twins.is_complete(self, plan: Plan, scope: Scope) -> Bool {
  @is_complete_from(plan, scope, 1)
}

pub spec fn Twins.is_complete_from(self, plan: Plan, scope: Scope, first: Int) -> Bool {
  every source in max(first, 1)..plan.old_tree.size() {
    every target in 1..plan.new_tree.size() {
      if is_shown_match(plan, scope, source, target) {
        @of_old.get(source) == some(some(target)) and @of_new.get(target) == some(some(source))
      }
    }
  }
}

// Neither root has a twin, so the top-level categories are always shown.
pub spec fn Twins.spares_roots(self) -> Bool {
  (every source, twin in @of_old {
    if twin is some(target) { source != root and target != root }
  })
    and every target, twin in @of_new {
      if twin is some(source) { source != root and target != root }
    }
}

// Both sides collapse alike: twins name each other, and their children are each other's twins.
pub spec fn Twins.is_paired(self, plan: Plan) -> Bool {
  @is_sound(plan)
    and @spares_roots()
    and (every source, twin in @of_old {
      if twin is some(target) {
        target < @of_new.size
          and @of_new[target] == source
          and every child in plan.old_tree.children[source] {
            @of_old[child] is some(other) and plan.new_tree.parents.get(other) == target
          }
      }
    })
    and every target, twin in @of_new {
      if twin is some(source) {
        source < @of_old.size
          and @of_old[source] == target
          and every child in plan.new_tree.children[target] {
            @of_new[child] is some(other) and plan.old_tree.parents.get(other) == source
          }
      }
    }
}

// With these, nothing collapses.
pub fn no_twins(plan: Plan) -> Twins {
  claim result.is_paired(plan)

  Twins {
    of_old: List<Id?>.filled(plan.old_tree.size(), none),
    of_new: List<Id?>.filled(plan.new_tree.size(), none),
  }
}

pub fn find_twins(plan: Plan, scope: Scope) -> Twins {
  proved require scope.is_of(plan)
  claim result.is_complete(plan, scope)
  claim result.is_paired(plan) and result.are_shown(plan, scope)

  // This reaches children before their parents.
  var twins = no_twins(plan)
  for source in reverse 1..plan.old_tree.size() {
    // The categories that are done have every match that there is, and no false one.
    invariant twins.is_sound(plan)
      and twins.spares_roots()
      and twins.is_complete_from(plan, scope, source)
    invariant twins.are_shown(plan, scope)

    // A leaf that isn't shown gets no twin, and so neither does any section above it.
    if not scope.in_old[source] { continue }
    twin = if plan.old_tree.is_leaf(source) {
      leaf_twin(plan, source)
    } else {
      section_twin(plan, proof_only(scope), twins, source)
    }

    if twin is some(target) {
      prove every other in 0..plan.old_tree.size() {
        if matches(plan, other, target) { other == source }
      } by {
        one_source_matches(plan, source, other, target)
      }

      twins.of_old[source] = target
      twins.of_new[target] = source
    }
  }

  proof complete_twins_are_paired(plan, scope, twins)
  twins
}

fn leaf_twin(plan: Plan, source: Id) -> Id? {
  require source < plan.old_tree.size() and plan.old_tree.is_leaf(source)
  claim if result is some(target) { target != root and matches(plan, source, target) }
  claim every target in 1..plan.new_tree.size() {
    if matches(plan, source, target) { result == target }
  }

  [only] = plan.targets[source] else return none
  if plan.sources[only].size == 1 and plan.new_tree.is_leaf(only) { only } else { none }
}

// The only candidate is the section that the first child went to.
fn section_twin(plan: Plan, scope: ProofOnly<Scope>, twins: Twins, source: Id) -> Id? {
  proved require twins.is_sound(plan) and twins.is_complete_from(plan, scope, source + 1)
  proved require scope.is_of(plan) and twins.are_shown(plan, scope)
  claim if result is some(target) {
    target != root and is_shown_match(plan, scope, source, target)
  }

  claim every target in 1..plan.new_tree.size() {
    if is_shown_match(plan, scope, source, target) { result == target }
  }

  old_tree = plan.old_tree
  new_tree = plan.new_tree
  proof children_have_twins(plan, scope, twins, source)
  candidate = new_tree.parents[try twins.of_old[old_tree.children[source][0]]]
  if candidate == root { return none }

  for child in old_tree.children[source] {
    twin = try twins.of_old[child]
    if twin == root or new_tree.parents[twin] != candidate { return none }
    if new_tree.names[twin] != old_tree.names[child] { return none }
  }

  for child in new_tree.children[candidate] {
    twin = try twins.of_new[child]
    if twin == root or old_tree.parents[twin] != source { return none }
    if old_tree.names[twin] != new_tree.names[child] { return none }
  }

  candidate
}
