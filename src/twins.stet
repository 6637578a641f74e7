// Finds the parts of the trees that match one for one, which are the ones that may collapse.
import ./plan { Link, Plan }
import ./tree { Id, root }

// Each category's match in the other tree, if it has one.
pub data Twins { of_old: List<Id?>, of_new: List<Id?> }

// Two leaves match if they're linked to each other and to nothing else. Two sections match if each
// child on either side matches one of the same name on the other. Their own names may differ.
pub spec fn matches(plan: Plan, source: Id, target: Id) -> Bool {
  decreases plan.old_tree.size() - source

  if source >= plan.old_tree.size() or target >= plan.new_tree.size() { return false }
  old_children = plan.old_tree.children[source]
  new_children = plan.new_tree.children[target]
  if old_children.size == 0 {
    return new_children.size == 0
      and plan.links.has(Link { source, target })
      and every link in plan.links { (link.source == source) == (link.target == target) }
  }

  (every a in old_children {
    any b in new_children { same_name(plan, a, b) and matches(plan, a, b) }
  })
    and every b in new_children {
      any a in old_children { same_name(plan, a, b) and matches(plan, a, b) }
    }
}

spec fn same_name(plan: Plan, source: Id, target: Id) -> Bool {
  plan.old_tree.names.get(source) == plan.new_tree.names.get(target)
}

// Each category that has a twin matches it.
pub spec fn Twins.is_sound(self, plan: Plan) -> Bool {
  @of_old.size == plan.old_tree.size()
    and @of_new.size == plan.new_tree.size()
    and (every source, twin in @of_old {
      if twin is some(target) { matches(plan, source, target) }
    })
    and every target, twin in @of_new {
      if twin is some(source) { matches(plan, source, target) }
    }
}

// With these, nothing collapses.
pub fn no_twins(plan: Plan) -> Twins {
  Twins {
    of_old: List<Id?>.filled(plan.old_tree.size(), none),
    of_new: List<Id?>.filled(plan.new_tree.size(), none),
  }
}

pub fn find_twins(plan: Plan) -> Twins {
  claim result.is_sound(plan)

  // This reaches children before their parents.
  var twins = no_twins(plan)
  for source in reverse 1..plan.old_tree.size() {
    twin = if plan.old_tree.is_leaf(source) {
      leaf_twin(plan, source)
    } else {
      section_twin(plan, twins, source)
    }

    if twin is some(target) {
      twins.of_old[source] = target
      twins.of_new[target] = source
    }
  }

  twins
}

fn leaf_twin(plan: Plan, source: Id) -> Id? {
  require source < plan.old_tree.size() and plan.old_tree.is_leaf(source)
  claim if result is some(target) { matches(plan, source, target) }

  [only] = plan.targets[source] else return none
  if plan.sources[only].size == 1 and plan.new_tree.is_leaf(only) { only } else { none }
}

// The only candidate is the section that the first child went to.
fn section_twin(plan: Plan, twins: Twins, source: Id) -> Id? {
  proved require twins.is_sound(plan)
  claim if result is some(target) { matches(plan, source, target) }

  old_tree = plan.old_tree
  new_tree = plan.new_tree
  candidate = new_tree.parents[try twins.of_old[old_tree.children[source][0]]]
  if candidate == root { return none }

  for child in old_tree.children[source] {
    twin = try twins.of_old[child]
    if twin == root or new_tree.parents[twin] != candidate { return none }
    if new_tree.names[twin] != old_tree.names[child] { return none }
  }

  for child in new_tree.children[candidate] {
    twin = try twins.of_new[child]
    if twin == root or old_tree.parents[twin] != source { return none }
    if old_tree.names[twin] != new_tree.names[child] { return none }
  }

  candidate
}
