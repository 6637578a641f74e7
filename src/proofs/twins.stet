// Why a category has at most one match, and why the search finds it.
part of twins

proof fn one_source_matches(plan: Plan, source: Id, other: Id, target: Id) {
  require matches(plan, source, target), matches(plan, other, target)
  claim source == other
  decreases plan.new_tree.size() - target

  if plan.new_tree.children[target].first() is some(child) {
    prove every a in plan.old_tree.children[source] {
      every b in plan.old_tree.children[other] {
        if matches(plan, a, child) and matches(plan, b, child) { a == b }
      }
    } by {
      one_source_matches(plan, a, b, child)
    }
  }
}

proof fn children_have_twins(plan: Plan, scope: Scope, twins: Twins, source: Id) {
  require twins.is_sound(plan), twins.is_complete_from(plan, scope, source + 1)
  claim every target in 0..plan.new_tree.size() {
    if is_shown_match(plan, scope, source, target) {
      (every a in plan.old_tree.children[source] {
        twins.of_old[a] is some(b)
          and root < b < plan.new_tree.size()
          and plan.new_tree.parents[b] == target
          and same_name(plan, a, b)
      })
        and every b in plan.new_tree.children[target] {
          twins.of_new[b] is some(a)
            and root < a < plan.old_tree.size()
            and plan.old_tree.parents[a] == source
            and same_name(plan, a, b)
        }
    }
  }
}

proof fn complete_twins_are_paired(plan: Plan, scope: Scope, twins: Twins) {
  require twins.is_sound(plan), twins.spares_roots(), twins.is_complete(plan, scope)
  require twins.are_shown(plan, scope)
  claim twins.is_paired(plan)
}
