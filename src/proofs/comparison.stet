// Why each dropped leaf is either in one row or listed once.
part of comparison

proof fn dropped_leaves_appear_once(
  plan: Plan,
  scope: Scope,
  twins: Twins,
  diagram: Diagram,
  listed: [Id],
) {
  require scope.is_of(plan), twins.is_sound(plan), diagram.shows(plan, scope, twins)
  require listed.all_distinct(id => id)
  require every id: Id {
    listed.has(id) == (has_no_destination(plan, id) and not scope.in_old[id])
  }

  claim if diagram.left.rows() returns rows {
    every id in 1..plan.old_tree.size() {
      if has_no_destination(plan, id) {
        rows.has(id) == scope.in_old[id] and (rows + listed).count(other => other == id) == 1
      }
    }
  }

  shown_views_are_of(diagram.left, plan.old_tree, scope.in_old, twins.of_old)
  prove every id in 1..plan.old_tree.size() {
    if has_no_destination(plan, id) { diagram.left.has_row(plan.old_tree, id) == scope.in_old[id] }
  } by {
    dropped_leaves_have_rows(plan, scope, twins, diagram, id)
  }

  if diagram.left.rows() returns rows {
    drawn_or_listed_once(plan, scope, diagram.left, rows, listed)
  }
}

// A dropped leaf has its own row just if it's shown, however the trees are collapsed and turned.
proof fn dropped_leaves_have_rows(
  plan: Plan,
  scope: Scope,
  twins: Twins,
  diagram: Diagram,
  id: Id,
) {
  require scope.is_of(plan), twins.is_sound(plan), diagram.shows(plan, scope, twins)
  require id != root, has_no_destination(plan, id)
  claim diagram.left.has_row(plan.old_tree, id) == scope.in_old[id]

  if scope.in_old[id] { unmatched_is_visible(plan, scope, twins, diagram.left, id) }
}

// The sections above an unmatched category are unmatched too, so none of them collapses.
proof fn unmatched_is_visible(plan: Plan, scope: Scope, twins: Twins, left: View, id: Id) {
  require scope.is_of(plan), twins.is_sound(plan)
  require left.shows(plan.old_tree, scope.in_old, twins.of_old)
  require id < plan.old_tree.size(), scope.in_old[id]
  require every target: Id { not matches(plan, id, target) }
  claim left.is_visible(plan.old_tree, id)
  decreases id

  if id != root {
    unmatched_is_visible(plan, scope, twins, left, plan.old_tree.parents[id])
  }
}

proof fn drawn_or_listed_once(plan: Plan, scope: Scope, left: View, rows: [Id], listed: [Id]) {
  require scope.is_of(plan), left.has_rows(plan.old_tree, rows), listed.all_distinct(id => id)
  require every id in 1..plan.old_tree.size() {
    if has_no_destination(plan, id) { rows.has(id) != listed.has(id) }
  }

  claim every id in 1..plan.old_tree.size() {
    if has_no_destination(plan, id) { (rows + listed).count(other => other == id) == 1 }
  }
}
