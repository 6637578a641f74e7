// Everything that the picture says about a plan. The spec's rules are claimed here.
part proofs/comparison

import ./crossings { crossing_pairs }
import ./diagram { Diagram, reordering_keeps_the_links }
import ./plan { Plan, has_no_destination }
import ./scope { Scope }
import ./tree { Id, root }
import ./twins { Twins, find_twins, matches, no_twins }
import ./untangle { untangle }
import ./view { View, open_views_hide_nothing, shown_views_are_of }

pub data Steps { collapse: Bool = true, untangle: Bool = true }

pub type Comparison {
  pub readonly scope: Scope,
  pub readonly twins: Twins,
  pub readonly diagram: Diagram,
  pub readonly crossings: Int,
  pub readonly crossings_at_first: Int,    // with the same sections collapsed, in the files' order
  pub readonly unshown_dropped: List<Id>,  // for the list below the trees
}

pub fn compare(plan: Plan, scope: Scope, steps: Steps) -> Comparison {
  proved require scope.is_of(plan)
  claim result.scope == scope

  // Each category has just its own shown children under it, unless it's collapsed. Then it matches
  // its twin in the whole plan, all of both is shown, and both sides collapse alike.
  claim result.diagram.shows(plan, scope, result.twins)
  claim result.twins.is_paired(plan) and result.twins.are_shown(plan, scope)

  // Every section that matches and is all shown collapses, unless none may.
  claim if steps.collapse { result.twins.is_complete(plan, scope) }
  claim if not steps.collapse { result.twins.of_old.all(twin => twin is none) }

  // Without untangling, the order is the files' own.
  claim if not steps.untangle { result.diagram.keeps_order_of(plan, scope) }

  // Each visible leaf or collapsed section has one row, and each section's rows stay together.
  claim if result.diagram.left.rows() returns rows {
    result.diagram.left.has_rows(plan.old_tree, rows)
  }

  claim if result.diagram.right.rows() returns rows {
    result.diagram.right.has_rows(plan.new_tree, rows)
  }

  // No shown link is lost, doubled or sent to the wrong category, and no line is made up.
  claim result.diagram.is_of(plan) and result.diagram.carries(plan, scope)

  // Each dropped leaf has a row, if it's shown.
  claim if result.diagram.left.rows() returns rows {
    every id in 0..plan.old_tree.size() {
      if has_no_destination(plan, id) and scope.in_old[id] { rows.has(id) }
    }
  }

  // Each such leaf is either in one row or listed once, and nothing else is listed.
  claim if result.diagram.left.rows() returns rows {
    every id in 1..plan.old_tree.size() {
      if has_no_destination(plan, id) {
        (rows + result.unshown_dropped).count(other => other == id) == 1
      }
    }
  }

  claim every id in result.unshown_dropped { has_no_destination(plan, id) }

  // Both counts are exact, and untangling adds no crossings.
  claim result.crossings == crossing_pairs(result.diagram.lines())
  claim result.crossings_at_first == crossing_pairs(Diagram(plan, scope, result.twins).lines())
  claim result.crossings <= result.crossings_at_first

  twins = if steps.collapse { find_twins(plan, scope) } else { no_twins(plan) }
  start = Diagram(plan, scope, twins)
  diagram = if steps.untangle { untangle(start) } else { copy start }
  unshown_dropped = find_unshown_dropped(plan, scope)

  // Turning branches hides no row, so each line still has both of its ends.
  proof reordering_keeps_the_links(plan, scope, start, diagram)
  proof dropped_leaves_appear_once(plan, scope, twins, diagram, unshown_dropped)
  Comparison {
    crossings: diagram.crossings(),
    crossings_at_first: start.crossings(),
    unshown_dropped,
    scope,
    twins,
    diagram,
  }
}

// Lists the dropped leaves that aren't shown. A file may list a section's leaves apart, so their
// ids aren't in the tree's order.
fn find_unshown_dropped(plan: Plan, scope: Scope) -> List<Id> {
  proved require scope.in_old.size == plan.old_tree.size()
  claim result.all_distinct(id => id)
  claim every id: Id {
    result.has(id) == (has_no_destination(plan, id) and not scope.in_old[id])
  }

  if scope.in_old.all(is_shown => is_shown) { return [] }
  all_open = View { branches: plan.old_tree.children }
  prove all_open.is_of(plan.old_tree)
  prove every id in 0..plan.old_tree.size() { all_open.is_visible(plan.old_tree, id) } by {
    open_views_hide_nothing(all_open, plan.old_tree, id)
  }

  all_open.rows().filter(id => plan.is_dropped(id) and not scope.in_old[id])
}
