// Finds the links that lead somewhere new, which are the ones that --changed shows.
import ./changes { keeps_path }
import ./plan { Link, Plan }
import ./scope { Scope }
import ./tree { root }

// Its two paths differ, or it's part of a split or a merge.
spec fn is_changed(plan: Plan, link: Link) -> Bool {
  not keeps_path(plan, link) or any other in plan.links {
    other != link and (other.source == link.source or other.target == link.target)
  }
}

// `narrow` has just the changed links of `wide`, and no lowest category but their ends.
spec fn is_changed_part(plan: Plan, narrow: Scope, wide: Scope) -> Bool {
  wide.is_of(plan)
    and narrow.is_of(plan)
    and (every link in plan.links {
      narrow.touches(link) == (wide.touches(link) and is_changed(plan, link))
    })
    and (every id, is_shown in narrow.in_old {
      if is_shown and plan.old_tree.is_leaf(id) {
        any link in plan.links { link.source == id }
      }
    })
    and every id, is_shown in narrow.in_new {
      if is_shown and plan.new_tree.is_leaf(id) {
        any link in plan.links { link.target == id }
      }
    }
}

// Keeps just the changed links of a scope, their ends and the sections above those.
pub fn keep_changed(plan: Plan, scope: Scope) -> Scope {
  proved require scope.is_of(plan)
  claim is_changed_part(plan, result, scope)

  links = plan.links.filter(link => scope.in_old[link.source] and leads_elsewhere(plan, link))
  prove every link in plan.links {
    links.has(link) == (scope.touches(link) and is_changed(plan, link))
  }

  // Links that share an end are kept together, so a category never loses some of its links.
  prove every link in plan.links {
    every kept in links {
      if kept.source == link.source or kept.target == link.target { links.has(link) }
    }
  } by {
    prove plan.links.has(kept) and scope.touches(link) and is_changed(plan, link)
  }

  Scope { ..Scope.of_links(plan, links), paths: copy scope.paths, is_changed_only: true }
}

fn leads_elsewhere(plan: Plan, link: Link) -> Bool {
  proved require plan.links.has(link)
  claim result == is_changed(plan, link)

  plan.targets[link.source].size > 1
    or plan.sources[link.target].size > 1
    or not has_one_path(plan, link)
}

fn has_one_path(plan: Plan, link: Link) -> Bool {
  proved require plan.links.has(link)
  claim result == keeps_path(plan, link)

  var source = link.source, target = link.target
  while source != root and target != root {
    invariant keeps_path(plan, link) == keeps_path(plan, Link { source, target })

    if plan.old_tree.names[source] != plan.new_tree.names[target] { return false }
    (source, target) = (plan.old_tree.parents[source], plan.new_tree.parents[target])
  }

  source == target
}
