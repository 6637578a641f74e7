// Finds the links that lead somewhere new, which are the ones that --changed shows.
import ./plan { Link, Plan }
import ./scope { Scope }
import ./tree { root }

// Keeps just the changed links of a scope, their ends and the sections above those.
pub fn keep_changed(plan: Plan, scope: Scope) -> Scope {
  links = plan.links.filter(link => scope.in_old[link.source] and leads_elsewhere(plan, link))
  Scope { ..Scope.of_links(plan, links), paths: copy scope.paths, is_changed_only: true }
}

fn leads_elsewhere(plan: Plan, link: Link) -> Bool {
  plan.targets[link.source].size > 1
    or plan.sources[link.target].size > 1
    or not has_one_path(plan, link)
}

fn has_one_path(plan: Plan, link: Link) -> Bool {
  var source = link.source, target = link.target
  while source != root and target != root {
    if plan.old_tree.names[source] != plan.new_tree.names[target] { return false }
    (source, target) = (plan.old_tree.parents[source], plan.new_tree.parents[target])
  }

  source == target
}
