// Finds the links that lead somewhere new, which are the ones that --changed shows.
part proofs/redirects

import ./changes {
  a_kept_path_is_no_move, a_kept_path_keeps_its_line_gray, keeps_path, links_stay_within,
  what_happened,
}
import ./comparison { Comparison, Steps, compare }
import ./diagram { stands_for }
import ./plan { Link, Plan }
import ./scope { Scope, is_all_shown }
import ./tree {
  Id, Tree, containing_is_transitive, leaves_contain_nothing, level_sections_share_nothing, root,
  sections_nest,
}
import ./twins { matches }
import ./view { View }

// Its two paths differ, or it's part of a split or a merge.
spec fn is_changed(plan: Plan, link: Link) -> Bool {
  not keeps_path(plan, link) or any other in plan.links {
    other != link and (other.source == link.source or other.target == link.target)
  }
}

// `narrow` has just the changed links of `wide`, and no lowest category but their ends.
spec fn is_changed_part(plan: Plan, narrow: Scope, wide: Scope) -> Bool {
  wide.is_of(plan)
    and narrow.is_of(plan)
    and (every link in plan.links {
      narrow.touches(link) == (wide.touches(link) and is_changed(plan, link))
    })
    and (every id, is_shown in narrow.in_old {
      if is_shown and plan.old_tree.is_leaf(id) {
        any link in plan.links { link.source == id }
      }
    })
    and every id, is_shown in narrow.in_new {
      if is_shown and plan.new_tree.is_leaf(id) {
        any link in plan.links { link.target == id }
      }
    }
}

// Keeps just the changed links of a scope, their ends and the sections above those.
pub fn keep_changed(plan: Plan, scope: Scope) -> Scope {
  proved require scope.is_of(plan)
  claim is_changed_part(plan, result, scope)

  links = plan.links.filter(link => scope.in_old[link.source] and leads_elsewhere(plan, link))
  prove every link in plan.links {
    links.has(link) == (scope.touches(link) and is_changed(plan, link))
  }

  // Links that share an end are kept together, so a category never loses some of its links.
  prove every link in plan.links {
    every kept in links {
      if kept.source == link.source or kept.target == link.target { links.has(link) }
    }
  } by {
    prove plan.links.has(kept) and scope.touches(link) and is_changed(plan, link)
  }

  Scope { ..Scope.of_links(plan, links), paths: copy scope.paths, is_changed_only: true }
}

fn leads_elsewhere(plan: Plan, link: Link) -> Bool {
  proved require plan.links.has(link)
  claim result == is_changed(plan, link)

  plan.targets[link.source].size > 1
    or plan.sources[link.target].size > 1
    or not has_one_path(plan, link)
}

fn has_one_path(plan: Plan, link: Link) -> Bool {
  proved require plan.links.has(link)
  claim result == keeps_path(plan, link)

  var source = link.source, target = link.target
  while source != root and target != root {
    invariant keeps_path(plan, link) == keeps_path(plan, Link { source, target })

    if plan.old_tree.names[source] != plan.new_tree.names[target] { return false }
    (source, target) = (plan.old_tree.parents[source], plan.new_tree.parents[target])
  }

  source == target
}

// No line that isn't gray is lost, or even opened or collapsed, by --changed. It keeps its color,
// since `what_happened` doesn't depend on what's shown.
pub proof fn colored_lines_stay(plan: Plan, scope: Scope, steps: Steps, line: Link) {
  require scope.is_of(plan), what_happened(plan, line) is not :unchanged
  claim if compare(plan, scope, steps) returns wide
      and compare(plan, keep_changed(plan, scope), steps) returns narrow {
    if wide.diagram.links.has(line) { narrow.diagram.links.has(line) }
  }

  if compare(plan, scope, steps) returns wide
      and compare(plan, keep_changed(plan, scope), steps) returns narrow {
    if wide.diagram.links.has(line) { colored_line_stays(plan, steps, wide, narrow, line) }
  }
}

// With --changed, no line stands for a link that keeps its path and has both ends to itself.
pub proof fn kept_links_are_left_out(plan: Plan, scope: Scope, steps: Steps, link: Link) {
  require scope.is_of(plan), plan.links.has(link), keeps_path(plan, link)
  require what_happened(plan, link) is not :split | :merge | :split_and_merge
  claim if compare(plan, keep_changed(plan, scope), steps) returns narrow {
    every line in narrow.diagram.links { not stands_for(plan, line, link) }
  }

  if compare(plan, keep_changed(plan, scope), steps) returns narrow {
    prove narrow.diagram.links.count(line => stands_for(plan, line, link)) == 0
  }
}
