// Why a line stays as it is when only other links are left out.
part of redirects

// What `compare` claims about which sections collapse, and about the lines.
spec fn is_compared(plan: Plan, steps: Steps, drawn: Comparison) -> Bool {
  drawn.scope.is_of(plan)
    and drawn.diagram.shows(plan, drawn.scope, drawn.twins)
    and drawn.diagram.carries(plan, drawn.scope)
    and drawn.twins.is_sound(plan)
    and drawn.twins.spares_roots()
    and if steps.collapse {
      drawn.twins.is_complete(plan, drawn.scope)
    } else {
      drawn.twins.of_old.all(twin => twin is none)
    }
}

spec fn shows_links_from(plan: Plan, scope: Scope, source: Id) -> Bool {
  every link in plan.links {
    if plan.old_tree.contains(source, link.source) { scope.touches(link) }
  }
}

proof fn colored_line_stays(
  plan: Plan,
  steps: Steps,
  wide: Comparison,
  narrow: Comparison,
  line: Link,
) {
  require is_compared(plan, steps, wide), is_compared(plan, steps, narrow)
  require is_changed_part(plan, narrow.scope, wide.scope)
  require wide.diagram.links.has(line), what_happened(plan, line) is not :unchanged
  claim narrow.diagram.links.has(line)

  line_shows_its_links(plan, wide, line)
  prove shows_links_from(plan, narrow.scope, line.source) by {
    colored_links_are_changed(plan, line)
  }

  // Each picture's line for a link holds the other's, so they're the same line.
  prove every link in plan.links {
    every other in narrow.diagram.links {
      if stands_for(plan, line, link) and stands_for(plan, other, link) { other == line }
    }
  } by {
    line_shows_its_links(plan, narrow, other)  // So the wide picture has all of those links too.
    line_is_not_opened(plan, steps, wide, narrow, line, other, link)
    line_is_not_opened(plan, steps, narrow, wide, other, line, link)
    start_decides_the_line(plan, line, other, link)
  }

  prove any link in plan.links { stands_for(plan, line, link) and narrow.scope.touches(link) }
}

spec fn is_link_or_match(plan: Plan, line: Link) -> Bool {
  line.source != root and (plan.links.has(line) or matches(plan, line.source, line.target))
}

proof fn line_holds_its_links(plan: Plan, line: Link, link: Link) {
  require is_link_or_match(plan, line), plan.links.has(link)
  require plan.old_tree.contains(line.source, link.source)
  claim if plan.old_tree.is_leaf(line.source) {
    plan.links.has(line) and link.source == line.source
  } else {
    stands_for(plan, line, link)
  }

  if plan.old_tree.is_leaf(line.source) {
    leaves_contain_nothing(plan.old_tree, line.source, link.source)
  } else {
    links_stay_within(plan, line, link)
  }
}

proof fn line_shows_its_links(plan: Plan, drawn: Comparison, line: Link) {
  require drawn.scope.is_of(plan), drawn.diagram.carries(plan, drawn.scope)
  require drawn.diagram.links.has(line)
  claim is_link_or_match(plan, line) and shows_links_from(plan, drawn.scope, line.source)

  prove every link in plan.links {
    if plan.old_tree.contains(line.source, link.source) { drawn.scope.touches(link) }
  } by {
    line_holds_its_links(plan, line, link)
    held = if plan.old_tree.is_leaf(line.source) { line } else { link }
    prove plan.links.has(held) and stands_for(plan, line, held)
  }
}

proof fn colored_links_are_changed(plan: Plan, line: Link) {
  require is_link_or_match(plan, line), what_happened(plan, line) is not :unchanged
  claim every link in plan.links {
    if plan.old_tree.contains(line.source, link.source) { is_changed(plan, link) }
  } by {
    line_holds_its_links(plan, line, link)
    if keeps_path(plan, link) {
      if plan.old_tree.is_leaf(line.source) {
        a_kept_path_is_no_move(plan, link)
      } else {
        a_kept_path_keeps_its_line_gray(plan, line, link)
      }
    }
  }
}

// If the second picture has all of a line's links, it draws none of them apart.
proof fn line_is_not_opened(
  plan: Plan,
  steps: Steps,
  first: Comparison,
  second: Comparison,
  line: Link,
  other: Link,
  link: Link,
) {
  require is_compared(plan, steps, first), is_compared(plan, steps, second)
  require first.diagram.links.has(line), second.diagram.links.has(other)
  require shows_links_from(plan, second.scope, line.source)
  require stands_for(plan, line, link), stands_for(plan, other, link)
  claim plan.old_tree.contains(other.source, line.source)

  prove first.diagram.left.has_row(plan.old_tree, line.source) and line.source != root
  prove second.diagram.left.has_row(plan.old_tree, other.source)

  if not plan.old_tree.is_leaf(line.source) {
    prove first.scope.in_old[line.source]
    prove first.twins.of_old[line.source] is not none
    if first.twins.of_old[line.source] is some(twin) {
      all_of_a_match_is_shown(plan, second.scope, line.source, twin)
      prove second.twins.of_old[line.source] == twin
    }
  }

  prove second.diagram.left.branches[line.source].size == 0
  sections_nest(plan.old_tree, line.source, other.source, link.source)
  closed_sections_hide_their_contents(second.diagram.left, plan.old_tree, line.source, other.source)
}

proof fn closed_sections_hide_their_contents(view: View, tree: Tree, section: Id, id: Id) {
  require section < view.branches.size, view.branches[section].size == 0, view.is_visible(tree, id)
  claim if tree.contains(section, id) { section == id }
  decreases id

  if id != root {
    closed_sections_hide_their_contents(view, tree, section, tree.parents[id])
  }
}

proof fn all_of_a_match_is_shown(plan: Plan, scope: Scope, source: Id, target: Id) {
  require scope.is_of(plan), matches(plan, source, target), shows_links_from(plan, scope, source)
  claim is_all_shown(plan.old_tree, scope.in_old, source)
  claim is_all_shown(plan.new_tree, scope.in_new, target)
  decreases plan.old_tree.size() - source

  prove every a in plan.old_tree.children[source] {
    every b in plan.new_tree.children[target] {
      if matches(plan, a, b) {
        is_all_shown(plan.old_tree, scope.in_old, a)
          and is_all_shown(plan.new_tree, scope.in_new, b)
      }
    }
  } by {
    prove every link in plan.links {
      if plan.old_tree.contains(a, link.source) { scope.touches(link) }
    } by {
      containing_is_transitive(plan.old_tree, source, a, link.source)
    }

    all_of_a_match_is_shown(plan, scope, a, b)
  }
}

proof fn start_decides_the_line(plan: Plan, a: Link, b: Link, link: Link) {
  require is_link_or_match(plan, a), is_link_or_match(plan, b), a.source == b.source
  require plan.links.has(link), stands_for(plan, a, link), stands_for(plan, b, link)
  claim a == b

  if plan.old_tree.is_leaf(a.source) {
    leaves_contain_nothing(plan.new_tree, a.target, link.target)
    leaves_contain_nothing(plan.new_tree, b.target, link.target)
  } else {
    links_stay_within(plan, a, link)
    links_stay_within(plan, b, link)
    level_sections_share_nothing(plan.new_tree, a.target, b.target, link.target)
  }
}
