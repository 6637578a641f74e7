// Why counting along each link's two lineages finds the sections that share most of their links.
part of changes

spec fn are_level_sections(plan: Plan, source: Id, target: Id) -> Bool {
  plan.old_tree.is_section(source)
    and plan.new_tree.is_section(target)
    and plan.old_tree.depth(source) == plan.new_tree.depth(target)
}

spec fn is_heir(plan: Plan, source: Id, target: Id) -> Bool {
  are_level_sections(plan, source, target) and share_most_links(plan, source, target)
}

spec fn are_heirs(plan: Plan, heirs: Map<Id, Id>) -> Bool {
  every source: Id {
    every target: Id {
      (heirs.get(source) == target) == is_heir(plan, source, target)
    }
  }
}

spec fn Traffic.counts(self, plan: Plan, links: [Link]) -> Bool {
  @leaving.size == plan.old_tree.size()
    and @arriving.size == plan.new_tree.size()
    and (every source, count in @leaving {
      if plan.old_tree.is_section(source) { count == links_leaving(plan, links, source) }
    })
    and (every target, count in @arriving {
      if plan.new_tree.is_section(target) { count == links_arriving(plan, links, target) }
    })
    and every source: Id {
      every target: Id {
        if are_level_sections(plan, source, target) {
          (@shared.get((source, target)) else 0) == links_between(plan, links, source, target)
        } else {
          not @shared.has((source, target))
        }
      }
    }
}

spec fn are_level(sources: [Id], targets: [Id], count: Int, source: Id, target: Id) -> Bool {
  any at in 0..min(count, min(sources.size, targets.size)) {
    sources[at] == source and targets[at] == target
  }
}

spec fn pairs_are_added(
  before: Map<(Id, Id), Int>,
  after: Map<(Id, Id), Int>,
  sources: [Id],
  targets: [Id],
  count: Int,
) -> Bool {
  every source: Id {
    every target: Id {
      if are_level(sources, targets, count, source, target) {
        after.get((source, target)) is some(total)
          and total == (before.get((source, target)) else 0) + 1
      } else {
        after.get((source, target)) == before.get((source, target))
      }
    }
  }
}

proof fn same_sections_are_level(plan: Plan, source: Id, target: Id) {
  require is_same_section(plan, source, target)
  claim plan.old_tree.depth(source) == plan.new_tree.depth(target)
  decreases source

  if source != root {
    same_sections_are_level(plan, plan.old_tree.parents[source], plan.new_tree.parents[target])
  }
}

// Two sections that each have most of the links from a third share one, and so are the same.
proof fn one_heir(plan: Plan, source: Id, a: Id, b: Id) {
  require is_heir(plan, source, a), is_heir(plan, source, b)
  claim a == b

  if a != b {
    prove every link in plan.links {
      not (plan.new_tree.contains(a, link.target) and plan.new_tree.contains(b, link.target))
    } by {
      if plan.new_tree.contains(a, link.target) and plan.new_tree.contains(b, link.target) {
        sections_nest(plan.new_tree, a, b, link.target)
        if plan.new_tree.contains(a, b) {
          contents_are_deeper(plan.new_tree, a, b)
        } else {
          contents_are_deeper(plan.new_tree, b, a)
        }
      }
    }

    prove links_between(plan, plan.links, source, a) + links_between(plan, plan.links, source, b)
      <= links_leaving(plan, plan.links, source)
  }
}

proof fn fans_are_counted(plan: Plan, link: Link) {
  require plan.links.has(link) or matches(plan, link.source, link.target)
  claim (plan.targets[link.source].size > 1)
    == any other in plan.links { other.source == link.source and other.target != link.target }
  claim (plan.sources[link.target].size > 1)
    == any other in plan.links { other.target == link.target and other.source != link.source }
}

proof fn kept_sections_are_the_same(plan: Plan, pair: Link) {
  require keeps_path(plan, pair),
    not plan.old_tree.is_leaf(pair.source),
    not plan.new_tree.is_leaf(pair.target)
  claim is_same_section(plan, pair.source, pair.target)
  decreases pair.source

  if pair.source != root { kept_sections_are_the_same(plan, parents_of(plan, pair)) }
}

proof fn same_sections_keep_their_path(plan: Plan, pair: Link, link: Link) {
  require is_same_section(plan, pair.source, pair.target), stands_for(plan, pair, link)
  claim keeps_path(plan, pair) or any above: Link {
    is_renamed_section(plan, above) and stands_for(plan, above, link)
  }

  decreases pair.source

  if pair.source != root and not is_renamed_section(plan, pair) {
    parents = parents_of(plan, pair)
    containing_is_transitive(plan.old_tree, parents.source, pair.source, link.source)
    containing_is_transitive(plan.new_tree, parents.target, pair.target, link.target)
    same_sections_keep_their_path(plan, parents, link)
  }
}

spec fn follows(plan: Plan, line: Link, pair: Link) -> Bool {
  matches(plan, pair.source, pair.target)
    and pair.target != root
    and keeps_name(plan, pair)
    and stays_in_place(plan, pair) == stays_in_place(plan, line)
}

proof fn contents_follow_their_section(plan: Plan, line: Link, source: Id) {
  require plan.old_tree.is_section(line.source), matches(plan, line.source, line.target)
  require plan.old_tree.contains(line.source, source), source != line.source
  claim any target in 0..plan.new_tree.size() { follows(plan, line, Link { source, target }) }
  decreases source

  parent = plan.old_tree.parents[source]
  if parent == line.source {
    children_follow_their_section(plan, line, line, source)
  } else {
    contents_follow_their_section(plan, line, parent)
    prove every above in 0..plan.new_tree.size() {
      if follows(plan, line, Link { source: parent, target: above }) {
        any target in 0..plan.new_tree.size() { follows(plan, line, Link { source, target }) }
      }
    } by {
      children_follow_their_section(plan, line, Link { source: parent, target: above }, source)
    }
  }
}

proof fn children_follow_their_section(plan: Plan, line: Link, above: Link, source: Id) {
  require plan.old_tree.is_section(above.source), matches(plan, above.source, above.target)
  require plan.old_tree.children[above.source].has(source),
    stays_in_place(plan, above) == stays_in_place(plan, line)
  claim any target in plan.new_tree.children[above.target] {
    follows(plan, line, Link { source, target })
  }

  prove every target in plan.new_tree.children[above.target] {
    if keeps_name(plan, Link { source, target }) and matches(plan, source, target) {
      follows(plan, line, Link { source, target })
    }
  } by {
    prove plan.old_tree.is_leaf(source) == plan.new_tree.is_leaf(target)
  }
}
