// Why counting along each link's two lineages finds the sections that share most of their links.
part of changes

spec fn are_level_sections(plan: Plan, source: Id, target: Id) -> Bool {
  plan.old_tree.is_section(source)
    and plan.new_tree.is_section(target)
    and plan.old_tree.depth(source) == plan.new_tree.depth(target)
}

spec fn is_heir(plan: Plan, source: Id, target: Id) -> Bool {
  are_level_sections(plan, source, target)
    and share_most_links(plan, source, target)
    and half_keep_their_depth(plan, source, target)
}

spec fn are_heirs(plan: Plan, heirs: Map<Id, Id>) -> Bool {
  every source: Id {
    every target: Id {
      (heirs.get(source) == target) == is_heir(plan, source, target)
    }
  }
}

spec fn Traffic.counts(self, plan: Plan, links: [Link]) -> Bool {
  @leaving.size == plan.old_tree.size()
    and @arriving.size == plan.new_tree.size()
    and (every source, count in @leaving {
      if plan.old_tree.is_section(source) { count == links_leaving(plan, links, source) }
    })
    and (every target, count in @arriving {
      if plan.new_tree.is_section(target) { count == links_arriving(plan, links, target) }
    })
    and every source: Id {
      every target: Id {
        if are_level_sections(plan, source, target) {
          (@shared.get((source, target)) else 0) == links_between(plan, links, source, target)
            and (@keeping_depth.get((source, target)) else 0)
              == links_keeping_depth(plan, links, source, target)
        } else {
          not @shared.has((source, target))
        }
      }
    }
}

spec fn are_level(sources: [Id], targets: [Id], count: Int, source: Id, target: Id) -> Bool {
  any at in 0..min(count, min(sources.size, targets.size)) {
    sources[at] == source and targets[at] == target
  }
}

spec fn pairs_are_added(
  before: Map<(Id, Id), Int>,
  after: Map<(Id, Id), Int>,
  sources: [Id],
  targets: [Id],
  count: Int,
) -> Bool {
  every source: Id {
    every target: Id {
      if are_level(sources, targets, count, source, target) {
        after.get((source, target)) is some(total)
          and total == (before.get((source, target)) else 0) + 1
      } else {
        after.get((source, target)) == before.get((source, target))
      }
    }
  }
}

proof fn same_sections_are_level(plan: Plan, source: Id, target: Id) {
  require is_same_section(plan, source, target)
  claim plan.old_tree.depth(source) == plan.new_tree.depth(target)
  decreases source

  if source != root {
    same_sections_are_level(plan, plan.old_tree.parents[source], plan.new_tree.parents[target])
  }
}

// Two sections that each have most of the links from a third share one, and so are the same.
proof fn one_heir(plan: Plan, source: Id, a: Id, b: Id) {
  require is_heir(plan, source, a), is_heir(plan, source, b)
  claim a == b

  if a != b {
    prove every link in plan.links {
      not (plan.new_tree.contains(a, link.target) and plan.new_tree.contains(b, link.target))
    } by {
      level_sections_share_nothing(plan.new_tree, a, b, link.target)
    }

    prove links_between(plan, plan.links, source, a) + links_between(plan, plan.links, source, b)
      <= links_leaving(plan, plan.links, source)
  }
}

proof fn fans_are_counted(plan: Plan, link: Link) {
  require plan.links.has(link) or matches(plan, link.source, link.target)
  claim (plan.targets[link.source].size > 1)
    == any other in plan.links { other.source == link.source and other.target != link.target }
  claim (plan.sources[link.target].size > 1)
    == any other in plan.links { other.target == link.target and other.source != link.source }
}

proof fn kept_sections_are_the_same(plan: Plan, pair: Link) {
  require keeps_path(plan, pair),
    not plan.old_tree.is_leaf(pair.source),
    not plan.new_tree.is_leaf(pair.target)
  claim is_same_section(plan, pair.source, pair.target)
  decreases pair.source

  if pair.source != root { kept_sections_are_the_same(plan, parents_of(plan, pair)) }
}

proof fn sections_above_keep_their_path(plan: Plan, above: Link, pair: Link) {
  require keeps_path(plan, pair), stands_for(plan, above, pair)
  require plan.old_tree.depth(pair.source) - plan.old_tree.depth(above.source)
    == plan.new_tree.depth(pair.target) - plan.new_tree.depth(above.target)
  claim keeps_path(plan, above)
  decreases pair.source

  contents_are_deeper(plan.old_tree, above.source, pair.source)
  contents_are_deeper(plan.new_tree, above.target, pair.target)
  if pair != above {
    sections_above_keep_their_path(plan, above, parents_of(plan, pair))
  }
}

proof fn same_sections_keep_their_path(plan: Plan, pair: Link, link: Link) {
  require is_same_section(plan, pair.source, pair.target), stands_for(plan, pair, link)
  claim keeps_path(plan, pair) or any above: Link {
    is_renamed_section(plan, above) and stands_for(plan, above, link)
  }

  decreases pair.source

  if pair.source != root and not is_renamed_section(plan, pair) {
    parents = parents_of(plan, pair)
    containing_is_transitive(plan.old_tree, parents.source, pair.source, link.source)
    containing_is_transitive(plan.new_tree, parents.target, pair.target, link.target)
    same_sections_keep_their_path(plan, parents, link)
  }
}

spec fn follows(plan: Plan, line: Link, pair: Link) -> Bool {
  matches(plan, pair.source, pair.target)
    and pair.target != root
    and keeps_name(plan, pair)
    and stays_in_place(plan, pair) == stays_in_place(plan, line)
}

proof fn contents_follow_their_section(plan: Plan, line: Link, source: Id) {
  require plan.old_tree.is_section(line.source), matches(plan, line.source, line.target)
  require plan.old_tree.contains(line.source, source), source != line.source
  claim any target in 0..plan.new_tree.size() { follows(plan, line, Link { source, target }) }
  decreases source

  parent = plan.old_tree.parents[source]
  if parent == line.source {
    children_follow_their_section(plan, line, line, source)
  } else {
    contents_follow_their_section(plan, line, parent)
    prove every above in 0..plan.new_tree.size() {
      if follows(plan, line, Link { source: parent, target: above }) {
        any target in 0..plan.new_tree.size() { follows(plan, line, Link { source, target }) }
      }
    } by {
      children_follow_their_section(plan, line, Link { source: parent, target: above }, source)
    }
  }
}

proof fn children_follow_their_section(plan: Plan, line: Link, above: Link, source: Id) {
  require plan.old_tree.is_section(above.source), matches(plan, above.source, above.target)
  require plan.old_tree.children[above.source].has(source),
    stays_in_place(plan, above) == stays_in_place(plan, line)
  claim any target in plan.new_tree.children[above.target] {
    follows(plan, line, Link { source, target })
  }

  prove every target in plan.new_tree.children[above.target] {
    if keeps_name(plan, Link { source, target }) and matches(plan, source, target) {
      follows(plan, line, Link { source, target })
    }
  } by {
    prove plan.old_tree.is_leaf(source) == plan.new_tree.is_leaf(target)
  }
}

// A section that matches another can only be renamed to that one. The two that are renamed share a
// link that keeps its depth, and it runs between the two that match, so all four are at one depth.
proof fn renamed_to_its_match(plan: Plan, line: Link, pair: Link) {
  require plan.old_tree.is_section(line.source), matches(plan, line.source, line.target)
  require is_renamed_section(plan, pair), pair.source == line.source or pair.target == line.target
  claim pair == line

  same_sections_are_level(plan, pair.source, pair.target)
  prove every link in plan.links {
    if stands_for(plan, pair, link)
        and plan.old_tree.depth(link.source) == plan.new_tree.depth(link.target) {
      pair == line
    }
  } by {
    links_stay_within(plan, line, link)
    level_sections_share_nothing(plan.old_tree, pair.source, line.source, link.source)

    // The new tree goes the same way.
    level_sections_share_nothing(plan.new_tree, pair.target, line.target, link.target)
  }
}

// These two match, and each is as far down in its end of the line as the other.
pub spec fn matches_within(plan: Plan, line: Link, source: Id, target: Id) -> Bool {
  matches(plan, source, target)
    and plan.old_tree.contains(line.source, source)
    and plan.new_tree.contains(line.target, target)
    and plan.old_tree.depth(source) - plan.old_tree.depth(line.source)
      == plan.new_tree.depth(target) - plan.new_tree.depth(line.target)
}

pub proof fn links_stay_within(plan: Plan, line: Link, link: Link) {
  require matches(plan, line.source, line.target), plan.links.has(link)
  claim if plan.old_tree.contains(line.source, link.source)
      or plan.new_tree.contains(line.target, link.target) {
    matches_within(plan, line, link.source, link.target)
  }

  if plan.old_tree.contains(line.source, link.source) {
    old_contents_match(plan, line, link.source)
  } else if plan.new_tree.contains(line.target, link.target) {
    new_contents_match(plan, line, link.target)
    prove every source in 0..plan.old_tree.size() {
      if matches(plan, source, link.target) { source == link.source }
    }
  }
}

proof fn old_contents_match(plan: Plan, line: Link, source: Id) {
  require matches(plan, line.source, line.target), plan.old_tree.contains(line.source, source)
  claim any target in 0..plan.new_tree.size() { matches_within(plan, line, source, target) }
  decreases source

  if source == line.source {
    prove matches_within(plan, line, source, line.target)
  } else {
    parent = plan.old_tree.parents[source]
    old_contents_match(plan, line, parent)
    prove every above in 0..plan.new_tree.size() {
      if matches_within(plan, line, parent, above) {
        any target in plan.new_tree.children[above] { matches_within(plan, line, source, target) }
      }
    }
  }
}

proof fn new_contents_match(plan: Plan, line: Link, target: Id) {
  require matches(plan, line.source, line.target), plan.new_tree.contains(line.target, target)
  claim any source in 0..plan.old_tree.size() { matches_within(plan, line, source, target) }
  decreases target

  if target == line.target {
    prove matches_within(plan, line, line.source, target)
  } else {
    parent = plan.new_tree.parents[target]
    new_contents_match(plan, line, parent)
    prove every above in 0..plan.old_tree.size() {
      if matches_within(plan, line, above, parent) {
        any source in plan.old_tree.children[above] { matches_within(plan, line, source, target) }
      }
    }
  }
}
