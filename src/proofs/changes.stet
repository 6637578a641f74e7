// Why counting along each link's two lineages finds the sections that share most of their links.
part of changes

spec fn are_level_sections(plan: Plan, source: Id, target: Id) -> Bool {
  plan.old_tree.is_section(source)
    and plan.new_tree.is_section(target)
    and plan.old_tree.depth(source) == plan.new_tree.depth(target)
}

spec fn is_heir(plan: Plan, source: Id, target: Id) -> Bool {
  are_level_sections(plan, source, target) and share_most_links(plan, source, target)
}

spec fn are_heirs(plan: Plan, heirs: Map<Id, Id>) -> Bool {
  every source: Id {
    every target: Id {
      (heirs.get(source) == target) == is_heir(plan, source, target)
    }
  }
}

spec fn Traffic.counts(self, plan: Plan, links: [Link]) -> Bool {
  @leaving.size == plan.old_tree.size()
    and @arriving.size == plan.new_tree.size()
    and (every source, count in @leaving {
      if plan.old_tree.is_section(source) { count == links_leaving(plan, links, source) }
    })
    and (every target, count in @arriving {
      if plan.new_tree.is_section(target) { count == links_arriving(plan, links, target) }
    })
    and every source: Id {
      every target: Id {
        if are_level_sections(plan, source, target) {
          (@shared.get((source, target)) else 0) == links_between(plan, links, source, target)
        } else {
          not @shared.has((source, target))
        }
      }
    }
}

spec fn are_level(sources: [Id], targets: [Id], count: Int, source: Id, target: Id) -> Bool {
  any at in 0..min(count, min(sources.size, targets.size)) {
    sources[at] == source and targets[at] == target
  }
}

spec fn pairs_are_added(
  before: Map<(Id, Id), Int>,
  after: Map<(Id, Id), Int>,
  sources: [Id],
  targets: [Id],
  count: Int,
) -> Bool {
  every source: Id {
    every target: Id {
      if are_level(sources, targets, count, source, target) {
        after.get((source, target)) is some(total)
          and total == (before.get((source, target)) else 0) + 1
      } else {
        after.get((source, target)) == before.get((source, target))
      }
    }
  }
}

proof fn same_sections_are_level(plan: Plan, source: Id, target: Id) {
  require is_same_section(plan, source, target)
  claim plan.old_tree.depth(source) == plan.new_tree.depth(target)
  decreases source

  if source != root {
    same_sections_are_level(plan, plan.old_tree.parents[source], plan.new_tree.parents[target])
  }
}

// Two sections that each have most of the links from a third share one, and so are the same.
proof fn one_heir(plan: Plan, source: Id, a: Id, b: Id) {
  require is_heir(plan, source, a), is_heir(plan, source, b)
  claim a == b

  if a != b {
    prove every link in plan.links {
      not (plan.new_tree.contains(a, link.target) and plan.new_tree.contains(b, link.target))
    } by {
      if plan.new_tree.contains(a, link.target) and plan.new_tree.contains(b, link.target) {
        sections_nest(plan.new_tree, a, b, link.target)
        if plan.new_tree.contains(a, b) {
          contents_are_deeper(plan.new_tree, a, b)
        } else {
          contents_are_deeper(plan.new_tree, b, a)
        }
      }
    }

    prove links_between(plan, plan.links, source, a) + links_between(plan, plan.links, source, b)
      <= links_leaving(plan, plan.links, source)
  }
}
