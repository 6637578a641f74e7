// A reorganization: the two trees, and the links between their leaves.
import ./tree { Id, Tree, root }

// Joins a category of the old tree to one of the new tree.
pub data Link { source: Id, target: Id }

pub type Plan {
  pub readonly old_tree: Tree,
  pub readonly new_tree: Tree,
  pub readonly links: List<Link>,
  pub readonly targets: List<List<Id>>,  // for each old category
  pub readonly sources: List<List<Id>>,  // for each new category
}
  claim @targets.size == @old_tree.size() and @sources.size == @new_tree.size()
  // `targets` and `sources` say just what `links` does.
  claim every link in @links {
    link.source < @targets.size
      and link.target < @sources.size
      and @targets[link.source].has(link.target)
      and @sources[link.target].has(link.source)
  }
  claim every source in 0..@targets.size {
    every target in @targets[source] { @links.has(Link { source, target }) }
  }
  claim every target in 0..@sources.size {
    every source in @sources[target] { @links.has(Link { source, target }) }
  }
  claim every source, targets in @targets {
    targets.size == @links.count(link => link.source == source)
  }
  claim every target, sources in @sources {
    sources.size == @links.count(link => link.target == target)
  }
  // Each link joins two leaves, and is listed once.
  claim every link in @links {
    link.source != root
      and link.target != root
      and @old_tree.is_leaf(link.source)
      and @new_tree.is_leaf(link.target)
  }
  claim @links.all_distinct(link => link)
  claim every targets in @targets { targets.all_distinct(target => target) }

pub fn Plan.new(take old_tree: Tree, take new_tree: Tree) -> Plan {
  targets = List.filled(old_tree.size(), List<Id>())
  sources = List.filled(new_tree.size(), List<Id>())
  Plan { old_tree, new_tree, links: [], targets, sources }
}

// Adds a link, unless the plan has it already.
pub fn Plan.add(edit self, link: Link) {
  require root < link.source < @targets.size and root < link.target < @sources.size
  require @old_tree.is_leaf(link.source) and @new_tree.is_leaf(link.target)
  claim @links == if (old @links).has(link) { old @links } else { old @links + [link] }

  if @targets[link.source].has(link.target) { return }
  @links.push(link)
  @targets[link.source].push(link.target)
  @sources[link.target].push(link.source)
}

// An old leaf that no link starts from has no destination, and is called dropped. This is the
// claims' definition, which has to stay apart from the `Plan.is_dropped` that it checks.
pub spec fn has_no_destination(plan: Plan, id: Int) -> Bool {
  0 <= id < plan.old_tree.size()
    and plan.old_tree.is_leaf(id)
    and not plan.links.any(link => link.source == id)
}

pub fn Plan.is_dropped(self, source: Id) -> Bool {
  claim result == has_no_destination(self, source)

  @old_tree.is_leaf(source) and @targets[source].is_empty()
}

pub fn Plan.count_dropped(self) -> Int {
  var count = 0
  for id in 0..@old_tree.size() {
    if @is_dropped(id) { count += 1 }
  }

  count
}

// Whether this new category is a leaf that nothing goes to.
pub fn Plan.is_added(self, target: Id) -> Bool {
  @new_tree.is_leaf(target) and @sources[target].is_empty()
}
