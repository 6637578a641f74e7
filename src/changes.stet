// Works out what each link means: a rename, a move, a split or a merge.
part proofs/changes

import ./diagram { stands_for }
import ./plan { Link, Plan }
import ./twins { matches }
import ./tree {
  Id, Tree, containing_is_transitive, contents_are_deeper, leaves_contain_nothing,
  level_sections_share_nothing, root,
}

pub type Change = unchanged | rename | move | split | merge | split_and_merge

// The sections that stayed in their place, perhaps under a new name. A link between the children
// of two such counterparts is no move, however much their paths differ.
pub type Counterparts { pub readonly of_old: Map<Id, Id> }

// Two sections are counterparts if their parents are, and they have the same name. Failing that,
// they are if they share most of their links, at least half of those keep their depth, and neither
// has a namesake to be paired with.
pub spec fn is_same_section(plan: Plan, source: Id, target: Id) -> Bool {
  decreases source

  if source == root or target == root { return source == target }
  if not (plan.old_tree.is_section(source) and plan.new_tree.is_section(target)) { return false }
  (old_parent, old_name) = (plan.old_tree.parents[source], plan.old_tree.names[source])
  (new_parent, new_name) = (plan.new_tree.parents[target], plan.new_tree.names[target])
  is_same_section(plan, old_parent, new_parent)
    and (old_name == new_name
      or (share_most_links(plan, source, target)
        and half_keep_their_depth(plan, source, target)
        and not has_section_named(plan.new_tree, new_parent, old_name)
        and not has_section_named(plan.old_tree, old_parent, new_name)))
}

spec fn has_section_named(tree: Tree, parent: Id, name: Str) -> Bool {
  any id in 1..tree.size() {
    tree.parents[id] == parent and tree.names[id] == name and not tree.is_leaf(id)
  }
}

spec fn share_most_links(plan: Plan, source: Id, target: Id) -> Bool {
  shared = links_between(plan, plan.links, source, target)
  2 * shared > links_leaving(plan, plan.links, source)
    and 2 * shared > links_arriving(plan, plan.links, target)
}

spec fn half_keep_their_depth(plan: Plan, source: Id, target: Id) -> Bool {
  2 * links_keeping_depth(plan, plan.links, source, target)
    >= links_between(plan, plan.links, source, target)
}

spec fn links_leaving(plan: Plan, links: [Link], source: Id) -> Int {
  links.count(link => plan.old_tree.contains(source, link.source))
}

spec fn links_arriving(plan: Plan, links: [Link], target: Id) -> Int {
  links.count(link => plan.new_tree.contains(target, link.target))
}

spec fn links_between(plan: Plan, links: [Link], source: Id, target: Id) -> Int {
  links.count(
    link => plan.old_tree.contains(source, link.source)
      and plan.new_tree.contains(target, link.target)
  )
}

spec fn links_keeping_depth(plan: Plan, links: [Link], source: Id, target: Id) -> Int {
  links.count(
    link => plan.old_tree.contains(source, link.source)
      and plan.new_tree.contains(target, link.target)
      and plan.old_tree.depth(link.source) == plan.new_tree.depth(link.target)
  )
}

pub spec fn Counterparts.are_of(self, plan: Plan) -> Bool {
  every source: Id {
    every target: Id {
      (@of_old.get(source) == target) == is_same_section(plan, source, target)
    }
  }
}

pub fn Counterparts.new(plan: Plan) -> Counterparts {
  claim result.are_of(plan)

  heirs = find_heirs(plan)
  var of_old = Map.of_pairs([(root, root)])
  for id in 1..plan.old_tree.size() {
    invariant every source: Id {
      every target: Id {
        (of_old.get(source) == target) == (source < id and is_same_section(plan, source, target))
      }
    }

    if plan.old_tree.is_leaf(id) { continue }
    new_parent = of_old.get(plan.old_tree.parents[id]) else continue
    if counterpart(plan, id, new_parent, heirs) is some(target) { of_old[id] = target }
  }

  Counterparts { of_old }
}

// Looks for a section's counterpart among the children of its parent's.
fn counterpart(plan: Plan, source: Id, new_parent: Id, heirs: Map<Id, Id>) -> Id? {
  proved require plan.old_tree.is_section(source) and are_heirs(plan, heirs)
  proved require every target: Id {
    is_same_section(plan, plan.old_tree.parents[source], target) == (target == new_parent)
  }

  claim every target: Id { (result == target) == is_same_section(plan, source, target) }

  old_tree = plan.old_tree
  new_tree = plan.new_tree
  proof same_sections_are_level(plan, old_tree.parents[source], new_parent)
  if section_named(new_tree, new_parent, old_tree.names[source]) is some(namesake) {
    return namesake
  }

  heir = try heirs.get(source)
  if new_tree.parents[heir] != new_parent { return none }
  if section_named(old_tree, old_tree.parents[source], new_tree.names[heir]) is none {
    heir
  } else {
    none
  }
}

fn section_named(tree: Tree, parent: Id, name: Str) -> Id? {
  claim (result is not none) == has_section_named(tree, parent, name)
  claim every id: Id {
    (result == id)
      == (tree.is_section(id) and tree.parents[id] == parent and tree.names[id] == name)
  }

  id = try tree.child_named(parent, name)
  if tree.is_leaf(id) { none } else { id }
}

// How many links leave each old section, arrive in each new one, and join each two at one depth.
type Traffic {
  leaving: List<Int>,
  arriving: List<Int>,
  shared: Map<(Id, Id), Int>,
  keeping_depth: Map<(Id, Id), Int>,  // of the shared ones
}

fn count_traffic(plan: Plan) -> Traffic {
  claim result.counts(plan, plan.links)

  var traffic = Traffic {
    leaving: List.filled(plan.old_tree.size(), 0),
    arriving: List.filled(plan.new_tree.size(), 0),
    shared: Map(),
    keeping_depth: Map(),
  }

  for at, link in plan.links { traffic.add(plan, link, proof_only(plan.links[..at])) }

  traffic
}

fn Traffic.add(edit self, plan: Plan, link: Link, done: ProofOnly<[Link]>) {
  proved require plan.links.has(link) and @counts(plan, done)
  claim @counts(plan, done + [link])

  old_sections = plan.old_tree.lineage(plan.old_tree.parents[link.source])
  new_sections = plan.new_tree.lineage(plan.new_tree.parents[link.target])
  prove old_sections.all_distinct(id => id) and new_sections.all_distinct(id => id)
  add_one(edit @leaving, old_sections)
  add_one(edit @arriving, new_sections)
  add_one_to_pairs(edit @shared, old_sections, new_sections)
  if old_sections.size == new_sections.size {
    add_one_to_pairs(edit @keeping_depth, old_sections, new_sections)
  }

  prove every source in 1..plan.old_tree.size() {
    old_sections.has(source)
      == (plan.old_tree.is_section(source) and plan.old_tree.contains(source, link.source))
  } by {
    leaves_contain_nothing(plan.old_tree, source, plan.old_tree.parents[link.source])
  }

  prove every target in 1..plan.new_tree.size() {
    new_sections.has(target)
      == (plan.new_tree.is_section(target) and plan.new_tree.contains(target, link.target))
  } by {
    leaves_contain_nothing(plan.new_tree, target, plan.new_tree.parents[link.target])
  }

  prove every source: Id {
    every target: Id {
      are_level(old_sections, new_sections, old_sections.size, source, target)
        == (are_level_sections(plan, source, target)
          and old_sections.has(source)
          and new_sections.has(target))
    }
  }
}

fn add_one(edit counts: List<Int>, ids: [Id]) {
  proved require ids.all_distinct(id => id)
  claim counts.size == (old counts).size
    and every id, count in counts { count == (old counts)[id] + Int(ids.has(id)) }

  for id in ids { counts[id] += 1 }
}

fn add_one_to_pairs(edit counts: Map<(Id, Id), Int>, sources: [Id], targets: [Id]) {
  proved require sources.all_distinct(id => id)
  claim pairs_are_added(old counts, counts, sources, targets, sources.size)

  for at, source in sources {
    invariant pairs_are_added(old counts, counts, sources, targets, at)

    if targets.get(at) is some(target) { counts.get_or_insert((source, target), 0) += 1 }
  }
}

// Pairs each old section with the new one at its depth that shares over half of the links of each,
// if at least half of those keep their depth.
fn find_heirs(plan: Plan) -> Map<Id, Id> {
  claim are_heirs(plan, result)

  traffic = count_traffic(plan)
  var heirs = Map<Id, Id>()
  for (source, target), count in traffic.shared {
    invariant every a: Id {
      every b: Id {
        (heirs.get(a) == b) == (not _rest.has((a, b)) and is_heir(plan, a, b))
      }
    }

    inherits = 2 * count > max(traffic.leaving[source], traffic.arriving[target])
      and 2 * (traffic.keeping_depth.get((source, target)) else 0) >= count
    prove inherits == is_heir(plan, source, target)
    prove every other: Id {
      if is_heir(plan, source, target) and is_heir(plan, source, other) { other == target }
    } by {
      one_heir(plan, source, target, other)
    }

    if inherits { heirs[source] = target }
  }

  heirs
}

// What happened to a link, or to two matching sections. A split or a merge comes before all else.
pub spec fn what_happened(plan: Plan, link: Link) -> Change {
  opaque

  splits = any other in plan.links { other.source == link.source and other.target != link.target }
  merges = any other in plan.links { other.target == link.target and other.source != link.source }
  if splits {
    return if merges { :split_and_merge } else { :split }
  }

  if merges { return :merge }
  if not stays_in_place(plan, link) { return :move }
  if keeps_name(plan, link) { :unchanged } else { :rename }
}

spec fn stays_in_place(plan: Plan, link: Link) -> Bool {
  if plan.old_tree.is_section(link.source) {
    return is_same_section(plan, link.source, link.target)
  }

  link.source < plan.old_tree.size()
    and link.target < plan.new_tree.size()
    and is_same_section(
      plan,
      plan.old_tree.parents[link.source],
      plan.new_tree.parents[link.target],
    )
}

pub spec fn keeps_name(plan: Plan, link: Link) -> Bool {
  plan.old_tree.names.get(link.source) == plan.new_tree.names.get(link.target)
}

// Says what happened between an old category and a new one, which may be two whole sections.
pub fn Counterparts.change(self, plan: Plan, link: Link) -> Change {
  proved require @are_of(plan)
  proved require link.source != root
    and (plan.links.has(link) or matches(plan, link.source, link.target))
  claim result == what_happened(plan, link)

  proof fans_are_counted(plan, link)

  // Contents that go from a section to its sibling have moved, even if they all go together.
  same_place = if plan.old_tree.is_leaf(link.source) {
    @of_old.get(plan.old_tree.parents[link.source]) == plan.new_tree.parents[link.target]
  } else {
    @of_old.get(link.source) == link.target
  }

  classify(
    splits: plan.targets[link.source].size > 1,
    merges: plan.sources[link.target].size > 1,
    same_place: same_place,
    same_name: plan.old_tree.names[link.source] == plan.new_tree.names[link.target],
  )
}

table classify(splits: Bool, merges: Bool, same_place: Bool, same_name: Bool) -> Change {
  true  | true  | _     | _     => :split_and_merge
  true  | false | _     | _     => :split
  false | true  | _     | _     => :merge
  false | false | false | _     => :move
  false | false | true  | false => :rename
  false | false | true  | true  => :unchanged
}

pub spec fn is_renamed_section(plan: Plan, pair: Link) -> Bool {
  opaque

  is_same_section(plan, pair.source, pair.target) and not keeps_name(plan, pair)
}

// Lists the sections that stayed in their place under a new name.
pub fn Counterparts.renamed_sections(self, plan: Plan) -> List<Link> {
  proved require @are_of(plan)
  claim result.all_distinct(pair => pair.source)
  claim every pair: Link { result.has(pair) == is_renamed_section(plan, pair) }

  @of_old
    .map((source, target) => Link { source, target })
    .filter(pair => plan.old_tree.names[pair.source] != plan.new_tree.names[pair.target])
}

pub spec fn keeps_path(plan: Plan, link: Link) -> Bool {
  decreases link.source

  if link.source >= plan.old_tree.size() or link.target >= plan.new_tree.size() { return false }
  if link.source == root or link.target == root { return link.source == link.target }
  keeps_name(plan, link) and keeps_path(plan, parents_of(plan, link))
}

spec fn parents_of(plan: Plan, link: Link) -> Link {
  Link {
    source: plan.old_tree.parents.get(link.source) else root,
    target: plan.new_tree.parents.get(link.target) else root,
  }
}

// A merchandiser is never sent after a move or a rename of a category whose path is the same.
pub proof fn a_kept_path_is_no_move(plan: Plan, link: Link) {
  require plan.links.has(link), keeps_path(plan, link)
  claim what_happened(plan, link) is not :move | :rename

  kept_sections_are_the_same(plan, parents_of(plan, link))
}

// A gray line hides no change of path, except a section's rename, which is blue.
pub proof fn unchanged_keeps_its_path(plan: Plan, link: Link) {
  require plan.links.has(link), what_happened(plan, link) is :unchanged
  claim keeps_path(plan, link) or any pair: Link {
    is_renamed_section(plan, pair) and stands_for(plan, pair, link)
  }

  same_sections_keep_their_path(plan, parents_of(plan, link), link)
}

// A collapsed section's line hides no change. If it's a move, so is each link in it, and otherwise
// each of those is unchanged.
pub proof fn collapsing_hides_no_change(plan: Plan, line: Link, link: Link) {
  require plan.old_tree.is_section(line.source), matches(plan, line.source, line.target)
  require plan.links.has(link), stands_for(plan, line, link)
  claim what_happened(plan, line) is :unchanged | :rename | :move
  claim what_happened(plan, link)
    == if what_happened(plan, line) is :move { Change.move } else { Change.unchanged }

  contents_follow_their_section(plan, line, link.source)
}

// A collapsed section's line is gray if any link in it keeps its path.
pub proof fn a_kept_path_keeps_its_line_gray(plan: Plan, line: Link, link: Link) {
  require plan.old_tree.is_section(line.source), matches(plan, line.source, line.target)
  require plan.links.has(link), stands_for(plan, line, link), keeps_path(plan, link)
  claim what_happened(plan, line) is :unchanged

  links_stay_within(plan, line, link)
  sections_above_keep_their_path(plan, line, link)
  kept_sections_are_the_same(plan, line)
}

// A section that's found whole under its own name, as when it's only put inside a new one or lifted
// out of one, is renamed in neither tree.
pub proof fn a_regrouped_section_is_no_rename(plan: Plan, section: Link, pair: Link) {
  require plan.old_tree.is_section(section.source), matches(plan, section.source, section.target)
  require keeps_name(plan, section), pair.source == section.source or pair.target == section.target
  claim not is_renamed_section(plan, pair)

  if is_renamed_section(plan, pair) { renamed_to_its_match(plan, section, pair) }
}

// A collapsed section's label is blue, in either tree, only if its line is.
pub proof fn a_blue_label_has_a_blue_line(plan: Plan, line: Link, pair: Link) {
  require plan.old_tree.is_section(line.source), matches(plan, line.source, line.target)
  require is_renamed_section(plan, pair), pair.source == line.source or pair.target == line.target
  claim what_happened(plan, line) is :rename

  renamed_to_its_match(plan, line, pair)
}
