// Works out what each link means: a rename, a move, a split or a merge.
import ./plan { Link, Plan }
import ./tree { Id, Tree, root }

pub type Change = unchanged | rename | move | split | merge | split_and_merge

// The sections that stayed in their place, perhaps under a new name. A link between the children
// of two such counterparts is no move, however much their paths differ.
pub type Counterparts { of_old: Map<Id, Id> }

// Two sections are counterparts if their parents are, and they have the same name. Failing that,
// they are if they share most of their links, and neither has a namesake to be paired with.
pub fn Counterparts.new(plan: Plan) -> Counterparts {
  old_tree = plan.old_tree
  new_tree = plan.new_tree
  heirs = find_heirs(plan)

  var of_old = Map.of_pairs([(root, root)])
  for id in 1..old_tree.size() {
    if old_tree.is_leaf(id) { continue }
    old_parent = old_tree.parents[id]
    new_parent = of_old.get(old_parent) else continue
    if section_named(new_tree, new_parent, old_tree.names[id]) is some(namesake) {
      of_old[id] = namesake
    } else if heirs.get(id) is some(heir)
        and new_tree.parents[heir] == new_parent
        and section_named(old_tree, old_parent, new_tree.names[heir]) is none {
      of_old[id] = heir
    }
  }

  Counterparts { of_old }
}

fn section_named(tree: Tree, parent: Id, name: Str) -> Id? {
  id = try tree.child_named(parent, name)
  if tree.is_leaf(id) { none } else { id }
}

// Pairs each old section with the new one at its depth that shares over half of the links of each.
fn find_heirs(plan: Plan) -> Map<Id, Id> {
  var leaving = List.filled(plan.old_tree.size(), 0)
  var arriving = List.filled(plan.new_tree.size(), 0)
  var shared = Map<(Id, Id), Int>()
  for link in plan.links {
    old_sections = plan.old_tree.lineage(plan.old_tree.parents[link.source])
    new_sections = plan.new_tree.lineage(plan.new_tree.parents[link.target])
    for section in new_sections { arriving[section] += 1 }
    for depth, section in old_sections {
      leaving[section] += 1
      if new_sections.get(depth) is some(across) { shared.increment((section, across)) }
    }
  }

  var heirs = Map<Id, Id>()
  for (source, target), count in shared {
    if 2 * count > max(leaving[source], arriving[target]) { heirs[source] = target }
  }

  heirs
}

// Says what happened between an old category and a new one, which may be two whole sections.
pub fn Counterparts.change(self, plan: Plan, link: Link) -> Change {
  // Contents that go from a section to its sibling have moved, even if they all go together.
  same_place = if plan.old_tree.is_leaf(link.source) {
    @of_old.get(plan.old_tree.parents[link.source]) == plan.new_tree.parents[link.target]
  } else {
    @of_old.get(link.source) == link.target
  }

  classify(
    splits: plan.targets[link.source].size > 1,
    merges: plan.sources[link.target].size > 1,
    same_place: same_place,
    same_name: plan.old_tree.names[link.source] == plan.new_tree.names[link.target],
  )
}

table classify(splits: Bool, merges: Bool, same_place: Bool, same_name: Bool) -> Change {
  true  | true  | _     | _     => :split_and_merge
  true  | false | _     | _     => :split
  false | true  | _     | _     => :merge
  false | false | false | _     => :move
  false | false | true  | false => :rename
  false | false | true  | true  => :unchanged
}

// Lists the sections that stayed in their place under a new name.
pub fn Counterparts.renamed_sections(self, plan: Plan) -> List<Link> {
  @of_old
    .map((source, target) => Link { source, target })
    .filter(pair => plan.old_tree.names[pair.source] != plan.new_tree.names[pair.target])
}
