// What the colors mean, and how much of each change the whole plan has, collapsed or not.
import ./changes { Change, Counterparts, is_renamed_section, what_happened }
import ./plan { Link, Plan }
import ./tree { Id, Tree, root }

pub data Entry { change: Change, text: Text }

type Tally { unchanged: Int, renames: Int, moves: Int, splits: Int, merges: Int, has_both: Bool }

// A split or a merge counts once, however many links it has. Renames include those of sections.
fn Tally.new(plan: Plan, counterparts: Counterparts) -> Tally {
  proved require counterparts.are_of(plan)
  claim result.unchanged == links_of_kind(plan, :unchanged)
  claim result.renames
    == links_of_kind(plan, :rename)
      + range_list(0, plan.old_tree.size()).count(id => is_renamed(plan, id))
  claim result.moves == links_of_kind(plan, :move)
  claim result.splits == range_list(0, plan.old_tree.size())
    .count(id => plan.links.count(link => link.source == id) > 1)
  claim result.merges == range_list(0, plan.new_tree.size())
    .count(id => plan.links.count(link => link.target == id) > 1)
  claim result.has_both == any link in plan.links { what_happened(plan, link) is :split_and_merge }

  changes = plan.links.map(link => counterparts.change(plan, link))
  renamed = counterparts.renamed_sections(plan)
  proof count_sources(renamed, plan.old_tree.size())
  proof count_same(
    range_list(0, plan.old_tree.size()),
    id => is_renamed(plan, id),
    id => renamed.any(pair => pair.source == id),
  )
  Tally {
    unchanged: changes.count(change => change is :unchanged),
    renames: changes.count(change => change is :rename) + renamed.size,
    moves: changes.count(change => change is :move),
    splits: plan.targets.count(targets => targets.size > 1),
    merges: plan.sources.count(sources => sources.size > 1),
    has_both: changes.has(:split_and_merge),
  }
}

spec fn links_of_kind(plan: Plan, change: Change) -> Int {
  plan.links.count(link => what_happened(plan, link) == change)
}

spec fn is_renamed(plan: Plan, id: Int) -> Bool {
  any pair: Link { pair.source == id and is_renamed_section(plan, pair) }
}

proof fn count_sources(pairs: [Link], size: Int) {
  require pairs.all_distinct(pair => pair.source), every pair in pairs { pair.source < size }
  claim pairs.size == range_list(0, size).count(id => pairs.any(pair => pair.source == id))

  if pairs.last() is some(last) {
    rest = pairs[..pairs.size - 1]
    count_sources(rest, size)
    count_differs_at(
      range_list(0, size),
      last.source,
      id => pairs.any(pair => pair.source == id),
      id => rest.any(pair => pair.source == id),
    )
  }
}

pub fn entries(plan: Plan, counterparts: Counterparts) -> List<Entry> {
  proved require counterparts.are_of(plan)

  tally = Tally(plan, counterparts)
  var listed: List<Entry> = [
    Entry { change: :unchanged, text: "{tally.unchanged.with_commas()} unchanged" },
    Entry { change: :rename, text: tally.renames.with_noun("rename", "renames") },
    Entry { change: :move, text: tally.moves.with_noun("move", "moves") },
    Entry { change: :split, text: tally.splits.with_noun("split", "splits") },
    Entry { change: :merge, text: tally.merges.with_noun("merge", "merges") },
  ]
  if tally.has_both {
    listed.push(Entry { change: :split_and_merge, text: "split and merge" })
  }

  listed
}

pub fn old_caption(plan: Plan) -> Text {
  dropped = count_ids(plan.old_tree.size(), id => plan.is_dropped(id))
  "{leaf_count(plan.old_tree)}, {dropped.with_commas()} with no destination"
}

pub fn new_caption(plan: Plan) -> Text {
  added = count_ids(plan.new_tree.size(), id => plan.is_added(id))
  "{leaf_count(plan.new_tree)}, {added.with_commas()} new"
}

fn leaf_count(tree: Tree) -> Text { tree.leaf_counts()[root].with_noun("category", "categories") }

fn count_ids(size: Size, passes: fn(Id) -> Bool) -> Int {
  var count = 0
  for id in 0..size {
    if passes(id) { count += 1 }
  }

  count
}
