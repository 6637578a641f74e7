// What the colors mean, and how much of each change the whole plan has, collapsed or not.
import ./changes { Change, Counterparts }
import ./plan { Plan }
import ./tree { Id, Tree, root }

pub data Entry { change: Change, text: Text }

// A split or a merge counts once, however many links it has. Renames include those of sections.
pub fn entries(plan: Plan, counterparts: Counterparts) -> List<Entry> {
  proved require counterparts.are_of(plan)

  changes = plan.links.map(link => counterparts.change(plan, link))
  unchanged = changes.count(change => change is :unchanged)
  renames = changes.count(change => change is :rename) + counterparts.renamed_sections(plan).size
  moves = changes.count(change => change is :move)
  splits = plan.targets.count(targets => targets.size > 1)
  merges = plan.sources.count(sources => sources.size > 1)

  var listed: List<Entry> = [
    Entry { change: :unchanged, text: "{unchanged.with_commas()} unchanged" },
    Entry { change: :rename, text: renames.with_noun("rename", "renames") },
    Entry { change: :move, text: moves.with_noun("move", "moves") },
    Entry { change: :split, text: splits.with_noun("split", "splits") },
    Entry { change: :merge, text: merges.with_noun("merge", "merges") },
  ]
  if changes.has(:split_and_merge) {
    listed.push(Entry { change: :split_and_merge, text: "split and merge" })
  }

  listed
}

pub fn old_caption(plan: Plan) -> Text {
  dropped = count_ids(plan.old_tree.size(), id => plan.is_dropped(id))
  "{leaf_count(plan.old_tree)}, {dropped.with_commas()} with no destination"
}

pub fn new_caption(plan: Plan) -> Text {
  added = count_ids(plan.new_tree.size(), id => plan.is_added(id))
  "{leaf_count(plan.new_tree)}, {added.with_commas()} new"
}

fn leaf_count(tree: Tree) -> Text { tree.leaf_counts()[root].with_noun("category", "categories") }

fn count_ids(size: Size, passes: fn(Id) -> Bool) -> Int {
  var count = 0
  for id in 0..size {
    if passes(id) { count += 1 }
  }

  count
}
