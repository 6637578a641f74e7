// What the colors mean, and how much of each change is shown, collapsed or not.
import ./changes { Change, Counterparts, is_renamed_section, what_happened }
import ./plan { Link, Plan }
import ./scope { Scope }
import ./tree { Id }

pub data Entry { change: Change, text: Text }

type Tally { unchanged: Int, renames: Int, moves: Int, splits: Int, merges: Int, has_both: Bool }

// A split or a merge counts once, however many links it has. Renames include those of sections.
fn Tally.new(plan: Plan, scope: Scope, counterparts: Counterparts) -> Tally {
  proved require scope.is_of(plan) and counterparts.are_of(plan)
  claim result.unchanged == links_of_kind(plan, scope, :unchanged)
  claim result.renames
    == links_of_kind(plan, scope, :rename)
      + range_list(0, plan.old_tree.size()).count(id => is_renamed(plan, scope, id))
  claim result.moves == links_of_kind(plan, scope, :move)
  claim result.splits == range_list(0, plan.old_tree.size())
    .count(id => scope.in_old.get(id) == true and plan.links.count(link => link.source == id) > 1)
  claim result.merges == range_list(0, plan.new_tree.size())
    .count(id => scope.in_new.get(id) == true and plan.links.count(link => link.target == id) > 1)
  claim result.has_both == (links_of_kind(plan, scope, :split_and_merge) > 0)

  changes = shown_changes(plan, scope, counterparts)
  renamed = counterparts.renamed_sections(plan)
    .filter(pair => scope.in_old[pair.source] or scope.in_new[pair.target])
  proof count_range(changes, change => change == :split_and_merge)
  proof count_sources(renamed, plan.old_tree.size())
  proof count_same(
    range_list(0, plan.old_tree.size()),
    id => is_renamed(plan, scope, id),
    id => renamed.any(pair => pair.source == id),
  )
  Tally {
    unchanged: changes.count(change => change == :unchanged),
    renames: changes.count(change => change == :rename) + renamed.size,
    moves: changes.count(change => change == :move),
    splits: count_shown(scope.in_old, id => plan.targets[id].size > 1),
    merges: count_shown(scope.in_new, id => plan.sources[id].size > 1),
    has_both: changes.has(:split_and_merge),
  }
}

fn shown_changes(plan: Plan, scope: Scope, counterparts: Counterparts) -> List<Change> {
  proved require scope.is_of(plan) and counterparts.are_of(plan)
  claim every kind: Change {
    result.count(change => change == kind) == links_of_kind(plan, scope, kind)
  }

  links = plan.links.filter(link => scope.in_old[link.source])
  prove links == plan.links.filter(link => scope.touches(link))
  changes = links.map(link => counterparts.change(plan, link))
  prove changes == links.map(link => what_happened(plan, link))
  changes
}

spec fn links_of_kind(plan: Plan, scope: Scope, change: Change) -> Int {
  plan.links.count(link => scope.touches(link) and what_happened(plan, link) == change)
}

// Whether this old section is renamed, and either of its names is shown.
spec fn is_renamed(plan: Plan, scope: Scope, id: Int) -> Bool {
  any pair: Link {
    pair.source == id and is_renamed_section(plan, pair) and scope.touches(pair)
  }
}

proof fn count_sources(pairs: [Link], size: Int) {
  require pairs.all_distinct(pair => pair.source), every pair in pairs { pair.source < size }
  claim pairs.size == range_list(0, size).count(id => pairs.any(pair => pair.source == id))

  if pairs.last() is some(last) {
    rest = pairs[..pairs.size - 1]
    count_sources(rest, size)
    count_differs_at(
      range_list(0, size),
      last.source,
      id => pairs.any(pair => pair.source == id),
      id => rest.any(pair => pair.source == id),
    )
  }
}

pub fn entries(plan: Plan, scope: Scope, counterparts: Counterparts) -> List<Entry> {
  proved require scope.is_of(plan) and counterparts.are_of(plan)

  tally = Tally(plan, scope, counterparts)
  var listed: List<Entry> = [
    Entry { change: :unchanged, text: "{tally.unchanged.with_commas()} unchanged" },
    Entry { change: :rename, text: tally.renames.with_noun("rename", "renames") },
    Entry { change: :move, text: tally.moves.with_noun("move", "moves") },
    Entry { change: :split, text: tally.splits.with_noun("split", "splits") },
    Entry { change: :merge, text: tally.merges.with_noun("merge", "merges") },
  ]
  if tally.has_both {
    listed.push(Entry { change: :split_and_merge, text: "split and merge" })
  }

  listed
}

fn count_shown(shown: [Bool], passes: fn(Id) -> Bool) -> Int {
  claim result == range_list(0, shown.size).count(id => shown[id] and passes(id))

  var count = 0
  for id, is_shown in shown {
    if is_shown and passes(id) { count += 1 }
  }

  count
}
