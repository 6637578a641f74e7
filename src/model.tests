// A slow model of what each link means, written from README.md and NOTES.md. It works on the paths
// in the files, and must share no code with the program that it checks.
import ./changes { Change }
import ./samples { Files, Names }

// A repeated row counts once.
pub fn links(files: Files) -> List<(Names, Names)> { Set.of(files.rows).keys() }

fn parent(path: [Text]) -> Names { copy path[..path.size - 1] }

fn name(path: [Text]) -> Text { path[path.size - 1] }

fn is_inside(leaf: [Text], section: [Text]) -> Bool {
  leaf.size > section.size and leaf[..section.size] == section
}

fn sections(leaves: [Names]) -> List<Names> {
  var found = Set<Names>()
  for leaf in leaves {
    for depth in 1..leaf.size { found.add(copy leaf[..depth]) }
  }

  found.keys()
}

fn is_same_section(files: Files, was: [Text], now: [Text]) -> Bool {
  if was.is_empty() or now.is_empty() { return was == now }
  if not is_same_section(files, parent(was), parent(now)) { return false }
  if name(was) == name(now) { return true }
  if sections(files.new_leaves).has(parent(now) + [name(was)]) { return false }
  if sections(files.old_leaves).has(parent(was) + [name(now)]) { return false }

  leaving = links(files).filter(((from, _)) => is_inside(from, was))
  arriving = links(files).filter(((_, to)) => is_inside(to, now))
  shared = leaving.count(link => arriving.has(link))
  change_depth = leaving.count(link => arriving.has(link) and link.0.size != link.1.size)
  shared > leaving.size - shared
    and shared > arriving.size - shared
    and change_depth <= shared - change_depth
}

// Returns the old and the new path of each one.
pub fn renamed_sections(files: Files) -> List<(Text, Text)> {
  var pairs = List<(Text, Text)>()
  for was in sections(files.old_leaves) {
    for now in sections(files.new_leaves) {
      if name(was) != name(now) and is_same_section(files, was, now) {
        pairs.push((was.join(" > "), now.join(" > ")))
      }
    }
  }

  pairs
}

fn is_picked(leaf: [Text], picks: [Names]) -> Bool {
  picks.any(pick => leaf == pick or is_inside(leaf, pick))
}

// Returns the lowest categories and the links that are shown for these paths of --only, if any,
// with or without --changed.
pub fn shown(files: Files, only: [Text], changed: Bool = false) -> Files {
  part = department(files, only)
  if not changed { return part }
  rows = part.rows.filter(((from, to)) => is_changed(files, from, to))
  Files {
    old_leaves: part.old_leaves.filter(leaf => rows.any(row => row.0 == leaf)),
    new_leaves: part.new_leaves.filter(leaf => rows.any(row => row.1 == leaf)),
    rows,
  }
}

fn is_changed(files: Files, from: Names, to: Names) -> Bool {
  from != to or change(files, from, to) is :split | :merge | :split_and_merge
}

fn department(files: Files, only: [Text]) -> Files {
  if only.is_empty() { return files }
  named: List<Names> = only.map(path => path.split_text(" > ").map(word => "{word}"))
  var old_picks = copy named, new_picks = copy named
  for was in sections(files.old_leaves) {
    for now in sections(files.new_leaves) {
      if (named.has(was) or named.has(now)) and is_same_section(files, was, now) {
        old_picks.push(was)
        new_picks.push(now)
      }
    }
  }

  // No chain of links is longer than all of them.
  for _ in files.rows {
    for (from, to) in files.rows {
      if is_picked(from, old_picks) or is_picked(to, new_picks) {
        old_picks.push_unique(from)
        new_picks.push_unique(to)
      }
    }
  }

  Files {
    old_leaves: files.old_leaves.filter(leaf => is_picked(leaf, old_picks)),
    new_leaves: files.new_leaves.filter(leaf => is_picked(leaf, new_picks)),
    rows: files.rows.filter(((from, _)) => is_picked(from, old_picks)),
  }
}

pub fn change(files: Files, from: Names, to: Names) -> Change {
  splits = files.rows.any(row => row.0 == from and row.1 != to)
  merges = files.rows.any(row => row.1 == to and row.0 != from)
  if splits and merges { return :split_and_merge }
  if splits { return :split }
  if merges { return :merge }
  if not is_same_section(files, parent(from), parent(to)) { return :move }
  if name(from) == name(to) { :unchanged } else { :rename }
}

fn counted(count: Int, one: Str, many: Str) -> Text {
  "{count} {if count == 1 { one } else { many }}"
}

// Returns each entry's words, and the change whose color it has.
pub fn legend(files: Files, only: [Text], changed: Bool) -> List<(Text, Change)> {
  part = shown(files, only, changed)
  all = links(part)
  changes = all.map(((from, to)) => change(files, from, to))
  old_sections = sections(part.old_leaves).map(path => path.join(" > "))
  new_sections = sections(part.new_leaves).map(path => path.join(" > "))
  renames = changes.count(kind => kind is :rename)
    + renamed_sections(files).count(((was, now)) => old_sections.has(was) or new_sections.has(now))
  splits = files.old_leaves.count(leaf => all.count(link => link.0 == leaf) > 1)
  merges = files.new_leaves.count(leaf => all.count(link => link.1 == leaf) > 1)
  var listed: List<(Text, Change)> = [
    ("{changes.count(kind => kind is :unchanged)} unchanged", :unchanged),
    (counted(renames, "rename", "renames"), :rename),
    (counted(changes.count(kind => kind is :move), "move", "moves"), :move),
    (counted(splits, "split", "splits"), :split),
    (counted(merges, "merge", "merges"), :merge),
  ]
  if changes.has(:split_and_merge) { listed.push(("split and merge", :split_and_merge)) }
  listed
}

pub fn captions(files: Files, only: [Text], changed: Bool) -> List<Text> {
  part = shown(files, only, changed)
  dropped = files.old_leaves.filter(leaf => files.rows.all(row => row.0 != leaf))
  listed = dropped.count(leaf => not part.old_leaves.has(leaf))
  below = if listed > 0 { " ({listed} listed below)" } else { "" }
  added = part.new_leaves.count(leaf => files.rows.all(row => row.1 != leaf))
  [
    (part.old_leaves.size, files.old_leaves.size, "{dropped.size} with no destination{below}"),
    (part.new_leaves.size, files.new_leaves.size, "{added} new"),
  ].map(((count, total, rest)) => {
    start = if only.is_empty() and not changed { "" } else { "{count} of " }
    "{start}{counted(total, "category", "categories")}, {rest}"
  })
}
