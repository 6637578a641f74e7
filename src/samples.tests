// Plans for the other modules' tests.
import random
import ./links
import ./outline
import ./plan { Plan }

// Makes a plan from three short lists, as in `sample("A > a; b", "B > a", "a,a")`.
pub fn sample(old_paths: Str, new_paths: Str, link_rows: Str) -> Plan {
  links.parse(
    "old,new\n" + link_rows.replace("; ", "\n"),
    outline.parse(old_paths.replace("; ", "\n")),
    outline.parse(new_paths.replace("; ", "\n")),
  )
}

// The names from a top-level category down to this one.
pub type Names = List<Text>

pub fn names_in(path: Str) -> Names { path.split_text(" > ").map(name => "{name}") }

// Whether a category is this section, or is anywhere below it.
pub fn is_within(path: [Text], section: [Text]) -> Bool {
  path.first_items(section.size) == section
}

// What the three files say: each tree's lowest categories, and the rows of the links.
pub data Files { old_leaves: List<Names>, new_leaves: List<Names>, rows: List<(Names, Names)> }

pub fn Files.plan(self) -> Plan {
  sample(
    @old_leaves.map(leaf => leaf.join(" > ")).join("; "),
    @new_leaves.map(leaf => leaf.join(" > ")).join("; "),
    @rows.map(((from, to)) => "{from.join(" > ")},{to.join(" > ")}").join("; "),
  )
}

// The paths of the old lowest categories that no row links, sorted.
pub fn Files.dropped(self) -> List<Text> {
  @old_leaves.filter(leaf => @rows.all(row => row.0 != leaf)).map(leaf => leaf.join(" > ")).sorted()
}

fn random_section(edit rng: random.Rng) -> List<Text> {
  List.filled_by(rng.below(4), _ => "S{rng.below(3)}")
}

fn random_leaf(edit rng: random.Rng) -> Text {
  (random_section(edit rng) + ["leaf{rng.below(4)}"]).join(" > ")
}

// Makes a small tree and reorganizes it in every kind of way. Its few names often clash.
fn reorganized(seed: u32) -> Files {
  var rng = random.new(u64(seed))
  var old_paths = Set.of(List.filled_by(1 + rng.below(16), _ => random_leaf(edit rng))).keys()
  var new_paths = Set<Text>(), rows = List<(Names, Names)>()

  // One whole section is renamed or moved.
  from = "S{rng.below(3)} > "
  to = (random_section(edit rng) + ["S{rng.below(5)} > "]).join(" > ")
  for path in old_paths {
    kept = if path.strip_prefix(from) is some(rest) { to + rest } else { copy path }
    targets: List<Text> = match rng.below(16) {
      0 => []
      1 => ["{kept} renamed"]
      2 | 3 => [random_leaf(edit rng)]
      4 => [kept, random_leaf(edit rng)]
      else => [kept]
    }

    for target in targets {
      new_paths.add(target)
      rows.push((names_in(path), names_in(target)))
    }
  }

  if new_paths.is_empty() or rng.below(2) == 0 { new_paths.add(random_leaf(edit rng)) }
  var shuffled = new_paths.keys()
  rng.shuffle(edit shuffled)
  rng.shuffle(edit old_paths)
  Files {
    old_leaves: old_paths.map(path => names_in(path)),
    new_leaves: shuffled.map(path => names_in(path)),
    rows,
  }
}

pub fn random_plan(seed: u32) -> Plan { reorganized(seed).plan() }

fn crowded_leaves(edit rng: random.Rng) -> List<Names> {
  count = 1 + rng.below(8)
  paths = List.filled_by(count, _ => List.filled_by(1 + rng.below(3), _ => "N{rng.below(3)}"))
  Set.of(paths)
    .keys()
    .filter(path => not paths.any(o => o.size > path.size and o[..path.size] == path))
}

// Makes two unrelated trees from three names, which leaves and sections share, and links them at
// random. So there are many namesakes, repeated rows, and sections that share just half their
// links.
fn crowded(seed: u32) -> Files {
  var rng = random.new(u64(seed))
  old_leaves = crowded_leaves(edit rng)
  new_leaves = crowded_leaves(edit rng)
  var rows = List<(Names, Names)>()
  for _ in 0..rng.below(7) {
    rows.push((old_leaves[rng.below(old_leaves.size)], new_leaves[rng.below(new_leaves.size)]))
  }

  Files { old_leaves, new_leaves, rows }
}

// Makes several plans of each kind, since one seldom has a tie or a clash that matters.
pub fn random_files(seed: u32) -> List<Files> {
  List.filled_by(2, at => reorganized(seed +% u32(at)))
    + List.filled_by(6, at => crowded(seed *% 6 +% u32(at)))
}

// Draws one or two paths for --only, each of a section or a leaf in either tree.
pub fn Files.random_paths(self, seed: u32) -> List<Text> {
  var rng = random.new(u64(seed))
  leaves = @old_leaves + @new_leaves
  List.filled_by(1 + rng.below(2), _ => {
    leaf = leaves[rng.below(leaves.size)]
    leaf[..1 + rng.below(leaf.size)].join(" > ")
  })
}

// Puts some of the categories in one place, untouched, inside a new section, and changes nothing
// else. The new section may have the name of one that goes into it.
pub fn grouped(seed: u32) -> Files {
  var rng = random.new(u64(seed))
  leaves = reorganized(seed).old_leaves
  chosen = leaves[rng.below(leaves.size)]
  depth = rng.below(chosen.size)
  group = "S{rng.below(5)}"
  members = [chosen[depth], group, "S{rng.below(5)}", "leaf{rng.below(8)}"]
  var rows = List<(Names, Names)>()
  for leaf in leaves {
    var path = copy leaf
    if leaf.first_items(depth) == chosen[..depth] and members.has(leaf[depth]) {
      path.insert(depth, group)
    }

    rows.push((leaf, path))
  }

  Files { old_leaves: leaves, new_leaves: rows.map(row => row.1), rows }
}

// Goes down the rows of a random tree, and gives the leaf where each of this many lines ends. Two
// lines in a row share a leaf `sharing` times in ten.
fn ends_in_order(count: Size, sharing: Int, edit rng: random.Rng) -> List<Names> {
  depth = rng.below(6)
  var ends = List<Names>(), path = List<Text>()
  for at in 0..count {
    if at == 0 or rng.below(10) >= sharing {
      _ = path.pop()
      while rng.below(3) == 0 { _ = path.pop() }
      while path.size < depth and rng.below(4) > 0 { path.push("S{at}") }
      path.push("leaf{at}")
    }

    ends.push(path)
  }

  ends
}

// Makes two unrelated trees whose links don't cross, leaves a few links out, and then shuffles
// both.
pub fn shuffled_from_straight(seed: u32, link_count: Size) -> Files {
  var rng = random.new(u64(seed))
  sharing = rng.below(7)
  var sources = ends_in_order(link_count, sharing, edit rng)
  var targets = ends_in_order(link_count, sharing, edit rng)
  rows = List.filled_by(link_count, at => (sources[at], targets[at])).filter(_ => rng.below(16) > 0)
  rng.shuffle(edit sources)
  rng.shuffle(edit targets)
  Files { old_leaves: Set.of(sources).keys(), new_leaves: Set.of(targets).keys(), rows }
}

// The same reorganization, from the new tree back to the old one.
pub fn Files.undone(self) -> Files {
  Files {
    old_leaves: @new_leaves,
    new_leaves: @old_leaves,
    rows: @rows.map(((from, to)) => (to, from)),
  }
}

// The same reorganization, with this name in place of S0 and N0.
pub fn Files.with_name(self, name: Str) -> Files {
  Files {
    old_leaves: @old_leaves.map(path => with_name(path, name)),
    new_leaves: @new_leaves.map(path => with_name(path, name)),
    rows: @rows.map(((from, to)) => (with_name(from, name), with_name(to, name))),
  }
}

fn with_name(path: Names, name: Str) -> Names {
  path.map(own => if own is "S0" | "N0" { "{name}" } else { copy own })
}

// The characters that the inputs are read without.
pub const invisible_chars = "\u{ad}\u{200b}\u{2060}\u{feff}\u{61c}\u{200e}\u{200f}"
  + "\u{202a}\u{202b}\u{202c}\u{202d}\u{202e}\u{2066}\u{2067}\u{2068}\u{2069}"
