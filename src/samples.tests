// Plans for the other modules' tests.
import random
import ./links
import ./outline
import ./plan { Plan }

// Makes a plan from three short lists, as in `sample("A > a; b", "B > a", "a,a")`.
pub fn sample(old_paths: Str, new_paths: Str, link_rows: Str) -> Plan {
  links.parse(
    "old,new\n" + link_rows.replace("; ", "\n"),
    outline.parse(old_paths.replace("; ", "\n")),
    outline.parse(new_paths.replace("; ", "\n")),
  )
}

fn random_section(edit rng: random.Rng) -> List<Text> {
  List.filled_by(rng.below(4), _ => "S{rng.below(3)}")
}

fn random_leaf(edit rng: random.Rng) -> Text {
  (random_section(edit rng) + ["leaf{rng.below(4)}"]).join(" > ")
}

// Makes a small tree and reorganizes it in every kind of way. Its few names often clash.
pub fn random_plan(seed: u32) -> Plan {
  var rng = random.new(u64(seed))
  var old_paths = Set.of(List.filled_by(1 + rng.below(16), _ => random_leaf(edit rng))).keys()
  var new_paths = Set<Text>(), rows = List<Text>()

  // One whole section is renamed or moved.
  from = "S{rng.below(3)} > "
  to = (random_section(edit rng) + ["S{rng.below(5)} > "]).join(" > ")
  for path in old_paths {
    kept = if path.strip_prefix(from) is some(rest) { to + rest } else { copy path }
    targets: List<Text> = match rng.below(16) {
      0 => []
      1 => ["{kept} renamed"]
      2 | 3 => [random_leaf(edit rng)]
      4 => [kept, random_leaf(edit rng)]
      else => [kept]
    }

    for target in targets {
      new_paths.add(target)
      rows.push("{path},{target}")
    }
  }

  if new_paths.is_empty() or rng.below(2) == 0 { new_paths.add(random_leaf(edit rng)) }
  var shuffled = new_paths.keys()
  rng.shuffle(edit shuffled)
  rng.shuffle(edit old_paths)
  sample(old_paths.join("; "), shuffled.join("; "), rows.join("; "))
}
