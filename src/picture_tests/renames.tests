// Which sections are shown and counted as renamed.
import ../comparison { Steps }
import ../model
import ../readback { Side, Svg, blue }
import ../samples { grouped, sample }
import ./drawing { drawn, random_cases }

// The legend's counts of what's unchanged, renamed and moved.
fn first_counts(svg: Svg) -> Text {
  svg.legend().entries.first_items(3).map(entry => entry.words.text).join(", ")
}

const departments =
  "Kitchen > Knives; Kitchen > Boards; Kitchen > Bowls; Lamps > Desk; Lamps > Floor"

const department_links = "Knives,Knives; Boards,Boards; Bowls,Bowls; Desk,Desk; Floor,Floor"

fn departments_in_home() -> Text { "Home > " + departments.replace("; ", "; Home > ") }

test "the blue sections are the renamed ones" (seed: u32, steps: Steps) {
  for (files, only, changed) in random_cases(seed) {
    svg = drawn(files.plan(), steps, only, changed)
    renamed = model.renamed_sections(files)
    for (side, paths) in [
      (Side.old_tree, renamed.map(pair => pair.0)),
      (Side.new_tree, renamed.map(pair => pair.1)),
    ] {
      for label in svg.labels(side) {
        expect (label.box.fill == "#e1effc") == paths.has(label.title)
      }
    }
  }
}

test "a collapsed section isn't a rename while its old name is still there" {
  plan = sample("Sale > a", "Outlet > a; Sale > b", "a,a")
  expect drawn(plan).curve_titles() == ["move: Sale → Outlet"]
}

test "departments that are grouped in a new section have moved" {
  svg = drawn(sample(departments, departments_in_home(), department_links))
  expect svg.labels_in(blue) == []
  expect first_counts(svg) == "0 unchanged, 0 renames, 5 moves"
  expect svg.curve_titles() == ["move: Kitchen → Home > Kitchen", "move: Lamps → Home > Lamps"]
}

test "departments that are lifted out of a dissolved section have moved" {
  svg = drawn(sample(departments_in_home(), departments, department_links))
  expect svg.labels_in(blue) == []
  expect first_counts(svg) == "0 unchanged, 0 renames, 5 moves"
  expect svg.curve_titles() == ["move: Home > Kitchen → Kitchen", "move: Home > Lamps → Lamps"]
}

test "a section that gets a new name and a new depth shows as moves" {
  plan = sample(
    "Pans > Woks; Pans > Skillets",
    "Home > Cookware > Woks; Home > Cookware > Skillets",
    "Woks,Woks; Skillets,Skillets",
  )
  svg = drawn(plan, Steps { collapse: false })
  expect svg.labels_in(blue) == []
  expect first_counts(svg) == "0 unchanged, 0 renames, 2 moves"
}

test "a section isn't renamed if under half of the shared links keep their depth" {
  svg = drawn(
    sample(
      "Kitchen > Clocks; Kitchen > Knives; Kitchen > Boards",
      "Home > Clocks; Home > Kitchen > Knives; Home > Kitchen > Boards",
      "Clocks,Clocks; Knives,Knives; Boards,Boards",
    )
  )
  expect svg.labels_in(blue) == []
  expect first_counts(svg) == "0 unchanged, 0 renames, 3 moves"
}

test "a section is renamed if just half of the shared links keep their depth" {
  svg = drawn(
    sample(
      "Garden > Pots; Garden > Seeds; Garden > Hoses; Garden > Rakes",
      "Outdoors > Pots; Outdoors > Seeds; Outdoors > Tools > Hoses; Outdoors > Tools > Rakes",
      "Pots,Pots; Seeds,Seeds; Hoses,Hoses; Rakes,Rakes",
    )
  )
  expect svg.labels_in(blue) == ["Garden", "Outdoors"]
  expect first_counts(svg) == "2 unchanged, 1 rename, 2 moves"
}

test "a section is renamed even if one inside it has its old name" {
  svg = drawn(
    sample(
      "Shoes > Shoes > Flats; Shoes > Shoes > Heels; Shoes > Boots",
      "Footwear > Shoes > Flats; Footwear > Shoes > Heels; Footwear > Boots",
      "Flats,Flats; Heels,Heels; Boots,Boots",
    )
  )
  expect svg.labels_in(blue) == ["Shoes", "Footwear"]
  expect first_counts(svg) == "3 unchanged, 1 rename, 0 moves"
  expect svg.curve_titles() == ["rename: Shoes → Footwear"]
}

test "one link makes two sections a rename if it's the only link of each" {
  plan = sample("Fax > Cables; Fax > Toner", "Garden > Cables; Garden > Pots", "Cables,Cables")
  expect drawn(plan).labels_in(blue) == ["Fax", "Garden"]
}

test "grouping categories, or undoing that, moves them and renames nothing" (
  seed: u32,
  steps: Steps,
) {
  grouping = grouped(seed)
  moved = grouping.rows.count(((from, to)) => from != to)
  for files in [grouping, grouping.undone()] {
    svg = drawn(files.plan(), steps)
    expect svg.labels_in(blue) == []
    expect not svg.curves().any(line => line.colors.has(blue))
    expect first_counts(svg)
      == "{files.rows.size - moved} unchanged, 0 renames, {moved.with_noun("move", "moves")}"
  }
}

test "a collapsed section's labels are blue just if its line is" (seed: u32) {
  for (files, only, changed) in random_cases(seed) {
    svg = drawn(files.plan(), only: only, changed: changed)
    for line in svg.curves() {
      for (side, y) in [(Side.old_tree, line.start.y), (Side.new_tree, line.end.y)] {
        for label in svg.labels(side) {
          if label.y() == y and label.is_collapsed() {
            expect label.has_color(blue) == line.colors.has(blue)
          }
        }
      }
    }
  }
}
