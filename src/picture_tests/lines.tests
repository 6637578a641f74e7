// Which lines are drawn, between which labels, and in which colors.
import ../comparison { Steps }
import ../model
import ../readback { DrawnLabel, Svg, blue, colors_of, gray, green, orange, purple }
import ../samples { Files, Names, is_within, sample }
import ./drawing { drawn, random_cases }

// Finds a leaf's label, or that of the section that it's collapsed into.
fn nearest(labels: [DrawnLabel], leaf: Names) -> DrawnLabel {
  labels.filter(label => is_within(leaf, label.path)).max_by(label => label.path.size)
    else panic("a top-level category is always drawn")
}

fn check_links(files: Files, only: [Text], changed: Bool, svg: Svg) {
  (old_labels, new_labels, curves) = (svg.labels(:old_tree), svg.labels(:new_tree), svg.curves())
  renamed = model.renamed_sections(files)
  var used = Set<Text>()
  for (source, target) in model.shown(files, only, changed).rows {
    (start, end) = (nearest(old_labels, source), nearest(new_labels, target))
    expect source[start.path.size..] == target[end.path.size..]

    [curve] = curves.filter(c => c.start.y == start.y() and c.end.y == end.y())
      else panic("one curve joins them")
    used.add(curve.title)
    expect curve.title.ends_with(": {start.title} → {end.title}")
    expect (curve.thickness == 6) == (start.path != source)
    change = model.change(files, source, target)
    is_in_renamed_section = change is :unchanged and renamed.has((start.title, end.title))
    expect curve.colors == colors_of(if is_in_renamed_section { :rename } else { change })
  }

  expect used.size == curves.size
}

// Each line that isn't gray, with its colors.
fn colored_lines(svg: Svg) -> List<(Text, List<Text>)> {
  svg.curves().map(line => (line.title, line.colors)).filter(((_, ink)) => ink != [gray]).sorted()
}

test "each kind of change has its color" {
  plan = sample("a; b; c; d; e", "a; x; S > c; y; z", "a,a; b,x; c,c; d,y; d,z; e,z")
  svg = drawn(plan)
  expect svg.curve("unchanged: a → a").colors == [gray]
  expect svg.curve("rename: b → x").colors == [blue]
  expect svg.curve("move: c → S > c").colors == [orange]
  expect svg.curve("split: d → y").colors == [green]
  expect svg.curve("merge: e → z").colors == [purple]
  expect svg.curve("split and merge: d → z").colors == [green, purple]
}

test "each shown link has one curve between its labels, in its color, and there's no other curve" (
  seed: u32,
  steps: Steps,
) {
  for (files, only, changed) in random_cases(seed) {
    check_links(files, only, changed, drawn(files.plan(), steps, only, changed))
  }
}

test "the colored lines are the same with --changed as without it" (seed: u32, steps: Steps) {
  for (files, only, changed) in random_cases(seed) {
    if not changed { continue }
    expect colored_lines(drawn(files.plan(), steps, only, changed: true))
      == colored_lines(drawn(files.plan(), steps, only))
  }
}

test "with --changed, only a split's or a merge's line keeps its path" (seed: u32, steps: Steps) {
  for (files, only, changed) in random_cases(seed) {
    if not changed { continue }
    for title in drawn(files.plan(), steps, only, changed).curve_titles() {
      (_, some(ends)) = title.cut_text(": ") else panic("a title begins with its kind of change")
      (from, some(to)) = ends.cut_text(" → ") else panic("a title has both ends")
      if from == to {
        expect model.links(files).count(row => row.0.join(" > ") == from or row.1.join(" > ") == to)
          > 1
      }
    }
  }
}
