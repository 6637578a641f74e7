// These read the SVG back, and check the rules on what a merchandiser would see.
import unicode
import ./comparison { Steps, compare }
import ./department { find_scope }
import ./model
import ./readback {
  Branch, DrawnLabel, Side, Svg, blue, colors_of, gray, green, orange, purple, red,
}
import ./redirects { keep_changed }
import ./samples { Files, Names, grouped, is_within, random_files, random_plan, sample }

fn scope_of(plan: Plan, only: [Text], changed: Bool) -> Scope {
  scope = find_scope(plan, only)
  if changed { keep_changed(plan, scope) } else { scope }
}

fn drawn(plan: Plan, steps: Steps = Steps {}, only: [Text] = [], changed: Bool = false) -> Svg {
  Svg { source: draw(plan, compare(plan, scope_of(plan, only, changed), steps)) }
}

// Each random plan, with and without some paths for --only, and with and without --changed.
fn random_cases(seed: u32) -> List<(Files, List<Text>, Bool)> {
  var cases = List<(Files, List<Text>, Bool)>()
  for files in random_files(seed) {
    for only in [List<Text>(), files.random_paths(seed)] {
      for changed in [false, true] { cases.push((files, only, changed)) }
    }
  }

  cases
}

test "the count is that of the curves that cross" (seed: u32, steps: Steps) {
  for (files, only, changed) in random_cases(seed) {
    plan = files.plan()
    comparison = compare(plan, scope_of(plan, only, changed), steps)
    svg = Svg { source: draw(plan, comparison) }
    curves = svg.curves()
    var crossings = 0
    for at, a in curves {
      for b in curves[..at] {
        expect a.start.x == b.start.x and a.end.x == b.end.x
        expect a.bends.0.x == b.bends.0.x and a.bends.1.x == b.bends.1.x
        if (a.start.y - b.start.y) * (a.end.y - b.end.y) < 0 { crossings += 1 }
      }
    }

    expect comparison.crossings == crossings
    expect svg.contains(">{crossings} crossing")
  }
}

test "each category's branch comes from its own parent" (seed: u32, steps: Steps) {
  svg = drawn(random_plan(seed), steps)
  for side in Side.all {
    for label in svg.labels(side) {
      expect label.branch.end.y == label.y()
      if label.parent() is some(parent) {
        expect label.branch.start.y == svg.label(side, parent).y()
      }
    }
  }
}

fn DrawnLabel.contains(self, other: DrawnLabel) -> Bool { is_within(other.path, @path) }

test "each shown leaf is in one row, and a section's rows stay together" (seed: u32, steps: Steps) {
  for (files, only, changed) in random_cases(seed) {
    (svg, shown) = (drawn(files.plan(), steps, only, changed), model.shown(files, only, changed))
    for (side, leaves) in [(Side.old_tree, shown.old_leaves), (Side.new_tree, shown.new_leaves)] {
      labels = svg.labels(side)
      rows = labels
        .filter(label => labels.count(other => label.contains(other)) == 1)
        .sorted_by(row => row.y())
      expect Set.of(labels.map(label => label.title)).size == labels.size
      for leaf in leaves { expect rows.count(row => is_within(leaf, row.path)) == 1 }

      for row in rows {
        inside = leaves.count(leaf => leaf != row.path and is_within(leaf, row.path))
        expect (row.note == "{inside} inside") == (inside > 0)
      }

      for label in labels {
        expect rows.chunks_by(row => label.contains(row)).count(run => label.contains(run[0])) == 1
      }
    }
  }
}

fn count_in(leaves: [Names], label: DrawnLabel) -> Int {
  leaves.count(leaf => is_within(leaf, label.path))
}

test "only what's shown is drawn, and a partly shown section is open and says so" (
  seed: u32,
  steps: Steps,
) {
  for (files, only, changed) in random_cases(seed) {
    (svg, shown) = (drawn(files.plan(), steps, only, changed), model.shown(files, only, changed))
    whole = drawn(files.plan(), steps)
    for (side, leaves, all) in [
      (Side.old_tree, shown.old_leaves, files.old_leaves),
      (Side.new_tree, shown.new_leaves, files.new_leaves),
    ] {
      collapsed = whole.labels(side).filter(label => label.is_collapsed())
      for label in svg.labels(side) {
        (count, total) = (count_in(leaves, label), count_in(all, label))
        expect count > 0
        expect label.note.ends_with(" shown") == (count < total)
        expect (label.note == "{count} of {total} shown") == (count < total)
        is_section = not all.has(label.path)
        expect label.is_collapsed()
          == (is_section and count == total and collapsed.any(other => other.contains(label)))
      }
    }
  }
}

test "the leaves with no destination are all drawn, and marked" (seed: u32, steps: Steps) {
  plan = random_plan(seed)
  var expected = List<Text>()
  for id in 1..plan.old_tree.size() {
    if plan.old_tree.is_leaf(id) and plan.links.all(link => link.source != id) {
      expected.push(plan.old_tree.path(id))
    }
  }

  expect dropped_paths(drawn(plan, steps).labels(:old_tree)).sorted() == expected.sorted()
}

fn dropped_paths(labels: [DrawnLabel]) -> List<Text> {
  labels.filter(label => label.note == "no destination").map(label => label.title)
}

test "each leaf with no destination is in the tree, or else in red below it" (
  seed: u32,
  steps: Steps,
) {
  for (files, only, changed) in random_cases(seed) {
    svg = drawn(files.plan(), steps, only, changed)
    in_tree = dropped_paths(svg.labels(:old_tree))
    title = if changed { "No destination" } else { "No destination elsewhere" }
    below = svg.band_texts("elsewhere").filter(line => line != title)
    expect (in_tree + below).sorted() == files.dropped()
    expect svg.source.count("No destination") == Int(not below.is_empty())
    expect svg.band("elsewhere").all(words => words.color == red)

    in_order =
      drawn(files.plan(), Steps { untangle: false }).labels(:old_tree).sorted_by(label => label.y())
    expect below == dropped_paths(in_order).filter(path => not in_tree.has(path))
  }
}

test "whatever the options, the caption counts every loss, and says how many are listed" (
  seed: u32,
  steps: Steps,
) {
  for (files, only, changed) in random_cases(seed) {
    svg = drawn(files.plan(), steps, only, changed)
    lost = files.dropped().size
    below = lost - dropped_paths(svg.labels(:old_tree)).size
    ending = if below == 0 { "" } else { " ({below} listed below)" }
    expect svg.captions()[0].ends_with(", {lost} with no destination{ending}")
  }
}

test "the list below is in the tree's order, even if the file lists a section apart" {
  svg = drawn(sample("A > a; B > b; A > c; d", "d", "d,d"), only: ["d"])
  expect svg.band_texts("elsewhere") == ["No destination elsewhere", "A > a", "A > c", "B > b"]
}

test "the picture names each path once" {
  plan = sample("A > a; b", "A > a; b", "a,a; b,b")
  expect drawn(plan, only: ["b", "A\u{200b}  > a", "A", "A > a"]).band_texts("only")
    == ["Showing only", "b", "A > a", "A"]
  expect drawn(plan).band_texts("only") == []
}

test "the picture says so when it has just the changed links, even if that's all or none" {
  plan = sample("A > a", each("A > a", "B > a"), "a,a")
  only: List<Text> = each([], ["A"])
  expect drawn(plan, only: only, changed: true).band_texts("changed") == ["Changed links only"]
  expect not drawn(plan, only: only).contains("Changed links only")
}

fn check_links(files: Files, only: [Text], changed: Bool, svg: Svg) {
  (old_labels, new_labels, curves) = (svg.labels(:old_tree), svg.labels(:new_tree), svg.curves())
  renamed = model.renamed_sections(files)
  var used = Set<Text>()
  for (source, target) in model.shown(files, only, changed).rows {
    (start, end) = (nearest(old_labels, source), nearest(new_labels, target))
    expect source[start.path.size..] == target[end.path.size..]

    [curve] = curves.filter(c => c.start.y == start.y() and c.end.y == end.y())
      else panic("one curve joins them")
    used.add(curve.title)
    expect curve.title.ends_with(": {start.title} → {end.title}")
    expect (curve.thickness == 6) == (start.path != source)
    change = model.change(files, source, target)
    is_in_renamed_section = change is :unchanged and renamed.has((start.title, end.title))
    expect curve.colors == colors_of(if is_in_renamed_section { :rename } else { change })
  }

  expect used.size == curves.size
}

test "each shown link has one curve between its labels, in its color, and there's no other curve" (
  seed: u32,
  steps: Steps,
) {
  for (files, only, changed) in random_cases(seed) {
    check_links(files, only, changed, drawn(files.plan(), steps, only, changed))
  }
}

// Each line that isn't gray, with its colors.
fn colored_lines(svg: Svg) -> List<(Text, List<Text>)> {
  svg.curves().map(line => (line.title, line.colors)).filter(((_, ink)) => ink != [gray]).sorted()
}

test "the colored lines are the same with --changed as without it" (seed: u32, steps: Steps) {
  for (files, only, changed) in random_cases(seed) {
    if not changed { continue }
    expect colored_lines(drawn(files.plan(), steps, only, changed: true))
      == colored_lines(drawn(files.plan(), steps, only))
  }
}

test "with --changed, only a split's or a merge's line keeps its path" (seed: u32, steps: Steps) {
  for (files, only, changed) in random_cases(seed) {
    if not changed { continue }
    for title in drawn(files.plan(), steps, only, changed).curve_titles() {
      (_, some(ends)) = title.cut_text(": ") else panic("a title begins with its kind of change")
      (from, some(to)) = ends.cut_text(" → ") else panic("a title has both ends")
      if from == to {
        expect model.links(files).count(row => row.0.join(" > ") == from or row.1.join(" > ") == to)
          > 1
      }
    }
  }
}

test "the blue sections are the renamed ones" (seed: u32, steps: Steps) {
  for (files, only, changed) in random_cases(seed) {
    svg = drawn(files.plan(), steps, only, changed)
    renamed = model.renamed_sections(files)
    for (side, paths) in [
      (Side.old_tree, renamed.map(pair => pair.0)),
      (Side.new_tree, renamed.map(pair => pair.1)),
    ] {
      for label in svg.labels(side) {
        expect (label.box.fill == "#e1effc") == paths.has(label.title)
      }
    }
  }
}

test "the legend and the captions count what's shown" (seed: u32, steps: Steps) {
  for (files, only, changed) in random_cases(seed) {
    svg = drawn(files.plan(), steps, only, changed)
    entries = svg.legend().entries
    expect entries.map(entry => (entry.words.text, entry.colors))
      == model.legend(files, only, changed).map(((text, change)) => (text, colors_of(change)))
    expect entries.all(entry => entry.words.color == "#1f2933")
    for caption in model.captions(files, only, changed) { expect svg.says(caption) }
  }
}

// Finds a leaf's label, or that of the section that it's collapsed into.
fn nearest(labels: [DrawnLabel], leaf: Names) -> DrawnLabel {
  labels.filter(label => is_within(leaf, label.path)).max_by(label => label.path.size)
    else panic("a top-level category is always drawn")
}

fn check_labels_are_on_the_page(svg: Svg) {
  (width, height, top) = (svg.width(), svg.height(), svg.trees_top())
  expect svg.view_box() == "0 0 {width} {height}"
  header_bottom = svg.legend().box.bottom
  for label in svg.all_labels() {
    (box, name) = (label.box, label.name)
    expect 0 <= box.left < box.right <= width
    expect header_bottom <= top + box.top < top + box.bottom <= height
    expect box.left < name.x < box.right and box.top < name.y < box.bottom
    expect name.text == label.path.last()
  }
}

test "each label is on the page, with its own name inside it" (seed: u32, steps: Steps) {
  for (files, only, changed) in random_cases(seed) {
    check_labels_are_on_the_page(drawn(files.plan(), steps, only, changed))
  }
}

test "the page grows to hold long names" {
  long = "W".repeat(300)
  svg = drawn(sample("{long} > a; {long} > b", "{long}", "a,{long}"))
  check_labels_are_on_the_page(svg)
  check_curves_span_the_gap(svg)
}

// From the top down come the legend, the notice, the paths, the trees, the list and the page's end.
fn check_listings_have_room(svg: Svg) {
  top = svg.trees_top()
  boxes = svg.all_labels().map(label => label.box).sorted_by(box => box.top)
  var spans: List<(Int, Int)> = [(0, svg.legend().box.bottom)]
  for id in ["changed", "only", "elsewhere"] {
    if id == "elsewhere" and not boxes.is_empty() {
      spans.push((top + boxes[0].top, top + boxes[boxes.size - 1].bottom))
    }

    for words in svg.band(id) {
      expect 0 < words.x and words.x + text_width(words.text) < svg.width()
      spans.push((words.y - font_size, words.y + 4))
    }
  }

  spans.push((svg.height(), svg.height()))
  for at in 1..spans.size { expect spans[at - 1].1 < spans[at].0 }
}

test "the paths and the list are on the page, and off all else" (seed: u32, steps: Steps) {
  for (files, only, changed) in random_cases(seed) {
    check_listings_have_room(drawn(files.plan(), steps, only, changed))
  }
}

test "the page grows to hold a long path, above or below" {
  long = "W".repeat(300)
  plan = sample("{long} > {long}; a", "a", "a,a")
  check_listings_have_room(drawn(plan, only: ["a"]))
  check_listings_have_room(drawn(plan, changed: true))
  whole = sample("{long} > a", "{long} > a", "a,a")
  check_listings_have_room(drawn(whole, only: [long, "{long} > a"]))
}

test "a department's long captions stay apart" {
  names = List.filled_by(2000, at => "n{at}")
  plan = sample(
    names.map(name => "A > {name}; A > gone {name}").join("; "),
    names.reversed().join("; "),
    names.map(name => "{name},{name}").join("; "),
  )
  svg = drawn(plan, only: ["A"])
  [left, middle, right] = svg.captions() else panic("there are three captions")
  expect (left, middle)
    == ("4,000 of 4,000 categories, 2,000 with no destination", "0 crossings, down from 1,999,000")
  room = (svg.width() - text_width(middle)) / 2 - margin
  expect text_width(left) < room and text_width(right) < room
  expect Captions { left, middle, right }.width() > headings_width
}

test "a branch touches its parent, and no other section's fork" (seed: u32, steps: Steps) {
  svg = drawn(random_plan(seed), steps)
  for side in Side.all {
    labels = svg.labels(side)
    for label in labels {
      Branch { start, fork_x, end } = label.branch
      expect end.x == label.outer_x(side)
      if label.parent() is some(parent) { expect start.x == svg.label(side, parent).inner_x(side) }
      expect min(start.x, end.x) <= fork_x <= max(start.x, end.x)
      for other in labels {
        if other.parent() == label.parent() or other.branch.fork_x != fork_x { continue }
        expect max(start.y, label.y()) < min(other.branch.start.y, other.y())
          or max(other.branch.start.y, other.y()) < min(start.y, label.y())
      }
    }
  }
}

// The count is only right for curves of this shape, which cross once or never.
fn check_curves_span_the_gap(svg: Svg) {
  old_edge = svg.labels(:old_tree).map(label => label.box.right).max()
  new_edge = svg.labels(:new_tree).map(label => label.box.left).min()
  for curve in svg.curves() {
    (start, (first_bend, second_bend), end) = (curve.start, curve.bends, curve.end)
    expect start.x < first_bend.x <= second_bend.x < end.x
    expect first_bend.y == start.y and second_bend.y == end.y
    expect curve.dots == [start, end]
    expect old_edge == start.x - inset and new_edge == end.x + inset
  }
}

test "the curves span the gap between the trees, with the gray ones underneath" (
  seed: u32,
  steps: Steps,
) {
  svg = drawn(random_plan(seed), steps)
  check_curves_span_the_gap(svg)
  expect svg.curves().map(curve => curve.colors != [gray]).is_sorted()
}

test "the red labels are the old leaves with no destination" (seed: u32, steps: Steps) {
  for files in random_files(seed) {
    svg = drawn(files.plan(), steps)
    expect svg.labels_in(red).sorted() == files.dropped()
  }
}

test "each kind of change has its color" {
  plan = sample("a; b; c; d; e", "a; x; S > c; y; z", "a,a; b,x; c,c; d,y; d,z; e,z")
  svg = drawn(plan)
  expect svg.curve("unchanged: a → a").colors == [gray]
  expect svg.curve("rename: b → x").colors == [blue]
  expect svg.curve("move: c → S > c").colors == [orange]
  expect svg.curve("split: d → y").colors == [green]
  expect svg.curve("merge: e → z").colors == [purple]
  expect svg.curve("split and merge: d → z").colors == [green, purple]
}

test "a name can't add markup" {
  svg = drawn(sample("<b>R&D</b>", "]]><script>", "<b>R&D</b>,]]><script>"))
  expect svg.contains(">&lt;b&gt;R&amp;D&lt;/b&gt;<")
  expect not svg.contains("<b>") and not svg.contains("<script") and not svg.contains("]]>")
}

test "a name in a listing can't add markup" {
  svg = drawn(sample("<b>R&D</b>; <i>", "a", "<i>,a"), only: ["<i>"])
  expect svg.contains(">&lt;b&gt;R&amp;D&lt;/b&gt;<")
  expect not svg.contains("<b>") and not svg.contains("<i>")
}

// A viewer orders what's between these two characters by itself, apart from the text around it.
fn isolated(name: Str) -> Text { "\u{2068}{name}\u{2069}" }

test "a right-to-left name doesn't pull in the count or the arrow beside it" {
  (kitchen, shoes, boots) = ("מטבח", "נעליים", "מגפיים")
  svg = drawn(sample("{kitchen} > a; {shoes}", "{kitchen} > a; {boots}", "a,a; {shoes},{boots}"))
  expect svg.contains(">{isolated(kitchen)}<tspan")
  expect svg.curve_titles().has("rename: {isolated(shoes)} → {isolated(boots)}")
}

// The letters of some right-to-left scripts.
fn right_to_left_chars() -> List<Char> {
  var chars = List<Char>()
  for code in 0..0x20000 {
    c = Char.of(u32(code)) else continue
    if unicode.is_letter(c)
        and unicode.script(c) is :hebrew | :arabic | :syriac | :thaana | :nko | :hanifi_rohingya
          | :adlam {
      chars.push(c)
    }
  }

  chars
}

const right_to_left: List<Char> = right_to_left_chars()

test "wherever a right-to-left name is written, it's isolated" (
  seed: u32,
  pick: u16,
  steps: Steps,
) {
  name = unicode.nfc("1 {right_to_left[Int(pick) % right_to_left.size]}!")
  for files in random_files(seed) {
    svg = drawn(files.with_name(name).plan(), steps)
    expect svg.source.count(name) == drawn(files.with_name("?").plan(), steps).source.count("?")
    expect svg.source.count(isolated(name)) == svg.source.count(name)

    renamed = files.with_name(name)
    department = drawn(renamed.plan(), steps, renamed.random_paths(seed))
    expect department.source.count(isolated(name)) == department.source.count(name)
  }
}

test "a collapsed section isn't a rename while its old name is still there" {
  plan = sample("Sale > a", "Outlet > a; Sale > b", "a,a")
  expect drawn(plan).curve_titles() == ["move: Sale → Outlet"]
}

// The legend's counts of what's unchanged, renamed and moved.
fn first_counts(svg: Svg) -> Text {
  svg.legend().entries.first_items(3).map(entry => entry.words.text).join(", ")
}

const departments =
  "Kitchen > Knives; Kitchen > Boards; Kitchen > Bowls; Lamps > Desk; Lamps > Floor"

const department_links = "Knives,Knives; Boards,Boards; Bowls,Bowls; Desk,Desk; Floor,Floor"

fn departments_in_home() -> Text { "Home > " + departments.replace("; ", "; Home > ") }

test "departments that are grouped in a new section have moved" {
  svg = drawn(sample(departments, departments_in_home(), department_links))
  expect svg.labels_in(blue) == []
  expect first_counts(svg) == "0 unchanged, 0 renames, 5 moves"
  expect svg.curve_titles() == ["move: Kitchen → Home > Kitchen", "move: Lamps → Home > Lamps"]
}

test "departments that are lifted out of a dissolved section have moved" {
  svg = drawn(sample(departments_in_home(), departments, department_links))
  expect svg.labels_in(blue) == []
  expect first_counts(svg) == "0 unchanged, 0 renames, 5 moves"
  expect svg.curve_titles() == ["move: Home > Kitchen → Kitchen", "move: Home > Lamps → Lamps"]
}

test "a section that gets a new name and a new depth shows as moves" {
  plan = sample(
    "Pans > Woks; Pans > Skillets",
    "Home > Cookware > Woks; Home > Cookware > Skillets",
    "Woks,Woks; Skillets,Skillets",
  )
  svg = drawn(plan, Steps { collapse: false })
  expect svg.labels_in(blue) == []
  expect first_counts(svg) == "0 unchanged, 0 renames, 2 moves"
}

test "a section isn't renamed if under half of the shared links keep their depth" {
  svg = drawn(
    sample(
      "Kitchen > Clocks; Kitchen > Knives; Kitchen > Boards",
      "Home > Clocks; Home > Kitchen > Knives; Home > Kitchen > Boards",
      "Clocks,Clocks; Knives,Knives; Boards,Boards",
    )
  )
  expect svg.labels_in(blue) == []
  expect first_counts(svg) == "0 unchanged, 0 renames, 3 moves"
}

test "a section is renamed if just half of the shared links keep their depth" {
  svg = drawn(
    sample(
      "Garden > Pots; Garden > Seeds; Garden > Hoses; Garden > Rakes",
      "Outdoors > Pots; Outdoors > Seeds; Outdoors > Tools > Hoses; Outdoors > Tools > Rakes",
      "Pots,Pots; Seeds,Seeds; Hoses,Hoses; Rakes,Rakes",
    )
  )
  expect svg.labels_in(blue) == ["Garden", "Outdoors"]
  expect first_counts(svg) == "2 unchanged, 1 rename, 2 moves"
}

test "a section is renamed even if one inside it has its old name" {
  svg = drawn(
    sample(
      "Shoes > Shoes > Flats; Shoes > Shoes > Heels; Shoes > Boots",
      "Footwear > Shoes > Flats; Footwear > Shoes > Heels; Footwear > Boots",
      "Flats,Flats; Heels,Heels; Boots,Boots",
    )
  )
  expect svg.labels_in(blue) == ["Shoes", "Footwear"]
  expect first_counts(svg) == "3 unchanged, 1 rename, 0 moves"
  expect svg.curve_titles() == ["rename: Shoes → Footwear"]
}

test "one link makes two sections a rename if it's the only link of each" {
  plan = sample("Fax > Cables; Fax > Toner", "Garden > Cables; Garden > Pots", "Cables,Cables")
  expect drawn(plan).labels_in(blue) == ["Fax", "Garden"]
}

test "grouping categories, or undoing that, moves them and renames nothing" (
  seed: u32,
  steps: Steps,
) {
  grouping = grouped(seed)
  moved = grouping.rows.count(((from, to)) => from != to)
  for files in [grouping, grouping.undone()] {
    svg = drawn(files.plan(), steps)
    expect svg.labels_in(blue) == []
    expect not svg.curves().any(line => line.colors.has(blue))
    expect first_counts(svg)
      == "{files.rows.size - moved} unchanged, 0 renames, {moved.with_noun("move", "moves")}"
  }
}

test "a collapsed section's labels are blue just if its line is" (seed: u32) {
  for (files, only, changed) in random_cases(seed) {
    svg = drawn(files.plan(), only: only, changed: changed)
    for line in svg.curves() {
      for (side, y) in [(Side.old_tree, line.start.y), (Side.new_tree, line.end.y)] {
        for label in svg.labels(side) {
          if label.y() == y and label.is_collapsed() {
            expect label.has_color(blue) == line.colors.has(blue)
          }
        }
      }
    }
  }
}

// The widths in these tests were measured in Chromium, with Liberation Sans, DejaVu Sans and Noto
// Color Emoji.
test "a long Armenian path is all on the page" {
  path = "Տուն և այգի > Կենցաղային տեխնիկա > Խոհանոցային պարագաներ > "
    + "Սպասք և սպասքի պարագաներ > Կաթսաներ և թավաներ > Կափարիչներ"
  svg = drawn(sample("{path}; Pens; Fax", "Pens", "Pens,Pens"), only: ["Pens", "Fax"])
  expect svg.captions()[0] == "2 of 3 categories, 2 with no destination (1 listed below)"
  expect svg.band_texts("elsewhere") == ["No destination elsewhere", path]
  expect room_on_page(svg, "elsewhere") >= 994
}

test "a long Armenian name stays in its label" {
  name = "Խոհանոցային պարագաներ և կենցաղային տեխնիկա"
  plan = sample("Տուն > {name}", "Տուն > {name}", "{name},{name}")
  (svg, side) = (drawn(plan, Steps { collapse: false }), each(Side.all))
  expect svg.label(side, "Տուն").room() >= 32 and svg.label(side, "Տուն > {name}").room() >= 374
}

// How wide a listing's first path can be.
fn room_on_page(svg: Svg, id: Str) -> Int { svg.width() - svg.band(id)[1].x }

// How wide a label's text can be.
fn DrawnLabel.room(self) -> Int { @box.right - @box.left - 2 * padding }

// The widths are in thousandths of the font's size.
table Glyph  | text: Str            | width: Int {
  armenian   | "պ"                  | 974
  cyrillic   | "Ю"                  | 1010
  georgian   | "ლ"                  | 1064
  ligature   | "Œ"                  | 1000
  accented   | "W\u{308}"           | 944
  dash       | "—"                  | 1000
  ellipsis   | "…"                  | 1000
  trademark  | "™"                  | 1000
  numero     | "№"                  | 1073
  emoji      | "\u{1f381}"          | 1248
  made_emoji | "\u{2764}\u{fe0f}"   | 1248
  keycap     | "1\u{fe0f}\u{20e3}"  | 1248
  flag       | "\u{1f1e6}\u{1f1f2}" | 1248
}

test "a name in wide characters has room wherever it's written" (glyphs: [Glyph; 2], more: u8) {
  count = 1 + Int(more)
  name = glyphs.map(glyph => glyph.text).join("").repeat(count)
  width = (count * glyphs.sum(glyph => glyph.width) * font_size).ceil_div(1000)
  plan = sample("{name} > {name}; a", name, "a,{name}")
  for label in drawn(plan).all_labels() {
    if label.title != "a" { expect label.room() >= width }
  }

  expect room_on_page(drawn(plan, changed: true), "elsewhere") > 2 * width
  expect room_on_page(drawn(plan, only: ["{name} > {name}"], changed: true), "only") > 2 * width
}
