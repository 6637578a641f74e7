// These read the SVG back, and check the rules on what a merchandiser would see.
import unicode
import ./comparison { Steps, compare }
import ./department { find_scope }
import ./model
import ./redirects { keep_changed }
import ./samples { Files, Names, grouped, random_files, random_plan, sample }

// A category or a link, with the numbers of its first path.
type Shape { title: Text, numbers: List<Int>, source: Text }

fn between(text: Str, start: Str, end: Str) -> Text {
  (_, some(rest)) = text.cut_text(start) else panic("there's no {start}")
  rest.cut_text(end).0
}

fn shapes(svg: Str, group: Str) -> List<Shape> {
  between(svg, "<g id=\"{group}\">", "\n</g>")
    .lines()
    .filter(line => not line.is_empty())
    .map(line => Shape {
      title: between(line, "<title>", "</title>").replace("&gt;", ">"),
      numbers: between(line, ` d="`, `"`).words().filter_map(word => word.to_int()),
      source: line,
    })
}

fn Shape.start_y(self) -> Int { @numbers[1] }

fn Shape.end_y(self) -> Int { @numbers[7] }

// The middle of a category's label.
fn Shape.y(self) -> Int {
  (between(@source, ` y="`, `"`).to_int() else panic("y is a number")) + 10
}

fn titled(shapes: [Shape], title: Str) -> Shape {
  [only] = shapes.filter(shape => shape.title == title) else panic("{title} isn't there once")
  only
}

fn scope_of(plan: Plan, only: [Text], changed: Bool) -> Scope {
  scope = find_scope(plan, only)
  if changed { keep_changed(plan, scope) } else { scope }
}

fn drawn(plan: Plan, steps: Steps = Steps {}, only: [Text] = [], changed: Bool = false) -> Text {
  draw(plan, compare(plan, scope_of(plan, only, changed), steps))
}

// Each random plan, with and without some paths for --only, and with and without --changed.
fn random_cases(seed: u32) -> List<(Files, List<Text>, Bool)> {
  var cases = List<(Files, List<Text>, Bool)>()
  for files in random_files(seed) {
    for only in [List<Text>(), files.random_paths(seed)] {
      for changed in [false, true] { cases.push((files, only, changed)) }
    }
  }

  cases
}

test "the count is that of the curves that cross" (seed: u32, steps: Steps) {
  for (files, only, changed) in random_cases(seed) {
    plan = files.plan()
    comparison = compare(plan, scope_of(plan, only, changed), steps)
    svg = draw(plan, comparison)
    curves = shapes(svg, "links")
    var crossings = 0
    for at, a in curves {
      for b in curves[..at] {
        expect [0, 2, 4, 6].all(x => a.numbers[x] == b.numbers[x])
        if (a.start_y() - b.start_y()) * (a.end_y() - b.end_y()) < 0 { crossings += 1 }
      }
    }

    expect comparison.crossings == crossings
    expect svg.contains(">{crossings} crossing")
  }
}

test "each category's branch comes from its own parent" (seed: u32, steps: Steps) {
  svg = drawn(random_plan(seed), steps)
  for side in ["old", "new"] {
    categories = shapes(svg, side)
    for category in categories {
      expect category.numbers[7] == category.y()
      if category.title.cut_last('>') is (parent, some(_)) {
        expect category.start_y() == titled(categories, parent.trim()).y()
      }
    }
  }
}

fn Shape.contains(self, other: Shape) -> Bool { "{other.title} >".starts_with("{@title} >") }

test "each shown leaf is in one row, and a section's rows stay together" (seed: u32, steps: Steps) {
  for (files, only, changed) in random_cases(seed) {
    (svg, shown) = (drawn(files.plan(), steps, only, changed), model.shown(files, only, changed))
    for (side, leaves) in [("old", shown.old_leaves), ("new", shown.new_leaves)] {
      labels = shapes(svg, side)
      rows = labels
        .filter(label => labels.count(other => label.contains(other)) == 1)
        .sorted_by(row => row.y())
      expect Set.of(labels.map(label => label.title)).size == labels.size
      for leaf in leaves {
        expect rows.count(row => "{leaf.join(" > ")} >".starts_with("{row.title} >")) == 1
      }

      for row in rows {
        inside = leaves.count(leaf => leaf.join(" > ").starts_with("{row.title} >"))
        expect row.source.contains(">{inside} inside<") == (inside > 0)
      }

      for label in labels {
        expect rows.chunks_by(row => label.contains(row)).count(run => label.contains(run[0])) == 1
      }
    }
  }
}

fn count_in(leaves: [Names], label: Shape) -> Int {
  leaves.count(leaf => "{leaf.join(" > ")} >".starts_with("{label.title} >"))
}

test "only what's shown is drawn, and a partly shown section is open and says so" (
  seed: u32,
  steps: Steps,
) {
  for (files, only, changed) in random_cases(seed) {
    (svg, shown) = (drawn(files.plan(), steps, only, changed), model.shown(files, only, changed))
    whole = drawn(files.plan(), steps)
    for (side, leaves, all) in [
      ("old", shown.old_leaves, files.old_leaves),
      ("new", shown.new_leaves, files.new_leaves),
    ] {
      collapsed = shapes(whole, side).filter(label => label.source.contains(" inside<"))
      for label in shapes(svg, side) {
        (count, total) = (count_in(leaves, label), count_in(all, label))
        expect count > 0
        expect label.source.contains(" shown<") == (count < total)
        expect label.source.contains(">{count} of {total} shown<") == (count < total)
        is_section = not all.any(leaf => leaf.join(" > ") == label.title)
        expect label.source.contains(" inside<")
          == (is_section and count == total and collapsed.any(other => other.contains(label)))
      }
    }
  }
}

test "the leaves with no destination are all drawn, and marked" (seed: u32, steps: Steps) {
  plan = random_plan(seed)
  var expected = List<Text>()
  for id in 1..plan.old_tree.size() {
    if plan.old_tree.is_leaf(id) and plan.links.all(link => link.source != id) {
      expected.push(plan.old_tree.path(id))
    }
  }

  marked =
    shapes(drawn(plan, steps), "old").filter(shape => shape.source.contains("no destination"))
  expect marked.map(shape => shape.title).sorted() == expected.sorted()
}

// The elements of a listing, from its heading down. There are none if it isn't drawn.
fn listing(svg: Str, id: Str) -> List<Text> {
  if not svg.contains("<g id=\"{id}\">") { return [] }
  between(svg, "<g id=\"{id}\">\n", "\n</g>").lines().map(line => "{line}")
}

fn words_of(element: Str) -> Text { between(element, ">", "<").replace("&gt;", ">") }

fn listed(svg: Str, id: Str) -> List<Text> { listing(svg, id).map(line => words_of(line)) }

fn dropped_paths(labels: [Shape]) -> List<Text> {
  labels.filter(label => label.source.contains(">no destination<")).map(label => label.title)
}

test "each leaf with no destination is in the tree, or else in red below it" (
  seed: u32,
  steps: Steps,
) {
  for (files, only, changed) in random_cases(seed) {
    svg = drawn(files.plan(), steps, only, changed)
    in_tree = dropped_paths(shapes(svg, "old"))
    dropped = files.old_leaves.filter(leaf => files.rows.all(row => row.0 != leaf))
    title = if changed { "No destination" } else { "No destination elsewhere" }
    below = listed(svg, "elsewhere").filter(line => line != title)
    expect (in_tree + below).sorted() == dropped.map(leaf => leaf.join(" > ")).sorted()
    expect svg.count("No destination") == Int(not below.is_empty())
    expect listing(svg, "elsewhere").all(line => line.contains(`fill="#c42b2b"`))

    in_order =
      shapes(drawn(files.plan(), Steps { untangle: false }), "old").sorted_by(label => label.y())
    expect below == dropped_paths(in_order).filter(path => not in_tree.has(path))
  }
}

// The line under each of the three headings.
fn captions_of(svg: Str) -> List<Text> {
  svg.lines()[2..5].map(line => words_of(line.cut_text("</text>").1 else ""))
}

test "whatever the options, the caption counts every loss, and says how many are listed" (
  seed: u32,
  steps: Steps,
) {
  for (files, only, changed) in random_cases(seed) {
    svg = drawn(files.plan(), steps, only, changed)
    lost = files.old_leaves.count(leaf => files.rows.all(row => row.0 != leaf))
    below = lost - dropped_paths(shapes(svg, "old")).size
    ending = if below == 0 { "" } else { " ({below} listed below)" }
    expect captions_of(svg)[0].ends_with(", {lost} with no destination{ending}")
  }
}

test "the list below is in the tree's order, even if the file lists a section apart" {
  svg = drawn(sample("A > a; B > b; A > c; d", "d", "d,d"), only: ["d"])
  expect listed(svg, "elsewhere") == ["No destination elsewhere", "A > a", "A > c", "B > b"]
}

test "the picture names each path once" {
  plan = sample("A > a; b", "A > a; b", "a,a; b,b")
  expect listed(drawn(plan, only: ["b", "A\u{200b}  > a", "A", "A > a"]), "only")
    == ["Showing only", "b", "A > a", "A"]
  expect listed(drawn(plan), "only") == []
}

test "the picture says so when it has just the changed links, even if that's all or none" {
  plan = sample("A > a", each("A > a", "B > a"), "a,a")
  only: List<Text> = each([], ["A"])
  expect listed(drawn(plan, only: only, changed: true), "changed") == ["Changed links only"]
  expect not drawn(plan, only: only).contains("Changed links only")
}

// The colors of a line's strokes, from the bottom one up.
fn Shape.colors(self) -> Text {
  @source.split_text(`stroke="`).list()[1..].map(rest => rest[..7]).join(" ")
}

table colors(change: Change) -> Str {
  :unchanged       => "#b8c1cb"
  :rename          => "#1670c9"
  :move            => "#dd7500"
  :split           => "#00936a"
  :merge           => "#ad3fa8"
  :split_and_merge => "#00936a #ad3fa8"
}

fn check_links(files: Files, only: [Text], changed: Bool, svg: Str) {
  (old_labels, new_labels, curves) = (shapes(svg, "old"), shapes(svg, "new"), shapes(svg, "links"))
  renamed = model.renamed_sections(files)
  var used = Set<Text>()
  for (source, target) in model.shown(files, only, changed).rows {
    (from, to) = (source.join(" > "), target.join(" > "))
    start = nearest(old_labels, from)
    end = nearest(new_labels, to)
    expect from.trim_prefix(start.title) == to.trim_prefix(end.title)

    [curve] = curves.filter(c => c.start_y() == start.y() and c.end_y() == end.y())
      else panic("one curve joins them")
    used.add(curve.title)
    expect curve.title.ends_with(": {start.title} → {end.title}")
    expect curve.source.contains(`stroke-width="6"`) == (start.title != from)
    change = model.change(files, source, target)
    is_in_renamed_section = change is :unchanged and renamed.has((start.title, end.title))
    expect curve.colors() == colors(if is_in_renamed_section { :rename } else { change })
  }

  expect used.size == curves.size
}

test "each shown link has one curve between its labels, in its color, and there's no other curve" (
  seed: u32,
  steps: Steps,
) {
  for (files, only, changed) in random_cases(seed) {
    check_links(files, only, changed, drawn(files.plan(), steps, only, changed))
  }
}

// Each line that isn't gray, with its colors.
fn colored_lines(svg: Str) -> List<(Text, Text)> {
  shapes(svg, "links")
    .map(line => (line.title, line.colors()))
    .filter(((_, ink)) => ink != colors(:unchanged))
    .sorted()
}

test "the colored lines are the same with --changed as without it" (seed: u32, steps: Steps) {
  for (files, only, changed) in random_cases(seed) {
    if not changed { continue }
    expect colored_lines(drawn(files.plan(), steps, only, changed: true))
      == colored_lines(drawn(files.plan(), steps, only))
  }
}

test "with --changed, only a split's or a merge's line keeps its path" (seed: u32, steps: Steps) {
  for (files, only, changed) in random_cases(seed) {
    if not changed { continue }
    for title in link_titles(drawn(files.plan(), steps, only, changed)) {
      (from, to) = (between(title, ": ", " → "), between(title, " → ", "\n"))
      if from == to {
        expect model.links(files).count(row => row.0.join(" > ") == from or row.1.join(" > ") == to)
          > 1
      }
    }
  }
}

test "the blue sections are the renamed ones" (seed: u32, steps: Steps) {
  for (files, only, changed) in random_cases(seed) {
    svg = drawn(files.plan(), steps, only, changed)
    renamed = model.renamed_sections(files)
    for (side, paths) in [
      ("old", renamed.map(pair => pair.0)),
      ("new", renamed.map(pair => pair.1)),
    ] {
      for label in shapes(svg, side) {
        expect label.source.contains(`fill="#e1effc"`) == paths.has(label.title)
      }
    }
  }
}

test "the legend and the captions count what's shown" (seed: u32, steps: Steps) {
  for (files, only, changed) in random_cases(seed) {
    svg = drawn(files.plan(), steps, only, changed)
    lines = between(svg, `<g id="legend">`, "\n</g>").lines().filter(line => line.contains("<text"))
    listed = lines.map(
      line => (
        between(line, `fill="#1f2933">`, "<"),
        Shape { title: "", numbers: [], source: line }.colors(),
      )
    )
    expect listed
      == model.legend(files, only, changed).map(((text, change)) => (text, "{colors(change)}"))
    for caption in model.captions(files, only, changed) { expect svg.contains(">{caption}<") }
  }
}

// Finds a leaf's label, or that of the section that it's collapsed into.
fn nearest(labels: [Shape], path: Str) -> Shape {
  labels
      .filter(label => "{path} >".starts_with("{label.title} >"))
      .max_by(label => label.title.size)
    else panic("a top-level category is always drawn")
}

// Reads a number from the first element with this tag.
fn attribute(source: Str, tag: Str, name: Str) -> Int {
  between(between(source, "<{tag}", ">"), " {name}=\"", `"`).to_int()
    else panic("{name} is a number")
}

// The ends of a label's box that are toward its tree's root and toward the other tree.
fn Shape.outer_and_inner(self, side: Str) -> (Int, Int) {
  left = attribute(@source, "rect", "x")
  right = left + attribute(@source, "rect", "width")
  if side == "old" { (left, right) } else { (right, left) }
}

fn Shape.parent(self) -> Text? {
  (parent, some(_)) = @title.cut_last('>') else return none
  "{parent.trim()}"
}

fn check_labels_are_on_the_page(svg: Str) {
  (width, height) = (attribute(svg, "svg", "width"), attribute(svg, "svg", "height"))
  expect between(svg, `viewBox="`, `"`) == "0 0 {width} {height}"
  top = between(svg, "translate(0 ", ")").to_int() else panic("the trees are moved down")
  legend_band = between(svg, `<g id="legend">`, "\n</g>")
  header = attribute(legend_band, "rect", "y") + attribute(legend_band, "rect", "height")
  for side in ["old", "new"] {
    for label in shapes(svg, side) {
      (x, y) = (attribute(label.source, "rect", "x"), attribute(label.source, "rect", "y"))
      right = x + attribute(label.source, "rect", "width")
      bottom = y + attribute(label.source, "rect", "height")
      expect 0 <= x < right <= width and header <= top + y < top + bottom <= height
      expect x < attribute(label.source, "text", "x") < right
      expect y < attribute(label.source, "text", "y") < bottom
      name = between(between(label.source, "<text", "</g>"), ">", "<")
      expect name == label.title.split_text(" > ").last()
    }
  }
}

test "each label is on the page, with its own name inside it" (seed: u32, steps: Steps) {
  for (files, only, changed) in random_cases(seed) {
    check_labels_are_on_the_page(drawn(files.plan(), steps, only, changed))
  }
}

test "the page grows to hold long names" {
  long = "W".repeat(300)
  svg = drawn(sample("{long} > a; {long} > b", "{long}", "a,{long}"))
  check_labels_are_on_the_page(svg)
  check_curves_span_the_gap(svg)
}

// From the top down come the legend, the notice, the paths, the trees, the list and the page's end.
fn check_listings_have_room(svg: Str) {
  top = between(svg, "translate(0 ", ")").to_int() else panic("the trees are moved down")
  band = between(svg, `<g id="legend">`, "\n</g>")
  rows = (shapes(svg, "old") + shapes(svg, "new")).map(label => top + label.y()).sorted()
  var spans: List<(Int, Int)> = [
    (0, attribute(band, "rect", "y") + attribute(band, "rect", "height")),
  ]
  for id in ["changed", "only", "elsewhere"] {
    if id == "elsewhere" and not rows.is_empty() {
      spans.push((rows[0] - 10, rows[rows.size - 1] + 10))
    }

    for line in listing(svg, id) {
      (x, y) = (attribute(line, "text", "x"), attribute(line, "text", "y"))
      expect 0 < x and x + text_width(words_of(line)) < attribute(svg, "svg", "width")
      spans.push((y - font_size, y + 4))
    }
  }

  height = attribute(svg, "svg", "height")
  spans.push((height, height))
  for at in 1..spans.size { expect spans[at - 1].1 < spans[at].0 }
}

test "the paths and the list are on the page, and off all else" (seed: u32, steps: Steps) {
  for (files, only, changed) in random_cases(seed) {
    check_listings_have_room(drawn(files.plan(), steps, only, changed))
  }
}

test "the page grows to hold a long path, above or below" {
  long = "W".repeat(300)
  plan = sample("{long} > {long}; a", "a", "a,a")
  check_listings_have_room(drawn(plan, only: ["a"]))
  check_listings_have_room(drawn(plan, changed: true))
  whole = sample("{long} > a", "{long} > a", "a,a")
  check_listings_have_room(drawn(whole, only: [long, "{long} > a"]))
}

test "a department's long captions stay apart" {
  names = List.filled_by(2000, at => "n{at}")
  plan = sample(
    names.map(name => "A > {name}; A > gone {name}").join("; "),
    names.reversed().join("; "),
    names.map(name => "{name},{name}").join("; "),
  )
  svg = drawn(plan, only: ["A"])
  [left, middle, right] = captions_of(svg) else panic("there are three captions")
  expect (left, middle)
    == ("4,000 of 4,000 categories, 2,000 with no destination", "0 crossings, down from 1,999,000")
  room = (attribute(svg, "svg", "width") - text_width(middle)) / 2 - margin
  expect text_width(left) < room and text_width(right) < room
  expect Captions { left, middle, right }.width() > headings_width
}

test "a branch touches its parent, and no other section's fork" (seed: u32, steps: Steps) {
  svg = drawn(random_plan(seed), steps)
  for side in ["old", "new"] {
    labels = shapes(svg, side)
    for label in labels {
      expect label.numbers[8] == label.outer_and_inner(side).0
      if label.parent() is some(parent) {
        expect label.numbers[0] == titled(labels, parent).outer_and_inner(side).1
      }

      (start, fork, end) = (label.numbers[0], label.numbers[2], label.numbers[8])
      expect min(start, end) <= fork <= max(start, end)
      for other in labels {
        if other.parent() == label.parent() or other.numbers[2] != fork { continue }
        expect max(label.start_y(), label.y()) < min(other.start_y(), other.y())
          or max(other.start_y(), other.y()) < min(label.start_y(), label.y())
      }
    }
  }
}

// The count is only right for curves of this shape, which cross once or never.
fn check_curves_span_the_gap(svg: Str) {
  for curve in shapes(svg, "links") {
    [x1, y1, bend_x1, bend_y1, bend_x2, bend_y2, x2, y2] =
      curve.numbers else panic("it's one curve")
    expect x1 < bend_x1 <= bend_x2 < x2 and bend_y1 == y1 and bend_y2 == y2
    expect curve.source.contains("cx=\"{x1}\" cy=\"{y1}\"")
    expect curve.source.contains("cx=\"{x2}\" cy=\"{y2}\"")
    expect shapes(svg, "old").map(label => label.outer_and_inner("old").1).max() == x1 - inset
    expect shapes(svg, "new").map(label => label.outer_and_inner("new").1).min() == x2 + inset
  }
}

test "the curves span the gap between the trees, with the gray ones underneath" (
  seed: u32,
  steps: Steps,
) {
  svg = drawn(random_plan(seed), steps)
  check_curves_span_the_gap(svg)
  expect shapes(svg, "links").map(curve => curve.colors() != colors(:unchanged)).is_sorted()
}

test "the red labels are the old leaves with no destination" (seed: u32, steps: Steps) {
  for files in random_files(seed) {
    svg = drawn(files.plan(), steps)
    dropped = files.old_leaves.filter(leaf => files.rows.all(row => row.0 != leaf))
    red = (shapes(svg, "old") + shapes(svg, "new")).filter(
      label => label.source.contains(`fill="#c42b2b"`)
    )
    expect red.map(label => label.title).sorted() == dropped.map(leaf => leaf.join(" > ")).sorted()
  }
}

test "each kind of change has its color" {
  plan = sample("a; b; c; d; e", "a; x; S > c; y; z", "a,a; b,x; c,c; d,y; d,z; e,z")
  links = shapes(drawn(plan), "links")
  for (title, expected) in [
    ("unchanged: a → a", "#b8c1cb"),
    ("rename: b → x", "#1670c9"),
    ("move: c → S > c", "#dd7500"),
    ("split: d → y", "#00936a"),
    ("merge: e → z", "#ad3fa8"),
    ("split and merge: d → z", "#00936a #ad3fa8"),
  ] {
    expect titled(links, title).colors() == expected
  }
}

test "a name can't add markup" {
  svg = drawn(sample("<b>R&D</b>", "]]><script>", "<b>R&D</b>,]]><script>"))
  expect svg.contains(">&lt;b&gt;R&amp;D&lt;/b&gt;<")
  expect not svg.contains("<b>") and not svg.contains("<script") and not svg.contains("]]>")
}

test "a name in a listing can't add markup" {
  svg = drawn(sample("<b>R&D</b>; <i>", "a", "<i>,a"), only: ["<i>"])
  expect svg.contains(">&lt;b&gt;R&amp;D&lt;/b&gt;<")
  expect not svg.contains("<b>") and not svg.contains("<i>")
}

// A viewer orders what's between these two characters by itself, apart from the text around it.
fn isolated(name: Str) -> Text { "\u{2068}{name}\u{2069}" }

test "a right-to-left name doesn't pull in the count or the arrow beside it" {
  (kitchen, shoes, boots) = ("מטבח", "נעליים", "מגפיים")
  svg = drawn(sample("{kitchen} > a; {shoes}", "{kitchen} > a; {boots}", "a,a; {shoes},{boots}"))
  expect svg.contains(">{isolated(kitchen)}<tspan")
  expect link_titles(svg).has("rename: {isolated(shoes)} → {isolated(boots)}")
}

// The letters of some right-to-left scripts.
fn right_to_left_chars() -> List<Char> {
  var chars = List<Char>()
  for code in 0..0x20000 {
    c = Char.of(u32(code)) else continue
    if unicode.is_letter(c)
        and unicode.script(c) is :hebrew | :arabic | :syriac | :thaana | :nko | :hanifi_rohingya
          | :adlam {
      chars.push(c)
    }
  }

  chars
}

const right_to_left: List<Char> = right_to_left_chars()

test "wherever a right-to-left name is written, it's isolated" (
  seed: u32,
  pick: u16,
  steps: Steps,
) {
  name = unicode.nfc("1 {right_to_left[Int(pick) % right_to_left.size]}!")
  for files in random_files(seed) {
    svg = drawn(files.with_name(name).plan(), steps)
    expect svg.count(name) == drawn(files.with_name("?").plan(), steps).count("?")
    expect svg.count(isolated(name)) == svg.count(name)

    renamed = files.with_name(name)
    department = drawn(renamed.plan(), steps, renamed.random_paths(seed))
    expect department.count(isolated(name)) == department.count(name)
  }
}

test "a collapsed section isn't a rename while its old name is still there" {
  plan = sample("Sale > a", "Outlet > a; Sale > b", "a,a")
  expect link_titles(drawn(plan)) == ["move: Sale → Outlet"]
}

fn Shape.is_blue(self) -> Bool { @source.contains("fill=\"{colors(:rename)}\"") }

fn blue_labels(svg: Str) -> List<Text> {
  (shapes(svg, "old") + shapes(svg, "new"))
    .filter(label => label.is_blue())
    .map(label => label.title)
}

fn link_titles(svg: Str) -> List<Text> { shapes(svg, "links").map(link => link.title) }

// The legend's counts of what's unchanged, renamed and moved.
fn first_counts(svg: Str) -> Text {
  between(svg, `<g id="legend">`, "\n</g>")
    .lines()
    .filter(line => line.contains("<text"))
    .first_items(3)
    .map(line => between(line, `fill="#1f2933">`, "<"))
    .join(", ")
}

const departments =
  "Kitchen > Knives; Kitchen > Boards; Kitchen > Bowls; Lamps > Desk; Lamps > Floor"

const department_links = "Knives,Knives; Boards,Boards; Bowls,Bowls; Desk,Desk; Floor,Floor"

fn departments_in_home() -> Text { "Home > " + departments.replace("; ", "; Home > ") }

test "departments that are grouped in a new section have moved" {
  svg = drawn(sample(departments, departments_in_home(), department_links))
  expect blue_labels(svg) == []
  expect first_counts(svg) == "0 unchanged, 0 renames, 5 moves"
  expect link_titles(svg) == ["move: Kitchen → Home > Kitchen", "move: Lamps → Home > Lamps"]
}

test "departments that are lifted out of a dissolved section have moved" {
  svg = drawn(sample(departments_in_home(), departments, department_links))
  expect blue_labels(svg) == []
  expect first_counts(svg) == "0 unchanged, 0 renames, 5 moves"
  expect link_titles(svg) == ["move: Home > Kitchen → Kitchen", "move: Home > Lamps → Lamps"]
}

test "a section that gets a new name and a new depth shows as moves" {
  plan = sample(
    "Pans > Woks; Pans > Skillets",
    "Home > Cookware > Woks; Home > Cookware > Skillets",
    "Woks,Woks; Skillets,Skillets",
  )
  svg = drawn(plan, Steps { collapse: false })
  expect blue_labels(svg) == []
  expect first_counts(svg) == "0 unchanged, 0 renames, 2 moves"
}

test "a section isn't renamed if under half of the shared links keep their depth" {
  svg = drawn(
    sample(
      "Kitchen > Clocks; Kitchen > Knives; Kitchen > Boards",
      "Home > Clocks; Home > Kitchen > Knives; Home > Kitchen > Boards",
      "Clocks,Clocks; Knives,Knives; Boards,Boards",
    )
  )
  expect blue_labels(svg) == []
  expect first_counts(svg) == "0 unchanged, 0 renames, 3 moves"
}

test "a section is renamed if just half of the shared links keep their depth" {
  svg = drawn(
    sample(
      "Garden > Pots; Garden > Seeds; Garden > Hoses; Garden > Rakes",
      "Outdoors > Pots; Outdoors > Seeds; Outdoors > Tools > Hoses; Outdoors > Tools > Rakes",
      "Pots,Pots; Seeds,Seeds; Hoses,Hoses; Rakes,Rakes",
    )
  )
  expect blue_labels(svg) == ["Garden", "Outdoors"]
  expect first_counts(svg) == "2 unchanged, 1 rename, 2 moves"
}

test "a section is renamed even if one inside it has its old name" {
  svg = drawn(
    sample(
      "Shoes > Shoes > Flats; Shoes > Shoes > Heels; Shoes > Boots",
      "Footwear > Shoes > Flats; Footwear > Shoes > Heels; Footwear > Boots",
      "Flats,Flats; Heels,Heels; Boots,Boots",
    )
  )
  expect blue_labels(svg) == ["Shoes", "Footwear"]
  expect first_counts(svg) == "3 unchanged, 1 rename, 0 moves"
  expect link_titles(svg) == ["rename: Shoes → Footwear"]
}

test "one link makes two sections a rename if it's the only link of each" {
  plan = sample("Fax > Cables; Fax > Toner", "Garden > Cables; Garden > Pots", "Cables,Cables")
  expect blue_labels(drawn(plan)) == ["Fax", "Garden"]
}

test "grouping categories, or undoing that, moves them and renames nothing" (
  seed: u32,
  steps: Steps,
) {
  grouping = grouped(seed)
  moved = grouping.rows.count(((from, to)) => from != to)
  for files in [grouping, grouping.undone()] {
    svg = drawn(files.plan(), steps)
    expect blue_labels(svg) == []
    expect not shapes(svg, "links").any(line => line.is_blue())
    expect first_counts(svg)
      == "{files.rows.size - moved} unchanged, 0 renames, {moved.with_noun("move", "moves")}"
  }
}

test "a collapsed section's labels are blue just if its line is" (seed: u32) {
  for (files, only, changed) in random_cases(seed) {
    svg = drawn(files.plan(), only: only, changed: changed)
    for line in shapes(svg, "links") {
      for (side, y) in [("old", line.start_y()), ("new", line.end_y())] {
        for label in shapes(svg, side) {
          if label.y() == y and label.source.contains(" inside<") {
            expect label.is_blue() == line.is_blue()
          }
        }
      }
    }
  }
}

// The widths in these tests were measured in Chromium, with Liberation Sans, DejaVu Sans and Noto
// Color Emoji.
test "a long Armenian path is all on the page" {
  path = "Տուն և այգի > Կենցաղային տեխնիկա > Խոհանոցային պարագաներ > "
    + "Սպասք և սպասքի պարագաներ > Կաթսաներ և թավաներ > Կափարիչներ"
  svg = drawn(sample("{path}; Pens; Fax", "Pens", "Pens,Pens"), only: ["Pens", "Fax"])
  expect captions_of(svg)[0] == "2 of 3 categories, 2 with no destination (1 listed below)"
  expect listed(svg, "elsewhere") == ["No destination elsewhere", path]
  expect room_on_page(svg, "elsewhere") >= 994
}

test "a long Armenian name stays in its label" {
  name = "Խոհանոցային պարագաներ և կենցաղային տեխնիկա"
  plan = sample("Տուն > {name}", "Տուն > {name}", "{name},{name}")
  labels = shapes(drawn(plan, Steps { collapse: false }), each("old", "new"))
  expect titled(labels, "Տուն").room() >= 32 and titled(labels, "Տուն > {name}").room() >= 374
}

// How wide a listing's first path can be.
fn room_on_page(svg: Str, id: Str) -> Int {
  attribute(svg, "svg", "width") - attribute(listing(svg, id)[1], "text", "x")
}

// How wide a label's text can be.
fn Shape.room(self) -> Int { attribute(@source, "rect", "width") - 2 * padding }

// The widths are in thousandths of the font's size.
table Glyph  | text: Str            | width: Int {
  armenian   | "պ"                  | 974
  cyrillic   | "Ю"                  | 1010
  georgian   | "ლ"                  | 1064
  ligature   | "Œ"                  | 1000
  accented   | "W\u{308}"           | 944
  dash       | "—"                  | 1000
  ellipsis   | "…"                  | 1000
  trademark  | "™"                  | 1000
  numero     | "№"                  | 1073
  emoji      | "\u{1f381}"          | 1248
  made_emoji | "\u{2764}\u{fe0f}"   | 1248
  keycap     | "1\u{fe0f}\u{20e3}"  | 1248
  flag       | "\u{1f1e6}\u{1f1f2}" | 1248
}

test "a name in wide characters has room wherever it's written" (glyphs: [Glyph; 2], more: u8) {
  count = 1 + Int(more)
  name = glyphs.map(glyph => glyph.text).join("").repeat(count)
  width = (count * glyphs.sum(glyph => glyph.width) * font_size).ceil_div(1000)
  plan = sample("{name} > {name}; a", name, "a,{name}")
  for label in shapes(drawn(plan), "old") + shapes(drawn(plan), "new") {
    if label.title != "a" { expect label.room() >= width }
  }

  expect room_on_page(drawn(plan, changed: true), "elsewhere") > 2 * width
  expect room_on_page(drawn(plan, only: ["{name} > {name}"], changed: true), "only") > 2 * width
}
