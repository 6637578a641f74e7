// Draws a comparison as SVG.
import markup
import ./changes { Change, Counterparts }
import ./comparison { Comparison }
import ./crossings { crossing_pairs }
import ./curves { Curve, are_curves_of, crossing_curves, curves_cross_as_lines_do, find_curves }
import ./layout { Label, Layout, Wing, note_gap, padding }
import ./legend
import ./listing { Listing }
import ./palette { Color, color_of }
import ./plan { Plan }
import ./scope { Scope }
import ./tree { Id, Tree, root }
import ./typeface { family, font_size, isolate, text_width }
import ./wording { Captions }

const margin = 32
const headings_width = 860
const header_height = 116
const notice_height = 28
const swatch = 26  // the length of a legend's sample line
const inset = 8    // between the labels and the ends of the lines
const corner = 7   // the radius of a branch's bend

// One tree, placed on the page. `direction` is 1 if it grows to the right, and -1 if to the left.
type Half {
  tree: read Tree,
  wing: read Wing,
  origin: Int,
  direction: Int,
  renamed: Set<Id>,
  unlinked: Color,
}

fn Half.x(self, distance: Int) -> Int { @origin + @direction * distance }

// Where this half's lines end.
fn Half.edge(self) -> Int { @x(@wing.width + inset) }

fn Half.name(self, id: Id) -> Text { isolate(@tree.names[id]) }

fn Half.path(self, id: Id) -> Text { @tree.lineage(id).map(at => @name(at)).join(" > ") }

pub fn draw(plan: Plan, comparison: Comparison) -> Text {
  proved require comparison.diagram.is_of(plan)
    and comparison.diagram.carries(plan, comparison.scope)
  proved require comparison.scope.is_of(plan)
  proved require if comparison.diagram.lines() returns lines {
    comparison.crossings == crossing_pairs(lines)
  }

  scope = comparison.scope
  layout = Layout(plan, scope, comparison.diagram)
  counterparts = Counterparts(plan)
  renamed = counterparts.renamed_sections(plan)

  // A taller picture gets a wider gap, so that its lines are less steep.
  gap = 300 + min(layout.height / 12, 600)
  entries = legend.entries(plan, scope, counterparts)
  captions = Captions(plan, comparison)
  above = Listing("only", wording.paths_heading, :plain, scope.paths)
  dropped = comparison.unshown_dropped.map(id => plan.old_tree.path_names(id))
  below = Listing("elsewhere", wording.dropped_heading(scope), :red, dropped)
  header_width = max(headings_width, legend_width(entries))
  filtered_width = if scope.is_filtered() {
    max(captions_width(captions), max(above.width(), below.width()))
  } else {
    0
  }

  width = max(layout.left.width + gap + layout.right.width, max(header_width, filtered_width))
    + 2 * margin
  paths_top = header_height + if scope.is_changed_only { notice_height } else { 0 }
  top = paths_top + above.height()
  height = top + layout.height + below.height() + margin / 2
  left = Half {
    tree: plan.old_tree,
    wing: layout.left,
    origin: margin,
    direction: 1,
    renamed: Set.of(renamed.map(pair => pair.source)),
    unlinked: :red,
  }

  right = Half {
    tree: plan.new_tree,
    wing: layout.right,
    origin: width - margin,
    direction: -1,
    renamed: Set.of(renamed.map(pair => pair.target)),
    unlinked: :plain,
  }

  curves = find_curves(plan, proof_only(scope), comparison.diagram, layout, counterparts)
  proof curves_cross_as_lines_do(plan, comparison.diagram, layout, curves)
  links =
    draw_links(left, right, curves, proof_only(plan), proof_only(comparison), proof_only(layout))

  svg: Html = """
    <svg xmlns="http://www.w3.org/2000/svg" width="{width}" height="{height}" viewBox="0 0 {width} {height}" font-family="{family}" font-size="{font_size}">
    <rect width="{width}" height="{height}" fill="#ffffff"/>
    {draw_headings(captions, width)}
    <g id="legend">
    {draw_legend(entries, width)}</g>
    {draw_notice(scope)}{above.draw(margin, paths_top)}<g transform="translate(0 {top})">
    <g id="old">
    {left.draw()}</g>
    <g id="new">
    {right.draw()}</g>
    <g id="links">
    {links}</g>
    </g>
    {below.draw(margin, top + layout.height)}</svg>

    """
  svg.xml()
}

// The middle one is centered, so it needs the same room on both sides.
fn captions_width(captions: Captions) -> Int {
  text_width(captions.middle)
    + 2 * (margin + max(text_width(captions.left), text_width(captions.right)))
}

fn draw_headings(captions: Captions, width: Int) -> Html {
  left = heading(margin, "start", "Old tree", captions.left)
  middle = heading(width / 2, "middle", "Where everything goes", captions.middle)
  right = heading(width - margin, "end", "New tree", captions.right)
  "{left}\n{middle}\n{right}"
}

fn heading(x: Int, anchor: Str, title: Str, caption: Str) -> Html {
  """
    <text x="{x}" y="42" text-anchor="{anchor}" font-size="19" font-weight="bold" fill="{Color.plain.ink}">{title}</text><text x="{x}" y="62" text-anchor="{anchor}" fill="{Color.quiet.ink}">{caption}</text>
    """
}

// This goes just under the legend.
fn draw_notice(scope: Scope) -> Html {
  if not scope.is_changed_only { return "" }
  """
    <g id="changed">
    <text x="{margin}" y="{header_height + 20}" font-weight="bold" fill="{Color.plain.ink}">{wording.changed_heading}</text>
    </g>

    """
}

fn entry_width(entry: legend.Entry) -> Int { swatch + text_width(entry.text) + 4 * inset }

fn legend_width(entries: [legend.Entry]) -> Int { entries.sum(entry => entry_width(entry)) }

fn draw_legend(entries: [legend.Entry], width: Int) -> List<Html> {
  band: Html = """
    <rect x="{margin}" y="78" width="{width - 2 * margin}" height="32" rx="6" fill="{Color.quiet.tint}"/>

    """
  var parts: List<Html> = [band], x = (width - legend_width(entries) + 3 * inset) / 2
  for entry in entries {
    sample = stroke("M {x} 94 h {swatch}", entry.change, 3)
    parts.push("""
      {sample}<text x="{x + swatch + inset}" y="98" fill="{Color.plain.ink}">{entry.text}</text>

      """)
    x += entry_width(entry)
  }

  parts
}

// The proofs end here, where the curves become text.
fn draw_links(
  left: Half,
  right: Half,
  curves: [Curve],
  plan: ProofOnly<Plan>,
  comparison: ProofOnly<Comparison>,
  layout: ProofOnly<Layout>,
) -> List<Html> {
  proved require are_curves_of(plan, comparison.diagram, layout, curves)
  proved require crossing_curves(curves) == comparison.crossings

  curves.map(curve => draw_link(left, right, curve))
}

// All the curves have the same x at each step, so two of them cross once if their ends are in
// opposite orders, and otherwise never. The crossing count relies on that.
fn draw_link(left: Half, right: Half, curve: Curve) -> Html {
  Curve { link, change, heights } = curve
  (x1, y1) = (left.edge(), heights.left)
  (x2, y2) = (right.edge(), heights.right)
  middle = (x1 + x2) / 2
  path = "M {x1} {y1} C {middle} {y1} {middle} {y2} {x2} {y2}"
  (thickness, dot) = if left.tree.is_leaf(link.source) { (2, 3) } else { (6, 5) }
  title = "{change.name.replace("_", " ")}: {left.path(link.source)} → {right.path(link.target)}"
  ink = color_of(change).ink
  """
    <g><title>{title}</title>{stroke(path, change, thickness)}<circle cx="{x1}" cy="{y1}" r="{dot}" fill="{ink}"/><circle cx="{x2}" cy="{y2}" r="{dot}" fill="{ink}"/></g>

    """
}

fn stroke(path: Str, change: Change, thickness: Int) -> Html {
  solid: Html = """
    <path d="{path}" fill="none" stroke="{color_of(change).ink}" stroke-width="{thickness}"/>
    """
  if change != :split_and_merge { return solid }
  """
    {solid}<path d="{path}" fill="none" stroke="{color_of(:merge).ink}" stroke-width="{thickness}" stroke-dasharray="8"/>
    """
}

fn Half.draw(self) -> List<Html> {
  @wing.labels.filter_map((id, label) => {
    if id == root { return none }
    category: Html = """
      <g><title>{@path(id)}</title>{@draw_branch(id, label)}{@draw_label(id, label)}</g>

      """
    category
  })
}

// Runs from the parent's label to its fork, up or down, and then on to this category's label.
fn Half.draw_branch(self, id: Id, label: Label) -> Html {
  parent_id = @tree.parents[id]
  parent = @wing.labels[parent_id]
  fork = @wing.forks[parent_id]
  start = if parent_id == root { fork } else { parent.x + parent.width }
  rise = (label.y - parent.y).clamp(-corner, corner)
  path = "M {@x(start)} {parent.y} H {@x(fork)} V {label.y - rise} "
    + "Q {@x(fork)} {label.y} {@x(fork + corner)} {label.y} H {@x(label.x)}"
  """
    <path d="{path}" fill="none" stroke="{Color.faint.ink}"/>
    """
}

fn Half.color(self, id: Id, label: Label) -> Color {
  match label.role {
    :open | :collapsed if @renamed.has(id) => :blue
    :open | :linked => :plain
    :collapsed => :quiet
    :unlinked => @unlinked
  }
}

fn Half.draw_label(self, id: Id, label: Label) -> Html {
  color = @color(id, label)
  x = min(@x(label.x), @x(label.x + label.width))
  (fill, outline) = match label.role {
    :open => (color.tint, "none")
    :collapsed => (color.tint, Color.faint.ink)
    :unlinked => (if color is :red { color.tint } else { "none" }, color.ink)
    :linked => ("none", "none")
  }

  note: Html = if label.note.is_empty() {
    ""
  } else {
    """
      <tspan dx="{note_gap}" font-style="italic" fill-opacity="0.8">{label.note}</tspan>
      """
  }

  // The width is only an estimate, so bare text is held by the end that has to line up.
  (anchor, text_x) = if label.role is :linked {
    (if @direction > 0 { "end" } else { "start" }, @x(label.x + label.width - padding))
  } else {
    ("middle", x + label.width / 2)
  }

  """
    <rect x="{x}" y="{label.y - 10}" width="{label.width}" height="20" rx="6" fill="{fill}" stroke="{outline}"/><text x="{text_x}" y="{label.y + 4}" text-anchor="{anchor}" fill="{color.ink}">{@name(id)}{note}</text>
    """
}
