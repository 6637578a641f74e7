// Draws a comparison as SVG: the two trees and their links here, and the rest in page.stet.
import markup
import ./changes { Counterparts }
import ./comparison { Comparison }
import ./crossings { crossing_pairs }
import ./curves { Curve, find_curves }
import ./header { margin }
import ./layout { Label, Layout, Wing, note_gap, padding }
import ./page { Page }
import ./palette { Color, color_of, stroke }
import ./plan { Link, Plan }
import ./tree { Id, Tree, root }
import ./typeface { isolate }

const inset = 8   // between the labels and the ends of the lines
const corner = 7  // the radius of a branch's bend

// One tree, placed on the page. `direction` is 1 if it grows to the right, and -1 if to the left.
type Half {
  tree: read Tree,
  wing: read Wing,
  origin: Int,
  direction: Int,
  renamed: Set<Id>,
  unlinked: Color,
}

fn Half.x(self, distance: Int) -> Int { @origin + @direction * distance }

// Where this half's lines end.
fn Half.edge(self) -> Int { @x(@wing.width + inset) }

fn Half.name(self, id: Id) -> Text { isolate(@tree.names[id]) }

fn Half.path(self, id: Id) -> Text { @tree.lineage(id).map(at => @name(at)).join(" > ") }

pub fn draw(plan: Plan, comparison: Comparison) -> Text {
  proved require comparison.diagram.is_of(plan)
    and comparison.diagram.carries(plan, comparison.scope)
  proved require comparison.scope.is_of(plan)
  proved require if comparison.diagram.lines() returns lines {
    comparison.crossings == crossing_pairs(lines)
  }

  layout = Layout(plan, comparison.scope, comparison.diagram)
  counterparts = Counterparts(plan)
  page = Page(plan, comparison, layout, counterparts)
  (left, right) = place_halves(plan, layout, counterparts.renamed_sections(plan), page.width)

  // The proofs end here, where the curves become text.
  curves = find_curves(plan, comparison, layout, counterparts)
  links = curves.map(curve => draw_link(left, right, curve))
  page.draw(left.draw(), right.draw(), links).xml()
}

// The trees face each other from the two margins.
fn place_halves(plan: Plan, layout: Layout, renamed: [Link], page_width: Int) -> (Half, Half) {
  left = Half {
    tree: plan.old_tree,
    wing: layout.left,
    origin: margin,
    direction: 1,
    renamed: Set.of(renamed.map(pair => pair.source)),
    unlinked: :red,
  }

  right = Half {
    tree: plan.new_tree,
    wing: layout.right,
    origin: page_width - margin,
    direction: -1,
    renamed: Set.of(renamed.map(pair => pair.target)),
    unlinked: :plain,
  }

  (left, right)
}

// All the curves have the same x at each step, so two of them cross once if their ends are in
// opposite orders, and otherwise never. The crossing count relies on that.
fn draw_link(left: Half, right: Half, curve: Curve) -> Html {
  Curve { link, change, heights } = curve
  (x1, y1) = (left.edge(), heights.left)
  (x2, y2) = (right.edge(), heights.right)
  middle = (x1 + x2) / 2
  path = "M {x1} {y1} C {middle} {y1} {middle} {y2} {x2} {y2}"
  (thickness, dot) = if left.tree.is_leaf(link.source) { (2, 3) } else { (6, 5) }
  title = "{change.name.replace("_", " ")}: {left.path(link.source)} → {right.path(link.target)}"
  ink = color_of(change).ink
  """
    <g><title>{title}</title>{stroke(path, change, thickness)}<circle cx="{x1}" cy="{y1}" r="{dot}" fill="{ink}"/><circle cx="{x2}" cy="{y2}" r="{dot}" fill="{ink}"/></g>

    """
}

fn Half.draw(self) -> List<Html> {
  @wing.labels.filter_map((id, label) => {
    if id == root { return none }
    category: Html = """
      <g><title>{@path(id)}</title>{@draw_branch(id, label)}{@draw_label(id, label)}</g>

      """
    category
  })
}

// Runs from the parent's label to its fork, up or down, and then on to this category's label.
fn Half.draw_branch(self, id: Id, label: Label) -> Html {
  parent_id = @tree.parents[id]
  parent = @wing.labels[parent_id]
  fork = @wing.forks[parent_id]
  start = if parent_id == root { fork } else { parent.x + parent.width }
  rise = (label.y - parent.y).clamp(-corner, corner)
  path = "M {@x(start)} {parent.y} H {@x(fork)} V {label.y - rise} "
    + "Q {@x(fork)} {label.y} {@x(fork + corner)} {label.y} H {@x(label.x)}"
  """
    <path d="{path}" fill="none" stroke="{Color.faint.ink}"/>
    """
}

fn Half.color(self, id: Id, label: Label) -> Color {
  match label.role {
    :open | :collapsed if @renamed.has(id) => :blue
    :open | :linked => :plain
    :collapsed => :quiet
    :unlinked => @unlinked
  }
}

fn Half.draw_label(self, id: Id, label: Label) -> Html {
  color = @color(id, label)
  x = min(@x(label.x), @x(label.x + label.width))
  (fill, outline) = match label.role {
    :open => (color.tint, "none")
    :collapsed => (color.tint, Color.faint.ink)
    :unlinked => (if color is :red { color.tint } else { "none" }, color.ink)
    :linked => ("none", "none")
  }

  note: Html = if label.note.is_empty() {
    ""
  } else {
    """
      <tspan dx="{note_gap}" font-style="italic" fill-opacity="0.8">{label.note}</tspan>
      """
  }

  // The width is only an estimate, so bare text is held by the end that has to line up.
  (anchor, text_x) = if label.role is :linked {
    (if @direction > 0 { "end" } else { "start" }, @x(label.x + label.width - padding))
  } else {
    ("middle", x + label.width / 2)
  }

  """
    <rect x="{x}" y="{label.y - 10}" width="{label.width}" height="20" rx="6" fill="{fill}" stroke="{outline}"/><text x="{text_x}" y="{label.y + 4}" text-anchor="{anchor}" fill="{color.ink}">{@name(id)}{note}</text>
    """
}
