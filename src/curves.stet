// The lines as the reader sees them: each with its color's meaning, and the heights of its ends.
import ./changes { Change, Counterparts, what_happened }
import ./comparison { Comparison }
import ./crossings { Line, crossing_pairs }
import ./diagram { Diagram }
import ./layout { Layout, Wing }
import ./plan { Link, Plan }
import ./tree { Id }

// In pixels, from the top of the trees.
pub data Heights { left: Int, right: Int }

pub data Curve { link: Link, change: Change, heights: Heights }

// Each of the diagram's lines has one curve, which says what happened and runs between its labels.
spec fn are_curves_of(plan: Plan, diagram: Diagram, layout: Layout, curves: [Curve]) -> Bool {
  opaque

  is_permutation(curves.map(curve => curve.link), diagram.links) and every curve in curves {
    curve.change == what_happened(plan, curve.link)
      and is_at(layout.left, curve.link.source, curve.heights.left)
      and is_at(layout.right, curve.link.target, curve.heights.right)
  }
}

spec fn is_at(wing: Wing, id: Id, y: Int) -> Bool {
  wing.labels.get(id) is some(label) and label.y == y
}

spec fn crossing_curves(curves: [Curve]) -> Int {
  crossing_heights(curves.map(curve => curve.heights))
}

// The number of pairs in which one starts above the other and ends below it.
spec fn crossing_heights(heights: [Heights]) -> Int {
  heights.sum(own => heights.count(other => other.left < own.left and other.right > own.right))
}

// Lists the curves in the order that they're painted, with the unchanged ones underneath.
pub fn find_curves(
  plan: Plan,
  comparison: Comparison,
  layout: Layout,
  counterparts: Counterparts,
) -> List<Curve> {
  proved require comparison.diagram.carries(plan, comparison.scope) and counterparts.are_of(plan)
  proved require stacks_rows_of(layout, comparison.diagram)
  proved require comparison.diagram.lines() returns _
  proved require comparison.crossings == crossing_pairs(comparison.diagram.lines())
  claim are_curves_of(plan, comparison.diagram, layout, result)

  // The reported count is that of the curves that cross.
  claim crossing_curves(result) == comparison.crossings

  diagram = comparison.diagram
  curves = diagram.links.map(link => Curve {
    link,
    change: counterparts.change(plan, link),
    heights: Heights {
      left: layout.left.labels[link.source].y,
      right: layout.right.labels[link.target].y,
    },
  })

  prove curves.map(curve => curve.link) == diagram.links
  in_order = curves.sorted_by(curve => curve.change != :unchanged)
  proof curves_cross_as_lines_do(plan, diagram, layout, in_order)
  in_order
}

spec fn stacks_rows_of(layout: Layout, diagram: Diagram) -> Bool {
  (if diagram.left.rows() returns rows { layout.left.stacks(rows, layout.height) })
    and if diagram.right.rows() returns rows { layout.right.stacks(rows, layout.height) }
}

// The rows are in order and apart, so curves cross just where the row numbers say that lines do.
proof fn curves_cross_as_lines_do(plan: Plan, diagram: Diagram, layout: Layout, curves: [Curve]) {
  require are_curves_of(plan, diagram, layout, curves)
  require stacks_rows_of(layout, diagram)
  claim if diagram.lines() returns lines { crossing_curves(curves) == crossing_pairs(lines) }

  if diagram.lines() returns lines {
    heights = diagram.links.map(link => heights_of(layout, link))
    permutation_map(
      curves.map(curve => curve.link),
      diagram.links,
      link => heights_of(layout, link),
    )
    prove curves.map(curve => curve.heights)
      == curves.map(curve => curve.link).map(link => heights_of(layout, link))
    crossings_ignore_order(curves.map(curve => curve.heights), heights)
    crossings_ignore_spacing(lines, heights)
  }
}

spec fn heights_of(layout: Layout, link: Link) -> Heights {
  Heights {
    left: layout.left.labels.get(link.source)?.y else 0,
    right: layout.right.labels.get(link.target)?.y else 0,
  }
}

proof fn crossings_ignore_order(a: [Heights], b: [Heights]) {
  require is_permutation(a, b)
  claim crossing_heights(a) == crossing_heights(b)
}

proof fn crossings_ignore_spacing(a: [Line], b: [Heights]) {
  require a.size == b.size
  require every i in 0..a.size {
    every j in 0..a.size {
      (a[i].left < a[j].left) == (b[i].left < b[j].left)
        and (a[i].right < a[j].right) == (b[i].right < b[j].right)
    }
  }

  claim crossing_pairs(a) == crossing_heights(b)
}
