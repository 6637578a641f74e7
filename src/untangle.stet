// Reduces a diagram's crossings by turning the branches of each tree in turn.
import ./diagram { Diagram }
import ./rotate { rotate }

type Side = left | right

table Side.other(self) -> Side {
  :left  => :right
  :right => :left
}

fn rotate_side(edit diagram: Diagram, side: Side) {
  claim diagram.reorders(old diagram)

  lines = diagram.lines()
  match side {
    :left => rotate(
      edit diagram.left,
      List.filled_by(lines.size, at => (diagram.links[at].source, lines[at].right)),
    )
    :right => rotate(
      edit diagram.right,
      List.filled_by(lines.size, at => (diagram.links[at].target, lines[at].left)),
    )
  }
}

// Turns one tree and then the other, for as long as that removes crossings.
fn settle(start: Diagram, first: Side) -> Diagram {
  claim result.reorders(start) and result.crossings() <= start.crossings()

  var best = copy start, fewest = start.crossings()
  while fewest > 0 {
    invariant best.reorders(start) and fewest == best.crossings() and fewest <= start.crossings()

    var next = copy best
    rotate_side(edit next, first)
    rotate_side(edit next, first.other())
    crossings = next.crossings()
    if crossings >= fewest { break }
    (best, fewest) = (next, crossings)
  }

  best
}

// The old tree turns first, so that the new one keeps its planned order where it can.
pub fn untangle(start: Diagram) -> Diagram {
  claim result.reorders(start) and result.crossings() <= start.crossings()

  settle(start, :left)
}
