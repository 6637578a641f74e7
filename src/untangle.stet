// Reduces a diagram's crossings by turning the branches of each tree in turn, and then, if any are
// left, by straightening its links.
import random
import ./diagram { Diagram }
import ./rotate { rotate, slide }
import ./straighten { straighten }
import ./tree { root }
import ./view { View }

// The categories and lines that the whole search may visit. This bounds its time.
const effort = 15_000_000

// Even the largest diagram may have this many rounds, in each of which both trees turn.
const least_rounds = 8

type Side = left | right

table Side.other(self) -> Side {
  :left  => :right
  :right => :left
}

fn rotate_side(edit diagram: Diagram, side: Side) {
  claim diagram.reorders(old diagram)

  lines = diagram.lines()
  match side {
    :left => rotate(
      edit diagram.left,
      List.filled_by(lines.size, at => (diagram.links[at].source, lines[at].right)),
    )
    :right => rotate(
      edit diagram.right,
      List.filled_by(lines.size, at => (diagram.links[at].target, lines[at].left)),
    )
  }
}

// Turns one tree and then the other, for as long as that removes crossings and rounds are left.
fn settle(start: Diagram, first: Side, edit rounds_left: Size) -> Diagram {
  claim result.reorders(start) and result.crossings() <= start.crossings()
  claim rotate_side.calls.size <= 2 * old rounds_left
  claim if succeeds {
    rotate_side.calls.size == 2 * (old rounds_left - rounds_left)
  }

  var best = copy start, fewest = start.crossings()
  while fewest > 0 and rounds_left > 0 {
    // A round is only kept if it's better, and each one is paid for.
    invariant best.reorders(start) and fewest == best.crossings() and fewest <= start.crossings()
    invariant rotate_side.calls.size == 2 * (old rounds_left - rounds_left)

    rounds_left -= 1
    var next = copy best
    rotate_side(edit next, first)
    rotate_side(edit next, first.other())
    crossings = next.crossings()
    if crossings >= fewest { break }
    (best, fewest) = (next, crossings)
  }

  best
}

// Moves one branch at random. Those near the root are likelier, since they carry the most lines.
fn nudge(edit view: View, edit rng: random.Rng) {
  claim view.reorders(old view)

  var id = root
  loop {
    sections = view.branches[id].filter(branch => not view.branches[branch].is_empty())
    if sections.is_empty() or (view.branches[id].size > 1 and rng.below(5) < 2) { break }
    id = sections[rng.below(sections.size)]
  }

  count = view.branches[id].size
  slide(edit view.branches[id], rng.below(count), rng.below(count))
}

fn settle_after_nudge(
  start: Diagram,
  side: Side,
  edit rng: random.Rng,
  edit rounds_left: Size,
) -> Diagram {
  claim result.reorders(start)
  claim rotate_side.calls.size <= 2 * old rounds_left
  claim if succeeds {
    rotate_side.calls.size == 2 * (old rounds_left - rounds_left)
  }

  var nudged = copy start
  match side {
    :left => nudge(edit nudged.left, edit rng)
    :right => nudge(edit nudged.right, edit rng)
  }

  settle(nudged, side.other(), edit rounds_left)
}

fn shown_count(diagram: Diagram) -> Int {
  diagram.left.visible().size + diagram.right.visible().size + diagram.links.size
}

// A collapsed category costs a round far less than one that's shown.
fn round_limit(diagram: Diagram) -> Size {
  claim result == least_rounds or result * diagram.links.size <= effort

  in_all = diagram.left.branches.size + diagram.right.branches.size
  max(effort / (shown_count(diagram) + in_all / 16), least_rounds)
}

// A small diagram doesn't need many nudges, and a large one can't afford their few rounds each.
fn nudge_count(diagram: Diagram) -> Int { min(10 * shown_count(diagram), round_limit(diagram) / 3) }

// Taking turns gets stuck where a section and its match would have to move together. So this then
// moves a branch of one tree, lets the other follow, and keeps the outcome only if it's better. If
// crossings remain after those nudges, it straightens the links, and keeps that on the same terms.
pub fn untangle(start: Diagram) -> Diagram {
  claim result.reorders(start) and result.crossings() <= start.crossings()

  // However slowly the crossings fall, the diagram's size limits how often the trees turn.
  claim if round_limit(start) returns limit { rotate_side.calls.size <= 2 * limit }
  claim straighten.straighten.calls.size <= 1

  var rounds_left = round_limit(start)

  // The old tree turns first, so that the new one keeps its planned order where it can.
  var best = settle(start, :left, edit rounds_left)
  var fewest = best.crossings()

  // The seed is fixed, so that the same files always give the same picture.
  var rng = random.new(1)
  for turn in 0..nudge_count(start) {
    // A nudge is only kept if it's better, and its rounds come out of the same limit.
    invariant best.reorders(start) and fewest == best.crossings() and fewest <= start.crossings()
    invariant rotate_side.calls.size == 2 * (round_limit(start) - rounds_left)

    if fewest == 0 or rounds_left == 0 { break }
    side: Side = if turn % 2 == 0 { :left } else { :right }
    next = settle_after_nudge(best, side, edit rng, edit rounds_left)
    crossings = next.crossings()
    if crossings < fewest { (best, fewest) = (next, crossings) }
  }

  if fewest == 0 { return best }

  // Nudges miss an order that many branches must move for at once. Straightening finds it if it has
  // no crossings. It comes last, so that it never changes a picture that the search has untangled.
  straight = settle(straighten(best), :left, edit rounds_left)
  if straight.crossings() < fewest { straight } else { best }
}
