// The two trees face to face, with a link for each line that's drawn between them.
part proofs/diagram

import ./crossings { Line, count_crossings, crossing_pairs }
import ./plan { Link, Plan }
import ./tree { Id, Tree, containing_is_transitive, leaves_contain_nothing, root, sections_nest }
import ./twins { Twins, matches }
import ./view { View }

pub data Diagram { left: View, right: View, links: List<Link> }

// Shows both trees in their files' order. One line joins a collapsed section to its twin.
pub fn Diagram.new(plan: Plan, twins: Twins) -> Diagram {
  claim result.shows(plan, twins)
  claim result.left.keeps_order_of(plan.old_tree) and result.right.keeps_order_of(plan.new_tree)
  claim if twins.is_paired(plan) { result.carries(plan) }

  left = View(plan.old_tree, twins.of_old)
  rows = left.rows()
  diagram = Diagram {
    left,
    right: View(plan.new_tree, twins.of_new),
    links: links_from(plan, twins, rows),
  }

  proof if twins.is_paired(plan) { rows_carry_the_links(plan, twins, diagram, rows) }
  diagram
}

fn links_from(plan: Plan, twins: Twins, rows: [Id]) -> List<Link> {
  claim if rows.all_distinct(id => id) { lists_lines_from(plan, twins, rows, result) }

  var links = List<Link>()
  for at, source in rows {
    invariant if rows.all_distinct(id => id) { lists_lines_from(plan, twins, rows[..at], links) }

    if twins.of_old[source] is some(twin) {
      links.push(Link { source, target: twin })
    } else {
      links.append(plan.targets[source].map(target => Link { source, target }))
    }
  }

  links
}

// A line stands for a link if each of its ends is the link's own, or a section around that.
pub spec fn stands_for(plan: Plan, line: Link, link: Link) -> Bool {
  plan.old_tree.contains(line.source, link.source)
    and plan.new_tree.contains(line.target, link.target)
}

// Each of the plan's links is in exactly one line. Each line joins two rows and stands for a link,
// which is the line itself unless it joins two matching sections.
pub spec fn Diagram.carries(self, plan: Plan) -> Bool {
  opaque

  (every link in plan.links { @links.count(line => stands_for(plan, line, link)) == 1 })
    and every line in @links {
      line.source != root
        and @left.has_row(plan.old_tree, line.source)
        and @right.has_row(plan.new_tree, line.target)
        and (plan.links.has(line) or matches(plan, line.source, line.target))
        and any link in plan.links { stands_for(plan, line, link) }
    }
}

pub spec fn Diagram.shows(self, plan: Plan, twins: Twins) -> Bool {
  @left.shows(plan.old_tree, twins.of_old) and @right.shows(plan.new_tree, twins.of_new)
}

pub spec fn Diagram.is_of(self, plan: Plan) -> Bool {
  @left.is_of(plan.old_tree) and @right.is_of(plan.new_tree)
}

pub spec fn Diagram.reorders(self, other: Diagram) -> Bool {
  @left.reorders(other.left) and @right.reorders(other.right) and @links == other.links
}

// Returns the two rows that each link joins.
pub fn Diagram.lines(self) -> List<Line> {
  claim result.size == @links.size
  claim every at, line in result {
    @left.rows().get(line.left) == @links[at].source
      and @right.rows().get(line.right) == @links[at].target
  }

  left_rows = @left.row_numbers()
  right_rows = @right.row_numbers()
  @links.map(link => Line {
    left: left_rows[link.source] else panic("a link starts at a row"),
    right: right_rows[link.target] else panic("a section only hides links that go to its twin"),
  })
}

pub fn Diagram.crossings(self) -> Int {
  claim result == crossing_pairs(@lines())

  count_crossings(@lines())
}

// A leaf that no link starts from has a row of its own, however the trees are collapsed and turned.
pub proof fn dropped_leaves_have_rows(plan: Plan, twins: Twins, diagram: Diagram, id: Id) {
  require twins.is_sound(plan), diagram.shows(plan, twins)
  require id < plan.old_tree.size(), plan.old_tree.is_leaf(id)
  require every link in plan.links { link.source != id }
  claim if diagram.left.rows() returns rows { rows.has(id) }

  if diagram.left.visible() returns visible {
    unmatched_is_visible(plan, twins, diagram.left, visible, id)
  }
}

// The sections above an unmatched category are unmatched too, so none of them collapses.
proof fn unmatched_is_visible(plan: Plan, twins: Twins, left: View, visible: [Id], id: Id) {
  require twins.is_sound(plan), left.shows(plan.old_tree, twins.of_old), left.reaches(visible)
  require id < plan.old_tree.size()
  require every target: Id { not matches(plan, id, target) }
  claim visible.has(id)
  decreases id

  if id != root {
    parent = plan.old_tree.parents[id]
    unmatched_is_visible(plan, twins, left, visible, parent)
  }
}
