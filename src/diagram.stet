// The two trees face to face, with a link for each line that's drawn between them.
part proofs/diagram

import ./crossings { Line, count_crossings, crossing_pairs }
import ./plan { Link, Plan }
import ./scope { Scope, contents_are_shown, sections_follow }
import ./tree { Id, Tree, containing_is_transitive, leaves_contain_nothing, root, sections_nest }
import ./twins { Twins, matches }
import ./view { View, shown_views_are_of }

pub data Diagram { left: View, right: View, links: List<Link> }

// Shows the scope in its files' order. One line joins a collapsed section to its twin.
pub fn Diagram.new(plan: Plan, scope: Scope, twins: Twins) -> Diagram {
  claim result.shows(plan, scope, twins) and result.is_of(plan)
  claim result.keeps_order_of(plan, scope)
  claim if fits(plan, scope, twins) { result.carries(plan, scope) }

  left = View(plan.old_tree, scope.in_old, twins.of_old)
  proof shown_views_are_of(left, plan.old_tree, scope.in_old, twins.of_old)
  rows = left.rows()
  diagram = Diagram {
    left,
    right: View(plan.new_tree, scope.in_new, twins.of_new),
    links: links_from(plan, twins, rows),
  }

  proof if fits(plan, scope, twins) { rows_carry_the_links(plan, scope, twins, diagram, rows) }
  diagram
}

spec fn fits(plan: Plan, scope: Scope, twins: Twins) -> Bool {
  scope.is_of(plan) and twins.is_paired(plan) and twins.are_shown(plan, scope)
}

fn links_from(plan: Plan, twins: Twins, rows: [Id]) -> List<Link> {
  claim if rows.all_distinct(id => id) { lists_lines_from(plan, twins, rows, result) }

  var links = List<Link>()
  for at, source in rows {
    invariant if rows.all_distinct(id => id) { lists_lines_from(plan, twins, rows[..at], links) }

    if twins.of_old[source] is some(twin) {
      links.push(Link { source, target: twin })
    } else {
      links.append(plan.targets[source].map(target => Link { source, target }))
    }
  }

  links
}

// A line stands for a link if each of its ends is the link's own, or a section around that.
pub spec fn stands_for(plan: Plan, line: Link, link: Link) -> Bool {
  plan.old_tree.contains(line.source, link.source)
    and plan.new_tree.contains(line.target, link.target)
}

// Each shown link is in exactly one line, and the others are in none. Each line joins two rows and
// stands for a link, which is the line itself unless it joins two matching sections.
pub spec fn Diagram.carries(self, plan: Plan, scope: Scope) -> Bool {
  opaque

  (every link in plan.links {
    @links.count(line => stands_for(plan, line, link)) == Int(scope.touches(link))
  })
    and every line in @links {
      line.source != root
        and @left.has_row(plan.old_tree, line.source)
        and @right.has_row(plan.new_tree, line.target)
        and (plan.links.has(line) or matches(plan, line.source, line.target))
        and any link in plan.links { stands_for(plan, line, link) }
    }
}

pub spec fn Diagram.shows(self, plan: Plan, scope: Scope, twins: Twins) -> Bool {
  @left.shows(plan.old_tree, scope.in_old, twins.of_old)
    and @right.shows(plan.new_tree, scope.in_new, twins.of_new)
}

pub spec fn Diagram.keeps_order_of(self, plan: Plan, scope: Scope) -> Bool {
  @left.keeps_order_of(plan.old_tree, scope.in_old)
    and @right.keeps_order_of(plan.new_tree, scope.in_new)
}

pub spec fn Diagram.is_of(self, plan: Plan) -> Bool {
  @left.is_of(plan.old_tree) and @right.is_of(plan.new_tree)
}

pub spec fn Diagram.reorders(self, other: Diagram) -> Bool {
  @left.reorders(other.left) and @right.reorders(other.right) and @links == other.links
}

// Returns the two rows that each link joins.
pub fn Diagram.lines(self) -> List<Line> {
  claim result.size == @links.size
  claim every at, line in result {
    @left.rows().get(line.left) == @links[at].source
      and @right.rows().get(line.right) == @links[at].target
  }

  left_rows = @left.row_numbers()
  right_rows = @right.row_numbers()
  @links.map(link => Line {
    left: left_rows[link.source] else panic("a link starts at a row"),
    right: right_rows[link.target] else panic("a section only hides links that go to its twin"),
  })
}

pub fn Diagram.crossings(self) -> Int {
  claim result == crossing_pairs(@lines())

  count_crossings(@lines())
}
