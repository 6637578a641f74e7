// Why each shown link is in exactly one of its diagram's lines.
part of diagram

// A category's one line goes to its twin. If it has none, its lines are its links.
spec fn is_line(plan: Plan, twins: Twins, line: Link) -> Bool {
  line.source < twins.of_old.size
    and if twins.of_old[line.source] is some(twin) {
      line.target == twin
    } else {
      plan.links.has(line)
    }
}

spec fn lists_lines_from(plan: Plan, twins: Twins, rows: [Id], lines: [Link]) -> Bool {
  lines.all_distinct(line => line) and every line: Link {
    lines.has(line) == (rows.has(line.source) and is_line(plan, twins, line))
  }
}

proof fn rows_carry_the_links(
  plan: Plan,
  scope: Scope,
  twins: Twins,
  diagram: Diagram,
  rows: [Id],
) {
  require fits(plan, scope, twins), diagram.shows(plan, scope, twins)
  require every id: Id { rows.has(id) == diagram.left.has_row(plan.old_tree, id) }
  require lists_lines_from(plan, twins, rows, diagram.links)
  claim diagram.carries(plan, scope)

  prove every link in plan.links {
    diagram.links.count(line => stands_for(plan, line, link)) == Int(scope.touches(link))
  } by {
    if scope.touches(link) {
      own = line_of(plan, twins, diagram.left, link)
      link_has_a_line(plan, scope, twins, diagram, link)
      prove every line in diagram.links { stands_for(plan, line, link) == (line == own) } by {
        if stands_for(plan, line, link) { link_has_one_line(plan, twins, diagram, link, line, own) }
      }
    } else {
      prove every line in diagram.links { not stands_for(plan, line, link) } by {
        if stands_for(plan, line, link) {
          lines_hold_shown_links(plan, scope, twins, diagram, line, link)
        }
      }
    }
  }

  prove every line in diagram.links {
    diagram.right.has_row(plan.new_tree, line.target)
      and any link in plan.links { stands_for(plan, line, link) }
  } by {
    line_ends_at_a_row(plan, scope, twins, diagram, line)
    if twins.of_old[line.source] is not none { twins_hold_a_link(plan, twins, line) }
  }
}

proof fn lines_hold_shown_links(
  plan: Plan,
  scope: Scope,
  twins: Twins,
  diagram: Diagram,
  line: Link,
  link: Link,
) {
  require fits(plan, scope, twins), diagram.shows(plan, scope, twins)
  require is_line(plan, twins, line), diagram.left.has_row(plan.old_tree, line.source)
  require plan.links.has(link), stands_for(plan, line, link)
  claim scope.touches(link)

  if twins.of_old[line.source] is none {
    leaves_contain_nothing(plan.old_tree, line.source, link.source)
  } else {
    contents_are_shown(plan.old_tree, scope.in_old, line.source, link.source)
  }
}

// The nearest visible category at or above this one.
spec fn shown_as(view: View, tree: Tree, id: Id) -> Id {
  decreases id

  if id == root or id >= tree.size() or view.is_visible(tree, id) { return id }
  shown_as(view, tree, tree.parents[id])
}

proof fn is_shown_as_a_row(view: View, tree: Tree, shown: [Bool], twins: [Id?], id: Id) {
  require view.shows(tree, shown, twins), sections_follow(tree, shown), id < tree.size(), shown[id]
  claim view.is_visible(tree, shown_as(view, tree, id))
    and tree.contains(shown_as(view, tree, id), id)
  claim shown_as(view, tree, id) == id
    or (view.has_row(tree, shown_as(view, tree, id))
      and twins[shown_as(view, tree, id)] is not none)
  decreases id

  if not view.is_visible(tree, id) {
    is_shown_as_a_row(view, tree, shown, twins, tree.parents[id])
  }
}

spec fn line_of(plan: Plan, twins: Twins, left: View, link: Link) -> Link {
  source = shown_as(left, plan.old_tree, link.source)
  Link {
    source,
    target: if twins.of_old.get(source) is some(some(twin)) { twin } else { link.target },
  }
}

proof fn link_has_a_line(plan: Plan, scope: Scope, twins: Twins, diagram: Diagram, link: Link) {
  require fits(plan, scope, twins), diagram.shows(plan, scope, twins), plan.links.has(link)
  require scope.touches(link)

  spec line = line_of(plan, twins, diagram.left, link)
  claim diagram.left.has_row(plan.old_tree, line.source) and is_line(plan, twins, line)
  claim stands_for(plan, line, link)

  is_shown_as_a_row(diagram.left, plan.old_tree, scope.in_old, twins.of_old, link.source)
  if twins.of_old[line.source] is not none { twins_contain_twins(plan, twins, line, link.source) }
}

proof fn twins_contain_twins(plan: Plan, twins: Twins, pair: Link, id: Id) {
  require twins.is_paired(plan),
    pair.source < plan.old_tree.size(),
    twins.of_old[pair.source] == pair.target
  require plan.old_tree.contains(pair.source, id)
  claim id < plan.old_tree.size()
    and twins.of_old[id] is some(twin)
    and plan.new_tree.contains(pair.target, twin)
  decreases id

  if id != pair.source {
    twins_contain_twins(plan, twins, pair, plan.old_tree.parents[id])
  }
}

proof fn link_has_one_line(
  plan: Plan,
  twins: Twins,
  diagram: Diagram,
  link: Link,
  a: Link,
  b: Link,
) {
  require plan.links.has(link), stands_for(plan, a, link), stands_for(plan, b, link)
  require is_line(plan, twins, a), diagram.left.has_row(plan.old_tree, a.source)
  require is_line(plan, twins, b), diagram.left.has_row(plan.old_tree, b.source)
  claim a == b

  sections_nest(plan.old_tree, a.source, b.source, link.source)
  rows_hide_their_contents(diagram.left, plan.old_tree, a.source, b.source)
  rows_hide_their_contents(diagram.left, plan.old_tree, b.source, a.source)
  leaves_contain_nothing(plan.new_tree, a.target, link.target)
  leaves_contain_nothing(plan.new_tree, b.target, link.target)
}

proof fn rows_hide_their_contents(view: View, tree: Tree, row: Id, id: Id) {
  require view.has_row(tree, row), view.is_visible(tree, id)
  claim if tree.contains(row, id) { row == id }
  decreases id

  if id != root { rows_hide_their_contents(view, tree, row, tree.parents[id]) }
}

proof fn line_ends_at_a_row(plan: Plan, scope: Scope, twins: Twins, diagram: Diagram, line: Link) {
  require fits(plan, scope, twins), diagram.shows(plan, scope, twins)
  require is_line(plan, twins, line), diagram.left.has_row(plan.old_tree, line.source)
  claim diagram.right.has_row(plan.new_tree, line.target)

  parent = plan.new_tree.parents[line.target]
  prove twins.of_old[plan.old_tree.parents[line.source]] is none
  prove if twins.of_new[line.target] is some(source) { source == line.source }
  prove scope.in_new[line.target]
  untwinned_is_visible(plan, scope, twins, diagram.right, parent)
}

proof fn untwinned_is_visible(plan: Plan, scope: Scope, twins: Twins, right: View, id: Id) {
  require fits(plan, scope, twins), right.shows(plan.new_tree, scope.in_new, twins.of_new)
  require id < plan.new_tree.size(), twins.of_new[id] is none, scope.in_new[id]
  claim right.is_visible(plan.new_tree, id)
  decreases id

  if id != root {
    untwinned_is_visible(plan, scope, twins, right, plan.new_tree.parents[id])
  }
}

proof fn twins_hold_a_link(plan: Plan, twins: Twins, pair: Link) {
  require twins.is_paired(plan),
    pair.source < plan.old_tree.size(),
    twins.of_old[pair.source] == pair.target
  claim any link in plan.links { stands_for(plan, pair, link) }
  decreases plan.old_tree.size() - pair.source

  if plan.old_tree.children[pair.source].first() is some(source) {
    if twins.of_old[source] is some(target) {
      twins_hold_a_link(plan, twins, Link { source, target })
      prove every link in plan.links {
        if stands_for(plan, Link { source, target }, link) { stands_for(plan, pair, link) }
      } by {
        containing_is_transitive(plan.old_tree, pair.source, source, link.source)
        containing_is_transitive(plan.new_tree, pair.target, target, link.target)
      }
    }
  }
}

pub proof fn reordering_keeps_the_links(plan: Plan, scope: Scope, start: Diagram, turned: Diagram) {
  require start.carries(plan, scope), turned.reorders(start)
  claim turned.carries(plan, scope)

  prove every line in turned.links {
    turned.left.has_row(plan.old_tree, line.source)
      and turned.right.has_row(plan.new_tree, line.target)
  } by {
    reordering_hides_nothing(plan.old_tree, start.left, turned.left, line.source)

    // The right side goes the same way.
    reordering_hides_nothing(plan.new_tree, start.right, turned.right, line.target)
  }
}

proof fn reordering_hides_nothing(tree: Tree, start: View, turned: View, id: Id) {
  require turned.reorders(start), start.is_visible(tree, id)
  claim turned.is_visible(tree, id)
  decreases id

  if id != root {
    reordering_hides_nothing(tree, start, turned, tree.parents[id])
  }
}
