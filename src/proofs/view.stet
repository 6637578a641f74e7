// Why a view's outline has each visible category once, and in order.
part of view

// The outlines of the categories on a stack, from its top down.
spec fn View.outlines_in(self, stack: [Id]) -> [Id] {
  top = stack.last() else return []
  @outline(top) + @outlines_in(stack[..stack.size - 1])
}

proof fn branches_wait_in_order(view: View, stack: [Id], id: Id, count: Int) {
  require view.goes_down(), id < view.branches.size, 0 <= count <= view.branches[id].size
  claim [id] + view.outlines_in(stack + view.branches[id][..count].reversed())
    == view.outline_to(id, count) + view.outlines_in(stack)
  decreases count

  if count > 0 {
    branches = view.branches[id]
    last = branches[count - 1]
    branches_wait_in_order(view, stack + [last], id, count - 1)
  }
}

proof fn branches_are_children(view: View, tree: Tree, id: Id) {
  require view.is_of(tree), id < tree.size()
  claim every branch in view.branches[id] {
    id < branch < tree.size() and tree.parents[branch] == id
  }

  claim view.branches[id].all_distinct(branch => branch)
}

pub proof fn open_views_hide_nothing(view: View, tree: Tree, id: Id) {
  require view.branches == tree.children, id < tree.size()
  claim view.is_visible(tree, id)
  decreases id

  if id != root { open_views_hide_nothing(view, tree, tree.parents[id]) }
}

// All of an outline is in its section, and is that section or in one of the branches so far.
proof fn outline_is_inside(view: View, tree: Tree, id: Id, count: Int, x: Id) {
  require view.is_of(tree), id < tree.size(), 0 <= count <= view.branches[id].size
  require view.outline_to(id, count).has(x)
  claim x < tree.size() and tree.contains(id, x)
  claim x == id or any at in 0..count { tree.contains(view.branches[id][at], x) }
  claim if view.is_visible(tree, id) { view.is_visible(tree, x) }
  decreases (tree.size() - id, count)

  if count > 0 {
    last = view.branches[id][count - 1]
    if view.outline_to(id, count - 1).has(x) {
      outline_is_inside(view, tree, id, count - 1, x)
    } else {
      outline_is_inside(view, tree, last, view.branches[last].size, x)
      containing_is_transitive(tree, id, last, x)
    }
  }
}

// Only sections from `id` up contain both something before its last branch and something in that.
proof fn parts_meet_above(view: View, tree: Tree, id: Id, count: Int, a: Id, b: Id) {
  require view.is_of(tree), id < tree.size(), 0 < count <= view.branches[id].size
  require view.outline_to(id, count - 1).has(a), view.outline(view.branches[id][count - 1]).has(b)
  claim a != b
  claim every section in 0..tree.size() {
    if tree.contains(section, a) and tree.contains(section, b) { tree.contains(section, id) }
  }

  claim not view.puts_below(tree, a, b)

  branches_are_children(view, tree, id)
  last = view.branches[id][count - 1]
  outline_is_inside(view, tree, id, count - 1, a)
  outline_is_inside(view, tree, last, view.branches[last].size, b)
  prove every at in 0..count - 1 {
    not (tree.contains(view.branches[id][at], a) and tree.contains(last, a))
  } by {
    siblings_share_nothing(tree, view.branches[id][at], last, a)
  }

  prove not tree.contains(last, a)
  prove every section in 0..tree.size() {
    if tree.contains(section, a) and tree.contains(section, b) { tree.contains(section, id) }
  } by {
    sections_nest(tree, section, last, b)
    if tree.contains(last, section) { containing_is_transitive(tree, last, section, a) }
  }

  prove every section, branches in view.branches {
    every lower in 0..branches.size {
      every upper in 0..lower {
        not (tree.contains(branches[lower], a) and tree.contains(branches[upper], b))
      }
    }
  } by {
    no_swap(view, tree, id, count, a, b, section, lower, upper)
  }
}

proof fn no_swap(
  view: View,
  tree: Tree,
  id: Id,
  count: Int,
  a: Id,
  b: Id,
  section: Id,
  lower: Int,
  upper: Int,
) {
  require view.is_of(tree), id < tree.size(), 0 < count <= view.branches[id].size
  require section < tree.size(), 0 <= upper < lower < view.branches[section].size
  require a == id or any at in 0..count - 1 { tree.contains(view.branches[id][at], a) }
  require tree.contains(id, a), tree.contains(view.branches[id][count - 1], b)
  require not tree.contains(view.branches[id][count - 1], a)
  claim not (tree.contains(view.branches[section][lower], a)
    and tree.contains(view.branches[section][upper], b))

  (last, low, high) =
    (view.branches[id][count - 1], view.branches[section][lower], view.branches[section][upper])
  if tree.contains(low, a) and tree.contains(high, b) { siblings_share_nothing(tree, low, high, a) }
}

proof fn outline_is_in_order(view: View, tree: Tree, id: Id, count: Int) {
  require view.is_of(tree), id < tree.size(), 0 <= count <= view.branches[id].size
  claim view.is_in_order(tree, view.outline_to(id, count))
  decreases (tree.size() - id, count)

  if count > 0 {
    last = view.branches[id][count - 1]
    (first, second) = (view.outline_to(id, count - 1), view.outline(last))
    outline_is_in_order(view, tree, id, count - 1)
    outline_is_in_order(view, tree, last, view.branches[last].size)
    prove every a in first {
      every b in second {
        a != b and not view.puts_below(tree, a, b) and every section in 0..tree.size() {
          if tree.contains(section, a) and tree.contains(section, b) { tree.contains(section, id) }
        }
      }
    } by {
      parts_meet_above(view, tree, id, count, a, b)
    }

    prove every x in first + second { tree.contains(id, x) } by {
      outline_is_inside(view, tree, id, count, x)
    }

    joined_in_order(view, tree, id, first, second)
  }
}

proof fn joined_in_order(view: View, tree: Tree, id: Id, first: [Id], second: [Id]) {
  require view.is_in_order(tree, first), view.is_in_order(tree, second)
  require every x in first + second { tree.contains(id, x) }
  require every a in first {
    every b in second {
      a != b and not view.puts_below(tree, a, b) and every section in 0..tree.size() {
        if tree.contains(section, a) and tree.contains(section, b) { tree.contains(section, id) }
      }
    }
  }

  claim view.is_in_order(tree, first + second)

  prove every section in 0..tree.size() {
    every x in first + second {
      if tree.contains(section, id) { tree.contains(section, x) }
    }
  } by {
    containing_is_transitive(tree, section, id, x)
  }
}

proof fn outline_has_branches(view: View, id: Id, count: Int, section: Id, at: Int) {
  require view.goes_down(), id < view.branches.size, 0 <= count <= view.branches[id].size
  require section < view.branches.size, 0 <= at < view.branches[section].size
  require view.outline_to(id, count).has(section), section != id or at < count
  claim view.outline_to(id, count).has(view.branches[section][at])
  decreases (view.branches.size - id, count)

  if count > 0 {
    last = view.branches[id][count - 1]
    if section == id and at == count - 1 {
      outline_has_its_top(view, last, view.branches[last].size)
    } else if section == id {
      outline_has_branches(view, id, count - 1, section, at)
    } else if view.outline_to(id, count - 1).has(section) {
      outline_has_branches(view, id, count - 1, section, at)
    } else {
      outline_has_branches(view, last, view.branches[last].size, section, at)
    }
  }
}

proof fn outline_has_its_top(view: View, id: Id, count: Int) {
  claim view.outline_to(id, count).has(id)
}

proof fn visible_is_in_outline(view: View, tree: Tree, id: Id) {
  require view.is_of(tree), view.is_visible(tree, id)
  claim view.outline(root).has(id)
  decreases id

  outline_has_its_top(view, root, view.branches[root].size)
  if id != root {
    parent = tree.parents[id]
    visible_is_in_outline(view, tree, parent)
    if view.branches[parent].find(id) is some(at) {
      outline_has_branches(view, root, view.branches[root].size, parent, at)
    }
  }
}

proof fn outline_is_visible(view: View, tree: Tree) {
  require view.is_of(tree)
  claim view.goes_down() and view.has_visible(tree, view.outline(root))

  outline_is_in_order(view, tree, root, view.branches[root].size)
  prove every id: Id { view.outline(root).has(id) == view.is_visible(tree, id) } by {
    if view.is_visible(tree, id) { visible_is_in_outline(view, tree, id) }
    if view.outline(root).has(id) {
      outline_is_inside(view, tree, root, view.branches[root].size, id)
    }
  }
}

spec fn View.rows_among(self, ids: [Id]) -> [Id] {
  ids.filter(id => id < @branches.size and @branches[id].size == 0)
}

proof fn rows_stay_in_order(view: View, tree: Tree, ids: [Id]) {
  require view.is_in_order(tree, ids)
  claim view.is_in_order(tree, view.rows_among(ids))
}
