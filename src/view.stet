// A tree as it's shown: which sections are open, and the order of their branches.
part proofs/view

import ./tree { Id, Tree, containing_is_transitive, root, sections_nest, siblings_share_nothing }

// For each category, the children that are drawn under it, from the top down.
pub data View { branches: List<List<Id>> }

// Shows part of the tree in its file's order, and collapses each section that has a twin.
pub fn View.new(tree: Tree, shown: [Bool], twins: [Id?]) -> View {
  require shown.size == tree.size() and twins.size == tree.size()
  claim result.shows(tree, shown, twins) and result.keeps_order_of(tree, shown)

  View { branches: List.filled_by(tree.size(), id => open_children(tree, shown, twins, id)) }
}

fn open_children(tree: Tree, shown: [Bool], twins: [Id?], id: Id) -> List<Id> {
  if twins[id] is none { tree.children[id].filter(child => shown[child]) } else { [] }
}

spec fn shown_children(tree: Tree, shown: [Bool], id: Id) -> [Id] {
  if id >= tree.size() or shown.size != tree.size() { return [] }
  tree.children[id].filter(child => shown[child])
}

// Each category has its shown children under it, once each, or has a twin and is collapsed.
pub spec fn View.shows(self, tree: Tree, shown: [Bool], twins: [Id?]) -> Bool {
  @branches.size == tree.size() == shown.size == twins.size and every id, branches in @branches {
    if twins[id] is none {
      is_permutation(branches, shown_children(tree, shown, id))
    } else {
      branches.size == 0
    }
  }
}

// Each category has only its own children under it, and none of them twice.
pub spec fn View.is_of(self, tree: Tree) -> Bool {
  @branches.size == tree.size() and every id, branches in @branches {
    branches.all_distinct(branch => branch)
      and every branch in branches { tree.children[id].has(branch) }
  }
}

pub spec fn View.keeps_order_of(self, tree: Tree, shown: [Bool]) -> Bool {
  every id, branches in @branches {
    branches.size == 0 or branches == shown_children(tree, shown, id)
  }
}

// Each category has the same branches as in `other`, in some order.
pub spec fn View.reorders(self, other: View) -> Bool {
  @branches.size == other.branches.size
    and every id, branches in @branches { is_permutation(branches, other.branches[id]) }
}

pub proof fn shown_views_are_of(view: View, tree: Tree, shown: [Bool], twins: [Id?]) {
  require view.shows(tree, shown, twins)
  claim view.is_of(tree)
}

// Each branch comes after its section in the tree's lists, so no walk down the view is endless.
pub spec fn View.goes_down(self) -> Bool {
  @branches.size > 0 and every id, branches in @branches {
    every branch in branches { id < branch < @branches.size }
  }
}

// A category, and then all that's under each of its first `count` branches in turn.
pub spec fn View.outline_to(self, id: Id, count: Int) -> [Id] {
  decreases (@branches.size - id, count)

  if id >= @branches.size or count <= 0 or count > @branches[id].size { return [id] }
  last = @branches[id][count - 1]
  if last <= id or last >= @branches.size { return [id] }
  @outline_to(id, count - 1) + @outline_to(last, @branches[last].size)
}

pub spec fn View.outline(self, id: Id) -> [Id] {
  if id < @branches.size { @outline_to(id, @branches[id].size) } else { [id] }
}

// This category and every section above it are among their parents' branches.
pub spec fn View.is_visible(self, tree: Tree, id: Id) -> Bool {
  decreases id

  if id >= tree.size() or @branches.size != tree.size() { return false }
  id == root or (@branches[tree.parents[id]].has(id) and @is_visible(tree, tree.parents[id]))
}

pub spec fn View.has_row(self, tree: Tree, id: Id) -> Bool {
  @is_visible(tree, id) and @branches[id].size == 0
}

// Nothing from outside a section comes between two categories that are in it.
pub spec fn keeps_together(tree: Tree, ids: [Id]) -> Bool {
  every section in 0..tree.size() {
    every k in 0..ids.size {
      every j in 0..k {
        every i in 0..j {
          if tree.contains(section, ids[i]) and tree.contains(section, ids[k]) {
            tree.contains(section, ids[j])
          }
        }
      }
    }
  }
}

// Whether `a` is in a later branch of some section than `b` is.
pub spec fn View.puts_below(self, tree: Tree, a: Id, b: Id) -> Bool {
  any branches in @branches {
    any lower in 0..branches.size {
      any upper in 0..lower {
        tree.contains(branches[lower], a) and tree.contains(branches[upper], b)
      }
    }
  }
}

// No category comes twice, each section stays together, and its branches come in their order.
pub spec fn View.is_in_order(self, tree: Tree, ids: [Id]) -> Bool {
  opaque

  ids.all_distinct(id => id) and keeps_together(tree, ids) and every j in 0..ids.size {
    every i in 0..j { not @puts_below(tree, ids[i], ids[j]) }
  }
}

// These are all the visible categories, in order.
pub spec fn View.has_visible(self, tree: Tree, ids: [Id]) -> Bool {
  @is_in_order(tree, ids) and every id: Id { ids.has(id) == @is_visible(tree, id) }
}

// These are all the visible leaves and collapsed sections, in order.
pub spec fn View.has_rows(self, tree: Tree, ids: [Id]) -> Bool {
  @is_in_order(tree, ids) and every id: Id { ids.has(id) == @has_row(tree, id) }
}

// Lists the categories that can be seen from the top down, each section before its branches.
pub fn View.visible(self) -> List<Id> {
  claim if @goes_down() { result == @outline(root) }
  claim every tree: Tree {
    if @is_of(tree) { @has_visible(tree, result) }
  } by {
    outline_is_visible(self, tree)
  }

  var seen = List<Id>(), waiting: List<Id> = [root]
  while waiting.pop() is some(next) {
    invariant if @goes_down() { seen + @outlines_in(waiting) == @outline(root) }

    proof if @goes_down() and next < @branches.size {
      branches_wait_in_order(self, waiting, next, @branches[next].size)
    }

    seen.push(next)
    waiting.append(@branches[next].reversed())
  }

  seen
}

// Lists the visible leaves and collapsed sections from the top down. Each has a row in the picture.
// If nothing is shown, the root has the only row, which is left blank.
pub fn View.rows(self) -> List<Id> {
  claim every tree: Tree {
    if @is_of(tree) { @has_rows(tree, result) }
  }

  visible = @visible()
  prove every tree: Tree {
    if @is_of(tree) { @is_in_order(tree, @rows_among(visible)) }
  } by {
    rows_stay_in_order(self, tree, visible)
  }

  visible.filter(id => @branches[id].is_empty())
}

// Returns the number of each category's row, if it has one.
pub fn View.row_numbers(self) -> List<Size?> {
  claim every id, number in result {
    if number is some(row) { @rows().get(row) == id }
  }

  var numbers = List<Size?>.filled(@branches.size, none)
  for row, id in @rows() { numbers[id] = row }
  numbers
}
