// A tree as it's shown: which sections are open, and the order of their branches.
import ./tree { Id, Tree, root }

// For each category, the children that are drawn under it, from the top down.
pub data View { branches: List<List<Id>> }

// Shows the tree in its file's order, and collapses each section that has a twin.
pub fn View.new(tree: Tree, twins: [Id?]) -> View {
  require twins.size == tree.size()
  claim result.shows(tree, twins) and result.keeps_order_of(tree)

  View { branches: List.filled_by(tree.size(), id => open_children(tree, twins, id)) }
}

fn open_children(tree: Tree, twins: [Id?], id: Id) -> List<Id> {
  if twins[id] is none { tree.children[id] } else { [] }
}

// Each category has its own children under it, once each, or has a twin and is collapsed.
pub spec fn View.shows(self, tree: Tree, twins: [Id?]) -> Bool {
  @branches.size == tree.size() == twins.size and every id, branches in @branches {
    if twins[id] is none { is_permutation(branches, tree.children[id]) } else { branches.size == 0 }
  }
}

pub spec fn View.keeps_order_of(self, tree: Tree) -> Bool {
  every id, branches in @branches { branches.size == 0 or tree.children.get(id) == branches }
}

// Each category has the same branches as in `other`, in some order.
pub spec fn View.reorders(self, other: View) -> Bool {
  @branches.size == other.branches.size
    and every id, branches in @branches { is_permutation(branches, other.branches[id]) }
}

// These categories include the root, and every branch of each of them.
pub spec fn View.reaches(self, ids: [Id]) -> Bool {
  ids.has(root) and every id in ids {
    id < @branches.size and every branch in @branches[id] { ids.has(branch) }
  }
}

// Lists the categories that can be seen from the top down, each section before its branches.
pub fn View.visible(self) -> List<Id> {
  claim @reaches(result)

  var seen = List<Id>(), waiting: List<Id> = [root]
  while waiting.pop() is some(next) {
    invariant seen.has(root) or waiting.has(root)
    invariant every id in seen {
      id < @branches.size
        and every branch in @branches[id] { seen.has(branch) or waiting.has(branch) }
    }

    seen.push(next)
    waiting.append(@branches[next].reversed())
  }

  seen
}

// Lists the visible leaves and collapsed sections from the top down. Each has a row in the picture.
pub fn View.rows(self) -> List<Id> { @visible().filter(id => @branches[id].is_empty()) }

// Returns the number of each category's row, if it has one.
pub fn View.row_numbers(self) -> List<Size?> {
  claim every id, number in result {
    if number is some(row) { @rows().get(row) == id }
  }

  var numbers = List<Size?>.filled(@branches.size, none)
  for row, id in @rows() { numbers[id] = row }
  numbers
}
