// A tree of categories. It only grows, so a category keeps the parent that it was added under.

// A category's position in its tree's lists.
pub type Id = Size

// The nameless category above the top-level ones. It's its own parent.
pub const root: Id = 0

pub type Tree {
  pub readonly names: List<Text> = [""],
  pub readonly parents: List<Id> = [root],
  pub readonly children: List<List<Id>> = [[]],
  by_name: Map<(Id, Text), Id> = Map(),
}
  claim @names.size == @parents.size == @children.size and @names.size > 0
  claim @names[root] == ""
  // Each category comes after its parent, and is among the children of that parent and no other.
  claim every id in 1..@parents.size { @parents[id] < id and @children[@parents[id]].has(id) }
  claim every id in 0..@children.size {
    every child in @children[id] { id < child < @parents.size and @parents[child] == id }
  }
  // A section lists each child once, in the order that they were added.
  claim every siblings in @children {
    every j in 0..siblings.size {
      every i in 0..j { siblings[i] < siblings[j] }
    }
  }
  // A parent and a name find just the category that has them, so no two siblings share a name.
  claim every id in 1..@parents.size { @by_name.get((@parents[id], @names[id])) == id }
  claim every key, id in @by_name {
    0 < id < @parents.size and @parents[id] == key.0 and @names[id] == key.1
  }

pub fn Tree.new() -> Tree { Tree {} }

pub fn Tree.size(self) -> Size { @names.size }

// A leaf is one of the lowest categories, and any other is a section.
pub fn Tree.is_leaf(self, id: Id) -> Bool { @children[id].is_empty() }

// Whether `id` is this section, or is anywhere below it.
pub spec fn Tree.contains(self, section: Id, id: Id) -> Bool {
  claim if result { section <= id }
  decreases id

  id == section or (root < id < @parents.size and @contains(section, @parents[id]))
}

// A top-level category's is 1.
pub spec fn Tree.depth(self, id: Id) -> Int {
  claim result >= 0
  decreases id

  if root < id < @parents.size { 1 + @depth(@parents[id]) } else { 0 }
}

pub spec fn Tree.is_section(self, id: Id) -> Bool { root < id < @size() and not @is_leaf(id) }

pub fn Tree.child_named(self, parent: Id, name: Str) -> Id? {
  claim if result is some(id) {
    root < id < @size() and @parents[id] == parent and @names[id] == name
  }

  claim every id in 1..@size() {
    if @parents[id] == parent and @names[id] == name { result == id }
  }

  @by_name.get((parent, name))
}

// Finds a category by the names from the top-level one down to it.
pub fn Tree.at_path(self, names: [Text]) -> Id? {
  var id = root
  for name in names { id = try @child_named(id, name) }
  id
}

// Returns the child of `parent` that has this name, and adds it first if there's none.
pub fn Tree.find_or_add(edit self, parent: Id, name: Str) -> Id {
  require parent < @names.size
  claim root < result < @size() and @parents[result] == parent and @names[result] == name
  claim (old @parents).is_prefix_of(@parents) and (old @names).is_prefix_of(@names)

  if @child_named(parent, name) is some(child) { return child }
  id = @names.size
  @names.push(name)
  @parents.push(parent)
  @children.push([])
  @children[parent].push(id)
  @by_name[(parent, name)] = id
  id
}

// Returns the sections above a category, from the top-level one down, and then the category.
pub fn Tree.lineage(self, id: Id) -> List<Id> {
  claim result.size == @depth(id)
  claim every at, section in result { root < section < @size() and @depth(section) == at + 1 }
  claim every section in 1..@size() { result.has(section) == @contains(section, id) }

  var ids = List<Id>(), at = id
  while at != root {
    invariant @depth(at) + ids.size == @depth(id)
    invariant every step, section in ids {
      root < section < @size() and @depth(section) + step == @depth(id)
    }

    invariant every section in 1..@size() {
      @contains(section, id) == (ids.has(section) or @contains(section, at))
    }

    ids.push(at)
    at = @parents[at]
  }

  ids.reversed()
}

pub fn Tree.path_names(self, id: Id) -> List<Text> { @lineage(id).map(at => @names[at]) }

// Returns a category's full name, such as "Home > Kitchen > Pans".
pub fn Tree.path(self, id: Id) -> Text { @path_names(id).join(" > ") }

// Returns the number of leaves in each category. A leaf counts itself.
pub fn Tree.leaf_counts(self) -> List<Int> { @count_leaves(_ => true) }

// The same, for just the leaves that pass a test.
pub fn Tree.count_leaves(self, passes: fn(Id) -> Bool) -> List<Int> {
  var counts = List.filled_by(@size(), id => Int(@is_leaf(id) and passes(id)))
  for id in reverse 1..@size() { counts[@parents[id]] += counts[id] }
  counts
}

pub proof fn containing_is_transitive(tree: Tree, outer: Id, inner: Id, id: Id) {
  require tree.contains(outer, inner), tree.contains(inner, id)
  claim tree.contains(outer, id)
  decreases id

  if id != inner {
    containing_is_transitive(tree, outer, inner, tree.parents[id])
  }
}

// Of two sections that contain one category, one contains the other.
pub proof fn sections_nest(tree: Tree, a: Id, b: Id, id: Id) {
  require tree.contains(a, id), tree.contains(b, id)
  claim tree.contains(a, b) or tree.contains(b, a)
  decreases id

  if id != a and id != b { sections_nest(tree, a, b, tree.parents[id]) }
}

pub proof fn siblings_share_nothing(tree: Tree, a: Id, b: Id, id: Id) {
  require root < a < tree.size(), root < b < tree.size(), tree.parents[a] == tree.parents[b]
  claim if tree.contains(a, id) and tree.contains(b, id) { a == b }
}

pub proof fn level_sections_share_nothing(tree: Tree, a: Id, b: Id, id: Id) {
  claim if tree.depth(a) == tree.depth(b) and tree.contains(a, id) and tree.contains(b, id) {
    a == b
  }

  if tree.contains(a, id) and tree.contains(b, id) {
    sections_nest(tree, a, b, id)  // One is in the other, and so is deeper unless they're equal.
    if tree.contains(a, b) {
      contents_are_deeper(tree, a, b)
    } else {
      contents_are_deeper(tree, b, a)  // The other way round is alike.
    }
  }
}

pub proof fn contents_are_deeper(tree: Tree, section: Id, id: Id) {
  require tree.contains(section, id)
  claim section == id or tree.depth(section) < tree.depth(id)
  decreases id

  if id != section { contents_are_deeper(tree, section, tree.parents[id]) }
}

pub proof fn leaves_contain_nothing(tree: Tree, leaf: Id, id: Id) {
  claim if leaf < tree.size() and tree.is_leaf(leaf) and tree.contains(leaf, id) { leaf == id }
  decreases id

  if root < id < tree.size() { leaves_contain_nothing(tree, leaf, tree.parents[id]) }
}
