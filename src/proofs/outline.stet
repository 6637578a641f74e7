// Why a path still leads to the same category once more are added.
part of outline

proof fn paths_outlast_growth(tree: Tree, grown: Tree, start: Id, names: [Text], id: Id) {
  require tree.parents.is_prefix_of(grown.parents), tree.names.is_prefix_of(grown.names)
  require leads_to(tree, start, names, id)
  claim leads_to(grown, start, names, id)
  decreases names.size

  if names.size > 0 {
    paths_outlast_growth(tree, grown, start, names[..names.size - 1], tree.parents[id])
  }
}
