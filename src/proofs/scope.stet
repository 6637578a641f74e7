// Why the leaves decide which sections are shown.
part of scope

proof fn picked_sections_are_shown(tree: Tree, picks: Set<Id>, shown: [Bool]) {
  require sections_follow(tree, shown)
  require every id, is_shown in shown {
    if tree.is_leaf(id) and is_picked(tree, picks, id) { is_shown }
  }

  claim every id, is_shown in shown { is_shown or not is_picked(tree, picks, id) } by {
    picked_section_is_shown(tree, picks, shown, id)
  }
}

proof fn picked_section_is_shown(tree: Tree, picks: Set<Id>, shown: [Bool], section: Id) {
  require sections_follow(tree, shown), section < tree.size()
  require every id, is_shown in shown {
    if tree.is_leaf(id) and is_picked(tree, picks, id) { is_shown }
  }

  claim if is_picked(tree, picks, section) { shown[section] }
  decreases tree.size() - section

  if tree.children[section].first() is some(child) {
    picked_section_is_shown(tree, picks, shown, child)
  }
}

proof fn leaves_decide(tree: Tree, fewer: [Bool], more: [Bool]) {
  require sections_follow(tree, fewer), sections_follow(tree, more)
  require every id, is_shown in fewer {
    if tree.is_leaf(id) and is_shown { more[id] }
  }

  claim is_within(fewer, more)

  prove every id in 0..tree.size() {
    if fewer[id] { more[id] }
  }
}
