// Why the leaves decide which sections are shown.
part of scope

proof fn picked_sections_are_shown(tree: Tree, picks: Set<Id>, shown: [Bool]) {
  require sections_follow(tree, shown)
  require every id, is_shown in shown {
    if tree.is_leaf(id) and is_picked(tree, picks, id) { is_shown }
  }

  claim every id, is_shown in shown { is_shown or not is_picked(tree, picks, id) } by {
    picked_section_is_shown(tree, picks, shown, id)
  }
}

proof fn picked_section_is_shown(tree: Tree, picks: Set<Id>, shown: [Bool], section: Id) {
  require sections_follow(tree, shown), section < tree.size()
  require every id, is_shown in shown {
    if tree.is_leaf(id) and is_picked(tree, picks, id) { is_shown }
  }

  claim if is_picked(tree, picks, section) { shown[section] }
  decreases tree.size() - section

  if tree.children[section].first() is some(child) {
    picked_section_is_shown(tree, picks, shown, child)
  }
}

proof fn leaves_decide(tree: Tree, fewer: [Bool], more: [Bool]) {
  require sections_follow(tree, fewer), sections_follow(tree, more)
  require every id, is_shown in fewer {
    if tree.is_leaf(id) and is_shown { more[id] }
  }

  claim is_within(fewer, more)

  prove every id in 0..tree.size() {
    if fewer[id] { more[id] }
  } by {
    leaves_decide_at(tree, fewer, more, id)
  }
}

proof fn leaves_decide_at(tree: Tree, fewer: [Bool], more: [Bool], section: Id) {
  require sections_follow(tree, fewer), sections_follow(tree, more), section < tree.size()
  require every id, is_shown in fewer {
    if tree.is_leaf(id) and is_shown { more[id] }
  }

  claim if fewer[section] { more[section] }
  decreases tree.size() - section

  prove every child in tree.children[section] {
    if fewer[child] { more[child] }
  } by {
    leaves_decide_at(tree, fewer, more, child)
  }
}
