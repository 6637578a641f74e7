// The part of a plan that a picture shows, which may be all of it.
part proofs/scope

import ./plan { Link, Plan }
import ./tree { Id, Tree, root }

pub data Scope {
  // Whether each category of each tree is shown. A section is if anything in it is.
  in_old: List<Bool>,
  in_new: List<Bool>,
  paths: List<List<Text>> = [],  // the names in each path that asked for this
  is_changed_only: Bool = false,
}

// Whether a part was asked for, which may happen to be all of the plan.
pub fn Scope.is_filtered(self) -> Bool { @is_changed_only or not @paths.is_empty() }

// A link is shown with both of its ends or not at all, and a section just with something in it.
pub spec fn Scope.is_of(self, plan: Plan) -> Bool {
  sections_follow(plan.old_tree, @in_old)
    and sections_follow(plan.new_tree, @in_new)
    and cuts_no_link(plan, @in_old, @in_new)
}

pub spec fn sections_follow(tree: Tree, shown: [Bool]) -> Bool {
  shown.size == tree.size() and every id, children in tree.children {
    if children.size > 0 {
      shown[id] == any child in children { shown[child] }
    }
  }
}

spec fn cuts_no_link(plan: Plan, in_old: [Bool], in_new: [Bool]) -> Bool {
  in_old.size == plan.old_tree.size()
    and in_new.size == plan.new_tree.size()
    and every link in plan.links { in_old[link.source] == in_new[link.target] }
}

// Whether this category and everything under it are shown.
pub spec fn is_all_shown(tree: Tree, shown: [Bool], id: Id) -> Bool {
  decreases tree.size() - id

  id < tree.size() == shown.size
    and shown[id]
    and every child in tree.children[id] { is_all_shown(tree, shown, child) }
}

pub proof fn contents_are_shown(tree: Tree, shown: [Bool], section: Id, id: Id) {
  require is_all_shown(tree, shown, section), tree.contains(section, id)
  claim is_all_shown(tree, shown, id)
  decreases id

  if id != section { contents_are_shown(tree, shown, section, tree.parents[id]) }
}

// Whether either end is shown.
pub spec fn Scope.touches(self, link: Link) -> Bool {
  @in_old.get(link.source) == true or @in_new.get(link.target) == true
}

pub fn Scope.whole(plan: Plan) -> Scope {
  claim result.is_of(plan)
  claim result.in_old.all(is_shown => is_shown) and result.in_new.all(is_shown => is_shown)

  Scope {
    in_old: List.filled(plan.old_tree.size(), true),
    in_new: List.filled(plan.new_tree.size(), true),
  }
}

spec fn is_picked(tree: Tree, picks: Set<Id>, id: Id) -> Bool {
  any pick in picks { tree.contains(pick, id) }
}

// Every category at or under a picked one is shown.
pub spec fn Scope.covers(self, plan: Plan, old_picks: Set<Id>, new_picks: Set<Id>) -> Bool {
  (every id, is_shown in @in_old { is_shown or not is_picked(plan.old_tree, old_picks, id) })
    and every id, is_shown in @in_new { is_shown or not is_picked(plan.new_tree, new_picks, id) }
}

spec fn is_within(marks: [Bool], others: [Bool]) -> Bool {
  marks.size == others.size and every id, is_marked in marks { others[id] or not is_marked }
}

// Shows all that's in the picked categories, whatever is linked to that, and so on.
pub fn Scope.around(plan: Plan, old_picks: Set<Id>, new_picks: Set<Id>) -> Scope {
  claim result.is_of(plan) and result.covers(plan, old_picks, new_picks)

  // Nothing is shown that could be left out.
  claim every other: Scope {
    if other.is_of(plan) and other.covers(plan, old_picks, new_picks) {
      is_within(result.in_old, other.in_old) and is_within(result.in_new, other.in_new)
    }
  }

  var in_old = mark_contents(plan.old_tree, old_picks)
  var in_new = mark_contents(plan.new_tree, new_picks)
  follow_links(plan, edit in_old, edit in_new)
  mark_sections(plan.old_tree, edit in_old)
  mark_sections(plan.new_tree, edit in_new)
  proof picked_sections_are_shown(plan.old_tree, old_picks, in_old)

  // The new tree goes the same way.
  proof picked_sections_are_shown(plan.new_tree, new_picks, in_new)
  prove every other: Scope {
    if other.is_of(plan) and other.covers(plan, old_picks, new_picks) {
      is_within(in_old, other.in_old) and is_within(in_new, other.in_new)
    }
  } by {
    leaves_decide(plan.old_tree, in_old, other.in_old)
    leaves_decide(plan.new_tree, in_new, other.in_new)  // The new tree goes the same way.
  }

  Scope { in_old, in_new }
}

fn mark_contents(tree: Tree, picks: Set<Id>) -> List<Bool> {
  claim result.size == tree.size()
  claim every id, is_marked in result { is_marked == is_picked(tree, picks, id) }

  var marks = List<Bool>()
  for id, parent in tree.parents { marks.push(picks.has(id) or (id != root and marks[parent])) }

  marks
}

fn follow_links(plan: Plan, edit in_old: List<Bool>, edit in_new: List<Bool>) {
  proved require in_old.size == plan.old_tree.size() and in_new.size == plan.new_tree.size()
  claim cuts_no_link(plan, in_old, in_new)
  claim is_within(old in_old, in_old) and is_within(old in_new, in_new)
  claim adds_only_linked(plan, old in_old, old in_new, in_old, in_new)

  var waiting = plan.links.filter(link => in_old[link.source] != in_new[link.target])
  while waiting.pop() is some(link) {
    invariant is_within(old in_old, in_old) and is_within(old in_new, in_new)
    invariant adds_only_linked(plan, old in_old, old in_new, in_old, in_new)

    // Each link with just one marked end is waiting, and each that's waiting has a marked end.
    invariant every cut in plan.links {
      in_old[cut.source] == in_new[cut.target] or waiting.has(cut)
    }

    invariant every next in waiting {
      plan.links.has(next) and (in_old[next.source] or in_new[next.target])
    }

    if not in_old[link.source] {
      in_old[link.source] = true
      waiting.append(plan.targets[link.source].map(target => Link { source: link.source, target }))
    } else if not in_new[link.target] {
      in_new[link.target] = true
      waiting.append(plan.sources[link.target].map(source => Link { source, target: link.target }))
    }
  }
}

// Any scope that has the first marks has the later ones too.
spec fn adds_only_linked(
  plan: Plan,
  first_old: [Bool],
  first_new: [Bool],
  in_old: [Bool],
  in_new: [Bool],
) -> Bool {
  every other: Scope {
    if cuts_no_link(plan, other.in_old, other.in_new)
        and is_within(first_old, other.in_old)
        and is_within(first_new, other.in_new) {
      is_within(in_old, other.in_old) and is_within(in_new, other.in_new)
    }
  }
}

// Shows the ends of these links, and the sections above them.
pub fn Scope.of_links(plan: Plan, links: [Link]) -> Scope {
  proved require every link in links { plan.links.has(link) }
  claim sections_follow(plan.old_tree, result.in_old)
  claim sections_follow(plan.new_tree, result.in_new)
  claim every id, is_shown in result.in_old {
    if plan.old_tree.is_leaf(id) {
      is_shown == any link in links { link.source == id }
    }
  }

  claim every id, is_shown in result.in_new {
    if plan.new_tree.is_leaf(id) {
      is_shown == any link in links { link.target == id }
    }
  }

  var in_old = List.filled(plan.old_tree.size(), false)
  var in_new = List.filled(plan.new_tree.size(), false)
  for link in links {
    in_old[link.source] = true
    in_new[link.target] = true
  }

  mark_sections(plan.old_tree, edit in_old)
  mark_sections(plan.new_tree, edit in_new)
  Scope { in_old, in_new }
}

fn mark_sections(tree: Tree, edit marks: List<Bool>) {
  proved require marks.size == tree.size()
  claim sections_follow(tree, marks)
  claim every id, is_marked in marks {
    if tree.is_leaf(id) { is_marked == (old marks)[id] }
  }

  // This reaches children before their parents.
  for id in reverse 0..tree.size() {
    if not tree.is_leaf(id) { marks[id] = tree.children[id].any(child => marks[child]) }
  }
}
