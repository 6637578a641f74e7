// The part of a plan that a picture shows, which is all of it or one department.
import ./plan { Link, Plan }
import ./tree { Id, Tree, root }

pub data Scope {
  // Whether each category of each tree is shown. A section is if anything in it is.
  in_old: List<Bool>,
  in_new: List<Bool>,
  paths: List<List<Text>> = [],  // the names in each path that asked for this
}

// A department may happen to be all of the plan.
pub fn Scope.is_department(self) -> Bool { not @paths.is_empty() }

// A link is shown with both of its ends or not at all, and a section just with something in it.
pub spec fn Scope.is_of(self, plan: Plan) -> Bool {
  sections_follow(plan.old_tree, @in_old)
    and sections_follow(plan.new_tree, @in_new)
    and cuts_no_link(plan, @in_old, @in_new)
}

pub spec fn sections_follow(tree: Tree, shown: [Bool]) -> Bool {
  shown.size == tree.size() and every id, children in tree.children {
    if children.size > 0 {
      shown[id] == any child in children { shown[child] }
    }
  }
}

spec fn cuts_no_link(plan: Plan, in_old: [Bool], in_new: [Bool]) -> Bool {
  in_old.size == plan.old_tree.size()
    and in_new.size == plan.new_tree.size()
    and every link in plan.links { in_old[link.source] == in_new[link.target] }
}

// Whether this category and everything under it are shown.
pub spec fn is_all_shown(tree: Tree, shown: [Bool], id: Id) -> Bool {
  decreases tree.size() - id

  id < tree.size() == shown.size
    and shown[id]
    and every child in tree.children[id] { is_all_shown(tree, shown, child) }
}

// Whether either end is shown.
pub spec fn Scope.touches(self, link: Link) -> Bool {
  @in_old.get(link.source) == true or @in_new.get(link.target) == true
}

pub fn Scope.whole(plan: Plan) -> Scope {
  claim result.is_of(plan)
  claim result.in_old.all(is_shown => is_shown) and result.in_new.all(is_shown => is_shown)

  Scope {
    in_old: List.filled(plan.old_tree.size(), true),
    in_new: List.filled(plan.new_tree.size(), true),
  }
}

// Shows all that's in the picked categories, whatever is linked to that, and so on.
pub fn Scope.around(plan: Plan, old_picks: Set<Id>, new_picks: Set<Id>) -> Scope {
  var in_old = mark_contents(plan.old_tree, old_picks)
  var in_new = mark_contents(plan.new_tree, new_picks)
  follow_links(plan, edit in_old, edit in_new)
  mark_sections(plan.old_tree, edit in_old)
  mark_sections(plan.new_tree, edit in_new)
  Scope { in_old, in_new }
}

fn mark_contents(tree: Tree, picks: Set<Id>) -> List<Bool> {
  var marks = List<Bool>()
  for id, parent in tree.parents { marks.push(picks.has(id) or (id != root and marks[parent])) }
  marks
}

fn follow_links(plan: Plan, edit in_old: List<Bool>, edit in_new: List<Bool>) {
  var waiting = plan.links.filter(link => in_old[link.source] != in_new[link.target])
  while waiting.pop() is some(link) {
    if not in_old[link.source] {
      in_old[link.source] = true
      waiting.append(plan.targets[link.source].map(target => Link { source: link.source, target }))
    } else if not in_new[link.target] {
      in_new[link.target] = true
      waiting.append(plan.sources[link.target].map(source => Link { source, target: link.target }))
    }
  }
}

fn mark_sections(tree: Tree, edit marks: List<Bool>) {
  // This reaches children before their parents.
  for id in reverse 0..tree.size() {
    if not tree.is_leaf(id) { marks[id] = tree.children[id].any(child => marks[child]) }
  }
}
