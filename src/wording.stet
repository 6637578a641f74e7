// Words the captions, the headings above and below the trees, and standard error's line.
import ./comparison { Comparison }
import ./plan { Plan, has_no_destination }
import ./scope { Scope }
import ./tree { Tree, root }

pub const changed_heading = "Changed links only"
pub const paths_heading = "Showing only"

// With --changed, even a picked category is listed, and that isn't elsewhere.
pub fn dropped_heading(scope: Scope) -> Text {
  if scope.is_changed_only { "No destination" } else { "No destination elsewhere" }
}

// Standard error's line. Its ending has the same words whatever the numbers.
pub fn summary(plan: Plan, comparison: Comparison) -> Text {
  crossings = crossings_caption(comparison)
  scope = comparison.scope
  if not scope.is_filtered() { return crossings }
  "{crossings}; showing {Share(plan.old_tree, scope.in_old).text()} old categories "
    + "and {Share(plan.new_tree, scope.in_new).text()} new"
}

// The line under each of the three titles.
pub data Captions { left: Text, middle: Text, right: Text }

pub fn Captions.new(plan: Plan, comparison: Comparison) -> Captions {
  Captions {
    left: old_caption(plan, comparison.scope, comparison.unshown_dropped.size),
    middle: crossings_caption(comparison),
    right: new_caption(plan, comparison.scope),
  }
}

pub fn crossings_caption(comparison: Comparison) -> Text {
  count = comparison.crossings.with_noun("crossing", "crossings")
  if comparison.crossings == comparison.crossings_at_first { return count }
  "{count}, down from {comparison.crossings_at_first.with_commas()}"
}

// `listed` is the number of categories in the list below the trees.
fn old_caption(plan: Plan, scope: Scope, listed: Size) -> Text {
  // However little is shown, the caption counts every dropped category.
  claim result.contains(", {dropped_count(plan).with_commas()} with no destination")

  dropped = ", {plan.count_dropped().with_commas()} with no destination"
  below = if listed == 0 { "" } else { " ({listed.with_commas()} listed below)" }
  categories(scope, Share(plan.old_tree, scope.in_old)) + dropped + below
}

spec fn dropped_count(plan: Plan) -> Int {
  range_list(0, plan.old_tree.size()).count(id => has_no_destination(plan, id))
}

fn new_caption(plan: Plan, scope: Scope) -> Text {
  added = plan.new_tree.count_leaves(id => scope.in_new[id] and plan.is_added(id))[root]
  "{categories(scope, Share(plan.new_tree, scope.in_new))}, {added.with_commas()} new"
}

fn categories(scope: Scope, share: Share) -> Text {
  count = if scope.is_filtered() { share.text() } else { share.total.with_commas() }
  if share.total == 1 { "{count} category" } else { "{count} categories" }
}

// How many of a tree's leaves are shown.
type Share { shown: Int, total: Int }

fn Share.new(tree: Tree, shown: [Bool]) -> Share {
  Share { shown: tree.count_leaves(id => shown[id])[root], total: tree.leaf_counts()[root] }
}

fn Share.text(self) -> Text { "{@shown.with_commas()} of {@total.with_commas()}" }
