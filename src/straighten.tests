import ./samples { shuffled_from_straight }
import ./scope { Scope }
import ./twins { find_twins, no_twins }

test "straightening alone undoes a shuffle, with or without collapsing" (seed: u32) {
  for link_count in [1, 3, 5, 8, 13, 21, 34, 300] {
    plan = shuffled_from_straight(seed +% u32(link_count), link_count).plan()
    scope = Scope.whole(plan)
    for twins in [no_twins(plan), find_twins(plan, scope)] {
      expect straighten(Diagram(plan, scope, twins)).crossings() == 0
    }
  }
}
