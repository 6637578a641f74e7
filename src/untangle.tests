import random
import ./plan { Plan }
import ./samples { random_plan, sample }
import ./twins { find_twins, no_twins }

fn expanded(plan: Plan) -> Diagram { Diagram(plan, no_twins(plan)) }

test "both trees turn where one alone can't remove a crossing" {
  plan =
    sample("A > a; A > b; c; d; e; f", "a; c; b; B > d; B > f; e", "a,a; b,b; c,c; d,d; e,e; f,f")
  expect expanded(plan).crossings() == 2
  expect untangle(expanded(plan)).crossings() == 0
}

test "a crossing that no order avoids is left" {
  plan = sample("A > a; A > b; B > c; B > d", "X > a; X > c; Y > b; Y > d", "a,a; b,b; c,c; d,d")
  expect untangle(expanded(plan)) == expanded(plan)
  expect expanded(plan).crossings() == 1
}

test "a leaf with no lines stays behind its neighbor" {
  plan = sample("b; gone; a", "a; b", "a,a; b,b")
  expect untangle(expanded(plan)).left.rows().map(id => plan.old_tree.path(id))
    == ["a", "b", "gone"]
}

test "a wide section that was only shuffled is put straight" {
  names = List.filled_by(500, at => "leaf{at}")
  var shuffled = copy names, rng = random.new(1)
  rng.shuffle(edit shuffled)
  plan = sample(names.join("; "), shuffled.join("; "), names.map(n => "{n},{n}").join("; "))
  expect untangle(expanded(plan)).crossings() == 0
}

test "no two neighboring branches are better the other way up" (seed: u32) {
  plan = random_plan(seed)
  best = untangle(Diagram(plan, find_twins(plan)))
  for side in Side.all {
    for id, branches in (if side is :left { best.left } else { best.right }).branches {
      for at in 1..branches.size {
        var swapped = copy best
        edit view = if side is :left { swapped.left } else { swapped.right }
        view.branches[id].swap(at - 1, at)
        expect swapped.crossings() >= best.crossings()
      }
    }
  }
}
