import random
import ./plan { Plan }
import ./samples { random_plan, sample, shuffled_from_straight }
import ./scope { Scope }
import ./tree { Id }
import ./twins { find_twins, no_twins }

fn expanded(plan: Plan) -> Diagram { Diagram(plan, Scope.whole(plan), no_twins(plan)) }

test "both trees turn where one alone can't remove a crossing" {
  plan =
    sample("A > a; A > b; c; d; e; f", "a; c; b; B > d; B > f; e", "a,a; b,b; c,c; d,d; e,e; f,f")
  expect expanded(plan).crossings() == 2
  expect untangle(expanded(plan)).crossings() == 0
}

test "a crossing that no order avoids is left" {
  plan = sample("A > a; A > b; B > c; B > d", "X > a; X > c; Y > b; Y > d", "a,a; b,b; c,c; d,d")
  expect untangle(expanded(plan)) == expanded(plan)
  expect expanded(plan).crossings() == 1
}

test "a leaf with no lines stays behind its neighbor" {
  plan = sample("b; gone; a", "a; b", "a,a; b,b")
  expect untangle(expanded(plan)).left.rows().map(id => plan.old_tree.path(id))
    == ["a", "b", "gone"]
}

test "a wide section that was only shuffled is put straight" {
  names = List.filled_by(500, at => "leaf{at}")
  var shuffled = copy names, rng = random.new(1)
  rng.shuffle(edit shuffled)
  plan = sample(names.join("; "), shuffled.join("; "), names.map(n => "{n},{n}").join("; "))
  expect untangle(expanded(plan)).crossings() == 0
}

test "no two neighboring branches are better the other way up" (seed: u32) {
  plan = random_plan(seed)
  best = untangle(Diagram(plan, Scope.whole(plan), find_twins(plan, Scope.whole(plan))))
  for side in Side.all {
    for id, branches in (if side is :left { best.left } else { best.right }).branches {
      for at in 1..branches.size {
        var swapped = copy best
        edit view = if side is :left { swapped.left } else { swapped.right }
        view.branches[id].swap(at - 1, at)
        expect swapped.crossings() >= best.crossings()
      }
    }
  }
}

test "a nudge gets past an order that neither tree can improve alone" {
  start = expanded(sample("A > a; A > c; b; d", "B > c; B > b; a; d", "a,a; b,b; c,c; d,d"))
  var rounds_left = round_limit(start)
  expect settle(start, :left, edit rounds_left).crossings() == 1
  expect untangle(start).crossings() == 0
}

// Lists every order that the rows under these branches can have.
fn all_orders(view: View, branches: [Id]) -> List<List<Id>> {
  if branches.is_empty() { return [[]] }
  var orders = List<List<Id>>()
  for at, first in branches {
    below = view.branches[first]
    tops: List<List<Id>> = if below.is_empty() { [[first]] } else { all_orders(view, below) }
    for rest in all_orders(view, branches[..at] + branches[at + 1..]) {
      for top in tops { orders.push(top + rest) }
    }
  }

  orders
}

fn fewest_possible(diagram: Diagram) -> Int {
  var fewest = Int.max_value()
  right_orders = all_orders(diagram.right, diagram.right.branches[root])
  for left in all_orders(diagram.left, diagram.left.branches[root]) {
    for right in right_orders {
      ends = diagram.links.map(link => (row_of(left, link.source), row_of(right, link.target)))
      fewest = min(fewest, ends.sum(((a, b)) => ends.count(((c, d)) => a < c and b > d)))
    }
  }

  fewest
}

fn row_of(order: [Id], id: Id) -> Int { order.find(id) else panic("a link ends at a row") }

// Six leaves in three sections on each side, which are dealt out afresh, and one more link.
fn scrambled(seed: u64) -> Plan {
  var rng = random.new(seed), names = List.filled_by(6, at => "leaf{at}")
  old_paths = List.filled_by(6, at => "Old{at / 2} > {names[at]}")
  rng.shuffle(edit names)
  new_paths = List.filled_by(6, at => "New{at / 2} > {names[at]}")
  rows = names.map(name => "{name},{name}") + ["leaf{rng.below(6)},leaf{rng.below(6)}"]
  sample(old_paths.join("; "), new_paths.join("; "), rows.join("; "))
}

// The search doesn't promise the best order, so this has fixed seeds.
test "these small diagrams get the fewest crossings that any order has" {
  start = expanded(scrambled(u64(each(0..40))))
  expect untangle(start).crossings() == fewest_possible(start)
}

test "settling stops when its rounds run out, and keeps what they gained" {
  start = expanded(tangled_list(60))
  var one: Size = 1, many: Size = 100
  early = settle(start, :left, edit one)
  late = settle(start, :left, edit many)
  expect one == 0 and 0 < many < 98
  expect late.crossings() < early.crossings() < start.crossings()
}

// Each old leaf is split between two new ones, and shares each with a neighbor.
fn tangled_list(count: Int) -> Plan {
  sample(
    List.filled_by(count, at => "{at * 7 % count}").join("; "),
    List.filled_by(count, at => "{at * 23 % count}").join("; "),
    List.filled_by(count, at => "{at},{at}; {at},{(at + 1) % count}").join("; "),
  )
}

// Both trees list the sizes as text sorts them, and each is linked to itself and the next.
fn sizes(count: Int, others: [Text] = [], other_rows: [Text] = []) -> Plan {
  names = List.filled_by(count, at => "Size {at + 1}")
  rows = names.map(name => "{name},{name}")
    + List.filled_by(count - 1, at => "{names[at]},{names[at + 1]}")
  tree = (names.sorted() + others).join("; ")
  sample(tree, tree, (rows + other_rows).join("; "))
}

test "a chain of sizes is put straight" {
  (count, at_first) = each((12, 24), (40, 136))
  start = expanded(sizes(count))
  expect start.crossings() == at_first
  expect untangle(start).crossings() == 0
}

test "a plan that can be drawn with no crossings gets none" (seed: u32) {
  set_time_limit(120s)
  for link_count in [8, 30, 120] {
    expect untangle(expanded(shuffled_from_straight(seed, link_count).plan())).crossings() == 0
  }
}

test "a chain is put straight, in its own order, beside a crossing that no order avoids" {
  plan = sizes(40, others: ["a", "b"], other_rows: ["a,a", "a,b", "b,a", "b,b"])
  best = untangle(expanded(plan))
  expect best.crossings() == 1
  expect best.left.rows().map(id => plan.old_tree.path(id)).filter(name => name.size > 1)
    == List.filled_by(40, at => "Size {at + 1}")
}

test "an order that the search has untangled isn't traded for another" {
  start = expanded(sample("c; b; a", "a; b; c", "a,a; b,b; c,c"))
  expect straighten(start).right != start.right
  expect untangle(start).right == start.right
}
