// Finds an order with no crossings whenever there is one, by ordering the links and not the trees.
//
// Call the links in one category a bundle. The lines can be drawn without crossing just if the
// links can be listed with each bundle unbroken, since both trees can then follow that list. This
// is known as the consecutive ones problem.
//
// Two bundles overlap if they share a link and neither contains the other. A cluster of bundles
// that are joined by overlaps can lie in only one way, or upside down. Two clusters don't get in
// each other's way: either they share no link, or one is among links that the other leaves
// unordered.
import ./crossings { Line }
import ./diagram { Diagram }
import ./lineup { Lineup, Span }
import ./rotate { rotate }
import ./tree { Id }
import ./view { View }

// Each link is given by its number. The spans are the rows that the links reach on each side.
type Bundle { links: List<Size>, left: Span, right: Span }

fn Bundle.new(links: [Size], lines: [Line]) -> Bundle {
  Bundle {
    links,
    left: Span.around(links.map(link => lines[link].left)),
    right: Span.around(links.map(link => lines[link].right)),
  }
}

// A bundle has every link in its own category's rows, so comparing the spans is enough.
fn Bundle.contains(self, other: Bundle) -> Bool {
  @left.contains(other.left) and @right.contains(other.right)
}

fn are_nested(a: Bundle, b: Bundle) -> Bool { a.contains(b) or b.contains(a) }

// Returns one tree's bundles, given each link's end in it. One that has a single link, or the same
// links as a branch's, asks nothing of the order and is left out.
fn find_bundles(view: View, ends: [Id], lines: [Line]) -> List<Bundle> {
  var inside = List.filled(view.branches.size, List<Size>()), bundles = List<Bundle>()
  for link, id in ends { inside[id].push(link) }
  for id, branches in reverse view.branches {
    if not branches.is_empty() { inside[id] = branches.flat_map(branch => inside[branch]) }
  }

  for id, links in inside {
    if links.size > 1 and view.branches[id].all(branch => inside[branch].size < links.size) {
      bundles.push(Bundle(links, lines))
    }
  }

  bundles
}

// Returns the positions of each cluster's bundles. Each but the first overlaps an earlier one.
fn find_clusters(bundles: [Bundle], link_count: Size) -> List<List<Size>> {
  var bundles_with = List.filled(link_count, List<Size>())
  for at, bundle in bundles {
    for link in bundle.links { bundles_with[link].push(at) }
  }

  var clusters = List<List<Size>>(), is_taken = List.filled(bundles.size, false)
  for first in 0..bundles.size {
    if is_taken[first] { continue }
    is_taken[first] = true
    var cluster = List<Size>(), waiting: List<Size> = [first]
    while waiting.pop() is some(next) {
      cluster.push(next)
      for link in bundles[next].links {
        for other in bundles_with[link] {
          if is_taken[other] or are_nested(bundles[next], bundles[other]) { continue }
          is_taken[other] = true
          waiting.push(other)
        }
      }
    }

    clusters.push(cluster)
  }

  clusters
}

// Returns a place for each of a cluster's links, or none if every order breaks one of its bundles.
fn line_up(cluster: [Size], bundles: [Bundle]) -> Map<Size, Int>? {
  var lineup = Lineup(bundles[cluster[0]].links)
  for at in cluster[1..] { lineup = try lineup.joined_by(bundles[at].links) }
  lineup.places()
}

// Lists the links with each cluster lined up, if it can be, where the first of its links was.
fn order_links(bundles: [Bundle], link_count: Size) -> List<Size> {
  var clusters = find_clusters(bundles, link_count).filter_map(cluster => line_up(cluster, bundles))

  // A link's key has its place in each of its clusters, from the outermost one in.
  clusters.sort_by_int(places => -places.size)
  var keys = List.filled(link_count, List<Int>())
  for places in clusters {
    first = places.keys().min() else panic("a cluster has links")
    for link, place in places { keys[link].extend([first, place]) }
  }

  for link in 0..link_count { keys[link].push(link) }
  List<Size>.filled_by(link_count, link => link).sorted_by(link => keys[link][..])
}

// If some crossings can't be avoided, this still straightens the clusters that need none, but it
// may make the others worse.
pub fn straighten(start: Diagram) -> Diagram {
  claim result.reorders(start)
  claim rotate.rotate.calls.size <= 2

  // The links are numbered from the top down, so that those that needn't move keep their order.
  drawn = start.lines()
  top_down = List.filled_by(drawn.size, at => at).sorted_by(at => (drawn[at].left, drawn[at].right))
  lines = top_down.map(at => drawn[at])
  sources = top_down.map(at => start.links[at].source)
  targets = top_down.map(at => start.links[at].target)

  bundles = find_bundles(start.left, sources, lines) + find_bundles(start.right, targets, lines)
  order = order_links(bundles, lines.size)
  var straight = copy start
  rotate(edit straight.left, List.filled_by(order.size, row => (sources[order[row]], row)))
  rotate(edit straight.right, List.filled_by(order.size, row => (targets[order[row]], row)))
  straight
}
