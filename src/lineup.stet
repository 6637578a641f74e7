// Lines up links so that each of some overlapping bundles of them is unbroken.

// The places from `start` up to but not including `end`.
pub type Span { start: Int, end: Int }

pub fn Span.around(places: [Int]) -> Span {
  (some(first), some(last)) = (places.min(), places.max()) else panic("there's at least one place")
  Span { start: first, end: last + 1 }
}

pub fn Span.contains(self, other: Span) -> Bool { @start <= other.start and other.end <= @end }

// A row of blocks, each with the links that no bundle has told apart yet. A block has a place for
// each of its links, which may take them in any order. The row grows at both ends.
pub type Lineup { whole: Span, blocks: List<Span>, block_of: Map<Size, Size> }

pub fn Lineup.new(bundle: [Size]) -> Lineup {
  whole = Span { start: 0, end: bundle.size }
  var lineup = Lineup { whole, blocks: [], block_of: Map() }
  lineup.add_block(bundle, 0)
  lineup
}

// Adds a bundle that overlaps an earlier one, or returns none if they can't all be unbroken.
pub fn Lineup.joined_by(take self, bundle: [Size]) -> Lineup? {
  @extend(bundle)

  // The bundle has to have the end of one block, the start of a later one, and all that's between.
  parts = @parts_of(bundle)
  (first, last) = (parts[0], parts[parts.size - 1])
  (upper, lower) = (@block_of[first[0]], @block_of[last[0]])
  start = @blocks[upper].end - first.size
  end = @blocks[lower].start + last.size
  if end - start != bundle.size { return none }

  @blocks[upper].end = start
  @add_block(first, start)
  @blocks[lower].start = end
  @add_block(last, end - last.size)
  self
}

// Puts a bundle's new links at the bottom if its others can reach there, and otherwise at the top.
fn Lineup.extend(edit self, bundle: [Size]) {
  added = bundle.filter(link => not @block_of.has(link))
  if added.is_empty() { return }
  placed = bundle.filter(link => @block_of.has(link))
  parts = @parts_of(placed)
  if @block(parts[0][0]).end - parts[0].size + placed.size == @whole.end {
    @add_block(added, @whole.end)
    @whole.end += added.size
  } else {
    @whole.start -= added.size
    @add_block(added, @whole.start)
  }
}

fn Lineup.block(self, link: Size) -> Span { @blocks[@block_of[link]] }

// Groups links by their blocks, from the top down.
fn Lineup.parts_of(self, links: [Size]) -> List<List<Size>> {
  links.group_by(link => @block_of[link]).values().sorted_by(part => @block(part[0]).start)
}

fn Lineup.add_block(edit self, links: [Size], start: Int) {
  for link in links { @block_of[link] = @blocks.size }
  @blocks.push(Span { start, end: start + links.size })
}

// Returns where each link's block starts.
pub fn Lineup.places(self) -> Map<Size, Int> {
  Map.of(@block_of.keys(), link => (link, @block(link).start))
}
