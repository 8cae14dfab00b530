// Finds the rows of frames that one run shares with others. The time that it takes grows with the
// runs' sizes, and not with how alike their frames are.
import ./frames { Signature }
import ./placement { Placement }

// A row that begins at index `start` of the other run, and lies at `place` along the indexed one.
pub data Row { start: Size, place: Placement }

// A suffix automaton of a run that's read forward and then backward. There's a none between the two
// readings, so that no row spans them. Following a row's frames from the first node leads to the
// node for all the rows that end in the same places.
pub type Index { run_size: Size, nodes: List<Node> }

data Node {
  longest: Size,  // The size of its longest row.
  link: Size?,    // The node that its rows come to, as frames are dropped from their start.
  next: Map<Signature?, Size> = Map(),
  is_repeated: Bool = false,
}

pub fn Index.new(run: [Signature]) -> Index {
  var index = Index { run_size: run.size, nodes: [Node { longest: 0, link: none }] }, last: Size = 0
  for signature in run { last = index.extend(last, signature) }
  last = index.extend(last, none)
  for _, signature in reverse run { last = index.extend(last, signature) }
  for at in 0..index.nodes.size {
    if index.nodes[at].link is some(link) { index.nodes[link].is_repeated = true }
  }

  index
}

// `last` is the node for all that has been read. Returns the node for that and one more frame.
fn Index.extend(edit self, last: Size, signature: Signature?) -> Size {
  added = @nodes.size
  @nodes.push(Node { longest: @nodes[last].longest + 1, link: 0 })
  var shorter: Size? = last
  while shorter is some(at) {
    if @nodes[at].next.has(signature) {
      @nodes[added].link = @split(at, signature)
      break
    }

    @nodes[at].next[signature] = added
    shorter = @nodes[at].link
  }

  added
}

// Returns a node whose longest row is that of the node `from`, followed by `signature`.
fn Index.split(edit self, from: Size, signature: Signature?) -> Size {
  whole = @nodes[from].next.get(signature) else panic("the row has been read before")
  longest = @nodes[from].longest + 1
  if @nodes[whole].longest == longest { return whole }

  part = @nodes.size
  @nodes.push(Node { ..@nodes[whole], longest })
  @nodes[whole].link = part
  var shorter: Size? = from
  while shorter is some(at) and @nodes[at].next.get(signature) == whole {
    @nodes[at].next[signature] = part
    shorter = @nodes[at].link
  }

  part
}

// The rows that both runs have, each extended as far as they agree, which are in just one place in
// each run, counting both directions.
pub fn Index.unique_rows(self, other: [Signature]) -> List<Row> {
  // If `other` has a row twice, its second place is in another of these, which covers the first.
  rows = @rows_seen_once(other).sorted_by(row => (row.place.start, -row.place.size))
  var kept = List<Row>(), reach = 0
  for at, row in rows {
    if row.place.end() <= reach { continue }
    reach = row.place.end()
    has_twin = rows.get(at + 1) is some(next)
      and next.place.start == row.place.start
      and next.place.end() == reach
    if not has_twin { kept.push(row) }
  }

  kept
}

// The same, but `other` may have them any number of times.
fn Index.rows_seen_once(self, other: [Signature]) -> List<Row> {
  // `size` and `at` are for the longest row that the run has, of those that end at `other[last]`.
  var rows = List<Row>(), size: Size = 0, at: Size = 0
  for last, signature in other {
    while not @nodes[at].next.has(signature) and @nodes[at].link is some(link) {
      at = link
      size = @nodes[at].longest
    }

    at = @nodes[at].next.get(signature) else continue
    size += 1
    node = @nodes[at]
    goes_on = other.get(last + 1) is some(following) and node.next.has(following)
    if node.is_repeated or goes_on { continue }

    // A node that isn't repeated has the row of everything that was read up to there.
    is_backward = node.longest > @run_size
    start = if is_backward { 2 * @run_size + 1 - node.longest } else { node.longest - size }
    rows.push(Row { start: last + 1 - size, place: Placement { start, size, is_backward } })
  }

  rows
}
