import ./assembly { assemble }
import ./films { film, Sitting }
import ./stretch { Scan }

fn stretches_of(runs: [Text]) -> List<Stretch> {
  assemble(runs.map(text => Scan { name: text, signatures: film(text) }))
}

// The anchors before and after the first stretch.
fn anchors(runs: [Text]) -> List<Size?> {
  stretches = stretches_of(runs)
  Side.all.map(side => anchor_size(stretches[0], side, stretches))
}

test "an anchor reaches past blanks and repeats" {
  expect anchors(["123456"]) == [3, 3]
  expect anchors(["_123456__"]) == [4, 5]
  expect anchors(["9a123", "c123d"]) == [3, 4]
}

test "a stretch that's too short, or is all a repeat, has no anchor" {
  expect anchors(["1__2"]) == [none, none]
  expect anchors(["123", "a123", "b123"]) == [none, none]
}

test "a scan that repeats the anchor is joined, and one that starts a frame later isn't" (
  sitting: Sitting,
) {
  scanned = films.reel[sitting.from()..sitting.to()]
  stretches = stretches_of([sitting.scan()])
  side: Side = if sitting.is_backward { :before } else { :after }
  size = anchor_size(stretches[0], side, stretches) else {
    expect scanned.bytes.count(c => c != '_') < 3
    return
  }

  expect stretches_of([sitting.scan(), films.reel[sitting.to() - size..]]).size == 1
  expect stretches_of([sitting.scan(), films.reel[sitting.to() - size + 1..]]).size == 2
}

fn neighbor(runs: [Text], side: Side) -> Neighbor? { likely_neighbor(stretches_of(runs), 0, side) }

test "a short overlap suggests which ends meet" {
  expect neighbor(["1234", "3456"], :after) == Neighbor { stretch: 1, side: :before, shared: 2 }
  expect neighbor(["1234", "6543"], :after) == Neighbor { stretch: 1, side: :after, shared: 2 }
  expect neighbor(["3456", "1234"], :before) == Neighbor { stretch: 1, side: :after, shared: 2 }
  expect neighbor(["3456", "4321"], :before) == Neighbor { stretch: 1, side: :before, shared: 2 }
  expect neighbor(["1234", "4ab", "34c"], :after)?.stretch == 2
}

test "blanks, a tie, the other end and a piece from the middle suggest nothing" {
  expect neighbor(["123__", "__456"], :after) is none
  expect neighbor(["1234", "34a", "34b"], :after) is none
  expect neighbor(["1234", "3456"], :before) is none
  expect neighbor(["1234", "23"], each(Side.all)) is none
}
