import ./assembly { assemble }
import ./films { film, Sitting }
import ./stretch { Scan }

fn stretches_of(runs: [Text]) -> List<Stretch> {
  assemble(runs.map(text => Scan { name: text, signatures: film(text) }))
}

// The anchors before and after the first stretch.
fn anchors(runs: [Text]) -> List<Size?> {
  stretches = stretches_of(runs)
  Side.all.map(side => advise(stretches, 0, side).anchor_size)
}

test "an anchor reaches past blanks and repeats" {
  expect anchors(["123456"]) == [3, 3]
  expect anchors(["_123456__"]) == [4, 5]
  expect anchors(["9a123", "c123d"]) == [3, 4]
}

// Scans the first stretch's last frames again, as advised, and carries on with `rest`.
fn after_scanning(runs: [Text], rest: Str) -> List<Text> {
  size = anchors(runs)[1] else panic("the stretch has an anchor")
  stretches_of(runs + [runs[0].last_bytes(size) + rest]).map(it => films.text_of(it.signatures))
}

test "an anchor doesn't begin with the frames that its stretch ends with" {
  // 312312 is in one place, but a run that starts with it also fits on 312.
  expect anchors(["012312312"])[1] == 9
  expect after_scanning(["012312312"], "3az") == ["0123123123az"]
}

test "an end has no anchor if each one that's in one place would fit in two ways" {
  expect anchors(["123a123", "b23a123"])[1] is none
}

test "an anchor reaches past a neighbor that fits in two ways" {
  runs: List<Text> = ["0123123", "123123321_bz"]
  expect stretches_of(runs).size == 2
  expect anchors(runs)[1] == 7
  expect stretches_of([runs[1], runs[0], "0123123321_"]).size == 1
}

test "a stretch that's too short, or is all a repeat, has no anchor" {
  expect anchors(["1__2"]) == [none, none]
  expect anchors(["123", "a123", "b123"]) == [none, none]
}

test "a scan that repeats the anchor is joined, and one that starts a frame later isn't" (
  sitting: Sitting,
) {
  scanned = films.reel[sitting.from()..sitting.to()]
  stretches = stretches_of([sitting.scan()])
  side: Side = if sitting.is_backward { :before } else { :after }
  size = advise(stretches, 0, side).anchor_size else {
    expect scanned.bytes.count(c => c != '_') < 3
    return
  }

  expect stretches_of([sitting.scan(), films.reel[sitting.to() - size..]]).size == 1
  expect stretches_of([sitting.scan(), films.reel[sitting.to() - size + 1..]]).size == 2
}

fn neighbor(runs: [Text], side: Side) -> Neighbor? { advise(stretches_of(runs), 0, side).neighbor }

test "a short overlap suggests which ends meet" {
  expect neighbor(["1234", "3456"], :after) == Neighbor { stretch: 1, side: :before, shared: 2 }
  expect neighbor(["1234", "6543"], :after) == Neighbor { stretch: 1, side: :after, shared: 2 }
  expect neighbor(["3456", "1234"], :before) == Neighbor { stretch: 1, side: :after, shared: 2 }
  expect neighbor(["3456", "4321"], :before) == Neighbor { stretch: 1, side: :before, shared: 2 }
  expect neighbor(["1234", "4ab", "34c"], :after)?.stretch == 2
}

test "blanks, a tie, the other end and a piece from the middle suggest nothing" {
  expect neighbor(["123__", "__456"], :after) is none
  expect neighbor(["1234", "34a", "34b"], :after) is none
  expect neighbor(["1234", "3456"], :before) is none
  expect neighbor(["1234", "23"], each(Side.all)) is none
}
