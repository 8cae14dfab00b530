import ./films { film }

// A stretch of `text` whose runs cover these ranges.
fn stretch_of(text: Str, ranges: [(Int, Int)]) -> Stretch {
  runs = ranges.map(((from, to)) => {
    PlacedRun { name: "{from}-{to}", place: Placement { start: from, size: to - from } }
  })

  Stretch { signatures: film(text), runs }
}

test "a stretch is unbroken if each run overlaps the rest by three marks, in whatever order" {
  expect stretch_of("_", [(0, 1)]).is_unbroken()
  expect stretch_of("1234567", [(3, 7), (0, 4), (1, 6)]).is_unbroken()
  expect stretch_of("1234567", [(0, 6), (1, 4), (3, 7)]).is_unbroken()
}

test "a stretch is broken where its runs share too little" {
  expect not stretch_of("123_456", [(0, 4), (3, 7)]).is_unbroken()
  expect not stretch_of("1___2", [(0, 4), (1, 5)]).is_unbroken()
  expect not stretch_of("12324", [(0, 4), (1, 5)]).is_unbroken()
  expect not stretch_of("123456", [(0, 3), (3, 6)]).is_unbroken()
  expect not stretch_of("123456", [(0, 6), (1, 3)]).is_unbroken()
}

test "a stretch is broken if it has a position that no run scanned" {
  expect not stretch_of("1234", [each((0, 3), (1, 4))]).is_unbroken()
  expect not stretch_of("1234567", [(0, 3), (4, 7)]).is_unbroken()
  expect not stretch_of(each("", "1"), []).is_unbroken()
}

test "a stretch is broken if a run sticks out of it" {
  expect not stretch_of("1234", [(0, 4), each((-1, 4), (1, 5))]).is_unbroken()
}
