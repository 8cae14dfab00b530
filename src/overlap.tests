import ./films { film }

fn join(first: Str, second: Str, others: [Str] = []) -> Placement? {
  pieces = [film(first), film(second)] + others.map(other => film(other))
  find_join(film(first), film(second), pieces.map(piece => Stretch.of_run("", piece)))
}

fn forward(start: Int, size: Size) -> Placement { Placement { start, size } }

fn backward(start: Int, size: Size) -> Placement { Placement { start, size, is_backward: true } }

test "a run joins at either end, inside or around, whichever way it was wound" {
  expect join("12345", "34567") == forward(2, 5)
  expect join("34567", "12345") == forward(-2, 5)
  expect join("12345", "76543") == backward(2, 5)
  expect join("12345", "432") == backward(1, 3)
  expect join("234", "12345") == forward(-1, 5)
}

test "an overlap needs three different marks" {
  expect join("1234", "3456") is none
  expect join("1______", "______2") is none
  expect join("1_2__3_", "_2__3_4") is none
  expect join("12333", "23334") is none
  expect join("01_2__3", "1_2__34") == forward(1, 7)
}

test "every frame of the overlap has to match, even a blank" {
  expect join("123456", "234a67") is none
  expect join("1234_6", "234567") is none
  expect join("1234_6", "2346") is none
}

test "an overlap that fits in two places joins nothing" {
  expect join("123a123", "123") is none
  expect join("123a123", "123b") is none
  expect join("123a321", "123") is none
  expect join("a12321", "12321b") is none    // It reads the same both ways.
  expect join("123a456", "456b123") is none  // Either could come first.
}

test "an overlap that another run saw somewhere else joins nothing" {
  expect join("a123", "123b", [each("c123", "123c", "c321", "_123b")]) is none
  expect join("123", "123", ["a123", "b123"]) is none
}

test "other runs of the same place don't get in the way" {
  expect join("a123", "123b", ["123", "cb321", "9a123b", "e12"]) == forward(1, 4)
}

test "a longer overlap gets past a repeat" {
  expect join("9a123", "a123b", ["c123d"]) == forward(1, 5)
}
