import random
import ./films { backward, film }
import ./repeats

fn rows_of(run: Str, other: Str) -> List<Text> {
  Index(film(run)).unique_rows(film(other)).map(row => copy other[row.start..][..row.place.size])
}

test "a row is extended as far as the runs agree, in either direction" {
  expect rows_of("a12_3b45", "c12_3d54") == ["12_3", "54"]
  expect rows_of("123", "456") == []
}

test "a row doesn't count if either run has it twice, or it reads the same both ways" {
  twice = each("a123b123c", "a123b321c", "12321")
  expect rows_of(twice, "d123e") == []
  expect rows_of("d123e", twice) == []
  expect rows_of("a12321b", "c12321d") == []
}

// Tries every pair of places, and shares nothing with the index.
fn plain_rows(run: Str, other: Str) -> List<Row> {
  var rows = List<Row>()
  for is_backward in [false, true] {
    own = if is_backward { backward(run) } else { copy run }
    for i in 0..own.size {
      for j in 0..other.size {
        if i > 0 and j > 0 and own[i - 1] == other[j - 1] { continue }
        row = own[i..].common_prefix(other[j..])
        if repeats.times_on(run, row) != 1 or repeats.times_on(other, row) != 1 { continue }
        start = if is_backward { run.size - i - row.size } else { i }
        rows.push(Row { start: j, place: Placement { start, size: row.size, is_backward } })
      }
    }
  }

  rows.sorted_by(row => row.place.start)
}

fn draw_run(edit rng: random.Rng, marks: Str) -> Text {
  var run = ""
  for _ in 0..rng.between(1, 25) { run.push(marks[rng.below(marks.size)]) }
  run
}

test "the rows are those that a plain search of the text finds" (seed: u64) {
  var rng = random.new(seed)
  marks = "_12345".first_bytes(rng.between(1, 6))
  run = draw_run(edit rng, marks)
  other = draw_run(edit rng, marks)
  expect Index(film(run)).unique_rows(film(other)) == plain_rows(run, other)
}
