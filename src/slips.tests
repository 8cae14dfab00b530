import random
import ./films { backward, film }
import ./repeats

fn differences_of(run: Str, others: [Text]) -> List<(Int, Int, Int)> {
  find_differences(film(run), others.map(other => film(other)))
    .map(found => (found.index, found.other, found.other_index))
}

// The frames that come one after another from `from`, by steps of 1 or -1.
fn onward(text: Str, from: Int, step: Int) -> Text {
  if step == 1 { text[from..] } else { backward(text[..from + 1]) }
}

// Whether the two frames disagree, and are next to a row that counts.
fn is_difference(run: Str, i: Int, other: Str, j: Int) -> Bool {
  run[i] != other[j] and [(1, 1), (1, -1), (-1, 1), (-1, -1)].any(((step, other_step)) => {
    own = onward(run, i + step, step)
    row = own.common_prefix(onward(other, j + other_step, other_step))
    repeats.has_three_marks(row)
      and repeats.times_on(run, row) == 1
      and repeats.times_on(other, row) == 1
  })
}

// Misreads, skips or doubles a frame.
fn with_slip(edit rng: random.Rng, run: Str) -> Text {
  at = rng.below(run.size)
  slip = match rng.below(3) {
    0 => "1_z"[rng.below(3)..].first_bytes(1)
    1 => ""
    else => run[at..at + 1].repeat(2)
  }

  "{run[..at]}{slip}{run[at + 1..]}"
}

test "the differences are those that trying every two frames finds, in order" (seed: u64) {
  var rng = random.new(seed), runs = List<Text>(), expected = List<(Int, Int, Int)>()
  world = repeats.World { reel: repeats.draw_reel(edit rng), spans: [] }
  for span in repeats.draw_spans(edit rng, world.reel) {
    runs.push(with_slip(edit rng, world.text(span)))
  }

  run = with_slip(edit rng, world.reel)
  for i in 0..run.size {
    for at, other in runs {
      for j in 0..other.size {
        if is_difference(run, i, other, j) { expected.push((i, at, j)) }
      }
    }
  }

  expect differences_of(run, runs) == expected
}

test "a misread frame is named wherever it is in a long overlap, and no other is" {
  reel = "0123456789abcdef"
  at = each(0..reel.size)
  misread = "{reel[..at]}z{reel[at + 1..]}"
  expect differences_of(misread, [copy reel, backward(reel)]) == [(at, 0, at), (at, 1, 15 - at)]
}
