import ./films { film }

fn frames_of(text: Str) -> List<Frame> {
  film(text).map(signature => Frame { signature, sharpness: 50 })
}

fn run_of(text: Str) -> Run { Run { volunteer: "ann", frames: frames_of(text) } }

fn Run.amend(self, left: Size, right: Size, text: Str) -> Run {
  @spliced(@splice_for(Amendment { left, right, frames: frames_of(text) }))
}

// Each frame's number and signature.
fn Run.text(self) -> Text {
  signatures = films.text_of(@frames.map(frame => frame.signature))
  List.filled_by(@frames.size, i => "{@number_at(i)}{signatures[i..i + 1]}").join(" ")
}

test "an amendment replaces, adds or removes frames, and the rest keep their numbers" {
  run = run_of("abc")
  expect run.text() == "1a 2b 3c"
  expect run.amend(1, 3, "xy").text() == "1a 4x 5y 3c"
  expect run.amend(1, 2, "_").text() == "1a 4_ 2b 3c"
  expect run.amend(1, 3, "").text() == "1a 3c"
  expect run.amend(0, 2, "x").text() == "4x 2b 3c"
  expect run.amend(3, 0, "x").text() == "1a 2b 3c 4x"
  expect run.amend(0, 0, "cb").text() == "4c 5b"
}

test "a removed frame's number is never used again" {
  run = run_of("abc").amend(3, 0, "d").amend(2, 0, "")
  expect run.amend(2, 0, "c").text() == "1a 2b 5c"
  expect run.amend(each(3, 4), 0, "c") fails Rejection.missing
}

test "left has to lie before right, whichever has the lower number" {
  run = run_of("abc").amend(0, 1, "x")
  expect run.amend(4, 2, "").text() == "4x 2b 3c"
  expect run.amend(each(1, 2, 4), 4, "y") fails Rejection.order
  expect run.amend(9, 9, "y") fails Rejection.missing
  expect run.amend(0, 0, "") fails Rejection.empty
}
