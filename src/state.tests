import sha256
import system { FakeDisk }
import ./films { film }
import ./reports

fn run_of(size: Size) -> Run {
  Run { volunteer: "ann", frames: List.filled(size, frames.blank_frame) }
}

fn State.add(edit self, name: Name, run: Run) {
  plan = @plan_run("r", name, run) else return
  stretches = plan.scans.map(scan => Stretch.of_run(scan.name, scan.signatures))
  expect @apply(Assembled { plan, stretches }) is :applied([])
}

test "a reel has room for 100,000 frames" {
  var state = State {}
  for i in 0..5 { state.add("run{i}", run_of(20_000)) }
  expect state.add("more", run_of(1)) fails Rejection.full
  state.add("run0", run_of(20_000))
}

test "a reel has room for 500 runs" {
  var state = State {}
  for i in 0..500 { state.add("run{i}", run_of(1)) }
  expect state.add("more", run_of(1)) fails Rejection.full
}

test "a plan is refused once another has been applied" {
  var state = State {}
  stale = state.plan_run("r", "one", run_of(1)) else panic("the run is new")
  state.add("two", run_of(1))
  expect state.apply(stale.assembled()) is :stale
}

test "the stored rule notices a run that's left out, doubled, cut short or altered" {
  var state = State {}
  plan = state.plan_run("r", "one", run_of(2)) else panic("the run is new")
  good = Stretch.of_run("one", [:blank, :blank])
  short = Stretch.of_run("one", [:blank])
  altered = Stretch.of_run("one", [:blank, :mark(1)])
  choices: List<List<Stretch>> = [[good], [], [good, good], [short], [altered]]
  stretches = choices[each(0..choices.size)]
  expect state.apply(Assembled { plan, stretches }) is :applied([])
  expect state.places_every_run("r") == (stretches == [good])
}

// ## The store's rules
// The commands never break these, so nothing else would notice if one let a bad change through.

// The name of the rule that refuses this edit, if any does.
fn rule_broken_by(before: State, make_edit: fn(edit State) fails Rejection) -> Text? {
  var after = copy before, tx = saved_state.fake_tx("", Moment.epoch())
  make_edit(edit after)
  saved_state.run_rules(before, after, edit tx)
  tx.broken_rule.map(rule => "{rule.text()}")
}

fn run_from(text: Str) -> Run {
  Run { volunteer: "ann", frames: film(text).map(signature => Frame { signature, sharpness: 50 }) }
}

// Adds a run that's named by its frames, and saves these stretches with it.
fn State.add_with(edit self, text: Name, stretches: [Stretch]) {
  plan = @plan_run("r", text, run_from(text)) else panic("the run is new")
  expect @apply(Assembled { plan, stretches }) is :applied([])
}

fn state_with(text: Name) -> State {
  var state = State {}
  state.add(text, run_from(text))
  state
}

// A stretch of `text`, with each run at the given start.
fn stretch_of(text: Str, starts: [(Text, Int)]) -> Stretch {
  runs =
    starts.map(((name, start)) => PlacedRun { name, place: Placement { start, size: name.size } })
  Stretch { signatures: film(text), runs }
}

const unbroken = "a stretch's runs cover it, and overlap by enough"

test "the store refuses a join on a blank, on too little or on nothing" {
  (text, second, start, is_good) = each(
    ("123_4", "123_4", 0, true),
    ("123_456", "_456", 3, false),
    ("123_456", "23_456", 1, false),
    ("123_456", "456", 4, false),
    ("123_9456", "456", 5, false),
  )

  joined = stretch_of(text, [("123_", 0), (second, start)])
  broken = rule_broken_by(state_with("123_"), state => state.add_with(second, [joined]))
  expect broken == if is_good { none } else { unbroken }
}

test "the store refuses a position that no run scanned" {
  padded = each(stretch_of("1239", [("123", 0)]), stretch_of("_123", [("123", 1)]))
  expect rule_broken_by(State {}, state => state.add_with("123", [padded])) == unbroken
}

const fixed = "a run keeps its volunteer, and a number its frame"

test "the store refuses a run that's in no stretch, or has been changed" {
  state = state_with("123")
  expect rule_broken_by(state, after => after.runs.put(("r", "456"), run_from("456")))
    == "each run is whole and in order in one stretch"
  taken = Run { ..run_from("123"), volunteer: "bob" }
  expect rule_broken_by(state, after => after.runs.put(("r", "123"), taken)) == fixed
}

test "the store refuses a number that's given to another frame, or that could be again" {
  state = state_with("123")
  duller = Run {
    volunteer: "ann",
    frames: run_from("123").frames.map(frame => Frame { ..frame, sharpness: 1 }),
  }

  changed = each(run_from("124"), run_from("12"), run_from("0123"), duller)
  expect rule_broken_by(state, after => after.runs.put(("r", "123"), changed)) == fixed
}

fn image_of(sharpness: frames.Sharpness) -> Image {
  Image { sharpness, file: image_files.save(".", "scan", sha256.sha256("scan")) }
}

test "the store refuses an image that isn't of a listed frame, or has another sharpness"
    with Fs, Disk, FileInfo, FileControl = FakeDisk.new() {
  (run, number, sharpness, is_good) = each(
    ("1_3", 3, 50, true),
    ("1_3", 3, 51, false),
    ("1_3", 2, 50, false),
    ("1_3", 4, 50, false),
    ("other", 3, 50, false),
  )

  image = image_of(u16(sharpness))
  broken = rule_broken_by(state_with("1_3"), state => state.images.add("r", run, number, image))
  expect broken == if is_good { none } else { "an image is as sharp as its frame was listed" }
}

test "the store refuses to drop an image while its frame is there"
    with Fs, Disk, FileInfo, FileControl = FakeDisk.new() {
  var state = state_with("123")
  state.images.add("r", "123", 1, image_of(50))
  expect rule_broken_by(state, after => { _ = after.images.remove_run("r", "123") })
    == "an image is kept as long as its frame is"
}

// ## Numbers

test "frames are wanted, and their images taken and listed, by number and not by index"
    with Fs, Disk, FileInfo, FileControl = FakeDisk.new() {
  var state = State {}
  state.add("one", run_from("bc")
    .spliced(runs.Splice { from: 0, to: 0, frames: run_from("a").frames }))
  expect state.wanted_frames("r", "one") == [3, 1, 2]

  offer = Offer {
    volunteer: "ann",
    reel: "r",
    run: "one",
    serial: 1,
    number: 3,
    signature: :mark(0xa),
  }

  expect state.add_image(offer, image_of(50).file)
  expect state.wanted_frames("r", "one") == [1, 2]
  lines = reports.reel_lines("r", state.stretches("r"), state.runs, state.images)
  expect lines[2..] == ["IMAGE 1 a one 3 50", "MISSING 2 b", "MISSING 3 c"]
}

// ## Amending

fn State.plan_between(self, name: Name, left: Size, right: Size, run: Run) -> Plan {
  amendment = Amendment { left, right, frames: run.frames }
  @plan_amendment("ann", "r", name, @serial("r", name), amendment)
    else panic("the frames are different")
}

test "an amendment has to leave both its run and its reel within their limits" {
  var state = State {}
  for i in 0..4 { state.add("run{i}", run_of(20_000)) }
  state.add("short", run_of(19_998))
  expect state.plan_between("run0", 1, 2, run_of(1)) fails Rejection.full
  state.add("single", run_of(1))
  _ = state.plan_between("single", 1, 0, run_of(1))
  expect state.plan_between("single", 1, 0, run_of(2)) fails Rejection.full
}

test "images that arrive while an amendment is assembled stay or go with their frames"
    with Fs, Disk, FileInfo, FileControl = FakeDisk.new() {
  var state = state_with("123")
  assembled = state.plan_between("123", 1, 3, run_from("f")).assembled()
  for number in 1..=3 { state.images.add("r", "123", number, image_of(50)) }
  expect rule_broken_by(state, after => { expect after.apply(assembled) is :applied(_) }) is none
  expect state.apply(assembled) == :applied([sha256.sha256("scan")])
  expect [1, 2, 3, 4].filter(number => state.images.file("r", "123", number) is not none) == [1, 3]
  expect state.apply(assembled) is :stale
}

// ## Files

test "a file is needed until the last image that's in it has gone, in whichever reel"
    with Fs, Disk, FileInfo, FileControl = FakeDisk.new() {
  var held = Images()
  image = image_of(50)
  for (reel, number) in [("r", 1), ("r", 2), ("s", 1)] { held.add(reel, "one", number, image) }
  expect not held.needs_file(sha256.sha256("another scan"))

  _ = held.remove("r", "one", 1)
  expect held.needs_file(image.file.checksum)
  _ = held.remove_run("r", "one")
  expect held.needs_file(image.file.checksum)
  _ = held.remove_run("s", "one")
  expect not held.needs_file(image.file.checksum)
}

// ## Usage

test "usage follows a reel's runs as they come and go" {
  var state = state_with("12345")
  plan = state.plan_run("r", "x", run_from("3456")) else panic("the run is new")
  _ = state.apply(plan.assembled())
  expect state.usage() == Usage {
    reels: 1,
    runs: 2,
    frames: 9,
    positions: 6,
    images: 0,
    longest_run: 5,
    longest_names: 6,
  }

  _ = state.apply(state.plan_withdrawal("ann", "r", "12345").assembled())
  expect state.usage() == Usage {
    reels: 1,
    runs: 1,
    frames: 4,
    positions: 4,
    images: 0,
    longest_run: 4,
    longest_names: 2,
  }
}
