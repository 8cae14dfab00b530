// Compares the server with a model that knows where each run really is on a reel with no repeats,
// and never lines frames up.
import random
import server/scenarios
import ../films
import ../repeats { Span }
import ./steps { fetch_reply, files, image_line, restart, send, with_server }

with scenarios

// `sharpness` and `received` go by true position.
data ModelRun { name: Text, span: Span, sharpness: List<Int>, received: Set<Int> = Set() }

// The true positions of the run's frames, in the order that they were scanned.
fn ModelRun.positions(self) -> List<Int> {
  upward = List.filled_by(@span.to - @span.from, i => @span.from + i)
  if @span.is_backward { upward.reversed() } else { upward }
}

fn mark_at(position: Int) -> Text { films.reel[position..position + 1] }

fn image_at(position: Int, sharpness: Int) -> Text { "{mark_at(position)} at {sharpness}" }

// The runs that should be in one stretch with `run`.
fn joined_with(runs: [ModelRun], run: ModelRun) -> List<ModelRun> {
  var group: List<ModelRun> = [run], from = run.span.from, to = run.span.to
  for _ in runs {
    for other in runs {
      start = max(from, other.span.from)
      shared = films.reel[start..max(start, min(to, other.span.to))]
      if group.has(other) or not repeats.has_three_marks(shared) { continue }
      group.push(other)
      from = min(from, other.span.from)
      to = max(to, other.span.to)
    }
  }

  group
}

fn best_received(group: [ModelRun], position: Int) -> Int? {
  group.filter(run => run.received.has(position)).map(run => run.sharpness[position]).max()
}

fn is_wanted(runs: [ModelRun], run: ModelRun, position: Int) -> Bool {
  best = best_received(joined_with(runs, run), position)
  mark_at(position) != "_" and run.sharpness[position] > (best else -1)
}

fn wanted_reply(runs: [ModelRun], run: ModelRun) -> Text {
  var numbers = List<Text>()
  for index, position in run.positions() {
    if is_wanted(runs, run, position) { numbers.push("\n{index + 1}") }
  }

  "OK {numbers.size}{numbers.join("")}"
}

fn add_drawn_run(edit runs: List<ModelRun>, name: Str, edit rng: random.Rng) {
  from = rng.between(2, 12)
  span = Span { from, to: from + rng.between(1, 12), is_backward: rng.chance(0.5) }
  var sharpness = List<Int>()
  for _ in 0..films.reel.size { sharpness.push(rng.below(3)) }
  run = ModelRun { name, span, sharpness }
  runs.push(run)
  lines = run.positions().map(at => {
    if mark_at(at) == "_" { "blank\n" } else { "{mark_at(at)} {run.sharpness[at]}\n" }
  })

  expect send("ann", "RUN r {name} {lines.size}\n{lines.join("")}") == wanted_reply(runs, run)
}

// Sends about half of a run's images, whether or not they're wanted, and damages some.
fn send_drawn_images(edit runs: List<ModelRun>, at: Size, edit rng: random.Rng) {
  for index, position in runs[at].positions() {
    if mark_at(position) == "_" or rng.chance(0.5) { continue }
    image = image_at(position, runs[at].sharpness[position])
    sent = if rng.chance(0.2) { "x".repeat(image.size) } else { image }
    reply = send("ann", image_line("{runs[at].name} {index + 1} {mark_at(position)}", image) + sent)
    if not is_wanted(runs, runs[at], position) {
      expect reply == "OK unneeded"
    } else if sent != image {
      expect reply == "ERR checksum"
    } else {
      expect reply == "OK saved"
      runs[at].received.add(position)
    }
  }
}

// What REEL says of each of a run's frames, in the run's order, with each image fetched.
fn listed_frames(name: Str) -> List<Text> {
  stretch = send("bob", "REEL r\n")
      .split_text("STRETCH")
      .first_where(it => it.contains("RUN {name} "))
    else panic("{name} isn't listed")
  lines = stretch.lines()[1..].map(line => line.words().list())
  shown = lines.filter(words => words[0] != "RUN")
  ends = lines.first_where(words => words[1] == name) else panic("{name} isn't listed")
  first = ends[2].to_int() else panic("it's a number")
  last = ends[3].to_int() else panic("it's a number")
  upward = shown[min(first, last) - 1..max(first, last)].map(words => match words {
    ["IMAGE", _, mark, run, frame, sharpness] =>
      "{mark} {sharpness} {send("bob", "FETCH r {run} {frame}\n")}"
    ["MISSING", _, mark] => copy mark
    else => "_"
  })

  if first <= last { upward } else { upward.reversed() }
}

fn expected_frames(runs: [ModelRun], run: ModelRun) -> List<Text> {
  run.positions().map(position => {
    best = best_received(joined_with(runs, run), position) else return mark_at(position)
    "{mark_at(position)} {best} {fetch_reply(image_at(position, best))}"
  })
}

test "WANT, IMAGE, REEL and FETCH go by true positions, as runs come and go" (seed: u64) {
  set_time_limit(120s)
  with_server(() => {
    var rng = random.new(seed), runs = List<ModelRun>()
    for step in 0..12 {
      match if runs.size < 2 { 0 } else { rng.below(8) } {
        0 | 1 => add_drawn_run(edit runs, "run{step}", edit rng)
        2 => expect send("ann", "WITHDRAW r {runs.remove(rng.below(runs.size)).name}\n") == "OK"
        3 => restart()
        else => send_drawn_images(edit runs, rng.below(runs.size), edit rng)
      }

      for run in runs {
        expect send("bob", "WANT r {run.name}\n") == wanted_reply(runs, run)
      }
    }

    for run in runs { expect listed_frames(run.name) == expected_frames(runs, run) }

    // Runs that scanned a position as sharply have the same image, and so share its file.
    kept = runs.flat_map(run => run.received.map(at => image_at(at, run.sharpness[at])))
    expect files() == Set.of(kept).keys().sorted()
  })
}
