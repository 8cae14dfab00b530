// Compares amendments with a model that keeps each frame's number and image with the frame. To
// learn where its frames lie, it sends its runs as they stand to a new reel.
import random
import server/scenarios
import ../films
import ./steps { fetch_reply, files, frame_lines, listing, restart, send, send_image, with_server }

with scenarios

data KeptFrame { number: Int, mark: Char, sharpness: Int, image: Text? = none }
data KeptRun { name: Text, frames: List<KeptFrame> = [], highest: Int = 0 }

fn lines_of(frames: [KeptFrame]) -> Text {
  frames.map(frame => frame_lines("{frame.mark}", frame.sharpness)).join("")
}

// The frames of `film`, numbered as the run's next ones.
fn KeptRun.draw_frames(self, film: Str, edit rng: random.Rng) -> List<KeptFrame> {
  var frames = List<KeptFrame>()
  for i, mark in film.char_list() {
    frames.push(KeptFrame { number: @highest + 1 + i, mark, sharpness: rng.below(2) })
  }

  frames
}

// It has repeats, so an amendment can put other runs' joins in doubt.
const repeating_film = "12345_6123789a987"

fn draw_film(edit rng: random.Rng, low: Int, high: Int) -> Text {
  film = repeating_film[rng.below(repeating_film.size)..].first_bytes(rng.between(low, high))
  if rng.chance(0.3) { films.backward(film) } else { film }
}

fn KeptRun.amend_somehow(edit self, edit rng: random.Rng) {
  from = rng.between(0, @frames.size)
  to = min(from + rng.below(3), @frames.size)
  frames = @draw_frames(draw_film(edit rng, 0, 2), edit rng)
  left = if from == 0 { 0 } else { @frames[from - 1].number }
  right = if to == @frames.size { 0 } else { @frames[to].number }
  reply = send("ann", "AMEND r {@name} {left} {right} {frames.size}\n{lines_of(frames)}")
  if to - from == @frames.size and frames.is_empty() {
    expect reply == "ERR empty"
    return
  }

  expect reply == send("bob", "WANT r {@name}\n")
  if lines_of(frames) == lines_of(@frames[from..to]) { return }
  @frames = @frames[..from] + frames + @frames[to..]
  @highest += frames.size
}

// Sends about half of the images that are wanted. No two are alike.
fn KeptRun.send_some_images(edit self, edit rng: random.Rng) {
  wanted = send("ann", "WANT r {@name}\n")
  name = copy @name
  for edit frame in @frames {
    if not wanted.lines().has("{frame.number}") or rng.chance(0.5) { continue }
    image = "scan of {name} {frame.number}"
    expect send_image("ann", "{name} {frame.number} {frame.mark}", image) == "OK saved"
    frame.image = image
  }
}

// Each run that has a frame at a position, with that frame. `layout` has the stretch's RUN lines.
fn frames_at(runs: [KeptRun], layout: [Text], position: Int) -> List<(Text, KeptFrame)> {
  layout.filter_map(line => {
    ["RUN", name, first, last] = line.words().list() else return none
    run = try runs.first_where(run => run.name == name)
    (from, to) = (try first.to_int(), try last.to_int())
    (
      copy run.name,
      copy try run.frames.get(if from <= to { position - from } else { from - position }),
    )
  })
}

// REEL has the stretches of a new reel, and each position has the sharpest image of a frame there.
fn check_reel(runs: [KeptRun], new_reel: Str) {
  for run in runs {
    _ = send("bob", "RUN {new_reel} {run.name} {run.frames.size}\n{lines_of(run.frames)}")
  }

  lines = send("bob", "REEL r\n").lines().map(line => copy line)
  fresh = send("bob", "REEL {new_reel}\n").lines().map(line => copy line)
  expect lines.size == fresh.size
  var layout = List<Text>(), wanted = Set<(Text, Int)>()
  for i, line in fresh {
    if line.starts_with("STRETCH") { layout.clear() }
    ["MISSING", position, mark] = line.words().list() else {
      expect lines[i] == line
      layout.push(line)
      continue
    }

    here = frames_at(runs, layout, position.to_int() else panic("it's a number"))
    received = here.filter(((_, frame)) => frame.image is not none)
    best = received.map(((_, frame)) => frame.sharpness).max() else -1
    choices = received.map(((name, frame)) => {
      "IMAGE {position} {mark} {name} {frame.number} {frame.sharpness}"
    })

    expect if best < 0 {
      lines[i] == line
    } else {
      choices.has(lines[i]) and lines[i].ends_with(" {best}")
    }

    for (name, frame) in here {
      if frame.sharpness > best { wanted.add((name, frame.number)) }
    }
  }

  for run in runs {
    numbers = run.frames.map(frame => frame.number).filter(number => wanted.has((run.name, number)))
    expect send("bob", "WANT r {run.name}\n") == listing(numbers)
  }
}

fn KeptRun.check_frames(self) {
  lines = @frames.map(frame => "{frame.number} {lines_of([frame]).trim_end()}")
  expect send("bob", "FRAMES r {@name}\n") == listing(lines)
  for number in 1..=@highest + 1 {
    image = @frames.first_where(frame => frame.number == number)?.image
    expect send("bob", "FETCH r {@name} {number}\n")
      == (image.map(it => fetch_reply(it)) else "ERR missing")
  }
}

test "an amended reel is as if it had been sent that way, and each frame has its own image" (
  seed: u64,
) {
  set_time_limit(120s)
  with_server(() => {
    var rng = random.new(seed), runs = List<KeptRun>()
    for name in ["z", "x", "y"] {
      frames = KeptRun { name }.draw_frames(draw_film(edit rng, 4, 10), edit rng)
      _ = send("ann", "RUN r {name} {frames.size}\n{lines_of(frames)}")
      runs.push(KeptRun { name, frames, highest: frames.size })
    }

    for step in 0..6 {
      at = rng.below(runs.size)
      runs[at].send_some_images(edit rng)
      runs[at].amend_somehow(edit rng)
      if rng.chance(0.1) { restart() }
      check_reel(runs, "new{step}")
      kept = runs.flat_map(run => run.frames.filter_map(frame => frame.image))
      expect files() == kept.sorted()
    }

    for run in runs { run.check_frames() }
  })
}
