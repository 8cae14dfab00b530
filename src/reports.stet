// The lines of the listings that clients get. There, stretches and positions count from 1.
import ./ends { Side }
import ./gaps
import ./images { Choice, Images }
import ./loops { Loop }
import ./runs { NamedRun, Run, Runs }
import ./slips
import ./stretch { Stretch }

// Whether `lines` has each stretch in turn, and nothing else.
pub spec fn lists_reel(
  lines: [Text],
  reel: Str,
  stretches: [Stretch],
  saved: Runs,
  images: Images,
) -> Bool {
  lines.size == line_count(stretches) and every index, stretch in stretches {
    lists_stretch(
      lines[line_count(stretches[..index])..line_count(stretches[..=index])],
      reel,
      index,
      stretch,
      saved,
      images,
    )
  }
}

spec fn line_count(stretches: [Stretch]) -> Int {
  stretches.sum(stretch => 1 + stretch.runs.size + stretch.signatures.size)
}

// A stretch has a heading, a line for each run, and then one for each position, in order.
spec fn lists_stretch(
  lines: [Text],
  reel: Str,
  index: Int,
  stretch: Stretch,
  saved: Runs,
  images: Images,
) -> Bool {
  opaque
  lines.size == 1 + stretch.runs.size + stretch.signatures.size
    and lines[0] == "STRETCH {index + 1} {stretch.signatures.size}"
    and (every i, run in stretch.runs {
      lines[1 + i]
        == "RUN {run.name} {run.place.position(0) + 1} {run.place.position(run.place.size - 1) + 1}"
    })
    and every position in 0..stretch.signatures.size {
      shows(lines[1 + stretch.runs.size + position], reel, stretch, position, saved, images)
    }
}

// Whether `line` names the sharpest image for the position, or says why there's none.
spec fn shows(
  line: Str,
  reel: Str,
  stretch: Stretch,
  position: Int,
  saved: Runs,
  images: Images,
) -> Bool {
  opaque
  signature = stretch.signatures.get(position) else return false
  :mark(mark) = signature else return line == "BLANK {position + 1}"
  if not images.has_as_sharp(saved, reel, stretch.runs, position, 0) {
    return line == "MISSING {position + 1} {mark.hex(1)}"
  }

  any best: Choice {
    images.is_sharpest(saved, reel, stretch.runs, position, best)
      and line == "IMAGE {position + 1} {mark.hex(1)} {best.run} {best.number} {best.sharpness}"
  }
}

pub fn reel_lines(reel: Str, stretches: [Stretch], saved: Runs, images: Images) -> List<Text> {
  claim lists_reel(result, reel, stretches, saved, images)

  var lines = List<Text>()
  for index, stretch in stretches {
    invariant lists_reel(lines, reel, stretches[..index], saved, images)

    lines.append(stretch_lines(reel, index, stretch, saved, images))
  }

  lines
}

fn stretch_lines(
  reel: Str,
  index: Size,
  stretch: Stretch,
  saved: Runs,
  images: Images,
) -> List<Text> {
  claim lists_stretch(result, reel, index, stretch, saved, images)

  var lines: List<Text> = ["STRETCH {index + 1} {stretch.signatures.size}"]
  for run in stretch.runs {
    first = run.place.position_of(0)
    last = run.place.position_of(run.place.size - 1)
    lines.push("RUN {run.name} {first + 1} {last + 1}")
  }

  for position in 0..stretch.signatures.size {
    lines.push(position_line(reel, stretch, position, saved, images))
  }

  lines
}

fn position_line(reel: Str, stretch: Stretch, position: Size, saved: Runs, images: Images) -> Text {
  claim shows(result, reel, stretch, position, saved, images)

  :mark(mark) = stretch.signatures[position] else return "BLANK {position + 1}"
  best = images.sharpest(saved, reel, stretch.runs, position)
    else return "MISSING {position + 1} {mark.hex(1)}"
  "IMAGE {position + 1} {mark.hex(1)} {best.run} {best.number} {best.sharpness}"
}

// Whether `lines` ends with a LOOP line for each of `pairs`, and has no other.
spec fn warns_of(lines: [Text], pairs: [Loop]) -> Bool {
  start = lines.size - pairs.size
  start >= 0
    and (every line in lines[..start] { not line.starts_with("LOOP") })
    and every i, pair in pairs {
      lines[start + i] == "LOOP {pair.earlier + 1} {pair.later + 1}"
    }
}

pub fn gap_lines(stretches: [Stretch]) -> List<Text> {
  claim any pairs: List<Loop> {
    loops.is_loop_list(pairs, stretches) and warns_of(result, pairs)
  }

  found = loops.find_loops(stretches)
  advice_lines(stretches) + found.map(pair => "LOOP {pair.earlier + 1} {pair.later + 1}")
}

fn advice_lines(stretches: [Stretch]) -> List<Text> {
  claim every line in result { not line.starts_with("LOOP") }

  var lines = List<Text>()
  for index, stretch in stretches {
    for side in Side.all {
      end = "{index + 1} {side.word}"
      advice = gaps.advise(stretches, index, side)
      lines.push(match (advice.anchor_size, side) {
        (none, _) => "LOOSE {end}"
        (some(size), :before) => "SCAN {end} {size} 1"
        (some(size), :after) =>
          "SCAN {end} {stretch.signatures.size - size + 1} {stretch.signatures.size}"
      })

      if advice.neighbor is some(neighbor) {
        lines.push("NEAR {end} {neighbor.stretch + 1} {neighbor.side.word} {neighbor.shared}")
      }
    }
  }

  lines
}

pub fn frame_lines(run: Run) -> List<Text> {
  List.filled_by(run.frames.size, index => match run.frames[index].signature {
    :blank => "{run.number_at(index)} blank"
    :mark(mark) => "{run.number_at(index)} {mark.hex(1)} {run.frames[index].sharpness}"
  })
}

pub fn slip_lines(run: Run, others: [NamedRun]) -> List<Text> {
  slips.find_differences(run.signatures(), others.map(other => other.run.signatures()))
    .map(found => {
      other = others[found.other]
      "DIFFER {run.number_at(found.index)} {other.name} {other.run.number_at(found.other_index)}"
    })
}
