// The lines of the listings that clients get. There, stretches, positions and frames count from 1.
import ./gaps { Side }
import ./images { Images }
import ./stretch { Stretch }

pub fn reel_lines(reel: Str, stretches: [Stretch], images: Images) -> List<Text> {
  var lines = List<Text>()
  for index, stretch in stretches {
    lines.push("STRETCH {index + 1} {stretch.signatures.size}")
    for run in stretch.runs {
      first = run.place.position_of(0)
      last = run.place.position_of(run.place.size - 1)
      lines.push("RUN {run.name} {first + 1} {last + 1}")
    }

    for position in 0..stretch.signatures.size {
      lines.push(position_line(reel, stretch, position, images))
    }
  }

  lines
}

fn position_line(reel: Str, stretch: Stretch, position: Size, images: Images) -> Text {
  :mark(mark) = stretch.signatures[position] else return "BLANK {position + 1}"
  best =
    images.sharpest(reel, stretch.runs, position) else return "MISSING {position + 1} {mark.hex(1)}"
  "IMAGE {position + 1} {mark.hex(1)} {best.run} {best.index + 1} {best.sharpness}"
}

pub fn gap_lines(stretches: [Stretch]) -> List<Text> {
  var lines = List<Text>()
  for index, stretch in stretches {
    for side in Side.all {
      end = "{index + 1} {side.word}"
      advice = gaps.advise(stretches, index, side)
      lines.push(match (advice.anchor_size, side) {
        (none, _) => "LOOSE {end}"
        (some(size), :before) => "SCAN {end} {size} 1"
        (some(size), :after) =>
          "SCAN {end} {stretch.signatures.size - size + 1} {stretch.signatures.size}"
      })

      if advice.neighbor is some(neighbor) {
        lines.push("NEAR {end} {neighbor.stretch + 1} {neighbor.side.word} {neighbor.shared}")
      }
    }
  }

  lines
}
