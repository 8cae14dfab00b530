// The lines of the listings that clients get. There, stretches, positions and frames count from 1.
import ./stretch { Stretch }

pub fn reel_lines(stretches: [Stretch]) -> List<Text> {
  var lines = List<Text>()
  for index, stretch in stretches {
    lines.push("STRETCH {index + 1} {stretch.signatures.size}")
    for run in stretch.runs {
      first = run.place.position_of(0)
      last = run.place.position_of(run.place.size - 1)
      lines.push("RUN {run.name} {first + 1} {last + 1}")
    }

    for position, signature in stretch.signatures {
      lines.push(match signature {
        :blank => "BLANK {position + 1}"
        :mark(mark) => "MISSING {position + 1} {mark.hex(1)}"
      })
    }
  }

  lines
}
