// Joins a reel's runs into stretches. It always starts from the separate runs, so a join that a
// later run has put in doubt isn't made again.
import ./frames { Signature }
import ./overlap
import ./placement { Placement }
import ./stretch { Stretch }

// A run's name and signatures.
pub data Scan { name: Text, signatures: List<Signature> }

// The stretch at index `later` goes at `place` along the one at `earlier`.
data Join { earlier: Size, later: Size, place: Placement }

// `scans` is in the order that the runs arrived, and the result is in the order of each stretch's
// earliest run.
pub fn assemble(scans: [Scan]) -> List<Stretch> {
  var stretches = scans.map(scan => Stretch.of_run(scan.name, scan.signatures))

  // The stretches before `at` can't be joined to any other. Only growing changes that for a pair,
  // since whatever shows an overlap in two places still does after it has been joined.
  var at = 0
  while at < stretches.size {
    if next_join(stretches, at) is some(join) {
      later = stretches.remove(join.later)
      stretches[join.earlier] = stretches[join.earlier].joined(later, join.place)
      at = join.earlier
    } else {
      at += 1
    }
  }

  stretches.map(stretch => as_usually_wound(stretch))
}

// Finds a stretch that may be joined with the one at index `at`.
fn next_join(stretches: [Stretch], at: Size) -> Join? {
  marks = stretches[at].marks()
  for other, stretch in stretches {
    if other == at or not stretch.has_any(marks) { continue }
    earlier = min(at, other)
    later = max(at, other)
    place = overlap.find_join(stretches[earlier].signatures, stretches[later].signatures, stretches)
      else continue
    return Join { earlier, later, place }
  }

  none
}

// Volunteers only sometimes wind backward, so most of a stretch's runs show its true direction.
fn as_usually_wound(stretch: Stretch) -> Stretch {
  backward_count = stretch.runs.count(run => run.place.is_backward)
  if 2 * backward_count > stretch.runs.size { stretch.reversed() } else { stretch }
}
