// Joins a reel's runs into stretches. It always starts from the separate runs, so a join that a
// later run has put in doubt isn't made again.
import ./doubts { Doubts, overlapping_end }
import ./overlap
import ./placement { Placement }
import ./seams
import ./stretch { Scan, Stretch }
import ./trios { Candidate }

// The stretch at index `later` goes at `place` along the one at `earlier`.
data Join { earlier: Size, later: Size, place: Placement }

// `scans` is in the order that the runs arrived, and the result is in the order of each stretch's
// earliest run.
pub fn assemble(scans: [Scan]) -> List<Stretch> {
  // Every run is whole and in order in a stretch, and the stretches have no other runs.
  claim every scan in scans {
    any stretch in result { stretch.has_scan(scan) }
  }

  claim result.sum(stretch => stretch.runs.size) == scans.size

  // No position is made up.
  claim every stretch in result { stretch.is_all_scanned() }

  // Nothing but a long enough overlap that's in one place holds a stretch's runs together.
  claim every stretch in result { seams.holds_together(stretch, scans) }

  // Each join followed the whole rule, as judged against stretches that had every run in them.
  claim before Stretch.joined(first, second, place) {
    last next_join(stretches, _, _) returned _
      and overlap.may_join(first.signatures, second.signatures, place, stretches)
      and seams.have_every_scan(stretches, scans)
  }

  var stretches = scans.map(scan => Stretch.of_run(scan.name, scan.signatures))
  var doubts = Doubts(scans.size)

  // The stretches before `at` can't be joined to any other. Only growing changes that for a pair,
  // since whatever shows an overlap in two places still does after it has been joined.
  var at = 0
  while at < stretches.size {
    invariant every scan in scans {
      any stretch in stretches { stretch.has_scan(scan) }
    }

    invariant stretches.sum(stretch => stretch.runs.size) == scans.size
    invariant every stretch in stretches { stretch.is_all_scanned() }
    invariant every stretch in stretches { seams.holds_together(stretch, scans) }

    if next_join(stretches, at, edit doubts) is some(join) {
      spec before = stretches
      later = stretches.remove(join.later)
      stretches[join.earlier] = stretches[join.earlier].joined(later, join.place)
      proof seams.join_holds(
        before[join.earlier],
        later,
        join.place,
        stretches[join.earlier],
        before,
        scans,
      )
      doubts.forget_joined(join.earlier, join.later)
      at = join.earlier
    } else {
      at += 1
    }
  }

  stretches.map(stretch => as_usually_wound(stretch))
}

// Finds a stretch that may be joined with the one at index `at`. Only `overlap.find_join` allows a
// join. The trios and the doubts just skip pairs that it would refuse.
fn next_join(stretches: [Stretch], at: Size, edit doubts: Doubts) -> Join? {
  claim if result is some(join) {
    join.earlier < join.later < stretches.size
      and overlap.may_join(
        stretches[join.earlier].signatures,
        stretches[join.later].signatures,
        join.place,
        stretches,
      )
  }

  if doubts.rule_out_stretch(at) { return none }
  own = stretches[at].signatures
  for Candidate { other, low, high } in trios.worth_lining_up(stretches, at) {
    if doubts.rule_out_stretch(other) { continue }
    [fit] = overlap.fits_between(own, stretches[other].signatures, low, high)
        .filter(place => overlap.is_long_enough(overlap.overlap_of(own, place)))
      else continue

    end = overlapping_end(stretches, at, other, fit)
    if doubts.rule_out(end) { continue }

    earlier = min(at, other)
    later = max(at, other)
    if overlap.find_join(stretches[earlier].signatures, stretches[later].signatures, stretches)
        is some(place) {
      return Join { earlier, later, place }
    }

    doubts.learn(end, stretches)
  }

  none
}

// Volunteers only sometimes wind backward, so most of a stretch's runs show its true direction.
fn as_usually_wound(stretch: Stretch) -> Stretch {
  claim every scan: Scan {
    if stretch.has_scan(scan) { result.has_scan(scan) }
  }

  claim result.runs.size == stretch.runs.size
  claim if stretch.is_all_scanned() { result.is_all_scanned() }
  claim every scans: List<Scan> {
    if seams.holds_together(stretch, scans) { seams.holds_together(result, scans) }
  }

  backward_count = stretch.runs.count(run => run.place.is_backward)
  if 2 * backward_count <= stretch.runs.size { return stretch }
  reversed = stretch.reversed()
  prove every scans: List<Scan> {
    if seams.holds_together(stretch, scans) { seams.holds_together(reversed, scans) }
  } by {
    seams.turn_holds(stretch, reversed, scans)
  }

  reversed
}
