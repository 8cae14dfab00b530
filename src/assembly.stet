// Joins a reel's runs into stretches. It always starts from the separate runs, so a join that a
// later run has put in doubt isn't made again.
import ./frames { Signature }
import ./overlap
import ./placement { Placement }
import ./seams
import ./stretch { Scan, Stretch }

// The stretch at index `later` goes at `place` along the one at `earlier`.
data Join { earlier: Size, later: Size, place: Placement }

// `scans` is in the order that the runs arrived, and the result is in the order of each stretch's
// earliest run.
pub fn assemble(scans: [Scan]) -> List<Stretch> {
  // Every run is whole and in order in a stretch, and the stretches have no other runs.
  claim every scan in scans {
    any stretch in result { stretch.has_scan(scan) }
  }

  claim result.sum(stretch => stretch.runs.size) == scans.size

  // No position is made up.
  claim every stretch in result { stretch.is_all_scanned() }

  // Nothing but a long enough overlap that's in one place holds a stretch's runs together.
  claim every stretch in result { seams.holds_together(stretch, scans) }

  // Each join followed the whole rule, as judged against stretches that had every run in them.
  claim before Stretch.joined(first, second, place) {
    last next_join(stretches, _) returned _
      and overlap.may_join(first.signatures, second.signatures, place, stretches)
      and seams.have_every_scan(stretches, scans)
  }

  var stretches = scans.map(scan => Stretch.of_run(scan.name, scan.signatures))

  // The stretches before `at` can't be joined to any other. Only growing changes that for a pair,
  // since whatever shows an overlap in two places still does after it has been joined.
  var at = 0
  while at < stretches.size {
    invariant every scan in scans {
      any stretch in stretches { stretch.has_scan(scan) }
    }

    invariant stretches.sum(stretch => stretch.runs.size) == scans.size
    invariant every stretch in stretches { stretch.is_all_scanned() }
    invariant every stretch in stretches { seams.holds_together(stretch, scans) }

    if next_join(stretches, at) is some(join) {
      spec before = stretches
      later = stretches.remove(join.later)
      stretches[join.earlier] = stretches[join.earlier].joined(later, join.place)
      proof seams.join_holds(
        before[join.earlier],
        later,
        join.place,
        stretches[join.earlier],
        before,
        scans,
      )
      at = join.earlier
    } else {
      at += 1
    }
  }

  stretches.map(stretch => as_usually_wound(stretch))
}

// Finds a stretch that may be joined with the one at index `at`.
fn next_join(stretches: [Stretch], at: Size) -> Join? {
  claim if result is some(join) {
    join.earlier < join.later < stretches.size
      and overlap.may_join(
        stretches[join.earlier].signatures,
        stretches[join.later].signatures,
        join.place,
        stretches,
      )
  }

  for other in worth_lining_up(stretches, at) {
    earlier = min(at, other)
    later = max(at, other)
    place = overlap.find_join(stretches[earlier].signatures, stretches[later].signatures, stretches)
      else continue
    return Join { earlier, later, place }
  }

  none
}

// A quick test that rules out most stretches, before their frames are lined up with the one at
// `at`. An overlap takes in an end of one piece, and if it's long enough, the trio at that end.
fn worth_lining_up(stretches: [Stretch], at: Size) -> List<Size> {
  claim every other in result { other < stretches.size and other != at }

  own = trios_of(stretches[at].signatures)
  own_set = Set.of(own)
  own_ends = ends_of(own)
  var others = List<Size>()
  for other, stretch in stretches {
    if other == at { continue }
    theirs = trios_of(stretch.signatures)
    if ends_of(theirs).any(trio => own_set.has(trio)) or own_ends.any(trio => theirs.has(trio)) {
      others.push(other)
    }
  }

  others
}

// Three different marks that follow one another, apart from blanks and doubled marks. The lower of
// the outer two comes first, so it's the same whichever way the film was wound.
type Trio = (u64, u64, u64)

fn trios_of(signatures: [Signature]) -> List<Trio> {
  var marks = signatures.filter_map(signature => if signature is :mark(mark) { mark } else { none })
  marks.dedup()
  var trios = List<Trio>()
  for i in 2..marks.size {
    low = min(marks[i - 2], marks[i])
    high = max(marks[i - 2], marks[i])
    if low != high { trios.push((low, marks[i - 1], high)) }
  }

  trios
}

fn ends_of(trios: [Trio]) -> List<Trio> { trios.first_items(1) + trios.last_items(1) }

// Volunteers only sometimes wind backward, so most of a stretch's runs show its true direction.
fn as_usually_wound(stretch: Stretch) -> Stretch {
  claim every scan: Scan {
    if stretch.has_scan(scan) { result.has_scan(scan) }
  }

  claim result.runs.size == stretch.runs.size
  claim if stretch.is_all_scanned() { result.is_all_scanned() }
  claim every scans: List<Scan> {
    if seams.holds_together(stretch, scans) { seams.holds_together(result, scans) }
  }

  backward_count = stretch.runs.count(run => run.place.is_backward)
  if 2 * backward_count <= stretch.runs.size { return stretch }
  reversed = stretch.reversed()
  prove every scans: List<Scan> {
    if seams.holds_together(stretch, scans) { seams.holds_together(reversed, scans) }
  } by {
    seams.turn_holds(stretch, reversed, scans)
  }

  reversed
}
