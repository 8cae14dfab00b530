// What has to be true of a finished stretch, however it was put together: wherever it could come
// apart, there's a seam that's long enough and is in one place.
part proofs/seams

import ./frames { Signature }
import ./overlap
import ./placement { Placement }
import ./stretch { Scan, Stretch }

// Divide the stretch's runs in two, in any way: those named in `group`, and the rest. The two sides
// always share a seam. `scans` is every run of the reel.
pub spec fn holds_together(stretch: Stretch, scans: [Scan]) -> Bool {
  opaque
  every group: List<Text> {
    if is_divided(stretch, group) { has_seam(stretch, group, scans) }
  }
}

spec fn is_divided(stretch: Stretch, group: [Text]) -> Bool {
  (any run in stretch.runs { group.has(run.name) })
    and any run in stretch.runs { not group.has(run.name) }
}

spec fn has_seam(stretch: Stretch, group: [Text], scans: [Scan]) -> Bool {
  opaque
  any seam: List<Signature>, place: Placement { is_seam(stretch, group, seam, place, scans) }
}

// A seam is a row of frames that both sides scanned. It has three different marks, no run has it
// twice, and all the runs that have it agree on what's around it.
spec fn is_seam(
  stretch: Stretch,
  group: [Text],
  seam: [Signature],
  place: Placement,
  scans: [Scan],
) -> Bool {
  stretch.has_at(seam, place)
    and overlap.has_three_marks(seam)
    and is_in_one_place(seam, scans)
    and every position in place.start..place.start + place.size {
      is_scanned_by_both(stretch, group, position)
    }
}

spec fn is_scanned_by_both(stretch: Stretch, group: [Text], position: Int) -> Bool {
  is_scanned_by(stretch, group, true, position) and is_scanned_by(stretch, group, false, position)
}

spec fn is_scanned_by(stretch: Stretch, group: [Text], is_in: Bool, position: Int) -> Bool {
  any run in stretch.runs {
    group.has(run.name) == is_in and run.place.start <= position < run.place.start + run.place.size
  }
}

spec fn is_in_one_place(seam: [Signature], scans: [Scan]) -> Bool {
  opaque
  (every scan in scans { overlap.is_seen_once_at_most(scan.signatures, seam) })
    and every one in scans, other in scans {
      overlap.agree_around(one.signatures, other.signatures, seam)
    }
}

pub spec fn have_every_scan(stretches: [Stretch], scans: [Scan]) -> Bool {
  every scan in scans {
    any stretch in stretches { stretch.has_scan(scan) }
  }
}
