// Finds where a run stops agreeing with other runs, which is where one of them may have slipped.
import ./frames { Signature }
import ./overlap
import ./rows { Index }

// The frame at `index` in the run disagrees with the one at `other_index` in `others[other]`.
pub data Difference { index: Size, other: Size, other_index: Size }

pub Difference is Ordered

pub fn find_differences(run: [Signature], others: [List<Signature>]) -> List<Difference> {
  own = Index(run)
  var found = List<Difference>()
  for other, signatures in others {
    for row in own.unique_rows(signatures) {
      if not overlap.is_long_enough(overlap.overlap_of(run, row.place)) { continue }
      for just_outside in [-1, Int(row.place.size)] {
        index = row.place.position_of(just_outside)
        other_index = row.start + just_outside
        if 0 <= index < run.size and 0 <= other_index < signatures.size {
          found.push(Difference { index, other, other_index })
        }
      }
    }
  }

  // The rows on both sides of a misread frame name it.
  found.sort()
  found.dedup()
  found
}
