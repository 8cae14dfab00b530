// Works out where another scan would join a reel's stretches.
import ./frames { Signature }
import ./overlap
import ./placement { Placement }
import ./stretch { Stretch }

// The film before a stretch's first position, or after its last.
pub table Side | word: Str {
  before       | "BEFORE"
  after        | "AFTER"
}

// The `size` frames at one end.
fn end_of(signatures: [Signature], side: Side, size: Size) -> [Signature] {
  match side {
    :before => signatures[..size]
    :after => signatures[signatures.size - size..]
  }
}

// The fewest frames at one end of `stretch` that a new run has to repeat to be joined there.
// Returns none if even the whole stretch is too short, or fits in more than one place.
pub fn anchor_size(stretch: Stretch, side: Side, stretches: [Stretch]) -> Size? {
  if not is_anchor(stretch.signatures, stretches) { return none }

  // An anchor is still one if it's made longer, so this can search by halves.
  var too_few: Size = 0, enough = stretch.signatures.size
  while enough - too_few > 1 {
    size = (too_few + enough) / 2
    if is_anchor(end_of(stretch.signatures, side, size), stretches) {
      enough = size
    } else {
      too_few = size
    }
  }

  enough
}

fn is_anchor(signatures: [Signature], stretches: [Stretch]) -> Bool {
  overlap.is_long_enough(signatures) and overlap.is_in_one_place(signatures, stretches)
}

// An end of the stretch at index `stretch`, which has `shared` frames in common with another's.
pub data Neighbor { stretch: Size, side: Side, shared: Size }

// Guesses what lies on one side of the stretch at index `at`, from overlaps that weren't good
// enough for a join. It picks the longest, and makes no guess if there's a tie.
pub fn likely_neighbor(stretches: [Stretch], at: Size, side: Side) -> Neighbor? {
  signatures = stretches[at].signatures
  marks = stretches[at].marks()
  var candidates = List<Neighbor>()
  for index, other in stretches {
    if index == at or not other.has_any(marks) { continue }
    for place in overlap.fits(signatures, other.signatures) {
      shared = overlap.overlap_of(signatures, place)
      if not carries_on(place, signatures.size, side) or shared.all(frame => frame is :blank) {
        continue
      }

      // A neighbor that reads the same way meets this end with its opposite one.
      meets_with_first = (side is :after) != place.is_backward
      other_side: Side = if meets_with_first { :before } else { :after }
      candidates.push(Neighbor { stretch: index, side: other_side, shared: shared.size })
    }
  }

  best = try candidates.max_by(candidate => candidate.shared)
  if candidates.count(candidate => candidate.shared == best.shared) > 1 { return none }
  best
}

// Whether a piece at `place` sticks out of a stretch of `size` frames on this side, and only there.
fn carries_on(place: Placement, size: Size, side: Side) -> Bool {
  match side {
    :before => place.start < 0 and place.end() < size
    :after => place.start > 0 and place.end() > size
  }
}
