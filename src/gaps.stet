// Works out where another scan would join a reel's stretches.
import ./ends { end_of, Side }
import ./frames { Signature }
import ./overlap
import ./placement { Placement }
import ./stretch { Stretch }

// What to do about one end of a stretch. `anchor_size` is how many frames a new run should repeat
// there, and is none if no part of the stretch will do.
pub data Advice { anchor_size: Size?, neighbor: Neighbor? }

pub fn advise(stretches: [Stretch], at: Size, side: Side) -> Advice {
  neighbors = possible_neighbors(stretches, at, side)
  longest = neighbors.max_by(neighbor => neighbor.shared)

  // A run that started inside a neighbor could be joined to that first, and so add nothing.
  anchor_size = shortest_anchor(stretches[at], side, stretches, longer_than: longest?.shared else 0)

  // The guess is the longest overlap, and there's none if there's a tie.
  is_tie = neighbors.count(neighbor => neighbor.shared == longest?.shared) > 1
  Advice { anchor_size, neighbor: if is_tie { none } else { longest } }
}

// The fewest frames at one end of `stretch` that a new run has to repeat to be joined there.
// Returns none if even the whole stretch is too short, or fits in more than one place.
fn shortest_anchor(stretch: Stretch, side: Side, stretches: [Stretch], longer_than: Size) -> Size? {
  enough = try ends.least_overlap(stretch, side, stretches)
  for size in max(enough, longer_than + 1)..=stretch.signatures.size {
    if not has_rival_fit(stretch.signatures, side, size) { return size }
  }

  none
}

// Whether a run that starts with the `size` frames at one end would also fit the stretch by just
// its first few, whatever it goes on to. Pieces that fit in two ways are never joined.
fn has_rival_fit(signatures: [Signature], side: Side, size: Size) -> Bool {
  outermost = if side is :before { 0 } else { size - 1 }
  overlap.fits(signatures, end_of(signatures, side, size)).any(place => {
    not (0 <= place.position_of(outermost) < signatures.size)
      and overlap.is_long_enough(overlap.overlap_of(signatures, place))
  })
}

// An end of the stretch at index `stretch`, which has `shared` frames in common with another's.
pub data Neighbor { stretch: Size, side: Side, shared: Size }

// What may lie on one side of the stretch at index `at`, going by overlaps that weren't good enough
// for a join.
fn possible_neighbors(stretches: [Stretch], at: Size, side: Side) -> List<Neighbor> {
  signatures = stretches[at].signatures

  // A neighbor that shares any mark with this end shares the one that's nearest to it.
  marks = signatures.filter(signature => signature is not :blank)
  outermost = (if side is :before { marks.first() } else { marks.last() }) else return []
  var candidates = List<Neighbor>()
  for index, other in stretches {
    if index == at or not other.signatures.has(outermost) { continue }
    for place in overlap.fits(signatures, other.signatures) {
      shared = overlap.overlap_of(signatures, place)
      if not carries_on(place, signatures.size, side) or shared.all(frame => frame is :blank) {
        continue
      }

      // A neighbor that reads the same way meets this end with its opposite one.
      meets_with_first = (side is :after) != place.is_backward
      other_side: Side = if meets_with_first { :before } else { :after }
      candidates.push(Neighbor { stretch: index, side: other_side, shared: shared.size })
    }
  }

  candidates
}

// Whether a piece at `place` sticks out of a stretch of `size` frames on this side, and only there.
fn carries_on(place: Placement, size: Size, side: Side) -> Bool {
  match side {
    :before => place.start < 0 and place.end() < size
    :after => place.start > 0 and place.end() > size
  }
}
