// The rule for joining two pieces of film. A piece is the signatures of a run, or of several runs
// that are already joined.
import ./frames { Signature }
import ./placement { Placement }
import ./stretch { Stretch }

const min_marks = 3

// ## Long enough

// A mark that repeats counts only once, since such frames look alike just as blanks do.
pub fn is_long_enough(overlap: [Signature]) -> Bool {
  var marks = List<Signature>()
  for signature in overlap {
    if signature is not :blank and not marks.has(signature) { marks.push(signature) }
    if marks.size == min_marks { return true }
  }

  false
}

// ## Fitting

// The frames of `piece` that `place` covers.
pub fn overlap_of(piece: [Signature], place: Placement) -> [Signature] {
  piece[max(place.start, 0)..min(place.end(), piece.size)]
}

// Whether the two pieces have the same frame wherever both have one, with `second` at `place`.
fn agrees(first: [Signature], second: [Signature], place: Placement) -> Bool {
  for position in max(place.start, 0)..min(place.end(), first.size) {
    if first[position] != second[place.index_at(position)] { return false }
  }

  true
}

// Every place along `first` where `second` agrees with it, and starts within the given range.
fn fits_between(first: [Signature], second: [Signature], low: Int, high: Int) -> List<Placement> {
  var found = List<Placement>()
  for start in low..=high {
    forward = Placement { start, size: second.size }
    if agrees(first, second, forward) { found.push(forward) }
    backward = Placement { ..forward, is_backward: true }
    if agrees(first, second, backward) { found.push(backward) }
  }

  found
}

// Every place where the pieces share at least one frame, and agree.
pub fn fits(first: [Signature], second: [Signature]) -> List<Placement> {
  fits_between(first, second, 1 - second.size, first.size - 1)
}

// ## Just one place

// Whether `overlap` may be a single place on the reel. It isn't if a piece has it twice, or both
// ways round, or if two pieces that have it differ on what comes before or after it.
pub fn is_in_one_place(overlap: [Signature], stretches: [Stretch]) -> Bool {
  // What has been seen around the overlap, by its distance from the overlap's first frame.
  var surroundings = Map<Int, Signature>()
  for stretch in stretches {
    piece = stretch.signatures
    sightings = fits_between(piece, overlap, 0, piece.size - overlap.size)
    if sightings.size > 1 { return false }
    sighting = sightings.first() else continue
    for position, signature in piece {
      if surroundings.get_or_insert(sighting.index_at(position), signature) != signature {
        return false
      }
    }
  }

  true
}

// ## Joining

// Returns where `second` goes along `first`, if they may be joined. `stretches` is all that has
// been scanned of the reel, including these two.
pub fn find_join(first: [Signature], second: [Signature], stretches: [Stretch]) -> Placement? {
  [place] =
    fits(first, second).filter(fit => is_long_enough(overlap_of(first, fit))) else return none
  if is_in_one_place(overlap_of(first, place), stretches) { place } else { none }
}
