// The rule for joining two pieces of film. A piece is the signatures of a run, or of several runs
// that are already joined.
import ./frames { Signature }
import ./placement { Placement }
import ./stretch { Stretch }

const min_marks = 3

// ## Long enough

pub spec fn has_three_marks(overlap: [Signature]) -> Bool {
  any a in overlap {
    any b in overlap {
      any c in overlap {
        a is not :blank and b is not :blank and c is not :blank and a != b and b != c and a != c
      }
    }
  }
}

// A mark that repeats counts only once, since such frames look alike just as blanks do.
pub fn is_long_enough(overlap: [Signature]) -> Bool {
  claim result == has_three_marks(overlap)

  var marks = List<Signature>()
  for at, signature in overlap {
    invariant marks.size < min_marks
    invariant every mark in marks { mark is not :blank and overlap.has(mark) }
    invariant marks.size < 2 or marks[0] != marks[1]
    invariant every seen in overlap[..at] { seen is :blank or marks.has(seen) }

    if signature is not :blank and not marks.has(signature) { marks.push(signature) }
    if marks.size == min_marks { return true }
  }

  false
}

// ## Fitting

// The frames of `piece` that `place` covers.
pub fn overlap_of(piece: [Signature], place: Placement) -> [Signature] {
  spec from = max(place.start, 0)
  claim every position in 0..piece.size {
    place.covers(position) == (from <= position < from + result.size)
  }

  claim every i in 0..result.size { result[i] == piece[from + i] }

  piece[max(place.start, 0)..min(place.end(), piece.size)]
}

// Whether the two pieces have the same frame wherever both have one, with `second` at `place`.
pub spec fn is_fit(first: [Signature], second: [Signature], place: Placement) -> Bool {
  place.size == second.size and every position in 0..first.size {
    if place.covers(position) { first[position] == second[place.index_at(position)] }
  }
}

fn agrees(first: [Signature], second: [Signature], place: Placement) -> Bool {
  require place.size == second.size
  claim result == is_fit(first, second, place)

  for position in max(place.start, 0)..min(place.end(), first.size) {
    if first[position] != second[place.index_at(position)] { return false }
  }

  true
}

// Every place along `first` where `second` agrees with it, and starts within the given range.
pub fn fits_between(
  first: [Signature],
  second: [Signature],
  low: Int,
  high: Int,
) -> List<Placement> {
  claim every place in result { low <= place.start <= high and is_fit(first, second, place) }
  claim every place: Placement {
    if low <= place.start <= high and is_fit(first, second, place) { result.has(place) }
  }

  var found = List<Placement>()
  for start in low..high + 1 {
    forward = Placement { start, size: second.size }
    if agrees(first, second, forward) { found.push(forward) }
    backward = Placement { ..forward, is_backward: true }
    if agrees(first, second, backward) { found.push(backward) }
  }

  found
}

// Every place where the pieces share at least one frame, and agree.
pub fn fits(first: [Signature], second: [Signature]) -> List<Placement> {
  fits_between(first, second, 1 - second.size, first.size - 1)
}

// ## Just one place

// Whether `piece` has all of `overlap` at `place`.
pub spec fn is_sighting(piece: [Signature], overlap: [Signature], place: Placement) -> Bool {
  0 <= place.start <= piece.size - overlap.size and is_fit(piece, overlap, place)
}

fn find_sightings(piece: [Signature], overlap: [Signature]) -> List<Placement> {
  require not overlap.is_empty()
  claim every place: Placement { result.has(place) == is_sighting(piece, overlap, place) }

  prove every place: Placement {
    if is_sighting(piece, overlap, place) { piece.get(place.position(0)) == overlap[0] }
  }

  // It's much quicker to look for one frame than to try every place.
  first = piece.find_where(signature => signature == overlap[0]) else return []
  last = piece.find_last_where(signature => signature == overlap[0]) else return []
  fits_between(
    piece,
    overlap,
    max(first + 1 - overlap.size, 0),
    min(last, piece.size - overlap.size),
  )
}

pub spec fn is_seen_once_at_most(piece: [Signature], overlap: [Signature]) -> Bool {
  every one: Placement, other: Placement {
    if is_sighting(piece, overlap, one) and is_sighting(piece, overlap, other) { one == other }
  }
}

// Whether the two pieces have the same frames when they're lined up on `overlap`.
pub spec fn agree_around(first: [Signature], second: [Signature], overlap: [Signature]) -> Bool {
  every in_first: Placement, in_second: Placement {
    if is_sighting(first, overlap, in_first) and is_sighting(second, overlap, in_second) {
      every i in 0..first.size, j in 0..second.size {
        if in_first.index_at(i) == in_second.index_at(j) { first[i] == second[j] }
      }
    }
  }
}

pub spec fn has_one_place(overlap: [Signature], stretches: [Stretch]) -> Bool {
  (every stretch in stretches { is_seen_once_at_most(stretch.signatures, overlap) })
    and every one in stretches, other in stretches {
      agree_around(one.signatures, other.signatures, overlap)
    }
}

// Whether `overlap` may be a single place on the reel. It isn't if a piece has it twice, or both
// ways round, or if two pieces that have it differ on what comes before or after it.
pub fn is_in_one_place(overlap: [Signature], stretches: [Stretch]) -> Bool {
  require not overlap.is_empty()
  claim if result { has_one_place(overlap, stretches) }

  // The pieces that reach farthest on from the overlap's first frame, and back from its last.
  whole = Placement { start: 0, size: overlap.size }
  var onward = Reading { piece: overlap, place: whole }
  var backward = Reading { piece: overlap, place: whole.turned() }
  for at, stretch in stretches {
    invariant onward.is_inside() and backward.is_inside()
    invariant every done in stretches[..at] {
      is_seen_once_at_most(done.signatures, overlap)
        and agrees_with_readings(done.signatures, overlap, onward, backward)
    }

    piece = stretch.signatures
    sightings = find_sightings(piece, overlap)
    if sightings.size > 1 { return false }
    place = sightings.first() else continue
    onward = longer(onward, Reading { piece, place }) else return false
    backward = longer(backward, Reading { piece, place: place.turned() }) else return false
  }

  true
}

// The frames of `piece`, from `place`'s first one to the piece's end, in `place`'s direction.
data Reading { piece: [Signature], place: Placement }

spec fn Reading.is_inside(self) -> Bool { 0 <= @place.start <= @piece.size - @place.size }

fn Reading.size(self) -> Int {
  if @place.is_backward { @place.end() } else { @piece.size - @place.start }
}

spec fn Reading.begins(self, other: Reading) -> Bool {
  every position, signature in @piece {
    index = @place.index_at(position)
    index < 0 or other.piece.get(other.place.position(index)) == signature
  }
}

// Returns none if they differ.
fn longer(one: Reading, other: Reading) -> Reading? {
  proved require one.is_inside() and other.is_inside()
  claim if result is some(longest) {
    longest.is_inside() and one.begins(longest) and other.begins(longest)
  }

  for index in 0..min(one.size(), other.size()) {
    if one.piece[one.place.position_of(index)] != other.piece[other.place.position_of(index)] {
      return none
    }
  }

  if one.size() >= other.size() { one } else { other }
}

// Whether `piece`, wherever it has `overlap`, reads on from there as `onward` does, and back as
// `backward` does.
spec fn agrees_with_readings(
  piece: [Signature],
  overlap: [Signature],
  onward: Reading,
  backward: Reading,
) -> Bool {
  every place: Placement {
    if is_sighting(piece, overlap, place) {
      Reading { piece, place }.begins(onward)
        and Reading { piece, place: place.turned() }.begins(backward)
    }
  }
}

// ## Joining

// Whether `second` fits at `place`, on an overlap that's long enough.
spec fn is_good_fit(first: [Signature], second: [Signature], place: Placement) -> Bool {
  -second.size < place.start < first.size
    and is_fit(first, second, place)
    and has_three_marks(overlap_of(first, place))
}

// **The rule.** There's a long enough overlap, the pieces fit in no other way that is, and nothing
// that has been scanned shows the overlap in a second place.
pub spec fn may_join(
  first: [Signature],
  second: [Signature],
  place: Placement,
  stretches: [Stretch],
) -> Bool {
  is_good_fit(first, second, place)
    and (every other: Placement {
      if is_good_fit(first, second, other) { other == place }
    })
    and has_one_place(overlap_of(first, place), stretches)
}

// Returns where `second` goes along `first`, if they may be joined. `stretches` is all that has
// been scanned of the reel, including these two.
pub fn find_join(first: [Signature], second: [Signature], stretches: [Stretch]) -> Placement? {
  claim if result is some(place) { may_join(first, second, place, stretches) }

  // Blank frames alone never join anything.
  claim if result is not none {
    any mark in first { mark is not :blank and second.has(mark) }
  }

  [place] =
    fits(first, second).filter(fit => is_long_enough(overlap_of(first, fit))) else return none
  if is_in_one_place(overlap_of(first, place), stretches) { place } else { none }
}
