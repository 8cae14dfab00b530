// A stretch's two ends, and how many frames an overlap has to take in at each.
import ./frames { Signature }
import ./overlap
import ./stretch { Stretch }

// The film before a stretch's first position, or after its last.
pub table Side | word: Str {
  before       | "BEFORE"
  after        | "AFTER"
}

// The `size` frames at one end.
pub fn end_of(signatures: [Signature], side: Side, size: Size) -> [Signature] {
  match side {
    :before => signatures[..size]
    :after => signatures[signatures.size - size..]
  }
}

// The fewest frames at one end of `stretch` that are long enough, and are in one place, if any are.
pub fn least_overlap(stretch: Stretch, side: Side, stretches: [Stretch]) -> Size? {
  if not is_enough(stretch.signatures, stretches) { return none }

  // If some frames are enough, so are more, which lets this search by halves.
  var too_few: Size = 0, enough = stretch.signatures.size
  while enough - too_few > 1 {
    size = (too_few + enough) / 2
    if is_enough(end_of(stretch.signatures, side, size), stretches) {
      enough = size
    } else {
      too_few = size
    }
  }

  enough
}

fn is_enough(signatures: [Signature], stretches: [Stretch]) -> Bool {
  overlap.is_long_enough(signatures) and overlap.is_in_one_place(signatures, stretches)
}
