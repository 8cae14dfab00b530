// A quick test that rules out most stretches, and most places, before frames are lined up. An
// overlap takes in an end of one piece, and if it's long enough, the trio at that end.
import ./frames { Signature }
import ./placement { Placement }
import ./stretch { Stretch }

// Three different marks that follow one another, apart from blanks and doubled marks. The lower of
// the outer two comes first, so it's the same whichever way the film was wound.
type Trio = (u64, u64, u64)

// The stretch at index `other` has no long enough fit, unless it starts from `low` to `high`.
pub data Candidate { other: Size, low: Int, high: Int }

// The stretches that may fit along the one at `at`, in order.
pub fn worth_lining_up(stretches: [Stretch], at: Size) -> List<Candidate> {
  claim every candidate in result { candidate.other < stretches.size and candidate.other != at }

  own = stretches[at].signatures
  ends = stretches.map(stretch => ends_of(stretch.signatures))
  own_end = ends[at].first() else return []
  seen = sightings(own, Set.of(ends.flat_map(trios => trios)))
  var candidates = List<Candidate>()
  for other, stretch in stretches {
    if other == at { continue }
    theirs = stretch.signatures
    may_hold_own =
      theirs.size > own.size and Trios { piece: theirs }.any(((trio, _)) => trio == own_end)
    spans: List<(Int, Int)> = if may_hold_own {
      [(0, own.size - 1)]
    } else {
      ends[other].filter_map(trio => seen.get(trio))
    }

    first = spans.map(span => span.0).min() else continue
    last = spans.map(span => span.1).max() else continue
    candidates.push(Candidate { other, low: first + 1 - theirs.size, high: last })
  }

  candidates
}

// The first and last positions at which the piece has each of these trios.
fn sightings(piece: [Signature], wanted: Set<Trio>) -> Map<Trio, (Int, Int)> {
  var seen = Map<Trio, (Int, Int)>()
  for (trio, position) in Trios { piece } {
    if wanted.has(trio) { seen.get_or_insert(trio, (position, position)).1 = position }
  }

  seen
}

fn ends_of(piece: [Signature]) -> List<Trio> {
  [false, true].filter_map(is_backward => Trios { piece, is_backward }.first()?.0)
}

// Goes through a piece's trios, each with the position of one of its frames.
type Trios {
  piece: [Signature],
  is_backward: Bool = false,
  index: Size = 0,
  older: u64? = none,  // These are the last two marks that were read.
  newer: u64? = none,
}

Trios is Iterator {
  fn next(edit self) -> (Trio, Int)? {
    reading = Placement { start: 0, size: @piece.size, is_backward: @is_backward }
    while @index < @piece.size {
      position = reading.position_of(@index)
      @index += 1
      :mark(mark) = @piece[position] else continue
      if @newer == mark { continue }
      earlier = (@older, @newer)
      @older = @newer
      @newer = mark
      if earlier is (some(outer), some(middle)) and outer != mark {
        return ((min(outer, mark), middle, max(outer, mark)), position)
      }
    }

    none
  }
}
