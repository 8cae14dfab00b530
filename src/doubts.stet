// Remembers which overlaps assembly has found to be in doubt, which means that they may be in more
// than one place. One misread can put most overlaps in doubt, and without this the whole reel would
// be searched again to refuse each. It only saves time, and changes no join.
//
// A doubt stays true while other stretches join, because a join keeps every frame of both pieces.
// A piece that had the overlap twice still has, and two that differed around it still do, or else
// have become one that has it twice.
import ./ends { Side }
import ./overlap
import ./placement { Placement }
import ./stretch { Stretch }

// What's known about one stretch.
type Doubt =
  // An overlap of up to this many frames at that end won't do.
  | at_ends(before: Size, after: Size)
  // No overlap will do, since even the whole stretch is in doubt.
  | throughout

const no_doubt: Doubt = :at_ends(0, 0)

// There's a doubt for each stretch, at the same index.
pub type Doubts { by_stretch: List<Doubt> }

pub fn Doubts.new(stretch_count: Size) -> Doubts {
  Doubts { by_stretch: List.filled(stretch_count, no_doubt) }
}

// An overlap, as the `size` frames at one end of the stretch at index `stretch`.
pub data End { stretch: Size, side: Side, size: Size }

// The overlap of two stretches, where the one at `other` lies at `fit` along the one at `at`.
pub fn overlapping_end(stretches: [Stretch], at: Size, other: Size, fit: Placement) -> End {
  own = stretches[at].signatures
  size = overlap.overlap_of(own, fit).size

  // If it's the whole of this stretch, either side would name it.
  if size == own.size { return End { stretch: at, side: :before, size } }

  // Otherwise the other stretch stops inside this one, at its first frame or else at its last.
  has_first_frame = 0 <= fit.position_of(0) < own.size
  End { stretch: other, side: if has_first_frame { :before } else { :after }, size }
}

pub fn Doubts.rule_out_stretch(self, stretch: Size) -> Bool { @by_stretch[stretch] is :throughout }

pub fn Doubts.rule_out(self, end: End) -> Bool {
  match @by_stretch[end.stretch] {
    :at_ends(before, after) => end.size <= if end.side is :before { before } else { after }
    :throughout => true
  }
}

// Call this when a join on `end` has been refused. It settles every overlap at that end at once.
pub fn Doubts.learn(edit self, end: End, stretches: [Stretch]) {
  edit doubt = @by_stretch[end.stretch]
  :at_ends(before, after) = doubt else return
  doubt = match (ends.least_overlap(stretches[end.stretch], end.side, stretches), end.side) {
    (some(enough), :before) => :at_ends(enough - 1, after)
    (some(enough), :after) => :at_ends(before, enough - 1)
    (none, _) => :throughout
  }
}

// The stretch at `later` has become part of the one at `earlier`, whose ends may have moved.
pub fn Doubts.forget_joined(edit self, earlier: Size, later: Size) {
  _ = @by_stretch.remove(later)
  @by_stretch[earlier] = no_doubt
}
