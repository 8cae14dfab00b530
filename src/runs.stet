// A run's frames, the numbers that they go by, and how a volunteer amends them.
import server/store
import ./frames { Frame, FrameNumber, Signature }
import ./rejection { Rejection }
import ./stretch { Scan }

// `numbers` is in the run's order, and `highest` is the highest number that the run has ever had.
pub type Numbering { numbers: List<FrameNumber>, highest: Size }
  where Set.of(numbers).size == numbers.size and numbers.all(number => number <= highest)

pub Numbering is store.Row

// Tells a run from the others that have had its name. It's the reel's revision once the run was
// added, or 0 for a run that was saved before they had these.
pub type Serial = Int

// One sitting at the scanner, with its frames in order. Until it's amended, they count from 1.
pub data Run {
  volunteer: Text,
  frames: List<Frame>,
  numbering: Numbering? = none,
  serial: Serial = 0,
} where numbering is none or numbering?.numbers.size == frames.size

// These are keyed by the names of the reel and the run.
pub type Runs = store.Table<(Text, Text), Run>

pub data NamedRun { name: Text, run: Run }

pub fn Run.signatures(self) -> List<Signature> { @frames.map(frame => frame.signature) }

pub fn Run.scan(self, name: Str) -> Scan { Scan { name, signatures: @signatures() } }

// ## Numbers

spec fn Run.number(self, index: Int) -> Int {
  if @numbering is some(numbering) { numbering.numbers.get(index) else 0 } else { index + 1 }
}

// Whether there's a frame at `index`, and it goes by `number`.
pub spec fn Run.has_number_at(self, index: Int, number: Int) -> Bool {
  0 <= index < @frames.size and number == @number(index)
}

pub fn Run.number_at(self, index: Int) -> FrameNumber {
  require 0 <= index < @frames.size
  claim @has_number_at(index, result)

  if @numbering is some(numbering) { numbering.numbers[index] } else { index + 1 }
}

pub fn Run.index_of(self, number: Int) -> Size? {
  claim if result is some(index) { @has_number_at(index, number) }
  claim every index in 0..@frames.size { @has_number_at(index, number) == (result == index) }

  if @numbering is some(numbering) { return numbering.numbers.find_where(own => own == number) }
  if 1 <= number <= @frames.size { number - 1 } else { none }
}

pub fn Run.frame(self, number: Int) -> Frame? { @frames[try @index_of(number)] }

fn Run.highest_number(self) -> Size { @numbering?.highest else @frames.size }

// ## Amending

// `frames` is to replace whatever lies between the frames numbered `left` and `right`. A left of 0
// is the run's start, and a right of 0 is its end.
pub data Amendment { left: Size, right: Size, frames: List<Frame> }

// `frames` replaces those at the indexes `from..to`.
pub data Splice { from: Size, to: Size, frames: List<Frame> }

// Whether `splice` is just what the amendment asks for, and leaves the run a frame.
pub spec fn Run.is_splice_for(self, amendment: Amendment, splice: Splice) -> Bool {
  Amendment { left, right, frames } = amendment
  splice.frames == frames
    and splice.from <= splice.to
    and (if left == 0 { splice.from == 0 } else { @has_number_at(splice.from - 1, left) })
    and (if right == 0 { splice.to == @frames.size } else { @has_number_at(splice.to, right) })
    and @frames.size - (splice.to - splice.from) + frames.size > 0
}

pub fn Run.splice_for(self, amendment: Amendment) -> Splice {
  claim if succeeds { @is_splice_for(amendment, result) }
  claim if fails {
    every splice: Splice { not @is_splice_for(amendment, splice) }
  }

  var from: Size = 0, to = @frames.size
  if amendment.left != 0 {
    from = (@index_of(amendment.left) else fail Rejection.missing) + 1
  }

  if amendment.right != 0 { to = @index_of(amendment.right) else fail Rejection.missing }
  if from > to { fail Rejection.order }
  if to - from == @frames.size and amendment.frames.is_empty() { fail Rejection.empty }
  Splice { from, to, frames: amendment.frames }
}

// Whether this is `earlier` with the splice made. The frames that stay have the numbers that they
// had, and the new ones count on from the highest that it had ever had.
pub spec fn Run.is_spliced(self, earlier: Run, splice: Splice) -> Bool {
  Splice { from, to, frames } = splice
  highest = earlier.highest_number()
  from <= to <= earlier.frames.size
    and @volunteer == earlier.volunteer
    and @serial == earlier.serial
    and @frames == earlier.frames[..from] + frames + earlier.frames[to..]
    and @highest_number() == highest + frames.size
    and (every i in 0..from { @number(i) == earlier.number(i) })
    and (every i in from..from + frames.size { @number(i) == highest + 1 + (i - from) })
    and every i in from + frames.size..@frames.size {
      @number(i) == earlier.number(i - frames.size + (to - from))
    }
}

pub fn Run.spliced(self, splice: Splice) -> Run {
  require splice.from <= splice.to <= @frames.size
  claim result.is_spliced(self, splice)
  claim result.may_follow(self)

  frames = @frames[..splice.from] + splice.frames + @frames[splice.to..]
  new_end = splice.from + splice.frames.size
  numbers: List<FrameNumber> = List.filled_by(frames.size, index => {
    if index < splice.from {
      @number_at(index)
    } else if index < new_end {
      @highest_number() + 1 + (index - splice.from)
    } else {
      @number_at(splice.to + (index - new_end))
    }
  })

  numbering = Numbering { numbers, highest: @highest_number() + splice.frames.size }
  Run { ..self, frames, numbering }
}

// Whether the run may have become this since it was `earlier`. Each frame is one that it had then,
// under the same number, or has a number that it had never used.
pub spec fn Run.may_follow(self, earlier: Run) -> Bool {
  @volunteer == earlier.volunteer
    and @highest_number() >= earlier.highest_number()
    and every index, frame in @frames {
      @number(index) > earlier.highest_number() or any was in 0..earlier.frames.size {
        earlier.number(was) == @number(index) and earlier.frames[was] == frame
      }
    }
}

pub fn Run.follows(self, earlier: Run) -> Bool {
  claim result == @may_follow(earlier)

  if @volunteer != earlier.volunteer or @highest_number() < earlier.highest_number() {
    return false
  }

  var by_number = Map<Int, Frame>()
  for index, frame in earlier.frames {
    invariant every was in 0..index { by_number.get(earlier.number(was)) == earlier.frames[was] }
    invariant every number, _ in by_number {
      any was in 0..index { earlier.number(was) == number }
    }

    by_number[earlier.number_at(index)] = frame
  }

  for index, frame in @frames {
    number = @number_at(index)
    if number <= earlier.highest_number() and by_number.get(number) != frame { return false }
  }

  true
}
