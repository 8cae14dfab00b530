// A run's frames, the numbers that they go by, and how a volunteer amends them.
import server/store
import ./frames { Frame, FrameNumber, Signature }
import ./rejection { Rejection }
import ./stretch { Scan }

// `numbers` is in the run's order, and `highest` is the highest number that the run has ever had.
pub type Numbering { numbers: List<FrameNumber>, highest: Size }
  where Set.of(numbers).size == numbers.size and numbers.all(number => number <= highest)

pub Numbering is store.Row

// One sitting at the scanner, with its frames in order. Until it's amended, they count from 1.
pub data Run { volunteer: Text, frames: List<Frame>, numbering: Numbering? = none }
  where numbering is none or numbering?.numbers.size == frames.size

// These are keyed by the names of the reel and the run.
pub type Runs = store.Table<(Text, Text), Run>

pub data NamedRun { name: Text, run: Run }

pub fn Run.signatures(self) -> List<Signature> { @frames.map(frame => frame.signature) }

pub fn Run.scan(self, name: Str) -> Scan { Scan { name, signatures: @signatures() } }

// ## Numbers

// Whether there's a frame at `index`, and it goes by `number`.
pub spec fn Run.has_number_at(self, index: Int, number: Int) -> Bool {
  0 <= index < @frames.size
    and number == if @numbering is some(numbering) { numbering.numbers[index] } else { index + 1 }
}

pub fn Run.number_at(self, index: Int) -> FrameNumber {
  require 0 <= index < @frames.size
  claim @has_number_at(index, result)

  if @numbering is some(numbering) { numbering.numbers[index] } else { index + 1 }
}

pub fn Run.index_of(self, number: Int) -> Size? {
  claim if result is some(index) { @has_number_at(index, number) }
  claim every index in 0..@frames.size { @has_number_at(index, number) == (result == index) }

  if @numbering is some(numbering) { return numbering.numbers.find_where(own => own == number) }
  if 1 <= number <= @frames.size { number - 1 } else { none }
}

pub fn Run.frame(self, number: Int) -> Frame? { @frames[try @index_of(number)] }

fn Run.highest_number(self) -> Size { @numbering?.highest else @frames.size }

// ## Amending

// `frames` is to replace whatever lies between the frames numbered `left` and `right`. A left of 0
// is the run's start, and a right of 0 is its end.
pub data Amendment { left: Size, right: Size, frames: List<Frame> }

// `frames` replaces those at the indexes `from..to`.
pub data Splice { from: Size, to: Size, frames: List<Frame> }

pub fn Run.splice_for(self, amendment: Amendment) -> Splice {
  var from: Size = 0, to = @frames.size
  if amendment.left != 0 {
    from = (@index_of(amendment.left) else fail Rejection.missing) + 1
  }

  if amendment.right != 0 { to = @index_of(amendment.right) else fail Rejection.missing }
  if from > to { fail Rejection.order }
  if to - from == @frames.size and amendment.frames.is_empty() { fail Rejection.empty }
  Splice { from, to, frames: amendment.frames }
}

pub fn Run.spliced(self, splice: Splice) -> Run {
  require splice.from <= splice.to <= @frames.size

  frames = @frames[..splice.from] + splice.frames + @frames[splice.to..]
  new_end = splice.from + splice.frames.size
  numbers: List<FrameNumber> = List.filled_by(frames.size, index => {
    if index < splice.from {
      @number_at(index)
    } else if index < new_end {
      @highest_number() + 1 + (index - splice.from)
    } else {
      @number_at(splice.to + (index - new_end))
    }
  })

  numbering = Numbering { numbers, highest: @highest_number() + splice.frames.size }
  Run { ..self, frames, numbering }
}

// Whether the run may have become this since it was `earlier`. Each frame is one that it had then,
// under the same number, or has a number that it had never used.
pub fn Run.follows(self, earlier: Run) -> Bool {
  if @volunteer != earlier.volunteer or @highest_number() < earlier.highest_number() {
    return false
  }

  var by_number = Map<Int, Frame>()
  for index, frame in earlier.frames { by_number[earlier.number_at(index)] = frame }
  for index, frame in @frames {
    number = @number_at(index)
    if number <= earlier.highest_number() and by_number.get(number) != frame { return false }
  }

  true
}
