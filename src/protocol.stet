// Parses the lines that a client sends. README.md describes the protocol.
import codec
import ./frames { blank_frame, Frame, FrameNumber, Sharpness, Signature }
import ./image_files { Checksum, max_image_size }
import ./limits { max_frames_per_run, Name }

pub type FrameCount = Int where 0 <= it <= max_frames_per_run
pub type RunSize = FrameCount where it >= 1
type ImageSize = Int where 1 <= it <= max_image_size

// A request's first line.
pub type Request =
  | run(reel: Name, run: Name, frame_count: RunSize)
  | amend(reel: Name, run: Name, left: Size, right: Size, frame_count: FrameCount)
  | withdraw(reel: Name, run: Name)
  | want(reel: Name, run: Name)
  | image(ImageLine)
  | report(Report)
  | fetch(reel: Name, run: Name, number: FrameNumber)

pub data ImageLine {
  reel: Name,
  run: Name,
  number: FrameNumber,
  signature: Signature,
  size: ImageSize,
  checksum: Checksum,
}

// A request for one of the listings that reports.stet makes.
pub type Report =
  | reel(Name)
  | gaps(Name)
  | slips(reel: Name, run: Name)
  | frames(reel: Name, run: Name)

// Returns the token from a connection's first line.
pub fn parse_hello(line: [u8]) -> Text? {
  ["HELLO", token] = (try line.utf8()).words().list() else return none
  token
}

pub fn parse_request(line: [u8]) -> Request? {
  match (try line.utf8()).words().list() {
    ["RUN", reel, run, count] =>
      :run(try Name.of(reel), try Name.of(run), try RunSize.of(try count.parse_digits(10)))
    ["AMEND", reel, run, left, right, count] => :amend(
      try Name.of(reel),
      try Name.of(run),
      try Size.of(try left.parse_digits(10)),
      try Size.of(try right.parse_digits(10)),
      try FrameCount.of(try count.parse_digits(10)),
    )
    ["WITHDRAW", reel, run] => :withdraw(try Name.of(reel), try Name.of(run))
    ["WANT", reel, run] => :want(try Name.of(reel), try Name.of(run))
    ["IMAGE", reel, run, frame, mark, size, checksum] => :image(ImageLine {
      reel: try Name.of(reel),
      run: try Name.of(run),
      number: try parse_frame_number(frame),
      signature: try parse_mark(mark),
      size: try ImageSize.of(try size.parse_digits(10)),
      checksum: try parse_checksum(checksum),
    })
    ["REEL", reel] => :report(:reel(try Name.of(reel)))
    ["GAPS", reel] => :report(:gaps(try Name.of(reel)))
    ["SLIPS", reel, run] => :report(:slips(try Name.of(reel), try Name.of(run)))
    ["FRAMES", reel, run] => :report(:frames(try Name.of(reel), try Name.of(run)))
    ["FETCH", reel, run, frame] =>
      :fetch(try Name.of(reel), try Name.of(run), try parse_frame_number(frame))
    else => none
  }
}

// Parses one of the lines that follow RUN or AMEND.
pub fn parse_frame(line: [u8]) -> Frame? {
  match (try line.utf8()).words().list() {
    ["blank"] => blank_frame
    [mark, sharpness] => Frame {
      signature: try parse_mark(mark),
      sharpness: try Sharpness.of(try sharpness.parse_digits(10)),
    }
    else => none
  }
}

fn parse_mark(word: Str) -> Signature? {
  if word.size > 16 { return none }
  var mark: u64 = 0
  for digit in word.bytes { mark = (mark << 4) | u64(try digit.to_digit(16)) }
  :mark(mark)
}

fn parse_frame_number(word: Str) -> FrameNumber? { FrameNumber.of(try word.parse_digits(10)) }

fn parse_checksum(word: Str) -> Checksum? {
  bytes = try codec.from_hex(word)
  var checksum: Checksum = [0; 32]
  if bytes.size != checksum.size { return none }
  for i, byte in bytes { checksum[i] = byte }
  checksum
}
