// The images that have been received, and the rules for which to use and which to ask for.
import server/store
import ./frames { Frame, FrameNumber, Sharpness }
import ./image_files { Checksum, ImageFile }
import ./runs { Runs }
import ./stretch { PlacedRun }

pub data Image { sharpness: Sharpness, file: ImageFile }

// The image of the frame that goes by `number` in `run`.
pub data Choice { run: Text, number: FrameNumber, sharpness: Sharpness }

// Images with the same bytes share a file, whichever runs and reels they're in.
data ImageIndexes { file: store.Index<Checksum> }

ImageIndexes is store.Indexes<(Text, Text, Int), Image> {
  fn add_keys(edit self, _id: (Text, Text, Int), image: Image) { @file.add(image.file.checksum) }
}

// An image belongs to a run's frame, and not to a position, which moves as runs are joined. One
// that has been outdone is kept, since it's needed again if that join is undone.
pub type Images {
  by_frame: store.Table<(Text, Text, Int), Image, store.InMemory, ImageIndexes> = store.Table(),
}

pub Images is store.Tables

pub fn Images.new() -> Images { Images {} }

// A saved key ends with the frame's number less one, and existing data needs it to stay so. That
// isn't the frame's index once its run has been amended. Everything else here goes by the number.
spec fn saved_key(reel: Str, run: Str, number: Int) -> (Text, Text, Int) { (reel, run, number - 1) }

fn key_of(reel: Str, run: Str, number: FrameNumber) -> (Text, Text, Int) {
  claim result == saved_key(reel, run, number)

  (reel, run, number - 1)
}

// The reel, the run and the frame's number.
fn frame_of(key: (Text, Text, Int)) -> (Str, Str, Int) {
  claim key == saved_key(result.0, result.1, result.2)

  (key.0, key.1, key.2 + 1)
}

// The image that has been received for the frame that goes by `number` in `run`.
pub spec fn Images.received(self, reel: Str, run: Str, number: FrameNumber) -> Image? {
  @by_frame.row(saved_key(reel, run, number))
}

// Whether `run` has a frame that goes by `number`, and it lies at `position`.
spec fn lies_at(saved: Runs, reel: Str, run: PlacedRun, number: Int, position: Int) -> Bool {
  saved.row((reel, run.name)) is some(row) and any index in 0..run.place.size {
    run.place.position(index) == position and row.has_number_at(index, number)
  }
}

// Whether any of `runs` has sent an image for `position` that's at least this sharp.
pub spec fn Images.has_as_sharp(
  self,
  saved: Runs,
  reel: Str,
  runs: [PlacedRun],
  position: Int,
  sharpness: Int,
) -> Bool {
  any run in runs {
    any number: FrameNumber {
      lies_at(saved, reel, run, number, position)
        and @received(reel, run.name, number) is some(image)
        and image.sharpness >= sharpness
    }
  }
}

// **Rule 4.** `choice` was received for this very position, and none that was is sharper.
pub spec fn Images.is_sharpest(
  self,
  saved: Runs,
  reel: Str,
  runs: [PlacedRun],
  position: Int,
  choice: Choice,
) -> Bool {
  (any run in runs {
    run.name == choice.run and lies_at(saved, reel, run, choice.number, position)
  })
    and @received(reel, choice.run, choice.number)?.sharpness == choice.sharpness
    and not @has_as_sharp(saved, reel, runs, position, choice.sharpness + 1)
}

// **Rule 5.** A sharper frame that has only been listed doesn't count, since its image may never
// come.
pub spec fn Images.needs(
  self,
  saved: Runs,
  reel: Str,
  runs: [PlacedRun],
  position: Int,
  frame: Frame,
) -> Bool {
  frame.signature is not :blank and not @has_as_sharp(saved, reel, runs, position, frame.sharpness)
}

// The image to use at a position of the stretch that's made of `runs`. `saved` has their numbers.
pub fn Images.sharpest(self, saved: Runs, reel: Str, runs: [PlacedRun], position: Int) -> Choice? {
  claim if result is some(choice) { @is_sharpest(saved, reel, runs, position, choice) }
  claim if result is none { not @has_as_sharp(saved, reel, runs, position, 0) }

  var best: Choice? = none
  for run in runs {
    if not run.place.covers(position) { continue }
    number = saved.read((reel, run.name), row => row.number_at(run.place.index_at(position)))
      else panic("a stretch's runs are all stored")
    image = @by_frame.get(key_of(reel, run.name, number)) else continue
    if best is some(rival) and rival.sharpness >= image.sharpness { continue }
    best = Choice { run: run.name, number, sharpness: image.sharpness }
  }

  best
}

// Whether the server needs the image of a frame that lies at `position`.
pub fn Images.wants(
  self,
  saved: Runs,
  reel: Str,
  runs: [PlacedRun],
  position: Int,
  frame: Frame,
) -> Bool {
  claim result == @needs(saved, reel, runs, position, frame)

  if frame.signature is :blank { return false }
  best = @sharpest(saved, reel, runs, position) else return true
  frame.sharpness > best.sharpness
}

pub fn Images.file(self, reel: Str, run: Str, number: FrameNumber) -> ImageFile? {
  claim result == @received(reel, run, number)?.file

  @by_frame.get(key_of(reel, run, number))?.file
}

pub fn Images.count(self) -> Size { @by_frame.size() }

// Whether any frame's image is in the file that has this checksum.
pub fn Images.needs_file(self, checksum: Checksum) -> Bool {
  claim result == any reel: Text, run: Text, key: Int {
    @by_frame.row((reel, run, key))?.file.checksum == checksum
  }

  @by_frame.count_by(it => it.file, checksum) > 0
}

pub fn Images.add(edit self, reel: Str, run: Str, number: FrameNumber, image: Image) {
  @by_frame.insert(key_of(reel, run, number), image)
}

// Returns the checksum of the image, if there was one.
pub fn Images.remove(edit self, reel: Str, run: Str, number: FrameNumber) -> Checksum? {
  file = @file(reel, run, number)
  @by_frame.remove(key_of(reel, run, number))
  file?.checksum
}

// Returns the checksums of the run's images.
pub fn Images.remove_run(edit self, reel: Str, run: Str) -> List<Checksum> {
  claim every r: Text, n: Text, key: Int {
    @by_frame.row((r, n, key))
      == if r == reel and n == run { none } else { (old @by_frame).row((r, n, key)) }
  }

  claim every number: FrameNumber {
    if (old self).received(reel, run, number) is some(image) { result.has(image.file.checksum) }
  }

  checksums = @by_frame.all().under((reel, run)).values().map(image => image.file.checksum)
  keys = @by_frame.all().under((reel, run)).keys()
  for done, key in keys {
    invariant every other: (Text, Text, Int) {
      @by_frame.row(other)
        == if keys[..done].has(other) { none } else { (old @by_frame).row(other) }
    }

    @by_frame.remove(key)
  }

  checksums
}

// Whether these are the images of `before` and one more.
pub spec fn Images.adds(
  self,
  before: Images,
  reel: Str,
  run: Str,
  number: FrameNumber,
  image: Image,
) -> Bool {
  @received(reel, run, number) == image
    and @by_frame.differs_only_at(before.by_frame, saved_key(reel, run, number))
}

// Whether each of these images was in `before`, just as it is now.
pub spec fn Images.adds_nothing(self, before: Images) -> Bool {
  every key: (Text, Text, Int) {
    @by_frame.row(key) is none or @by_frame.row(key) == before.by_frame.row(key)
  }
}

// Whether `rule` is true of each image that has been added since `before`.
pub fn Images.all_added(self, before: Images, rule: fn(Str, Str, Int, Image) -> Bool) -> Bool {
  @by_frame.all_changes(before.by_frame, (key, _, now) => {
    (reel, run, number) = frame_of(key)
    if now is some(image) { rule(reel, run, number, image) } else { true }
  })
}

// Whether every image of `before` is still here and unchanged, unless `has_frame` is false for its
// reel, run and number.
pub fn Images.keeps(self, before: Images, has_frame: fn(Str, Str, Int) -> Bool) -> Bool {
  @by_frame.all_changes(before.by_frame, (key, old_image, _) => {
    (reel, run, number) = frame_of(key)
    old_image is none or not has_frame(reel, run, number)
  })
}
