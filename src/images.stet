// The images that have been received, and the rules for which to use and which to ask for.
import server/store
import ./frames { Frame, Sharpness }
import ./image_files { ImageFile }
import ./stretch { PlacedRun }

pub data Image { sharpness: Sharpness, file: ImageFile }

// The image of the frame at `index` in `run`.
pub data Choice { run: Text, index: Int, sharpness: Sharpness }

// An image belongs to a run's frame, and not to a position, which moves as runs are joined. One
// that has been outdone is kept, since it's needed again if that join is undone.
pub type Images { by_frame: store.Table<(Text, Text, Int), Image> = store.Table() }

pub Images is store.Tables

pub fn Images.new() -> Images { Images {} }

// How sharp the image is that `run` has sent for a position, if it has sent one.
spec fn Images.sharpness_at(self, reel: Str, run: PlacedRun, position: Int) -> Sharpness? {
  if not run.place.covers(position) { return none }
  @by_frame.row((reel, run.name, run.place.index_at(position)))?.sharpness
}

// The image to use at a position of the stretch that's made of `runs`.
pub fn Images.sharpest(self, reel: Str, runs: [PlacedRun], position: Int) -> Choice? {
  // It's an image that was received for this very position.
  claim if result is some(choice) {
    any run in runs {
      run.name == choice.run
        and run.place.position_of(choice.index) == position
        and @sharpness_at(reel, run, position) == choice.sharpness
    }
  }

  // If any was received, one is chosen, and none is sharper.
  claim every run in runs {
    if @sharpness_at(reel, run, position) is some(sharpness) {
      result is some(choice) and sharpness <= choice.sharpness
    }
  }

  var best: Choice? = none
  for run in runs {
    if not run.place.covers(position) { continue }
    index = run.place.index_at(position)
    image = @by_frame.get((reel, run.name, index)) else continue
    if best is some(rival) and rival.sharpness >= image.sharpness { continue }
    best = Choice { run: run.name, index, sharpness: image.sharpness }
  }

  best
}

// Whether the server needs the image of a frame that lies at `position`. A sharper frame that has
// only been listed doesn't count, since its image may never come.
pub fn Images.wants(self, reel: Str, runs: [PlacedRun], position: Int, frame: Frame) -> Bool {
  spec is_matched = any run in runs {
    @sharpness_at(reel, run, position) is some(sharpness) and sharpness >= frame.sharpness
  }

  claim result == (frame.signature is not :blank and not is_matched)

  if frame.signature is :blank { return false }
  best = @sharpest(reel, runs, position) else return true
  frame.sharpness > best.sharpness
}

pub fn Images.file(self, reel: Str, run: Str, index: Int) -> ImageFile? {
  @by_frame.get((reel, run, index))?.file
}

pub fn Images.add(edit self, reel: Str, run: Str, index: Int, image: Image) {
  @by_frame.insert((reel, run, index), image)
}

pub fn Images.remove_run(edit self, reel: Str, run: Str) {
  for key in @by_frame.all().under((reel, run)).keys() { @by_frame.remove(key) }
}

// Whether every image of `before` is still here and unchanged, unless `has_run` is false for its
// reel and run.
pub fn Images.keeps(self, before: Images, has_run: fn(Str, Str) -> Bool) -> Bool {
  @by_frame.all_changes(before.by_frame, ((reel, run, _), old_image, _) => {
    old_image is none or not has_run(reel, run)
  })
}
