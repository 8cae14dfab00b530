// The stored data, and the rules that every change to it has to follow.
part state/offers, state/plans

import server/saved_state
import server/store
import ./assembly
import ./frames { Frame, FrameNumber, Signature }
import ./image_files { Checksum, ImageFile }
import ./images { Image, Images }
import ./limits { Name }
import ./placement { Placement }
import ./rejection { Rejection }
import ./runs { Amendment, NamedRun, Run, Runs, Serial, Splice }
import ./seams
import ./stretch { PlacedRun, Scan, Stretch }

// A reel's row stays when its last run goes, so its revision never gives a serial twice.
data Reel {
  revision: Int = 0,           // This goes up whenever the reel's runs change.
  run_names: List<Text> = [],  // These are in the order that they arrived.
  stretches: List<Stretch> = [],
}

fn Reel.run_sizes(self) -> List<Size> {
  @stretches.flat_map(stretch => stretch.runs.map(run => run.place.size))
}

fn Reel.position_count(self) -> Int { @stretches.sum(stretch => stretch.signatures.size) }

// These give `usage` without a walk of every reel. The totals are all kept under one key.
data ReelIndexes {
  frames: store.Index<Int>,
  positions: store.Index<Int>,
  longest_run: store.Index<Int>,
  longest_names: store.Index<Int>,
}

const all_reels = 0

ReelIndexes is store.Indexes<Text, Reel> {
  fn add_keys(edit self, name: Text, reel: Reel) {
    @frames.add_amount(all_reels, reel.run_sizes().sum())
    @positions.add_amount(all_reels, reel.position_count())
    @longest_run.add(reel.run_sizes().max() else 0)
    @longest_names.add(reel.run_names.map(run => name.size + run.size).max() else 0)
  }
}

pub type State {
  reels: store.Table<Text, Reel, store.InMemory, ReelIndexes> = store.Table(),
  pub readonly runs: Runs = store.Table(),
  pub readonly images: Images = Images(),
}

pub State is store.Tables

pub const database = saved_state.Database<State>.new()

pub State is saved_state.Stored {
  fn rules(before: State, after: State, edit tx: saved_state.Tx) {
    frames_are_fixed = after.runs.all_changes(before.runs, (_, was, now) => {
      if was is some(earlier) and now is some(run) { run.follows(earlier) } else { true }
    })

    kept_frames_are_fixed =
      tx.keeps_rule("a run keeps its volunteer, and a number its frame", frames_are_fixed)
    proved require kept_frames_are_fixed

    images_are_kept = after.images.keeps(before.images, (reel, run, number) => {
      after.runs.read((reel, run), row => row.index_of(number) is not none) else false
    })

    kept_images_are_kept =
      tx.keeps_rule("an image is kept as long as its frame is", images_are_kept)
    proved require kept_images_are_kept

    images_match = after.images.all_added(before.images, (reel, run, number, image) => {
      after.runs.read((reel, run), row => has_frame_for(row, number, image)) else false
    })

    kept_images_match = tx.keeps_rule("an image is as sharp as its frame was listed", images_match)
    proved require kept_images_match

    runs_are_placed = after.reels.all_changes(
      before.reels,
      (reel, _, _) => after.places_every_run(reel),
    ) and after.runs.all_changes(before.runs, ((reel, _), _, _) => after.places_every_run(reel))
    tx.guard_rule("each run is whole and in order in one stretch", runs_are_placed)

    stretches_are_unbroken = after.reels.all_changes(before.reels, (_, _, now) => {
      if now is some(reel) { reel.stretches.all(stretch => stretch.is_unbroken()) } else { true }
    })

    tx.guard_rule("a stretch's runs cover it, and overlap by enough", stretches_are_unbroken)
  }
}

fn has_frame_for(run: Run, number: Int, image: Image) -> Bool {
  frame = run.frame(number) else return false
  frame.signature is not :blank and frame.sharpness == image.sharpness
}

fn State.places_every_run(self, reel: Str) -> Bool {
  var unplaced = Set.of(@runs.all().under(reel).keys().map(((_, name)) => name))
  for stretch in @reels.get(reel)?.stretches else [] {
    for placed in stretch.runs {
      run = @runs.get((reel, placed.name)) else return false
      if not unplaced.has(placed.name) or placed.place.size != run.frames.size { return false }
      unplaced.swap_remove(placed.name)
      for index, frame in run.frames {
        if stretch.signatures.get(placed.place.position_of(index)) != frame.signature {
          return false
        }
      }
    }
  }

  unplaced.is_empty()
}

// ## Reading

pub spec fn State.saved_stretches(self, reel: Str) -> [Stretch] {
  if @reels.row(reel) is some(row) { row.stretches } else { [] }
}

pub spec fn State.saved_run(self, reel: Str, name: Str) -> Run? { @runs.row((reel, name)) }

pub fn State.stretches(self, reel: Str) -> List<Stretch> {
  claim fails == (@reels.row(reel) is none)
  claim if succeeds { result == @saved_stretches(reel) }

  @reels.read(reel, row => copy row.stretches) else fail Rejection.missing
}

pub fn State.run(self, reel: Str, name: Str) -> Run {
  claim fails == (@saved_run(reel, name) is none)
  claim if succeeds { @saved_run(reel, name) == result }

  @runs.get((reel, name)) else fail Rejection.missing
}

// The serial of the run that has this name now, if any does.
pub fn State.serial(self, reel: Str, name: Str) -> Serial? {
  claim result == @saved_run(reel, name)?.serial

  @runs.read((reel, name), run => run.serial)
}

pub fn State.run_size(self, reel: Str, name: Str) -> Int {
  @runs.read((reel, name), run => run.frames.size) else fail Rejection.missing
}

pub fn State.position_count(self, reel: Str) -> Int {
  @reels.read(reel, row => row.position_count()) else fail Rejection.missing
}

pub fn State.frame_count(self, reel: Str) -> Int {
  @reels.read(reel, row => row.run_sizes().sum()) else fail Rejection.missing
}

pub fn State.stretch_count(self, reel: Str) -> Int {
  @reels.read(reel, row => row.stretches.size) else fail Rejection.missing
}

// How much the store holds, in all of its reels.
pub data Usage {
  reels: Size,
  runs: Size,
  frames: Size,
  positions: Size,
  images: Size,
  longest_run: Int,
  longest_names: Int,  // This is for a reel's name and one of its runs' together.
}

pub fn State.usage(self) -> Usage {
  Usage {
    reels: @reels.size(),
    runs: @runs.size(),
    frames: @reels.sum_by(it => it.frames, all_reels),
    positions: @reels.sum_by(it => it.positions, all_reels),
    images: @images.count(),
    longest_run: @highest(it => it.longest_run),
    longest_names: @highest(it => it.longest_names),
  }
}

inline fn State.highest(self, by: pure fn(ReelIndexes) -> store.Index<Int>) -> Int {
  for row in @reels.all_by(by).reversed() { return row.walk_key() }
  0
}

fn State.revision(self, reel: Str) -> Int { @reels.read(reel, row => row.revision) else 0 }

fn State.run_names(self, reel: Str) -> List<Text> {
  @reels.read(reel, row => copy row.run_names) else []
}

fn State.scans(self, reel: Str) -> List<Scan> {
  @run_names(reel).map(name => {
    @runs.read((reel, name), run => run.scan(name)) else panic("a reel's runs are all stored")
  })
}

// The reel's runs that aren't in the same stretch as this one, oldest first.
pub fn State.runs_apart_from(self, reel: Str, name: Str) -> List<NamedRun> {
  joined = @whereabouts(reel, name).runs
  @run_names(reel).filter(other => not joined.any(placed => placed.name == other)).map(other => {
    NamedRun {
      name: other,
      run: @runs.get((reel, other)) else panic("a reel's runs are all stored"),
    }
  })
}

// A run's place, and all the runs of its stretch.
data Whereabouts { place: Placement, runs: List<PlacedRun> }

spec fn State.is_placed(self, reel: Str, name: Str) -> Bool {
  any stretch in @saved_stretches(reel) { stretch.has_run(name) }
}

fn State.whereabouts(self, reel: Str, name: Str) -> Whereabouts {
  claim succeeds == @is_placed(reel, name)
  claim if succeeds {
    any stretch in @saved_stretches(reel), placed in stretch.runs {
      placed.name == name and result.place == placed.place and result.runs == stretch.runs
    }
  }

  found = @reels.read(reel, row => {
    for stretch in row.stretches {
      run = stretch.runs.first_where(placed => placed.name == name) else continue
      return Whereabouts { place: run.place, runs: stretch.runs }
    }

    fail Rejection.missing
  })

  found else fail Rejection.missing
}
