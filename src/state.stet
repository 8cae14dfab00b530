// The stored data, and the rules that every change to it has to follow.
import server/saved_state
import server/store
import ./assembly
import ./frames { Frame, FrameNumber, Signature }
import ./image_files { Checksum, ImageFile }
import ./images { Image, Images }
import ./limits { Name }
import ./placement { Placement }
import ./rejection { Rejection }
import ./runs { Amendment, NamedRun, Run, Runs, Serial, Splice }
import ./seams
import ./stretch { PlacedRun, Scan, Stretch }

// A reel's row stays when its last run goes, so its revision never gives a serial twice.
data Reel {
  revision: Int = 0,           // This goes up whenever the reel's runs change.
  run_names: List<Text> = [],  // These are in the order that they arrived.
  stretches: List<Stretch> = [],
}

fn Reel.run_sizes(self) -> List<Size> {
  @stretches.flat_map(stretch => stretch.runs.map(run => run.place.size))
}

fn Reel.position_count(self) -> Int { @stretches.sum(stretch => stretch.signatures.size) }

// These give `usage` without a walk of every reel. The totals are all kept under one key.
data ReelIndexes {
  frames: store.Index<Int>,
  positions: store.Index<Int>,
  longest_run: store.Index<Int>,
  longest_names: store.Index<Int>,
}

const all_reels = 0

ReelIndexes is store.Indexes<Text, Reel> {
  fn add_keys(edit self, name: Text, reel: Reel) {
    @frames.add_amount(all_reels, reel.run_sizes().sum())
    @positions.add_amount(all_reels, reel.position_count())
    @longest_run.add(reel.run_sizes().max() else 0)
    @longest_names.add(reel.run_names.map(run => name.size + run.size).max() else 0)
  }
}

pub type State {
  reels: store.Table<Text, Reel, store.InMemory, ReelIndexes> = store.Table(),
  pub readonly runs: Runs = store.Table(),
  pub readonly images: Images = Images(),
}

pub State is store.Tables

pub const database = saved_state.Database<State>.new()

pub State is saved_state.Stored {
  fn rules(before: State, after: State, edit tx: saved_state.Tx) {
    frames_are_fixed = after.runs.all_changes(before.runs, (_, was, now) => {
      if was is some(earlier) and now is some(run) { run.follows(earlier) } else { true }
    })

    kept_frames_are_fixed =
      tx.keeps_rule("a run keeps its volunteer, and a number its frame", frames_are_fixed)
    proved require kept_frames_are_fixed

    images_are_kept = after.images.keeps(before.images, (reel, run, number) => {
      after.runs.read((reel, run), row => row.index_of(number) is not none) else false
    })

    kept_images_are_kept =
      tx.keeps_rule("an image is kept as long as its frame is", images_are_kept)
    proved require kept_images_are_kept

    images_match = after.images.all_added(before.images, (reel, run, number, image) => {
      after.runs.read((reel, run), row => has_frame_for(row, number, image)) else false
    })

    kept_images_match = tx.keeps_rule("an image is as sharp as its frame was listed", images_match)
    proved require kept_images_match

    runs_are_placed = after.reels.all_changes(
      before.reels,
      (reel, _, _) => after.places_every_run(reel),
    ) and after.runs.all_changes(before.runs, ((reel, _), _, _) => after.places_every_run(reel))
    tx.guard_rule("each run is whole and in order in one stretch", runs_are_placed)

    stretches_are_unbroken = after.reels.all_changes(before.reels, (_, _, now) => {
      if now is some(reel) { reel.stretches.all(stretch => stretch.is_unbroken()) } else { true }
    })

    tx.guard_rule("a stretch's runs cover it, and overlap by enough", stretches_are_unbroken)
  }
}

fn has_frame_for(run: Run, number: Int, image: Image) -> Bool {
  frame = run.frame(number) else return false
  frame.signature is not :blank and frame.sharpness == image.sharpness
}

fn State.places_every_run(self, reel: Str) -> Bool {
  var unplaced = Set.of(@runs.all().under(reel).keys().map(((_, name)) => name))
  for stretch in @reels.get(reel)?.stretches else [] {
    for placed in stretch.runs {
      run = @runs.get((reel, placed.name)) else return false
      if not unplaced.has(placed.name) or placed.place.size != run.frames.size { return false }
      unplaced.swap_remove(placed.name)
      for index, frame in run.frames {
        if stretch.signatures.get(placed.place.position_of(index)) != frame.signature {
          return false
        }
      }
    }
  }

  unplaced.is_empty()
}

// ## Reading

pub spec fn State.saved_stretches(self, reel: Str) -> [Stretch] {
  if @reels.row(reel) is some(row) { row.stretches } else { [] }
}

pub spec fn State.saved_run(self, reel: Str, name: Str) -> Run? { @runs.row((reel, name)) }

pub fn State.stretches(self, reel: Str) -> List<Stretch> {
  claim fails == (@reels.row(reel) is none)
  claim if succeeds { result == @saved_stretches(reel) }

  @reels.read(reel, row => copy row.stretches) else fail Rejection.missing
}

pub fn State.run(self, reel: Str, name: Str) -> Run {
  claim fails == (@saved_run(reel, name) is none)
  claim if succeeds { @saved_run(reel, name) == result }

  @runs.get((reel, name)) else fail Rejection.missing
}

// The serial of the run that has this name now, if any does.
pub fn State.serial(self, reel: Str, name: Str) -> Serial? {
  claim result == @saved_run(reel, name)?.serial

  @runs.read((reel, name), run => run.serial)
}

pub fn State.run_size(self, reel: Str, name: Str) -> Int {
  @runs.read((reel, name), run => run.frames.size) else fail Rejection.missing
}

pub fn State.position_count(self, reel: Str) -> Int {
  @reels.read(reel, row => row.position_count()) else fail Rejection.missing
}

pub fn State.frame_count(self, reel: Str) -> Int {
  @reels.read(reel, row => row.run_sizes().sum()) else fail Rejection.missing
}

pub fn State.stretch_count(self, reel: Str) -> Int {
  @reels.read(reel, row => row.stretches.size) else fail Rejection.missing
}

// How much the store holds, in all of its reels.
pub data Usage {
  reels: Size,
  runs: Size,
  frames: Size,
  positions: Size,
  images: Size,
  longest_run: Int,
  longest_names: Int,  // This is for a reel's name and one of its runs' together.
}

pub fn State.usage(self) -> Usage {
  Usage {
    reels: @reels.size(),
    runs: @runs.size(),
    frames: @reels.sum_by(it => it.frames, all_reels),
    positions: @reels.sum_by(it => it.positions, all_reels),
    images: @images.count(),
    longest_run: @highest(it => it.longest_run),
    longest_names: @highest(it => it.longest_names),
  }
}

inline fn State.highest(self, by: pure fn(ReelIndexes) -> store.Index<Int>) -> Int {
  for row in @reels.all_by(by).reversed() { return row.walk_key() }
  0
}

fn State.revision(self, reel: Str) -> Int { @reels.read(reel, row => row.revision) else 0 }

fn State.run_names(self, reel: Str) -> List<Text> {
  @reels.read(reel, row => copy row.run_names) else []
}

fn State.scans(self, reel: Str) -> List<Scan> {
  @run_names(reel).map(name => {
    @runs.read((reel, name), run => run.scan(name)) else panic("a reel's runs are all stored")
  })
}

// The reel's runs that aren't in the same stretch as this one, oldest first.
pub fn State.runs_apart_from(self, reel: Str, name: Str) -> List<NamedRun> {
  joined = @whereabouts(reel, name).runs
  @run_names(reel).filter(other => not joined.any(placed => placed.name == other)).map(other => {
    NamedRun {
      name: other,
      run: @runs.get((reel, other)) else panic("a reel's runs are all stored"),
    }
  })
}

// ## Images

// A run's place, and all the runs of its stretch.
data Whereabouts { place: Placement, runs: List<PlacedRun> }

spec fn State.is_placed(self, reel: Str, name: Str) -> Bool {
  any stretch in @saved_stretches(reel) { stretch.has_run(name) }
}

fn State.whereabouts(self, reel: Str, name: Str) -> Whereabouts {
  claim succeeds == @is_placed(reel, name)
  claim if succeeds {
    any stretch in @saved_stretches(reel), placed in stretch.runs {
      placed.name == name and result.place == placed.place and result.runs == stretch.runs
    }
  }

  found = @reels.read(reel, row => {
    for stretch in row.stretches {
      run = stretch.runs.first_where(placed => placed.name == name) else continue
      return Whereabouts { place: run.place, runs: stretch.runs }
    }

    fail Rejection.missing
  })

  found else fail Rejection.missing
}

// Whether `wanted` is, in order, the indexes of just those frames of the run whose images are
// needed at the positions where they lie in the saved stretch.
spec fn State.is_wanted_list(self, reel: Str, name: Str, wanted: [Int]) -> Bool {
  @saved_run(reel, name) is some(run)
    and (every i in 1..wanted.size { wanted[i - 1] < wanted[i] })
    and (every index in wanted { 0 <= index < run.frames.size })
    and any stretch in @saved_stretches(reel), placed in stretch.runs {
      placed.name == name and every index, frame in run.frames {
        wanted.has(index)
          == @images.needs(@runs, reel, stretch.runs, placed.place.position(index), frame)
      }
    }
}

// The indexes of the run's frames whose images the server still needs.
fn State.wanted_indexes(self, reel: Str, name: Str) -> List<Int> {
  claim succeeds == (@saved_run(reel, name) is not none and @is_placed(reel, name))
  claim if succeeds { @is_wanted_list(reel, name, result) }

  run = @runs.get((reel, name)) else fail Rejection.missing
  Whereabouts { place, runs } = @whereabouts(reel, name)
  var wanted = List<Int>()
  for index, frame in run.frames {
    invariant every i in 1..wanted.size { wanted[i - 1] < wanted[i] }
    invariant every done in wanted { 0 <= done < index }
    invariant every done in 0..index {
      wanted.has(done) == @images.needs(@runs, reel, runs, place.position(done), run.frames[done])
    }

    if @images.wants(@runs, reel, runs, place.position_of(index), frame) { wanted.push(index) }
  }

  wanted
}

// Whether `numbers` is what those frames go by, in the run's order.
pub spec fn State.are_wanted(self, reel: Str, name: Str, numbers: [FrameNumber]) -> Bool {
  @saved_run(reel, name) is some(run) and any indexes: List<Int> {
    @is_wanted_list(reel, name, indexes)
      and numbers.size == indexes.size
      and every i, number in numbers { run.has_number_at(indexes[i], number) }
  }
}

pub fn State.wanted_frames(self, reel: Str, name: Str) -> List<FrameNumber> {
  claim succeeds == (@saved_run(reel, name) is not none and @is_placed(reel, name))
  claim if succeeds { @are_wanted(reel, name, result) }

  indexes = @wanted_indexes(reel, name)
  @runs.read((reel, name), run => indexes.map(index => run.number_at(index)))
    else fail Rejection.missing
}

// Which frame an image is said to show. The signature catches a client that has lost count.
pub data Offer {
  volunteer: Text,
  reel: Name,
  run: Name,
  serial: Serial?,
  number: FrameNumber,
  signature: Signature,
}

// A frame, and where it is in its run.
data Offered { index: Size, frame: Frame }

// Whether this is the frame that's offered, and it's the volunteer's own and has that signature.
spec fn State.is_offered(self, offer: Offer, offered: Offered) -> Bool {
  @saved_run(offer.reel, offer.run) is some(run)
    and run.serial == offer.serial
    and run.has_number_at(offered.index, offer.number)
    and run.frames[offered.index] == offered.frame
    and run.volunteer == offer.volunteer
    and offered.frame.signature == offer.signature
}

spec fn State.is_good(self, offer: Offer) -> Bool {
  any offered: Offered { @is_offered(offer, offered) }
}

// Whether `is_needed` is the answer for that frame, at the position where it lies.
pub spec fn State.is_answer(self, offer: Offer, is_needed: Bool) -> Bool {
  any offered: Offered {
    @is_offered(offer, offered)
      and any stretch in @saved_stretches(offer.reel), placed in stretch.runs {
        position = placed.place.position(offered.index)
        placed.name == offer.run
          and is_needed == @images.needs(@runs, offer.reel, stretch.runs, position, offered.frame)
      }
  }
}

fn State.offered(self, offer: Offer) -> Offered {
  claim if succeeds { @is_offered(offer, result) } else { not @is_good(offer) }

  found = @runs.read((offer.reel, offer.run), run => {
    if run.serial != offer.serial { fail Rejection.missing }
    if run.volunteer != offer.volunteer { fail Rejection.not_yours }
    index = run.index_of(offer.number) else fail Rejection.missing
    frame = run.frames[index]
    if frame.signature != offer.signature { fail Rejection.signature }
    Offered { index, frame }
  })

  found else fail Rejection.missing
}

pub fn State.wants(self, offer: Offer) -> Bool {
  claim succeeds == (@is_good(offer) and @is_placed(offer.reel, offer.run))
  claim if succeeds { @is_answer(offer, result) }

  Offered { index, frame } = @offered(offer)
  Whereabouts { place, runs } = @whereabouts(offer.reel, offer.run)
  @images.wants(@runs, offer.reel, runs, place.position_of(index), frame)
}

// The file of the image that has been received for the offered frame, if one has.
pub fn State.file_for(self, offer: Offer) -> ImageFile? {
  claim succeeds == @is_good(offer)
  claim if succeeds {
    result == @images.received(offer.reel, offer.run, offer.number)?.file
  }

  _ = @offered(offer)
  @images.file(offer.reel, offer.run, offer.number)
}

// Returns false, and changes nothing, if the image isn't needed.
pub fn State.add_image(edit self, offer: Offer, file: ImageFile) -> Bool {
  claim succeeds == ((old self).is_good(offer) and (old self).is_placed(offer.reel, offer.run))
  claim if succeeds { (old self).is_answer(offer, result) }

  // It's saved as that very frame's, and nothing else changes.
  claim if succeeds and result {
    (any offered: Offered {
      image = Image { sharpness: offered.frame.sharpness, file }
      (old self).is_offered(offer, offered)
        and @images.adds(old @images, offer.reel, offer.run, offer.number, image)
    }) and identical(self, State { ..old self, images: @images })
  } else {
    identical(self, old self)
  }

  if not @wants(offer) { return false }
  image = Image { sharpness: @offered(offer).frame.sharpness, file }
  @images.add(offer.reel, offer.run, offer.number, image)
  true
}

// ## Changing a reel's runs

type Change = add(name: Text, run: Run) | amend(name: Text, splice: Splice) | withdraw(name: Text)

// Assembling a reel can take a while, so it's done between planning a change and applying it, when
// it holds up no other writer.
pub type Plan {
  reel: Text,
  revision: Int,  // The reel's revision when this was planned.
  change: Change,
  scans: List<Scan>,  // The runs that the reel will have.
}

// This is 0 just for a WITHDRAW, or an AMEND with no lines.
pub fn Plan.added_frames(self) -> Size {
  match @change {
    :add(_, run) => run.frames.size
    :amend(_, splice) => splice.frames.size
    :withdraw(_) => 0
  }
}

// Returns none if the reel already has this very run, so a client can retry after a lost reply.
pub fn State.plan_run(self, reel: Name, name: Name, run: Run) -> Plan? {
  claim if succeeds and result is none {
    @saved_run(reel, name) is some(saved)
      and saved.volunteer == run.volunteer
      and saved.frames == run.frames
  }

  claim if succeeds and result is some(plan) {
    plan.reel == reel and plan.change == :add(name, Run { ..run, serial: plan.revision + 1 })
  }

  if @runs.get((reel, name)) is some(existing) {
    if existing.volunteer != run.volunteer or existing.frames != run.frames {
      fail Rejection.exists
    }

    return none
  }

  scans = @scans(reel) + [run.scan(name)]
  if not limits.allow(scans) { fail Rejection.full }
  revision = @revision(reel)
  Plan { reel, revision, change: :add(name, Run { ..run, serial: revision + 1 }), scans }
}

// Returns none if the run already has those frames there, so a client can retry this too.
pub fn State.plan_amendment(
  self,
  volunteer: Str,
  reel: Name,
  name: Name,
  serial: Serial?,
  amendment: Amendment,
) -> Plan? {
  // **Rule 14.** It's for no run but the one with that serial.
  claim if @saved_run(reel, name)?.serial != serial { fails Rejection.missing }

  // It's for the run's own volunteer, and is only skipped if those frames are already there.
  claim if succeeds {
    @saved_run(reel, name) is some(run) and run.volunteer == volunteer and any splice: Splice {
      run.is_splice_for(amendment, splice)
        and (result is none) == (run.frames[splice.from..splice.to] == amendment.frames)
        and if result is some(plan) {
          plan.reel == reel and plan.change == :amend(name, splice)
        } else {
          true
        }
    }
  }

  // Apart from the limits, it's only refused if it isn't the volunteer's or makes no sense.
  claim if fails
      and @saved_run(reel, name) is some(run)
      and run.volunteer == volunteer
      and run.serial == serial {
    fails Rejection.full or every splice: Splice { not run.is_splice_for(amendment, splice) }
  }

  // **Rule 11.** The same runs are assembled in the same order, with this one as it will stand.
  claim if succeeds and result is some(plan) and plan.change is :amend(_, splice) {
    plan.scans.size == @run_names(reel).size and every i, other in @run_names(reel) {
      @saved_run(reel, other) is some(run)
        and plan.scans[i] == (if other == name { run.spliced(splice) } else { run }).scan(other)
    }
  }

  run = @run(reel, name)
  if run.serial != serial { fail Rejection.missing }
  if run.volunteer != volunteer { fail Rejection.not_yours }
  splice = run.splice_for(amendment)
  if run.frames[splice.from..splice.to] == splice.frames { return none }

  // The run keeps its place among the others, and so its age.
  amended = run.spliced(splice).scan(name)
  scans = @scans(reel).map(scan => if scan.name == name { amended } else { scan })
  if not limits.allow(scans) { fail Rejection.full }
  Plan { reel, revision: @revision(reel), change: :amend(name, splice), scans }
}

pub fn State.plan_withdrawal(self, volunteer: Str, reel: Name, name: Name) -> Plan {
  claim succeeds == (@saved_run(reel, name)?.volunteer == volunteer)
  claim if succeeds { result.reel == reel and result.change == :withdraw(name) }

  owner = @runs.read((reel, name), run => copy run.volunteer) else fail Rejection.missing
  if owner != volunteer { fail Rejection.not_yours }
  scans = @scans(reel).filter(scan => scan.name != name)
  Plan { reel, revision: @revision(reel), change: :withdraw(name), scans }
}

// A plan, and the stretches that it leads to. Stretches can only be saved as part of one of these.
pub type Assembled { plan: Plan, stretches: List<Stretch> }
  claim seams.have_every_scan(@stretches, @plan.scans)
  claim @stretches.sum(stretch => stretch.runs.size) == @plan.scans.size
  claim every stretch in @stretches {
    stretch.is_all_scanned() and seams.holds_together(stretch, @plan.scans)
  }

pub fn Plan.assembled(self) -> Assembled {
  claim result.plan == self
  claim result.stretches == assembly.assemble(@scans)

  Assembled { plan: self, stretches: assembly.assemble(@scans) }
}

// Returns the checksums of the images that it took out. Returns none, and changes nothing, if the
// reel's runs have changed since the plan was made.
pub fn State.apply(edit self, assembled: Assembled) -> List<Checksum>? {
  claim if result is not none {
    @reels.row(assembled.plan.reel)?.stretches == some(assembled.stretches)
  }

  claim if result is not none and assembled.plan.change is :add(name, run) {
    @saved_run(assembled.plan.reel, name) == run
  }

  claim if result is not none and assembled.plan.change is :amend(name, splice) {
    @is_amended(old self, assembled.plan.reel, name, splice)
  }

  // No run is lost, unless it's the one that's withdrawn.
  claim every reel: Text, name: Text {
    (old self).saved_run(reel, name) is none
      or @saved_run(reel, name) is not none
      or (reel == assembled.plan.reel and assembled.plan.change == :withdraw(name))
  }

  // **Rule 12.** The file of every image that goes is among those returned.
  claim if result is some(taken_out) {
    every reel: Text, name: Text, number: FrameNumber {
      if (old @images).received(reel, name, number) is some(image) {
        @images.received(reel, name, number) == image or taken_out.has(image.file.checksum)
      }
    }
  }

  claim if result is none { identical(self, old self) }

  Assembled { plan, stretches } = assembled
  if @revision(plan.reel) != plan.revision { return none }
  taken_out: List<Checksum> = match plan.change {
    :add(name, run) => {
      @runs.insert((plan.reel, name), run)
      []
    }
    :amend(name, splice) => @amend(plan.reel, name, splice)
    :withdraw(name) => {
      @runs.remove((plan.reel, name))
      @images.remove_run(plan.reel, name)
    }
  }

  run_names = plan.scans.map(scan => copy scan.name)
  @reels.put(plan.reel, Reel { revision: plan.revision + 1, run_names, stretches })
  taken_out
}

// **Rule 10.** The run has been spliced, and has lost the images of just the frames that went.
// Every other run and image is as it was.
spec fn State.is_amended(self, before: State, reel: Str, name: Str, splice: Splice) -> Bool {
  before.saved_run(reel, name) is some(earlier)
    and @saved_run(reel, name) is some(run)
    and run.is_spliced(earlier, splice)
    and @runs.differs_only_at(before.runs, (reel, name))
    and every r: Text, n: Text, number: FrameNumber {
      is_gone = r == reel
        and n == name
        and any index in splice.from..splice.to { earlier.has_number_at(index, number) }
      @images.received(r, n, number)
        == if is_gone { none } else { before.images.received(r, n, number) }
    }
}

// The images to remove are found here, and not in the plan, since more may arrive in between.
fn State.amend(edit self, reel: Str, name: Str, splice: Splice) -> List<Checksum> {
  claim @is_amended(old self, reel, name, splice)
  claim @images.adds_nothing(old @images) and identical(@reels, old @reels)
  claim every number: FrameNumber {
    if (old @images).received(reel, name, number) is some(image) {
      @images.received(reel, name, number) == image or result.has(image.file.checksum)
    }
  }

  run = @runs.get((reel, name)) else panic("the run was there at this revision")
  var taken_out = List<Checksum>()
  for index in splice.from..splice.to {
    if @images.remove(reel, name, run.number_at(index)) is some(checksum) {
      taken_out.push(checksum)
    }
  }

  @runs.put((reel, name), run.spliced(splice))
  taken_out
}
