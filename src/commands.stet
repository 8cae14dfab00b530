// Carries out requests on the store. A write returns only once it's safely on disk.
import cores
import error
import tasks
import server/rules
import server/saved_state
import server/slots
import ./deletion
import ./frames { FrameNumber }
import ./image_files { Checksum, ImageFile }
import ./limits { Name }
import ./locks
import ./rejection { Rejection }
import ./reports
import ./room
import ./runs { Amendment, Run, Serial }
import ./state { database, Offer, Outcome, Plan, State }

// The images folder, and the file that keeps disk space for removals.
pub data Paths { images: Path, reserve: Path }

// A reel at its limits takes a second or two, but thousands of look-alike frames take far longer.
const work_limits = tasks.Limits { cpu: :total(8s) }

// Runs a long computation while other connections carry on.
fn compute<T: Copy + Owned>(work: pure fn() -> T allowing tasks.Pauses) -> T {
  finished = tasks.isolated(limits: work_limits, () => cores.compute(work)) catch report {
    if report.reason is :cpu { fail Rejection.tangled }
    fail error.other("a computation was stopped")
  }

  finished else fail error.other("a computation was canceled")
}

// Whether `saved` is the state that was last read from the store.
spec fn is_latest(saved: State) -> Bool {
  last saved_state.Database<State>.state(_) returned latest and identical(latest.value, saved)
}

// Whether the last change to a reel's runs was made, and is on disk. A claim can't see which
// closure `change` was given, so this picks out the changes that call `State.apply` by their
// result's type.
spec fn was_saved() -> Bool {
  last saved_state.Database<State>.change<Outcome>(_, _, _) returned :applied(_)
}

// Whether that change took out these images.
spec fn took_out(checksums: [Checksum]) -> Bool {
  last saved_state.Database<State>.change<Outcome>(_, _, _) returned :applied(taken_out)
    and taken_out == checksums
}

pub fn add_run(paths: Paths, reel: Name, name: Name, run: Run) {
  claim before State.plan_run(saved, r, n, planned) {
    is_latest(saved) and r == reel and n == name and planned == run
  }

  claim if succeeds { was_saved() or last State.plan_run(_, _, _, _) returned none }
  claim before slots.run_when_free(key) { key == reel }

  locks.in_turn(reel, () => {
    while database.state().plan_run(reel, name, run) is some(plan) {
      if carry_out(paths, plan) is :applied(_) { return }
    }
  })
}

pub fn amend_run(
  paths: Paths,
  volunteer: Str,
  reel: Name,
  name: Name,
  serial: Serial?,
  amendment: Amendment,
) {
  claim before State.plan_amendment(saved, who, r, n, s, planned) {
    is_latest(saved)
      and who == volunteer
      and r == reel
      and n == name
      and s == serial
      and planned == amendment
  }

  claim if succeeds {
    (was_saved() and deletion.delete_unneeded returned _)
      or last State.plan_amendment(_, _, _, _, _, _) returned none
  }

  // **Rule 13.** Files are only deleted once a change has been saved, and are those it took out.
  claim before deletion.delete_unneeded(_, checksums) { took_out(checksums) }
  claim never uses image_files.remove except [deletion.delete_unneeded]

  claim before slots.run_when_free(key) { key == reel }

  locks.in_turn(reel, () => {
    while database.state().plan_amendment(volunteer, reel, name, serial, amendment) is some(plan) {
      if carry_out(paths, plan) is :applied(taken_out) {
        return deletion.delete_unneeded(paths.images, taken_out)
      }
    }
  })
}

pub fn withdraw_run(paths: Paths, volunteer: Str, reel: Name, name: Name) {
  claim before State.plan_withdrawal(saved, who, r, n) {
    is_latest(saved) and who == volunteer and r == reel and n == name
  }

  claim if succeeds { was_saved() and deletion.delete_unneeded returned _ }
  claim before deletion.delete_unneeded(_, checksums) { took_out(checksums) }
  claim never uses image_files.remove except [deletion.delete_unneeded]
  claim before slots.run_when_free(key) { key == reel }

  locks.in_turn(reel, () => {
    loop {
      plan = database.state().plan_withdrawal(volunteer, reel, name)
      if carry_out(paths, plan) is :applied(taken_out) {
        return deletion.delete_unneeded(paths.images, taken_out)
      }
    }
  })
}

// Assembles the reel and saves it. Even in turn, the plan is stale if the request before this one
// was stopped while its change was being saved. The caller then plans again.
fn carry_out(paths: Paths, plan: Plan) -> Outcome {
  // **Rule 16.** Frames are only added once it's known that room is left for removals.
  claim before State.apply { plan.added_frames() == 0 or room.check returned _ }

  assembled = compute(() => plan.assembled())
  if plan.is_removal() {
    return room.for_removal(paths.reserve, () => {
      database.change(rules.no_caller(), (state, tx) => {
        tx.allow_when_full()
        state.apply(assembled)
      })
    })
  }

  locks.with_reserve(:together, () => {
    room.check(paths.reserve, plan.added_frames())
    database.change(rules.no_caller(), (state, _) => state.apply(assembled))
  })
}

pub fn list_wanted(reel: Name, run: Name) -> List<Text> {
  claim before State.wanted_frames(saved, _, _) { is_latest(saved) }
  claim if succeeds {
    last State.wanted_frames(_, reel, run) returned wanted
      and result == wanted.map(number => "{number}")
  }

  database.state().wanted_frames(reel, run).map(number => "{number}")
}

// Returns false if the image is neither wanted nor needed to restore its file.
pub fn add_image(paths: Paths, offer: Offer, image: [u8], checksum: Checksum) -> Bool {
  // What's recorded is this offer, with the file that these bytes were checked and saved to.
  claim before State.add_image(_, recorded, file) {
    recorded == offer
      and image_files.save(paths.images, image, checksum) returned (file)
      and room.check returned _
  }

  claim before State.wants(_, asked) { asked == offer }
  claim before restore_image(_, restored, bytes, sum) {
    restored == offer and bytes == image and sum == checksum
  }

  claim if succeeds {
    save_image returned (result) or (State.wants returned false and restore_image returned (result))
  }

  if not database.state().wants(offer) {
    return restore_image(paths.images, offer, image, checksum)
  }

  was_recorded = save_image(paths, offer, image, checksum) catch e {
    if e is not Rejection(:checksum) { deletion.delete_unneeded(paths.images, [checksum]) }
    fail e
  }

  if not was_recorded { deletion.delete_unneeded(paths.images, [checksum]) }
  was_recorded
}

// No frame needs the file until it's recorded, so its lock is held until then.
fn save_image(paths: Paths, offer: Offer, image: [u8], checksum: Checksum) -> Bool {
  claim if succeeds {
    last saved_state.Database<State>.change<Bool>(_, _, _) returned (result)
  }

  locks.with_reserve(:together, () => locks.with_file(checksum, :together, () => {
    file = image_files.save(paths.images, image, checksum)
    room.check(paths.reserve)

    // This asks again, since the frame may have gone, or a sharper image come, during the write.
    database.change(rules.no_caller(), (state, _) => state.add_image(offer, file))
  }))
}

// Returns false, and writes nothing, unless this is the frame's own image and its file is damaged
// or gone. A removal's deletion waits for the lock, so the file can't outlast the frame.
fn restore_image(folder: Path, offer: Offer, image: [u8], checksum: Checksum) -> Bool {
  // **Rule 15.** `save` only writes bytes that have this checksum.
  claim before image_files.save(_, _, sum) {
    last State.file_for(_, offer) returned some(recorded)
      and recorded.checksum == sum
      and last image_files.is_sound(folder, recorded) returned false
  }

  claim before State.file_for(saved, _) { is_latest(saved) }
  claim if succeeds { result == (image_files.save returned _) }
  claim if succeeds { result == (image_files.is_sound returned false) }

  locks.with_file(checksum, :together, () => {
    file = database.state().file_for(offer) else return false
    if file.checksum != checksum or image_files.is_sound(folder, file) { return false }
    _ = image_files.save(folder, image, checksum)
    _ = database.state().file_for(offer)  // This fails if the frame went during the write.
    true
  })
}

pub fn find_image(reel: Name, run: Name, number: FrameNumber) -> ImageFile {
  claim if succeeds {
    last saved_state.Database<State>.state(_) returned saved
      and saved.images.received(reel, run, number)?.file == result
  }

  database.state().images.file(reel, run, number) else fail Rejection.missing
}

// `file` is what `find_image` gave. The frame may have been taken out since, and its file deleted.
pub fn load_image(
  folder: Path,
  reel: Name,
  run: Name,
  number: FrameNumber,
  file: ImageFile,
) -> List<u8> {
  locks.with_file(file.checksum, :together, () => {
    if find_image(reel, run, number) != file { fail Rejection.missing }
    image_files.load(folder, file)
  })
}

pub fn serial(reel: Name, run: Name) -> Serial? { database.state().serial(reel, run) }

pub fn list_frames(reel: Name, run: Name) -> List<Text> {
  claim before reports.frame_lines(listed) {
    last saved_state.Database<State>.state(_) returned saved
      and saved.saved_run(reel, run) == listed
  }

  reports.frame_lines(database.state().run(reel, run))
}

pub fn list_reel(reel: Name) -> List<Text> {
  // The stretches, the runs and the images are this reel's, as they were at one moment.
  claim before reports.reel_lines(listed, stretches, runs, images) {
    listed == reel
      and last saved_state.Database<State>.state(_) returned saved
      and stretches == saved.saved_stretches(reel)
      and identical(runs, saved.runs)
      and identical(images, saved.images)
  }

  saved = database.state()
  stretches = saved.stretches(reel)
  compute(() => reports.reel_lines(reel, stretches, saved.runs, saved.images))
}

pub fn list_gaps(reel: Name) -> List<Text> {
  claim before reports.gap_lines(stretches) {
    last saved_state.Database<State>.state(_) returned saved
      and stretches == saved.saved_stretches(reel)
  }

  // It only reads the store, so a warning changes nothing.
  claim never uses saved_state.Store except [saved_state.Database.state]

  stretches = database.state().stretches(reel)
  compute(() => reports.gap_lines(stretches))
}

pub fn list_slips(reel: Name, name: Name) -> List<Text> {
  // The run and the others are this reel's, as they were at one moment.
  claim before reports.slip_lines(run, others) {
    last saved_state.Database<State>.state(_) returned saved
      and saved.saved_run(reel, name) == run
      and others == saved.runs_apart_from(reel, name)
  }

  // It only reads the store, so the server never corrects a run itself.
  claim never uses saved_state.Store except [saved_state.Database.state]

  saved = database.state()
  run = saved.run(reel, name)
  others = saved.runs_apart_from(reel, name)
  compute(() => reports.slip_lines(run, others))
}
