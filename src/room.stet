// Keeps room for taking out runs and frames, by refusing additions before they use it. README.md
// gives these amounts to the operator.
import error
import tasks
import server/config
import ./limits { max_frames_per_reel }
import ./locks
import ./reserve
import ./state { database, Usage }

// Fails unless there's room to add an image's record, or this many frames. The caller has to hold
// the reserve's lock.
pub fn check(reserve_file: Path, frames: Size = 0) {
  usage = database.state().usage()
  if not config.has_memory_for_growth(memory_to_keep(usage)) {
    fail error.other("memory is full, apart from what's kept for removals")
  }

  reserve.grow(reserve_file, disk_to_keep(Usage {
    ..usage,
    frames: usage.frames + frames,
  })) catch e {
    reserve.shrink(reserve_file, disk_to_keep(usage))
    fail e
  }
}

// Makes a removal's change. If the disk is too full for it, it's given the reserve.
pub inline fn for_removal<T>(reserve_file: Path, change: fn() -> T fails error.Error) -> T {
  locks.with_reserve(:together, () => {
    saved = change()
    refit(reserve_file)
    saved
  }) catch e {
    if not is_for_lack_of_disk(e) { fail e }
    locks.with_reserve(:alone, () => {
      reserve.shrink(reserve_file, 0)
      saved = once_there_is_room(change) catch failure {
        refit(reserve_file)
        fail failure
      }

      // Even a removal makes the journal longer, so the reserve would run out without this.
      database.erase_removed_data() catch failure {
        Log.line("can't shorten the journal: {failure}")
      }

      refit(reserve_file)
      saved
    })
  }
}

// Gives the reserve the size that the store now calls for, or as much of it as the disk has.
pub fn refit(reserve_file: Path) {
  size = disk_to_keep(database.state().usage())
  {
    reserve.shrink(reserve_file, size)
    reserve.grow(reserve_file, size)
  } catch e {
    Log.line("can't keep room on the disk for removals: {e}")
  }
}

// The store goes on refusing changes for a moment after it has found the disk full.
inline fn once_there_is_room<T>(change: fn() -> T fails error.Error) -> T {
  deadline = Clock.monotonic() + 5s
  loop {
    return change() catch e {
      if not is_for_lack_of_disk(e)
          or Clock.monotonic() >= deadline
          or tasks.sleep(20ms) is not :woke {
        fail e
      }

      continue
    }
  }
}

fn is_for_lack_of_disk(e: error.Error) -> Bool { e.cause is :full and e.had_no_effect() }

// ## How much

// These were measured, and have a margin. test/full_memory.py and slow/full-of-images.py try them.
fn memory_to_keep(usage: Usage) -> Int {
  to_assemble = 80 * min(usage.frames, max_frames_per_reel)
  to_drop_images = (600 + 5 * usage.longest_names) * min(usage.images, usage.longest_run)

  // A run's images are spread all through the index of files, and the store copies each part that
  // it edits.
  to_copy_index = (50 + usage.longest_names) * usage.images

  // Removals also add to the store for good, since they number a run's frames, and may undo joins.
  to_grow = 8 * usage.frames + 12 * (usage.frames - usage.positions)
  to_assemble + to_drop_images + to_copy_index + to_grow
}

const max_change_size = 8 << 20

fn disk_to_keep(usage: Usage) -> Size {
  // The most that the rows could come to, whatever is taken out. They may grow by nearly this much,
  // and a copy of them still has to fit beside the journal.
  rows = 40 * usage.frames + 500 * (usage.reels + usage.runs + usage.images)

  // The store has a small reserve too, which it refills first.
  2 * rows + min(rows, max_change_size) + (2 << 20)
}
