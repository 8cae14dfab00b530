// Deletes the image files that no frame needs. Images with the same bytes share a file, so one may
// be saved again, or read, just as it's about to go. Those requests hold the file, and a deletion
// waits until it has the file to itself.
import codec
import error
import io
import tasks
import server/rules
import server/saved_state
import server/slots
import ./image_files { Checksum }
import ./images { Images }
import ./state { database, State }

// A hold takes one of a file's shares, and a deletion takes them all.
const all_shares = 1 << 30

// A deletion may have to wait for other requests' changes to be synced, so many wait together.
const max_deletions_at_once = 64

// Runs `work` while the file can't be deleted. Any number of requests may hold a file at once.
pub inline fn hold_off<T, E>(checksum: Checksum, work: fn() -> T fails E) -> T {
  with_shares(checksum, 1, work)
}

// A reel's turns are slots too, but no reel's name has a space.
inline fn with_shares<T, E>(checksum: Checksum, count: Size, work: fn() -> T fails E) -> T {
  slots.run_when_free_by_size("file {codec.hex(checksum)}", count, all_shares, forever, work)
    else fail error.other("a wait for an image file was canceled")
}

// Deletes each of these files unless a frame needs it, and logs any that can't be deleted. It only
// fails if a shutdown cuts it short. The caller mustn't be holding any of them.
pub fn delete_unneeded(folder: Path, checksums: [Checksum]) {
  if checksums.is_empty() { return }
  distinct = Set.of(checksums).keys()
  as_cleanup(() => {
    tasks.each_index(distinct.size, max_tasks: max_deletions_at_once, i => {
      delete_if_unneeded(folder, distinct[i]) catch e {
        Log.line("can't delete the image file {codec.hex(distinct[i])}: {e}")
      }

      if not tasks.yield_now() { fail error.other("a deletion was canceled") }
    })

    io.sync(folder) catch e {
      Log.line("deleted image files may come back in a crash: {e}")
    }
  })
}

fn delete_if_unneeded(folder: Path, checksum: Checksum) {
  // **Rules 7 and 10.** A file only goes once the store has said that no frame needs that very one.
  claim before Images.needs_file(_, asked) { asked == checksum }
  claim before image_files.remove(_, removed) {
    removed == checksum and last saved_state.Database<State>.change<Bool>(_, _, _) returned false
  }

  claim if succeeds {
    image_files.remove returned _ or saved_state.Database<State>.change<Bool> returned true
  }

  with_shares(checksum, all_shares, () => {
    // This edits nothing. But unlike a read, it also sees the record of an IMAGE that gave up
    // waiting for the disk, and it fails if the store can't tell whether that was saved.
    is_needed = database.change(rules.no_caller(), (state, _) => state.images.needs_file(checksum))
    if not is_needed { image_files.remove(folder, checksum) }
  })
}
