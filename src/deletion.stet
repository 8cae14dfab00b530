// Deletes the image files that no frame needs. Images with the same bytes share a file, so it only
// goes with the last of them.
import codec
import error
import io
import tasks
import server/rules
import server/saved_state
import ./image_files { Checksum }
import ./images { Images }
import ./locks
import ./state { database, State }

// A deletion may have to wait for other requests' changes to be synced, so many wait together.
const max_deletions_at_once = 64

// Deletes each of these files unless a frame needs it, and logs any that can't be deleted. It only
// fails if a shutdown cuts it short. The caller mustn't be holding a file's lock.
pub fn delete_unneeded(folder: Path, checksums: [Checksum]) {
  if checksums.is_empty() { return }
  distinct = Set.of(checksums).keys()
  as_cleanup(() => {
    tasks.each_index(distinct.size, max_tasks: max_deletions_at_once, i => {
      delete_if_unneeded(folder, distinct[i]) catch e {
        Log.line("can't delete the image file {codec.hex(distinct[i])}: {e}")
      }

      if not tasks.yield_now() { fail error.other("a deletion was canceled") }
    })

    io.sync(folder) catch e {
      Log.line("deleted image files may come back in a crash: {e}")
    }
  })
}

fn delete_if_unneeded(folder: Path, checksum: Checksum) {
  // **Rules 7 and 10.** A file only goes once the store has said that no frame needs that very one.
  claim before Images.needs_file(_, asked) { asked == checksum }
  claim before image_files.remove(_, removed) {
    removed == checksum and last saved_state.Database<State>.change<Bool>(_, _, _) returned false
  }

  claim if succeeds {
    image_files.remove returned _ or saved_state.Database<State>.change<Bool> returned true
  }

  locks.with_file(checksum, :alone, () => {
    // This edits nothing. But unlike a read, it also sees the record of an IMAGE that gave up
    // waiting for the disk, and it fails if the store can't tell whether that was saved.
    is_needed = database.change(rules.no_caller(), (state, _) => state.images.needs_file(checksum))
    if not is_needed { image_files.remove(folder, checksum) }
  })
}
