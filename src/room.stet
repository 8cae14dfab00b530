// Keeps room for taking out runs and frames, by refusing additions before they use it. README.md
// gives these amounts to the operator.
import error
import server/config
import ./state { database, max_frames_per_reel, Usage }

// Fails unless there's room to add to the store.
pub fn check() {
  if not config.has_memory_for_growth(memory_to_keep(database.state().usage())) {
    fail error.other("memory is full, apart from what's kept for removals")
  }
}

// These were measured with the longest signatures, and have a margin (test/full_memory.py).
fn memory_to_keep(usage: Usage) -> Int {
  to_assemble = 80 * min(usage.frames, max_frames_per_reel)
  to_drop_images = (600 + 5 * usage.longest_names) * min(usage.images, usage.longest_run)

  // A run's images are spread all through the index of files, and the store copies each part that
  // it edits.
  to_copy_index = (50 + usage.longest_names) * usage.images

  // Removals also add to the store for good, since they number a run's frames, and may undo joins.
  to_grow = 8 * usage.frames + 12 * (usage.frames - usage.positions)
  to_assemble + to_drop_images + to_copy_index + to_grow
}
