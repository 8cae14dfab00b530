// About the most memory that it takes to build each report, which a request waits for first.
import ./protocol { Report }
import ./state { database }

// Fails if there's no such reel or run.
pub fn bytes_for(report: Report) -> Int {
  saved = database.state()
  match report {
    :reel(reel) => 512 * saved.position_count(reel)
    :gaps(reel) => {
      for_anchors = 192 * saved.position_count(reel)

      // There may be a LOOP line for every two stretches, however few positions they have.
      count = saved.stretch_count(reel)
      for_loops = 144 * (count * (count - 1) / 2)

      // The search for anchors has freed its memory by the time that those lines are made.
      max(for_anchors, for_loops)
    }
    :slips(reel, run) => 768 * saved.run_size(reel, run) + 256 * saved.frame_count(reel)
    :frames(reel, run) => 128 * saved.run_size(reel, run)
  }
}
