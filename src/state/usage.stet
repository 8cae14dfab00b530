// Counts what the store holds, for room.stet to work out how much room to keep.
part of state

// How much the store holds, in all of its reels.
pub data Usage {
  reels: Size,
  runs: Size,
  frames: Size,
  positions: Size,
  images: Size,
  longest_run: Int,
  longest_names: Int,  // This is for a reel's name and one of its runs' together.
}

pub fn State.usage(self) -> Usage {
  Usage {
    reels: @reels.size(),
    runs: @runs.size(),
    frames: @reels.sum_by(it => it.frames, all_reels),
    positions: @reels.sum_by(it => it.positions, all_reels),
    images: @images.count(),
    longest_run: @highest(it => it.longest_run),
    longest_names: @highest(it => it.longest_names),
  }
}

inline fn State.highest(self, by: pure fn(ReelIndexes) -> store.Index<Int>) -> Int {
  for row in @reels.all_by(by).reversed() { return row.walk_key() }
  0
}

// These give `usage` without a walk of every reel. The totals are all kept under one key.
data ReelIndexes {
  frames: store.Index<Int>,
  positions: store.Index<Int>,
  longest_run: store.Index<Int>,
  longest_names: store.Index<Int>,
}

const all_reels = 0

ReelIndexes is store.Indexes<Text, Reel> {
  fn add_keys(edit self, name: Text, reel: Reel) {
    @frames.add_amount(all_reels, reel.run_sizes().sum())
    @positions.add_amount(all_reels, reel.position_count())
    @longest_run.add(reel.run_sizes().max() else 0)
    @longest_names.add(reel.run_names.map(run => name.size + run.size).max() else 0)
  }
}
