// The stored data. It's only changed by `State.add_image` in state/offers.stet, and by
// `State.apply` in state/plans.stet.
part state/offers, state/plans, state/reading, state/rules, state/usage

import server/saved_state
import server/store
import ./assembly
import ./frames { Frame, FrameNumber, Signature }
import ./image_files { Checksum, ImageFile }
import ./images { Image, Images }
import ./limits { Name }
import ./placement { Placement }
import ./rejection { Rejection }
import ./runs { Amendment, NamedRun, Run, Runs, Serial, Splice }
import ./seams
import ./stretch { PlacedRun, Scan, Stretch }

// A reel's row stays when its last run goes, so its revision never gives a serial twice.
data Reel {
  revision: Int = 0,           // This goes up whenever the reel's runs change.
  run_names: List<Text> = [],  // These are in the order that they arrived.
  stretches: List<Stretch> = [],
}

fn Reel.run_sizes(self) -> List<Size> {
  @stretches.flat_map(stretch => stretch.runs.map(run => run.place.size))
}

fn Reel.position_count(self) -> Int { @stretches.sum(stretch => stretch.signatures.size) }

pub type State {
  reels: store.Table<Text, Reel, store.InMemory, ReelIndexes> = store.Table(),
  pub readonly runs: Runs = store.Table(),
  pub readonly images: Images = Images(),
}

pub State is store.Tables

pub const database = saved_state.Database<State>.new()
