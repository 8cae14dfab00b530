// The stored data, and the rules that every change to it has to follow.
import server/saved_state
import server/store
import ./frames { Frame }
import ./rejection { Rejection }

// A real reel has a few thousand frames, so these leave room to scan one many times over.
pub const max_frames_per_run = 20_000
const max_frames_per_reel = 100_000
const max_runs_per_reel = 500

const name_characters =
  ascii_set_where(c => c is 'a'..='z' | 'A'..='Z' | '0'..='9' | '-' | '_' | '.')

// The name of a reel, or of a run within its reel.
pub type Name = Text where 1 <= it.size <= 64 and it.bytes.all(c => name_characters.has(c))

// One sitting at the scanner, with its frames in the order that they were scanned.
pub data Run { volunteer: Text, frames: List<Frame> }

pub type State { runs: store.Table<(Name, Name), Run> = store.Table() }

pub State is store.Tables

pub const database = saved_state.Database<State>.new()

pub State is saved_state.Stored {
  fn rules(before: State, after: State, edit tx: saved_state.Tx) {
    tx.guard_rule("a run is never changed", after.runs.all_old_rows(before.runs, _ => false))
  }
}

// Adding the same run again changes nothing, so a client can retry after a lost reply.
pub fn State.add_run(edit self, reel: Name, name: Name, run: Run) {
  if @runs.get((reel, name)) is some(existing) {
    if existing != run { fail Rejection.exists }
    return
  }

  others = @runs.all().under(reel).values()
  frame_count = others.sum(other => other.frames.size) + run.frames.size
  if others.size >= max_runs_per_reel or frame_count > max_frames_per_reel { fail Rejection.full }
  @runs.insert((reel, name), run)
}
