// How large a run or a reel may be, and what it may be called.
import ./stretch { Scan }

// A real reel has a few thousand frames, so these leave room to scan one many times over.
pub const max_frames_per_run = 20_000
pub const max_frames_per_reel = 100_000
const max_runs_per_reel = 500

// Whether one reel may have all of these runs.
pub fn allow(scans: [Scan]) -> Bool {
  scans.size <= max_runs_per_reel
    and scans.all(scan => scan.signatures.size <= max_frames_per_run)
    and scans.sum(scan => scan.signatures.size) <= max_frames_per_reel
}

const name_characters =
  ascii_set_where(c => c is 'a'..='z' | 'A'..='Z' | '0'..='9' | '-' | '_' | '.')

// The name of a reel, or of a run within its reel.
pub type Name = Text where 1 <= it.size <= 64 and it.bytes.all(c => name_characters.has(c))
