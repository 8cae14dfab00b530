// The three locks that a request may hold while it waits. So that no two requests wait for each
// other, one that needs several takes them in this order, and holds no more than one of each kind:
//
// 1. a reel's turn
// 2. the disk's reserve
// 3. an image file
//
// Their keys share one namespace. A turn's key is its reel's name, which never has a space, so
// every other key has one.
import codec
import error
import server/slots
import ./image_files { Checksum }
import ./limits { Name }

// Changes to one reel's runs take turns, since each makes any other's assembly out of date. Files
// are deleted in the turn too, so an AMEND that's sent again isn't confirmed before they've gone.
pub inline fn in_turn<E>(reel: Name, change: fn() fails E) {
  slots.run_when_free(reel, () => 1, forever, change)
    else fail error.other("a wait for the reel was canceled")
}

// Additions and removals hold this together. A removal holds it alone while it uses the reserve's
// space, so that none of the others can take that space. Restoring a file doesn't take this lock.
pub inline fn with_reserve<T, E>(hold: Hold, work: fn() -> T fails E | error.Error) -> T {
  with_lock("the reserve", hold, work)
    else fail error.other("a wait for the disk's reserve was canceled")
}

// Images with the same bytes share a file, so one may be saved again, or read, just as it's about
// to go. Those requests hold this together, and a deletion holds it alone.
pub inline fn with_file<T: Owned, E>(checksum: Checksum, hold: Hold, work: fn() -> T fails E) -> T {
  with_lock("file {codec.hex(checksum)}", hold, work)
    else fail error.other("a wait for an image file was canceled")
}

const all_shares = 1 << 30

// Any number of requests may hold a lock together. To hold it alone, one takes all its shares.
pub table Hold | shares: Size {
  together     | 1
  alone        | all_shares
}

// Returns none if the wait was canceled.
inline fn with_lock<T, E>(key: Str, hold: Hold, work: fn() -> T fails E) -> T? {
  slots.run_when_free_by_size(key, hold.shares, all_shares, forever, work)
}
