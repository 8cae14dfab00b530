// A file that holds nothing but disk space, so that nothing else can fill it.
import io

// Sizes are rounded up to this, so most calls change nothing.
const step = 256 << 10

// If the disk fills, the file keeps the space that it got.
pub fn grow(path: Path, size: Size) {
  from = size_of(path)
  if from >= size { return }
  file = io.open_to_write(path, durable: from == 0)
  for at in from - from % step..size by step {
    match Disk.reserve(file.handle, at, step) {
      :done => {}
      // A write keeps even the last few bytes that fit. They're random, in case the disk
      // compresses.
      :failed(:unsupported | :full) => file.write_at_yielding(at, Random.bytes(step))
      :failed(reason) => fail file.error(reason)
    }
  }

  file.sync()
}

pub fn shrink(path: Path, size: Size) {
  if size_of(path) > size.round_up(step) {
    io.open_to_write(path, durable: false).resize(size.round_up(step))
  }
}

fn size_of(path: Path) -> Int { io.stat(path)?.size else 0 }
