// Keeps each image in a file that's named by its SHA-256. deletion.stet decides when one goes.
import codec
import cores
import error
import io
import sha256
import tasks
import server/store
import ./rejection { Rejection }

pub const max_image_size = 64 << 20

pub type Checksum = [u8; 32]

// Only `save` makes one of these, so it stands for an image that was whole, and reached the disk.
pub type ImageFile { pub readonly checksum: Checksum, pub readonly size: Size }

pub ImageFile is store.Row

pub fn save(folder: Path, image: [u8], checksum: Checksum) -> ImageFile {
  claim before io.save(_, contents) { contents == image and sha256.sha256(contents) == checksum }
  claim if succeeds { io.save returned _ and result.checksum == checksum }

  if checksum_of(image) != checksum { fail Rejection.checksum }
  io.save(path_of(folder, checksum), image)
  ImageFile { checksum, size: image.size }
}

pub fn load(folder: Path, file: ImageFile) -> List<u8> {
  claim if succeeds { sha256.sha256(result) == file.checksum }

  image = io.read(path_of(folder, file.checksum), file.size) catch e {
    if e.reason is :missing | :too_large { report_damage(file) }
    fail e
  }

  if checksum_of(image) != file.checksum { report_damage(file) }
  image
}

// Whether the file can be read, and holds its image. It's read in pieces, since the caller has one
// copy of the image already, and there may be no memory for another.
pub fn is_sound(folder: Path, file: ImageFile) -> Bool {
  var hash = sha256.Sha256()
  {
    opened = io.open(path_of(folder, file.checksum))
    if opened.size() != file.size { return false }
    opened.read_with(piece => {
      hash.add(piece)
      if not tasks.yield_now() { fail error.other("a checksum was canceled") }
    })
  } catch io.Error(_) {
    return false
  }

  hash.digest() == file.checksum
}

// A file that has already gone is no failure. A power failure can undo this until `folder` is
// synced.
pub fn remove(folder: Path, checksum: Checksum) {
  io.remove(path_of(folder, checksum), durable: false)
}

fn report_damage(file: ImageFile) {
  Log.line("the image file {codec.hex(file.checksum)} has changed or gone")
  fail Rejection.damaged
}

fn path_of(folder: Path, checksum: Checksum) -> Path { "{folder}/{codec.hex(checksum)}" }

fn checksum_of(image: [u8]) -> Checksum {
  cores.compute(() => sha256.sha256(image)) else fail error.other("a checksum was canceled")
}
