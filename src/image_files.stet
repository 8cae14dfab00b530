// Keeps each image in a file that's named by its SHA-256. Nothing here removes one, so a reader
// never finds that its file has gone.
import codec
import cores
import error
import io
import sha256
import server/store
import ./rejection { Rejection }

pub const max_image_size = 64 << 20

pub type Checksum = [u8; 32]

// Only `save` makes one of these, so it stands for an image that was whole, and is on disk.
pub type ImageFile { pub readonly checksum: Checksum, pub readonly size: Size }

pub ImageFile is store.Row

pub fn save(folder: Path, image: [u8], checksum: Checksum) -> ImageFile {
  if checksum_of(image) != checksum { fail Rejection.checksum }
  io.save("{folder}/{codec.hex(checksum)}", image)
  ImageFile { checksum, size: image.size }
}

fn checksum_of(image: [u8]) -> Checksum {
  cores.compute(() => sha256.sha256(image)) else fail error.other("a checksum was canceled")
}
