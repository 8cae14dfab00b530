// What a scanner says about each frame of a run.

// Blank frames all look alike, so they have no mark to tell them apart.
pub type Signature = blank | mark(u64)

// Higher is sharper.
pub type Sharpness = u16

pub data Frame { signature: Signature, sharpness: Sharpness }

// What a frame is called in requests and replies. Unlike its index in its run, this never changes.
pub type FrameNumber = Size where it >= 1

pub const blank_frame = Frame { signature: :blank, sharpness: 0 }
