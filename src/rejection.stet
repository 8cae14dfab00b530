// Why a request was refused. The client gets "ERR" and the case's name.
pub type Rejection =
  | bad        // The request is malformed, or a number in it is out of range.
  | missing    // There's no such reel, run, frame or image.
  | exists     // The reel has a different run with that name.
  | full       // The run or the reel would pass its limit.
  | tangled    // The reel has so many look-alike frames that lining them up took too long.
  | not_yours  // Another volunteer scanned that run.
  | order      // An amendment's left frame doesn't lie before its right one.
  | empty      // An amendment would leave the run with no frames.
  | signature  // The run lists another signature for that frame.
  | checksum   // The image doesn't match its checksum.
  | damaged    // The image's file has changed or gone since it was saved.
