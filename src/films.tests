// Lets tests write a piece of film as text. Each character is a frame's signature in hex, or _ for
// a blank.
import ./frames { Signature }

pub fn film(text: Str) -> List<Signature> {
  text.bytes.map(c => if c.to_digit(16) is some(mark) { :mark(u64(mark)) } else { :blank })
}
