// Lets tests write a piece of film as text. Each digit or small letter is a frame's signature, and
// _ is a blank.
import ./frames { Signature }

pub fn film(text: Str) -> List<Signature> {
  text.bytes.map(c => if c.to_digit(36) is some(mark) { :mark(u64(mark)) } else { :blank })
}

pub fn text_of(signatures: [Signature]) -> Text {
  signatures
    .map(signature => if signature is :mark(mark) { mark.to_radix(36) } else { "_" })
    .join("")
}

pub fn backward(text: Str) -> Text { text_of(film(text).reversed()) }

// A reel with no repeats, apart from its blanks.
pub const reel = "__012_345____6789a_b_cdef__"

type Position = Int where 0 <= it < reel.size
type Length = Int where 1 <= it <= 12

// A volunteer's turn at scanning `reel`.
pub data Sitting { start: Position, length: Length, is_backward: Bool }

pub fn Sitting.from(self) -> Int { @start }

pub fn Sitting.to(self) -> Int { min(@start + @length, reel.size) }

pub fn Sitting.scan(self) -> Text {
  if @is_backward { backward(reel[@from()..@to()]) } else { reel[@from()..@to()] }
}
