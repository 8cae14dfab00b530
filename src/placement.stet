// Where a list of frames lies along a longer or shorter one, and which way it runs. A frame has an
// index in its own list, and a position along the other. Both count from 0.

// `start` is the lowest position that the list covers. It's negative if the list sticks out before
// the other one begins.
pub data Placement { start: Int, size: Size, is_backward: Bool = false }

// The position just past the last one that it covers.
pub fn Placement.end(self) -> Int { @start + @size }

pub fn Placement.covers(self, position: Int) -> Bool {
  claim result == (0 <= position - @start < @size)

  @start <= position < @end()
}

// Where the frame at `index` lies. A backward list's first frame is at its highest position.
pub spec fn Placement.position(self, index: Int) -> Int {
  @start + if @is_backward { @size - 1 - index } else { index }
}

pub fn Placement.position_of(self, index: Int) -> Int {
  claim result == @position(index)

  if @is_backward { @end() - 1 - index } else { @start + index }
}

// This carries on past the list's ends, for a position that it doesn't cover.
pub fn Placement.index_at(self, position: Int) -> Int {
  claim @position_of(result) == position
  claim @covers(position) == (0 <= result < @size)

  if @is_backward { @end() - 1 - position } else { position - @start }
}

// The same positions, read the other way.
pub fn Placement.turned(self) -> Placement { Placement { ..self, is_backward: not @is_backward } }

// Where this list lies once the one that it's along is itself put at `outer`.
pub fn Placement.within(self, outer: Placement) -> Placement {
  claim result.size == @size
  claim every index in 0..@size {
    result.position_of(index) == outer.position_of(@position_of(index))
  }

  start = if outer.is_backward { outer.end() - @end() } else { outer.start + @start }
  Placement { start, size: @size, is_backward: @is_backward != outer.is_backward }
}

// Whether this is `inner.within(outer)`, in a proof's exact arithmetic.
pub spec fn Placement.is_within(self, inner: Placement, outer: Placement) -> Bool {
  offset = if outer.is_backward { outer.size - inner.start - inner.size } else { inner.start }
  @start == outer.start + offset
    and @size == inner.size
    and @is_backward == (inner.is_backward != outer.is_backward)
}
