// Draws reels that are full of repeats, and sittings on them whose true positions are known. It all
// works on text, and shares nothing with the code that lines runs up.
import random { Rng }
import ./films { backward, film }
import ./stretch { Scan, Stretch }

// The true positions `from..to` of a reel, scanned in one sitting.
pub data Span { from: Int, to: Int, is_backward: Bool = false }

// `spans` is in the order that the runs arrive. Each run is named by its index there.
pub data World { reel: Text, spans: List<Span> }

// Only its first and last frames are sure not to be repeated.
pub fn draw_reel(edit rng: Rng) -> Text {
  marks = "123456789abcdefghijklmnopqrstuvwxy"
  size = rng.between(8, marks.size)
  var middle = "123"
  while middle.size < size {
    from = rng.below(middle.size)
    earlier = copy middle[from..].first_bytes(rng.between(3, 7))
    middle += match rng.below(8) {
      0 => "_"
      1 | 2 => earlier
      3 => backward(earlier)
      else => copy marks[middle.size..middle.size + 1]
    }
  }

  "0{middle}z"
}

pub fn draw_spans(edit rng: Rng, reel: Str) -> List<Span> {
  var spans = List<Span>()
  for _ in 0..rng.between(2, 10) {
    from = rng.below(reel.size)
    to = min(from + rng.between(2, 14), reel.size)
    spans.push(Span { from, to, is_backward: rng.chance(0.3) })
  }

  spans
}

// A repeat that no run shows can't be noticed. So here each copy of each repeat is also scanned
// with one more frame on either side, which tells it from the other copy.
pub fn draw_world(edit rng: Rng) -> World {
  reel = draw_reel(edit rng)
  var spans = draw_spans(edit rng, reel)
  for (from, to) in repeats_in(reel) {
    if not spans.any(span => span.from < from and to < span.to) {
      spans.push(Span { from: from - 1, to: to + 1, is_backward: rng.chance(0.3) })
    }
  }

  rng.shuffle(edit spans)
  World { reel, spans }
}

// For each position, the longest part that starts there, has three marks and is on the reel twice.
fn repeats_in(reel: Str) -> List<(Int, Int)> {
  var repeats = List<(Int, Int)>()
  for from in 0..reel.size {
    var to = from
    while to < reel.size and times_on(reel, reel[from..to + 1]) > 1 { to += 1 }
    if has_three_marks(reel[from..to]) { repeats.push((from, to)) }
  }

  repeats
}

// How many times `part` is on the reel, counting both directions.
pub fn times_on(reel: Str, part: Str) -> Int {
  reversed = backward(part)
  var count = 0
  for at in 0..reel.size {
    if reel[at..].starts_with(part) { count += 1 }
    if reel[at..].starts_with(reversed) { count += 1 }
  }

  count
}

pub fn has_three_marks(part: Str) -> Bool { Set.of(part.bytes.filter(c => c != '_')).size >= 3 }

// In how many ways the two can be laid together so that they agree on three marks or more.
pub fn ways_to_fit(first: Str, second: Str) -> Int {
  var count = 0
  for turned in [copy second, backward(second)] {
    for start in 1 - second.size..first.size {
      shared = first[max(start, 0)..min(start + second.size, first.size)]
      if turned[max(-start, 0)..].starts_with(shared) and has_three_marks(shared) { count += 1 }
    }
  }

  count
}

pub fn World.text(self, span: Span) -> Text {
  part = @reel[span.from..span.to]
  if span.is_backward { backward(part) } else { part }
}

pub fn World.scans(self) -> List<Scan> {
  List.filled_by(@spans.size, i => Scan { name: "{i}", signatures: film(@text(@spans[i])) })
}

fn World.span_named(self, name: Str) -> Span {
  @spans[name.to_int() else panic("a run is named by its index")]
}

// Where a stretch really is on the reel, or none if it has put runs from different places together.
pub fn World.true_span(self, stretch: Stretch) -> Span? {
  spans = stretch.runs.map(run => @span_named(run.name))
  from = try spans.map(span => span.from).min()
  to = try spans.map(span => span.to).max()
  is_backward = spans[0].is_backward != stretch.runs[0].place.is_backward
  for i, run in stretch.runs {
    start = if is_backward { to - spans[i].to } else { spans[i].from - from }
    if run.place.start != start or run.place.is_backward != (spans[i].is_backward != is_backward) {
      return none
    }
  }

  whole = Span { from, to, is_backward }
  if stretch.signatures == film(@text(whole)) { whole } else { none }
}
