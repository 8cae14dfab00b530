// Follows the advice of GAPS on reels whose true positions are known.
import random
import ./assembly { assemble }
import ./films { film }
import ./overlap
import ./repeats { Span, World }
import ./stretch { Scan }

// A SCAN line, in the reel's true positions. The scan repeats `from..to` of the stretch at index
// `stretch`, and carries on upward or downward from there.
data Rescan { stretch: Size, from: Int, to: Int, is_upward: Bool }

fn World.rescans(self, stretches: [Stretch]) -> List<Rescan> {
  gap_lines(stretches).filter_map(line => {
    ["SCAN", number, side, first, last] = line.words().list() else return none
    stretch = index_of(number)
    span = @true_span(stretches[stretch]) else panic("every join is true")
    inner = true_position(span, index_of(first))
    outer = true_position(span, index_of(last))
    is_upward = (side == "AFTER") != span.is_backward
    expect outer == if is_upward { span.to - 1 } else { span.from }
    Rescan { stretch, from: min(inner, outer), to: max(inner, outer) + 1, is_upward }
  })
}

fn index_of(number: Str) -> Size { (number.to_int() else panic("{number} is a number")) - 1 }

fn true_position(span: Span, position: Size) -> Int {
  if span.is_backward { span.to - 1 - position } else { span.from + position }
}

test "on a reel with repeats, a scan that follows a SCAN line may join its stretch" (seed: u64) {
  var rng = random.new(seed)
  for _ in 0..10 {
    world = repeats.draw_world(edit rng)
    stretches = assemble(world.scans())
    for rescan in world.rescans(stretches) {
      expect repeats.times_on(world.reel, world.reel[rescan.from..rescan.to]) == 1

      // It carries on to the reel's end, where no repeat gets in the way.
      (from, to) = if rescan.is_upward { (rescan.from, world.reel.size) } else { (0, rescan.to) }
      scanned = film(world.text(Span { from, to, is_backward: rng.chance(0.5) }))
      all = stretches + [Stretch.of_run("new", scanned)]
      expect overlap.find_join(stretches[rescan.stretch].signatures, scanned, all) is not none
    }
  }
}

test "a stretch is LOOSE only if it's short, is a repeat, or its two ends look alike" (seed: u64) {
  var rng = random.new(seed)
  world = repeats.draw_world(edit rng)
  stretches = assemble(world.scans())
  rescans = world.rescans(stretches)
  for at, stretch in stretches {
    text = films.text_of(stretch.signatures)
    sides = rescans.count(rescan => rescan.stretch == at)
    if not repeats.has_three_marks(text) or repeats.times_on(world.reel, text) > 1 {
      expect sides == 0
    } else if repeats.ways_to_fit(text, text) == 1 {
      expect sides == 2
    }
  }
}

test "with no repeats, a scan from one SCAN line to another joins their stretches" (seed: u64) {
  var rng = random.new(seed)
  world = World { reel: films.reel, spans: repeats.draw_spans(edit rng, films.reel) }
  stretches = assemble(world.scans())
  rescans = world.rescans(stretches)
  for lower in rescans.filter(rescan => rescan.is_upward) {
    for upper in rescans.filter(rescan => not rescan.is_upward and rescan.to > lower.to) {
      bridge = Span { from: lower.from, to: upper.to, is_backward: rng.chance(0.5) }
      names = [lower, upper].map(rescan => copy stretches[rescan.stretch].runs[0].name)
      after = assemble(World { reel: world.reel, spans: world.spans + [bridge] }.scans())
      expect after.any(stretch => names.all(name => stretch.runs.any(run => run.name == name)))
    }
  }
}

// ## Loops

fn loop_lines_of(stretches: [Stretch]) -> List<Text> {
  gap_lines(stretches).filter(line => line.starts_with("LOOP"))
}

// Runs that cover the reel, each sharing three to five frames with the next, in a shuffled order.
fn draw_cover(edit rng: random.Rng, reel: Str) -> List<Span> {
  var spans = List<Span>(), to = 0
  while to < reel.size {
    from = max(to - rng.between(3, 5), 0)
    to = min(from + rng.between(6, 14), reel.size)
    spans.push(Span { from, to, is_backward: rng.chance(0.3) })
  }

  rng.shuffle(edit spans)
  spans
}

test "target cards never put a whole reel out of order unwarned, and the remedy works" (seed: u64) {
  var rng = random.new(seed)
  cards = "12345".first_bytes(rng.between(3, 5))
  pages = "abcdefghijklmnopqrstuvwxyz".first_bytes(rng.between(8, 26))
  reel = "{cards}{pages}{cards}"
  world = World { reel, spans: draw_cover(edit rng, reel) }
  stretches = assemble(world.scans())
  warnings = loop_lines_of(stretches)
  for at, stretch in stretches {
    is_named = warnings.any(line => line.words().has("{at + 1}"))
    expect is_named or world.true_span(stretch) is not none
  }

  // Both ends are scanned out into the blank film.
  ends = ["_{reel.first_bytes(cards.size + 1)}", "{reel.last_bytes(cards.size + 1)}_"]
  mended = assemble(world.scans() + ends.map(end => Scan { name: end, signatures: film(end) }))
  expect loop_lines_of(mended) == []

  // A run of nothing but cards could be from either end, so it stays apart.
  joined = mended
    .map(stretch => films.text_of(stretch.signatures))
    .filter(text => repeats.times_on(cards, text) == 0)
  expect joined == ["_{reel}_"] or joined == [films.backward("_{reel}_")]
}

// Pieces of a reel that has the same frames three times over, so many of them form loops.
fn draw_pieces(edit rng: random.Rng) -> List<Text> {
  var ring = ""
  for _ in 0..rng.between(3, 9) { ring.push("12345_"[rng.below(6)]) }
  world = World { reel: "a{ring.repeat(3)}b", spans: [] }
  repeats.draw_spans(edit rng, world.reel).map(span => world.text(span))
}

fn runs_on_into(first: Str, second: Str) -> Bool {
  for size in 1..min(first.size, second.size) {
    if first.ends_with(second[..size]) and repeats.has_three_marks(second[..size]) { return true }
  }

  false
}

test "the LOOP lines are those that a plain search of the text finds" (seed: u64) {
  var rng = random.new(seed), expected = List<Text>()
  pieces = draw_pieces(edit rng)
  for i, piece in pieces {
    for j in i + 1..pieces.size {
      readings = [copy pieces[j], films.backward(pieces[j])]
      if readings.any(other => runs_on_into(piece, other) and runs_on_into(other, piece)) {
        expected.push("LOOP {i + 1} {j + 1}")
      }
    }
  }

  // They're the same whichever way each piece was wound.
  wound = pieces.map(piece => if rng.chance(0.5) { films.backward(piece) } else { copy piece })
  expect loop_lines_of(wound.map(piece => Stretch.of_run(piece, film(piece)))) == expected
}
