import random
import ./films { film, Sitting, text_of }
import ./frames { Signature }
import ./repeats { Span, World }

fn assemble_films(runs: [Text]) -> List<Text> {
  stretches = assemble(runs.map(text => Scan { name: text, signatures: film(text) }))
  stretches.map(stretch => text_of(stretch.signatures))
}

test "a run that overlaps two stretches bridges them" {
  expect assemble_films(["12345", "789ab"]) == ["12345", "789ab"]
  expect assemble_films(["12345", "789ab", each("3456789", "9876543")]) == ["123456789ab"]
}

test "a stretch reads the way that most of its runs were wound, or else as its first was" {
  expect assemble_films(["54321", "34567"]) == ["7654321"]
  expect assemble_films(["54321", "34567", "5678"]) == ["12345678"]
}

test "a join is undone when its overlap turns up elsewhere, and a longer one restores it" {
  expect assemble_films(["9a123", "123b"]) == ["9a123b"]
  expect assemble_films(["9a123", "123b", "c123d"]) == ["9a123", "123b", "c123d"]
  expect assemble_films(["9a123", "123b", "c123d", "a123b"]) == ["9a123b", "c123d"]
}

test "runs that would close a loop are left open" {
  expect assemble_films(["123a456", "456b789", "789c123"]) == ["123a456b789", "789c123"]
}

expect assemble_films([]) == []
expect assemble_films(["____", "____"]) == ["____", "____"]

// With so few signatures, the runs are full of repeats and chance overlaps.
type Digit = Int where 0 <= it <= 4

fn spelled(digits: [Digit]) -> Text { digits.map(n => "_1234"[n..n + 1]).join("") }

test "whatever the runs, each is whole in one stretch, and no join is left to make" (
  runs: List<List<Digit>>,
) {
  scans =
    List.filled_by(runs.size, i => { Scan { name: "{i}", signatures: film(spelled(runs[i])) } })

  listed = scans.filter(scan => not scan.signatures.is_empty())
  stretches = assemble(listed)
  expect stretches == assemble_plainly(listed)

  var found = Map<Text, List<Signature>>()
  for stretch in stretches {
    expect stretch.is_unbroken()  // The store would refuse it otherwise.
    for run in stretch.runs {
      expect not found.has(run.name)
      found[run.name] =
        List.filled_by(run.place.size, i => stretch.signatures[run.place.position_of(i)])
    }
  }

  expect found == Map.of(listed, scan => (scan.name, scan.signatures))
  for i, later in stretches {
    for earlier in stretches[..i] {
      expect overlap.find_join(earlier.signatures, later.signatures, stretches) is none
    }
  }
}

fn worth_lining_up(stretches: [Stretch], at: Size) -> List<Size> {
  trios.worth_lining_up(stretches, at).map(candidate => candidate.other)
}

// Lining a pair up takes as long as the longer one, and is done again after each join. So it has to
// be kept for pairs that may overlap, however many other frames look alike.
test "runs from different places aren't lined up for the look-alike frames inside them" (
  first: List<Digit>,
  second: List<Digit>,
) {
  pieces = ["abc{spelled(first)}def", "ghi{spelled(second)}jkl"]
  stretches = pieces.map(text => Stretch.of_run(text, film(text)))
  expect worth_lining_up(stretches, each(0, 1)) == []
}

test "runs that fit on three marks are lined up" (
  before: List<Digit>,
  shared: List<Digit>,
  after: List<Digit>,
) {
  first = spelled(before + shared)
  second = spelled(each(shared + after, before + shared + after, after + before + shared + after))
  pieces = [first, if each(false, true) { films.backward(second) } else { second }]
  stretches = pieces.map(text => Stretch.of_run(text, film(text)))
  if repeats.ways_to_fit(pieces[0], pieces[1]) > 0 {
    expect worth_lining_up(stretches, 0) == [1]
    expect worth_lining_up(stretches, 1) == [0]
  }
}

// The reel has no repeats, so where each sitting really was says what should be joined.
test "sittings on a real reel are joined exactly where they share three marks" (
  sittings: List<Sitting>,
) {
  stretches = assemble_films(sittings.map(sitting => sitting.scan()))
  expected = true_stretches(sittings)
  expect stretches.map(text => either_way(text)).sorted()
    == expected.map(text => either_way(text)).sorted()
}

fn either_way(text: Str) -> Text { min(copy text, films.backward(text)) }

// A model, which knows the true positions and never compares signatures.
fn true_stretches(sittings: [Sitting]) -> List<Text> {
  var spans = sittings.map(sitting => (sitting.from(), sitting.to()))
  while overlapping_spans(spans) is some((i, j)) {
    spans[i] = (min(spans[i].0, spans[j].0), max(spans[i].1, spans[j].1))
    _ = spans.remove(j)
  }

  spans.map(((from, to)) => copy films.reel[from..to])
}

fn overlapping_spans(spans: [(Int, Int)]) -> (Int, Int)? {
  for j in 0..spans.size {
    for i in 0..j {
      from = max(spans[i].0, spans[j].0)
      to = min(spans[i].1, spans[j].1)
      if from < to and films.reel[from..to].bytes.count(c => c != '_') >= 3 { return (i, j) }
    }
  }

  none
}

// ## Reels with repeats

// Each stretch has to be a true part of the reel. Two that share a part which is long enough, and
// is on the reel just once, may only be left apart if they also fit together in some other way.
fn World.wrong_joins(self) -> List<Text> {
  var found = List<Text>(), spans = List<Span>()
  for stretch in assemble(@scans()) {
    expect stretch.is_unbroken()
    span = @true_span(stretch) else return ["{self} wrongly gives {stretch}"]
    for other in spans {
      from = max(span.from, other.from)
      shared = @reel[from..max(from, min(span.to, other.to))]
      if repeats.has_three_marks(shared)
          and repeats.times_on(@reel, shared) == 1
          and repeats.ways_to_fit(@text(span), @text(other)) == 1 {
        found.push("{self} leaves {span} and {other} apart")
      }
    }

    spans.push(span)
  }

  found
}

test "where the runs show a reel's repeats, every join is true, in any order of arrival" (
  seed: u64,
) {
  var rng = random.new(seed)
  var world = repeats.draw_world(edit rng)
  for _ in 0..5 {
    expect world.wrong_joins() == []
    rng.shuffle(edit world.spans)
  }
}

test "one run of the whole reel keeps every join true, whenever it arrives" (seed: u64) {
  var rng = random.new(seed)
  reel = repeats.draw_reel(edit rng)
  others = repeats.draw_spans(edit rng, reel)
  whole = Span { from: 0, to: reel.size, is_backward: rng.chance(0.5) }
  for at in 0..=others.size {
    expect World { reel, spans: others[..at] + [whole] + others[at..] }.wrong_joins() == []
  }
}

// ## Against a plain version

// Makes the same joins in the same order, but asks the rule about every pair, every time.
fn assemble_plainly(scans: [Scan]) -> List<Stretch> {
  var stretches = scans.map(scan => Stretch.of_run(scan.name, scan.signatures)), at = 0
  while at < stretches.size {
    joins = List.filled_by(stretches.size, other => other).filter_map(other => {
      if other == at { return none }
      (earlier, later) = (min(at, other), max(at, other))
      (first, second) = (stretches[earlier].signatures, stretches[later].signatures)
      Join { earlier, later, place: try overlap.find_join(first, second, stretches) }
    })

    at += 1
    join = joins.first() else continue
    later = stretches.remove(join.later)
    stretches[join.earlier] = stretches[join.earlier].joined(later, join.place)
    at = join.earlier
  }

  stretches.map(stretch => as_usually_wound(stretch))
}

test "no shortcut changes a join, with blanks, repeats, and misread or doubled frames" (seed: u64) {
  var rng = random.new(seed)
  for _ in 0..5 {
    reel = if rng.chance(0.5) { repeats.draw_reel(edit rng) } else { copy films.reel }
    spans = repeats.draw_spans(edit rng, reel) + repeats.draw_spans(edit rng, reel)
    var scans = World { reel, spans }.scans()
    for _ in 0..rng.below(4) {
      edit signatures = scans[rng.below(scans.size)].signatures
      at = rng.below(signatures.size)
      if rng.chance(0.3) {
        signatures.insert(at, signatures[at])
      } else {
        signatures[at] = :mark(u64(rng.below(40)))
      }
    }

    expect assemble(scans) == assemble_plainly(scans)
  }
}
