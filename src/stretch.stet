// A stretch is a continuous length of the reel, made of one or more runs.
import ./frames { Signature }
import ./overlap
import ./placement { Placement }

// A run's name and signatures.
pub data Scan { name: Text, signatures: List<Signature> }

pub data PlacedRun { name: Text, place: Placement }

// There's a signature for each position. The earliest run comes first in `runs`.
pub data Stretch { signatures: List<Signature>, runs: List<PlacedRun> }

// Whether the stretch has the whole of `scan`, in order, where it says that run is.
pub spec fn Stretch.has_scan(self, scan: Scan) -> Bool {
  any run in @runs {
    run.name == scan.name and @has_at(scan.signatures, run.place)
  }
}

pub spec fn Stretch.has_at(self, signatures: [Signature], place: Placement) -> Bool {
  0 <= place.start <= @signatures.size - place.size
    and overlap.is_fit(@signatures, signatures, place)
}

// Whether the stretch has all of `part`'s frames and runs, with `part` at `place`.
pub spec fn Stretch.has_part(self, part: Stretch, place: Placement) -> Bool {
  @has_at(part.signatures, place) and every run in part.runs {
    any moved in @runs {
      moved.name == run.name and moved.place.is_within(run.place, place)
    }
  }
}

pub spec fn Stretch.has_run(self, name: Str) -> Bool {
  any run in @runs { run.name == name }
}

// Whether some run scanned each of the stretch's positions.
pub spec fn Stretch.is_all_scanned(self) -> Bool {
  every position in 0..@signatures.size { is_scanned(@runs, position) }
}

pub spec fn is_scanned(runs: [PlacedRun], position: Int) -> Bool {
  any run in runs {
    run.place.start <= position < run.place.start + run.place.size
  }
}

pub fn Stretch.of_run(name: Str, signatures: [Signature]) -> Stretch {
  claim result.is_all_scanned()

  place = Placement { start: 0, size: signatures.size }
  Stretch { signatures: copy signatures, runs: [PlacedRun { name, place }] }
}

// The stretch's runs, as they lie once the whole stretch is put at `place`.
fn Stretch.runs_at(self, place: Placement) -> List<PlacedRun> {
  @runs.map(run => PlacedRun { name: run.name, place: run.place.within(place) })
}

pub fn Stretch.reversed(self) -> Stretch {
  claim every scan: Scan {
    if @has_scan(scan) { result.has_scan(scan) }
  }

  claim result.runs.size == @runs.size
  claim if @is_all_scanned() { result.is_all_scanned() }
  claim result.has_part(self, Placement { start: 0, size: @signatures.size, is_backward: true })
  claim every run in result.runs { @has_run(run.name) }

  place = Placement { start: 0, size: @signatures.size, is_backward: true }
  runs = @runs_at(place)
  prove every position in 0..@signatures.size {
    if is_scanned(@runs, @signatures.size - 1 - position) { is_scanned(runs, position) }
  }

  Stretch { signatures: @signatures.reversed(), runs }
}

// Joins `other` to this stretch. `place` is where it fits, as overlap.find_join gives it.
pub fn Stretch.joined(self, other: Stretch, place: Placement) -> Stretch {
  proved require -other.signatures.size < place.start < @signatures.size
  proved require overlap.is_fit(@signatures, other.signatures, place)
  claim every scan: Scan {
    if @has_scan(scan) or other.has_scan(scan) { result.has_scan(scan) }
  }

  claim result.runs.size == @runs.size + other.runs.size
  claim if @is_all_scanned() and other.is_all_scanned() { result.is_all_scanned() }

  // It's made of just these two, with `other` still at `place` along this one.
  spec shift = max(-place.start, 0)
  claim result.has_part(self, Placement { start: shift, size: @signatures.size })
  claim result.has_part(other, Placement { ..place, start: place.start + shift })
  claim every run in result.runs { @has_run(run.name) or other.has_run(run.name) }

  // A position that both have appears once.
  spec shared = min(place.start + place.size, @signatures.size) - max(place.start, 0)
  claim result.signatures.size == @signatures.size + other.signatures.size - shared

  lead = max(-place.start, 0)  // How many frames `other` adds at the front.
  own_place = Placement { start: lead, size: @signatures.size }
  other_place = Placement { ..place, start: place.start + lead }
  signatures = List.filled_by(max(own_place.end(), other_place.end()), position => {
    if own_place.covers(position) {
      @signatures[own_place.index_at(position)]
    } else {
      other.signatures[other_place.index_at(position)]
    }
  })

  Stretch { signatures, runs: @runs_at(own_place) + other.runs_at(other_place) }
}

// Whether the runs reach from the first position to the last, each sharing a long enough overlap
// with those that start before it. The store checks this, so it doesn't ask how they were joined.
pub fn Stretch.is_unbroken(self) -> Bool {
  claim if result { @is_all_scanned() }

  places = @runs.map(run => run.place).sorted_by(place => place.start)
  first = places.first() else return false
  if first.start != 0 or places.any(place => place.end() > @signatures.size) { return false }
  var reach = first.end()
  for place in places[1..] {
    invariant every position in 0..reach { is_scanned(@runs, position) }

    if place.start >= reach { return false }
    if not overlap.is_long_enough(@signatures[place.start..min(place.end(), reach)]) {
      return false
    }

    reach = max(reach, place.end())
  }

  reach == @signatures.size
}
