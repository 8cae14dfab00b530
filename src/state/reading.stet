// Looks up reels and runs. A `spec fn` here is how claims say what's saved.
part of state

pub spec fn State.saved_stretches(self, reel: Str) -> [Stretch] {
  if @reels.row(reel) is some(row) { row.stretches } else { [] }
}

pub spec fn State.saved_run(self, reel: Str, name: Str) -> Run? { @runs.row((reel, name)) }

pub fn State.stretches(self, reel: Str) -> List<Stretch> {
  claim fails == (@reels.row(reel) is none)
  claim if succeeds { result == @saved_stretches(reel) }

  @reels.read(reel, row => copy row.stretches) else fail Rejection.missing
}

pub fn State.run(self, reel: Str, name: Str) -> Run {
  claim fails == (@saved_run(reel, name) is none)
  claim if succeeds { @saved_run(reel, name) == result }

  @runs.get((reel, name)) else fail Rejection.missing
}

// The serial of the run that has this name now, if any does.
pub fn State.serial(self, reel: Str, name: Str) -> Serial? {
  claim result == @saved_run(reel, name)?.serial

  @runs.read((reel, name), run => run.serial)
}

pub fn State.run_size(self, reel: Str, name: Str) -> Int {
  @runs.read((reel, name), run => run.frames.size) else fail Rejection.missing
}

pub fn State.position_count(self, reel: Str) -> Int {
  @reels.read(reel, row => row.position_count()) else fail Rejection.missing
}

pub fn State.frame_count(self, reel: Str) -> Int {
  @reels.read(reel, row => row.run_sizes().sum()) else fail Rejection.missing
}

pub fn State.stretch_count(self, reel: Str) -> Int {
  @reels.read(reel, row => row.stretches.size) else fail Rejection.missing
}

fn State.revision(self, reel: Str) -> Int { @reels.read(reel, row => row.revision) else 0 }

fn State.run_names(self, reel: Str) -> List<Text> {
  @reels.read(reel, row => copy row.run_names) else []
}

fn State.scans(self, reel: Str) -> List<Scan> {
  @run_names(reel).map(name => {
    @runs.read((reel, name), run => run.scan(name)) else panic("a reel's runs are all stored")
  })
}

// The reel's runs that aren't in the same stretch as this one, oldest first.
pub fn State.runs_apart_from(self, reel: Str, name: Str) -> List<NamedRun> {
  joined = @whereabouts(reel, name).runs
  @run_names(reel).filter(other => not joined.any(placed => placed.name == other)).map(other => {
    NamedRun {
      name: other,
      run: @runs.get((reel, other)) else panic("a reel's runs are all stored"),
    }
  })
}

// A run's place, and all the runs of its stretch.
data Whereabouts { place: Placement, runs: List<PlacedRun> }

spec fn State.is_placed(self, reel: Str, name: Str) -> Bool {
  any stretch in @saved_stretches(reel) { stretch.has_run(name) }
}

fn State.whereabouts(self, reel: Str, name: Str) -> Whereabouts {
  claim succeeds == @is_placed(reel, name)
  claim if succeeds {
    any stretch in @saved_stretches(reel), placed in stretch.runs {
      placed.name == name and result.place == placed.place and result.runs == stretch.runs
    }
  }

  found = @reels.read(reel, row => {
    for stretch in row.stretches {
      run = stretch.runs.first_where(placed => placed.name == name) else continue
      return Whereabouts { place: run.place, runs: stretch.runs }
    }

    fail Rejection.missing
  })

  found else fail Rejection.missing
}
