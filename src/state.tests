import ./assembly

fn run_of(size: Size) -> Run {
  Run { volunteer: "ann", frames: List.filled(size, frames.blank_frame) }
}

fn State.add(edit self, name: Name, run: Run) {
  plan = @plan_run("r", name, run) else return
  expect @apply(plan, plan.scans.map(scan => Stretch.of_run(scan.name, scan.signatures)))
}

test "a reel has room for 100,000 frames" {
  var state = State {}
  for i in 0..5 { state.add("run{i}", run_of(20_000)) }
  expect state.add("more", run_of(1)) fails Rejection.full
  state.add("run0", run_of(20_000))
}

test "a reel has room for 500 runs" {
  var state = State {}
  for i in 0..500 { state.add("run{i}", run_of(1)) }
  expect state.add("more", run_of(1)) fails Rejection.full
}

test "a plan is refused once another has been applied" {
  var state = State {}
  stale = state.plan_run("r", "one", run_of(1)) else panic("the run is new")
  state.add("two", run_of(1))
  expect not state.apply(stale, assembly.assemble(stale.scans))
}

test "the stored rule notices a run that's left out, doubled, cut short or altered" {
  var state = State {}
  plan = state.plan_run("r", "one", run_of(2)) else panic("the run is new")
  good = Stretch.of_run("one", [:blank, :blank])
  short = Stretch.of_run("one", [:blank])
  altered = Stretch.of_run("one", [:blank, :mark(1)])
  choices: List<List<Stretch>> = [[good], [], [good, good], [short], [altered]]
  stretches = choices[each(0..choices.size)]
  expect state.apply(plan, stretches)
  expect state.places_every_run("r") == (stretches == [good])
}
