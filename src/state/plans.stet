// Changes a reel's runs. A RUN, AMEND or WITHDRAW is planned, then assembled, and then applied.
part of state

type Change = add(name: Text, run: Run) | amend(name: Text, splice: Splice) | withdraw(name: Text)

// Assembling a reel can take a while, so it's done between planning a change and applying it, when
// it holds up no other writer.
pub type Plan {
  reel: Text,
  revision: Int,  // The reel's revision when this was planned.
  change: Change,
  scans: List<Scan>,  // The runs that the reel will have.
}

pub fn Plan.added_frames(self) -> Size {
  match @change {
    :add(_, run) => run.frames.size
    :amend(_, splice) => splice.frames.size
    :withdraw(_) => 0
  }
}

// A removal is a WITHDRAW, or an AMEND with no lines. It may use the room that room.stet keeps.
pub fn Plan.is_removal(self) -> Bool {
  match @change {
    :add(_, _) => false
    :amend(_, splice) => splice.frames.is_empty()
    :withdraw(_) => true
  }
}

// Returns none if the reel already has this very run, so a client can retry after a lost reply.
pub fn State.plan_run(self, reel: Name, name: Name, run: Run) -> Plan? {
  claim if succeeds and result is none {
    @saved_run(reel, name) is some(saved)
      and saved.volunteer == run.volunteer
      and saved.frames == run.frames
  }

  claim if succeeds and result is some(plan) {
    plan.reel == reel and plan.change == :add(name, Run { ..run, serial: plan.revision + 1 })
  }

  if @runs.get((reel, name)) is some(existing) {
    if existing.volunteer != run.volunteer or existing.frames != run.frames {
      fail Rejection.exists
    }

    return none
  }

  scans = @scans(reel) + [run.scan(name)]
  if not limits.allow(scans) { fail Rejection.full }
  revision = @revision(reel)
  Plan { reel, revision, change: :add(name, Run { ..run, serial: revision + 1 }), scans }
}

// Returns none if the run already has those frames there, so a client can retry this too.
pub fn State.plan_amendment(
  self,
  volunteer: Str,
  reel: Name,
  name: Name,
  serial: Serial?,
  amendment: Amendment,
) -> Plan? {
  // **Rule 14.** It's for no run but the one with that serial.
  claim if @saved_run(reel, name)?.serial != serial { fails Rejection.missing }

  // It's for the run's own volunteer, and is only skipped if those frames are already there.
  claim if succeeds {
    @saved_run(reel, name) is some(run) and run.volunteer == volunteer and any splice: Splice {
      run.is_splice_for(amendment, splice)
        and (result is none) == (run.frames[splice.from..splice.to] == amendment.frames)
        and if result is some(plan) {
          plan.reel == reel and plan.change == :amend(name, splice)
        } else {
          true
        }
    }
  }

  // Apart from the limits, it's only refused if it isn't the volunteer's or makes no sense.
  claim if fails
      and @saved_run(reel, name) is some(run)
      and run.volunteer == volunteer
      and run.serial == serial {
    fails Rejection.full or every splice: Splice { not run.is_splice_for(amendment, splice) }
  }

  // **Rule 11.** The same runs are assembled in the same order, with this one as it will stand.
  claim if succeeds and result is some(plan) and plan.change is :amend(_, splice) {
    plan.scans.size == @run_names(reel).size and every i, other in @run_names(reel) {
      @saved_run(reel, other) is some(run)
        and plan.scans[i] == (if other == name { run.spliced(splice) } else { run }).scan(other)
    }
  }

  run = @run(reel, name)
  if run.serial != serial { fail Rejection.missing }
  if run.volunteer != volunteer { fail Rejection.not_yours }
  splice = run.splice_for(amendment)
  if run.frames[splice.from..splice.to] == splice.frames { return none }

  // The run keeps its place among the others, and so its age.
  amended = run.spliced(splice).scan(name)
  scans = @scans(reel).map(scan => if scan.name == name { amended } else { scan })
  if not limits.allow(scans) { fail Rejection.full }
  Plan { reel, revision: @revision(reel), change: :amend(name, splice), scans }
}

pub fn State.plan_withdrawal(self, volunteer: Str, reel: Name, name: Name) -> Plan {
  claim succeeds == (@saved_run(reel, name)?.volunteer == volunteer)
  claim if succeeds { result.reel == reel and result.change == :withdraw(name) }

  owner = @runs.read((reel, name), run => copy run.volunteer) else fail Rejection.missing
  if owner != volunteer { fail Rejection.not_yours }
  scans = @scans(reel).filter(scan => scan.name != name)
  Plan { reel, revision: @revision(reel), change: :withdraw(name), scans }
}

// A plan, and the stretches that it leads to. Stretches can only be saved as part of one of these.
pub type Assembled { plan: Plan, stretches: List<Stretch> }
  claim seams.have_every_scan(@stretches, @plan.scans)
  claim @stretches.sum(stretch => stretch.runs.size) == @plan.scans.size
  claim every stretch in @stretches {
    stretch.is_all_scanned() and seams.holds_together(stretch, @plan.scans)
  }

pub fn Plan.assembled(self) -> Assembled {
  claim result.plan == self
  claim result.stretches == assembly.assemble(@scans)

  Assembled { plan: self, stretches: assembly.assemble(@scans) }
}

// What came of applying a plan. No other change to the store may return one, since the claims in
// commands.stet tell this change from the others by that type.
pub type Outcome =
  | applied(taken_out: List<Checksum>)  // These are the checksums of the images that went.
  | stale  // The reel's runs have changed since the plan was made, so nothing was done.

pub fn State.apply(edit self, assembled: Assembled) -> Outcome {
  claim if result is :applied(_) {
    @reels.row(assembled.plan.reel)?.stretches == some(assembled.stretches)
  }

  claim if result is :applied(_) and assembled.plan.change is :add(name, run) {
    @saved_run(assembled.plan.reel, name) == run
  }

  claim if result is :applied(_) and assembled.plan.change is :amend(name, splice) {
    @is_amended(old self, assembled.plan.reel, name, splice)
  }

  // No run is lost, unless it's the one that's withdrawn.
  claim every reel: Text, name: Text {
    (old self).saved_run(reel, name) is none
      or @saved_run(reel, name) is not none
      or (reel == assembled.plan.reel and assembled.plan.change == :withdraw(name))
  }

  // **Rule 12.** The file of every image that goes is among those returned.
  claim if result is :applied(taken_out) {
    every reel: Text, name: Text, number: FrameNumber {
      if (old @images).received(reel, name, number) is some(image) {
        @images.received(reel, name, number) == image or taken_out.has(image.file.checksum)
      }
    }
  }

  claim if result is :stale { identical(self, old self) }

  Assembled { plan, stretches } = assembled
  if @revision(plan.reel) != plan.revision { return :stale }
  taken_out: List<Checksum> = match plan.change {
    :add(name, run) => {
      @runs.insert((plan.reel, name), run)
      []
    }
    :amend(name, splice) => @amend(plan.reel, name, splice)
    :withdraw(name) => {
      @runs.remove((plan.reel, name))
      @images.remove_run(plan.reel, name)
    }
  }

  run_names = plan.scans.map(scan => copy scan.name)
  @reels.put(plan.reel, Reel { revision: plan.revision + 1, run_names, stretches })
  :applied(taken_out)
}

// **Rule 10.** The run has been spliced, and has lost the images of just the frames that went.
// Every other run and image is as it was.
spec fn State.is_amended(self, before: State, reel: Str, name: Str, splice: Splice) -> Bool {
  before.saved_run(reel, name) is some(earlier)
    and @saved_run(reel, name) is some(run)
    and run.is_spliced(earlier, splice)
    and @runs.differs_only_at(before.runs, (reel, name))
    and every r: Text, n: Text, number: FrameNumber {
      is_gone = r == reel
        and n == name
        and any index in splice.from..splice.to { earlier.has_number_at(index, number) }
      @images.received(r, n, number)
        == if is_gone { none } else { before.images.received(r, n, number) }
    }
}

// The images to remove are found here, and not in the plan, since more may arrive in between.
fn State.amend(edit self, reel: Str, name: Str, splice: Splice) -> List<Checksum> {
  claim @is_amended(old self, reel, name, splice)
  claim @images.adds_nothing(old @images) and identical(@reels, old @reels)
  claim every number: FrameNumber {
    if (old @images).received(reel, name, number) is some(image) {
      @images.received(reel, name, number) == image or result.has(image.file.checksum)
    }
  }

  run = @runs.get((reel, name)) else panic("the run was there at this revision")
  var taken_out = List<Checksum>()
  for index in splice.from..splice.to {
    if @images.remove(reel, name, run.number_at(index)) is some(checksum) {
      taken_out.push(checksum)
    }
  }

  @runs.put((reel, name), run.spliced(splice))
  taken_out
}
