// The rules that every change has to follow. The store saves none that breaks one.
part of state

pub State is saved_state.Stored {
  fn rules(before: State, after: State, edit tx: saved_state.Tx) {
    frames_are_fixed = after.runs.all_changes(before.runs, (_, was, now) => {
      if was is some(earlier) and now is some(run) { run.follows(earlier) } else { true }
    })

    kept_frames_are_fixed =
      tx.keeps_rule("a run keeps its volunteer, and a number its frame", frames_are_fixed)
    proved require kept_frames_are_fixed

    images_are_kept = after.images.keeps(before.images, (reel, run, number) => {
      after.runs.read((reel, run), row => row.index_of(number) is not none) else false
    })

    kept_images_are_kept =
      tx.keeps_rule("an image is kept as long as its frame is", images_are_kept)
    proved require kept_images_are_kept

    images_match = after.images.all_added(before.images, (reel, run, number, image) => {
      after.runs.read((reel, run), row => has_frame_for(row, number, image)) else false
    })

    kept_images_match = tx.keeps_rule("an image is as sharp as its frame was listed", images_match)
    proved require kept_images_match

    runs_are_placed = after.reels.all_changes(
      before.reels,
      (reel, _, _) => after.places_every_run(reel),
    ) and after.runs.all_changes(before.runs, ((reel, _), _, _) => after.places_every_run(reel))
    tx.guard_rule("each run is whole and in order in one stretch", runs_are_placed)

    stretches_are_unbroken = after.reels.all_changes(before.reels, (_, _, now) => {
      if now is some(reel) { reel.stretches.all(stretch => stretch.is_unbroken()) } else { true }
    })

    tx.guard_rule("a stretch's runs cover it, and overlap by enough", stretches_are_unbroken)
  }
}

fn has_frame_for(run: Run, number: Int, image: Image) -> Bool {
  frame = run.frame(number) else return false
  frame.signature is not :blank and frame.sharpness == image.sharpness
}

fn State.places_every_run(self, reel: Str) -> Bool {
  var unplaced = Set.of(@runs.all().under(reel).keys().map(((_, name)) => name))
  for stretch in @reels.get(reel)?.stretches else [] {
    for placed in stretch.runs {
      run = @runs.get((reel, placed.name)) else return false
      if not unplaced.has(placed.name) or placed.place.size != run.frames.size { return false }
      unplaced.swap_remove(placed.name)
      for index, frame in run.frames {
        if stretch.signatures.get(placed.place.position_of(index)) != frame.signature {
          return false
        }
      }
    }
  }

  unplaced.is_empty()
}
