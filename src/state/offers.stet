// Which of a run's images are wanted, and what becomes of one that's offered.
part of state

// Whether `wanted` is, in order, the indexes of just those frames of the run whose images are
// needed at the positions where they lie in the saved stretch.
spec fn State.is_wanted_list(self, reel: Str, name: Str, wanted: [Int]) -> Bool {
  @saved_run(reel, name) is some(run)
    and (every i in 1..wanted.size { wanted[i - 1] < wanted[i] })
    and (every index in wanted { 0 <= index < run.frames.size })
    and any stretch in @saved_stretches(reel), placed in stretch.runs {
      placed.name == name and every index, frame in run.frames {
        wanted.has(index)
          == @images.needs(@runs, reel, stretch.runs, placed.place.position(index), frame)
      }
    }
}

// The indexes of the run's frames whose images the server still needs.
fn State.wanted_indexes(self, reel: Str, name: Str) -> List<Int> {
  claim succeeds == (@saved_run(reel, name) is not none and @is_placed(reel, name))
  claim if succeeds { @is_wanted_list(reel, name, result) }

  run = @runs.get((reel, name)) else fail Rejection.missing
  Whereabouts { place, runs } = @whereabouts(reel, name)
  var wanted = List<Int>()
  for index, frame in run.frames {
    invariant every i in 1..wanted.size { wanted[i - 1] < wanted[i] }
    invariant every done in wanted { 0 <= done < index }
    invariant every done in 0..index {
      wanted.has(done) == @images.needs(@runs, reel, runs, place.position(done), run.frames[done])
    }

    if @images.wants(@runs, reel, runs, place.position_of(index), frame) { wanted.push(index) }
  }

  wanted
}

// Whether `numbers` is what those frames go by, in the run's order.
pub spec fn State.are_wanted(self, reel: Str, name: Str, numbers: [FrameNumber]) -> Bool {
  @saved_run(reel, name) is some(run) and any indexes: List<Int> {
    @is_wanted_list(reel, name, indexes)
      and numbers.size == indexes.size
      and every i, number in numbers { run.has_number_at(indexes[i], number) }
  }
}

pub fn State.wanted_frames(self, reel: Str, name: Str) -> List<FrameNumber> {
  claim succeeds == (@saved_run(reel, name) is not none and @is_placed(reel, name))
  claim if succeeds { @are_wanted(reel, name, result) }

  indexes = @wanted_indexes(reel, name)
  @runs.read((reel, name), run => indexes.map(index => run.number_at(index)))
    else fail Rejection.missing
}

// Which frame an image is said to show. The signature catches a client that has lost count.
pub data Offer {
  volunteer: Text,
  reel: Name,
  run: Name,
  serial: Serial?,
  number: FrameNumber,
  signature: Signature,
}

// A frame, and where it is in its run.
data Offered { index: Size, frame: Frame }

// Whether this is the frame that's offered, and it's the volunteer's own and has that signature.
spec fn State.is_offered(self, offer: Offer, offered: Offered) -> Bool {
  @saved_run(offer.reel, offer.run) is some(run)
    and run.serial == offer.serial
    and run.has_number_at(offered.index, offer.number)
    and run.frames[offered.index] == offered.frame
    and run.volunteer == offer.volunteer
    and offered.frame.signature == offer.signature
}

spec fn State.is_good(self, offer: Offer) -> Bool {
  any offered: Offered { @is_offered(offer, offered) }
}

// Whether `is_needed` is the answer for that frame, at the position where it lies.
pub spec fn State.is_answer(self, offer: Offer, is_needed: Bool) -> Bool {
  any offered: Offered {
    @is_offered(offer, offered)
      and any stretch in @saved_stretches(offer.reel), placed in stretch.runs {
        position = placed.place.position(offered.index)
        placed.name == offer.run
          and is_needed == @images.needs(@runs, offer.reel, stretch.runs, position, offered.frame)
      }
  }
}

fn State.offered(self, offer: Offer) -> Offered {
  claim if succeeds { @is_offered(offer, result) } else { not @is_good(offer) }

  found = @runs.read((offer.reel, offer.run), run => {
    if run.serial != offer.serial { fail Rejection.missing }
    if run.volunteer != offer.volunteer { fail Rejection.not_yours }
    index = run.index_of(offer.number) else fail Rejection.missing
    frame = run.frames[index]
    if frame.signature != offer.signature { fail Rejection.signature }
    Offered { index, frame }
  })

  found else fail Rejection.missing
}

pub fn State.wants(self, offer: Offer) -> Bool {
  claim succeeds == (@is_good(offer) and @is_placed(offer.reel, offer.run))
  claim if succeeds { @is_answer(offer, result) }

  Offered { index, frame } = @offered(offer)
  Whereabouts { place, runs } = @whereabouts(offer.reel, offer.run)
  @images.wants(@runs, offer.reel, runs, place.position_of(index), frame)
}

// The file of the image that has been received for the offered frame, if one has.
pub fn State.file_for(self, offer: Offer) -> ImageFile? {
  claim succeeds == @is_good(offer)
  claim if succeeds {
    result == @images.received(offer.reel, offer.run, offer.number)?.file
  }

  _ = @offered(offer)
  @images.file(offer.reel, offer.run, offer.number)
}

// Returns false, and changes nothing, if the image isn't needed.
pub fn State.add_image(edit self, offer: Offer, file: ImageFile) -> Bool {
  claim succeeds == ((old self).is_good(offer) and (old self).is_placed(offer.reel, offer.run))
  claim if succeeds { (old self).is_answer(offer, result) }

  // It's saved as that very frame's, and nothing else changes.
  claim if succeeds and result {
    (any offered: Offered {
      image = Image { sharpness: offered.frame.sharpness, file }
      (old self).is_offered(offer, offered)
        and @images.adds(old @images, offer.reel, offer.run, offer.number, image)
    }) and identical(self, State { ..old self, images: @images })
  } else {
    identical(self, old self)
  }

  if not @wants(offer) { return false }
  image = Image { sharpness: @offered(offer).frame.sharpness, file }
  @images.add(offer.reel, offer.run, offer.number, image)
  true
}
