// Why joining and reversing leave every stretch holding together.
part of seams

// ## Moving a piece

spec fn moved(inner: Placement, outer: Placement) -> Placement {
  if not (0 <= inner.start <= outer.size - inner.size and 0 <= outer.start <= 1 << 56) {
    return inner
  }

  offset = if outer.is_backward { outer.size - inner.start - inner.size } else { inner.start }
  Placement {
    start: outer.start + offset,
    size: inner.size,
    is_backward: inner.is_backward != outer.is_backward,
  }
}

// What's in a part of a piece is in the piece.
proof fn sighting_moves(
  whole: [Signature],
  piece: [Signature],
  outer: Placement,
  seam: [Signature],
  inner: Placement,
) {
  require whole.size <= 1 << 56
  require overlap.is_sighting(whole, piece, outer), overlap.is_sighting(piece, seam, inner)
  claim overlap.is_sighting(whole, seam, moved(inner, outer))
}

proof fn part_has_it_once(
  whole: [Signature],
  piece: [Signature],
  outer: Placement,
  seam: [Signature],
) {
  require whole.size <= 1 << 56
  require overlap.is_sighting(whole, piece, outer), overlap.is_seen_once_at_most(whole, seam)
  claim overlap.is_seen_once_at_most(piece, seam)

  prove every one: Placement, other: Placement {
    if overlap.is_sighting(piece, seam, one) and overlap.is_sighting(piece, seam, other) {
      one == other
    }
  } by {
    // Both are sightings in the whole, which has only one.
    sighting_moves(whole, piece, outer, seam, one)
    sighting_moves(whole, piece, outer, seam, other)
  }
}

spec fn position_in(place: Placement, index: Int) -> Int {
  if place.is_backward { place.start + place.size - 1 - index } else { place.start + index }
}

proof fn frame_moves(
  whole: [Signature],
  piece: [Signature],
  outer: Placement,
  seam: [Signature],
  inner: Placement,
  i: Int,
) {
  require whole.size <= 1 << 56, 0 <= i < piece.size
  require overlap.is_sighting(whole, piece, outer), overlap.is_sighting(piece, seam, inner)
  claim 0 <= position_in(outer, i) < whole.size and whole[position_in(outer, i)] == piece[i]
  claim moved(inner, outer).index_at(position_in(outer, i)) == inner.index_at(i)
}

proof fn parts_agree(
  first_whole: [Signature],
  first: [Signature],
  first_outer: Placement,
  second_whole: [Signature],
  second: [Signature],
  second_outer: Placement,
  seam: [Signature],
) {
  require first_whole.size <= 1 << 56, second_whole.size <= 1 << 56
  require overlap.is_sighting(first_whole, first, first_outer)
  require overlap.is_sighting(second_whole, second, second_outer)
  require overlap.agree_around(first_whole, second_whole, seam)
  claim overlap.agree_around(first, second, seam)

  prove every in_first: Placement, in_second: Placement {
    if overlap.is_sighting(first, seam, in_first) and overlap.is_sighting(second, seam, in_second) {
      every i in 0..first.size, j in 0..second.size {
        if in_first.index_at(i) == in_second.index_at(j) { first[i] == second[j] }
      }
    }
  } by {
    // Both are sightings in the wholes, which agree around them.
    sighting_moves(first_whole, first, first_outer, seam, in_first)
    sighting_moves(second_whole, second, second_outer, seam, in_second)
    prove every i in 0..first.size, j in 0..second.size {
      if in_first.index_at(i) == in_second.index_at(j) { first[i] == second[j] }
    } by {
      frame_moves(first_whole, first, first_outer, seam, in_first, i)
      frame_moves(second_whole, second, second_outer, seam, in_second, j)
    }
  }
}

// A stretch shows all that its runs do.
proof fn one_place_in_scans(seam: [Signature], stretches: [Stretch], scans: [Scan]) {
  require overlap.has_one_place(seam, stretches), have_every_scan(stretches, scans)
  claim is_in_one_place(seam, scans)

  prove every scan in scans { overlap.is_seen_once_at_most(scan.signatures, seam) } by {
    (whole, outer) = whereabouts(stretches, scan)
    part_has_it_once(whole.signatures, scan.signatures, outer, seam)
  }

  prove every one in scans, other in scans {
    overlap.agree_around(one.signatures, other.signatures, seam)
  } by {
    (first, first_outer) = whereabouts(stretches, one)
    (second, second_outer) = whereabouts(stretches, other)
    parts_agree(
      first.signatures, one.signatures, first_outer, second.signatures, other.signatures,
      second_outer, seam,
    )
  }
}

// A stretch that has `scan`, and where it is there.
spec fn whereabouts(stretches: [Stretch], scan: Scan) -> (Stretch, Placement) {
  opaque

  require any stretch in stretches { stretch.has_scan(scan) }
  claim stretches.has(result.0)
    and overlap.is_sighting(result.0.signatures, scan.signatures, result.1)

  stretch = stretches[stretches.find_where(it => it.has_scan(scan)) else 0]
  run = stretch.runs[
    stretch.runs.find_where(it => stretch.has_at(scan.signatures, it.place)) else 0
  ]
  (stretch, run.place)
}

// ## Seams

spec fn index_in(place: Placement, position: Int) -> Int {
  if place.is_backward { place.start + place.size - 1 - position } else { position - place.start }
}

proof fn seam_moves(
  whole: Stretch,
  piece: Stretch,
  outer: Placement,
  group: [Text],
  scans: [Scan],
) {
  require whole.has_part(piece, outer), has_seam(piece, group, scans)
  claim has_seam(whole, group, scans)

  prove every seam: List<Signature>, inner: Placement {
    if is_seam(piece, group, seam, inner, scans) { has_seam(whole, group, scans) }
  } by {
    place = moved(inner, outer)
    sighting_moves(whole.signatures, piece.signatures, outer, seam, inner)
    prove every position in place.start..place.start + place.size {
      is_scanned_by_both(whole, group, position)
    } by {
      prove is_scanned_by_both(piece, group, index_in(outer, position))
    }
  }
}

pub proof fn turn_holds(stretch: Stretch, turned: Stretch, scans: [Scan]) {
  require turned.has_part(stretch, Placement {
    start: 0,
    size: stretch.signatures.size,
    is_backward: true,
  })

  require every run in turned.runs { stretch.has_run(run.name) }
  require holds_together(stretch, scans)
  claim holds_together(turned, scans)

  prove every group: List<Text> {
    if is_divided(turned, group) { has_seam(turned, group, scans) }
  } by {
    seam_moves(
      turned,
      stretch,
      Placement { start: 0, size: stretch.signatures.size, is_backward: true },
      group,
      scans,
    )
  }
}

// A part whose runs are all on one side has that side at each of its positions.
proof fn side_scans_part(
  whole: Stretch,
  piece: Stretch,
  outer: Placement,
  group: [Text],
  is_in: Bool,
  position: Int,
) {
  require whole.has_part(piece, outer), piece.is_all_scanned()
  require every run in piece.runs { group.has(run.name) == is_in }
  require outer.start <= position < outer.start + outer.size
  claim is_scanned_by(whole, group, is_in, position)

  prove stretch.is_scanned(piece.runs, index_in(outer, position))
}

// A division either splits one of the two parts, which has a seam already, or falls between them,
// where their overlap is the seam.
pub proof fn join_holds(
  first: Stretch,
  second: Stretch,
  place: Placement,
  whole: Stretch,
  stretches: [Stretch],
  scans: [Scan],
) {
  require overlap.may_join(first.signatures, second.signatures, place, stretches)
  require have_every_scan(stretches, scans)
  require first.is_all_scanned(), second.is_all_scanned()
  require holds_together(first, scans), holds_together(second, scans)
  require whole.has_part(first, Placement {
    start: max(-place.start, 0),
    size: first.signatures.size,
  })

  require whole.has_part(second, Placement { ..place, start: max(place.start, 0) })
  require every run in whole.runs { first.has_run(run.name) or second.has_run(run.name) }
  claim holds_together(whole, scans)

  first_place = Placement { start: max(-place.start, 0), size: first.signatures.size }
  second_place = Placement { ..place, start: max(place.start, 0) }
  seam = overlap.overlap_of(first.signatures, place)
  seam_place = Placement { start: first_place.start + second_place.start, size: seam.size }
  one_place_in_scans(seam, stretches, scans)
  prove whole.has_at(seam, seam_place)
  prove every group: List<Text> {
    if is_divided(whole, group) { has_seam(whole, group, scans) }
  } by {
    if is_divided(first, group) {
      seam_moves(whole, first, first_place, group, scans)
    } else if is_divided(second, group) {
      seam_moves(whole, second, second_place, group, scans)  // The same, for the other part.
    } else {
      is_in = any run in first.runs { group.has(run.name) }
      prove every position in seam_place.start..seam_place.start + seam_place.size {
        is_scanned_by_both(whole, group, position)
      } by {
        side_scans_part(whole, first, first_place, group, is_in, position)
        side_scans_part(whole, second, second_place, group, not is_in, position)
      }
    }
  }
}
