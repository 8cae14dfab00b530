// Two stretches form a loop if each carries on from the other. Film has no loops, so one overlap,
// between them or inside either, is really a repeat.
import ./frames { Signature }
import ./overlap
import ./stretch { Stretch }

// Whether `second` begins with the frames of `first` from `start` on, they're a long enough
// overlap, and each piece has more frames than those.
spec fn leads_at(first: [Signature], second: [Signature], start: Int) -> Bool {
  shared = first.size - start
  0 < shared < min(first.size, second.size)
    and first[start..] == second[..shared]
    and overlap.has_three_marks(first[start..])
}

spec fn leads_to(first: [Signature], second: [Signature]) -> Bool {
  any start in 0..first.size { leads_at(first, second, start) }
}

// **The rule.** `second` may be read either way, but it's the same way at both ends of `first`.
spec fn form_loop(first: [Signature], second: [Signature]) -> Bool {
  (leads_to(first, second) and leads_to(second, first))
    or (leads_to(first, second.reversed()) and leads_to(second.reversed(), first))
}

// The indexes of two stretches.
pub data Loop { earlier: Size, later: Size }

spec fn Loop.is_in(self, stretches: [Stretch]) -> Bool {
  @earlier < @later < stretches.size
    and form_loop(stretches[@earlier].signatures, stretches[@later].signatures)
}

spec fn Loop.is_before(self, earlier: Int, later: Int) -> Bool {
  @earlier < earlier or (@earlier == earlier and @later < later)
}

// Whether `loops` has every two stretches that form a loop, once and in order, and no others.
pub spec fn is_loop_list(loops: [Loop], stretches: [Stretch]) -> Bool {
  is_in_order(loops) and every pair: Loop { loops.has(pair) == pair.is_in(stretches) }
}

spec fn is_in_order(loops: [Loop]) -> Bool {
  every i in 1..loops.size { loops[i - 1].is_before(loops[i].earlier, loops[i].later) }
}

pub fn find_loops(stretches: [Stretch]) -> List<Loop> {
  claim is_loop_list(result, stretches)

  turned = stretches.map(stretch => stretch.signatures.reversed())
  var loops = List<Loop>()
  for earlier, stretch in stretches {
    invariant is_in_order(loops)

    for later in earlier + 1..stretches.size {
      invariant every pair: Loop {
        loops.has(pair) == (pair.is_in(stretches) and pair.is_before(earlier, later))
      }

      if meet_at_both_ends(stretch.signatures, stretches[later].signatures)
          or meet_at_both_ends(stretch.signatures, turned[later]) {
        loops.push(Loop { earlier, later })
      }
    }
  }

  loops
}

fn meet_at_both_ends(first: [Signature], second: [Signature]) -> Bool {
  leads_into(first, second) and leads_into(second, first)
}

fn leads_into(first: [Signature], second: [Signature]) -> Bool {
  claim result == leads_to(first, second)

  last_mark = first.find_last_where(signature => signature is not :blank) else return false
  for start in max(first.size - second.size, 0) + 1..last_mark {
    // Trying a mark first saves comparing long rows of blanks at every start.
    if second[last_mark - start] != first[last_mark] { continue }

    // This is the longest overlap, so if it isn't long enough, none is.
    shared = first[start..]
    if shared == second[..shared.size] { return overlap.is_long_enough(shared) }
  }

  false
}
