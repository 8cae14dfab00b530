// Two stretches form a loop if each carries on from the other. Film has no loops, so one overlap,
// between them or inside either, is really a repeat.
import ./frames { Signature }
import ./overlap
import ./stretch { Stretch }

// Whether `second` begins with the frames of `first` from `start` on, they're a long enough
// overlap, and each piece has more frames than those.
spec fn leads_at(first: [Signature], second: [Signature], start: Int) -> Bool {
  shared = first.size - start
  0 < shared < min(first.size, second.size)
    and first[start..] == second[..shared]
    and overlap.has_three_marks(first[start..])
}

spec fn leads_to(first: [Signature], second: [Signature]) -> Bool {
  any start in 0..first.size { leads_at(first, second, start) }
}

// **The rule.** `second` may be read either way, but it's the same way at both ends of `first`.
spec fn form_loop(first: [Signature], second: [Signature]) -> Bool {
  (leads_to(first, second) and leads_to(second, first))
    or (leads_to(first, second.reversed()) and leads_to(second.reversed(), first))
}

// The indexes of two stretches.
pub data Loop { earlier: Size, later: Size }

spec fn Loop.is_in(self, stretches: [Stretch]) -> Bool {
  @earlier < @later < stretches.size
    and form_loop(stretches[@earlier].signatures, stretches[@later].signatures)
}

spec fn Loop.is_before(self, earlier: Int, later: Int) -> Bool {
  @earlier < earlier or (@earlier == earlier and @later < later)
}

// Whether `loops` has every two stretches that form a loop, once and in order, and no others.
pub spec fn is_loop_list(loops: [Loop], stretches: [Stretch]) -> Bool {
  (every pair: Loop { loops.has(pair) == pair.is_in(stretches) })
    and every i in 1..loops.size { loops[i - 1].is_before(loops[i].earlier, loops[i].later) }
}
