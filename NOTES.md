# Notes

## Open questions about the spec
None.

## Rules that must always hold
1. In the long run, each state turns up in my samples in proportion to its weight, whatever my
   `keep_every` and number of chains. With two parts, that's its prior times its likelihood. The one
   exception is a run that an earlier version began without rests, where rule 6 wins.
2. Every sample is the state of the chain at temperature 1.
3. A rejected move leaves its chain where it was, and that state is sampled again.
4. No chain is ever in a state of zero weight, and a proposal or a fresh draw of one never ends my run.
5. No sample is kept during warm-up, and no temperature changes after it. A warm-up that has ended stays
   ended, even if no sample has been kept yet.
6. Resuming from a checkpoint gives exactly the run that I'd have had without stopping.
7. The counts say what happened, and a round trip is only counted when a state has gone from the
   hottest chain to the coldest and back.
8. No sample is lost before I take it, and a call that fails leaves the run at its last whole sweep.
9. The evidence counts each sweep after warm-up exactly once, however I stop, resume or take samples.
   A failed sweep adds nothing.
10. I'm never given an evidence that rests on a thin mean, whichever version saved the run.

## Other rules that a user would notice
- Every chain starts in the one state that the user gives. A start of zero weight is refused.
- The last quarter of warm-up doesn't tune, so that the chains settle at their final temperatures. A
  warm-up of 20 sweeps or fewer doesn't tune at all.
- A warm-up that's still going can be lengthened, any number of times. That changes its length and
  nothing else. Tuning then follows the new length's schedule, and doesn't make up for adjustments
  that would have come earlier. Each uses every sweep since the last one that was made, and is skipped
  if that's fewer than a third of the run's sweeps. A run that an earlier version began skips none.
- Asking for the present length of warm-up succeeds, and a shorter one fails as shorter, even after
  warm-up has ended.
- Tuning never gives the starting ladder back, even if that was the better one.
- If tuning would make two temperatures equal by rounding, that round leaves the ladder as it was.
- With a `keep_every` above 1, chains rest during warm-up too. Each rests independently of the others,
  still takes part in swaps, and on average tries a move in at least nine sweeps of ten.
- With a `keep_every` of 1, no chain rests, and a seed gives the run that it gave in the first version.
- A ladder may be the single temperature 1. That's plain Metropolis-Hastings, with no round trips.
- A round trip counts only if all of it came after warm-up. A state that starts in the hottest chain
  has begun one.
- A proposal with no way back (a `log_backward` of minus infinity) is rejected. Any other odds that
  aren't finite are a failure, unless the state has zero weight.
- After a proposal of zero weight, the run goes on just as if the move had returned none, even if it
  was resumed from the first version's checkpoint.
- After a failure the generator is back where it was, so trying again fails in the same way.
- A bad log prior is a failure even where the likelihood would be zero, since that isn't called.
- A fresh draw of zero prior counts as tried, though the evidence leaves it out. The chains' states in
  that sweep still count.
- Without fresh draws, the report says that none were tried.
- The standard error is that of the log of the evidence.
- Thin means are listed by chain, coldest first, with the draws' last.
- Twenty equal numbers aren't thin. Where unequal ones make the largest a twentieth of their sum to
  within rounding, the mean may count as either.
