# Notes

## Open questions about the spec
None.

## Rules that must always hold
1. In the long run, each state turns up in my samples in proportion to its weight, whatever my
   `keep_every` and number of chains. With two parts, that's its prior times its likelihood. The one
   exception is a run that an earlier version began without rests, where rule 6 wins.
2. Every sample is the state of the chain at temperature 1.
3. A rejected move leaves its chain where it was, and that state is sampled again.
4. No chain is ever in a state of zero weight, and a proposal or a fresh draw of one never ends my run.
5. No sample is kept during warm-up, and no temperature changes after it. A warm-up that has ended stays
   ended, even if no sample has been kept yet.
6. Resuming from a checkpoint gives exactly the run that I'd have had without stopping.
7. The counts say what happened, and a round trip is only counted when a state has gone from the
   hottest chain to the coldest and back.
8. No sample is lost before I take it, and a call that fails leaves the run at its last whole sweep.
   That includes the generator, so trying again fails in the same way.
9. The evidence counts each whole sweep after warm-up exactly once, however I stop, resume or take
   samples.
10. I'm never given an evidence that rests on a thin mean, whichever version saved the run.

## Other rules that a user would notice
SPEC.md and README.md give the rest.
- A warm-up of 20 sweeps or fewer doesn't tune at all.
- Tuning never gives the starting ladder back, even if that was the better one.
- If an adjustment would make two temperatures equal by rounding, it leaves the ladder as it was.
- A ladder may be the single temperature 1. That's plain Metropolis-Hastings, with no round trips.
- A round trip counts only if all of it came after warm-up. A state that starts in the hottest chain
  has begun one.
- A fresh draw of zero prior counts as tried, and the chains' states in that sweep still count toward
  the evidence. Without fresh draws, the report says that none were tried.
- Thin means are listed by chain, coldest first, with the draws' last.
- Twenty equal numbers aren't thin. Where unequal ones make the largest a twentieth of their sum to
  within rounding, the mean may count as either.
