# Notes

## Open questions about the spec
- **Does tuning choose the hottest temperature, or the number of chains?** Here it doesn't. The user
  gives both, and tuning moves the temperatures in between. Flattening a target too far can leave it
  with no finite total weight, and only the user knows where that happens.
- **Do the counts include warm-up?** Here they don't, once it's over. They start again from zero, so
  that they describe the temperatures that the samples came from.

## Rules that must always hold
1. In the long run, each state turns up in my samples in proportion to its weight.
2. Every sample is the state of the chain at temperature 1.
3. A rejected move leaves its chain where it was, and that state is sampled again.
4. No chain is ever in a state of zero weight.
5. No sample is kept during warm-up, and no temperature changes after it.
6. Resuming from a checkpoint gives exactly the run that I'd have had without stopping.
7. The counts say what happened, and a round trip is only counted when a state has gone from the
   hottest chain to the coldest and back.
