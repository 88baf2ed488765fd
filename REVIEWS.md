# Reviews

## 2027-01-08, at e17918e
One bug, in the evidence's standard error. Everything was tried from a program that imports the package.

### Bug: the evidence is wrong by about 100 of its standard errors, and the wrong model wins
**Input.** Ten readings are 0.04, -0.04, 0.04 and so on, each with normal noise of 0.01. One model
gives each reading its own mean, and the other gives them all one mean. Each mean has a standard normal
prior. Call this with `means` 10, and with 1:

```stet
type Means = List<F64>

fn log_prior(x: Means) -> F64 { -0.5 * x.sum(mean => mean * mean) }

fn log_likelihood(x: Means) -> F64 {
  var total = 0.0
  for i in 0..10 {
    reading = if i % 2 == 0 { 0.04 } else { -0.04 }
    total -= 5000.0 * (x[i % x.size] - reading).powi(2)
  }

  total
}

fn draw(edit rng: random.Rng, means: Size) -> Means {
  var x = List<F64>()
  for _ in 0..means { x.push(rng.normal()) }
  x
}

fn nudge(x: Means, edit rng: random.Rng) -> Proposal<Means>? {
  var next = copy x
  i = rng.below(next.size)
  next[i] += 0.03 * rng.normal()
  Proposal { state: next }
}

fn evidence_for(means: Size, seed: Int) -> Evidence? {
  move = Move<Means> { name: "nudge", propose: nudge }
  model = Model<Means>.with_prior(log_prior, log_likelihood, [move], draw: draw(_, means))
  settings = Settings { ladder: Ladder.geometric(8, 20.0) }
  var sampler = Sampler<Means>.new(model, List.filled(means, 0.0), random.new(seed), settings)
  sampler.run_until(100_000)
  sampler.report().evidence
}
```

**The right answer.** Both are normal integrals. The log evidence is -5 ln 10,001 - 0.008 = -46.06 for
ten means, and -80 - (ln 100,001) / 2 = -85.76 for one, so ten means win by 39.7. A run that can't find
that should give an error that covers its miss, or say that it can't be trusted.

**What it did.**

| Means | Run | Log evidence | Truth |
|-|-|-|-|
| 1 | seed 1 | -85.75 ± 0.03 | -85.76 |
| 10 | seed 1 | **-134.55 ± 1.01** | -46.06 |
| 10 | seeds 2 to 10 | -142.86 to -198.06, each ± about 1.0 | -46.06 |
| 10 | seed 1, 3 million samples | -87.12 ± 1.00 | -46.06 |
| 10 | seed 1, 20 chains up to 10,000 | -46.30 ± 0.34 | -46.06 |

So with seed 1 it says that one mean wins by 48.8 ± 1.0, and all ten seeds pick that wrong winner.

None of README.md's warnings fits. There's one peak, and it's found: the first mean's samples average
0.0401. The run has 901 round trips, and swap rates from 0.45 to 0.56. Every draw has weight, as
README.md uses the word, and they follow the prior. There's no valley, so its advice on `hottest` is
met. The one sign is that no draw was accepted, which it never says to look at. The value follows the
formula that the owner asked for, so it's the error that misleads. With 2 chains up to 10,000, 29% of
the draws are accepted, no swap is, and it says -1,110.57 ± 1.00.

### For the owner to decide
These gaps are deliberate or named in README.md, but each can hurt. "The peaks" is its first example.
- **A peak that's never found.** With a uniform prior on 0 to 1, and a log likelihood of 30 on a width
  of 1e-8 and 0 elsewhere, the log evidence is 0 ± 0. The truth is 11.58.
- **Draws that don't follow the prior.** With draws 0.3 times as wide, the one mean above gives
  -84.56 ± 0.02.
- **Wrong odds, or a move that has changed since a checkpoint.** The peaks resume with a nudge that
  drifts by 0.05 and gives no odds. Then 714 of 100,000 samples are on the left, in place of half.
- **A generator that fills 32 bits.** The peaks put 32,295 of 100,000 samples between -0.5 and 0.5, in
  place of none, and report more round trips than a good run.
- **A `StandIn` that loses a field** builds and resumes, and silently gives another run.
- **A tree that mixes cases and records is too deep to save sooner than README.md suggests.** With
  `type Tree = leaf(Leaf) | node(Pair)`, `checkpoint` fails at depth 87, which is under both of the
  limits that it gives, 128 records and 256 cases.
- **A small lengthening can spoil a tuned ladder.** Lengthening the peaks to 2,001 after 1,500 sweeps
  tunes on one sweep. Over 40 seeds, the lowest swap rate fell from 0.73 to 0.25, and the fewest round
  trips from 16,175 to 11,148.
- **A warm-up that has ended can't be lengthened** (NOTES.md's open question). Someone who reads the
  rates after `run_until`, and kept no earlier copy, still has to start again.
- **A negative length panics** in the caller, since it isn't a `Size`, and doesn't fail as `shorter`.

### What else was tried, and was right
- 300 random models of up to 7 states, with ties, zero weights, paired moves of unequal frequencies,
  lopsided odds, priors and draws, 1 to 5 chains and `keep_every` 1 to 6, each lengthened and resumed.
  Every share was within 0.008 of the exact one, and 98 of 100 evidences were within two errors.
- Checkpoints that f7c92c6 saved at each sweep of a warm-up of 200, with and without rests, resumed
  and lengthened. All 400 gave this version's run. A length of 2^56 is saved too.
- Checkpoints of empty records, optionals, Maps, odd text and odd floats, and of seven kinds of tree at
  every depth up to 299. Each resumed as the same run, or failed with `TooDeep` as it was saved.
- 20 million samples took 6 s, and 0.4 s to save and resume. Storing a list of a million numbers with
  the weight, a move, the prior or the draw doesn't copy it in each sweep.

## 2027-01-08, second review, at 5b7d4b4
One new bug, in the samples. The evidence's error, above, is still unfixed. Everything was tried from
programs that import the package.

### Bug: an odd `keep_every` can lose half of the states
**Input.** There are 100 switches, and at least ten must be on. All such states have equal weight. The
one move flips a switch, and the run starts with ten on. Call this with 5, 5 and 8:

```stet
type Switches = List<Bool>

fn lit(x: Switches) -> Int { x.count(is_on => is_on) }

fn log_weight(x: Switches) -> F64 { if lit(x) >= 10 { 0.0 } else { -F64.infinity() } }

fn flip(x: Switches, edit rng: random.Rng) -> Proposal<Switches>? {
  var next = copy x
  i = rng.below(next.size)
  next[i] = not next[i]
  Proposal { state: next }
}

fn even_samples(chains: Int, keep_every: Int, seed: Int) -> Int {
  model = Model<Switches>.new(log_weight, [Move { name: "flip", propose: flip }])
  settings = Settings { ladder: Ladder.geometric(chains, 8.0), keep_every }
  start = List.filled_by(100, i => i < 10)
  var sampler = Sampler<Switches>.new(model, start, random.new(seed), settings)
  sampler.run_until(100_000)
  sampler.samples().count(x => lit(x) % 2 == 0)
}
```

**The right answer** is about 50,000. To within 1e-17, half of the allowed states have an even number
on, and 7.8% have exactly 51. NOTES.md's rule 1 says that each state turns up in proportion to its
weight, "however often I keep a sample". The owner's ticket on missing states (9bd78e4) asked for that
"for every `keep_every`, even if no move is ever rejected".

**What it did,** in 100,000 samples:

| Chains | `keep_every` | Seed | An even number on | Exactly 51 on |
|-|-|-|-|-|
| 5 | 5 or 25 | 8 | **100,000** | **0** |
| 5 | 5 | 11 | **0** | **15,765** |
| 6 | 3 | 1 | **75,000** | **3,875** |
| 5 | 1 or 3 | 8 | 50,000 | 7,792 or 7,821 |
| 5 | 10 | 8 | 50,026 | 7,577 |

Running longer doesn't help: with the first row's 5, 5 and 8, all of 10 million samples were even.
Nothing warns of it. That run reports 249,996 round trips in its first 100,000 samples, with every move
and swap accepted, just as the runs that are right accept them all. README.md only warns of an even
`keep_every` in an old checkpoint.

Of seeds 1 to 100, at 4,000 samples each, the even share was off by more than 0.1 for:
- 19 with 5 chains and `keep_every` 5 or 25, and 13 with 3 chains and 3;
- 25 with 6 chains and 3 or 15, and 25 with 10 chains and 5 or 25;
- none with 5 chains and 1, 3 or 10, or with 1, 4, 6 or 8 chains and 5.

It needs no state of zero weight. Trade two of 52 cards, starting in order, and take 2 from the log
weight for each card in its own place beyond the 26th. With 5 chains and `keep_every` 5, 17 of 100
seeds gave only even or only odd permutations, and none did with `keep_every` 1 or 10.

**For the owner:** that ticket also says that with an odd `keep_every`, a seed gives the very samples
that it gave before. For these runs, that and rule 1 can't both hold.

### For the owner to decide
- **A checkpoint doesn't keep what samples share.** Give the state a `Frozen` list of 10,000 numbers,
  which every sample shares. A run of 10,000 samples takes 13 MB, but its checkpoint is 800 MB. With
  50,000 it's 4 GB, and saving and resuming takes 7.6 GB. README.md doesn't say so.
- **Peaks with zero weight between them** (named in README.md). Rule out -0.9 to 0.9 in the peaks.
  Then none of 100,000 samples is on the left, in place of half, and the run reports 22,719 round trips,
  more than the good run's 16,329.

### What else was tried, and was right
- Checkpoints that 9ec93a3, e33260d, a49934f and b683383 saved at each sweep of a warm-up of 200,
  resumed and lengthened. All 800 gave this version's run, byte for byte.
- A state with a Map whose order sets its weight, a Set, a Deque, an i128, an `Int??` and -0.0, resumed
  after each of 600 sweeps. That program passes `stet release` and `stet prove deps`.
- A recursive state of 16 KB a level resumes at every depth to 128. A skipped field stops the build
  inside a `Frozen`, a `Box`, an array, a tuple, a Deque, a generic record or a `StandIn`.
- The peaks with 2 to 1,000 chains, with up to 1e15 added to the log weight, and started on a plateau
  as low as the lowest float. Each put 47% to 51% of its samples on the left.
- A normal model's evidence, with 3 and 8 chains and `hottest` from 1.0001 to the largest float. All 14
  were within two errors of the truth.
- Weights whose flattened total is infinite, which README.md rules out. The report shows no round trips.
- A checkpoint whose state has since had a field renamed is refused.
