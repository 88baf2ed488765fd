// The checkpoints that each version of the package saved, and the results that it went on to. A
// change that fails these tests also changes the runs that users have saved. Later code can't make
// the files again, so never edit them or their results.
//
// Version  Last commit  What was new in it
// 1        a49934f      The package
// 2        b683383      Rests with an even keep_every, and any odds on a proposal of zero weight
// 3        f7c92c6      Priors, fresh draws and the evidence
// 4        9bae6fe      Lengthening a warm-up
// 5        136ce8b      Rests with any keep_every above 1, skipped adjustments and thin means
import random
import tempering { Evidence, Ladder, Model, Move, Proposal, Sampler, Settings }
import ./fixtures/decay { careful_step, decay_by, scaled_step }
import ./fixtures/orders { Order, counts_of, order_sampler, orders, orders_checksum }
import ./fixtures/peaks { later_adjustments, peaks_model, resumed_peaks }
import ./fixtures/readings { Means, readings }
import ./recorded { checksum, counts }

fn near_zero(state: Int) -> F64 { -F64(state.abs()) }

fn hop(state: Int, edit rng: random.Rng) -> Proposal<Int>? {
  Proposal { state: state + rng.between(-2, 2) }
}

// This was saved partway through a round of tuning.
const v1_hops: [u8] = embed "checkpoints/v1_hops.checkpoint"

test "a run from version 1 goes on as that version did" {
  model = Model<Int>.new(near_zero, [Move { name: "hop", propose: hop }])
  var sampler = Sampler<Int>.resume(model, v1_hops)
  sampler.run_until(16)
  expect sampler.samples() == [0, 0, 0, 0, 0, 0, -4, 0, 0, -3, -5, -4, -2, 0, 0, 0]
  expect sampler.ladder().temperatures == [1.0, 2.2467004616670496, 8.0]
  expect sampler.sweeps() == 76 and sampler.report().round_trips == 1
}

// This is `order_sampler(3, 10)`, before its first sweep.
const v1_orders: [u8] = embed "checkpoints/v1_orders.checkpoint"

test "a run from version 1 keeps to its half of the orders, however often it's saved" {
  var sampler = Sampler<Order>.resume(orders(), v1_orders)
  for sweeps in [0, 1, 1999, 5] {
    sampler.advance(sweeps)
    sampler = Sampler<Order>.resume(orders(), sampler.checkpoint())
  }

  sampler.run_until(2400)
  report = sampler.report()
  expect orders_checksum(sampler.samples()) == 2630372081
    and counts_of(sampler.samples()).size == 12
  expect report.round_trips == 11_998
  expect report.chains.all(chain => chain.moves["trade"].tried == 24_000)
}

test "lengthening a warm-up doesn't change whether the chains rest" {
  has_rests = each(false, true)
  var sampler = if has_rests {
    order_sampler(3, 10)
  } else {
    Sampler<Order>.resume(orders(), v1_orders)
  }

  sampler.advance(1600)
  sampler.lengthen_warm_up(5000)
  sampler = Sampler<Order>.resume(orders(), sampler.checkpoint())
  sampler.run_until(100)
  expect sampler.sweeps() == 6000
  expect sampler.report().chains.all(chain => (chain.moves["trade"].tried < 1000) == has_rests)
}

// This was saved after 21 sweeps of `scaled_step`, when the next one had failed.
const v1_stuck_decay: [u8] = embed "checkpoints/v1_stuck_decay.checkpoint"

test "a run from version 1 that was stuck on a step across zero goes on" {
  var crossing = Sampler<F64>.resume(decay_by(scaled_step), v1_stuck_decay)
  var careful = Sampler<F64>.resume(decay_by(careful_step), v1_stuck_decay)
  expect crossing.sweeps() == 21
  crossing.run_until(1000)
  careful.run_until(1000)
  expect crossing.checkpoint() == careful.checkpoint()
}

// Three chains of the peaks were saved after 700 sweeps and after 2,012, with a keep_every of 1 and
// of 10.
const v2_every_sweep_warming: [u8] = embed "checkpoints/v2_every_sweep_warming.checkpoint"
const v2_every_sweep_warm: [u8] = embed "checkpoints/v2_every_sweep_warm.checkpoint"
const v2_every_tenth_warming: [u8] = embed "checkpoints/v2_every_tenth_warming.checkpoint"
const v2_every_tenth_warm: [u8] = embed "checkpoints/v2_every_tenth_warm.checkpoint"

// Saves the run again on the way, since that mustn't change it either.
fn finish(saved: [u8]) -> Sampler<F64> {
  var sampler = Sampler<F64>.resume(peaks_model(), saved)
  sampler.advance(100)
  sampler = Sampler<F64>.resume(peaks_model(), sampler.checkpoint())
  sampler.run_until(1000)
  sampler
}

test "a run from version 2 that keeps every sweep goes on as it would have" {
  sampler = finish(each(v2_every_sweep_warming, v2_every_sweep_warm))
  expect checksum(sampler.samples()) == 2148228612 and sampler.report().round_trips == 135
  expect sampler.ladder().temperatures == [1.0, 6.462839077875986, 40.0]
  expect counts(sampler.report()) == [(318, 1000), (643, 1000), (868, 1000), (255, 500), (232, 500)]
  expect sampler.report().evidence is none and sampler.report().draws.tried == 0
}

test "a run from version 2 that keeps every tenth sweep goes on as it would have" {
  sampler = finish(each(v2_every_tenth_warming, v2_every_tenth_warm))
  expect checksum(sampler.samples()) == 63282367 and sampler.report().round_trips == 1189
  expect sampler.ladder().temperatures == [1.0, 6.821205260948466, 40.0]
  expect counts(sampler.report())
    == [(2999, 9097), (5699, 9112), (8070, 9150), (2274, 5000), (2295, 5000)]
  expect sampler.report().evidence is none and sampler.report().draws.tried == 0
}

// The first is `peaks(2000, keep_every: 3)` after 1,600 sweeps. Version 4 saved that run as the
// same bytes, and as the second once it was lengthened to 5,000.
const v3_peaks: [u8] = embed "checkpoints/v3_peaks.checkpoint"
const v4_lengthened_peaks: [u8] = embed "checkpoints/v4_lengthened_peaks.checkpoint"

test "a lengthened run from version 3 or 4 goes on as it would have, even if it's saved again" {
  (saved, warm_up) = each((v3_peaks, 2000), (v4_lengthened_peaks, 5000))
  var sampler = resumed_peaks(Sampler<F64>.resume(peaks_model(), saved))
  expect sampler.sweeps() == 1600
  expect sampler.warm_up() == warm_up
  sampler.lengthen_warm_up(5000)
  sampler = resumed_peaks(sampler)
  expect later_adjustments(edit sampler) == [1875, 3750]

  sampler.run_until(1000)
  expect checksum(sampler.samples()) == 3649916791 and sampler.report().round_trips == 466
  expect checksum(sampler.ladder().temperatures) == 2292589459
  moves = [970, 1313, 1662, 2020, 2351, 2626].map(accepted => (accepted, 3000))
  swaps = [1123, 1151, 1154, 1103, 1126].map(accepted => (accepted, 1500))
  expect counts(sampler.report()) == moves + swaps
}

// This is ten means with 8 chains up to 20 and seed 1, after 3,000 sweeps, with the samples taken.
const v4_ten_means: [u8] = embed "checkpoints/v4_ten_means.checkpoint"

test "ten means from version 4 go on to the same samples and counts, but no evidence" {
  set_time_limit(120s)
  var sampler = Sampler<Means>.resume(readings(10), v4_ten_means)
  expect sampler.report().evidence is none and sampler.report().thin_means.has(:draws)

  sampler.run_until(100_000)
  report = sampler.report()
  expect checksum(sampler.samples().flat_map(means => means)) == 174092308
  expect checksum(sampler.ladder().temperatures) == 427693250
  moves = [37_328, 42_991, 51_165, 58_347, 64_371, 69_626, 74_941, 79_296]
  swaps = [28_018, 22_448, 24_351, 26_845, 26_561, 25_574, 26_054]
  expect counts(report)
    == moves.map(accepted => (accepted, 100_000)) + swaps.map(accepted => (accepted, 50_000))
  expect report.round_trips == 901 and report.draws.tried == 100_000 and report.draws.accepted == 0
  expect report.evidence is none and report.thin_means == [:draws]
}

// This is one mean with 3 chains up to 1,000, a warm-up of 100, a keep_every of 10 and seed 1,
// after 230 sweeps. Every field that a checkpoint can have is in use.
const v5_one_mean: [u8] = embed "checkpoints/v5_one_mean.checkpoint"

test "a run from version 5 goes on to the same evidence" {
  var sampler = Sampler<Means>.resume(readings(1), v5_one_mean)
  sampler.run_until(1000)
  report = sampler.report()
  expect report.round_trips == 476
  expect report.evidence
    == Evidence { log_value: -85.75750520903449, standard_error: 0.07031034008136666 }
}

test "a run is still saved as the bytes that version 5 wrote" {
  settings = Settings { ladder: Ladder.geometric(3, 1000.0), warm_up: 100, keep_every: 10 }
  var sampler = Sampler<Means>.new(readings(1), [0.0], random.new(1), settings)
  sampler.advance(230)
  expect sampler.checkpoint() == v5_one_mean
}
