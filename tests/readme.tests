// README.md's examples, in its order. test/readme.sh also runs its programs as they're written.
import random
import tempering { Evidence, Ladder, Report, Sampler, Settings }
import ./fixtures/coins { coin }
import ./fixtures/peaks { peaks, peaks_model }
import ./recorded { checksum }

test "the peaks give what README.md shows, as they always have" {
  var sampler = peaks()
  sampler.run_until(100_000)
  expect sampler.samples().count(x => x < 0.0) == 49_894 and sampler.report().round_trips == 16_329
  expect checksum(sampler.samples()) == 2048116367
}

fn evidence_for(spread: F64) -> Evidence {
  var sampler = coin(spread)
  sampler.run_until(100_000)
  report = sampler.report()
  report.evidence else panic("there's no evidence, and the thin means are {report.thin_means}")
}

// The true values come from integrating the likelihood.
test "both models' evidence is what README.md shows, and is within its error of the truth" {
  set_time_limit(120s)
  (spread, shown, truth) =
    each((0.05, "-67.691 ± 0.005", -67.69137), (0.5, "-63.255 ± 0.007", -63.25722))
  evidence = evidence_for(spread)
  expect "{evidence.log_value.to_fixed(3)} ± {evidence.standard_error.to_fixed(3)}" == shown
  expect (evidence.log_value - truth).abs() < evidence.standard_error
}

// This and even_out are README.md's advice on uneven swap rates.
fn has_even_swaps(report: Report) -> Bool {
  rates = report.swaps.filter_map(swaps => swaps.rate())
  mean = rates.sum() / F64(rates.size)
  rates.all(rate => (rate - mean).abs() < 0.05)
}

// Doubles a warm-up that's still going, until the swap rates are even or it's `longest` sweeps.
fn even_out(edit sampler: Sampler<F64>, longest: Size) {
  while sampler.warm_up() < longest {
    sampler.advance(sampler.warm_up() - 1 - sampler.sweeps())
    var trial = copy sampler
    trial.advance(2000)
    if has_even_swaps(trial.report()) {
      sampler = trial
      return
    }

    sampler.lengthen_warm_up(min(2 * sampler.warm_up(), longest))
  }
}

test "README.md's advice evens out the swaps of a warm-up that was too short" {
  settings = Settings { ladder: Ladder.of([1.0, 1.1, 1.2, 1.3, 1.4, 40.0]), warm_up: 20 }
  var short = Sampler<F64>.new(peaks_model(), 1.0, random.new(7), settings), lengthened = copy short
  even_out(edit lengthened, 200_000)
  short.run_until(20_000)
  lengthened.run_until(20_000)
  expect not has_even_swaps(short.report()) and has_even_swaps(lengthened.report())
  expect lengthened.warm_up() < 200_000
}
