// Runs that were recorded before a model could have two parts. A change that fails these tests also
// changes the runs that users have seeded or saved.
import ./fixtures/peaks { peaks }
import ./recorded { checksum }

test "README.md's first example gives what it always has" {
  var sampler = peaks()
  sampler.run_until(100_000)
  expect sampler.samples().count(x => x < 0.0) == 49_894 and sampler.report().round_trips == 16_329
  expect checksum(sampler.samples()) == 2048116367
}

test "so does that example with an even keep_every" {
  (keep_every, samples_checksum, round_trips) = each((2, 3173926546, 284), (10, 174944313, 1527))
  var sampler = peaks(2000, keep_every)
  sampler.run_until(1000)
  expect checksum(sampler.samples()) == samples_checksum
  expect checksum(sampler.ladder().temperatures) == 2481610128
  expect sampler.report().round_trips == round_trips
}
