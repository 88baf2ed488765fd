// The runs that some seeds gave in earlier versions. A change that fails these tests also changes
// the runs that users have seeded.
import ./fixtures/orders { order_sampler, orders_checksum }
import ./fixtures/peaks { peaks }
import ./recorded { checksum }

test "the peaks with rests give what they did when rests were new" {
  (keep_every, samples_checksum, round_trips) = each((2, 3173926546, 284), (10, 174944313, 1527))
  var sampler = peaks(2000, keep_every)
  sampler.run_until(1000)
  expect checksum(sampler.samples()) == samples_checksum
  expect checksum(sampler.ladder().temperatures) == 2481610128
  expect sampler.report().round_trips == round_trips
}

test "with a keep_every of 1, a seed gives the run that it gave in the first version" {
  (chains, samples_checksum, round_trips) =
    each((1, 3481951607, 0), (2, 2919193932, 11_999), (3, 36279443, 11_998))

  var sampler = order_sampler(chains, 1)
  sampler.run_until(24_000)
  report = sampler.report()
  expect orders_checksum(sampler.samples()) == samples_checksum
  expect report.round_trips == round_trips
  expect report.chains.all(chain => chain.moves["trade"].tried == 24_000)
}
