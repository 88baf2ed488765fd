// Runs that were recorded before a model could have two parts. A change that fails these tests also
// changes the runs that users have seeded or saved.
import codec
import tempering { Sampler }
import ./fixtures/peaks { peaks, peaks_model }
import ./recorded { checksum, counts }

test "README.md's first example gives what it always has" {
  var sampler = peaks()
  sampler.run_until(100_000)
  expect sampler.samples().count(x => x < 0.0) == 49_894 and sampler.report().round_trips == 16_329
  expect checksum(sampler.samples()) == 2048116367
}

test "so does that example with an even keep_every" {
  (keep_every, samples_checksum, round_trips) = each((2, 3173926546, 284), (10, 174944313, 1527))
  var sampler = peaks(2000, keep_every)
  sampler.run_until(1000)
  expect checksum(sampler.samples()) == samples_checksum
  expect checksum(sampler.ladder().temperatures) == 2481610128
  expect sampler.report().round_trips == round_trips
}

// Three chains were saved after 700 sweeps and after 2,012, with a keep_every of 1 and of 10.
const every_sweep_warming: List<Text> = [
  "gzQHToVotKED3zCyMxlrRW51ZGdlAeCHQQuKOat7mX0wrcm7aeoBABm8AoQ0B0EvQ5Ds+2OhAoAqsuoY2xm8AqEC",
  "gCqy6hmtARm8AqECgCqy6hl3Ahm8AmPA4xLA6F7A6F4YV6ICgCqy6hipGV4BGKYZXgGC/l6re/ECNVRzGIyYZkCa",
  "U2L6pkVlQBlFAYEy9vEDAAAAAAAA8D+ucmYCTPQaQAAAAAAAAERAGdAH8QNok5wjNRkQwECdbtOsfyPAC7L+tKoS",
  "KMBkH72JbN3m++KMHzligSpK7TdiH7TQVFMAtScPHxPav92ep0G/8QOmuTRj81zyv3nd68cHxea/xZqT1C6A5b/x",
  "AEIE5GM=",
]

const every_sweep_warm: List<Text> = [
  "gzQHToVotKED3zCyMxlrRW51ZGdlAeCHQQuKOat7mX0wrcm7aeoBABncB4Q0B0EvQ5Ds+2OhAoAqsuoDDKECgCqy",
  "6gsMoQKAKrLqCQxjwOMSwOhewOheAKICgCqy6gQGAgaC/l6re/ECZF99uimzcEBnrCfYYOhtQBn0AYEy9vEDAAAA",
  "AAAA8D8TJ7t88tkZQAAAAAAAAERAGdAH8QOYWFNVmaHxv7l2oI1U8wnAVaDgSWo4NcBkH8xWEXJhtnl0Hx/tCzr6",
  "OJnFH4+vj1Nw31ktH7hKU3Mid0N48QMt4k9i4UbxvzxZgBgREOu/w69pzOQI9T/xDBkiUEXFKPC/GSJQRcUo8L/V",
  "O+STJDLxP9U75JMkMvE/nlIZdBLW77+eUhl0Etbvv3E6LRGmOuw/cTotEaY67D/pb8UxTPLxv6Wy9mDjR/C/pbL2",
  "YONH8L8t4k9i4Ubxv5LiDTc=",
]

const every_tenth_warming: List<Text> = [
  "gzQHToVotKED3zCyMxlrRW51ZGdlAeCHQQuKOat7mX0wrcm7aeoKARm8AoQ0B0EvQ5Ds+2OhAoAqsuoYxxl3AqEC",
  "gCqy6hmGARmPAqECgCqy6hkyAhl8AmPA4xLA4xLA6F4YTaICgCqy6hiVGV4BGKMZXgGC/l6re/ECpVuedm/RZUDE",
  "koTk0vtmQBlFAYEy9vEDAAAAAAAA8D9HS2+05dsWQAAAAAAAAERAGdAH8QM26IgERzynv7pV3c7ydNG/sIFVBcMj",
  "P8BkH38/JT1bYqx9HxvgLAUCOr/CH9hdnZyVutZnH06rZ+Aw8TON8QNwMhdL2nTvv2UJfM3DpfC/B7was2b01b/x",
  "APboizY=",
]

const every_tenth_warm: List<Text> = [
  "gzQHToVotKED3zCyMxlrRW51ZGdlAeCHQQuKOat7mX0wrcm7aeoKARncB4Q0B0EvQ5Ds+2OhAoAqsuoDCqECgCqy",
  "6gcMoQKAKrLqCgpjwFy5wFy5wOheAKICgCqy6gQGAAaC/l6re/ECpFwrAChacUATM1gYjNdxQBn0AYEy9vEDAAAA",
  "AAAA8D+nTiwI6kgbQAAAAAAAAERAGdAH8QPRnHXUs0BYv+grDqNOoaC/cn32ODFDPcBkH/T7xvftpYUZH87gp4O5",
  "BkwsH/FHNAYSOqfvH1UTwkqQxC5N8QPHmg+TcAzwvwPa/x7zOfA/vkf0EBZY2D/xARL8Cf5GxvA/rvNtjg==",
]

// Saves the run again on the way, since that mustn't change it either.
fn finish(base64: [Text]) -> Sampler<F64> {
  saved = codec.from_base64(base64.join("")) else panic("it's base64")
  var sampler = Sampler<F64>.resume(peaks_model(), saved)
  sampler.advance(100)
  sampler = Sampler<F64>.resume(peaks_model(), sampler.checkpoint())
  sampler.run_until(1000)
  sampler
}

test "an older checkpoint that keeps every sweep goes on as it would have" {
  sampler = finish(each(every_sweep_warming, every_sweep_warm))
  expect checksum(sampler.samples()) == 2148228612 and sampler.report().round_trips == 135
  expect sampler.ladder().temperatures == [1.0, 6.462839077875986, 40.0]
  expect counts(sampler.report()) == [(318, 1000), (643, 1000), (868, 1000), (255, 500), (232, 500)]
  expect sampler.report().evidence is none and sampler.report().draws.tried == 0
}

test "an older checkpoint that keeps every tenth sweep goes on as it would have" {
  sampler = finish(each(every_tenth_warming, every_tenth_warm))
  expect checksum(sampler.samples()) == 63282367 and sampler.report().round_trips == 1189
  expect sampler.ladder().temperatures == [1.0, 6.821205260948466, 40.0]
  expect counts(sampler.report())
    == [(2999, 9097), (5699, 9112), (8070, 9150), (2274, 5000), (2295, 5000)]
  expect sampler.report().evidence is none and sampler.report().draws.tried == 0
}
