import ./helpers { Constant, halfway, luckiest, unluckiest }

test "what's impossible never happens, and what's certain always does" (bits: u64) {
  var rng = Constant { bits: each(0, bits, u64.max_value()) }
  expect not happens(0.0, edit rng)
  expect happens(1.0, edit rng)
}

test "a draw of a half is only under a greater chance" {
  var rng = halfway
  expect not happens(0.5, edit rng)
  expect happens(0.500001, edit rng)
}

test "below spreads the bits over its whole range" {
  var low = luckiest, middle = halfway, high = unluckiest
  expect below(10, edit low) == 0
  expect below(10, edit middle) == 5
  expect below(10, edit high) == 9
  expect below(Int.max_value(), edit high) == Int.max_value() - 1
}
