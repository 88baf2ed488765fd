// Each number is the colder chain of an accepted swap.
fn round_trips_after(chains: Size, swaps: [Size]) -> Int {
  var tally = Tally.new(chains, 1)
  for colder in swaps { tally.record_swap(colder, true) }
  tally.round_trips
}

test "a trip counts when it's back at the hottest chain" {
  expect round_trips_after(3, [1, 0, 0]) == 0
  expect round_trips_after(3, [1, 0, 0, 1]) == 1
}

test "turning back early isn't a trip, and nor is starting from the coldest chain" {
  expect round_trips_after(3, [1, 1, 1, 1]) == 0
  expect round_trips_after(3, [0, 0, 0, 0]) == 0
  expect round_trips_after(3, [0, 1]) == 0
}

test "with two chains, each swap after the first ends a trip" {
  expect round_trips_after(2, [0]) == 0
  expect round_trips_after(2, [0, 0, 0, 0]) == 3
}

// Counts the trips in the list of chains that one state has been in.
fn trips_along(path: [Int], hottest: Int) -> Int {
  var ends = path.filter(chain => chain == 0 or chain == hottest)
  ends.dedup()
  max(ends.count(chain => chain == hottest) - 1, 0)
}

test "the counts agree with a record of where every state went" (tries: List<(u8, Bool)>) {
  chains = each(2, 3, 4)
  var tally = Tally.new(chains, 1), occupants = List.filled_by(chains, i => i)
  var paths = List.filled_by(chains, i => List.filled(1, i)), log = List<(Int, Bool)>()

  // Repeating the tries makes the paths long enough to hold several trips.
  for _ in 0..8 {
    for (pick, is_accepted) in tries {
      colder = Int(pick) % (chains - 1)
      tally.record_swap(colder, is_accepted)
      log.push((colder, is_accepted))
      if is_accepted { occupants.swap(colder, colder + 1) }
      for chain, state in occupants { paths[state].push(chain) }
    }
  }

  expect tally.round_trips == paths.sum(path => trips_along(path, chains - 1))
  for colder, count in tally.swaps {
    expect count.tried == log.count(entry => entry.0 == colder)
    expect count.accepted == log.count(entry => entry == (colder, true))
  }
}

test "a rate needs at least one try" {
  expect Acceptance {}.rate() is none
  expect Acceptance { tried: 4, accepted: 1 }.rate() == 0.25
}
