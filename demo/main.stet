// A paint shop runs eight batches a day, each a different shade, and loses time at every change of
// color. Good schedules go from light to dark or from dark to light, and every way from one kind to
// the other leads through bad ones. A single chain never finds the second kind.
import random
import tempering { Acceptance, Ladder, Model, Move, Proposal, Report, Sampler, Settings }

// The shades in the order that they're painted, where 1 is the lightest.
type Schedule = List<Int>

const light_to_dark: Schedule = [1, 2, 3, 4, 5, 6, 7, 8]
const sample_count = 50_000

// Going lighter takes a little more cleaning than going darker.
fn cleaning_minutes(from: Int, to: Int) -> Int {
  if to > from { 20 * (to - from) } else { 21 * (from - to) }
}

// Every 5 minutes of cleaning makes a schedule e times less likely.
fn log_weight(schedule: Schedule) -> F64 {
  var minutes = 0
  for i in 1..schedule.size { minutes += cleaning_minutes(schedule[i - 1], schedule[i]) }
  -F64(minutes) / 5.0
}

// Both moves are as likely to be made as to be undone, so neither has to give its odds.
fn trade_two(schedule: Schedule, edit rng: random.Rng) -> Proposal<Schedule>? {
  var next = copy schedule
  first = rng.below(next.size)
  next.swap(first, (first + rng.between(1, next.size - 1)) % next.size)
  Proposal { state: next }
}

fn move_one(schedule: Schedule, edit rng: random.Rng) -> Proposal<Schedule>? {
  var next = copy schedule
  batch = next.remove(rng.below(next.size))
  next.insert(rng.between(0, next.size), batch)
  Proposal { state: next }
}

fn paint_shop() -> Model<Schedule> {
  Model<Schedule>.new(log_weight, [
    Move { name: "trade", propose: trade_two },
    Move { name: "move", propose: move_one },
  ])
}

fn start(ladder: Ladder) -> Sampler<Schedule> {
  settings = Settings { ladder, warm_up: 10_000, keep_every: 10 }
  Sampler<Schedule>.new(paint_shop(), light_to_dark, random.new(1), settings)
}

fn ends_lighter(schedule: Schedule) -> Bool { schedule[schedule.size - 1] < schedule[0] }

fn dark_to_light_share(samples: [Schedule]) -> F64 {
  F64(samples.count(ends_lighter)) / F64(samples.size)
}

fn percent(share: F64) -> Text { "{(100.0 * share).to_fixed(0)}%" }

fn cell(count: Acceptance?) -> Text { (count?.rate().map(percent) else "-").pad_start(7) }

fn print_report(report: Report) {
  Console.print("temperature  trade   move   swap")
  for position, chain in report.chains {
    moves = chain.moves.values().map(count => cell(count)).join("")
    swaps = cell(report.swaps.get(position))
    Console.print("{chain.temperature.to_fixed(2).pad_start(11)}{moves}{swaps}")
  }

  Console.print("Round trips: {report.round_trips}")
}

fn main() {
  var alone = start(Ladder.of([1.0]))
  alone.run_until(sample_count)
  Console.print("One chain: {percent(dark_to_light_share(alone.samples()))} go from dark to light")

  var tempered = start(Ladder.geometric(6, 20.0))
  tempered.advance(250_000)

  // These bytes could wait in a file for another day.
  saved = tempered.checkpoint()
  var resumed = Sampler<Schedule>.resume(paint_shop(), saved)
  resumed.run_until(sample_count)

  Console.print(
    "Six chains: {percent(dark_to_light_share(resumed.samples()))} go from dark to light"
  )
  print_report(resumed.report())
}
