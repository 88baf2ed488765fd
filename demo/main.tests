import system { FakeLog, FakeStdout }

fn orders_of(shades: [Int]) -> List<Schedule> {
  if shades.is_empty() { return [[]] }
  shades.flat_map(last => {
    orders_of(shades.filter(shade => shade != last)).map(order => order + [last])
  })
}

test "the demo finds the share that adding up all 40,320 schedules gives" {
  set_time_limit(120s)
  all = orders_of(light_to_dark)
  exact = all.filter(ends_lighter).sum(schedule => log_weight(schedule).exp())
    / all.sum(schedule => log_weight(schedule).exp())

  expect percent(exact) == "20%"

  var stdout = FakeStdout.new()
  code = with Console = edit stdout, Log = FakeLog.new() { main() }
  expect code == 0
  printed = stdout.out.utf8_lossy()
  lines = printed.lines()
  expect lines[0] == "One chain: 0% go from dark to light"

  // Over 40 seeds, the estimate had a standard deviation of 1 point.
  estimate = lines[1].trim_prefix("Six chains: ").cut('%').0.to_float()
  expect estimate is some(points) and (points - 100.0 * exact).abs() < 3.0
}
