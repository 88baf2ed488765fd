import ./helpers { Constant, giving_up }
import ./models { Model }

// The difference of these log weights overflows. The two hot chains' targets round to the same
// one, so a swap between them costs nothing.
fn extreme(state: Int) -> F64 {
  if state == 0 { F64.max_value() } else { F64.min_value() }
}

test "a swap's chance is right even at the ends of the floats' range" {
  model = Model<Int, Constant>.new(extreme, [giving_up()])
  points = [0, 0, 1].map(state => model.weigh(state) else panic("no weight here is zero"))
  ladder = Ladder.of([1.0, F64.from_bits(F64.max_value().bits() - 1), F64.max_value()])
  expect swap_chance(ladder, points, 0) == 1.0 and swap_chance(ladder, points, 1) == 1.0
}
