#!/bin/sh
# A program whose state loses a field in a checkpoint mustn't build, since it would resume another
# run. That's refused by the compiler, so only a script can see it.
set -eu
mkdir -p tmp
program=tmp/skipped_fields.stet
trap 'rm -f "$program"' EXIT

cat > "$program" <<END
import bytes { Bytes }
import random
import tempering { Ladder, Model, Move, Proposal, Sampler, Settings }

data Walker { position: Int, stride: Int = 1 }
Walker is Bytes { skip stride }

fn near_zero(walker: Walker) -> F64 { -F64(walker.position.abs()) }

fn hop(walker: Walker, edit rng: random.Rng) -> Proposal<Walker>? {
  position = walker.position + rng.between(-walker.stride, walker.stride)
  Proposal { state: Walker { ..walker, position } }
}

fn main() {
  model = Model<Walker>.new(near_zero, [Move { name: "hop", propose: hop }])
  settings = Settings { ladder: Ladder.geometric(3, 8.0), warm_up: 10 }
  start = Walker { position: 0, stride: 5 }
  var straight = Sampler<Walker>.new(model, start, random.new(1), settings)
  var resumed = Sampler<Walker>.resume(model, straight.checkpoint())
  straight.run_until(100)
  resumed.run_until(100)
  Console.print(if resumed.report() == straight.report() { "the same run" } else { "another run" })
}
END

printed=$(stet run "$program" 2>&1) || true
case $printed in
  *"refused: a checkpoint can't hold"*) ;;
  *) echo "expected a refusal, but got: $printed"; exit 1 ;;
esac
