#!/bin/sh
# A program either resumes the very run that it saved, or doesn't build. The compiler does the
# refusing, so only a script can see it.
set -eu
mkdir -p tmp
program=tmp/skipped_fields.stet
trap 'rm -f "$program"' EXIT

# Prints a program whose state ($1 is "state") or generator has one more field, of type $2 and
# value $3. The run depends on that field. $4 is what's done to the sampler partway through.
program_with() {
  if [ "$1" = state ]; then
    state_type=$2 state_value=$3 rng_type=Int rng_value=0
  else
    state_type=Int state_value=0 rng_type=$2 rng_value=$3
  fi

  cat <<END
import bytes { Bytes }
import random
import tempering { Generator, Ladder, Model, Move, Proposal, Sampler, Settings }

data Partial { stride: Int = 1 }
Partial is Bytes { skip stride }

type Tree is Bytes = leaf(Partial) | fork(Tree, Tree)

// Its total isn't written either, but is worked out again.
type Summed { items: List<Int>, total: Int }

Summed is StandIn {
  fn stand_in(self) -> List<Int> { copy @items }
  fn from_stand_in(take items: List<Int>) -> Summed? { Summed { total: items.sum(), items } }
}

const partial = Partial { stride: 5 }
const state_extra: $state_type = $state_value
const rng_extra: $rng_type = $rng_value

data Walker is Bytes { position: Int, extra: $state_type }
data Source is Bytes { rng: random.Rng, extra: $rng_type }

Source is Generator {
  fn random_bits(edit self) -> u64 { if @extra == rng_extra { @rng.next() } else { 0 } }
}

fn near_zero(walker: Walker) -> F64 { -F64(walker.position.abs()) }

fn hop(walker: Walker, edit source: Source) -> Proposal<Walker>? {
  if walker.extra != state_extra { return none }
  Proposal { state: Walker { ..walker, position: walker.position + source.rng.between(-2, 2) } }
}

fn main() {
  model = Model<Walker, Source>.new(near_zero, [Move { name: "hop", propose: hop }])
  start = Walker { position: 0, extra: state_extra }
  source = Source { rng: random.new(1), extra: rng_extra }
  settings = Settings { ladder: Ladder.geometric(3, 8.0), warm_up: 10 }
  var straight = Sampler<Walker, Source>.new(model, start, source, settings), other = copy straight
  other.advance(50)
  $4
  straight.run_until(100)
  other.run_until(100)
  is_same = other.samples() == straight.samples() and other.report() == straight.report()
  Console.print(if is_same { "the same run" } else { "another run" })
}
END
}

status=0

# The first argument is the outcome, and the rest are program_with's.
expect() {
  expected=$1
  shift
  program_with "$@" > "$program"
  printed=$(stet run "$program" 2>&1) || true
  case $printed in
    *"refused: a checkpoint can't hold"*) outcome=refused ;;
    *"error"*) outcome=$printed ;;
    *) outcome=$(echo "$printed" | tail -n 1) ;;
  esac

  if [ "$outcome" != "$expected" ]; then
    echo "$1 with $2, after \`$4\`: expected $expected, but got $outcome"
    status=1
  fi
}

save="_ = other.checkpoint()"
load="_ = Sampler<Walker, Source>.resume(model, []) catch _ {}"
resume="other = Sampler<Walker, Source>.resume(model, other.checkpoint())"

for part in state generator; do
  expect refused $part Partial partial "$resume"
  expect refused $part "Map<Int, List<Partial>>" "Map.of_pairs([(1, List.filled(2, partial))])" "$resume"
  expect refused $part Tree ":fork(:leaf(partial), :leaf(partial))" "$resume"
  expect refused $part Partial partial "$save"
  expect refused $part Partial partial "$load"

  # Nothing is lost in these, so they mustn't be refused.
  expect "the same run" $part Summed "Summed { items: [2, 3], total: 5 }" "$resume"
  expect "the same run" $part "Set<List<Int>>" "Set.of([List.filled(2, 7), List.filled(1, 3)])" "$resume"
  expect "the same run" $part Partial partial "other = copy other"
done

exit $status
