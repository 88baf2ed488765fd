// What README.md says of how deep a checkpoint's states can be, and of how large it gets.
import bytes { Anywhere, Bytes }
import random
import tempering { Ladder, Model, Sampler, Settings }
import /helpers { flat, giving_up }
import ./fixtures/vines { Lcg, Vine, vine_sampler, vines }

fn motionless<State: Owned>() -> Model<State> { Model<State>.new(flat<State>, [giving_up()]) }

fn with_samples<State: Owned + Copy>(samples: Size, take state: State) -> Sampler<State> {
  settings = Settings { ladder: Ladder.geometric(2, 4.0), warm_up: 0 }
  var sampler = Sampler<State>.new(motionless<State>(), state, random.new(1), settings)
  sampler.run_until(samples)
  sampler
}

fn expect_deepest<State: Owned + Copy + Equal + Bytes<Anywhere>>(deepest: State, deeper: State) {
  saved = with_samples(1, deepest).checkpoint()
  expect Sampler<State>.resume(motionless<State>(), saved).samples() == [deepest]
  expect with_samples(1, deeper).checkpoint() fails TooDeep {}
}

// Neither of these can contain itself, so they take no levels.
data Garden is Bytes { tree: Tree }
data Leaf { size: Int }

type Tree =
  | leaf(Leaf)
  | stem(Tree)
  | node(Pair)
  | bush(Map<Int, List<(Int, Frozen<Tree>?)>>)
  | thicket(List<Box<Pair>>)
  | graft(Graft)

data Pair { left: Tree, right: Tree }

type Graft { trees: List<Tree> }

Graft is StandIn {
  fn stand_in(self) -> List<Tree> { copy @trees }
  fn from_stand_in(take trees: List<Tree>) -> Graft? { Graft { trees } }
}

const leaf = Tree.leaf(Leaf { size: 1 })

// A way to hold a tree in a larger one, and the levels that README.md counts for it.
table Layer | levels: Int {
  stem      | 1
  node      | 3
  bush      | 1
  thicket   | 3
  graft     | 1
}

fn Layer.around(self, take tree: Tree) -> Tree {
  match self {
    :stem => :stem(tree)
    :node => :node(Pair { left: leaf, right: tree })
    :bush => {
      var branches = Map<Int, List<(Int, Frozen<Tree>?)>>()
      branches[0] = [(0, Frozen.of(tree))]
      :bush(branches)
    }
    :thicket => :thicket([Box.of(Pair { left: tree, right: leaf })])
    :graft => :graft(Graft { trees: [tree] })
  }
}

fn garden_of(layers: [Layer]) -> Garden {
  var tree = copy leaf
  for layer in layers { tree = layer.around(tree) }
  Garden { tree }
}

test "85 cases that each hold a record can be saved, and 86 can't" {
  expect_deepest(garden_of(List.filled(85, Layer.node)), garden_of(List.filled(86, Layer.node)))
}

test "any mix can be saved up to 256 levels, and no deeper" (drawn: List<Layer>, repeats: u8) {
  // The leaf's case is one level, and stems make up whatever the drawn layers leave.
  var layers = List<Layer>(), room = 255
  for _ in 0..repeats {
    for layer in drawn {
      if layer.levels > room { continue }
      layers.push(layer)
      room -= layer.levels
    }
  }

  layers.grow_by(room, :stem)
  expect_deepest(garden_of(layers), garden_of(layers + [Layer.stem]))
}

data Node is Bytes { children: List<Node> }

test "a tree of records can be saved if it's at most 128 deep" {
  var tree = Node { children: [] }
  for _ in 1..128 { tree = Node { children: [tree] } }
  expect_deepest(tree, Node { children: [tree] })
}

test "a state that's too deep to read back fails when it's saved, and not later" {
  expect vine_sampler(200).checkpoint() succeeds
  expect vine_sampler(300).checkpoint() fails TooDeep {}
  for length in 200..300 {
    saved = vine_sampler(length).checkpoint() catch _ { continue }
    expect Sampler<Vine, Lcg>.resume(vines(), saved) succeeds
  }
}

data Pick is Bytes { position: Int, prices: Frozen<List<F64>> }

fn by_price(position: Int, prices: [F64]) -> F64 { -prices[position] }

fn many_prices() -> List<F64> { List.filled_by(10_000, i => F64(i)) }

test "a table that states share is saved once for each chain and untaken sample" {
  var sampler = with_samples(100, Pick { position: 0, prices: Frozen.of(many_prices()) })
  expect sampler.checkpoint().size / 80_000 == 102
  _ = sampler.take_samples()
  expect sampler.checkpoint().size / 80_000 == 2
}

test "a table that's stored with the log weight isn't saved" {
  model = Model<Int>.new(by_price(_, many_prices()), [giving_up()])
  var sampler =
    Sampler<Int>.new(model, 0, random.new(1), Settings { ladder: Ladder.of([1.0, 4.0]) })
  sampler.run_until(1000)
  saved = sampler.checkpoint()
  expect saved.size < 2000
  expect Sampler<Int>.resume(model, saved).samples() == sampler.samples()
}
