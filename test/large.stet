// Runs every operation on trees of a million nodes, checks the counts, and prints how long each
// takes. An operation that walked a branch or a path to the root would take hours here. An argument
// gives another number of nodes.

import random
import treecount { Forest, Node }

const rounds = 500_000
const batch = 64

// In a bushy tree each node's parent is any earlier node, and in a deep one it's a recent node.
type Shape = bushy | deep | chain | flat

type Trial { forest: Forest<Int>, nodes: List<Node<Int>>, rng: random.Rng }

fn Trial.pick(edit self) -> Node<Int> { @nodes[@rng.below(@nodes.size)] }

fn Trial.grow(edit self, shape: Shape) {
  size = @nodes.size
  parent = match shape {
    :bushy => @rng.below(size)
    :deep => size - 1 - @rng.below(min(size, 10))
    :chain => size - 1
    :flat => 0
  }

  @nodes.push(@forest.add(size, :last_in(@nodes[parent])))
}

fn Trial.hold_and_release(edit self) {
  handle = @forest.hold(@pick()) else panic("a node of a held tree was condemned")
  if @forest.release(handle) is not none { panic("a held tree was condemned") }
}

// Cuts a held branch out and grafts it back, so that the tree keeps its shape.
fn Trial.cut_and_graft(edit self) {
  node = @pick()
  parent = @forest.parent(node) else return
  handle = @forest.hold(node) else panic("a node of a held tree was condemned")
  _ = @forest.cut(node) catch e { panic("{e}") }
  _ = @forest.graft(node, :last_in(parent)) catch e { panic("{e}") }
  if @forest.release(handle) is not none { panic("a held tree was condemned") }
}

fn Trial.move(edit self) {
  node = @pick()
  _ = @forest.graft(node, :first_in(@pick())) catch :cycle { return }
}

fn timed<E>(name: Str, calls: Int, call: fn() fails E) fails E {
  start = Clock.monotonic()
  for _ in 0..calls { call() }
  nanoseconds = (Clock.monotonic() - start).micros() * 1000 / calls
  Console.print("  {name.pad_end(26)}{"{nanoseconds}".pad_start(6)} ns")
}

fn run(shape: Shape, size: Int) {
  Console.print("{shape.name}, {size.with_commas()} nodes")
  var forest = Forest<Int>.new(batch)
  handle = forest.plant(0)
  var trial = Trial { forest, nodes: [handle.node], rng: random.new(1) }
  {
    timed("add", size - 1, () => trial.grow(shape))
    timed("hold and release", rounds, () => trial.hold_and_release())
    timed("cut and graft back", rounds, () => trial.cut_and_graft())
    timed("graft to a random place", rounds, () => trial.move())
  } catch e {
    panic("{e}")
  }

  if trial.forest.release(handle)?.size != size { panic("the whole tree wasn't reported") }
  if trial.forest.condemned_count != size - batch { panic("a release didn't free one batch") }
  timed("free a batch of {batch}", (size - batch).ceil_div(batch), () => {
    _ = trial.forest.free(batch)
  })

  if trial.forest.condemned_count + trial.forest.live_count > 0 { panic("nodes were left over") }
}

fn main() -> u8 {
  size = if Env.args().first() is some(arg) { arg.to_int() else 0 } else { 1_000_000 }
  if size <= batch {
    Log.line("the number of nodes must be more than {batch}")
    return 2
  }

  for shape in Shape.all { run(shape, size) }
  0
}
