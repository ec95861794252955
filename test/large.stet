// Runs every operation on trees of a million nodes, checks the counts, and prints how long each
// takes. An operation that walked a branch or a path to the root would take hours here. An argument
// gives another number of nodes.

import random
import treecount { Abandoned, Forest, History, Node, Place }

const rounds = 500_000
const batch = 64

// In a bushy tree each node's parent is any earlier node, and in a deep one it's a recent node.
type Shape = bushy | deep | chain | flat

type Trial { forest: Forest<Int>, nodes: List<Node<Int>>, rng: random.Rng }

fn Trial.pick(edit self) -> Node<Int> { @nodes[@rng.below(@nodes.size)] }

fn Trial.grow(edit self, shape: Shape) {
  size = @nodes.size
  parent = match shape {
    :bushy => @rng.below(size)
    :deep => size - 1 - @rng.below(min(size, 10))
    :chain => size - 1
    :flat => 0
  }

  @nodes.push(@forest.add(size, :last_in(@nodes[parent])))
}

fn Trial.hold_and_release(edit self) {
  handle = @forest.hold(@pick()) else panic("a node of a held tree was condemned")
  if @forest.release(handle) is not none { panic("a held tree was condemned") }
}

// Cuts a held branch out and grafts it back, so that the tree keeps its shape.
fn Trial.cut_and_graft(edit self) {
  node = @pick()
  parent = @forest.parent(node) else return
  handle = @forest.hold(node) else panic("a node of a held tree was condemned")
  _ = @forest.cut(node) catch e { panic("{e}") }
  _ = @forest.graft(node, :last_in(parent)) catch e { panic("{e}") }
  if @forest.release(handle) is not none { panic("a held tree was condemned") }
}

fn Trial.move(edit self) {
  node = @pick()
  _ = @forest.graft(node, :first_in(@pick())) catch :cycle { return }
}

fn Trial.swap(edit self) {
  (first, second) = (@pick(), @pick())
  _ = @forest.swap(first, second) catch :cycle | :beside_root { return }
}

fn Trial.swap_in_a_step(edit self, edit history: History<Int>) {
  (first, second) = (@pick(), @pick())
  _ = history.swap(edit @forest, first, second) catch :cycle | :beside_root { return }
  history.end_step()
}

fn Trial.move_in_a_step(edit self, edit history: History<Int>) {
  node = @pick()
  place: Place<Int> = :first_in(@pick())
  _ = history.graft(edit @forest, node, place) catch :cycle { return }
  history.end_step()
}

// The limit is large, and is passed, so a history that moved its steps along would take hours too.
fn Trial.undo_and_redo(edit self) {
  limit = rounds / 5
  var history = History.new(@forest, limit)
  {
    timed("graft with a history", 2 * limit, () => @move_in_a_step(edit history))
    steps = history.undo_count()
    timed("undo", steps, () => { _ = history.undo(edit @forest) })
    timed("redo", steps, () => { _ = history.redo(edit @forest) })
    timed("swap with a history", limit, () => @swap_in_a_step(edit history))
    timed("skip", limit / 2, () => {
      if not history.skip(edit @forest).is_empty() { panic("a held tree was condemned") }
    })
  } catch e {
    panic("{e}")
  }

  if not history.close(edit @forest).is_empty() { panic("a held tree was condemned") }
}

fn timed<E>(name: Str, calls: Int, call: fn() fails E) fails E {
  start = Clock.monotonic()
  for _ in 0..calls { call() }
  nanoseconds = (Clock.monotonic() - start).micros() * 1000 / calls
  Console.print("  {name.pad_end(26)}{"{nanoseconds}".pad_start(6)} ns")
}

fn run(shape: Shape, size: Int) {
  Console.print("{shape.name}, {size.with_commas()} nodes")
  var forest = Forest<Int>.new(batch)
  handle = forest.plant(0)
  var trial = Trial { forest, nodes: [handle.node], rng: random.new(1) }
  {
    timed("add", size - 1, () => trial.grow(shape))
    timed("hold and release", rounds, () => trial.hold_and_release())
    timed("cut and graft back", rounds, () => trial.cut_and_graft())
    timed("graft to a random place", rounds, () => trial.move())
    timed("swap two random nodes", rounds / 5, () => trial.swap())
  } catch e {
    panic("{e}")
  }

  trial.undo_and_redo()
  if trial.forest.release(handle)?.size != size { panic("the whole tree wasn't reported") }
  if trial.forest.condemned_count != size - batch { panic("a release didn't free one batch") }
  timed("free a batch of {batch}", (size - batch).ceil_div(batch), () => {
    _ = trial.forest.free(batch)
  })

  if trial.forest.condemned_count + trial.forest.live_count > 0 { panic("nodes were left over") }
}

// A station is a root with three children. The middle one is its branch, which has two leaves.
type Station { children: List<Node<Int>>, branch: Node<Int>, first_leaf: Node<Int> }

const branch_size = 3
const station_size = 6

fn Station.build(edit forest: Forest<Int>, root: Node<Int>) -> Station {
  for _ in 0..3 { _ = forest.add(0, :last_in(root)) }
  children = forest.children(root)
  branch = children[1]
  first_leaf = forest.add(0, :last_in(branch))
  _ = forest.add(0, :last_in(branch))
  Station { children, branch, first_leaf }
}

// Makes the branch larger by `size` nodes, each the child of the one before.
fn Station.add_chain(self, edit forest: Forest<Int>, size: Int) {
  var end = @first_leaf
  for n in 0..size { end = forest.add(n, :last_in(end)) }
}

// Cuts a branch with a long chain in it from a station, and undoes and redoes that again and again.
fn undo_a_large_cut(size: Int) {
  Console.print("a cut of {size.with_commas()} nodes")
  start = Clock.monotonic()
  var forest = Forest<Int>.new(batch)
  root = forest.plant(0)
  var history = History.new(forest, 10)
  {
    station = Station.build(edit forest, root.node)
    station.add_chain(edit forest, size)
    branch = station.branch

    _ = history.cut(edit forest, branch)
    timed("undo and redo", 100_000, () => {
      if history.undo(edit forest) != [branch] { panic("the cut wasn't undone") }
      if history.redo(edit forest) != [branch] { panic("the cut wasn't redone") }
    })

    if history.clear(edit forest) != [Abandoned { root: branch, size: branch_size + size }] {
      panic("the branch wasn't reported")
    }
  } catch e {
    panic("{e}")
  }

  if Clock.monotonic() - start > 10s { panic("undo and redo were too slow") }
  if forest.condemned_count != branch_size + size - batch {
    panic("clearing didn't free one batch")
  }

  _ = history.close(edit forest)
  _ = forest.release(root)
}

// Adds a node to a station, gives it many children directly, and tries to undo the add again and
// again.
fn refuse_to_undo_a_large_add(size: Int) {
  Console.print("an add that now has {size.with_commas()} children")
  start = Clock.monotonic()
  var forest = Forest<Int>.new(batch)
  root = forest.plant(0)
  var history = History.new(forest, 10)
  {
    _ = Station.build(edit forest, root.node)
    (added, _) = history.add(edit forest, 0, :last_in(root.node))
    for n in 0..size { _ = forest.add(n, :last_in(added)) }

    timed("refused undo", 100_000, () => {
      _ = history.undo(edit forest) catch e {
        if e.node != added { panic("the wrong node was named") }
        return
      }

      panic("the add was undone")
    })
  } catch e {
    panic("{e}")
  }

  if Clock.monotonic() - start > 10s { panic("the refusals were too slow") }

  // The added node is still there, with all of its children.
  if forest.tree_of(root.node)?.size != station_size + 1 + size {
    panic("the station has the wrong size")
  }

  _ = history.close(edit forest)
  _ = forest.release(root)
}

// Swaps a branch with a long chain in it between a station and another tree, again and again.
fn swap_a_large_branch(size: Int) {
  Console.print("a swap of {size.with_commas()} nodes")
  start = Clock.monotonic()
  var forest = Forest<Int>.new(batch)
  (root, other) = (forest.plant(0), forest.plant(0))
  {
    station = Station.build(edit forest, root.node)
    station.add_chain(edit forest, size)
    _ = forest.add(0, :last_in(other.node))
    leaf = forest.add(0, :last_in(other.node))

    timed("swap", 100_000, () => {
      if forest.swap(station.branch, leaf) is not none { panic("a held tree was condemned") }
    })

    if forest.children(root.node) != station.children { panic("the branch isn't back") }
  } catch e {
    panic("{e}")
  }

  if Clock.monotonic() - start > 10s { panic("the swaps were too slow") }
  if forest.release(root)?.size != station_size + size { panic("the station has the wrong size") }
  _ = forest.release(other)
}

type Forgetting = clear | skip

// One step cuts every child of a root, so forgetting it condemns that many trees.
fn forget_a_large_step(size: Int, how: Forgetting) {
  Console.print("a step of {size.with_commas()} cuts")
  var forest = Forest<Int>.new(batch)
  root = forest.plant(0)
  var history = History.new(forest, 1)
  {
    for n in 0..size { _ = forest.add(n, :last_in(root.node)) }
    for child in forest.children(root.node) { _ = history.cut(edit forest, child) }
    timed("undo and redo", 1, () => {
      if history.undo(edit forest)?.size != size { panic("the step wasn't undone") }
      if history.redo(edit forest)?.size != size { panic("the step wasn't redone") }
    })
  } catch e {
    panic("{e}")
  }

  timed(how.name, 1, () => {
    reports = if how == :clear { history.clear(edit forest) } else { history.skip(edit forest) }
    if reports.size != size { panic("a tree wasn't reported") }
  })

  if forest.condemned_count != size - batch { panic("forgetting didn't free one batch") }
  _ = history.close(edit forest)
  if forest.release(root)?.size != 1 { panic("a forgotten edit kept its parent alive") }
}

fn main() -> u8 {
  size = if Env.args().first() is some(arg) { arg.to_int() else 0 } else { 1_000_000 }
  if size <= batch {
    Log.line("the number of nodes must be more than {batch}")
    return 2
  }

  for shape in Shape.all { run(shape, size) }
  undo_a_large_cut(size)
  refuse_to_undo_a_large_add(size)
  swap_a_large_branch(size)
  for how in Forgetting.all { forget_a_large_step(size, how) }
  0
}
