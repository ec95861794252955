import sim
import tasks
import ./tests/attachment { Attachment, closed_files }

fn Forest.must_add(edit self, take value: T, place: Place<T>) -> Node<T> {
  @add(value, place) catch e { panic("{e}") }
}

fn Forest.must_cut(edit self, node: Node<T>) -> Abandoned<T>? {
  @cut(node) catch e { panic("{e}") }
}

fn Forest.must_graft(edit self, node: Node<T>, place: Place<T>) -> Abandoned<T>? {
  @graft(node, place) catch e { panic("{e}") }
}

fn Forest.must_hold(edit self, node: Node<T>) -> Handle<T> {
  @hold(node) else panic("the node is gone")
}

test "nodes go where they're placed, and point to their parents, children and siblings" {
  var forest = Forest<Text>.new()
  handle = forest.plant("station")
  root = handle.node
  b = forest.must_add("b", :last_in(root))
  a = forest.must_add("a", :first_in(root))
  d = forest.must_add("d", :after(b))
  c = forest.must_add("c", :before(d))
  expect forest.children(root) == [a, b, c, d]
  expect forest.first_child(root) == a and forest.last_child(root) == d
  expect forest.previous_sibling(c) == b and forest.next_sibling(c) == d
  expect forest.previous_sibling(a) is none and forest.next_sibling(d) is none
  expect forest.parent(c) == root and forest.parent(root) is none
  expect forest.contains(root, c) and not forest.contains(c, root)
  if edit forest.get(c) is some(name) { name.add("2") }
  expect forest.get(c) == "c2"
  expect forest.add("twin", :after(root)) fails :beside_root
  expect forest.release(handle) == Abandoned { root, size: 5 }
}

test "a handle to a leaf keeps the whole tree alive, until the last one is released" {
  var forest = Forest<Text>.new()
  handle = forest.plant("station")
  root = handle.node
  valve = forest.must_add("valve", :last_in(root))
  meter = forest.must_add("meter", :last_in(root))
  first = forest.must_hold(meter)
  second = forest.must_hold(meter)
  expect forest.tree_of(valve) == Tree { root, size: 3, handles: 3 }
  expect forest.release(handle) is none
  expect forest.release(first) is none
  expect forest.get(root) == "station" and forest.get(valve) == "valve"
  expect forest.release(second) == Abandoned { root, size: 3 }
  expect forest.live_count == 0
  expect forest.get(valve) is none and forest.parent(valve) is none
  expect forest.add("late", :last_in(root)) fails :gone
}

// Returns a forest with one chain of nodes, listed from the root down, and a handle to the root.
// All of these have one seed, so their ids match.
fn chain(size: Int) -> (Forest<Int>, List<Node<Int>>, Handle<Int>) {
  var forest = Forest<Int>.seeded(0)
  handle = forest.plant(0)
  var nodes: List<Node<Int>> = [handle.node]
  for n in 1..size { nodes.push(forest.must_add(n, :last_in(nodes[n - 1]))) }
  (forest, nodes, handle)
}

test "a cut condemns the part with no held node, and neither if both have one" {
  var (forest, nodes, top) = chain(6)
  expect forest.must_cut(nodes[0]) is none
  expect forest.must_cut(nodes[5]) == Abandoned { root: nodes[5], size: 1 }
  expect forest.cut(nodes[5]) fails :gone

  bottom = forest.must_hold(nodes[4])
  expect forest.must_cut(nodes[1]) is none
  expect forest.must_cut(nodes[3]) == Abandoned { root: nodes[1], size: 2 }
  expect forest.release(top) == Abandoned { root: nodes[0], size: 1 }
  expect forest.release(bottom) == Abandoned { root: nodes[3], size: 2 }
}

test "a graft takes its handles along, which can condemn the part left behind" {
  var (forest, nodes, top) = chain(4)
  bottom = forest.must_hold(nodes[3])
  other = forest.plant(9)
  root = other.node
  expect forest.release(top) is none
  expect forest.must_graft(nodes[2], :last_in(root)) == Abandoned { root: nodes[0], size: 2 }
  expect forest.release(other) is none
  expect forest.tree_of(root) == Tree { root, size: 3, handles: 1 }
  expect forest.release(bottom) == Abandoned { root, size: 3 }
}

test "two trees that are held only through the swapped branches both stay alive" {
  var (forest, nodes, top) = chain(4)
  (first, second) = (forest.must_hold(nodes[1]), forest.must_hold(nodes[3]))
  expect forest.release(top) is none and forest.must_cut(nodes[2]) is none
  report = forest.swap(nodes[1], nodes[3]) catch e { panic("{e}") }
  expect report is none and forest.live_count == 4
  expect forest.release(first) == Abandoned { root: nodes[2], size: 2 }
  expect forest.release(second) == Abandoned { root: nodes[0], size: 2 }
}

test "a graft beneath the node itself or a descendant is refused" {
  var (forest, nodes, top) = chain(100)
  expect forest.graft(nodes[0], :first_in(nodes[99])) fails :cycle
  expect forest.graft(nodes[50], :last_in(nodes[50])) fails :cycle
  expect forest.graft(nodes[50], :after(nodes[51])) fails :cycle
  expect forest.must_graft(nodes[50], :before(nodes[50])) is none
  for n in 1..100 { expect forest.parent(nodes[n]) == nodes[n - 1] }
  expect forest.release(top) == Abandoned { root: nodes[0], size: 100 }
}

test "a small branch is freed by its cut, and a large one a batch at a time" {
  var (forest, nodes, top) = chain(1000)
  _ = forest.must_cut(nodes[936])
  expect forest.condemned_count == 0
  _ = forest.must_cut(nodes[1])
  expect forest.condemned_count == 935 - 64
  expect forest.free(0) == 0 and forest.free(100) == 100
  expect forest.free_next() == (nodes[165], 165)
  expect forest.free(1000) == 770 and forest.free_next() is none
  expect forest.release(top) == Abandoned { root: nodes[0], size: 1 }
}

test "no node of a half-freed tree can be reached, though its slots are being reused" {
  var (forest, nodes, top) = chain(1000)
  _ = forest.must_cut(nodes[1])
  newcomer = forest.must_add(-1, :last_in(nodes[0]))
  expect forest.condemned_count > 0 and forest.tours.size() == 1000.round_up(group_size)
  for node in nodes[1..] {
    if take forest.hold(node) is not none { panic("a condemned node was held") }
    expect forest.get(node) is none and forest.first_child(node) is none
    expect forest.graft(node, :last_in(newcomer)) fails :gone
    expect forest.graft(newcomer, :last_in(node)) fails :gone
  }

  expect forest.release(top) == Abandoned { root: nodes[0], size: 2 }
}

test "a steady turnover of trees needs no more slots, even if nobody calls free" {
  var forest = Forest<Int>.new(batch: 1)
  for _ in 0..20 {
    handle = forest.plant(0)
    for n in 1..500 { _ = forest.must_add(n, :last_in(handle.node)) }
    _ = forest.release(handle)
  }

  // One more group is added while the first nodes are freed, before any of theirs is roomy.
  expect forest.tours.size() == 500.round_up(group_size) + group_size
}

test "many tiny trees share their groups of slots" {
  var forest = Forest<Int>.new(), handles = List<Handle<Int>>()
  size = each(1, 2, 3, 17)
  for _ in 0..1000 {
    handle = forest.plant(0)
    for n in 1..size { _ = forest.must_add(n, :last_in(handle.node)) }
    handles.push(handle)
  }

  expect forest.tours.size() <= forest.live_count * 3 / 2
  for handle in take handles { _ = forest.release(handle) }
}

// No generated test would get this far, so it starts just short of the limit.
test "a slot is retired before its generation can wrap around" {
  var forest = Forest<Int>.new()
  _ = forest.release(forest.plant(0))
  forest.tours.generation(0) = last_generation - 2
  expect forest.release(forest.plant(1))?.root.index == 0
  expect forest.release(forest.plant(2))?.root.index == 1
}

test "a node can have more handles than its own record can count" {
  var (forest, nodes, top) = chain(3)
  var handles = List<Handle<Int>>()
  for _ in 0..70_000 { handles.push(forest.must_hold(nodes[2])) }
  expect forest.must_cut(nodes[1]) is none
  expect forest.release(top) == Abandoned { root: nodes[0], size: 1 }
  while handles.pop() is some(handle) {
    expect forest.tree_of(nodes[1])?.handles == handles.size + 1
    expect (forest.release(handle) is none) == (handles.size > 0)
  }

  handles.drop_empty()
}

test "even with the same seed, another forest's id finds nothing in a slot that's empty" {
  var (ours, _, our_top) = chain(1), (theirs, nodes, their_top) = chain(40)
  for node in nodes[1..] { expect not ours.is_alive(node) }
  _ = ours.release(our_top)
  expect not ours.is_alive(nodes[0])
  _ = theirs.release(their_top)
}

test "a value's cleanup runs when its node is freed" {
  var forest = Forest<Attachment>.new()
  handle = forest.plant(Attachment(1))
  _ = forest.must_cut(forest.must_add(Attachment(2), :last_in(handle.node)))
  expect closed_files() == [2]
  _ = forest.release(handle)
  expect closed_files() == [2, 1]
}

test "each call really drops one batch of values, and every value is dropped once" {
  batch = each(0, 1, 7)
  var forest = Forest<Attachment>.new(batch)
  doomed = forest.plant(Attachment(0))
  kept = forest.plant(Attachment(100))
  for id in 1..100 { _ = forest.must_add(Attachment(id), :last_in(doomed.node)) }

  _ = forest.release(doomed)
  expect closed_files().size == batch
  leaf = forest.must_add(Attachment(101), :last_in(kept.node))
  expect closed_files().size == 2 * batch
  _ = forest.release(forest.must_hold(leaf))
  expect closed_files().size == 2 * batch
  _ = forest.must_cut(leaf)
  expect closed_files().size == 3 * batch
  _ = forest.free(1000)
  _ = forest.release(kept)
  _ = forest.free(1000)
  expect closed_files() == List.filled_by(100, id => id) + [101, 100]
}

fn two_forests(is_seeded: Bool) -> (Forest<Int>, Forest<Int>) {
  if is_seeded { (Forest.seeded(1), Forest.seeded(2)) } else { (Forest.new(), Forest.new()) }
}

test "an id from another forest finds nothing, though its slot is in use" {
  var (ours, theirs) = two_forests(each(false, true))

  // The two slots needn't have been reused equally often.
  for _ in 0..each(0..4) { _ = ours.release(ours.plant(0)) }
  for _ in 0..each(0..4) { _ = theirs.release(theirs.plant(0)) }
  (our_top, their_top) = (ours.plant(1), theirs.plant(2))
  (stranger, root) = (our_top.node, their_top.node)
  expect stranger.index == root.index and stranger != root
  expect theirs.get(stranger) is none and theirs.tree_of(stranger) is none
  if take theirs.hold(stranger) is not none { panic("another forest's node was held") }
  expect theirs.add(3, :last_in(stranger)) fails :gone
  expect theirs.cut(stranger) fails :gone
  expect theirs.graft(stranger, :last_in(root)) fails :gone
  expect theirs.graft(root, :last_in(stranger)) fails :gone
  expect theirs.swap(root, stranger) fails :gone
  expect ours.release(our_top) == Abandoned { root: stranger, size: 1 }
  expect theirs.release(their_top) == Abandoned { root, size: 1 }
}

// The runner chooses the random numbers in such a test, so `Forest.new` wouldn't do.
test "in a test that has parameters, seeds keep two forests' ids apart" (value: Int) {
  var (ours, theirs) = two_forests(is_seeded: true)
  (our_top, their_top) = (ours.plant(value), theirs.plant(value))
  expect theirs.get(our_top.node) is none and ours.get(their_top.node) is none
  _ = ours.release(our_top)
  _ = theirs.release(their_top)
}

// These seeds make five billion pairs, so about five should match.
test "only about one pair of seeds in a billion gives two forests the same ids" {
  var ids = Set<Node<Int>>()
  for seed in 0..100_000 {
    var forest = Forest<Int>.seeded(seed)
    handle = forest.plant(0)
    ids.add(handle.node)
    _ = forest.release(handle)
  }

  expect 100_000 - ids.size <= 10
}

fn release_each_others_handles(is_seeded: Bool) {
  var (ours, theirs) = two_forests(is_seeded)
  (our_top, their_top) = (ours.plant(1), theirs.plant(2))
  _ = theirs.release(our_top)
  _ = ours.release(their_top)
}

test "releasing a handle in another forest is a panic, though the same slot is held there" {
  sim.allow_panics(1)
  is_seeded = each(false, true)
  expect tasks.isolated(() => release_each_others_handles(is_seeded)) fails tasks.StopReport { .. }
}

fn release_in_another_forest() {
  var ours = Forest<Int>.new(), theirs = Forest<Int>.new()
  _ = theirs.release(ours.plant(1))
}

test "releasing a handle that a forest has no count for is a panic" {
  sim.allow_panics(1)
  expect tasks.isolated(() => release_in_another_forest()) fails tasks.StopReport { .. }
}
