fn Forest.must_add(edit self, take value: T, place: Place<T>) -> Node<T> {
  @add(value, place) catch e { panic("{e}") }
}

fn Forest.must_cut(edit self, node: Node<T>) -> Abandoned<T>? {
  @cut(node) catch e { panic("{e}") }
}

fn Forest.must_graft(edit self, node: Node<T>, place: Place<T>) -> Abandoned<T>? {
  @graft(node, place) catch e { panic("{e}") }
}

fn Forest.must_hold(edit self, node: Node<T>) -> Handle<T> {
  @hold(node) else panic("the node is gone")
}

test "nodes go where they're placed, and point to their parents, children and siblings" {
  var forest = Forest<Text>.new()
  handle = forest.plant("station")
  root = handle.node
  b = forest.must_add("b", :last_in(root))
  a = forest.must_add("a", :first_in(root))
  d = forest.must_add("d", :after(b))
  c = forest.must_add("c", :before(d))
  expect forest.children(root) == [a, b, c, d]
  expect forest.first_child(root) == a and forest.last_child(root) == d
  expect forest.previous_sibling(c) == b and forest.next_sibling(c) == d
  expect forest.previous_sibling(a) is none and forest.next_sibling(d) is none
  expect forest.parent(c) == root and forest.parent(root) is none
  expect forest.contains(root, c) and not forest.contains(c, root)
  if edit forest.get(c) is some(name) { name.add("2") }
  expect forest.get(c) == "c2"
  expect forest.add("twin", :after(root)) fails :beside_root
  expect forest.release(handle) == Abandoned { root, size: 5 }
}

test "a handle to a leaf keeps the whole tree alive, until the last one is released" {
  var forest = Forest<Text>.new()
  handle = forest.plant("station")
  root = handle.node
  valve = forest.must_add("valve", :last_in(root))
  meter = forest.must_add("meter", :last_in(root))
  first = forest.must_hold(meter)
  second = forest.must_hold(meter)
  expect forest.tree_of(valve) == Tree { root, size: 3, handles: 3 }
  expect forest.release(handle) is none
  expect forest.release(first) is none
  expect forest.get(root) == "station" and forest.get(valve) == "valve"
  expect forest.release(second) == Abandoned { root, size: 3 }
  expect forest.live_count == 0
  expect forest.get(valve) is none and forest.parent(valve) is none
  expect forest.add("late", :last_in(root)) fails :gone
}

// Returns a forest with one chain of nodes, listed from the root down, and a handle to the root.
fn chain(size: Int) -> (Forest<Int>, List<Node<Int>>, Handle<Int>) {
  var forest = Forest<Int>.new()
  handle = forest.plant(0)
  var nodes: List<Node<Int>> = [handle.node]
  for n in 1..size { nodes.push(forest.must_add(n, :last_in(nodes[n - 1]))) }
  (forest, nodes, handle)
}

test "a cut condemns the part with no held node, and neither if both have one" {
  var (forest, nodes, top) = chain(6)
  expect forest.must_cut(nodes[0]) is none
  expect forest.must_cut(nodes[5]) == Abandoned { root: nodes[5], size: 1 }
  expect forest.cut(nodes[5]) fails :gone

  bottom = forest.must_hold(nodes[4])
  expect forest.must_cut(nodes[1]) is none
  expect forest.must_cut(nodes[3]) == Abandoned { root: nodes[1], size: 2 }
  expect forest.release(top) == Abandoned { root: nodes[0], size: 1 }
  expect forest.release(bottom) == Abandoned { root: nodes[3], size: 2 }
}

test "a graft takes its handles along, which can condemn the part left behind" {
  var (forest, nodes, top) = chain(4)
  bottom = forest.must_hold(nodes[3])
  other = forest.plant(9)
  root = other.node
  expect forest.release(top) is none
  expect forest.must_graft(nodes[2], :last_in(root)) == Abandoned { root: nodes[0], size: 2 }
  expect forest.release(other) is none
  expect forest.tree_of(root) == Tree { root, size: 3, handles: 1 }
  expect forest.release(bottom) == Abandoned { root, size: 3 }
}

test "a graft beneath the node itself or a descendant is refused" {
  var (forest, nodes, top) = chain(100)
  expect forest.graft(nodes[0], :first_in(nodes[99])) fails :cycle
  expect forest.graft(nodes[50], :last_in(nodes[50])) fails :cycle
  expect forest.graft(nodes[50], :after(nodes[51])) fails :cycle
  expect forest.must_graft(nodes[50], :before(nodes[50])) is none
  for n in 1..100 { expect forest.parent(nodes[n]) == nodes[n - 1] }
  expect forest.release(top) == Abandoned { root: nodes[0], size: 100 }
}
