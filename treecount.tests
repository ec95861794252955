fn Forest.must_add(edit self, take value: T, place: Place<T>) -> Node<T> {
  @add(value, place) catch e { panic("{e}") }
}

fn Forest.must_hold(edit self, node: Node<T>) -> Handle<T> {
  @hold(node) else panic("the node is gone")
}

test "nodes go where they're placed, and point to their parents, children and siblings" {
  var forest = Forest<Text>.new()
  handle = forest.plant("station")
  root = handle.node
  b = forest.must_add("b", :last_in(root))
  a = forest.must_add("a", :first_in(root))
  d = forest.must_add("d", :after(b))
  c = forest.must_add("c", :before(d))
  expect forest.children(root) == [a, b, c, d]
  expect forest.first_child(root) == a and forest.last_child(root) == d
  expect forest.previous_sibling(c) == b and forest.next_sibling(c) == d
  expect forest.previous_sibling(a) is none and forest.next_sibling(d) is none
  expect forest.parent(c) == root and forest.parent(root) is none
  expect forest.contains(root, c) and not forest.contains(c, root)
  if edit forest.get(c) is some(name) { name.add("2") }
  expect forest.get(c) == "c2"
  expect forest.add("twin", :after(root)) fails :beside_root
  expect forest.release(handle) == Abandoned { root, size: 5 }
}

test "a handle to a leaf keeps the whole tree alive, until the last one is released" {
  var forest = Forest<Text>.new()
  handle = forest.plant("station")
  root = handle.node
  valve = forest.must_add("valve", :last_in(root))
  meter = forest.must_add("meter", :last_in(root))
  first = forest.must_hold(meter)
  second = forest.must_hold(meter)
  expect forest.tree_of(valve) == Tree { root, size: 3, handles: 3 }
  expect forest.release(handle) is none
  expect forest.release(first) is none
  expect forest.get(root) == "station" and forest.get(valve) == "valve"
  expect forest.release(second) == Abandoned { root, size: 3 }
  expect forest.live_count == 0
  expect forest.get(valve) is none and forest.parent(valve) is none
  expect forest.add("late", :last_in(root)) fails :gone
}
