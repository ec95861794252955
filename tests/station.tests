// A station S with the children A, B and C, where B has B1 and B2, for tests that go by name.

import treecount { Abandoned, Forest, Handle, History, Node, OutOfDate, Place, Refusal }

pub data Station {
  forest: Forest<Text>,
  history: History<Text>,
  handle: Handle<Text>?,
  nodes: Map<Text, Node<Text>>,
}

// Runs a test with only S held. Once the history is closed and S is released, nothing may be alive.
pub fn on_station(
  run: fn(edit Station) fails Refusal | OutOfDate<Text>,
  batch: Size = 64,
  limit: Int = 10,
) {
  var forest = Forest<Text>.new(batch)
  handle = forest.plant("S")
  nodes: Map<Text, Node<Text>> = Map.of_pairs([("S", handle.node)])
  history = History.new(forest, limit)
  var it = Station { forest, history, handle, nodes }
  {
    for (name, parent) in [("A", "S"), ("B", "S"), ("C", "S"), ("B1", "B"), ("B2", "B")] {
      it.nodes[name] = it.forest.add(name, :last_in(it.node(parent)))
    }

    run(edit it)
  } catch e {
    panic("{e}")
  }

  if take it.handle is some(last) { _ = it.forest.release(last) }
  _ = (take it.history).close(edit it.forest)
  expect it.forest.live_count == 0
}

pub fn Station.node(self, name: Str) -> Node<Text> { @nodes.get(name) else panic("no such node") }

pub fn Station.name(self, node: Node<Text>) -> Text {
  for name, known in @nodes {
    if known == node { return name }
  }

  panic("an id has changed")
}

pub fn Station.names(self, nodes: [Node<Text>]) -> Text { nodes.map(node => @name(node)).join(" ") }

pub fn Station.children(self, name: Str) -> Text { @names(@forest.children(@node(name))) }

pub fn Station.value(self, name: Str) -> Text? { try @forest.get(@node(name)) }

pub fn Station.tree_size(self, name: Str) -> Size? { @forest.tree_of(@node(name))?.size }

// The number of handles to a node's whole tree.
pub fn Station.handles(self, name: Str) -> Size? { @forest.tree_of(@node(name))?.handles }

pub fn Station.is_root(self, name: Str) -> Bool {
  @forest.tree_of(@node(name))?.root == @node(name)
}

// Writes each report as its root and its size.
pub fn Station.trees(self, reports: [Abandoned<Text>]) -> Text {
  reports.map(tree => "{@name(tree.root)}:{tree.size}").join(" ")
}

pub fn Station.steps(self) -> (Size, Size) { (@history.undo_count(), @history.redo_count()) }

pub fn Station.swap_directly(edit self, first: Str, second: Str) -> Abandoned<Text>? {
  @forest.swap(@node(first), @node(second))
}

// The rest go through the history.

pub fn Station.add(edit self, name: Str, place: Place<Text>) -> Text {
  (node, reports) = @history.add(edit @forest, name, place)
  @nodes[name] = node
  @trees(reports)
}

pub fn Station.cut(edit self, name: Str) -> Text { @trees(@history.cut(edit @forest, @node(name))) }

pub fn Station.graft(edit self, name: Str, place: Place<Text>) -> Text {
  @trees(@history.graft(edit @forest, @node(name), place))
}

pub fn Station.swap(edit self, first: Str, second: Str) -> Text {
  @trees(@history.swap(edit @forest, @node(first), @node(second)))
}

pub fn Station.replace(edit self, name: Str, value: Str) -> Text {
  @trees(@history.replace(edit @forest, @node(name), value))
}

pub fn Station.undo(edit self) -> Text? { @names(try @history.undo(edit @forest)) }

pub fn Station.redo(edit self) -> Text? { @names(try @history.redo(edit @forest)) }

pub fn Station.skip(edit self) -> Text { @trees(@history.skip(edit @forest)) }

pub fn Station.clear(edit self) -> Text { @trees(@history.clear(edit @forest)) }
