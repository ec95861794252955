// A few edits to the diagram of a gas network, whose editor holds a selected node.

import treecount { Abandoned, Forest, Node, Refusal }

fn outline(forest: Forest<Text>, node: Node<Text>) -> Text {
  name = forest.get(node) else return "(gone)"

  // allow(may-not-terminate): a tree has no cycles, and this one is four nodes deep.
  children = forest.children(node).map(child => outline(forest, child))
  if children.is_empty() { name } else { "{name} [{children.join(", ")}]" }
}

// Frees what was abandoned, node by node. An editor would do a few in each frame.
fn show(edit forest: Forest<Text>, action: Str, report: Abandoned<Text>?) {
  tree = report else return Console.print("{action}: nothing is abandoned")
  var names = List<Text>()
  while forest.free_next() is some((_, name)) { names.push(name) }
  Console.print("{action}: {tree.size.with_noun("node", "nodes")} abandoned ({names.join(", ")})")
}

// Builds the network below a station, and returns its meter.
fn draw_and_edit(edit forest: Forest<Text>, station: Node<Text>) -> Node<Text> fails Refusal {
  north = forest.add("north main", :last_in(station))
  south = forest.add("south main", :after(north))
  valve = forest.add("valve", :last_in(north))
  meter = forest.add("meter", :last_in(valve))
  Console.print(outline(forest, station))

  _ = forest.graft(north, :last_in(meter)) catch e {
    Console.print("Move the north main under its meter: refused, as {e}")
    none
  }

  moved = forest.graft(valve, :first_in(south))
  show(edit forest, "Move the valve to the south main", moved)
  removed = forest.cut(north)
  show(edit forest, "Cut the north main", removed)
  Console.print(outline(forest, station))
  meter
}

fn main() {
  // With a batch of 0 nothing is freed unasked, so that `show` sees every node that's freed.
  var forest = Forest<Text>.new(batch: 0)
  document = forest.plant("station")
  station = document.node

  // A failure can't be passed up while a handle is in hand, since that would lose the handle.
  meter = draw_and_edit(edit forest, station) catch e { panic("{e}") }
  selection = forest.hold(meter) else panic("the document keeps the meter alive")

  closed = forest.release(document)
  show(edit forest, "Close the document, with the meter selected", closed)
  Console.print(outline(forest, station))

  valve = forest.parent(meter) else panic("the meter is below the valve")
  left_behind = forest.cut(valve) catch e { panic("{e}") }
  show(edit forest, "Cut the valve", left_behind)
  deselected = forest.release(selection)
  show(edit forest, "Deselect the meter", deselected)
}
