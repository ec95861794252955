// The harm that undo, redo and swaps must never do. Each test compares the forest with its own
// past, so it would catch a mistake that the model shares.

import random
import treecount { Node }
import ./model { Where }
import ./pair { HistoryCall, Pair }

// A node's value, its parent and its children.
type Picture = List<(Int?, Node<Int>?, List<Node<Int>>)>

fn Pair.picture(self, nodes: [Node<Int>]) -> Picture {
  nodes.map(node => (@forest.get(node), @forest.parent(node), @forest.children(node)))
}

test "with no other edits, undo and redo give back exactly the trees that there were" {
  var rng = random.new(each(0..10)), pair = Pair.new(64)
  pair.start_history(20)

  // The largest tree spans several chunks.
  for size in 1..each(6, 400) { _ = pair.append(size - 1 - rng.below(min(size, 5))) }
  var pictures: List<Picture> = [pair.picture(pair.nodes)]
  while pictures.size <= 20 {
    call = pair.random_history_call(edit rng)
    if call is :undo | :redo | :skip | :clear { continue }
    pair.call(:first(call))
    if call == :end_step and pair.histories[0].undo_count() == pictures.size {
      pictures.push(pair.picture(pair.nodes))
    }
  }

  for call in [HistoryCall.undo, :redo, :undo] {
    for _ in 0..20 {
      pair.call(:first(call))
      expected = pictures[pair.histories[0].undo_count()]
      expect pair.picture(pair.nodes[..expected.size]) == expected
    }
  }

  pair.finish()
}

// One history only adds, while anything else may happen to its nodes.
test "undoing adds takes no other node out of its tree" {
  var rng = random.new(each(0..30)), pair = Pair.new(64)
  for limit in [4, 4] { pair.start_history(limit) }
  for parent in [0, 0, 0, 2, 2] { _ = pair.append(parent) }
  for _ in 0..150 {
    pair.call_and_check(match rng.below(8) {
      0 | 1 => :direct(pair.random_forest_call(edit rng))
      2 => :second(pair.random_history_call(edit rng))
      3 => :first(:add(Where.all[rng.below(4)], pair.random_node(edit rng)))
      4 => :first(:end_step)
      5 => :first(:redo)
      else => {
        pair.undo_and_expect_the_same_roots()
        continue
      }
    })
  }

  pair.finish()
}

fn Pair.undo_and_expect_the_same_roots(edit self) {
  roots = @nodes.map(node => @forest.tree_of(node)?.root)
  undone = (@histories[0].undo(edit @forest) catch _ { none }) else []
  for id, node in @nodes {
    expect @forest.tree_of(node)?.root == if undone.has(node) { some(node) } else { roots[id] }
  }

  _ = @model.undo(0) catch _ { none }  // The model only has to keep up.
}

test "a swap exchanges two places and no others, and undo and redo reverse that exactly" {
  var pair = Pair.with_two_trees(64, 7, 11)
  pair.start_history(1)
  (first, second) = (each(0..12), each(0..12))
  (one, other) = (pair.nodes[first], pair.nodes[second])
  before = pair.nodes.map(node => pair.forest.children(node))
  pair.call_and_check(:first(:swap(u16(first), u16(second))))
  if pair.histories[0].undo_count() > 0 {
    after = before.map(children => children.map(child => {
      if child == one { other } else if child == other { one } else { child }
    }))

    for (call, expected) in [
      (HistoryCall.end_step, after),
      (HistoryCall.undo, before),
      (HistoryCall.redo, after),
    ] {
      pair.call_and_check(:first(call))
      expect pair.nodes.map(node => pair.forest.children(node)) == expected
    }
  }

  pair.finish()
}
