// Swaps, on the station and a second tree T with the children X and Y.

import treecount { Abandoned, OutOfDate, Refusal }
import ./station { Station, on_station }

// Runs a test with only S and T held.
fn on_two_trees(run: fn(edit Station) fails Refusal | OutOfDate<Text>, limit: Int = 10) {
  on_station(limit: limit, (edit it) => {
    handle = it.forest.plant("T")
    it.nodes["T"] = handle.node
    {
      for name in ["X", "Y"] { it.nodes[name] = it.forest.add(name, :last_in(handle.node)) }
      run(edit it)
    } catch e {
      panic("{e}")
    }

    _ = it.forest.release(handle)
  })
}

test "siblings change places, and change back" {
  on_two_trees((edit it) => {
    expect it.swap_directly("A", "C") is none
    expect it.forest.live_count == 9 and it.children("S") == "C B A"
    expect it.swap_directly("A", "C") is none and it.children("S") == "A B C"
  })
}

test "neighbors change places, whichever is named first" {
  (first, second) = each(("A", "B"), ("B", "A"))
  on_two_trees((edit it) => {
    expect it.swap_directly(first, second) is none
    expect it.children("S") == "B A C" and it.children("B") == "B1 B2"
  })
}

test "nodes with different parents change places" {
  on_two_trees((edit it) => {
    expect it.swap_directly("B2", "A") is none
    expect it.children("S") == "B2 B C" and it.children("B") == "B1 A"
  })
}

test "nodes in different trees take their branches along" {
  on_two_trees((edit it) => {
    expect it.swap_directly("B", "Y") is none
    expect it.children("S") == "A Y C" and it.children("T") == "X B"
    expect it.tree_size("S") == 4 and it.tree_size("T") == 5
  })
}

test "a child can be swapped with itself, and a root or a condemned node can't be swapped" {
  on_two_trees((edit it) => {
    expect it.swap_directly("B", "B") is none
    expect it.swap_directly("S", "X") fails :beside_root
    expect it.swap_directly("S", "S") fails :beside_root
    expect it.forest.cut(it.node("C")) == Abandoned { root: it.node("C"), size: 1 }
    expect it.swap_directly("S", "C") fails :gone
    expect it.children("S") == "A B" and it.children("T") == "X Y"
  })
}

test "a node can't be swapped with its own descendant" {
  on_two_trees((edit it) => {
    expect it.swap_directly("B", "B2") fails :cycle
    expect it.swap_directly("B1", "B") fails :cycle
    expect it.swap_directly("B1", "S") fails :beside_root
    expect it.children("S") == "A B C" and it.children("B") == "B1 B2"
  })
}

test "a tree that gives up its last handle is condemned, with the branch that it was given" {
  (first, second) = each(("B", "Y"), ("Y", "B"))
  on_two_trees((edit it) => {
    held = it.forest.hold(it.node("B1")) else panic("B1 is alive")
    _ = it.forest.release(replace(edit it.handle, held) else panic("S is held"))
    expect it.swap_directly(first, second) == Abandoned { root: it.node("S"), size: 4 }
    expect it.children("T") == "X B" and it.value("Y") is none
    expect it.forest.live_count == 5 and it.forest.condemned_count == 0
  })
}

test "a history remembers two grafts for neighbors, and nothing for a child with itself" {
  on_two_trees((edit it) => {
    expect it.swap("A", "B") == ""
    expect it.undo() == "B A" and it.children("S") == "A B C"
    expect it.swap("C", "C") == "" and it.steps() == (0, 1)
    expect it.redo() == "A B" and it.children("S") == "B A C"
    expect it.swap("A", "B") == "" and it.children("S") == "A B C"
    expect it.undo() == "B A" and it.children("S") == "B A C"
  })
}

test "a swap forgets as any edit does, and is undone as one step" {
  on_two_trees(limit: 1, (edit it) => {
    _ = it.cut("C")
    it.history.end_step()
    expect it.swap("A", "X") == "C:1" and it.children("S") == "X B" and it.children("T") == "A Y"
    expect it.undo() == "X A" and it.children("S") == "A B" and it.children("T") == "X Y"
    expect it.undo() is none
  })
}

test "a swap that forgets a step frees one batch, and undoing it frees nothing" {
  on_station(batch: 2, limit: 1, (edit it) => {
    _ = it.cut("B")
    it.history.end_step()
    expect it.swap("A", "C") == "B:3" and it.children("S") == "C A"
    expect it.forest.live_count == 3 and it.forest.condemned_count == 1
    expect it.undo() == "C A" and it.children("S") == "A C" and it.forest.condemned_count == 1
  })
}

test "swaps join a step with other edits, and are undone and redone with them" {
  on_station((edit it) => {
    _ = it.replace("C", "open")
    _ = it.swap("B", "A")
    _ = it.swap("B1", "C")
    expect it.children("S") == "B A B1" and it.children("B") == "C B2"
    expect it.undo() == "C B1 A B C" and it.value("C") == "C"
    expect it.children("S") == "A B C" and it.children("B") == "B1 B2"
    expect it.redo() == "C B A B1 C" and it.value("C") == "open"
    expect it.children("S") == "B A B1" and it.children("B") == "C B2"
  })
}

test "a swap can use a node that only the step which it forgets was holding" {
  (first, second) = each(("A", "B1"), ("B1", "A"))
  on_two_trees(limit: 1, (edit it) => {
    _ = it.cut("B")
    it.history.end_step()
    expect it.swap(first, second) == "" and it.children("S") == "B1 C"
    expect it.children("B") == "A B2" and it.clear() == "B:3"
  })
}

test "an undone swap puts each node after the sibling that it followed before" {
  (first, second) = each(("C", "Y"), ("Y", "C"))
  on_two_trees((edit it) => {
    _ = it.swap(first, second)
    _ = it.forest.graft(it.node("B1"), :after(it.node("B")))
    _ = it.forest.graft(it.node("B2"), :after(it.node("X")))
    expect it.undo() == "{second} {first}"
    expect it.children("S") == "A B C B1" and it.children("T") == "X Y B2"
  })
}

test "a swap is out of date if either node has another parent, and then neither moves" {
  (first, second) = each(("A", "X"), ("X", "A"))
  on_two_trees((edit it) => {
    _ = it.swap(first, second)
    _ = it.forest.graft(it.node("A"), :last_in(it.node("C")))
    expect it.undo() fails OutOfDate { node: it.node("A") }
    expect it.children("S") == "X B C" and it.children("T") == "Y" and it.children("C") == "A"
  })
}
