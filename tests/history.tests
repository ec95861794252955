// Undo and redo, on a station S with the children A, B and C, where B has B1 and B2.

import treecount { Abandoned, History, OutOfDate, Refusal }
import ./station { Station, on_station }

test "a cut branch lives until its step is forgotten" {
  on_station((edit it) => {
    expect it.cut("B") == "" and it.forest.live_count == 6 and it.children("S") == "A C"
    expect it.undo() == "B" and it.children("S") == "A B C"
    expect it.redo() == "B" and it.children("S") == "A C"
    expect it.clear() == "B:3" and it.steps() == (0, 0)
    expect it.forest.live_count == 3 and it.forest.condemned_count == 0
  })
}

test "the oldest step is forgotten when the limit would be passed" {
  on_station(limit: 2, (edit it) => {
    for (name, report) in [("A", ""), ("B", ""), ("C", "A:1")] {
      expect it.cut(name) == report
      it.history.end_step()
    }

    expect it.undo() == "C" and it.undo() == "B" and it.children("S") == "B C"
    expect it.undo() is none and it.steps() == (0, 2)
  })
}

test "the limit counts steps, however many edits they have" {
  on_station(limit: 1, (edit it) => {
    for name in ["A", "B", "C"] { expect it.cut(name) == "" }
    expect it.forest.live_count == 6 and it.steps() == (1, 0)
    expect it.undo() == "C B A" and it.children("S") == "A B C"
  })
}

test "each remembered edit has a handle to its node, and a move has one to each parent" {
  on_station((edit it) => {
    _ = it.graft("A", :last_in(it.node("S")))
    expect it.handles("S") == 4
    expect it.undo() == "A" and it.handles("S") == 4
    _ = it.replace("C", "C")  // An equal value still makes an edit.
    expect it.steps() == (1, 0) and it.handles("S") == 2
    expect it.clear() == "" and it.handles("S") == 1
  })
}

test "closing reports every tree in the order that they're freed, and frees one batch" {
  on_station(batch: 2, (edit it) => {
    for name in ["A", "B", "C"] { expect it.cut(name) == "" }
    expect it.forest.release(it.handle.take() else panic("S is held")) is none
    closing = replace(edit it.history, History.new(it.forest, 10))
    expect it.trees(closing.close(edit it.forest)) == "A:1 B:3 C:1 S:1"
    expect it.forest.live_count == 0 and it.forest.condemned_count == 4
    for name in ["B1", "B2", "C", "S"] { expect it.forest.free_next()?.1 == name }
  })
}

test "an edit that's refused or moves nothing leaves the steps alone" {
  on_station((edit it) => {
    _ = it.cut("B")
    _ = it.undo()
    expect it.graft("S", :last_in(it.node("B1"))) fails :cycle
    expect it.graft("S", :after(it.node("S"))) fails :beside_root
    expect it.graft("C", :last_in(it.node("S"))) == ""
    expect it.graft("B", :after(it.node("A"))) == ""
    expect it.cut("S") == ""
    expect it.graft("A", :first_in(it.node("S"))) == ""
    for name in ["B", "C"] { expect it.graft("B", :before(it.node(name))) == "" }
    expect it.graft("B", :after(it.node("B"))) == ""
    expect it.children("S") == "A B C" and it.steps() == (0, 1)
    expect it.redo() == "B" and it.children("S") == "A C"
  })
}

test "a step that's out of date changes nothing, and can be tried again" {
  on_station((edit it) => {
    _ = it.graft("A", :last_in(it.node("C")))
    _ = it.cut("B")
    _ = it.forest.graft(it.node("A"), :first_in(it.node("S")))
    expect it.undo() fails OutOfDate { node: it.node("A") }
    expect it.children("S") == "A C" and it.is_root("B") and it.steps() == (1, 0)
    _ = it.forest.graft(it.node("A"), :last_in(it.node("C")))
    expect it.undo() == "B A" and it.children("S") == "A B C"
  })
}

test "a node goes first if its sibling has gone, and never beneath itself" {
  on_station((edit it) => {
    _ = it.cut("B")
    expect it.forest.cut(it.node("A")) == Abandoned { root: it.node("A"), size: 1 }
    expect it.undo() == "B" and it.children("S") == "B C"
    expect it.redo() == "B"
    _ = it.forest.graft(it.node("S"), :last_in(it.node("B1")))
    expect it.undo() fails OutOfDate { node: it.node("B") }
    expect it.is_root("B") and it.forest.tree_of(it.node("B"))?.size == 5
  })
}

test "an undo that would make a cycle names its node" {
  on_station((edit it) => {
    _ = it.cut("B")
    _ = it.forest.graft(it.node("S"), :last_in(it.node("B1")))
    expect it.undo() fails OutOfDate { node: it.node("B") }
    expect it.is_root("B") and it.forest.tree_of(it.node("B"))?.size == 6
  })
}

test "if several edits are out of date, the one whose turn comes first is named" {
  on_station((edit it) => {
    for name in ["A", "C"] { _ = it.cut(name) }
    for name in ["A", "C"] { _ = it.forest.graft(it.node(name), :last_in(it.node("B"))) }
    expect it.undo() fails OutOfDate { node: it.node("C") }
    for name in ["A", "C"] { _ = it.forest.cut(it.node(name)) }
    expect it.undo() == "C A"
    for name in ["A", "C"] { _ = it.forest.graft(it.node(name), :last_in(it.node("B"))) }
    expect it.redo() fails OutOfDate { node: it.node("A") }
  })
}

test "a refused undo doesn't end its step, or lose the sibling that a node followed" {
  on_station((edit it) => {
    _ = it.graft("B", :last_in(it.node("A")))
    _ = it.cut("B2")
    _ = it.forest.graft(it.node("B1"), :last_in(it.node("C")))
    _ = it.forest.graft(it.node("B"), :last_in(it.node("C")))
    expect it.undo() fails OutOfDate { node: it.node("B") }
    expect it.redo() is none and it.cut("C") == "" and it.steps() == (1, 0)
    _ = it.forest.graft(it.node("B1"), :last_in(it.node("B")))
    _ = it.forest.graft(it.node("B"), :last_in(it.node("A")))
    expect it.undo() == "C B2 B" and it.children("B") == "B1 B2"
  })
}

test "redo puts a node after the sibling that it followed when it was undone" {
  on_station((edit it) => {
    _ = it.graft("A", :first_in(it.node("B")))
    _ = it.forest.graft(it.node("B2"), :first_in(it.node("B")))
    expect it.undo() == "A" and it.redo() == "A" and it.children("B") == "B2 A B1"
  })
}

test "an edit can use a node that only the step which it forgets was holding" {
  on_station(limit: 1, (edit it) => {
    _ = it.cut("B")
    it.history.end_step()
    expect it.graft("B", :last_in(it.node("C"))) == "" and it.children("C") == "B"
    expect it.undo() == "B" and it.is_root("B") and it.undo() is none
  })
}

test "undoing an add leaves its node a root, until the step is forgotten" {
  on_station((edit it) => {
    expect it.add("D", :after(it.node("A"))) == ""
    expect it.undo() == "D" and it.is_root("D") and it.children("S") == "A B C"
    expect it.add("E", :after(it.node("D"))) fails :beside_root
    expect it.redo() == "D" and it.children("S") == "A D B C" and it.undo() == "D"
    expect it.add("E", :last_in(it.node("S"))) == "D:1" and it.forest.condemned_count == 0
    expect it.add("F", :last_in(it.node("D"))) fails :gone
  })
}

test "an add isn't undone while an older node is in it" {
  on_station((edit it) => {
    _ = it.add("D", :last_in(it.node("S")))
    _ = it.forest.graft(it.node("A"), :last_in(it.node("D")))
    expect it.undo() fails OutOfDate { node: it.node("D") }
    expect it.children("S") == "B C D" and it.children("D") == "A" and it.steps() == (1, 0)
    _ = it.forest.graft(it.node("A"), :first_in(it.node("S")))
    expect it.undo() == "D" and it.children("S") == "A B C"
    expect it.replace("C", "open") == "D:1"
  })
}

test "an add's node may have children that its own step takes out first, and no others" {
  on_station((edit it) => {
    _ = it.add("D", :last_in(it.node("S")))
    _ = it.add("E", :last_in(it.node("D")))
    _ = it.graft("A", :last_in(it.node("E")))
    expect it.undo() == "A E D" and it.children("S") == "A B C"
    expect it.redo() == "D E A"
    it.nodes["F"] = it.forest.add("F", :last_in(it.node("E")))
    expect it.undo() fails OutOfDate { node: it.node("E") }
    expect it.children("S") == "B C D" and it.children("D") == "E" and it.children("E") == "A F"
  })
}

test "an add is redone, or put back by a refused redo, with the children that it has" {
  on_station((edit it) => {
    _ = it.add("D", :last_in(it.node("S")))
    _ = it.cut("C")
    _ = it.undo()
    it.nodes["E"] = it.forest.add("E", :last_in(it.node("D")))
    _ = it.forest.graft(it.node("C"), :last_in(it.node("A")))
    expect it.redo() fails OutOfDate { node: it.node("C") }
    expect it.children("S") == "A B" and it.is_root("D") and it.children("D") == "E"
    _ = it.forest.graft(it.node("C"), :last_in(it.node("S")))
    expect it.redo() == "D C" and it.children("S") == "A B D" and it.children("D") == "E"
  })
}

test "redoing a cut and undoing a root's graft move the branch as it is by then" {
  on_station((edit it) => {
    _ = it.cut("B")
    _ = it.undo()
    _ = it.forest.graft(it.node("A"), :last_in(it.node("B")))
    expect it.redo() == "B" and it.is_root("B") and it.children("B") == "B1 B2 A"
    _ = it.graft("B", :last_in(it.node("S")))
    _ = it.forest.graft(it.node("C"), :last_in(it.node("B")))
    expect it.undo() == "B" and it.is_root("B") and it.children("B") == "B1 B2 A C"
  })
}

test "an add that forgets a step still frees just one batch" {
  batch = each(0..7)
  on_station(batch: batch, limit: 1, (edit it) => {
    _ = it.cut("B")
    it.history.end_step()
    doomed = it.forest.plant("doomed")
    for _ in 0..batch + 1 {
      _ = it.forest.add("too", :last_in(doomed.node)) catch e { panic("{e}") }
    }

    _ = it.forest.release(doomed)
    expect it.forest.condemned_count == 2
    expect it.add("D", :last_in(it.node("S"))) == "B:3"
    expect it.forest.condemned_count == max(5 - batch, 0)
  })
}

test "a step is undone last edit first, and redone first edit first" {
  on_station((edit it) => {
    if edit it.forest.get(it.node("C")) is some(value) { value = "shut" }
    _ = it.add("D", :last_in(it.node("S")))
    _ = it.graft("A", :first_in(it.node("D")))
    _ = it.replace("C", "open")
    expect it.undo() == "C A D" and it.children("S") == "A B C" and it.value("C") == "shut"
    expect it.is_root("D") and it.children("D") == ""
    expect it.redo() == "D A C" and it.children("S") == "B C D" and it.value("C") == "open"
    expect it.children("D") == "A"
    _ = it.undo()
    expect it.cut("C") == "D:1" and it.steps() == (1, 0)
  })
}

test "a replacement holds just its node, and swaps with whatever that has now" {
  on_station((edit it) => {
    _ = it.replace("B1", "open")
    if edit it.forest.get(it.node("B1")) is some(value) { value = "stuck" }
    expect it.forest.cut(it.node("B")) is none
    expect it.forest.cut(it.node("B1")) == Abandoned { root: it.node("B"), size: 2 }
    expect it.undo() == "B1" and it.value("B1") == "B1"
    expect it.replace("B", "open") fails :gone
    expect it.redo() == "B1" and it.value("B1") == "stuck"
  })
}

test "skipping a step that's out of date lets the older ones be undone" {
  on_station((edit it) => {
    if edit it.forest.get(it.node("C")) is some(value) { value = "shut" }
    _ = it.replace("C", "open")
    it.history.end_step()
    _ = it.swap("A", "B")
    _ = it.forest.graft(it.node("A"), :last_in(it.node("C")))
    expect it.undo() fails OutOfDate { node: it.node("A") }
    expect it.skip() == "" and it.steps() == (1, 0)
    expect it.undo() == "C" and it.value("C") == "shut"
    expect it.children("S") == "B C" and it.children("C") == "A"
  })
}

test "skipping reports what it condemns, frees one batch, and makes the next edit start a step" {
  on_station(batch: 2, (edit it) => {
    _ = it.cut("A")
    it.history.end_step()
    _ = it.cut("B")
    expect it.skip() == "B:3" and it.steps() == (1, 0)
    expect it.forest.live_count == 3 and it.forest.condemned_count == 1
    expect it.cut("C") == "" and it.steps() == (2, 0)
  })
}

test "skipping leaves the steps to redo, and does nothing if there's none to undo" {
  on_station((edit it) => {
    _ = it.cut("A")
    it.history.end_step()
    _ = it.cut("C")
    _ = it.undo()
    expect it.skip() == "A:1" and it.steps() == (0, 1)
    expect it.skip() == "" and it.steps() == (0, 1)
    expect it.forest.live_count == 5 and it.children("S") == "B C"
    expect it.redo() == "C" and it.children("S") == "B"
  })
}

test "skipping condemns nothing that a step to redo still holds" {
  on_station((edit it) => {
    _ = it.cut("B")
    it.history.end_step()
    _ = it.graft("B1", :last_in(it.node("A")))
    _ = it.undo()
    expect it.skip() == ""
    expect it.redo() == "B1" and it.children("A") == "B1"
    expect it.clear() == "B:2" and it.forest.live_count == 4
  })
}

test "a skipped edit is like a direct one, so it can put an older add out of date" {
  on_station((edit it) => {
    _ = it.add("D", :last_in(it.node("S")))
    it.history.end_step()
    _ = it.graft("A", :last_in(it.node("D")))
    expect it.skip() == ""
    expect it.undo() fails OutOfDate { node: it.node("D") }
    expect it.skip() == "" and it.children("S") == "B C D" and it.children("D") == "A"
    expect it.forest.tree_of(it.node("S"))?.handles == 1
  })
}

// Runs a test with a second history of the station's forest.
fn with_two_histories(run: fn(edit Station, edit History<Text>) fails Refusal | OutOfDate<Text>) {
  on_station((edit it) => {
    var second = History.new(it.forest, 10)
    run(edit it, edit second) catch e { panic("{e}") }
    _ = second.close(edit it.forest)
  })
}

test "a branch lives until the last history that holds it has forgotten it" {
  with_two_histories((edit it, edit second) => {
    _ = it.cut("B")
    _ = second.replace(edit it.forest, it.node("B1"), "open")
    expect it.clear() == "" and it.forest.live_count == 6
    expect it.trees(second.skip(edit it.forest)) == "B:3"
  })
}

test "undoing a replacement overrides one that another history made later" {
  with_two_histories((edit it, edit second) => {
    if edit it.forest.get(it.node("C")) is some(value) { value = "shut" }
    _ = it.replace("C", "half")
    _ = second.replace(edit it.forest, it.node("C"), "open")
    expect it.undo() == "C" and it.value("C") == "shut"
    expect second.undo(edit it.forest) == [it.node("C")] and it.value("C") == "half"
  })
}
