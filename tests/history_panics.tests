// The mistakes in using a history that are panics.

import sim
import tasks
import treecount { Forest, History }

fn undo_in_another_forest() {
  var ours = Forest<Int>.seeded(1), theirs = Forest<Int>.seeded(2)
  var history = History.new(ours, 1)
  _ = history.undo(edit theirs) catch _ { none }
  _ = history.close(edit ours)
}

fn skip_in_another_forest() {
  var ours = Forest<Int>.seeded(1), theirs = Forest<Int>.seeded(2)
  var history = History.new(ours, 1)
  _ = history.skip(edit theirs)
  _ = history.close(edit ours)
}

test "using a history with another forest is a panic" {
  sim.allow_panics(2)
  expect tasks.isolated(() => undo_in_another_forest()) fails tasks.StopReport { .. }
  expect tasks.isolated(() => skip_in_another_forest()) fails tasks.StopReport { .. }
}

fn start_and_close(limit: Int) {
  var forest = Forest<Int>.new()
  _ = History.new(forest, limit).close(edit forest)
}

test "any limit of one step or more will do, and no other" {
  start_and_close(each(1, Int.max_value()))
  sim.allow_panics(1)
  expect tasks.isolated(() => start_and_close(0)) fails tasks.StopReport { .. }
}
