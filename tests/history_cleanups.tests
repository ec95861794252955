// When the values that a history is given or keeps are dropped, and that their cleanups run.

import sim
import tasks
import treecount { Forest, History }
import ./attachment { Attachment, closed_files }

test "a value that can't be copied is kept until its replacement is forgotten" {
  var forest = Forest<Attachment>.new()
  (handle, doomed) = (forest.plant(Attachment(1)), forest.plant(Attachment(0)))
  (node, gone) = (handle.node, doomed.node)
  _ = forest.release(doomed)
  var history = History.new(forest, 1)
  {
    _ = history.replace(edit forest, node, Attachment(2))
    _ = history.undo(edit forest)
    expect history.replace(edit forest, gone, Attachment(3)) fails :gone
    expect closed_files() == [0, 3] and forest.get(node)?.id == 1
    _ = history.replace(edit forest, node, Attachment(4))
    expect closed_files() == [0, 3, 2]
  } catch e {
    panic("{e}")
  }

  _ = history.close(edit forest)
  _ = forest.release(handle)
  expect closed_files() == [0, 3, 2, 1, 4]
}

type Forgetting = edit_again | skip | clear

test "a value that isn't handed back still has its cleanup run" {
  var forest = Forest<Attachment>.new(batch: 0)
  handle = forest.plant(Attachment(1))
  node = handle.node
  var history = History.new(forest, 1)
  {
    _ = history.replace(edit forest, node, Attachment(2))
    history.end_step()
    _ = match each(Forgetting.all) {
      :edit_again => history.add(edit forest, Attachment(6), :last_in(node)).1
      :skip => history.skip(edit forest)
      :clear => history.clear(edit forest)
    }

    expect closed_files() == [1]
    expect history.add(edit forest, Attachment(3), :after(node)) fails :beside_root
    if edit forest.get(node) is some(value) { value = Attachment(4) }
    _ = forest.add(Attachment(5), :first_in(node))
    expect closed_files() == [1, 3, 2]
  } catch e {
    panic("{e}")
  }

  _ = history.close(edit forest)
  _ = forest.release(handle)
  (_, last) = forest.free_next() else panic("the tree is waiting")
  expect last.id == 4
  _ = take forest
  expect closed_files().has(5) and not closed_files().has(4)
  _ = take last
}

fn panic_after_replacing() {
  var forest = Forest<Attachment>.new()
  handle = forest.plant(Attachment(1))
  var history = History.new(forest, 1)
  _ = history.replace(edit forest, handle.node, Attachment(2)) catch e { panic("{e}") }
  if history.undo_count() == 1 { panic("a bug") }
  _ = history.close(edit forest)
  _ = forest.release(handle)
}

test "the values in a stopped task's own forest and history have their cleanups run" {
  sim.allow_panics(1)
  expect tasks.isolated(() => panic_after_replacing()) fails tasks.StopReport { .. }
  expect closed_files().sorted() == [1, 2]
}
