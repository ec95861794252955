// What happens to a shared forest when a task is stopped, and how a server avoids the leak.

import sim
import tasks
import treecount { Forest, Handle, History, Node }

type Ending = returns | panic | cpu | memory

// Runs work that may be stopped, and returns how it ended.
fn run_with_limits(work: fn()) -> Ending? {
  limits = tasks.Limits { cpu: :total(100ms), memory: 1 << 20 }
  tasks.isolated(limits: limits, () => work()) catch tasks.StopReport(report) {
    return Ending.from_name(report.reason.name)
  }

  :returns
}

fn end_by(ending: Ending) {
  if ending == :panic { panic("a bug") }
  var blocks = List<List<u8>>()
  while ending != :returns {
    if ending == :memory { blocks.push(List.filled(1 << 20, u8(1))) }
  }
}

// This one lends its handles and histories to tasks.
shared port Trees = Lender { plant, release, replace, close, live_count }

type Lender { forest: Forest<Int> }

fn Lender.plant(edit self) -> Handle<Int> { @forest.plant(0) }

fn Lender.release(edit self, take handle: Handle<Int>) { _ = @forest.release(handle) }

fn Lender.replace(edit self, node: Node<Int>) -> History<Int> {
  var history = History.new(@forest, 1)
  _ = history.replace(edit @forest, node, 1) catch e { panic("{e}") }
  history
}

fn Lender.close(edit self, take history: History<Int>) { _ = history.close(edit @forest) }

fn Lender.live_count(self) -> Size { @forest.live_count }

test "a stopped task loses its handles and its histories, so their trees stay alive"
    with Trees = Lender { forest: Forest.new() } {
  ending = each(Ending.all)
  if ending != :returns { sim.allow_panics(1) }  // Any stop counts as one.
  expect ending == run_with_limits(() => {
    (kept, edited) = (Trees.plant(), Trees.plant())
    history = Trees.replace(edited.node)
    Trees.release(edited)
    end_by(ending)
    Trees.close(history)
    Trees.release(kept)
  })

  expect Trees.live_count() == if ending == :returns { 0 } else { 2 }
}

// This one keeps them, and gives tasks a key.
port Documents {
  open() -> Int
  close(key: Int)
}

shared type Keeper {
  forest: Forest<Int>,
  documents: Map<Int, (Handle<Int>, History<Int>)> = Map(),
  last_key: Int = 0,
}

Keeper is Documents {
  fn open(edit self) -> Int {
    handle = @forest.plant(0)
    var history = History.new(@forest, 1)
    _ = history.add(edit @forest, 1, :last_in(handle.node)) catch e { panic("{e}") }
    @last_key += 1
    if take @documents.put(@last_key, (handle, history)) is not none { panic("a key was reused") }
    @last_key
  }

  fn close(edit self, key: Int) {
    (handle, history) = @documents.swap_remove(key) else return
    _ = history.close(edit @forest)
    _ = @forest.release(handle)
  }
}

unique type Lease { key: Int } cleanup Documents.close(key)

test "nothing leaks if the shared value keeps them, and each task has a key with a cleanup" {
  sim.allow_panics(3)
  var keeper = Keeper { forest: Forest.new() }
  with Documents = edit keeper {
    endings = tasks.map(Ending.all, ending => run_with_limits(() => {
      lease = Lease { key: Documents.open() }
      _ = tasks.sleep(1s)  // Every task has its document open at once.
      end_by(ending)
      _ = take lease
    }))

    expect endings == Ending.all.map(ending => some(ending))
  }

  Keeper { forest, documents, last_key } = take keeper
  documents.drop_empty()
  expect last_key == 4 and forest.live_count == 0
}
