# treecount
A collector for documents whose nodes point to their parents, children and siblings. It keeps one count for each whole tree, so a handle to any node keeps its entire current tree alive. The call that leaves a tree with no handle condemns it and reports it, and its nodes are freed in bounded batches.

Add it to a program with `stet add DIR gas/treecount`, where DIR is this folder, and put `may use Random` below its entry in package.stet.

```stet
import gas/treecount { Forest }

fn main() {
  var forest = Forest<Text>.new()
  document = forest.plant("station")
  {
    pipe = forest.add("pipe", :last_in(document.node))
    _ = forest.add("valve", :last_in(pipe))
    if forest.cut(pipe) is some(tree) { Console.print("{tree.size} nodes abandoned") }  // 2
  } catch e { Console.print("refused: {e}") }

  _ = forest.release(document)  // This frees the station.
}
```

For a longer example, build the demo: `stet build demo/main.stet -o tmp/demo && tmp/demo`.

## Nodes and handles
A `Node` is an id that you can copy, compare, store and use as a key. It keeps nothing alive, and finds nothing once its node is condemned.

A `Handle` keeps a tree alive, and `handle.node` is its node. A program that loses a handle, releases one twice or stores one in a node's value doesn't compile. So a function that owns a handle has to catch failures, as above, or leave the edits to a function that doesn't own it. A task that's stopped can still lose one (see Stopped tasks).

An id finds nothing in another forest, and releasing a handle there is a panic. Each forest numbers its nodes from a random start, so such a mistake has about one chance in a billion of being missed, even between different seeds. If it is missed, the call acts on some other node, and a release can condemn a tree that's held. To graft between documents, keep them in one forest.

Those odds need real random numbers. In a test that has parameters, the test runner chooses them, and often gives two calls of `Forest.new()` the same start. So there, give each forest its own seed, as in `Forest<Text>.seeded(1)` and `Forest<Text>.seeded(2)`.

| Call | What it does |
|-|-|
| `Forest<T>.new(batch = 64)` | Makes an empty forest whose nodes each hold a T. |
| `Forest<T>.seeded(seed, batch = 64)` | The same, without using Random. Give each forest its own seed, or they'll accept each other's ids and handles. |
| `plant(value)` | Starts a tree of one node, and returns a handle to it. |
| `add(value, place)` | Adds a node at `:first_in(parent)`, `:last_in(parent)`, `:before(sibling)` or `:after(sibling)`. |
| `hold(node)` | Returns a new handle, or none if the node is condemned. |
| `release(handle)` | Gives a handle up. |
| `cut(node)` | Makes a node's branch a tree of its own. |
| `graft(node, place)` | Moves a node's branch, within its tree or to another. |
| `swap(first, second)` | Puts each of two nodes in the other's place, with its branch. |
| `free(limit)` | Frees up to `limit` condemned nodes, and returns how many. |
| `free_next()` | Frees one, and returns its id and its value. |
| `get(node)` | Returns the value, which you can change in place. |
| `parent`, `first_child`, `last_child`, `previous_sibling`, `next_sibling`, `children` | Follow a node's links. |
| `is_alive(node)`, `contains(node, other)` | Say whether a node is alive, and whether `other` is in its branch. |
| `tree_of(node)` | Returns the root, the size and the number of handles of the node's tree. |
| `live_count`, `condemned_count` | How many nodes are alive, and how many are waiting to be freed. |

`release`, `cut`, `graft` and `swap` return `Abandoned { root, size }` if they condemned a tree, and otherwise none. None of them can condemn two.

`add`, `cut` and `graft` fail with a `Refusal`: `:gone` for a condemned node, `:cycle` for a graft beneath the node itself or its descendant, and `:beside_root` for a sibling of a root.

## Swapping
`forest.swap(duty, standby)` gives each node the parent that the other had, and the other's position among its siblings. They may be neighbors, or in different trees, and either may be named first. Ids and values don't change, and no other node moves. Swapping a child with itself changes nothing.

Handles go along with their branches. So if a tree's only handles were in the branch that it gives up, and the branch that it gets has none, it's condemned and reported, with that new branch in it.

A swap is refused as `:gone` if either node is condemned, then as `:beside_root` if either is a root, even with itself, and then as `:cycle` if one is the other's descendant.

## Undo and redo
A `History` remembers edits in steps, and keeps alive whatever it would need to undo or redo them. A forest may have several, say one for each document.

```stet
import gas/treecount { Forest, History }

fn main() {
  var forest = Forest<Text>.new()
  document = forest.plant("station")
  var history = History.new(forest, 100)
  {
    (pipe, _) = history.add(edit forest, "pipe", :last_in(document.node))
    _ = history.add(edit forest, "valve", :last_in(pipe))
    history.end_step()

    _ = history.cut(edit forest, pipe)  // The history keeps the pipe and its valve alive.
    if history.undo(edit forest) is some(nodes) {
      for node in nodes { Console.print("redraw the {forest.get(node) else "?"}") }  // pipe
    }

    _ = history.redo(edit forest)
  } catch e { Console.print("refused: {e}") }

  for tree in history.close(edit forest) { Console.print("{tree.size} nodes abandoned") }  // 2
  _ = forest.release(document)
}
```

| Call | What it does |
|-|-|
| `History.new(forest, limit)` | Starts a history of up to `limit` steps, which must be one or more. |
| `add(edit forest, value, place)`, `cut(edit forest, node)`, `graft(edit forest, node, place)` | Make and remember an edit, with the forest's own places and refusals. |
| `swap(edit forest, first, second)` | Makes a swap, with the forest's own refusals, and remembers it as a graft of `first` and then one of `second`, even if they're neighbors. So redo returns them in that order, and undo in the opposite one. |
| `replace(edit forest, node, value)` | Gives a node a new value, and keeps the old one, which needn't be copyable. A condemned node is refused as `:gone`. |
| `end_step()` | Ends the step. Edits join one step until this is called, or it's undone or skipped. |
| `undo(edit forest)` | Takes back the latest step, last edit first. Returns the edits' nodes in that order, or none if there's no step. |
| `redo(edit forest)` | Repeats the step last undone, first edit first, and returns the same way. |
| `skip(edit forest)` | Forgets the step that undo would take next, and leaves its edits in place. |
| `undo_count()`, `redo_count()` | How many steps there are to undo, counting an unended one, and to redo. |
| `clear(edit forest)`, `close(edit forest)` | Forget every step. Like a handle, a history can't be copied or dropped, so it has to be closed. |

While an edit is remembered, the history holds its node, and for an add, cut or graft that node's parents before and after. So undo and redo condemn nothing. Undoing an add leaves the node a root, and redo brings back the same id.

Undoing or redoing a replacement swaps the kept value with whatever the node has now, and is never out of date. **So it overrides any later change to that value,** whether through `get` or through another history. The history then keeps the changed value instead, and drops it when the step is forgotten. If two histories replace one value and then undo in the same order, it ends up as the first replacement, and not the original.

A step's first edit forgets all the steps to redo, and the oldest step if the limit would be passed. An edit that's refused, or that leaves its node where it was, records nothing and forgets nothing. Each edit, `skip`, `clear` and `close` return a list of `Abandoned`, with the trees that their forgetting condemned in the order that they'll be freed. `add` returns its node and that list. A call frees one batch, however many trees it condemns.

You can still edit the forest directly, or through other histories. A node goes back just after the sibling that it followed when it left, or first if it followed none or that sibling is no longer in that parent. `undo` and `redo` fail with `OutOfDate` if, when an add, cut or graft's turn comes, its node no longer has the parent, or lack of one, that the edit or its undoing gave it, or moving it would make a cycle. `undo` also fails if, when an add's turn comes, its node has any child, however that got there. `OutOfDate<T> { node }` names the node of the first edit whose turn failed. Nothing changes then, and the step can be tried again.

Only the undoing of an add has that protection. Undoing a graft or redoing a cut moves the branch as it is by then, with whatever has been put in it since. So it can take those nodes out of your document, and if nothing else holds them, they're condemned when the step is forgotten.

### Skipping a step
A step that's out of date blocks all the older ones. Either put the named node right and try again, or skip the step:

```stet
import gas/treecount { Forest, History }

fn undo_or_skip(edit history: History<Text>, edit forest: Forest<Text>) {
  _ = history.undo(edit forest) catch e {
    Console.print("skipping a step, as the {forest.get(e.node) else "?"} has been edited since")
    for tree in history.skip(edit forest) { Console.print("{tree.size} nodes abandoned") }
    return
  }
}
```

`skip` works whether or not the step is out of date. It forgets that step alone, so its edits stay as if they had been direct, and whatever only it was holding is condemned. The steps to redo stay, and the next edit starts a new step. With no step to undo, it reports nothing and changes nothing.

## Freeing
Each call that condemns a tree or adds a node also frees up to `batch` condemned nodes, oldest tree first. So a small branch normally goes at once, and adding nodes reuses the rest. To finish sooner, call `free` when you're idle. To be handed the value that each node has when it's freed, use a batch of 0 and call `free_next`.

That's the only call that hands a value back, and it doesn't show every value. A value is dropped without being handed back when:
- Its node is freed by `free`, or in another call's batch.
- A history forgets a replacement, because of a later edit, `skip`, `clear` or `close`. That drops the value that it was keeping, whatever the batch: the old one, or the new one if the replacement was undone.
- The `add` or `replace` that it was given to is refused, even if it can't be copied.
- You write another over it through `get`.
- The forest is dropped with it still inside, or a task is stopped while it owns the forest or the history that has it.

A value's own cleanup still runs in each of those cases. So if a value stands for something that has to be given back, such as an open file, give its type a `cleanup`, and don't rely on `free_next`.

The forest keeps a freed node's own memory for reuse, and never shrinks. It puts new nodes near their neighbors, in groups of 16 slots, so it may grow while some slots are empty, but not while more than one group in 32 is at least half empty.

## Stopped tasks
Any task that's stopped loses the handles and the histories that it owns. If their forest is shared and so outlives the task, the trees that they held stay alive for good. A panic stops a task, and so does passing its limit on CPU time or on memory (`cpu` and `memory` in `tasks.Limits`), or on how long it may run once it's canceled (`stop_after_cancel`). A server's requests have limits on CPU time and memory by default, so code that never panics can leak too.

To avoid that, never let a request own a handle or a history:
- Keep them in the shared value, beside the forest, and make each edit in one of that value's methods, which a limit doesn't interrupt. Give requests only `Node` ids, or keys of your own.
- If a tree should go when its request ends, have the request wrap its key, as soon as it has it, in a value such as `unique type Lease { key: Int } cleanup Documents.close(key)`. A cleanup runs even after a stop, and may run twice, so let `close` ignore a key that it no longer has.

`Keeper` in tests/stops.tests does both.

## Speed
Each tree's Euler tour is a linked list in chunks of up to 128 nodes (tours.stet), under a B-tree with running totals (chunks.stet). `add`, `hold`, `release`, `cut`, `graft` and `swap` take O(log n) steps whatever the tree's shape, apart from their batch, from growing the forest's lists, and from an occasional search for empty slots (vacancies.stet). Following a link takes constant time, or O(log n) while condemned nodes are waiting.

test/day.stet runs a diagram editor's working day, with 1.5 million nodes, five million edits and 22 million nodes redrawn. On one core of an AMD EPYC a day takes about 1.4 s and 85 MB, including the editor's own work. To time three days: `stet build test/day.stet -o tmp/day && tmp/day 3`.

These are times for randomly chosen nodes on the same machine, over bushy, deep, flat and chain-shaped trees. To measure your own machine: `stet build test/large.stet -o tmp/large && tmp/large 1000000`.

| Nodes in the tree | 10,000 | 1,000,000 | 30,000,000 |
|-|-|-|-|
| Add a node | 20 to 50 ns | 25 to 320 ns | 25 to 570 ns |
| Hold and release | 10 ns | 130 to 180 ns | 270 to 360 ns |
| Hold, cut, graft back and release | 0.06 to 1 µs | 0.5 to 2.2 µs | 0.7 to 3.3 µs |
| Graft to a random place | 0.2 µs | 0.4 to 2 µs | 0.6 to 3.2 µs |
| Free a batch of 64 | 0.6 µs | 4 to 6 µs | 1 to 4 µs |

A swap takes about as long as two grafts, whatever the size of its branches or the number of siblings. In a history it counts as two edits.

Undoing or redoing an edit takes about as long as a graft, whatever the size of its branch or the history's limit. Making it through a history and later forgetting it takes up to twice that, and skipping costs the same as any forgetting. A refused step takes up to twice as long as one that goes through, since it's put back.

With an Int as its value, a node takes about 45 bytes in a large tree, and about 70 if it's alone.

## What's proved, and what's tested
These are proved of the real code, down to the links, the B-tree's totals and the reuse of slots. The claims are in treecount.stet and history.stet, the words that they use are in rules.stet, and the reasoning is in proofs/.

Of a forest and its own calls:
- **A node is alive exactly when its tree has a held node,** where a tree is what the parent links say. A live node has its value, which only a write through `get` or a history's replacement can change.
- **`release`, `cut`, `graft` and `swap` condemn exactly the nodes that are left with no held node in their tree.** The report has their root and their number, and is none if there aren't any.
- **A graft is refused as a `:cycle` exactly when the new parent would be the node itself or its descendant,** unless `:gone` or `:beside_root` applies first. `add`, `cut`, `graft` and `swap` are refused when this page says, and never otherwise. A refused call leaves the forest as it was.
- `add`, `cut` and `graft` give their node the parent that was asked for, and no other live node's parent changes. Only `plant`, `hold` and `release` change a node's handles, each by one.
- **After a `swap`, each of the two nodes has the parent and the position among siblings that the other had, and every other node keeps its own.** This covers the nodes that are still alive.
- **A condemned node never comes back, and no id is given out twice.**
- **`live_count` and `condemned_count` are the nodes that the forest really has.** A call that adds a node or condemns a tree frees one batch, and `free` frees its limit, or all that's waiting if that's less. Only condemned nodes are freed, and none twice.
- `is_alive`, `get`, `parent`, `contains` and `tree_of` give the right answers. `previous_sibling` follows the order that the siblings are in now. `first_child` finds a child if there is one. Whatever it or the other links return is a live child or sibling of the node.

Of a history:
- **It holds just the nodes and parents that its remembered edits name, so a forgotten edit keeps nothing alive.** Clearing and closing give up all of them.
- **Undo and redo condemn nothing and free nothing.**
- **A step is undone or redone whole, or not at all, as far as parents and values go.** Its nodes get the parents and values that the history has remembered for them, and other nodes keep theirs. If it's refused, every node keeps them. That the history remembered the right ones is only tested.
- **An undo never goes through if, when an add's turn comes, its node has a child.** So undoing an add takes no other node along. That the history remembers which of its edits were adds is only tested.
- **`skip` forgets just the step that undo would take next, and every node that's still alive keeps its parent, its order among siblings and its value.** The steps to redo stay, and the next edit starts a new one. With no step to undo, it changes nothing.
- Its edits are refused exactly when the forest's are, or for `replace` when the node is condemned. A refused edit leaves the forest and the history as they were.
- It never has more steps than its limit, or an empty one, and a step's first edit leaves none to redo.
- A call that adds a node or condemns any trees frees one batch, and the sizes in its reports add up to the nodes that it condemned. In each call but `add`, every report names a different node that the call has just condemned.

The proofs stop here:
- They cover calls that return, and don't rule out a panic or an endless loop. Indexes and sums are checked at run time, as are a few facts of the structure, such as that a block never loses its last item. A forest panics if it needs more than 2^31 nodes, or if it's given a handle to release that it has no count for. A history panics if a refused step can't be put back, which no test has seen.
- They're about one forest, and the handles that it has counted. The compiler keeps a program from copying or forging a handle or a history, and from losing one unless its task is stopped. test/misuse.sh checks that.
- They're checked for forests of Ints. The code does nothing with a value but move it or drop it.

These are only tested:
- The order of siblings after any call but `skip` and the forest's own `swap`. That includes where `add`, `graft`, undo and redo put a node among its siblings, and that a refused undo or redo leaves them in order.
- That `children`, `first_child`, `last_child` and `next_sibling` follow that order and miss none.
- The order in which nodes are freed, and that a value's cleanup runs then, or whenever else it's dropped.
- What a stopped task loses, and that keeping its handles and histories in the shared value avoids the leak.
- That another forest's ids, handles and histories are turned away.
- That a history's `add`, `cut`, `graft` and `swap` put their nodes where they were asked to, and that its edits, `clear` and `close` move nothing else.
- That undo and redo give back exactly the trees that there were.
- That undo and redo are refused just when the step is out of date, which node they name, and that it can then be tried again.
- Which grafts a history leaves out as moving nothing, which steps an edit forgets, and the root, size and order of each of its reports.
- That calls stay quick and memory is reused: that the B-tree stays balanced, that chunks keep their sizes, and that no slot, chunk or block is lost.

The forest and its histories are compared with a plain collector that counts nothing (tests/), the tours, their chunks and the empty slots are compared with plain lists, and test/large.stet runs trees of a million nodes. test/day.stet checks that a whole day's answers are the same as before the package was tuned.
