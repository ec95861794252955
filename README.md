# treecount
This package manages the memory of documents that are trees, such as the diagrams in an editor. Their nodes point to their parents, children and siblings, so ordinary reference counts would never reach zero. Instead, it keeps one count for each whole tree. While you hold any node of a tree, all of it stays alive. When you hold none, the package tells you at once, and frees the tree a little at a time. It also has undo and redo.

## Getting started
Add it to a program with `stet add DIR gas/treecount`, where DIR is this folder, and put `may use Random` below its entry in package.stet.

```stet
import gas/treecount { Forest }

fn main() {
  var forest = Forest<Text>.new()
  document = forest.plant("station")  // This handle keeps the tree alive.
  {
    pipe = forest.add("pipe", :last_in(document.node))
    _ = forest.add("valve", :last_in(pipe))
    if forest.cut(pipe) is some(tree) { Console.print("{tree.size} nodes abandoned") }
  } catch e { Console.print("refused: {e}") }

  _ = forest.release(document)  // This frees the station.
}
```

This prints `2 nodes abandoned`, since nothing holds the pipe or its valve once they're cut off. For a longer example, run `stet run demo/main.stet`.

- A `Forest` owns the nodes of any number of trees. To move branches between documents, keep them in one forest.
- A `Node` is an id that you can copy, compare, store and use as a key. It keeps nothing alive.
- A `Handle` holds the node `handle.node`, and so keeps its current tree alive. A program that loses a handle, releases one twice or stores one in a node's value doesn't compile. So a function that owns one has to catch failures, as above, or leave the edits to a function that doesn't own it.
- A tree that's left with no handle is *condemned*. It can't come back, and its ids find nothing. The call that condemns it returns a report, `Abandoned { root, size }`.
- A call that condemns a tree or adds a node also frees a *batch* of condemned nodes, oldest tree first. So a small branch normally goes at once, and a large one causes no pause.

## Editing a forest
| Call | What it does |
|-|-|
| `Forest<T>.new(batch = 64)` | Makes an empty forest whose nodes each have a value of type T. |
| `Forest<T>.seeded(seed, batch = 64)` | Does the same without using Random. Give each forest its own seed. |
| `plant(value)` | Starts a tree of one node, and returns a handle to it. |
| `add(value, place)` | Adds a node at `:first_in(parent)`, `:last_in(parent)`, `:before(sibling)` or `:after(sibling)`. |
| `hold(node)` | Returns a new handle, or none if the node is condemned. |
| `release(handle)` | Gives a handle up. |
| `cut(node)` | Makes a node's branch a tree of its own. |
| `graft(node, place)` | Moves a node's branch, within its tree or to another. |
| `swap(first, second)` | Puts each node, with its branch, exactly where the other was. They may be neighbors, or in different trees. |
| `free(limit)` | Frees up to `limit` condemned nodes, say when you're idle, and returns how many. |
| `free_next()` | Frees one, and returns its id and its value. |
| `get(node)` | Returns the value, which you can change in place. |
| `parent`, `first_child`, `last_child`, `previous_sibling`, `next_sibling`, `children` | Follow a node's links. |
| `is_alive(node)`, `contains(node, other)` | Say whether a node is alive, and whether `other` is in its branch. |
| `tree_of(node)` | Returns the root, the size and the number of handles of the node's tree. |
| `live_count`, `condemned_count` | Count the nodes that are alive, and those that are waiting to be freed. |

`release`, `cut`, `graft` and `swap` each condemn at most one tree, and return its report or none.

An edit that can't be made changes nothing, and fails with the first `Refusal` that applies:
1. `:gone` means that a node is condemned.
2. `:beside_root` means that a root would get a sibling or be swapped, even with itself. Swapping a child with itself succeeds, and changes nothing.
3. `:cycle` means that a node would go beneath itself or its descendant, or be swapped with its descendant.

## Undo and redo
A `History` remembers edits in groups called *steps*, and keeps alive whatever it would need to undo or redo them. A forest may have several histories, say one for each document.

```stet
import gas/treecount { Forest, History }

fn main() {
  var forest = Forest<Text>.new()
  document = forest.plant("station")
  var history = History.new(forest, 100)
  {
    (pipe, _) = history.add(edit forest, "pipe", :last_in(document.node))
    _ = history.add(edit forest, "valve", :last_in(pipe))
    history.end_step()

    _ = history.cut(edit forest, pipe)  // The history keeps the pipe and its valve alive.
    history.end_step()
    if history.undo(edit forest) is some(nodes) {
      for node in nodes { Console.print("redraw the {forest.get(node) else "?"}") }
    }

    _ = history.redo(edit forest)
  } catch e { Console.print("refused: {e}") }

  for tree in history.close(edit forest) { Console.print("{tree.size} nodes abandoned") }
  _ = forest.release(document)
}
```

This prints `redraw the pipe`, and then `2 nodes abandoned`.

| Call | What it does |
|-|-|
| `History.new(forest, limit)` | Starts a history of up to `limit` steps, which must be one or more. |
| `add`, `cut`, `graft`, `swap` | Take `edit forest` and then the forest's own arguments, and make and remember that edit. |
| `replace(edit forest, node, value)` | Gives a node a new value, and keeps the old one, which needn't be copyable. |
| `end_step()` | Ends the step. Edits join one step until this is called, or the step is undone or forgotten. |
| `undo(edit forest)` | Takes back the latest step, last edit first. Returns the edits' nodes in that order, or none if there's no step. |
| `redo(edit forest)` | Repeats the step last undone, first edit first, and returns its nodes in the same way. |
| `skip(edit forest)` | Forgets the step that undo would take next, if there is one, and leaves its edits in place. |
| `undo_count()`, `redo_count()` | Count the steps to undo, including an unended one, and to redo. |
| `clear(edit forest)`, `close(edit forest)` | Forget every step. A history can't be copied or dropped, so it has to be closed. |

**The limit counts steps, not edits, so a step that's never ended grows without bound.** Call `end_step` after each of the user's actions.

A step's first edit forgets all the steps to redo, and the oldest step if the limit would be passed. Forgetting can condemn several trees. So each edit, `skip`, `clear` and `close` return a list of reports, in the order that the trees will be freed, and `add` returns its node too. The call still frees just one batch.

## Fine print
### Swaps can condemn a branch of an open document
Handles go along with their branches. If a tree's only handles were in the branch that it gives up, and the branch that it gets has none, it's condemned with that new branch in it.

### What a history remembers
It holds each remembered edit's node, and for an add, cut or graft that node's parents before and after. Undoing an add leaves the node a root, and redo brings back the same id. A swap counts as a graft of `first` and then one of `second`, even if they're neighbors. An edit that's refused, or that leaves its node where it was, records nothing and forgets nothing.

### Edits from outside a history
You can still edit the forest directly, or through other histories. Undo and redo put a node back just after the sibling that it followed when it left, or first if it followed none or that sibling is no longer in that parent.

They fail with `OutOfDate<T> { node }`, naming the node of the first edit that fails, if any of these is so when an edit's turn comes:
- A moved node no longer has the parent, or lack of one, that the edit or its undoing gave it.
- Moving it would make a cycle.
- An add is being undone, and its node has any child, however that got there.

Nothing changes then, but the step blocks all the older ones. Either put the named node right and try again, or call `skip`, which works on any step. A skipped step's edits stay as if they had been direct, and whatever only it was holding is condemned. The steps to redo stay.

These two cases aren't refused, and can lose work:
- **Undoing a graft or redoing a cut moves the branch with whatever has been put in it since.** So it can take those nodes out of your document, and if nothing else holds them, they're condemned when the step is forgotten.
- **Undoing or redoing a replacement overrides any later change to that value,** whether through `get` or another history. The history keeps the changed value instead, and drops it when the step is forgotten. If two histories replace one value and then undo in the same order, it ends up as the first replacement, and not the original.

### Values that are dropped unseen
To be handed each node's value as it's freed, use a batch of 0 and call `free_next`. No other call hands a value back, so one is dropped unseen when:
- Its node is freed by `free`, or in another call's batch.
- A history forgets a replacement. Whatever the batch, that drops the old value, or the new one if the replacement was undone.
- The `add` or `replace` that it was given to is refused, even if it can't be copied.
- You write another over it through `get`.
- The forest is dropped with it still inside, or a task is stopped while it owns the forest or the history that has it.

A value's own cleanup still runs. So if a value stands for something that has to be given back, such as an open file, give its type a `cleanup`, and don't rely on `free_next`.

### Stopped tasks
A task that's stopped loses the handles and histories that it owns. If their forest is shared and outlives the task, their trees stay alive for good. A panic stops a task, and so does passing its limit on CPU time or memory (`tasks.Limits`), or on running after it's canceled (`stop_after_cancel`). A server's requests have the first two limits by default, so code that never panics can leak too.

To avoid that, never let a request own a handle or a history. `Keeper` in tests/stops.tests shows how:
- Keep them in the shared value, beside the forest, and make each edit in one of that value's methods, which a limit doesn't interrupt. Give requests only ids, or keys of your own.
- If a tree should go when its request ends, have the request wrap its key at once in a value such as `unique type Lease { key: Int } cleanup Documents.close(key)`. A cleanup runs even after a stop, and may run twice, so let `close` ignore a key that it no longer has.

### Mixing up two forests
An id finds nothing in another forest, and releasing a handle there is a panic. Each forest numbers its nodes from a random start, so such a mistake has about one chance in a billion of being missed, even between different seeds. If it is missed, the call acts on some other node, and a release can condemn a tree that's held.

Forests with the same seed accept each other's ids and handles. In a test that has parameters, the runner chooses the random numbers, and often gives two calls of `Forest.new()` the same start. So there, use `Forest<Text>.seeded(1)` and `Forest<Text>.seeded(2)`.

### Speed and memory
Each tree's walking order is a list in chunks (tours.stet), under a B-tree with running totals (chunks.stet). So `add`, `hold`, `release`, `cut`, `graft` and `swap` take O(log n) time whatever the tree's shape, apart from their batch, growing the forest's lists, and an occasional search for empty slots (vacancies.stet). Following a link takes constant time, or O(log n) while condemned nodes are waiting.

These times are for random nodes in trees of four shapes, on one core of an AMD EPYC. To measure your own machine, run `stet build test/large.stet -o tmp/large && tmp/large 1000000`.

| Nodes in the tree | 10,000 | 1,000,000 | 30,000,000 |
|-|-|-|-|
| Add a node | 20 to 50 ns | 25 to 320 ns | 25 to 570 ns |
| Hold and release | 10 ns | 130 to 180 ns | 270 to 360 ns |
| Hold, cut, graft back and release | 0.06 to 1 µs | 0.5 to 2.2 µs | 0.7 to 3.3 µs |
| Graft to a random place | 0.2 µs | 0.4 to 2 µs | 0.6 to 3.2 µs |
| Free a batch of 64 | 0.6 µs | 4 to 6 µs | 1 to 4 µs |

A swap takes about as long as two grafts, and undoing or redoing an edit about as long as one, whatever the size of the branch or the history's limit. Making an edit through a history and later forgetting it takes up to twice that. A refused step takes up to twice as long as one that goes through. test/day.stet runs an editor's day of five million edits on 1.5 million nodes, in about 1.4 s and 85 MB.

With an Int as its value, a node takes about 45 bytes in a large tree, and about 70 if it's alone. A forest reuses freed nodes' memory, and never shrinks. It keeps neighbors together in groups of 16 slots, so it may grow while some are empty, but not while more than one group in 32 is at least half empty.

## What's proved, and what's only tested
The proofs are of the real code, down to the links and the reuse of memory. The claims are in treecount.stet and history.stet, their words are defined in rules.stet, and the reasoning is in proofs/.

These are proved of a forest and its own calls:
- **A node is alive exactly when its tree has a held node,** where a tree is what the parent links say. Only a write through `get` or a history's replacement can change its value.
- **`release`, `cut`, `graft` and `swap` condemn exactly the nodes that are left with no held node in their tree,** and report their root and their number.
- **Edits are refused exactly when this page says, and a refused edit changes nothing.** So no node ever goes beneath itself.
- `add`, `cut` and `graft` give their node the parent that was asked for, and no other live node's parent changes. After a `swap`, each of the two nodes has the other's parent and position, and every other node keeps its own, if they're still alive.
- Only `plant`, `hold` and `release` change a node's handles, each by one.
- A condemned node never comes back, and no id is given out twice.
- The two counts are right. A call that adds a node or condemns a tree frees one batch, and `free` frees its limit, or all that's waiting if that's less. Only condemned nodes are freed, and none twice.
- `is_alive`, `get`, `parent`, `previous_sibling`, `contains` and `tree_of` give the right answers, and `first_child` finds a child if there is one. It and the other links return only live children or siblings of the node.

These are proved of a history:
- **It holds just the nodes and parents that its remembered edits name,** so a forgotten edit keeps nothing alive.
- **Undo and redo condemn nothing and free nothing.**
- **A step is undone or redone whole or not at all, as far as parents and values go.** Its nodes get those that the history remembered, and other nodes keep theirs. That it remembered the right ones is only tested.
- An add is never undone while its node has a child. That the history remembers which edits were adds is only tested.
- `skip` forgets just one step, keeps the steps to redo, and makes the next edit start a new one. Every node that's still alive keeps its parent, its order among siblings and its value.
- Its edits are refused exactly when the forest's are, or for `replace` when the node is condemned, and then they change nothing.
- It never has more steps than its limit, or an empty one, and a step's first edit leaves none to redo.
- A call that adds a node or condemns any trees frees one batch. Each report names a different node that the call has just condemned, and their sizes add up to all that it condemned.

The proofs have these limits:
- They cover calls that return, and don't rule out a panic or an endless loop. Indexes, sums and a few facts of the structure are checked at run time. A forest panics if it needs more than 2^31 nodes, or is given a handle that it has no count for. A history panics if a refused step can't be put back, which no test has seen.
- They're about one forest, and the handles that it has counted. test/misuse.sh checks that a program which copies, forges or drops a handle, or copies or drops a history, doesn't compile.
- They're checked for forests of Ints. The code does nothing with a value but move it or drop it.

These are only tested, mostly against a plain model in tests/ and on a million nodes in test/:
- Siblings are in the right order after any call but `skip` and the forest's own `swap`, including a refused undo or redo. `children`, `first_child`, `last_child` and `next_sibling` follow that order and miss none.
- Nodes are freed in the right order, and a value's cleanup runs whenever it's dropped.
- A stopped task loses what this page says, and the advice above avoids the leak.
- Another forest's ids, handles and histories are turned away.
- A history's edits put their nodes where they were asked to, and they, `clear` and `close` move nothing else.
- Undo and redo give back exactly the trees that there were. They're refused just when the step is out of date, name the right node, and can then be tried again.
- A history leaves out just the grafts that move nothing, and forgets the right steps. Each of its reports has the right root, size and order.
- Calls stay quick, the B-tree stays balanced, and no memory is lost.
