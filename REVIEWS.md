# Reviews

## 2027-01-09, at c093479
**No bug found.**

### What I tried
All of it was from a separate program that added the package with `stet add`.
- Random adds, holds, releases, cuts, grafts, swaps and frees against a new plain model, on five shapes of tree with 3,000 to 2 million nodes, and batches of 0, 1, 64 and 5,000. Links, refusals, reports, counts and the order of freeing all agreed. So did a copy with tiny chunks and blocks, which makes the B-tree deep.
- Up to 200,000 cuts, grafts and swaps through a history on those trees, all undone, redone and undone again. Each time the trees were as they had been.
- Swaps of large neighbors, of branches in two trees and of random siblings, on 200 to 20 million nodes. The slowest took 5 µs, and swapping neighbors or siblings took no longer than two grafts. A step of 500,000 swaps under one parent was undone in 0.5 s at most.
- Twelve types of value, including optionals, NaN, an empty record, a large array, one that can't be copied, one that holds ids, and a forest.
- Planting and releasing 2.2 billion times, which wears a slot out: the first id never came back. Replacing documents 500,000 times: memory stayed at about 20 MB.
- Sixteen ways to lose, forge or store a handle, none of which compiled. The README's examples and the demo print what they should.

### For the owner to decide
These all follow the README or the notes, so they aren't bugs, but each could hurt a user. S is a held root with the children A, B and C.
1. **Undoing an add can lose older nodes.** Add D through a history, directly graft A into D, and undo. The undo succeeds and takes A out of S along with D. The next edit through the history condemns both, with a report that names only D, and nothing can bring A back. Should that undo be refused as out of date?
2. **A direct swap can condemn a branch of a document that's still open.** T has the child X, and only X is held there. Swapping B and X condemns T with B in it, and the report names only T. Should a caller be expected to hold T first?
3. **`free_next` doesn't show every value,** though the README offers it "to see every value as it goes". With a batch of 0, replace A's value through a history, clear the history, and cut A. `free_next` returns the new value, and the old one has been dropped unseen. A caller that closes resources by what `free_next` returns would leak one. Should forgetting hand such values back?
4. **One out-of-date step blocks all the older ones.** Replace C's value, end the step, swap A and B through the history, and directly graft A into C. Each undo is now refused, so the replacement can't be reached. `OutOfDate` doesn't say which node to put back, and only `clear` drops the step on request, along with all the rest. Should it name the node, or should a caller be able to skip a step?

Two more gaps are as the README says, and the owner has already accepted them. Seeds 1878 and 30576 give the same ids, so releasing one forest's handle in the other condemns a held tree. And a task that panics while it owns a handle leaves that tree alive for good.

## 2027-01-09, at 8706fdd
**No bug found.** This review looked where the one above didn't, whose four questions still stand.

### What I tried
Unless it names the package's own tests or release, it was from a separate program that added the package with `stet add`.
- Up to three histories mixed with direct edits, in a release build, against a new model written from the tickets. That was about 4 million random calls on trees of 6 to 20,000 nodes, with limits from 1 to the largest Int, and in some runs about 65,535 handles to a node. Links, handles, reports and refusals all agreed, including the order of siblings after 110,000 undos and redos that were refused partway. Each value's cleanup ran in the call that it should have.
- Times as one thing changes: a history's limit from 1 to the largest Int, a value from 1 to 5 million items, a node's handles either side of 65,535, and empty slots bunched at one end of 10 million. Nothing was slow. The slowest of 40 million adds took 6 ms, and releasing that tree took 5 µs.
- An importer's `stet release` with a seeded forest and no grant, its `stet prove deps`, and a claim of its own about `add`. Ids work as keys when the value can't be copied or compared. The package passes `stet release --no-tests`, and its tests pass as JavaScript and as Wasm, apart from four that Wasm can't run.
- Four cores editing one locked forest, and a task that's canceled while it owns a handle. No tree was lost or left over.
- Thirty ways to drop or alter a handle or a history, or to change a count or empty a node, through containers, closures, ports, failures and `get`. None compiled.
- About 1,200 seeds that are negative, extreme or differ only in their high bits. Each gave different ids.

### For the owner to decide
The first two are cases that README.md's wording leaves out, and the rest follow it or the notes.
1. **A limit on CPU time or memory loses a handle too,** though the README says that only a panic can. Plant a tree in a shared forest from `tasks.isolated`, and pass its limit of 100 ms, or of 1 MB, before the release. The task is stopped with no panic, and the tree stays alive for good. A server's requests have a CPU limit by default, so code that never panics can still leak a document. Does the decision that a panic needn't give up handles cover this? If so, the README should name it.
2. **In a caller's test that has parameters, two forests can have the same ids.** Make two with `Forest.new()` in such a test, plant a node in each, and expect that one's id finds nothing in the other. A plain `stet test` fails, since the test runner chooses the random numbers, and gave both forests 4. The README's "one chance in a billion" doesn't hold there. Should it tell callers to use `seeded` in those tests?
3. **Undoing a replacement overrides later changes to the value, without being refused as out of date.** Replace "shut" with "half" through one history, and that with "open" through another. Undo the first and then the second, and the value is "half", though both edits are undone. Likewise, replace a value, write to it through `get`, undo, and make any new edit: what was written is gone for good. Should a caller be warned?
4. **A refused `add` or `replace` destroys the value that it was given.** Add a value that can't be copied, such as an open file, beside a root or under a node that has been condemned. Its cleanup runs, so the caller can't try another place. Only NOTES.md and the code's comments say so. Should a refusal hand the value back?
