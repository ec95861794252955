# Reviews

## 2027-01-09, at c093479
**No bug found.**

### What I tried
All of it was from a separate program that added the package with `stet add`.
- Random adds, holds, releases, cuts, grafts, swaps and frees against a new plain model, on five shapes of tree with 3,000 to 2 million nodes, and batches of 0, 1, 64 and 5,000. Links, refusals, reports, counts and the order of freeing all agreed. So did a copy with tiny chunks and blocks, which makes the B-tree deep.
- Up to 200,000 cuts, grafts and swaps through a history on those trees, all undone, redone and undone again. Each time the trees were as they had been.
- Swaps of large neighbors, of branches in two trees and of random siblings, on 200 to 20 million nodes. The slowest took 5 µs, and swapping neighbors or siblings took no longer than two grafts. A step of 500,000 swaps under one parent was undone in 0.5 s at most.
- Twelve types of value, including optionals, NaN, an empty record, a large array, one that can't be copied, one that holds ids, and a forest.
- Planting and releasing 2.2 billion times, which wears a slot out: the first id never came back. Replacing documents 500,000 times: memory stayed at about 20 MB.
- Sixteen ways to lose, forge or store a handle, none of which compiled. The README's examples and the demo print what they should.

### For the owner to decide
These all follow the README or the notes, so they aren't bugs, but each could hurt a user. S is a held root with the children A, B and C.
1. **Undoing an add can lose older nodes.** Add D through a history, directly graft A into D, and undo. The undo succeeds and takes A out of S along with D. The next edit through the history condemns both, with a report that names only D, and nothing can bring A back. Should that undo be refused as out of date?
2. **A direct swap can condemn a branch of a document that's still open.** T has the child X, and only X is held there. Swapping B and X condemns T with B in it, and the report names only T. Should a caller be expected to hold T first?
3. **`free_next` doesn't show every value,** though the README offers it "to see every value as it goes". With a batch of 0, replace A's value through a history, clear the history, and cut A. `free_next` returns the new value, and the old one has been dropped unseen. A caller that closes resources by what `free_next` returns would leak one. Should forgetting hand such values back?
4. **One out-of-date step blocks all the older ones.** Replace C's value, end the step, swap A and B through the history, and directly graft A into C. Each undo is now refused, so the replacement can't be reached. `OutOfDate` doesn't say which node to put back, and only `clear` drops the step on request, along with all the rest. Should it name the node, or should a caller be able to skip a step?

Two more gaps are as the README says, and the owner has already accepted them. Seeds 1878 and 30576 give the same ids, so releasing one forest's handle in the other condemns a held tree. And a task that panics while it owns a handle leaves that tree alive for good.
