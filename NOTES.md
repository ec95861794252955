# Notes

## Open questions about the spec
- **"Immediately", or "in bounded batches"?** The spec says both of freeing. Here a tree is condemned and reported by the very call that abandons it, and that call frees one batch. So a small branch is freed at once, unless older trees are still waiting, and a large one takes further calls.
- **What does grafting a node that already has a parent do?** The spec doesn't say. Here it moves the branch in one step, so the branch needs no handle on the way. The part left behind is judged as it is after a cut.
- **May the package ask for `Random`?** Two forests that were built by the same calls are equal values, so only a port can tell their handles apart, as rule 1 needs. `Forest.new` therefore draws one random number, and a program that calls it has to grant `may use Random`. `Forest.seeded` needs no grant, and leaves it to the caller to give each forest its own seed.
- **Are odds of one in a billion enough against mixing up forests?** Different seeds can give the same ids, as 1878 and 30576 do. Releasing one's handle in the other then condemns a held tree, with no panic. A 64-bit mark of its forest in each `Node` would tell all seeds apart, but would double its size.
- **Should a panic give up the handles that its task owned?** Here it doesn't, since a handle can't reach its forest by itself. So if the forest is shared and outlives the task, those trees are never condemned. The alternative is a handle that releases itself through a port, which every caller would have to provide, and which would need some other way to report a tree.

## Rules that must always hold
1. While I hold any node, no node of its current tree is condemned or freed.
2. A tree with no held node is condemned by the call that left it so, and is reported exactly once. That goes for a detached branch and for the part left behind.
3. A graft of a node beneath itself or its own descendant is refused, and a refused call changes nothing.
4. A condemned node never comes back, and its id never finds another node.
5. No call frees more nodes than its batch allows, and each condemned node is freed exactly once.
6. Holding, releasing, cutting and grafting stay quick, however large or deep the tree is.

## Other rules
- Cutting a root succeeds and changes nothing. So does grafting a child just before or after itself.
- If several refusals apply, `:gone` comes first, then `:beside_root`, and then `:cycle`.
- In another forest, an id is refused as `:gone`.
- A refused `add` drops the value that it was given, and frees no batch.
- Dropping a forest drops all of its values at once, alive or condemned, and reports nothing.
- A tree's nodes are freed in document order, with parents before children.
- The root in a report is already condemned, so it serves as a key into the caller's own tables, and `get` finds nothing for it.
