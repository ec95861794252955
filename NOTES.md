# Notes

## Open questions about the spec
None.

## Rules that must always hold
1. While I hold any node, no node of its current tree is condemned or freed.
2. A tree with no held node is condemned by the call that left it so, and is reported exactly once. That goes for a detached branch and for the part left behind.
3. A graft of a node beneath itself or its own descendant is refused, and so is a swap with its descendant. A refused call changes nothing.
4. A condemned node never comes back, and its id never finds another node.
5. No call frees more nodes than its batch allows, and each condemned node is freed exactly once.
6. Holding, releasing, cutting and grafting stay quick, however large or deep the tree is.
7. If nothing else has edited them, undo gives me back exactly the trees that I had before the step, with the same ids, values and order of siblings. Redo gives me exactly those after it.
8. A step is undone or redone whole, or nothing changes. Undo and redo condemn nothing.
9. A history holds just the nodes of the edits that it remembers, and for an add, cut or graft their parents before and after. A forgotten edit keeps nothing alive.
10. Recording, undoing, redoing and forgetting cost about a graft for each edit, whatever the size of the branch or the limit.
11. After a swap, each of my two nodes is exactly where the other was. Every other node has the parent and the position that it had.
12. A swap takes about as long as two grafts, whatever the size of the branches or the number of siblings.
13. Undoing an add takes no other node out of my document.
14. Skipping forgets just one step, which then keeps nothing alive. Every node that's still alive keeps its place and its value.

## Other rules
- A graft moves a child in one step, so the branch needs no handle on the way.
- Cutting a root succeeds and changes nothing. So does grafting a child just before or after itself.
- A swap is one change, and its trees are judged only when both branches have moved. Handles go with their branches, so a direct swap can condemn one tree, along with the branch that has just joined it.
- Swapping a child with its own descendant is refused as `:cycle`. With a root it's `:beside_root`, even in a swap with itself.
- If several refusals apply, `:gone` comes first, then `:beside_root`, and then `:cycle`.
- In another forest, an id is refused as `:gone`.
- A refused `add` frees no batch.
- Dropping a forest drops all of its values at once, alive or condemned, and reports nothing.
- A tree's nodes are freed in document order, with parents before children.
- The root in a report is already condemned, so it serves as a key into the caller's own tables, and `get` finds nothing for it.
- A history belongs to the forest that it was started for. Using it with another is a panic, and so is a limit below 1.
- An edit is made before it forgets anything, so it can use a node that only the forgotten steps were holding.
- A history remembers a swap as two grafts, even of neighbors: the first node to just after the second, and then the second to where the first was. Both are made before anything is forgotten.
- A refused undo or redo names its node in the field `node` of `OutOfDate`, and not in its message. That's the edit's own node, even if what's in the way is its child or its old parent.
- A refused undo doesn't end an unended step, and nor does a redo that finds no step.
- Undo and redo list a node once for each of its edits, and free no batch.
- Each undo or redo notes afresh which sibling its node followed, for the way back. A refused one doesn't.
- Replacing a value with an equal one is still an edit.
- `tree_of` counts a history's holds as handles: one for each remembered edit's node, and one for each of its two parents, even if they're the same node.
