# Notes

## Open questions about the spec
None.

## Rules that must always hold
1. While I hold any node, no node of its current tree is condemned or freed.
2. A tree with no held node is condemned by the call that left it so, and is reported exactly once. That goes for a detached branch and for the part left behind.
3. A graft of a node beneath itself or its own descendant is refused, and so is a swap with its descendant.
4. A refused call changes nothing, so a step is undone or redone whole or not at all.
5. A condemned node never comes back, and its id never finds another node.
6. No call frees more nodes than its batch allows, and each condemned node is freed exactly once.
7. Holding, releasing, cutting and grafting stay quick, however large or deep the tree or the branch is, and however many siblings there are. A swap takes about as long as two grafts. Recording, undoing, redoing and forgetting cost about a graft for each edit, whatever the history's limit.
8. After a swap, each of my two nodes is exactly where the other was. Every other node has the parent and the position that it had.
9. If nothing else has edited them, undo gives me back exactly the trees that I had before the step, with the same ids, values and order of siblings. Redo gives me exactly those after it.
10. Undo and redo condemn nothing, and undoing an add takes no other node out of my document.
11. A history holds just the nodes of the edits that it remembers, and for an add, cut or graft their parents before and after. A forgotten edit keeps nothing alive.
12. Skipping forgets just one step. Every node that's still alive keeps its place and its value.

## Other rules
- A graft moves a child in one go, so the branch needs no handle on the way.
- Cutting a root succeeds, and so does grafting a child just before or after itself. Neither moves anything.
- In another forest, an id is refused as `:gone`.
- Dropping a forest drops all of its values at once, alive or condemned, and reports nothing.
- A tree's nodes are freed in document order, with parents before children.
- The root in a report is already condemned, so it serves as a key into the caller's own tables, and `get` finds nothing for it.
- Using a history with another forest than it was started for is a panic, and so is a limit below 1.
- An edit is made before it forgets anything, and so are both grafts of a swap. So it can use a node that only the forgotten steps were holding.
- The two grafts of a remembered swap take the first node to just after the second, and then the second to where the first was.
- `OutOfDate` names the edit's own node, even if what's in the way is its child or its old parent. Its message doesn't name the node.
- Undo and redo list a node once for each of its edits.
- Each undo or redo that goes through notes afresh which sibling its node followed, for the way back.
- Replacing a value with an equal one is still an edit.
- `tree_of` counts a history's holds as handles: one for each remembered edit's node, and one for each of its two parents, even if they're the same node.
