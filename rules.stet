// The words that the forest's claims use, and the rules that hold of any forest at any time.
//
// The calls that read a forest claim to agree with these words, so each can be read as that call.

part of treecount

// Whether a node is still in its slot, alive or condemned.
spec fn Forest.stores(self, node: Node<T>) -> Bool {
  node.index < @tours.shape.size() and @tours.generation_of(node.index) == node.generation
}

// Whether it's too late for `plant` or `add` to return this id.
spec fn Forest.has_used(self, node: Node<T>) -> Bool {
  node.index < @tours.shape.size() and @tours.generation_of(node.index) >= node.generation
}

spec fn Forest.lives(self, node: Node<T>) -> Bool {
  @stores(node) and @tours.shape.is_kept(node.index)
}

spec fn Forest.value_of(self, node: Node<T>) -> T? {
  if @stores(node) { try @tours.payload_of(node.index) } else { none }
}

// The number of handles to this very node that haven't been released.
spec fn Forest.handles_to(self, node: Node<T>) -> Int {
  if @stores(node) { @tours.shape.handles(node.index) } else { 0 }
}

spec fn Forest.is_root(self, node: Node<T>) -> Bool {
  @lives(node) and @tours.shape.is_root(node.index)
}

spec fn Forest.is_parent(self, parent: Node<T>, child: Node<T>) -> Bool {
  @lives(parent) and @lives(child) and @tours.shape.is_child(child.index, parent.index)
}

spec fn Forest.is_childless(self, node: Node<T>) -> Bool {
  every child: Node<T> { not @is_parent(node, child) }
}

spec fn Forest.are_siblings(self, a: Node<T>, b: Node<T>) -> Bool {
  @lives(a) and @lives(b) and @tours.shape.are_siblings(a.index, b.index)
}

// Whether `sibling` is the previous sibling of `node`.
spec fn Forest.is_just_after(self, node: Node<T>, sibling: Node<T>) -> Bool {
  @lives(node) and @lives(sibling) and @tours.shape.is_just_after(node.index, sibling.index)
}

// Whether `node` is `top` or one of its descendants.
spec fn Forest.is_under(self, node: Node<T>, top: Node<T>) -> Bool {
  @lives(node) and @lives(top) and @tours.shape.contains(top.index, node.index)
}

spec fn Forest.is_one_tree(self, a: Node<T>, b: Node<T>) -> Bool {
  @lives(a) and @lives(b) and @tours.shape.tour(a.index) == @tours.shape.tour(b.index)
}

// Whether a node is the parent of whatever goes in a place.
spec fn Forest.is_parent_at(self, parent: Node<T>, place: Place<T>) -> Bool {
  match place {
    :first_in(node) | :last_in(node) => parent == node
    :before(sibling) | :after(sibling) => @is_parent(parent, sibling)
  }
}

// The reason, if any, why nothing can go in a place.
spec fn Forest.refusal_of(self, place: Place<T>) -> Refusal? {
  match place {
    :first_in(parent) | :last_in(parent) => if @lives(parent) { none } else { :gone }
    :before(sibling) | :after(sibling) => if not @lives(sibling) {
      :gone
    } else if @is_root(sibling) {
      :beside_root
    } else {
      none
    }
  }
}

// The reason, if any, why a node can't be grafted in a place.
spec fn Forest.refusal_of_graft(self, node: Node<T>, place: Place<T>) -> Refusal? {
  if not @lives(node) {
    :gone
  } else if @refusal_of(place) is some(refusal) {
    refusal
  } else if any parent: Node<T> { @is_parent_at(parent, place) and @is_under(parent, node) } {
    :cycle
  } else {
    none
  }
}

// The reason, if any, why two nodes can't be swapped.
spec fn Forest.refusal_of_swap(self, first: Node<T>, second: Node<T>) -> Refusal? {
  if not (@lives(first) and @lives(second)) {
    :gone
  } else if @is_root(first) or @is_root(second) {
    :beside_root
  } else if first != second and (@is_under(first, second) or @is_under(second, first)) {
    :cycle
  } else {
    none
  }
}

// The node whose place this one has after a swap.
spec fn Node.counterpart(self, first: Node<T>, second: Node<T>) -> Node<T> {
  if self == first { second } else if self == second { first } else { self }
}

// A node of the tree that this one would be in after a swap.
spec fn Forest.destination(self, node: Node<T>, first: Node<T>, second: Node<T>) -> Node<T> {
  if @is_under(node, first) { second } else if @is_under(node, second) { first } else { node }
}

spec fn Forest.would_be_one_tree(
  self,
  a: Node<T>,
  b: Node<T>,
  first: Node<T>,
  second: Node<T>,
) -> Bool {
  @is_one_tree(@destination(a, first, second), @destination(b, first, second))
}

// What a call has done

// Whether each id that had been used still has, and no condemned or freed node has come back.
spec fn Forest.revives_nothing(self, before: Forest<T>) -> Bool {
  every node: Node<T> {
    not before.has_used(node)
      or (@has_used(node)
        and (not @lives(node) or before.lives(node))
        and (not @stores(node) or before.stores(node)))
  }
}

// Whether each node still has its value, unless it has been freed.
spec fn Forest.keeps_values(self, before: Forest<T>) -> Bool {
  every node: Node<T> {
    not (before.stores(node) and @stores(node)) or identical(@value_of(node), before.value_of(node))
  }
}

// Whether one node has gained this many handles, and no other has gained or lost any.
spec fn Forest.adds_handles(self, before: Forest<T>, held: Node<T>, change: Int) -> Bool {
  every node: Node<T> {
    @handles_to(node) == before.handles_to(node) + if node == held { change } else { 0 }
  }
}

// Whether no node has been added or condemned, apart from any new one.
spec fn Forest.keeps_lives(self, before: Forest<T>, new: Node<T>?) -> Bool {
  every node: Node<T> { @lives(node) == (before.lives(node) or node == new) }
}

// Whether each live node has the parent that it had, apart from any that has moved.
spec fn Forest.keeps_parents(self, before: Forest<T>, moved: Node<T>?) -> Bool {
  every node: Node<T> {
    every parent: Node<T> {
      node == moved
        or not @lives(node)
        or @is_parent(parent, node) == before.is_parent(parent, node)
    }
  }
}

// Whether each live node was alive, and has the parent and follows the sibling that it did.
spec fn Forest.keeps_places(self, before: Forest<T>) -> Bool {
  every node: Node<T> {
    not @lives(node)
      or (before.lives(node) and every other: Node<T> {
        @is_parent(other, node) == before.is_parent(other, node)
          and @is_just_after(node, other) == before.is_just_after(node, other)
      })
  }
}

// Whether the report names the top of all the nodes that have just been condemned, or is none if
// there are none.
spec fn Forest.reports(self, report: Abandoned<T>?, before: Forest<T>) -> Bool {
  tree = report else return @keeps_lives(before, none)
  before.lives(tree.root) and not @lives(tree.root) and every node: Node<T> {
    @lives(node) or not before.lives(node) or before.is_under(node, tree.root)
  }
}

// Whether two nodes have each other's parents, and each other live node has the one that it had.
spec fn Forest.swaps_parents(self, before: Forest<T>, first: Node<T>, second: Node<T>) -> Bool {
  every node: Node<T> {
    every parent: Node<T> {
      not @lives(node)
        or @is_parent(parent, node) == before.is_parent(parent, node.counterpart(first, second))
    }
  }
}

// Whether the live siblings are in the order that they were, with two nodes in each other's places.
spec fn Forest.swaps_order(self, before: Forest<T>, first: Node<T>, second: Node<T>) -> Bool {
  every node: Node<T> {
    every sibling: Node<T> {
      (one, other) = (node.counterpart(first, second), sibling.counterpart(first, second))
      not @lives(node) or @is_just_after(node, sibling) == before.is_just_after(one, other)
    }
  }
}

// Whether the report names the root of just the nodes that a swap has condemned, or is none if
// there are none.
spec fn Forest.reports_swap(
  self,
  report: Abandoned<T>?,
  before: Forest<T>,
  first: Node<T>,
  second: Node<T>,
) -> Bool {
  tree = report else return @keeps_lives(before, none)
  before.is_root(tree.root) and every node: Node<T> {
    (before.lives(node) and not @lives(node))
      == before.would_be_one_tree(node, tree.root, first, second)
  }
}

// What a call has done to the counts

// Whether this many nodes have been added and condemned, and then up to `batch` have been freed.
// The words below differ in the numbers that they give it.
spec fn Forest.changes_counts(
  self,
  before: Forest<T>,
  added: Int,
  condemned: Int,
  batch: Int,
) -> Bool {
  @live_count == before.live_count + added - condemned
    and @condemned_count == max(before.condemned_count + condemned - batch, 0)
}

spec fn Forest.keeps_counts(self, before: Forest<T>) -> Bool {
  @changes_counts(before, added: 0, condemned: 0, batch: 0)
}

// For a forest's own calls: whether just the tree in the report has been condemned, and then one
// batch has been freed. With no report, nothing has.
spec fn Forest.condemns_and_frees(self, report: Abandoned<T>?, before: Forest<T>) -> Bool {
  tree = report else return @keeps_counts(before)
  @changes_counts(before, added: 0, condemned: tree.size, batch: before.batch)
}

// For a history's calls: whether just the trees in the reports have been condemned, and one batch
// has been freed if there are any or there's a new node.
spec fn Forest.forgets_and_frees(
  self,
  reports: [Abandoned<T>],
  before: Forest<T>,
  new: Node<T>?,
) -> Bool {
  batch = if new is none and reports.is_empty() { 0 } else { before.batch }
  @changes_counts(before, added: Int(new is not none), condemned: total_size(reports), batch: batch)
    and @reports_once(reports, before, new)
    and @revives_nothing(before)
    and @batch == before.batch
}

// For a history's call that has yet to finish its batch: whether just the trees in the reports have
// been condemned, and nothing has been added or freed.
spec fn Forest.forgets_without_freeing(self, reports: [Abandoned<T>], before: Forest<T>) -> Bool {
  @changes_counts(before, added: 0, condemned: total_size(reports), batch: 0)
    and @reports_once(reports, before, new: none)
    and @carries_on(before)
    and every node: Node<T> { not @lives(node) or before.lives(node) }
}

spec fn total_size<T>(reports: [Abandoned<T>]) -> Int {
  claim result >= 0

  reports.sum(tree => tree.size)
}

// Whether each report is of a different node, which was alive or new and has just been condemned.
spec fn Forest.reports_once(
  self,
  reports: [Abandoned<T>],
  before: Forest<T>,
  new: Node<T>?,
) -> Bool {
  (every tree in reports {
    (before.lives(tree.root) or tree.root == new) and not @lives(tree.root)
  })
    and every at in 0..reports.size {
      every earlier in 0..at { reports[earlier].root != reports[at].root }
    }
}

// Rules

// A node is alive just if its tree has a held node. So a held node is alive, and so are the parent
// and the children of a live one.
pub proof fn Forest.keeps_held_trees(self, node: Node<T>) {
  claim if @handles_to(node) > 0 { @lives(node) }
  claim @lives(node) == any held: Node<T> { @handles_to(held) > 0 and @is_one_tree(node, held) }
  claim if @lives(node) { @value_of(node) is not none }
  claim if @is_alive(node) returns is_alive {
    identical(@get(node), if is_alive { @value_of(node) } else { none })
  }

  claim if @lives(node) {
    @is_root(node) != any parent: Node<T> { @is_parent(parent, node) }
  }

  @has_ids()
  if @lives(node) { @tours.follows_parents(node.index, node.index) }
}

// A branch is a node and its descendants, a tree is a root's branch, and there are no cycles.
pub proof fn Forest.follows_parents(self, node: Node<T>, parent: Node<T>, top: Node<T>) {
  claim if @is_root(node) { @is_under(node, top) == (node == top) }
  claim if @is_parent(parent, node) {
    @is_under(node, top) == (node == top or @is_under(parent, top))
  }

  claim if @is_parent(parent, node) { not @is_under(parent, node) }
  claim if @is_root(top) { @is_under(node, top) == @is_one_tree(node, top) }

  if @lives(node) { @tours.follows_parents(top.index, node.index) }
}

// The two counts add up to the values that the forest really has, so a call drops just as many as
// it takes off them.
pub proof fn Forest.counts_its_nodes(self) {
  spec slots = range_list(0, @tours.shape.size())

  claim @live_count == slots.count(slot => @id_at(slot) is some(node) and @lives(node))
  claim @live_count + @condemned_count
    == slots.count(slot => @tours.payload_of(slot) is some(some(_)))

  @has_ids()
}

// Histories

spec fn Position.holds(self, node: Node<T>) -> Int { Int(@parent?.node == node) }

spec fn Edit.holds(self, node: Node<T>) -> Int {
  claim result >= 0

  as_parent = match @change {
    :moved(move) => move.from.holds(node) + move.to.holds(node)
    :replaced(_) => 0
  }

  Int(@handle.node == node) + as_parent
}

spec fn step_holds<T: Owned>(step: [Edit<T>], node: Node<T>) -> Int {
  claim result >= 0

  step.sum(made => made.holds(node))
}

// The number of handles to a node that the remembered edits have.
spec fn History.holds(self, node: Node<T>) -> Int {
  @done.items().sum(step => step_holds(step, node)) + @undone.sum(step => step_holds(step, node))
}

// Whether a forest has gained and lost just the handles that the remembered edits have.
spec fn History.matches_handles(
  self,
  before: History<T>,
  forest: Forest<T>,
  was: Forest<T>,
) -> Bool {
  every node: Node<T> {
    forest.handles_to(node) - was.handles_to(node) == @holds(node) - before.holds(node)
  }
}

// What every call that can forget a step has to do: it takes and gives up just the handles that it
// should, reports just what it condemns, and frees one batch. Only an add has a new node.
spec fn History.keeps_accounts(
  self,
  before: History<T>,
  forest: Forest<T>,
  was: Forest<T>,
  reports: [Abandoned<T>],
  new: Node<T>?,
) -> Bool {
  @matches_handles(before, forest, was) and forest.forgets_and_frees(reports, was, new)
}

spec fn History.changes_nothing(
  self,
  before: History<T>,
  forest: Forest<T>,
  was: Forest<T>,
) -> Bool {
  identical(self, before) and identical(forest, was)
}

// Whether one more edit has been remembered, in the latest step or in a new one.
spec fn History.has_recorded(self, before: History<T>) -> Bool {
  @is_in_step
    and @undone.size == 0
    and @done.size
      == if before.is_in_step { before.done.size } else { min(before.done.size + 1, @limit) }
}

// Whether no condemned node has come back, and the nodes that are left have their values.
spec fn Forest.carries_on(self, before: Forest<T>) -> Bool {
  @revives_nothing(before) and @keeps_values(before) and @batch == before.batch
}

// Whether the live nodes and the counts are as they were.
spec fn Forest.condemns_nothing(self, before: Forest<T>) -> Bool {
  @keeps_lives(before, none)
    and @revives_nothing(before)
    and @keeps_counts(before)
    and @batch == before.batch
}

// Whether a forest has a count for each handle that a history has. That's so of a new history, and
// `matches_handles` keeps it so.
spec fn History.is_counted_in(self, forest: Forest<T>) -> Bool {
  every node: Node<T> { forest.handles_to(node) >= @holds(node) }
}

// A node's parent and value if a step's edits from `first` on were reversed, last edit first.

spec fn Forest.would_be_parent(
  self,
  step: [Edit<T>],
  first: Int,
  parent: Node<T>,
  node: Node<T>,
) -> Bool {
  decreases step.size - first

  if not (0 <= first < step.size) { return @is_parent(parent, node) }
  if step[first].handle.node == node and step[first].change is :moved(move) {
    return move.from.parent?.node == parent
  }

  @would_be_parent(step, first + 1, parent, node)
}

spec fn Forest.would_be_value(self, step: [Edit<T>], first: Int, node: Node<T>) -> T? {
  decreases step.size - first

  if not (0 <= first < step.size) { return @value_of(node) }
  if step[first].handle.node == node and step[first].change is :replaced(value) { return value }
  @would_be_value(step, first + 1, node)
}

// Whether just those edits have been reversed. It says nothing of the order of siblings.
spec fn Forest.has_reversed(self, step: [Edit<T>], first: Int, before: Forest<T>) -> Bool {
  @condemns_nothing(before)
    and (every node: Node<T> {
      not @lives(node) or identical(@value_of(node), before.would_be_value(step, first, node))
    })
    and every node: Node<T> {
      every parent: Node<T> {
        @is_parent(parent, node) == before.would_be_parent(step, first, parent, node)
      }
    }
}

spec fn Edit.is_add(self) -> Bool { @change is :moved(move) and move.kind == :add }

// Whether each add from `first` on would have no other node beneath it when its turn came.
spec fn Forest.takes_adds_out_alone(self, step: [Edit<T>], first: Int) -> Bool {
  every at in 0..step.size {
    at < first or not step[at].is_add() or every other: Node<T> {
      not @would_be_parent(step, at + 1, step[at].handle.node, other)
    }
  }
}

// Whether a step has been reversed whole if it was, and otherwise not at all.
spec fn Forest.is_all_or_nothing(self, step: [Edit<T>], is_done: Bool, before: Forest<T>) -> Bool {
  @has_reversed(step, if is_done { 0 } else { step.size }, before)
}
