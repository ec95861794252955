// Why a swap condemns at most one tree, and what it does to the nodes that are left.

part of treecount

// Each of the two trees had a held node, so no tree but that of `part` can have lost its last.
proof fn Forest.swaps_handles(self, after: Shape, first: Node<T>, second: Node<T>, part: Index) {
  spec before = @tours.shape

  require @refusal_of_swap(first, second) is none, first != second
  require after.has_swapped(before, first.index, second.index)
  require part == if after.is_kept(first.index) { second.index } else { first.index }

  claim every slot in 0..after.size() {
    after.has(slot) == before.has(slot)
      and (if after.tour(slot) == after.tour(part) {
        before.is_kept(slot)
      } else {
        after.is_kept(slot) == before.is_kept(slot)
      })
      and after.is_root(slot) == before.is_root(slot)
  }

  @tours.follows_parents(first.index, first.index)
  @tours.follows_parents(second.index, second.index)
  @tours.follows_parents(first.index, second.index)
  @tours.follows_parents(second.index, first.index)

  // Those held nodes have ended up with one of the swapped nodes or the other.
  prove after.is_kept(first.index) or after.is_kept(second.index)
}

// Whether `middle` is the shape just after a swap, before anything was freed.
spec fn Forest.follows_swap(
  self,
  was: Forest<T>,
  middle: Shape,
  first: Node<T>,
  second: Node<T>,
) -> Bool {
  @follows(was, middle)
    and was.refusal_of_swap(first, second) is none
    and middle.has_swapped(was.tours.shape, first.index, second.index)
    and every slot in 0..middle.size() { not middle.is_kept(slot) or was.tours.shape.is_kept(slot) }
}

proof fn Forest.finds_destinations(self, middle: Shape, first: Node<T>, second: Node<T>) {
  require @refusal_of_swap(first, second) is none
  require middle.has_swapped(@tours.shape, first.index, second.index)

  claim every node: Node<T> {
    destination = @destination(node, first, second)
    @lives(destination) == @lives(node)
      and (not @lives(node) or middle.tour(node.index) == @tours.shape.tour(destination.index))
  }
}

proof fn Forest.swaps_rightly(
  self,
  was: Forest<T>,
  middle: Shape,
  first: Node<T>,
  second: Node<T>,
) {
  require @follows_swap(was, middle, first, second)

  claim every other: Node<T> {
    @lives(other) == any held: Node<T> {
      was.handles_to(held) > 0 and was.would_be_one_tree(held, other, first, second)
    }
  }

  was.has_ids()
  was.finds_destinations(middle, first, second)
  prove every slot in 0..middle.size() {
    not middle.is_kept(slot) or any held in 0..middle.size() {
      was.id_at(held) is some(id)
        and was.handles_to(id) > 0
        and was.lives(id)
        and middle.tour(id.index) == middle.tour(slot)
    }
  }
}

proof fn Forest.gives_counterparts_parents(
  self,
  was: Forest<T>,
  middle: Shape,
  first: Node<T>,
  second: Node<T>,
) {
  require @follows_swap(was, middle, first, second)
  require every slot in 0..middle.size() {
    not middle.is_kept(slot) or @tours.shape.parent(slot) == middle.parent(slot)
  }

  claim @swaps_parents(was, first, second)

  prove every node: Node<T> {
    every parent: Node<T> {
      not @lives(node)
        or @is_parent(parent, node) == was.is_parent(parent, node.counterpart(first, second))
    }
  } by {
    if @lives(node) {
      counterpart = node.counterpart(first, second)
      prove was.lives(counterpart)
      prove @tours.shape.parent(node.index) == was.tours.shape.parent(counterpart.index)
      prove @is_root(node) == was.is_root(counterpart)
      @tours.follows_parents(node.index, node.index)
      was.tours.follows_parents(counterpart.index, counterpart.index)
    }
  }
}

proof fn Forest.gives_counterparts_siblings(
  self,
  was: Forest<T>,
  middle: Shape,
  first: Node<T>,
  second: Node<T>,
) {
  require @follows_swap(was, middle, first, second), @tours.shape.keeps_order(middle)
  require middle.has_swapped_order(was.tours.shape, first.index, second.index)

  claim @swaps_order(was, first, second)

  prove every node: Node<T> {
    every sibling: Node<T> {
      (one, other) = (node.counterpart(first, second), sibling.counterpart(first, second))
      not @lives(node) or @is_just_after(node, sibling) == was.is_just_after(one, other)
    }
  } by {
    if @lives(node) {
      (moved, neighbor) = (node.counterpart(first, second), sibling.counterpart(first, second))
      prove was.lives(moved)
      prove @tours.shape.is_just_after(node.index, sibling.index)
        == middle.is_just_after(node.index, sibling.index)
      prove middle.is_just_after(node.index, sibling.index)
          == was.tours.shape.is_just_after(moved.index, neighbor.index)
        or not was.lives(sibling)
    }
  }
}

// The nodes that a swap has condemned were the tree of `part` in `middle`.
proof fn Forest.reports_its_swapped_tree(
  self,
  was: Forest<T>,
  middle: Shape,
  first: Node<T>,
  second: Node<T>,
  part: Index,
  report: Abandoned<T>?,
) {
  require @follows_swap(was, middle, first, second)
  require every slot in 0..middle.size() {
    middle.is_kept(slot)
      == (was.tours.shape.is_kept(slot)
        and (report is none or middle.tour(slot) != middle.tour(part)))
  }

  require if report is some(tree) {
    was.is_root(tree.root) and middle.tour(tree.root.index) == middle.tour(part)
  }

  claim @reports_swap(report, was, first, second)

  was.finds_destinations(middle, first, second)
}
