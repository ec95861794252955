// What forgetting does to a forest, and why what a history holds keeps its edits from condemning.

part of treecount

// Whether at most the handles have changed.
spec fn Forest.keeps_trees(self, before: Forest<T>) -> Bool {
  @condemns_nothing(before) and @keeps_parents(before, none) and @keeps_values(before)
}

// Whether a node is held, and so is any parent of it.
spec fn Forest.holds_both_parts(self, node: Node<T>) -> Bool {
  @handles_to(node) > 0
    and every parent: Node<T> { not @is_parent(parent, node) or @handles_to(parent) > 0 }
}

// Whether the reports still cover what has been condemned since the start, as they did before.
spec fn Forest.reports_more(
  self,
  reports: [Abandoned<T>],
  earlier: [Abandoned<T>],
  before: Forest<T>,
) -> Bool {
  every start: Forest<T> {
    not before.forgets_without_freeing(earlier, start) or @forgets_without_freeing(reports, start)
  }
}

// A live node's siblings are alive too, so the order of the tours gives the order of the nodes.
proof fn Forest.moves_nothing(self, before: Forest<T>) {
  require @keeps_parents(before, none),
    every node: Node<T> { not @lives(node) or before.lives(node) }
  require identical(self, before) or @tours.shape.keeps_order(before.tours.shape)
  claim @keeps_places(before)

  prove every node: Node<T> {
    every sibling: Node<T> {
      not @lives(node) or @is_just_after(node, sibling) == before.is_just_after(node, sibling)
    }
  } by {
    if @lives(node) {
      @has_ids()
      prove @tours.shape.is_just_after(node.index, sibling.index)
        == before.tours.shape.is_just_after(node.index, sibling.index)
      if before.is_just_after(node, sibling) {
        prove @tours.shape.is_kept(sibling.index)
        prove @id_at(sibling.index) is some(same) and @lives(same) and before.lives(same)
      }
    }
  }
}

// If a node and its parent are held, then each live node has a held one on its side of their link.
proof fn Forest.holds_every_part(self, node: Node<T>) {
  require @holds_both_parts(node)
  claim every other: Node<T> {
    not @lives(other) or any held: Node<T> {
      @handles_to(held) > 0
        and @is_one_tree(held, other)
        and @is_under(held, node) == @is_under(other, node)
    }
  } by {
    @holds_the_part_of(node, other)
  }
}

proof fn Forest.holds_the_part_of(self, node: Node<T>, other: Node<T>) {
  require @holds_both_parts(node)
  claim not @lives(other) or any held: Node<T> {
    @handles_to(held) > 0
      and @is_one_tree(held, other)
      and @is_under(held, node) == @is_under(other, node)
  }

  @has_ids()
  @keeps_held_trees(node)
  @keeps_held_trees(other)
  @tours.follows_parents(node.index, node.index)
  if @lives(other) { @tours.follows_parents(node.index, other.index) }
  if not @is_root(node) and @id_at(@tours.shape.parent(node.index)) is some(parent) {
    prove @is_parent(parent, node) and @handles_to(parent) > 0
  }
}
