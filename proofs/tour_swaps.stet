// What two moves that make a swap do to a shape.

part of tours

// Whether two nodes are children, and neither is in the other's branch.
internal spec fn Shape.are_apart(self, first: Int, second: Int) -> Bool {
  @has(first)
    and @has(second)
    and not (@is_root(first) or @is_root(second))
    and not (@contains(first, second) or @contains(second, first))
}

spec fn counterpart(node: Int, first: Int, second: Int) -> Int {
  if node == first { second } else if node == second { first } else { node }
}

// Whether each of two nodes has the other's parent and has taken its branch to the other's tour,
// and no other node has moved.
internal spec fn Shape.has_swapped(self, before: Shape, first: Int, second: Int) -> Bool {
  @size() == before.size() and every node in 0..@size() {
    destination = if before.contains(first, node) {
      second
    } else if before.contains(second, node) {
      first
    } else {
      node
    }

    @tour(node) == before.tour(destination)
      and @parent(node) == before.parent(counterpart(node, first, second))
      and @handles(node) == before.handles(node)
  }
}

// The gap that `first` leaves is outside both branches, unless it's named by the end of `first`.
proof fn Tours.vacates_a_gap(self, first: Index, second: Index, vacated: Token) {
  spec before = @previous_of(2 * first)
  spec gap = Gap { side: :after, token: vacated }

  require @is_valid(), @shape.are_apart(first, second)
  require vacated == if before == 2 * second + 1 { 2 * first + 1 } else { before }

  claim @shape.has_gap(gap) and not @shape.contains(second, vacated / 2)
  claim @shape.tour(vacated / 2) == @shape.tour(first)
  claim @shape.parent_at(gap) == @shape.parent(first)
  claim if before == 2 * second + 1 {
    @shape.are_siblings(first, second)
  } else {
    not @shape.contains(first, vacated / 2)
  }

  prove @is_sound() and @is_linked_at(2 * first)
  @has_one_parent_at(2 * first)
  @follows_parents(second, first)
  @follows_parents(first, before / 2)
  @follows_parents(second, before / 2)
}

// Moving `first` beside `second` leaves the branch of `second` as it was, and apart from the other.
proof fn Tours.keeps_other_branch(self, was: Tours<P, capacity, width>, first: Int, second: Int) {
  spec before = was.shape

  require @is_valid(), was.is_valid(), before.are_apart(first, second)
  require @shape.has_moved(before, first, before.tour(second), before.parent(second))

  claim every node in 0..@shape.size() {
    @shape.contains(second, node) == before.contains(second, node)
      and not (before.contains(first, node) and before.contains(second, node))
  } by {
    @keeps_ancestor(was, first, second, node)
  }
}

proof fn Tours.keeps_ancestor(
  self,
  was: Tours<P, capacity, width>,
  first: Int,
  second: Int,
  node: Int,
) {
  spec before = was.shape

  require @is_valid(), was.is_valid(), before.are_apart(first, second), 0 <= node < @shape.size()
  require @shape.has_moved(before, first, before.tour(second), before.parent(second))
  decreases @shape.branch(node).start.tokens

  claim @shape.contains(second, node) == before.contains(second, node)
  claim not (before.contains(first, node) and before.contains(second, node))

  if @shape.has(node) {
    was.follows_parents(second, node)
    was.follows_parents(first, node)
    was.follows_parents(second, second)
    if not @shape.is_root(node) {
      @shape.is_inside_its_parent(node)
      @keeps_ancestor(was, first, second, @shape.parent(node))
    }
  }
}
