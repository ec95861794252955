// Which token comes just before each node, and so the order of siblings.

part of tours

// Whether one token comes just before another.
spec fn Shape.meets(self, left: Int, right: Int) -> Bool {
  @spot(left).tour >= 0
    and @spot(left).tour == @spot(right).tour
    and @spot(left).end.tokens == @spot(right).start.tokens
}

// Whether a node is the sibling that comes just after another.
internal spec fn Shape.is_just_after(self, node: Int, sibling: Int) -> Bool {
  @meets(2 * sibling + 1, 2 * node)
}

// Whether each node that's still in a tour follows the sibling that it did.
internal spec fn Shape.keeps_order(self, before: Shape) -> Bool {
  opaque

  every node: Int {
    not @has(node)
      or (before.has(node) and every sibling: Int {
        @is_just_after(node, sibling) == before.is_just_after(node, sibling)
      })
  }
}

// Whether the siblings are in the order that they were, but for two nodes in each other's places.
internal spec fn Shape.has_swapped_order(self, before: Shape, first: Int, second: Int) -> Bool {
  opaque

  every node: Index {
    every sibling: Index {
      (one, other) = (counterpart(node, first, second), counterpart(sibling, first, second))
      @is_just_after(node, sibling) == before.is_just_after(one, other)
    }
  }
}

// Whether two tokens would meet once a node's branch was cut out.
spec fn Shape.meets_without(self, node: Int, left: Int, right: Int) -> Bool {
  left != 2 * node + 1
    and right != 2 * node
    and (@meets(left, right) or (@meets(left, 2 * node) and @meets(2 * node + 1, right)))
}

// Whether they would once it was put just after the token `before`.
spec fn Shape.meets_after_move(self, node: Int, before: Int, left: Int, right: Int) -> Bool {
  if left == before {
    right == 2 * node
  } else {
    @meets_without(node, if left == 2 * node + 1 { before } else { left }, right)
  }
}

spec fn Shape.has_moved_in_order(self, earlier: Shape, node: Int, before: Int) -> Bool {
  opaque

  every left: Int {
    every right: Int {
      @meets(left, right) == earlier.meets_after_move(node, before, left, right)
    }
  }
}

// Lemmas

proof fn Tours.knows_its_neighbors(self, token: Token) {
  require @is_valid(), @shape.has(token / 2)
  claim every left: Int {
    @shape.meets(left, token) == (left == @previous_of(token) and not @shape.is_first(token))
  }

  claim every right: Int {
    @shape.meets(token, right) == (right == @next_of(token) and not @shape.is_last(token))
  }

  @meets_at(token)
}

proof fn Shape.cuts_in_order(self, node: Int, tour: Int, left: Int, right: Int) {
  spec after = @after_cut(node, tour)

  require @is_sound(), @has(node), not @is_root(node), @is_unused(tour)

  claim after.meets(left, right) == @meets_without(node, left, right)
}

proof fn Shape.links_in_order(self, root: Int, before: Token, left: Int, right: Int) {
  spec after = @after_link(root, before)

  require @is_sound(), @may_link(root, before)

  claim after.meets(left, right)
    == if left == before {
      right == 2 * root
    } else {
      @meets(if left == 2 * root + 1 { before } else { left }, right)
    }

  (guest, point) = (@branch(root), @spot(before).at_end())
  @splits_no_node(root)
  @tells_apart(2 * root)
  @tells_apart(2 * root + 1)
  @tells_apart(before)
  prove @spot(left).tour != guest.tour or guest.covers(@spot(left))
  prove @spot(right).tour != guest.tour or guest.covers(@spot(right))
  prove after.spot(left) == @spot(left).after_splice(guest, point, false)
  prove after.spot(right) == @spot(right).after_splice(guest, point, false)
}

proof fn Tours.moves_in_order(self, after: Shape, node: Index, before: Token) {
  spec tour = @chunks.layout.next_tour()
  spec cut = @shape.after_cut(node, tour)
  spec gap = Gap { side: :after, token: before }

  require @is_valid(), @shape.has(node), not @shape.is_root(node), @shape.has_gap(gap)
  require not @shape.contains(node, before / 2), after == cut.after_link(node, before)

  claim after.has_moved_in_order(@shape, node, before)

  @has_unused_tour()
  @shape.cuts_soundly(node, tour)
  prove every left: Int {
    every right: Int {
      after.meets(left, right) == @shape.meets_after_move(node, before, left, right)
    }
  } by {
    cut.links_in_order(node, before, left, right)
    @shape.cuts_in_order(node, tour, left, right)
  }
}

proof fn Shape.meets_as_moved(self, earlier: Shape, node: Int, before: Int, left: Int, right: Int) {
  require @has_moved_in_order(earlier, node, before)
  claim @meets(left, right) == earlier.meets_after_move(node, before, left, right)
}

proof fn Tours.swaps_in_order(
  self,
  halfway: Shape,
  after: Shape,
  first: Index,
  second: Index,
  vacated: Token,
) {
  spec before = @previous_of(2 * first)

  require @is_valid(), @shape.are_apart(first, second)
  require vacated == if before == 2 * second + 1 { 2 * first + 1 } else { before }
  require halfway.has_moved_in_order(@shape, first, 2 * second + 1)
  require after.has_moved_in_order(halfway, second, vacated)

  claim after.has_swapped_order(@shape, first, second)

  prove @is_sound()
  @knows_its_neighbors(2 * first)
  @knows_its_neighbors(2 * second)
  @knows_its_neighbors(2 * first + 1)
  @knows_its_neighbors(2 * second + 1)
  @knows_its_neighbors(before)
  @knows_its_neighbors(@previous_of(2 * second))
  prove before != 2 * first + 1 and @previous_of(2 * second) != 2 * second + 1
  prove before != 2 * second + 1 or @previous_of(2 * second) != 2 * first + 1
  prove every node: Index {
    every sibling: Index {
      (one, other) = (counterpart(node, first, second), counterpart(sibling, first, second))
      after.is_just_after(node, sibling) == @shape.is_just_after(one, other)
    }
  } by {
    left = if sibling == second { Int(vacated) } else { 2 * sibling + 1 }
    after.meets_as_moved(halfway, second, vacated, 2 * sibling + 1, 2 * node)
    halfway.meets_as_moved(@shape, first, 2 * second + 1, left, 2 * node)
    halfway.meets_as_moved(@shape, first, 2 * second + 1, left, 2 * second)
    halfway.meets_as_moved(@shape, first, 2 * second + 1, 2 * second + 1, 2 * node)
  }
}
