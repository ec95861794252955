// The trees that the tours stand for, with no links or chunks. A proof keeps the span of its tour
// that each token covers, and each node's parent.

part of tours

// A token's span is one token long, and takes in its node's handles if it's an entry token.
internal spec data Shape { spots: List<Span> = [], parents: List<Int> = [] }

spec fn Shape.spot(self, token: Int) -> Span { @spots.get(token) else Span {} }

internal spec fn Shape.branch(self, node: Int) -> Span {
  Span { ..@spot(2 * node), end: @spot(2 * node + 1).end }
}

internal spec fn Shape.size(self) -> Int { @parents.size }

// The number of the tour that a node is in, or -1.
internal spec fn Shape.tour(self, node: Int) -> Int { @spot(2 * node).tour }

internal spec fn Shape.has(self, node: Int) -> Bool { @tour(node) >= 0 }

internal spec fn Shape.handles(self, node: Int) -> Int { @spot(2 * node).length().handles }

// A root is its own parent.
internal spec fn Shape.parent(self, node: Int) -> Int { @parents.get(node) else node }

internal spec fn Shape.is_root(self, node: Int) -> Bool { @has(node) and @parent(node) == node }

// Whether a node's tree has no more than one root.
internal spec fn Shape.has_one_root_with(self, node: Int) -> Bool {
  every a in 0..@size() {
    every b in 0..@size() {
      a == b
        or not (@is_root(a) and @is_root(b) and @tour(a) == @tour(node) and @tour(b) == @tour(node))
    }
  }
}

internal spec fn Shape.is_child(self, node: Int, parent: Int) -> Bool {
  @has(node) and @parent(node) == parent and node != parent and @tour(parent) == @tour(node)
}

internal spec fn Shape.is_leaf(self, node: Int) -> Bool {
  every child: Int { not @is_child(child, node) }
}

internal spec fn Shape.are_siblings(self, one: Int, other: Int) -> Bool {
  one != other and @is_child(one, @parent(one)) and @is_child(other, @parent(one))
}

// Whether `other` is `node` or one of its descendants. `is_nested` ties this to their parents.
internal spec fn Shape.contains(self, node: Int, other: Int) -> Bool {
  @has(node) and @branch(node).covers(@spot(2 * other))
}

internal spec fn Shape.is_unheld_below(self, node: Int) -> Bool {
  every other in 0..@size() { not @contains(node, other) or @handles(other) == 0 }
}

spec fn Shape.is_first(self, token: Int) -> Bool { token % 2 == 0 and @is_root(token / 2) }

spec fn Shape.is_last(self, token: Int) -> Bool { token % 2 == 1 and @is_root(token / 2) }

// Whether a gap is inside a tour.
internal spec fn Shape.has_gap(self, gap: Gap) -> Bool {
  @has(gap.token / 2)
    and not (if gap.side == :before { @is_first(gap.token) } else { @is_last(gap.token) })
}

// The parent of a node that goes in a gap.
internal spec fn Shape.parent_at(self, gap: Gap) -> Int {
  if (gap.side == :after) == (gap.token % 2 == 0) { gap.token / 2 } else { @parent(gap.token / 2) }
}

spec fn Shape.has_sound_spots(self) -> Bool {
  @spots.size == 2 * @size()
    and (every token, spot in @spots {
      if spot.tour < 0 {
        spot == Span {}
      } else {
        spot.start.tokens >= 0
          and spot.length().tokens == 1
          and spot.length().handles >= 0
          and (token % 2 == 0 or spot.length().handles == 0)
      }
    })
    and every node in 0..@size() {
      (entry, exit) = (@spot(2 * node), @spot(2 * node + 1))
      entry.tour == exit.tour
        and (entry.tour < 0 or entry.end.tokens <= exit.start.tokens)
        and (not @is_root(node) or entry.start == Offset {})
    }
}

spec fn Shape.is_in_order(self) -> Bool {
  opaque

  every a, one in @spots {
    every b, other in @spots {
      a == b or one.tour < 0 or one.tour != other.tour or one.start.tokens != other.start.tokens
    }
  }
}

// How any node lies to a node that's in a tour.
spec fn Shape.nests(self, outer: Int, node: Int) -> Bool {
  parent = @parent(node)
  @contains(outer, node) == @branch(outer).covers(@spot(2 * node + 1))
    and @contains(outer, node) == (outer == node or (parent != node and @contains(outer, parent)))
    and (not @is_root(outer) or @tour(outer) != @tour(node) or @contains(outer, node))
}

spec fn Shape.is_nested(self) -> Bool {
  opaque

  (every node in 0..@size() { not @has(node) or @tour(@parent(node)) == @tour(node) })
    and every node in 0..@size() {
      every outer in 0..@size() { not @has(node) or @nests(outer, node) }
    }
}

spec fn Shape.is_sound(self) -> Bool { @has_sound_spots() and @is_in_order() and @is_nested() }

internal spec fn Shape.is_unused(self, tour: Int) -> Bool {
  tour >= 0 and every spot in @spots { spot.tour != tour }
}

// Changes

spec fn Shape.grown(self) -> Shape {
  Shape { spots: @spots + [Span {}, Span {}], parents: @parents + [@size()] }
}

spec fn Shape.with_root(self, node: Int, tour: Int) -> Shape {
  (middle, end) = (Offset { tokens: 1 }, Offset { tokens: 2 })
  spots = with_entry(@spots, 2 * node, Span { tour, end: middle })
  Shape {
    spots: with_entry(spots, 2 * node + 1, Span { tour, start: middle, end }),
    parents: with_entry(@parents, node, node),
  }
}

spec fn Shape.with_handles(self, node: Int, change: Int) -> Shape {
  entry = @spot(2 * node)
  Shape { ..self, spots: @spots.map(spot => spot.shifted(entry, Offset { handles: change })) }
}

spec fn Shape.after_cut(self, node: Int, tour: Int) -> Shape {
  Shape {
    spots: @spots.map(spot => spot.after_cut(@branch(node), tour, true)),
    parents: with_entry(@parents, node, node),
  }
}

spec fn Shape.after_link(self, root: Int, before: Token) -> Shape {
  Shape {
    spots: @spots.map(spot => spot.after_splice(@branch(root), @spot(before).at_end(), false)),
    parents: with_entry(@parents, root, @parent_at(Gap { side: :after, token: before })),
  }
}

spec fn Shape.without(self, tour: Int) -> Shape {
  Shape { ..self, spots: without_tour(@spots, tour) }
}

// Whether a node's branch has gone to a tour and a parent, and no other node has moved.
internal spec fn Shape.has_moved(self, before: Shape, node: Int, tour: Int, parent: Int) -> Bool {
  @size() == before.size() and every other in 0..@size() {
    @tour(other) == (if before.contains(node, other) { tour } else { before.tour(other) })
      and @parent(other) == (if other == node { parent } else { before.parent(other) })
      and @handles(other) == before.handles(other)
  }
}

// Whether each node has the same tour, parent and handles, though there may be more in no tour.
internal spec fn Shape.looks_like(self, before: Shape) -> Bool {
  every node: Int {
    @tour(node) == before.tour(node)
      and @parent(node) == before.parent(node)
      and @handles(node) == before.handles(node)
  }
}

// Whether only one node has changed its tour, its parent or its handles.
internal spec fn Shape.only_changes(self, before: Shape, node: Int) -> Bool {
  @size() == before.size() and every other in 0..@size() {
    other == node
      or (@tour(other) == before.tour(other)
        and @parent(other) == before.parent(other)
        and @handles(other) == before.handles(other))
  }
}

// Lemmas

proof fn Shape.tells_apart(self, token: Int) {
  require @is_sound(), @spot(token).tour >= 0
  claim every other, spot in @spots {
    other == token
      or spot.tour != @spot(token).tour
      or spot.start.tokens != @spot(token).start.tokens
  }
}

proof fn Shape.nests_with(self, outer: Int, node: Int) {
  require @is_sound(), @has(node)
  claim @nests(outer, node) and @tour(@parent(node)) == @tour(node)
}

// A node's branch has both tokens of a node, or neither.
proof fn Shape.splits_no_node(self, node: Int) {
  require @is_sound(), @has(node)
  claim every token, spot in @spots { @branch(node).covers(spot) == @contains(node, token / 2) }

  claim if @is_root(node) {
    every spot in @spots { spot.tour != @tour(node) or @branch(node).covers(spot) }
  }
}

// A branch that isn't a whole tour has a token on either side, and no root in it.
proof fn Shape.is_inside_its_parent(self, node: Int) {
  spec parent = @parent(node)

  require @is_sound(), @has(node), parent != node

  claim @tour(parent) == @tour(node)
  claim @branch(parent).start.tokens < @branch(node).start.tokens
  claim @branch(node).end.tokens < @branch(parent).end.tokens
  claim every other in 0..@size() { not (@is_root(other) and @contains(node, other)) }
}

// Both tokens of each node have kept their order among all the others.
proof fn Shape.stays_sound(self, before: Shape) {
  require before.is_sound(), @has_sound_spots(), @size() >= before.size()
  require every token, spot in @spots {
    spot.tour < 0
      or (spot.tour == before.spot(token).tour
        and spot.start.tokens == before.spot(token).start.tokens)
  }

  require every node in 0..@size() {
    not @has(node) or (@parent(node) == before.parent(node) and @has(@parent(node)))
  }

  require every a in 0..@size() {
    every b in 0..@size() { @has(a) == @has(b) or before.tour(a) != before.tour(b) }
  }

  claim @is_sound()

  prove @is_in_order() by { unfold before.is_in_order() }

  prove every node in 0..@size() { not @has(node) or @tour(@parent(node)) == @tour(node) } by {
    before.nests_with(node, node)
  }

  prove every node in 0..@size() {
    every outer in 0..@size() { not @has(node) or @nests(outer, node) }
  } by {
    before.nests_with(outer, node)
  }

  unfold @is_nested()
}

proof fn Shape.grows_soundly(self) {
  require @is_sound()
  claim @grown().is_sound()

  @grown().stays_sound(self)
}

proof fn Shape.holds_soundly(self, node: Int, change: Int) {
  spec after = @with_handles(node, change)

  require @is_sound(), @has(node), @handles(node) + change >= 0

  claim after.is_sound() and after.only_changes(self, node)
  claim after.tour(node) == @tour(node) and after.handles(node) == @handles(node) + change

  @tells_apart(2 * node)
  prove after.has_sound_spots()
  after.stays_sound(self)
}

proof fn Shape.shrinks_soundly(self, tour: Int) {
  require @is_sound(), tour >= 0
  claim @without(tour).is_sound()

  @without(tour).stays_sound(self)
}

proof fn Shape.plants_soundly(self, root: Int, tour: Int) {
  spec after = @with_root(root, tour)

  require @is_sound(), 0 <= root < @size(), not @has(root), @is_unused(tour)

  claim after.is_sound() and after.only_changes(self, root)

  prove after.has_sound_spots()

  prove every node in 0..@size() {
    not after.has(node) or after.tour(after.parent(node)) == after.tour(node)
  }

  prove every node in 0..@size() {
    every outer in 0..@size() { not after.has(node) or after.nests(outer, node) }
  } by {
    if node != root { @nests_with(outer, node) }
  }
}

proof fn Shape.cut_contains(self, cut: Int, tour: Int, outer: Int, token: Int) {
  spec after = @after_cut(cut, tour)

  require @is_sound(), @has(cut), @parent(cut) != cut, @is_unused(tour), @spot(token).tour >= 0

  claim after.branch(outer).covers(after.spot(token))
    == (@branch(outer).covers(@spot(token)) and @contains(cut, outer) == @contains(cut, token / 2))

  @nests_with(cut, token / 2)
  if @has(outer) {
    @nests_with(cut, outer)
    prove after.spot(2 * outer) == @spot(2 * outer).after_cut(@branch(cut), tour, true)
    prove after.spot(2 * outer + 1) == @spot(2 * outer + 1).after_cut(@branch(cut), tour, true)
    prove after.spot(token) == @spot(token).after_cut(@branch(cut), tour, true)
  }
}

proof fn Shape.cut_nests(self, cut: Int, tour: Int, outer: Int, node: Int) {
  spec after = @after_cut(cut, tour)

  require @is_sound(), @has(cut), @parent(cut) != cut, @is_unused(tour), @has(node)

  claim after.nests(outer, node) and after.tour(after.parent(node)) == after.tour(node)

  parent = @parent(node)
  @nests_with(outer, node)
  @nests_with(cut, node)
  @is_inside_its_parent(cut)
  @cut_contains(cut, tour, outer, 2 * node)
  @cut_contains(cut, tour, outer, 2 * node + 1)
  @cut_contains(cut, tour, outer, 2 * parent)
  prove after.tour(node) == if @contains(cut, node) { tour } else { @tour(node) }
  prove after.tour(outer) == if @contains(cut, outer) { tour } else { @tour(outer) }
  prove after.tour(parent) == if @contains(cut, parent) { tour } else { @tour(parent) }
}

proof fn Shape.cuts_soundly(self, cut: Int, tour: Int) {
  spec after = @after_cut(cut, tour)

  require @is_sound(), @has(cut), @parent(cut) != cut, @is_unused(tour)

  claim after.is_sound() and after.has_moved(self, cut, tour, cut)

  @splits_no_node(cut)
  @is_inside_its_parent(cut)
  prove after.has_sound_spots()
  prove after.is_in_order()

  prove every node in 0..@size() {
    not after.has(node) or after.tour(after.parent(node)) == after.tour(node)
  } by {
    @cut_nests(cut, tour, node, node)
  }

  prove every node in 0..@size() {
    every outer in 0..@size() { not after.has(node) or after.nests(outer, node) }
  } by {
    @cut_nests(cut, tour, outer, node)
  }
}

spec fn Shape.may_link(self, root: Int, before: Token) -> Bool {
  @is_root(root)
    and @has_gap(Gap { side: :after, token: before })
    and @spot(before).tour != @tour(root)
}

// A node is around the gap after a token just if it contains the gap's parent.
proof fn Shape.surrounds(self, outer: Int, before: Token) {
  spec parent = @parent_at(Gap { side: :after, token: before })

  require @is_sound(), @has_gap(Gap { side: :after, token: before })

  claim @tour(parent) == @spot(before).tour
  claim @contains(outer, parent)
    == (@branch(outer).covers(@spot(before)) and before != 2 * outer + 1)
}

proof fn Shape.link_contains(self, root: Int, before: Token, outer: Int, token: Int) {
  spec after = @after_link(root, before)
  spec parent = @parent_at(Gap { side: :after, token: before })

  require @is_sound(), @may_link(root, before), @spot(token).tour >= 0

  claim after.branch(outer).covers(after.spot(token))
    == (@branch(outer).covers(@spot(token))
      or (@spot(token).tour == @tour(root) and @contains(outer, parent)))

  @surrounds(outer, before)
  @nests_with(root, token / 2)
  @tells_apart(before)
  if @has(outer) {
    (guest, point) = (@branch(root), @spot(before).at_end())
    @nests_with(root, outer)
    prove after.spot(2 * outer) == @spot(2 * outer).after_splice(guest, point, false)
    prove after.spot(2 * outer + 1) == @spot(2 * outer + 1).after_splice(guest, point, false)
    prove after.spot(token) == @spot(token).after_splice(guest, point, false)
    prove @spot(token).tour != guest.tour or guest.covers(@spot(token))
  }
}

proof fn Shape.link_nests(self, root: Int, before: Token, outer: Int, node: Int) {
  spec after = @after_link(root, before)

  require @is_sound(), @may_link(root, before), @has(node)

  claim after.nests(outer, node) and after.tour(after.parent(node)) == after.tour(node)

  (host, parent) = (@spot(before).tour, after.parent(node))
  @surrounds(outer, before)
  @nests_with(outer, node)
  @nests_with(outer, @parent_at(Gap { side: :after, token: before }))
  @nests_with(node, root)
  @link_contains(root, before, outer, 2 * node)
  @link_contains(root, before, outer, 2 * node + 1)
  @link_contains(root, before, outer, 2 * parent)
  prove after.tour(node) == if @tour(node) == @tour(root) { host } else { @tour(node) }
  prove after.tour(outer) == if @tour(outer) == @tour(root) { host } else { @tour(outer) }
  prove after.tour(parent) == if @tour(parent) == @tour(root) { host } else { @tour(parent) }
  @has_one_root(root)
}

proof fn Shape.has_one_root(self, root: Int) {
  require @is_sound(), @is_root(root)
  claim every node in 0..@size() {
    node == root or @tour(node) != @tour(root) or not @is_root(node)
  }
}

proof fn Shape.links_soundly(self, root: Int, before: Token) {
  spec after = @after_link(root, before)
  spec parent = @parent_at(Gap { side: :after, token: before })

  require @is_sound(), @may_link(root, before)

  claim after.is_sound() and after.has_moved(self, root, @spot(before).tour, parent)

  @splits_no_node(root)
  @has_one_root(root)
  @surrounds(root, before)
  prove after.has_sound_spots()
  prove after.is_in_order()

  prove every node in 0..@size() {
    not after.has(node) or after.tour(after.parent(node)) == after.tour(node)
  } by {
    @link_nests(root, before, node, node)
  }

  prove every node in 0..@size() {
    every outer in 0..@size() { not after.has(node) or after.nests(outer, node) }
  } by {
    @link_nests(root, before, outer, node)
  }
}
