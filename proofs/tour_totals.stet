// Why a tour's running totals are the number of its nodes, and of the handles to them.

part of tours

// Whether a node's tree has a held node.
internal spec fn Shape.is_kept(self, node: Int) -> Bool {
  @has(node) and any held in 0..@size() { @tour(held) == @tour(node) and @handles(held) > 0 }
}

internal spec fn Shape.size_of_tree(self, node: Int) -> Int {
  range_list(0, @size()).count(other => @tour(other) == @tour(node))
}

internal spec fn Shape.handles_to_tree(self, node: Int) -> Int {
  range_list(0, @size()).sum(other => if @tour(other) == @tour(node) { @handles(other) } else { 0 })
}

spec fn Shape.is_before(self, token: Int, tour: Int, place: Int) -> Bool {
  @spot(token).tour == tour and @spot(token).start.tokens < place
}

// What one node adds to the totals of a tour, up to a place.
spec fn Shape.share(self, node: Int, tour: Int, place: Int) -> Offset {
  is_entered = @is_before(2 * node, tour, place)
  Offset {
    tokens: Int(is_entered) + Int(@is_before(2 * node + 1, tour, place)),
    handles: if is_entered { @handles(node) } else { 0 },
  }
}

spec fn Shape.totals_before(self, tour: Int, place: Int) -> Offset {
  Offset {
    tokens: range_list(0, @size()).sum(node => @share(node, tour, place).tokens),
    handles: range_list(0, @size()).sum(node => @share(node, tour, place).handles),
  }
}

proof fn Tours.counts_up_to(self, token: Int) {
  spec spot = @shape.spot(token)

  require @is_linked(), spot.tour >= 0
  decreases spot.start.tokens

  claim spot.end == @shape.totals_before(spot.tour, spot.end.tokens)

  (shape, nodes, tour, place) = (@shape, range_list(0, @shape.size()), spot.tour, spot.start.tokens)
  prove @is_linked_at(token)
  if shape.is_first(token) {
    sum_bounds(nodes, node => shape.share(node, tour, place).tokens, 0, 0)
    sum_bounds(nodes, node => shape.share(node, tour, place).handles, 0, 0)
  } else {
    @counts_up_to(@previous_of(token))
  }

  prove spot.start == shape.totals_before(tour, place)
  shape.tells_apart(token)
  sum_differs_at(
    nodes,
    token / 2,
    node => shape.share(node, tour, place).tokens,
    node => shape.share(node, tour, place + 1).tokens,
  )
  sum_differs_at(
    nodes,
    token / 2,
    node => shape.share(node, tour, place).handles,
    node => shape.share(node, tour, place + 1).handles,
  )
  prove spot.end == shape.totals_before(tour, place + 1)
}

proof fn Shape.has_a_root(self, node: Int) {
  require @is_sound(), @has(node)
  decreases @branch(node).start.tokens
  claim any root in 0..@size() { @is_root(root) and @tour(root) == @tour(node) }

  if not @is_root(node) { @has_a_root(@parent(node)) }
}

proof fn Tours.counts_up_to_the_end(self, root: Int) {
  spec total = @chunks.layout.total(@shape.tour(root))

  require @is_sound(), @shape.is_root(root)

  claim total.tokens == 2 * @shape.size_of_tree(root)
    and total.handles == @shape.handles_to_tree(root)

  (shape, nodes, tour) = (@shape, range_list(0, @shape.size()), @shape.tour(root))
  prove @is_labeled_at(@chunks.layout, 2 * root + 1)
  @counts_up_to(2 * root + 1)
  prove total == shape.totals_before(tour, total.tokens)
  shape.splits_no_node(root)
  sum_same(
    nodes,
    node => shape.share(node, tour, total.tokens).tokens,
    node => if shape.tour(node) == tour { 2 } else { 0 },
  )
  sum_same(
    nodes,
    node => shape.share(node, tour, total.tokens).handles,
    node => if shape.tour(node) == tour { shape.handles(node) } else { 0 },
  )
}

proof fn Tours.has_right_totals(self, node: Int) {
  spec total = @chunks.layout.total(@shape.tour(node))

  require @is_sound(), @shape.has(node)

  claim total.tokens == 2 * @shape.size_of_tree(node)
    and total.handles == @shape.handles_to_tree(node)
  claim total.handles >= 0 and (total.handles > 0) == @shape.is_kept(node)

  @shape.has_a_root(node)
  prove every root in 0..@shape.size() {
    if @shape.is_root(root) and @shape.tour(root) == @shape.tour(node) {
      total.tokens == 2 * @shape.size_of_tree(node)
        and total.handles == @shape.handles_to_tree(node)
    }
  } by {
    @counts_up_to_the_end(root)
  }

  prove every other in 0..@shape.size() { @shape.handles(other) >= 0 }
}

proof fn Tours.holds_soundly(self, was: Tours<P, capacity, width>, held: Index, change: Int) {
  spec layout = was.chunks.layout
  spec chunk = was.label_of(2 * held)
  spec count = was.shape.handles(held) + change

  require was.is_sound(),
    was.shape.has(held),
    count >= 0,
    @shape == was.shape.with_handles(held, change)
  require @chunks.is_valid(), @chunks.keeps_firsts(was.chunks)
  require @chunks.layout == layout.after_add(chunk, Offset { handles: change })
  require @keeps_nodes(was), @keeps_labels(was)
  require every token in 0..2 * @visits.size {
    @next_of(token) == was.next_of(token) and @previous_of(token) == was.previous_of(token)
  }

  require every node in 0..@visits.size {
    @visits[node].parent == was.visits[node].parent
      and if node == held {
        @visits[node].handles == min(count, many_handles)
          and (count < many_handles or @large_counts.get(held) == count)
      } else {
        @visits[node].handles == was.visits[node].handles
          and @large_counts.get(u32(node)) == was.large_counts.get(u32(node))
      }
  }

  claim @is_sound() and @keeps_the_rest(was) and @shape.only_changes(was.shape, held)
  claim @shape.tour(held) == was.shape.tour(held) and @shape.handles(held) == count

  (entry, added) = (was.shape.spot(2 * held), Offset { handles: change })
  was.shape.holds_soundly(held, change)
  was.knows_its_chunk(2 * held, no_empty_chunk)
  layout.stays_tiled(chunk, added)
  prove every node in 0..@visits.size { @has_right_record(node) }

  prove every token, spot in @shape.spots { spot.tour < 0 or @is_linked_at(token) } by {
    prove was.is_linked_at(token) and @shape.is_root(token / 2) == was.shape.is_root(token / 2)
  }

  prove every token, spot in @shape.spots {
    spot.tour < 0 or @is_labeled_at(@chunks.layout, token)
  } by {
    prove was.is_labeled_at(layout, token) and @shape.is_last(token) == was.shape.is_last(token)
    prove spot == was.shape.spot(token).shifted(entry, added)
    was.shape.splits_no_node(token / 2)
  }

  prove every other in 0..layout.spans.size { @knows_its_first(@chunks.layout, other) } by {
    prove was.knows_its_first(layout, other)
  }
}

// What other modules need to know of any valid tours.

internal proof fn Tours.has_sound_nodes(self) {
  require @is_valid()
  claim every node: Int {
    @shape.handles(node) >= 0
      and (@shape.has(node) or @shape.handles(node) == 0)
      and not (@shape.has(node) and @ruin.has(node))
      and (0 <= node < @shape.size() or not (@shape.has(node) or @ruin.has(node)))
      and (@payload_of(node) is not none) == (0 <= node < @shape.size())
      and (@ruin.next is not none or not @ruin.has(node))
  }

  claim @shape.size() <= 1 << 31
  claim if @ruin.next is some(node) { @ruin.has(node) and @ruin.tour >= 0 }
}

// A branch is a node and its descendants, by their parents, and a tree is a root's branch.
internal proof fn Tours.follows_parents(self, outer: Int, node: Int) {
  spec parent = @shape.parent(node)

  require @is_valid(), @shape.has(node)

  claim @shape.tour(parent) == @shape.tour(node)
  claim @shape.contains(outer, node)
    == (outer == node or (parent != node and @shape.contains(outer, parent)))
  claim parent == node or not @shape.contains(node, parent)
  claim if @shape.is_root(outer) {
    @shape.contains(outer, node) == (@shape.tour(outer) == @shape.tour(node))
  }

  claim any root in 0..@shape.size() {
    @shape.is_root(root) and @shape.tour(root) == @shape.tour(node)
  }

  @shape.has_a_root(node)
  if parent != node { @shape.is_inside_its_parent(node) }
}

internal proof fn Tours.has_whole_trees(self, node: Int) {
  require @is_valid()
  claim @shape.has_one_root_with(node)
  claim if @shape.is_root(node) {
    every other in 0..@shape.size() {
      @shape.contains(node, other) == (@shape.tour(other) == @shape.tour(node))
    }
  }
}
