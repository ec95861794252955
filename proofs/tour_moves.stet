// Why the links and the labels still follow the shape after a branch is cut or linked.

part of tours

// Whether a branch lies in one chunk, and isn't a whole tour.
spec fn Tours.is_within(self, node: Int, chunk: Int) -> Bool {
  @shape.has(node)
    and not @shape.is_root(node)
    and @label_of(2 * node) == chunk
    and @label_of(2 * node + 1) == chunk
}

// Whether a root's tour could go after a token, and has that token's label. The other tours' labels
// are right for this layout, in which it isn't counted.
spec fn Tours.is_loose(self, root: Int, before: Token, layout: Layout) -> Bool {
  tour = @shape.tour(root)
  @is_linked()
    and @shape.may_link(root, before)
    and layout.is_tiled()
    and @is_labeled(layout, tour)
    and (every span in layout.spans { span.tour != tour or span.is_empty() })
    and every token, spot in @shape.spots {
      spot.tour != tour or @label_of(token) == @label_of(before)
    }
}

proof fn Tours.has_unused_tour(self) {
  require @is_sound()
  claim @shape.is_unused(@chunks.layout.next_tour()) and @chunks.layout.is_tiled()

  @chunks.tiles_its_tours()
}

proof fn Tours.adds_handles_up(self, token: Int, later: Int) {
  spec (spot, end) = (@shape.spot(token), @shape.spot(later))

  require @is_linked(), spot.tour >= 0, spot.tour == end.tour, spot.start.tokens <= end.start.tokens
  decreases end.start.tokens - spot.start.tokens

  claim spot.start.handles <= end.start.handles and spot.end.handles <= end.end.handles

  if token != later {
    @shape.splits_no_node(token / 2)
    prove @is_linked_at(token)
    @adds_handles_up(@next_of(token), later)
  }
}

proof fn Tours.counts_the_handles_below(self, node: Int) {
  require @is_linked(), @shape.has(node)
  claim if @shape.branch(node).length().handles <= 0 { @shape.is_unheld_below(node) }

  prove every other in 0..@shape.size() {
    not @shape.contains(node, other)
      or @shape.handles(other) <= @shape.branch(node).length().handles
  } by {
    @adds_handles_up(2 * node, 2 * other)
    @adds_handles_up(2 * other, 2 * node + 1)
  }
}

// The gaps on both sides of a token have the same parent for its neighbors as they do for it.
proof fn Tours.has_one_parent_at(self, token: Token) {
  spec (next, previous) = (@next_of(token), @previous_of(token))
  spec (after, before) = (Gap { side: :after, token }, Gap { side: :before, token })

  require @is_valid(), @shape.has(token / 2)

  claim @is_linked_at(token) and @shape.tour(@shape.parent(token / 2)) == @shape.tour(token / 2)
  claim @shape.is_last(token)
    or (@shape.has_gap(Gap { side: :before, token: next })
      and @shape.tour(next / 2) == @shape.tour(token / 2)
      and @shape.parent_at(Gap { side: :before, token: next }) == @shape.parent_at(after))
  claim @shape.is_first(token)
    or (@shape.has_gap(Gap { side: :after, token: previous })
      and @shape.tour(previous / 2) == @shape.tour(token / 2)
      and @shape.parent_at(Gap { side: :after, token: previous }) == @shape.parent_at(before))

  prove @is_sound() and @is_linked_at(token)
  if not @shape.is_last(token) { @shape.names_a_gap_twice(token, next) }
  if not @shape.is_first(token) { @shape.names_a_gap_twice(previous, token) }
}

// If a node's entry token is followed by an exit token, that's its own, and no child fits between.
proof fn Tours.finds_leaves(self, node: Index) {
  require @is_valid(), @shape.has(node)
  claim if @next_of(2 * node) % 2 == 1 { @shape.is_leaf(node) }

  @has_one_parent_at(2 * node)
  if @next_of(2 * node) % 2 == 1 {
    prove every child: Int { not @shape.is_child(child, node) } by {
      if @shape.is_child(child, node) { @shape.is_inside_its_parent(child) }
    }
  }
}

// Shapes

// The gap between two tokens has the same parent, whichever of them it's named by.
proof fn Shape.names_a_gap_twice(self, before: Token, after: Token) {
  spec left = Gap { side: :after, token: before }
  spec right = Gap { side: :before, token: after }

  require @is_sound(), @has_gap(right)
  require @spot(before).tour == @spot(after).tour, @spot(before).end == @spot(after).start

  claim @has_gap(left) and @parent_at(left) == @parent_at(right)

  (one, other) = (@parent_at(left), @parent_at(right))
  @tells_apart(before)
  @surrounds(one, before)
  @surrounds(other, before)
  @nests_with(one, after / 2)
  @nests_with(other, after / 2)
  prove @contains(other, one)
}

// A gap outside a branch is the same gap once the branch has been cut.
proof fn Shape.moves_by_cutting(self, node: Int, gap: Gap, tour: Int) {
  spec cut = @after_cut(node, tour)

  require @is_sound(), @has(node), not @is_root(node), @is_unused(tour)
  require @has_gap(gap), not @contains(node, gap.token / 2)

  claim cut.is_root(node) and cut.tour(node) == tour
  claim cut.has_gap(gap) and cut.parent_at(gap) == @parent_at(gap)
  claim cut.tour(gap.token / 2) == @tour(gap.token / 2) and @tour(gap.token / 2) != tour
  claim every other in 0..@size() { cut.contains(node, other) == @contains(node, other) }

  @cuts_soundly(node, tour)
}

// Links

proof fn Tours.links_soundly(self, was: Tours<P, capacity, width>, root: Index, before: Token) {
  spec after = was.next_of(before)

  require was.is_linked(),
    was.shape.may_link(root, before),
    @shape == was.shape.after_link(root, before)
  require @visits.size == was.visits.size, identical(@large_counts, was.large_counts)
  require every node in 0..@visits.size {
    @visits[node].handles == was.visits[node].handles
      and @visits[node].parent
        == if node == root { @shape.parent(root) } else { was.visits[node].parent }
  }

  require every token in 0..2 * @visits.size {
    @next_of(token)
        == (if token == before {
          2 * root
        } else if token == 2 * root + 1 {
          after
        } else {
          was.next_of(token)
        })
      and @previous_of(token)
        == (if token == 2 * root {
          before
        } else if token == after {
          2 * root + 1
        } else {
          was.previous_of(token)
        })
  }

  claim @is_linked()

  was.shape.links_soundly(root, before)
  was.shape.splits_no_node(root)
  was.shape.has_one_root(root)
  was.shape.surrounds(root, before)
  prove was.is_linked_at(before)
  was.meets_at(before)

  prove every token, spot in @shape.spots { spot.tour < 0 or @is_linked_at(token) } by {
    prove was.is_linked_at(token)
    prove @shape.is_root(token / 2) == (was.shape.is_root(token / 2) and token / 2 != root)
    (guest, point) = (was.shape.branch(root), was.shape.spot(before).at_end())
    (next, previous) = (@next_of(token), @previous_of(token))
    prove spot == was.shape.spot(token).after_splice(guest, point, false)
    prove @shape.spot(next) == was.shape.spot(next).after_splice(guest, point, false)
    prove @shape.spot(previous) == was.shape.spot(previous).after_splice(guest, point, false)
    prove @shape.is_last(token)
      or (@shape.spot(next).tour == spot.tour and @shape.spot(next).start == spot.end)
  }
}

proof fn Tours.unlinks_soundly(self, was: Tours<P, capacity, width>, cut: Index, tour: Int) {
  spec before = was.previous_of(2 * cut)
  spec after = was.next_of(2 * cut + 1)

  require was.is_linked(), was.shape.has(cut), not was.shape.is_root(cut), was.shape.is_unused(tour)
  require @shape == was.shape.after_cut(cut, tour)
  require @visits.size == was.visits.size, identical(@large_counts, was.large_counts)
  require every node in 0..@visits.size {
    @visits[node].handles == was.visits[node].handles
      and @visits[node].parent == if node == cut { cut } else { was.visits[node].parent }
  }

  require every token in 0..2 * @visits.size {
    @next_of(token)
        == (if token == 2 * cut + 1 {
          token
        } else if token == before {
          after
        } else {
          was.next_of(token)
        })
      and @previous_of(token)
        == (if token == 2 * cut {
          token
        } else if token == after {
          before
        } else {
          was.previous_of(token)
        })
  }

  claim @is_linked()

  was.shape.cuts_soundly(cut, tour)
  was.shape.is_inside_its_parent(cut)
  was.shape.splits_no_node(cut)
  prove was.is_linked_at(2 * cut) and was.is_linked_at(2 * cut + 1)
  was.meets_at(2 * cut)
  was.meets_at(2 * cut + 1)
  was.meets_at(before)
  prove not was.shape.is_last(before) and not was.shape.is_first(after)

  prove every token, spot in @shape.spots { spot.tour < 0 or @is_linked_at(token) } by {
    prove was.is_linked_at(token)
    prove @shape.is_root(token / 2) == (was.shape.is_root(token / 2) or token / 2 == cut)
    (branch, next, previous) = (was.shape.branch(cut), @next_of(token), @previous_of(token))
    prove spot == was.shape.spot(token).after_cut(branch, tour, true)
    prove @shape.spot(next) == was.shape.spot(next).after_cut(branch, tour, true)
    prove @shape.spot(previous) == was.shape.spot(previous).after_cut(branch, tour, true)
    prove @shape.is_last(token)
      or (@shape.spot(next).tour == spot.tour and @shape.spot(next).start == spot.end)
  }
}

// Labels

// A root's tour has been given a new chunk of its own.
proof fn Tours.labels_a_new_tour(
  self,
  was: Tours<P, capacity, width>,
  layout: Layout,
  root: Index,
  chunk: ChunkId,
) {
  spec tour = layout.next_tour()
  spec branch = @shape.branch(root)

  require @is_linked(), @shape.is_root(root), branch.tour == tour, identical(@ruin, was.ruin)
  require was.is_labeled(layout, tour), layout.is_tiled(), @ruin.tour < tour
  require not layout.has(chunk), chunk <= layout.spans.size
  require @chunks.layout == layout.after_start(chunk).after_add(chunk, branch.length())
  require @chunks.first_of(chunk) == 2 * root
  require every other, span in layout.spans {
    span.tour < 0 or @chunks.first_of(other) == was.chunks.first_of(other)
  }

  require @shape.spots.size == was.shape.spots.size
  require every token, spot in @shape.spots {
    if spot.tour == tour {
      @label_of(token) == chunk
        and (was.shape.spot(token).tour < 0 or was.shape.spot(token).tour == tour)
    } else {
      spot == was.shape.spot(token)
        and @label_of(token) == was.label_of(token)
        and @shape.is_last(token) == was.shape.is_last(token)
    }
  }

  claim @is_labeled(@chunks.layout, -1) and @chunks.layout.next_tour() == tour + 1
  claim every other: Int {
    @chunks.layout.span(other) == if other == chunk { branch } else { layout.span(other) }
  }

  claim every other: Int {
    other == tour or @chunks.layout.total(other) == layout.total(other)
  }

  @shape.splits_no_node(root)
  @shape.tells_apart(2 * root)
  @shape.tells_apart(2 * root + 1)
  prove every other: Int {
    @chunks.layout.span(other) == if other == chunk { branch } else { layout.span(other) }
  }

  prove every token, spot in @shape.spots { spot.tour < 0 or @is_labeled_at(@chunks.layout, token) }
}

proof fn Tours.labels_follow_unlink(
  self,
  was: Tours<P, capacity, width>,
  node: Index,
  chunk: ChunkId,
) {
  spec layout = was.chunks.layout
  spec branch = was.shape.branch(node)
  spec lighter = layout.after_add(chunk, branch.length().negated())

  require was.is_sound(),
    was.is_within(node, chunk),
    @shape == was.shape.after_cut(node, layout.next_tour())
  require @visits.size == was.visits.size, @keeps_labels(was), identical(@ruin, was.ruin)
  require every other in 0..layout.spans.size {
    first = was.chunks.first_of(other)
    @chunks.first_of(other)
      == if other == chunk and first == 2 * node { was.next_of(2 * node + 1) } else { first }
  }

  claim @is_labeled(lighter, layout.next_tour()) and lighter.is_tiled()
  claim lighter.has_no_empty_chunk_but(chunk) and lighter.total(branch.tour).tokens > 0
  claim @shape.is_root(node)
    and @shape.branch(node) == Span { tour: layout.next_tour(), end: branch.length() }
  claim 0 < branch.length().tokens <= layout.span(chunk).length().tokens
  claim every token, spot in @shape.spots {
    spot.tour != layout.next_tour() or @label_of(token) == chunk
  }

  was.has_unused_tour()
  was.knows_its_chunk(2 * node, no_empty_chunk)
  prove was.is_labeled_at(layout, 2 * node + 1) and was.is_linked_at(2 * node + 1)
  was.shape.cuts_soundly(node, layout.next_tour())
  was.shape.is_inside_its_parent(node)
  was.shape.splits_no_node(node)
  was.meets_at(2 * node)
  was.meets_at(2 * node + 1)
  layout.stays_tiled(chunk, branch.length().negated())
  prove every token, spot in @shape.spots {
    spot.tour < 0 or spot.tour == layout.next_tour() or @is_labeled_at(lighter, token)
  } by {
    prove was.is_labeled_at(layout, token) and @shape.is_last(token) == was.shape.is_last(token)
    prove spot == was.shape.spot(token).shifted(branch, branch.length().negated())
  }

  prove every other in 0..lighter.spans.size { @knows_its_first(lighter, other) } by {
    prove was.knows_its_first(layout, other)
    cases other == chunk
  }
}

proof fn Tours.labels_follow_link(
  self,
  was: Tours<P, capacity, width>,
  root: Index,
  before: Token,
  layout: Layout,
  empty: Int,
) {
  spec chunk = was.label_of(before)
  spec branch = was.shape.branch(root)

  require was.is_loose(root, before, layout),
    @shape == was.shape.after_link(root, before),
    @only_relinks(was)
  require @chunks.layout == layout.after_add(chunk, branch.length()),
    layout.has_no_empty_chunk_but(empty)

  claim @is_labeled(@chunks.layout, -1) and @chunks.layout.has_no_empty_chunk_but(empty)
  claim @chunks.layout.next_tour() == layout.next_tour() and @has_chunk(chunk)
  claim @shape.is_unused(branch.tour)

  was.shape.links_soundly(root, before)
  was.shape.splits_no_node(root)
  was.shape.has_one_root(root)
  was.shape.surrounds(root, before)
  was.shape.tells_apart(2 * root + 1)
  was.meets_at(before)
  prove was.is_labeled_at(layout, before)
  prove every other, span in layout.spans { other == chunk or span.is_apart(layout.span(chunk)) }
  layout.stays_tiled(chunk, branch.length())
  prove every token, spot in @shape.spots {
    spot.tour < 0 or @is_labeled_at(@chunks.layout, token)
  } by {
    prove @shape.is_last(token) == (was.shape.is_last(token) and token / 2 != root)
    prove spot == was.shape.spot(token).after_splice(branch, was.shape.spot(before).at_end(), false)
    if was.shape.spot(token).tour != branch.tour { prove was.is_labeled_at(layout, token) }
  }

  prove every other in 0..layout.spans.size { @knows_its_first(@chunks.layout, other) } by {
    prove was.knows_its_first(layout, other)
    cases other == chunk
  }
}

// A whole tour is about to leave its only chunk.
proof fn Tours.empties_its_chunk(self, root: Index, chunk: ChunkId) {
  spec layout = @chunks.layout
  spec branch = @shape.branch(root)
  spec lighter = layout.after_add(chunk, branch.length().negated())

  require @is_sound(), @shape.is_root(root), @label_of(2 * root) == chunk, layout.is_alone(chunk)

  claim layout.span(chunk) == branch and lighter.is_tiled() and @is_labeled(lighter, branch.tour)
  claim lighter.has_no_empty_chunk_but(chunk) and lighter.next_tour() == layout.next_tour()
  claim every span in lighter.spans { span.tour != branch.tour or span.is_empty() }

  @chunks.tiles_its_tours()
  prove @is_labeled_at(layout, 2 * root) and @is_labeled_at(layout, 2 * root + 1)
  layout.stays_tiled(chunk, branch.length().negated())
}

// A branch that was in several chunks now has whole ones.
proof fn Tours.has_own_chunks(self, was: Tours<P, capacity, width>, node: Index) {
  spec before = was.previous_of(2 * node)
  spec layout = @chunks.layout

  require was.is_sound(), @is_sound(), @only_splits(was)
  require was.shape.has(node),
    not was.shape.is_root(node),
    was.label_of(2 * node) != was.label_of(2 * node + 1)
  require @span_around(before).end.tokens <= @shape.spot(before).end.tokens
  require @span_around(2 * node + 1).end == @shape.spot(2 * node + 1).end

  claim layout.is_before(@label_of(2 * node), @label_of(2 * node + 1))
  claim layout.range(@label_of(2 * node), @label_of(2 * node + 1)) == @shape.branch(node)
  claim @shape.is_unused(layout.next_tour())

  @has_unused_tour()
  was.knows_its_chunk(2 * node, no_empty_chunk)
  was.knows_its_chunk(2 * node + 1, no_empty_chunk)
  @knows_its_chunk(2 * node, no_empty_chunk)
  @knows_its_chunk(2 * node + 1, no_empty_chunk)
  @knows_its_chunk(before, no_empty_chunk)
}

proof fn Tours.labels_follow_cut(self, was: Tours<P, capacity, width>, node: Index) {
  spec layout = was.chunks.layout
  spec branch = was.shape.branch(node)

  require was.is_sound(), was.shape.has(node), not was.shape.is_root(node)
  require layout.range(was.label_of(2 * node), was.label_of(2 * node + 1)) == branch
  require @is_linked(), @chunks.is_valid(), @chunks.keeps_firsts(was.chunks)
  require @shape == was.shape.after_cut(node, layout.next_tour()),
    @chunks.layout == layout.after_cut(branch)
  require @keeps_other_nodes(was), @keeps_labels(was)

  claim @is_sound() and @keeps_the_rest(was)

  was.has_unused_tour()
  was.knows_its_chunk(2 * node, no_empty_chunk)
  was.knows_its_chunk(2 * node + 1, no_empty_chunk)
  was.shape.cuts_soundly(node, layout.next_tour())
  was.shape.is_inside_its_parent(node)
  was.shape.splits_no_node(node)
  prove every span in layout.spans { branch.covers(span) or branch.is_apart(span) }
  prove every token, spot in @shape.spots {
    spot.tour < 0 or @is_labeled_at(@chunks.layout, token)
  } by {
    prove was.is_labeled_at(layout, token)
    prove @shape.is_last(token) == (was.shape.is_last(token) or token == 2 * node + 1)
    prove spot == was.shape.spot(token).after_cut(branch, layout.next_tour(), true)
    prove @span_around(token) == was.span_around(token).after_cut(branch, layout.next_tour(), true)
    was.shape.splits_no_node(token / 2)
  }

  prove every other in 0..layout.spans.size { @knows_its_first(@chunks.layout, other) } by {
    prove was.knows_its_first(layout, other)
    (first, tour) = (was.chunks.first_of(other), layout.next_tour())
    prove @chunks.layout.span(other) == layout.span(other).after_cut(branch, tour, true)
    prove @shape.spot(first) == was.shape.spot(first).after_cut(branch, tour, true)
    prove layout.span(other).covers(was.shape.spot(first))
  }
}

proof fn Tours.labels_follow_splice(
  self,
  was: Tours<P, capacity, width>,
  root: Index,
  before: Token,
) {
  spec layout = was.chunks.layout
  spec branch = was.shape.branch(root)
  spec point = was.shape.spot(before).at_end()

  require was.is_sound(), was.shape.may_link(root, before), was.span_around(before).end == point.end
  require @is_linked(), @chunks.is_valid(), @chunks.keeps_firsts(was.chunks)
  require @shape == was.shape.after_link(root, before),
    @chunks.layout == layout.after_splice(branch.tour, point)
  require @keeps_other_nodes(was), @keeps_labels(was)

  claim @is_sound() and @keeps_the_rest(was)

  was.has_unused_tour()
  was.knows_its_chunk(before, no_empty_chunk)
  was.knows_its_chunk(2 * root + 1, no_empty_chunk)
  was.shape.links_soundly(root, before)
  was.shape.has_one_root(root)
  was.shape.surrounds(root, before)
  was.meets_at(before)
  prove layout.whole(branch.tour) == branch
  prove every token, spot in @shape.spots {
    spot.tour < 0 or @is_labeled_at(@chunks.layout, token)
  } by {
    prove was.is_labeled_at(layout, token)
    prove @shape.is_last(token) == (was.shape.is_last(token) and token / 2 != root)
    prove spot == was.shape.spot(token).after_splice(branch, point, false)
    prove @span_around(token) == was.span_around(token).after_splice(branch, point, false)
    was.shape.splits_no_node(token / 2)
  }

  prove every other in 0..layout.spans.size { @knows_its_first(@chunks.layout, other) } by {
    prove was.knows_its_first(layout, other)
  }
}
