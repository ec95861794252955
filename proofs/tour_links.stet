// What's proved of the tours' own data: the links follow the shape's order, and each token's label
// is the chunk whose span it's in.

part of tours

spec fn Tours.next_of(self, token: Int) -> Token {
  if 0 <= token < 2 * @visits.size { @visits[token / 2].next[token % 2] } else { 0 }
}

spec fn Tours.previous_of(self, token: Int) -> Token {
  if 0 <= token < 2 * @visits.size { @visits[token / 2].previous[token % 2] } else { 0 }
}

spec fn Tours.label_of(self, token: Int) -> ChunkId {
  if 0 <= token < 2 * @visits.size { @visits[token / 2].chunk[token % 2] } else { 0 }
}

// The span of a token's chunk.
spec fn Tours.span_around(self, token: Int) -> Span { @chunks.layout.span(@label_of(token)) }

spec fn Tours.has_right_record(self, node: Int) -> Bool {
  (visit, handles) = (@visits[node], @shape.handles(node))
  visit.handles == min(handles, many_handles)
    and (handles < many_handles or @large_counts.get(u32(node)) == handles)
    and (not @shape.has(node) or visit.parent == @shape.parent(node))
}

spec fn Tours.is_linked_at(self, token: Int) -> Bool {
  (spot, next, previous) =
    (@shape.spot(token), @shape.spot(@next_of(token)), @shape.spot(@previous_of(token)))
  (if @shape.is_last(token) {
    @next_of(token) == token
  } else {
    next.tour == spot.tour and next.start == spot.end
  })
    and if @shape.is_first(token) {
      @previous_of(token) == token
    } else {
      previous.tour == spot.tour and previous.end == spot.start
    }
}

spec fn are_usable_sizes(capacity: Int, width: Int) -> Bool {
  capacity >= 8 and is_usable_width(width)
}

spec fn Tours.is_linked(self) -> Bool {
  are_usable_sizes(capacity, width)
    and @shape.is_sound()
    and @shape.size() == @visits.size <= 1 << 31
    and (every node in 0..@visits.size { @has_right_record(node) })
    and every token, spot in @shape.spots { spot.tour < 0 or @is_linked_at(token) }
}

spec fn Tours.is_labeled_at(self, layout: Layout, token: Int) -> Bool {
  (spot, span) = (@shape.spot(token), layout.span(@label_of(token)))
  span.covers(spot)
    and spot.tour != @ruin.tour
    and (spot.start.tokens > span.start.tokens or spot.start == span.start)
    and (spot.end.tokens < span.end.tokens or spot.end == span.end)
    and (not @shape.is_last(token) or spot.end == layout.total(spot.tour))
}

spec fn Tours.knows_its_first(self, layout: Layout, chunk: Int) -> Bool {
  (first, span) = (@shape.spot(@chunks.first_of(chunk)), layout.span(chunk))
  span.tour < 0
    or span.tour == @ruin.tour
    or if span.is_empty() {
      span.start == span.end
    } else {
      first.tour == span.tour and first.start == span.start
    }
}

// While a branch is between tours, it has one of its own, which is `loose` and needn't have chunks.
spec fn Tours.is_labeled(self, layout: Layout, loose: Int) -> Bool {
  (every token, spot in @shape.spots {
    spot.tour < 0 or spot.tour == loose or @is_labeled_at(layout, token)
  }) and (every chunk in 0..layout.spans.size { @knows_its_first(layout, chunk) })
}

// Only a chunk that has just lost a branch may be empty.
spec fn Tours.is_sound_but_for(self, empty: Int) -> Bool {
  @is_linked()
    and @chunks.is_valid()
    and @is_labeled(@chunks.layout, -1)
    and @ruin.tour < @chunks.layout.next_tour()
    and @chunks.layout.has_no_empty_chunk_but(empty)
}

spec fn Tours.is_sound(self) -> Bool { @is_sound_but_for(no_empty_chunk) }

// The same and more, for other modules, whose proofs shouldn't have to look inside.
internal spec fn Tours.is_valid(self) -> Bool {
  opaque

  @is_sound() and @has_sound_ruin()
}

// Whether a node is in no tour, not even one that's being dismantled.
internal spec fn Tours.is_free(self, node: Int) -> Bool {
  0 <= node < @shape.size() and not @shape.has(node) and not @ruin.has(node)
}

// Whether a chunk is in a tour that has tokens, and isn't being dismantled.
spec fn Tours.has_chunk(self, chunk: Int) -> Bool {
  tour = @chunks.layout.span(chunk).tour
  tour >= 0 and tour != @ruin.tour and @chunks.layout.total(tour).tokens > 0
}

// What a call leaves alone

// Whether the nodes still have what the caller keeps with them.
internal spec fn Tours.keeps_payloads(self, before: Tours<P, capacity, width>) -> Bool {
  @visits.size == before.visits.size
    and every node in 0..@visits.size { @keeps_payload(before, node) }
}

internal spec fn Tours.keeps_payload(self, before: Tours<P, capacity, width>, node: Int) -> Bool {
  identical(@payload_of(node), before.payload_of(node))
    and @generation_of(node) == before.generation_of(node)
}

internal spec fn Tours.payload_of(self, node: Int) -> P? {
  if 0 <= node < @visits.size { some(@visits[node].payload) } else { none }
}

internal spec fn Tours.generation_of(self, node: Int) -> Int {
  @visits.get(node)?.generation else 0
}

// Whether the nodes that are in no tour are as they were.
spec fn Tours.keeps_other_nodes(self, before: Tours<P, capacity, width>) -> Bool {
  @keeps_payloads(before) and identical(@ruin, before.ruin) and every token in 0..2 * @visits.size {
    @shape.spot(token).tour >= 0
      or (@next_of(token) == before.next_of(token)
        and @previous_of(token) == before.previous_of(token)
        and @label_of(token) == before.label_of(token))
  }
}

// The same, and that the chunks of a tour that's being dismantled are too.
spec fn Tours.keeps_the_rest(self, before: Tours<P, capacity, width>) -> Bool {
  (layout, earlier) = (@chunks.layout, before.chunks.layout)
  @keeps_other_nodes(before)
    and layout.total(@ruin.tour) == earlier.total(@ruin.tour)
    and every chunk, span in earlier.spans {
      span.tour < 0 or span.tour != @ruin.tour or layout.span(chunk) == span
    }
}

spec fn Tours.keeps_labels(self, before: Tours<P, capacity, width>) -> Bool {
  every token in 0..2 * @visits.size { @label_of(token) == before.label_of(token) }
}

// All that other modules need of `keeps_the_rest`.
internal spec fn Tours.keeps_nodes(self, before: Tours<P, capacity, width>) -> Bool {
  @keeps_payloads(before) and identical(@ruin, before.ruin)
}

spec fn Tours.only_joins(
  self,
  before: Tours<P, capacity, width>,
  left: Token,
  right: Token,
) -> Bool {
  identical(self, Tours { ..before, visits: @visits })
    and @keeps_payloads(before)
    and @keeps_labels(before)
    and (every node in 0..@visits.size {
      @visits[node].handles == before.visits[node].handles
        and @visits[node].parent == before.visits[node].parent
    })
    and every token in 0..2 * @visits.size {
      @next_of(token) == (if token == left { right } else { before.next_of(token) })
        and @previous_of(token) == (if token == right { left } else { before.previous_of(token) })
    }
}

spec fn Tours.only_relinks(self, before: Tours<P, capacity, width>) -> Bool {
  @keeps_other_nodes(before) and @keeps_labels(before) and identical(@chunks, before.chunks)
}

// Whether the nodes' records have changed only in the labels of the tokens in a run.
spec fn Tours.only_relabels(
  self,
  before: Tours<P, capacity, width>,
  run: Span,
  chunk: ChunkId,
) -> Bool {
  @keeps_payloads(before)
    and identical(@shape, before.shape)
    and identical(@ruin, before.ruin)
    and identical(@large_counts, before.large_counts)
    and (every node in 0..@visits.size {
      @visits[node].handles == before.visits[node].handles
        and @visits[node].parent == before.visits[node].parent
    })
    and every token in 0..2 * @visits.size {
      @next_of(token) == before.next_of(token)
        and @previous_of(token) == before.previous_of(token)
        and @label_of(token)
          == if run.covers(@shape.spot(token)) { chunk } else { before.label_of(token) }
    }
}

// Whether each token's chunk is now part of the one that it had.
spec fn Tours.only_splits(self, before: Tours<P, capacity, width>) -> Bool {
  identical(@shape, before.shape)
    and @keeps_the_rest(before)
    and identical(@chunks.layout.totals, before.chunks.layout.totals)
    and (every token, spot in @shape.spots {
      spot.tour < 0 or before.span_around(token).covers(@span_around(token))
    })
    and every chunk, span in before.chunks.layout.spans {
      span.tour < 0 or @chunks.layout.span(chunk).tour == span.tour
    }
}

// Lemmas

proof fn Tours.knows_its_chunk(self, token: Int, empty: Int) {
  spec span = @span_around(token)

  require @is_sound_but_for(empty), @shape.spot(token).tour >= 0

  claim @is_labeled_at(@chunks.layout, token) and @is_linked_at(token)
  claim @chunks.layout.whole(span.tour).covers(span) and span.tour < @chunks.layout.next_tour()
  claim every other, spot in @shape.spots {
    span.covers(spot) == (spot.tour >= 0 and @label_of(other) == @label_of(token))
  }

  claim every chunk, other in @chunks.layout.spans {
    chunk == @label_of(token) or other.is_apart(span)
  }

  @chunks.tiles_its_tours()
}

proof fn Tours.labels_its_first(self, chunk: Int, empty: Int) {
  spec first = @chunks.first_of(chunk)
  spec span = @chunks.layout.span(chunk)

  require @is_sound_but_for(empty), @has_chunk(chunk), not span.is_empty()

  claim @label_of(first) == chunk and @shape.spot(first).tour == span.tour
  claim @shape.spot(first).start == span.start and span.start.tokens < span.end.tokens

  @chunks.tiles_its_tours()
}

// Nothing comes between two tokens that meet, and they agree on the handles before them.
proof fn Tours.meets_at(self, token: Int) {
  spec spot = @shape.spot(token)

  require @is_linked(), spot.tour >= 0

  claim every other, next in @shape.spots {
    if next.tour == spot.tour and next.start.tokens == spot.end.tokens {
      other == @next_of(token) and next.start == spot.end and not @shape.is_last(token)
    }
  }

  claim every other, previous in @shape.spots {
    if previous.tour == spot.tour and previous.end.tokens == spot.start.tokens {
      other == @previous_of(token) and previous.end == spot.start
    }
  }

  claim every other, same in @shape.spots {
    if same.tour == spot.tour and same.start.tokens == spot.start.tokens { other == token }
  }

  prove @is_linked_at(token)
  @shape.splits_no_node(token / 2)
  @shape.tells_apart(@previous_of(token))
}

// The tokens at one side of a chunk have gone to a new one, `part`.
proof fn Tours.splits_soundly(
  self,
  was: Tours<P, capacity, width>,
  side: Side,
  first: Token,
  part: ChunkId,
  moved: Offset,
  empty: Int,
) {
  spec chunk = was.label_of(first)
  spec span = was.span_around(first)
  spec start = was.shape.spot(first).start
  spec run = Span { tour: span.tour, start, end: start.plus(moved) }
  spec edge = Span { tour: span.tour, start: span.edge(side), end: span.edge(side) }
  spec layout = was.chunks.layout

  require was.is_sound_but_for(empty), was.shape.spot(first).tour >= 0
  require 0 < moved.tokens < span.length().tokens, run.edge(side) == span.edge(side)
  require @is_linked(), @chunks.is_valid(), @only_relabels(was, run, part)
  require not layout.has(part), part <= layout.spans.size
  require @chunks.layout == layout.with_span(part, edge).after_transfer(chunk, side, part, moved)
  require @chunks.first_of(part) == first
  require every other, before in layout.spans {
    before.tour < 0
      or (other == chunk and side == :before)
      or @chunks.first_of(other) == was.chunks.first_of(other)
  }

  require side == :after
    or (@shape.spot(@chunks.first_of(chunk)).tour == run.tour
      and @shape.spot(@chunks.first_of(chunk)).start == run.end)

  claim @is_sound_but_for(empty) and @only_splits(was)
  claim every token, spot in @shape.spots {
    if spot.tour == span.tour
        and spot.end.tokens == (if side == :before { run.end } else { run.start }).tokens {
      @span_around(token).end == spot.end
    }
  }

  was.knows_its_chunk(first, empty)
  was.meets_at(if side == :before { @chunks.first_of(chunk) } else { first })
  rest = if side == :before {
    Span { ..span, start: run.end }
  } else {
    Span { ..span, end: run.start }
  }

  prove every other: Int {
    @chunks.layout.span(other)
      == if other == part { run } else if other == chunk { rest } else { layout.span(other) }
  }

  prove every token, spot in @shape.spots { spot.tour < 0 or @is_labeled_at(@chunks.layout, token) }
  prove every other in 0..@chunks.layout.spans.size { @knows_its_first(@chunks.layout, other) }
}

// All the tokens of a chunk have gone to its neighbor.
proof fn Tours.merges_soundly(
  self,
  was: Tours<P, capacity, width>,
  chunk: ChunkId,
  side: Side,
  sibling: ChunkId,
) {
  spec layout = was.chunks.layout
  spec span = layout.span(chunk)

  require was.is_sound_but_for(chunk), was.has_chunk(chunk), not span.is_empty()
  require layout.is_beside(sibling, side, chunk)
  require @is_linked(), @chunks.is_valid(), @only_relabels(was, span, sibling)
  require @chunks.layout == layout.after_transfer(chunk, side, sibling, span.length())
  require every other, before in layout.spans {
    before.tour < 0
      or @chunks.first_of(other)
        == was.chunks.first_of(if other == sibling and side == :after { chunk } else { other })
  }

  claim @is_sound_but_for(chunk) and @keeps_the_rest(was) and @chunks.layout.span(chunk).is_empty()

  was.labels_its_first(chunk, chunk)
  was.labels_its_first(sibling, chunk)
  was.knows_its_chunk(was.chunks.first_of(chunk), chunk)
  both = if side == :before { layout.range(sibling, chunk) } else { layout.range(chunk, sibling) }
  point = if side == :before { span.end } else { span.start }
  prove every other: Int {
    @chunks.layout.span(other)
      == if other == sibling {
        both
      } else if other == chunk {
        Span { ..span, start: point, end: point }
      } else {
        layout.span(other)
      }
  }

  prove every token, spot in @shape.spots { spot.tour < 0 or @is_labeled_at(@chunks.layout, token) }
  prove every other in 0..@chunks.layout.spans.size { @knows_its_first(@chunks.layout, other) }
}
