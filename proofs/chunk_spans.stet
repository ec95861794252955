// What's proved of the order and the totals of chunks. A proof keeps the span of its tour that each
// chunk and block covers. A block's items tile its span, and every total is the length of a span.

part of chunks

// A point in a tour, given by the tokens and the handles that come before it.
internal spec data Offset { tokens: Int = 0, handles: Int = 0 }

internal spec fn Offset.plus(self, other: Offset) -> Offset {
  Offset { tokens: @tokens + other.tokens, handles: @handles + other.handles }
}

internal spec fn Offset.minus(self, other: Offset) -> Offset {
  Offset { tokens: @tokens - other.tokens, handles: @handles - other.handles }
}

internal spec fn Offset.negated(self) -> Offset { Offset {}.minus(self) }

internal spec fn Totals.offset(self) -> Offset { Offset { tokens: @tokens, handles: @handles } }

// Tours are numbered from 0, and a number is never used again. The default is in no tour.
internal spec data Span { tour: Int = -1, start: Offset = Offset {}, end: Offset = Offset {} }

internal spec fn Span.length(self) -> Offset { @end.minus(@start) }

internal spec fn Span.is_empty(self) -> Bool { @start.tokens == @end.tokens }

internal spec fn Span.covers(self, other: Span) -> Bool {
  @tour == other.tour and @start.tokens <= other.start.tokens and other.end.tokens <= @end.tokens
}

internal spec fn Span.is_apart(self, other: Span) -> Bool {
  @tour != other.tour or @end.tokens <= other.start.tokens or other.end.tokens <= @start.tokens
}

spec fn Span.has_edge_in(self, other: Span) -> Bool {
  @tour == other.tour
    and (other.start.tokens < @start.tokens < other.end.tokens
      or other.start.tokens < @end.tokens < other.end.tokens)
}

internal spec fn Span.edge(self, side: Side) -> Offset {
  if side == :before { @start } else { @end }
}

internal spec fn Span.at_end(self) -> Span { Span { ..self, start: @end } }

// Moves whichever of a span's ends are at the end of `changed` or later.
internal spec fn Span.shifted(self, changed: Span, change: Offset) -> Span {
  if @tour != changed.tour { return self }
  start = if @start.tokens >= changed.end.tokens { @start.plus(change) } else { @start }
  end = if @end.tokens >= changed.end.tokens { @end.plus(change) } else { @end }
  Span { tour: @tour, start, end }
}

// Where a span is once `range` has been cut out to be a new tour. It only goes along if it may.
internal spec fn Span.after_cut(self, range: Span, tour: Int, may_go: Bool) -> Span {
  if may_go and range.covers(self) {
    return Span { tour, start: @start.minus(range.start), end: @end.minus(range.start) }
  }

  @shifted(range, range.start.minus(range.end))
}

// Where a span is once the whole tour `guest` has been put just after `host`. Only a span that may
// grow takes in a guest that comes at its end.
internal spec fn Span.after_splice(self, guest: Span, host: Span, may_grow: Bool) -> Span {
  if @tour == guest.tour {
    return Span { tour: host.tour, start: @start.plus(host.end), end: @end.plus(host.end) }
  }

  if may_grow or @start.tokens >= host.end.tokens { @shifted(host, guest.end) } else { self }
}

// All that other modules know of the chunks: the span of each, and the totals of each tour.
internal spec data Layout { spans: List<Span> = [], totals: List<Offset> = [] }

internal spec fn Layout.span(self, chunk: Int) -> Span { @spans.get(chunk) else Span {} }

internal spec fn Layout.has(self, chunk: Int) -> Bool { @span(chunk).tour >= 0 }

internal spec fn Layout.total(self, tour: Int) -> Offset { @totals.get(tour) else Offset {} }

internal spec fn Layout.whole(self, tour: Int) -> Span { Span { tour, end: @total(tour) } }

internal spec fn Layout.next_tour(self) -> Int { @totals.size }

internal spec fn Layout.range(self, first: Int, last: Int) -> Span {
  Span { ..@span(first), end: @span(last).end }
}

internal spec fn Layout.has_no_empty_chunk(self) -> Bool { @has_no_empty_chunk_but(-1) }

internal spec fn Layout.has_no_empty_chunk_but(self, empty: Int) -> Bool {
  every chunk, span in @spans { span.tour < 0 or chunk == empty or not span.is_empty() }
}

internal spec fn Layout.is_before(self, first: Int, last: Int) -> Bool {
  @has(first)
    and @span(first).tour == @span(last).tour
    and @span(first).end.tokens <= @span(last).start.tokens
}

internal spec fn Layout.is_beside(self, chunk: Int, side: Side, other: Int) -> Bool {
  (left, right) = if side == :before { (chunk, other) } else { (other, chunk) }
  left != right and @is_before(left, right) and @span(left).end == @span(right).start
}

internal spec fn Layout.is_alone(self, chunk: Int) -> Bool {
  @span(chunk) == @whole(@span(chunk).tour)
    and every other, span in @spans { other == chunk or span.tour != @span(chunk).tour }
}

// Whether the chunks lie inside their tours, and don't overlap.
internal spec fn Layout.is_tiled(self) -> Bool {
  (every span in @spans {
    span.tour < 0
      or (span.tour < @next_tour()
        and span.start.tokens <= span.end.tokens
        and @whole(span.tour).covers(span))
  })
    and every a, one in @spans {
      every b, other in @spans { a == b or one.tour < 0 or one.is_apart(other) }
    }
}

internal spec fn Layout.with_span(self, chunk: Int, span: Span) -> Layout {
  Layout { ..self, spans: with_entry(@spans, chunk, span) }
}

internal spec fn Layout.after_start(self, chunk: Int) -> Layout {
  Layout {
    spans: with_entry(@spans, chunk, Span { tour: @next_tour() }),
    totals: with_entry(@totals, @next_tour(), Offset {}),
  }
}

internal spec fn Layout.after_transfer(
  self,
  from: Int,
  side: Side,
  to: Int,
  moved: Offset,
) -> Layout {
  (left, right) = if side == :before { (to, from) } else { (from, to) }
  border = if side == :before { @span(to).end.plus(moved) } else { @span(from).end.minus(moved) }
  Layout { ..self, spans: with_border(@spans, left, right, border) }
}

internal spec fn Layout.after_add(self, chunk: Int, change: Offset) -> Layout {
  changed = @span(chunk)
  spans = @spans.map(span => span.shifted(changed, change))
  Layout {
    spans: with_entry(spans, chunk, Span { ..changed, end: changed.end.plus(change) }),
    totals: with_entry(@totals, changed.tour, @total(changed.tour).plus(change)),
  }
}

internal spec fn Layout.after_cut(self, range: Span) -> Layout {
  totals = with_entry(@totals, range.tour, @total(range.tour).minus(range.length()))
  Layout {
    spans: @spans.map(span => span.after_cut(range, @next_tour(), true)),
    totals: with_entry(totals, @next_tour(), range.length()),
  }
}

internal spec fn Layout.after_splice(self, guest: Int, host: Span) -> Layout {
  Layout {
    spans: @spans.map(span => span.after_splice(@whole(guest), host, false)),
    totals: with_entry(@totals, host.tour, @total(host.tour).plus(@total(guest))),
  }
}

internal spec fn Layout.after_discard(self, tour: Int) -> Layout {
  Layout { ..self, spans: without_tour(@spans, tour) }
}

internal spec fn without_tour(spans: [Span], tour: Int) -> [Span] {
  spans.map(span => if span.tour == tour { Span {} } else { span })
}

// Moves the point at which two neighbors meet.
spec fn with_border(spans: [Span], left: Int, right: Int, border: Offset) -> [Span] {
  (first, second) = (spans.get(left) else Span {}, spans.get(right) else Span {})
  with_entry(with_entry(spans, left, Span { ..first, end: border }), right, Span {
    ..second,
    start: border,
  })
}

// The item at the top of a tour, and the level of the block that it would belong in.
spec data Top { level: Int, item: Int }

spec fn Chunks.span_of(self, level: Int, item: Int) -> Span {
  if level == 0 { @layout.span(item) } else { @block_span(item) }
}

spec fn Chunks.block_span(self, block: Int) -> Span { @block_spans.get(block) else Span {} }

spec fn Chunks.span_at(self, block: Int, at: Int) -> Span {
  @span_of(@level_of(block), @item_at(block, at))
}

// The point before a block's item, or after its last one.
spec fn Chunks.edge_at(self, block: Int, at: Int) -> Offset {
  if at < @size_of(block) { @span_at(block, at).start } else { @block_span(block).end }
}

spec fn Chunks.range_at(self, block: Int, start: Int, end: Int) -> Span {
  Span { ..@block_span(block), start: @edge_at(block, start), end: @edge_at(block, end) }
}

spec fn Chunks.totals_of(self, level: Int, item: Int) -> Offset {
  if level > 0 { return (@blocks.get(item)?.totals else Totals {}).offset() }
  chunk = @chunks.get(item) else return Offset {}
  Offset { tokens: chunk.tokens, handles: chunk.handles }
}

// Whether an item is in a tour, and belongs in a block of this level.
spec fn Chunks.is_placed(self, level: Int, item: Int) -> Bool {
  @span_of(level, item).tour >= 0 and (level == 0 or @level_of(item) == level - 1)
}

spec fn Chunks.has_block(self, block: Int) -> Bool { @block_span(block).tour >= 0 }

spec fn Chunks.fits_its_span(self, level: Int, item: Int) -> Bool {
  span = @span_of(level, item)
  @is_item(level, item)
    and span.tour < @tops.size
    and 0 <= span.start.tokens <= span.end.tokens
    and @totals_of(level, item) == span.length()
    and if @owner_of(level, item) is some(block) {
      @block_span(block).tour == span.tour
    } else {
      @tops.get(span.tour) == Top { level, item } and span == @layout.whole(span.tour)
    }
}

spec fn Chunks.is_tiled(self, block: Int) -> Bool {
  span = @block_span(block)
  (@size_of(block) > 0 or span.start == span.end)
    and (every at in 0..@size_of(block) {
      span.covers(@span_at(block, at))
        and (at > 0 or @span_at(block, at).start == span.start)
        and (at < @size_of(block) - 1 or @span_at(block, at).end == span.end)
    })
    and every at in 0..@size_of(block) {
      every earlier in 0..at {
        @span_at(block, earlier).end.tokens <= @span_at(block, at).start.tokens
          and (earlier < at - 1 or @span_at(block, earlier).end == @span_at(block, at).start)
      }
    }
}

spec fn Chunks.is_spanned(self) -> Bool {
  @layout.spans.size == @chunks.size
    and @block_spans.size == @blocks.size
    and @tops.size == @layout.totals.size
    and (every chunk in 0..@chunks.size {
      if @layout.has(chunk) { @fits_its_span(0, chunk) }
    })
    and (every block in 0..@blocks.size {
      if @has_block(block) { @fits_its_span(@level_of(block) + 1, block) }
    })
    and @all_are_tiled()
}

spec fn Chunks.all_are_tiled(self) -> Bool {
  every block in 0..@blocks.size {
    if @has_block(block) { @is_tiled(block) }
  }
}

// Only a cut empties a block, and it then removes it.
spec fn Chunks.is_sound_but_for(self, empty: Int) -> Bool {
  @is_linked() and @is_spanned() and every block in 0..@blocks.size {
    if @has_block(block) and block != empty { @size_of(block) > 0 }
  }
}

spec fn Chunks.is_sound(self) -> Bool { @is_sound_but_for(-1) }

// The same, for other modules, whose proofs shouldn't have to look inside.
internal spec fn Chunks.is_valid(self) -> Bool {
  opaque

  @is_sound()
}

// Whether a chunk has no block above it.
internal spec fn Chunks.is_top(self, chunk: Int) -> Bool { @owner_of(0, chunk) is none }

// Whether a chunk is just at one side of another, in the same block.
internal spec fn Chunks.is_sibling(self, chunk: Int, side: Side, other: Int) -> Bool {
  opaque

  block = @owner_of(0, other) else return false
  @layout.has(other) and any at in 0..@size_of(block) {
    next = if side == :before { at - 1 } else { at + 1 }
    @item_at(block, at) == other and 0 <= next < @size_of(block) and @item_at(block, next) == chunk
  }
}

// What a call leaves alone

internal spec fn Chunks.first_of(self, chunk: Int) -> u32 { @chunks.get(chunk)?.first else 0 }

internal spec fn Chunks.keeps_firsts(self, before: Chunks<width>) -> Bool {
  every chunk in 0..before.layout.spans.size {
    if before.layout.has(chunk) { @first_of(chunk) == before.first_of(chunk) }
  }
}

// Whether other modules can't tell the two apart.
spec fn Chunks.looks_like(self, before: Chunks<width>) -> Bool {
  identical(@layout, before.layout) and @keeps_firsts(before)
}

spec fn Chunks.keeps_items(self, before: Chunks<width>, block: Int) -> Bool {
  @size_of(block) == before.size_of(block) and identical(@items.get(block), before.items.get(block))
}

// Whether nothing that's in a tour has changed, though a chunk or a block may have been added.
spec fn Chunks.keeps_tours(self, before: Chunks<width>) -> Bool {
  identical(@tops, before.tops)
    and identical(@layout.totals, before.layout.totals)
    and (every chunk: Int { @layout.span(chunk) == before.layout.span(chunk) })
    and (every block: Int { @block_span(block) == before.block_span(block) })
    and (every chunk, record in before.chunks {
      if before.layout.has(chunk) { @chunks.get(chunk) == record }
    })
    and every block, record in before.blocks {
      if before.has_block(block) { @blocks.get(block) == record and @keeps_items(before, block) }
    }
}

// Whether only blocks of one tour have changed, at this level or above.
spec fn Chunks.keeps_below(self, before: Chunks<width>, tour: Int, level: Int) -> Bool {
  @looks_like(before)
    and (every chunk, span in before.layout.spans {
      if span.tour >= 0 and (span.tour != tour or level > 0) {
        @owner_of(0, chunk) == before.owner_of(0, chunk)
      }
    })
    and every block, span in before.block_spans {
      if span.tour >= 0 {
        @block_span(block).tour == span.tour
          and @level_of(block) == before.level_of(block)
          and ((span.tour == tour and @level_of(block) >= level)
            or (@block_span(block) == span and @keeps_items(before, block)))
          and ((span.tour == tour and @level_of(block) + 1 >= level)
            or @owner_of(1, block) == before.owner_of(1, block))
      }
    }
}

// Whether just one block of its level has changed, by giving items to a new one.
spec fn Chunks.only_split(self, before: Chunks<width>, block: Int) -> Bool {
  level = before.level_of(block)
  @keeps_below(before, before.block_span(block).tour, level)
    and (every other in 0..before.blocks.size {
      if other != block and before.is_placed(level + 1, other) {
        @block_span(other) == before.block_span(other)
      }
    })
    and every item: Int {
      if before.is_placed(level, item) and @owner_of(level, item) != before.owner_of(level, item) {
        before.owner_of(level, item) == block
          and @owner_of(level, item) is some(owner)
          and not before.has_block(owner)
      }
    }
}

// The way up from a block

spec fn Chunks.is_above(self, block: Int, start: Int) -> Bool {
  @block_span(block).covers(@block_span(start)) and @level_of(block) >= @level_of(start)
}

// Whether the only change is to the totals of the blocks from `start` up to, but not including, a
// level.
spec fn Chunks.adds_above(
  self,
  before: Chunks<width>,
  start: Int,
  level: Int,
  change: Totals,
) -> Bool {
  identical(self, Chunks { ..before, blocks: @blocks })
    and @blocks.size == before.blocks.size
    and every block, was in before.blocks {
      is_done = before.is_above(block, start) and was.level < level
      @blocks[block] == Block { ..was, totals: @blocks[block].totals }
        and @blocks[block].totals.offset()
          == if is_done { was.totals.offset().plus(change.offset()) } else { was.totals.offset() }
    }
}

// Whether climbing from a block passes each block that covers it, and ends at the tour's totals.
spec fn Chunks.has_one_way_up(self, start: Int) -> Bool {
  (every block in 0..@blocks.size {
    if @is_above(block, start) {
      if @owner_of(1, block) is some(parent) {
        @is_above(parent, start) and @level_of(parent) == @level_of(block) + 1
      } else {
        @totals_of(1, block) == @layout.total(@block_span(start).tour)
      }
    }
  })
    and every a in 0..@blocks.size {
      every b in 0..@blocks.size {
        if a != b and @is_above(a, start) and @is_above(b, start) and @level_of(a) <= @level_of(b) {
          @level_of(a) < @level_of(b) and @owner_of(1, a) is not none
        }
      }
    }
}
