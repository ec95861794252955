// Why cutting and splicing leave each block and chunk with the right span.

part of chunks

spec fn Span.moved_to(self, tour: Int) -> Span { Span { tour, end: @length() } }

spec fn Span.moved_by(self, tour: Int, change: Offset) -> Span {
  Span { tour, start: @start.plus(change), end: @end.plus(change) }
}

spec fn Span.straddles(self, tour: Int, point: Offset) -> Bool {
  @tour == tour and @start.tokens < point.tokens < @end.tokens
}

// Only the blocks below a level go with the range, or stay clear of a guest.

spec fn Chunks.blocks_after_cut(self, range: Span, level: Int) -> [Span] {
  range_list(0, @block_spans.size).map(
    block => @block_span(block).after_cut(range, @layout.next_tour(), @level_of(block) < level)
  )
}

spec fn Chunks.blocks_after_splice(self, top: Int, point: Span) -> [Span] {
  range_list(0, @block_spans.size).map(
    block => @block_span(block)
      .after_splice(@block_span(top), point, @level_of(block) >= @level_of(top))
  )
}

// Whether nothing below a block lies across a point between its items.
spec fn Chunks.is_clear_at(self, block: Int, at: Int) -> Bool {
  (tour, point) = (@block_span(block).tour, @edge_at(block, at))
  (every span in @layout.spans { not span.straddles(tour, point) })
    and every other, span in @block_spans {
      @level_of(other) >= @level_of(block) or not span.straddles(tour, point)
    }
}

proof fn Chunks.clears_each_edge(self, block: Int, at: Int) {
  spec level = @level_of(block)

  require @is_sound(), @has_block(block), 0 <= at <= @size_of(block)

  claim @is_clear_at(block, at)

  (tour, point) = (@block_span(block).tour, @edge_at(block, at))
  item = @item_at(block, min(at, @size_of(block) - 1))
  prove @is_placed(level, item) and @span_of(level, item).tour == tour
  prove point == @span_of(level, item).start or point == @span_of(level, item).end
  prove every chunk, span in @layout.spans { not span.straddles(tour, point) } by {
    @nests(0, chunk, level, item)
  }

  prove every other, span in @block_spans {
    @level_of(other) >= level or not span.straddles(tour, point)
  } by {
    @nests(@level_of(other) + 1, other, level, item)
  }
}

// Whether the blocks that are as high as this one either miss it or are on its way up.
spec fn Chunks.is_nested_above(self, block: Int) -> Bool {
  span = @block_span(block)
  (every other in 0..@blocks.size {
    if other != block and @level_of(other) >= @level_of(block) {
      if @owner_of(1, block) is some(parent) and @is_above(other, parent) {
        @block_span(other).covers(span)
      } else {
        @block_span(other).is_apart(span)
      }
    }
  })
    and (every other in @block_spans { other.tour < 0 or other.start.tokens < other.end.tokens })
    and (@tops.get(span.tour) is some(top) and top.level > @level_of(block))
    and if @owner_of(1, block) is some(parent) {
      @is_placed(@level_of(block) + 2, parent) and @has_one_way_up(parent)
    } else {
      true
    }
}

proof fn Chunks.nests_above(self, block: Int) {
  require @is_sound(), @layout.has_no_empty_chunk(), @has_block(block)
  claim @is_nested_above(block)

  @all_have_tokens()
  @all_nest_with(block)
  @is_in_its_owner(@level_of(block) + 1, block)
  @is_below_the_top(@level_of(block) + 1, block)
  if @owner_of(1, block) is some(parent) {
    @all_nest_with(parent)
    @finds_the_way_up(parent)
  } else {
    prove every other, span in @block_spans {
      other == block or @level_of(other) < @level_of(block) or span.tour != @block_span(block).tour
    } by {
      @is_below_the_top(@level_of(other) + 1, other)
    }
  }
}

// Whether items have gone from one block to another, and the totals on the way up from `block` have
// changed to match. Nothing else that's in a tour has changed.
spec fn Chunks.has_moved(
  self,
  before: Chunks<width>,
  from: Int,
  to: Int,
  block: Int,
  change: Offset,
) -> Bool {
  @chunks.size == before.chunks.size
    and @blocks.size == before.blocks.size
    and (every chunk in 0..@chunks.size {
      if before.layout.has(chunk) {
        @is_item(0, chunk)
          and @totals_of(0, chunk) == before.totals_of(0, chunk)
          and (@owner_of(0, chunk) == before.owner_of(0, chunk)
            or (before.owner_of(0, chunk) == from and @owner_of(0, chunk) == to))
      }
    })
    and every other in 0..@blocks.size {
      @level_of(other) == before.level_of(other)
        and if before.has_block(other) and other != from {
          is_above = before.owner_of(1, block) is some(parent) and before.is_above(other, parent)
          @is_block(other)
            and (@owner_of(1, other) == before.owner_of(1, other)
              or (before.owner_of(1, other) == from and @owner_of(1, other) == to))
            and (other == to
              or (@keeps_items(before, other)
                and @totals_of(1, other)
                  == before.totals_of(1, other).plus(if is_above { change } else { Offset {} })))
        } else {
          true
        }
    }
}

// The block has a run of the items that `from` had, all moved by the same amount.
proof fn Chunks.tiles_when_moved(
  self,
  before: Chunks<width>,
  block: Int,
  from: Int,
  start: Int,
  change: Offset,
) {
  spec tour = @block_span(block).tour

  require before.is_tiled(from), 0 <= start, start + @size_of(block) <= before.size_of(from)
  require every at in 0..before.size_of(from) { before.span_at(from, at).length().tokens >= 0 }
  require @block_span(block)
    == before.range_at(from, start, start + @size_of(block)).moved_by(tour, change)
  require every at in 0..@size_of(block) {
    @span_at(block, at) == before.span_at(from, start + at).moved_by(tour, change)
  }

  claim @is_tiled(block)
}

// Cutting

proof fn Chunks.is_ready_to_cut(self, block: Int, start: Int, end: Int) {
  spec range = @range_at(block, start, end)

  require @is_sound(), @layout.has_no_empty_chunk()
  require @has_block(block), 0 <= start < end <= @size_of(block)

  claim @is_nested_above(block) and @is_clear_at(block, start) and @is_clear_at(block, end)
  claim @block_span(block).covers(range) and range.length().tokens > 0
  claim every at in 0..@size_of(block) {
    span = @span_at(block, at)
    span.length().tokens > 0
      and (at >= start or span.end.tokens <= range.start.tokens)
      and (at < end or span.start.tokens >= range.end.tokens)
      and range.covers(span) == (start <= at < end)
  }

  @nests_above(block)
  @clears_each_edge(block, start)
  prove @is_tiled(block)
}

proof fn Chunks.tiles_without_run(self, before: Chunks<width>, block: Int, start: Int, end: Int) {
  spec range = before.range_at(block, start, end)
  spec change = range.start.minus(range.end)

  require before.is_tiled(block), 0 <= start < end <= before.size_of(block)
  require every at in 0..before.size_of(block) { before.span_at(block, at).length().tokens >= 0 }
  require @size_of(block) == before.size_of(block) - (end - start)
  require @block_span(block)
    == Span { ..before.block_span(block), end: before.block_span(block).end.plus(change) }
  require every at in 0..@size_of(block) {
    @span_at(block, at)
      == if at < start {
        before.span_at(block, at)
      } else {
        before.span_at(block, at + end - start).moved_by(range.tour, change)
      }
  }

  claim @is_tiled(block)
}

spec fn Chunks.is_cut_of(
  self,
  was: Chunks<width>,
  block: Int,
  start: Int,
  end: Int,
  top: Int,
) -> Bool {
  (range, level, tour) =
    (was.range_at(block, start, end), was.level_of(block), was.layout.next_tour())
  was.is_sound()
    and was.layout.has_no_empty_chunk()
    and @is_linked()
    and was.has_block(block)
    and 0 <= start < end <= was.size_of(block)
    and not was.has_block(top)
    and @is_block(top)
    and @level_of(top) == level
    and @owner_of(1, top) is none
    and @is_block(block)
    and @owner_of(1, block) == was.owner_of(1, block)
    and @has_moved(was, block, top, block, range.start.minus(range.end))
    and @size_of(top) == end - start
    and @size_of(block) == was.size_of(block) - (end - start)
    and @has_copied(was, block, start, top, 0, end - start)
    and was.makes_space(self, block, start, end - start)
    and @totals_of(1, top) == range.length()
    and @totals_of(1, block) == was.totals_of(1, block).minus(range.length())
    and @layout == was.layout.after_cut(range)
    and @block_spans == with_entry(was.blocks_after_cut(range, level), top, range.moved_to(tour))
    and @tops == with_entry(was.tops, tour, Top { level: level + 1, item: top })
}

proof fn Chunks.cut_fits(
  self,
  was: Chunks<width>,
  block: Int,
  start: Int,
  end: Int,
  top: Int,
  level: Int,
  item: Int,
) {
  require @is_cut_of(was, block, start, end, top), level >= 0, was.is_placed(level, item)
  claim @fits_its_span(level, item)

  range = was.range_at(block, start, end)
  was.is_ready_to_cut(block, start, end)
  was.is_in_its_owner(level, item)
  was.has_tokens(level, item)
  prove @is_item(level, item) and @is_listed(level, item)
  prove @span_of(level, item) == was.span_of(level, item)
    .after_cut(range, was.layout.next_tour(), level <= was.level_of(block))
  prove @totals_of(level, item) == @span_of(level, item).length()
  if was.owner_of(level, item) is some(owner) {
    if owner == block {
      prove @owner_of(level, item)
        == if range.covers(was.span_of(level, item)) { top } else { block }
    } else {
      prove @owner_of(level, item) == owner
      prove @block_span(owner) == was.block_span(owner)
        .after_cut(range, was.layout.next_tour(), level < was.level_of(block))
      prove @block_span(owner).tour == @span_of(level, item).tour
    }
  } else {
    tour = was.span_of(level, item).tour
    if tour == range.tour { was.is_below_the_top(was.level_of(block) + 1, block) }
  }
}

proof fn Chunks.cut_tiles(
  self,
  was: Chunks<width>,
  block: Int,
  start: Int,
  end: Int,
  top: Int,
  other: Int,
) {
  require @is_cut_of(was, block, start, end, top), @has_block(other)
  claim @is_tiled(other)

  range = was.range_at(block, start, end)
  from = if other == top { block } else { other }
  was.is_ready_to_cut(block, start, end)
  prove was.has_block(from) and was.is_tiled(from) and was.owns_its_items(from)
  prove every at in 0..was.size_of(from) {
    span = was.span_at(from, at)
    span.length().tokens > 0
      and @span_of(was.level_of(from), was.item_at(from, at))
        == span.after_cut(range, was.layout.next_tour(), was.level_of(from) <= was.level_of(block))
  }

  if other == block {
    @tiles_without_run(was, block, start, end)
    return
  }

  if other == top {
    @tiles_when_moved(was, top, block, start, range.start.negated())
    return
  }

  if was.level_of(other) < was.level_of(block) and range.covers(was.block_span(other)) {
    @tiles_when_moved(was, other, other, 0, range.start.negated())
  } else {
    @stays_tiled(was, other, range, range.start.minus(range.end))
  }
}

proof fn Chunks.cut_is_spanned(
  self,
  was: Chunks<width>,
  block: Int,
  start: Int,
  end: Int,
  top: Int,
) {
  require @is_cut_of(was, block, start, end, top)
  claim @is_sound_but_for(block)

  was.is_ready_to_cut(block, start, end)
  prove every chunk in 0..@chunks.size {
    if @layout.has(chunk) { @fits_its_span(0, chunk) }
  } by {
    @cut_fits(was, block, start, end, top, 0, chunk)
  }

  prove every other in 0..@blocks.size {
    if @has_block(other) { @fits_its_span(@level_of(other) + 1, other) }
  } by {
    if other != top {
      @cut_fits(was, block, start, end, top, @level_of(other) + 1, other)
    }
  }

  prove every other in 0..@blocks.size {
    if @has_block(other) { @is_tiled(other) }
  } by {
    @cut_tiles(was, block, start, end, top, other)
  }
}

// Splicing

proof fn Chunks.is_ready_to_splice(self, top: Int, block: Int, at: Int) {
  spec point = @edge_at(block, at).tokens

  require @is_sound(), @layout.has_no_empty_chunk(), @has_block(top), @owner_of(1, top) is none
  require @has_block(block), 0 < at <= @size_of(block)

  claim @is_nested_above(block) and @is_nested_above(top) and @is_clear_at(block, at)
  claim @block_span(block).start.tokens < point <= @block_span(block).end.tokens
  claim @range_at(top, 0, @size_of(top)) == @block_span(top)
  claim @block_span(top) == @layout.whole(@block_span(top).tour)
  claim every i in 0..@size_of(block) { (@span_at(block, i).start.tokens >= point) == (i >= at) }

  @nests_above(block)
  @clears_each_edge(block, at)
  prove @is_tiled(block) and @is_tiled(top)
  prove @span_at(block, at - 1).end.tokens == point
}

proof fn Chunks.tiles_with_run(self, before: Chunks<width>, top: Int, block: Int, start: Int) {
  spec point = before.edge_at(block, start)
  spec guest = before.block_span(top)
  spec host = before.block_span(block)
  spec count = before.size_of(top)

  require before.is_tiled(block), before.is_tiled(top), guest.start == Offset {}
  require 0 < start <= before.size_of(block),
    count > 0,
    @size_of(block) == before.size_of(block) + count
  require every at in 0..before.size_of(block) { before.span_at(block, at).length().tokens >= 0 }
  require guest.end.tokens >= 0,
    @block_span(block) == Span { ..host, end: host.end.plus(guest.end) }
  require every at in 0..start { @span_at(block, at) == before.span_at(block, at) }
  require every at in start..start + count {
    @span_at(block, at) == before.span_at(top, at - start).moved_by(host.tour, point)
  }

  require every at in start + count..@size_of(block) {
    @span_at(block, at) == before.span_at(block, at - count).moved_by(host.tour, guest.end)
  }

  claim @is_tiled(block)
}

spec fn Chunks.is_splice_of(self, was: Chunks<width>, top: Int, block: Int, at: Int) -> Bool {
  (guest, point, count) = (was.block_span(top), was.range_at(block, at, at), was.size_of(top))
  was.is_sound()
    and was.layout.has_no_empty_chunk()
    and @is_linked()
    and was.has_block(top)
    and was.owner_of(1, top) is none
    and guest.tour != point.tour
    and was.is_placed(was.level_of(top) + 1, block)
    and 0 < at <= was.size_of(block)
    and not @has_items(top)
    and @has_moved(was, top, block, block, guest.end)
    and @size_of(block) == was.size_of(block) + count
    and @has_copied(was, top, 0, block, at, count)
    and @makes_space(was, block, at, count)
    and @totals_of(1, block) == was.totals_of(1, block).plus(guest.end)
    and @layout == was.layout.after_splice(guest.tour, point)
    and @block_spans == with_entry(was.blocks_after_splice(top, point), top, Span {})
    and @tops == was.tops
}

proof fn Chunks.splice_fits(
  self,
  was: Chunks<width>,
  top: Int,
  block: Int,
  at: Int,
  level: Int,
  item: Int,
) {
  require @is_splice_of(was, top, block, at), level >= 0, was.is_placed(level, item)
  require level == 0 or item != top
  claim @fits_its_span(level, item)

  was.is_ready_to_splice(top, block, at)
  was.is_in_its_owner(level, item)
  was.has_tokens(level, item)
  prove @is_item(level, item) and @is_listed(level, item)
  prove @span_of(level, item) == was.span_of(level, item)
    .after_splice(was.block_span(top), was.range_at(block, at, at), level > was.level_of(top))
  prove @totals_of(level, item) == @span_of(level, item).length()
  if was.owner_of(level, item) is none {
    tour = was.span_of(level, item).tour
    prove @owner_of(level, item) is none and tour != was.block_span(top).tour
    if tour == was.block_span(block).tour { was.is_below_the_top(was.level_of(block) + 1, block) }
  }
}

proof fn Chunks.splice_tiles(self, was: Chunks<width>, top: Int, block: Int, at: Int, other: Int) {
  require @is_splice_of(was, top, block, at), @has_block(other)
  claim @is_tiled(other)

  (guest, point, level) = (was.block_span(top), was.range_at(block, at, at), was.level_of(other))
  was.is_ready_to_splice(top, block, at)
  prove was.has_block(other) and was.is_tiled(other) and was.owns_its_items(other)
  prove every i in 0..was.size_of(other) {
    span = was.span_at(other, i)
    span.length().tokens > 0
      and @span_of(level, was.item_at(other, i))
        == span.after_splice(guest, point, level > was.level_of(top))
  }

  if other == block {
    prove was.is_tiled(top) and was.owns_its_items(top)
    @tiles_with_run(was, top, block, at)
    return
  }

  if was.block_span(other).tour == guest.tour {
    @tiles_when_moved(was, other, other, 0, point.end)
    return
  }

  if level > was.level_of(top) or was.block_span(other).start.tokens >= point.end.tokens {
    @stays_tiled(was, other, point, guest.end)
  } else {
    @tiles_as_before(was, other)
  }
}

proof fn Chunks.splice_is_spanned(self, was: Chunks<width>, top: Int, block: Int, at: Int) {
  require @is_splice_of(was, top, block, at)
  claim @is_sound()

  prove every chunk in 0..@chunks.size {
    if @layout.has(chunk) { @fits_its_span(0, chunk) }
  } by {
    @splice_fits(was, top, block, at, 0, chunk)
  }

  prove every other in 0..@blocks.size {
    if @has_block(other) { @fits_its_span(@level_of(other) + 1, other) }
  } by {
    @splice_fits(was, top, block, at, @level_of(other) + 1, other)
  }

  prove every other in 0..@blocks.size {
    if @has_block(other) { @is_tiled(other) }
  } by {
    @splice_tiles(was, top, block, at, other)
  }
}
