// Lemmas about the spans of chunks and blocks.

part of chunks

// How any two spans lie

proof fn Chunks.is_in_its_owner(self, level: Int, item: Int) {
  require @is_sound(), 0 <= level, @is_placed(level, item)
  claim level <= 256 and @fits_its_span(level, item)
  claim if @owner_of(level, item) is some(block) {
    @is_placed(level + 1, block) and @block_span(block).covers(@span_of(level, item))
  }
}

proof fn Chunks.is_below_the_top(self, level: Int, item: Int) {
  require @is_sound(), 0 <= level, @is_placed(level, item)
  decreases 257 - level
  claim @tops.get(@span_of(level, item).tour) is some(top)
    and level <= top.level
    and (level == top.level) == (@owner_of(level, item) is none)
    and (level < top.level or item == top.item)
  claim @layout.whole(@span_of(level, item).tour).covers(@span_of(level, item))

  @is_in_its_owner(level, item)
  if @owner_of(level, item) is some(block) { @is_below_the_top(level + 1, block) }
}

// An item is inside one that's higher, or else apart from it.
proof fn Chunks.nests(self, low: Int, a: Int, high: Int, b: Int) {
  require @is_sound(), 0 <= low <= high, @is_placed(low, a), @is_placed(high, b)
  decreases 514 - low - high
  claim @span_of(low, a).is_apart(@span_of(high, b))
    or (@span_of(high, b).covers(@span_of(low, a)) and (low < high or a == b))

  @is_in_its_owner(low, a)
  @is_in_its_owner(high, b)
  @is_below_the_top(low, a)
  @is_below_the_top(high, b)
  if @owner_of(low, a) is some(owner) {
    if low < high {
      @nests(low + 1, owner, high, b)
    } else {
      if @owner_of(high, b) is some(other) { @nests(low + 1, owner, high + 1, other) }
    }
  }
}

spec fn Chunks.is_nested_with(self, block: Int, level: Int, item: Int) -> Bool {
  (mine, theirs) = (@block_span(block), @span_of(level, item))
  mine.is_apart(theirs)
    or if level <= @level_of(block) {
      mine.covers(theirs)
    } else {
      theirs.covers(mine) and (level > @level_of(block) + 1 or item == block)
    }
}

proof fn Chunks.all_nest_with(self, block: Int) {
  require @is_sound(), @has_block(block)
  claim every chunk in 0..@chunks.size {
    if @layout.has(chunk) { @is_nested_with(block, 0, chunk) }
  } by {
    if @layout.has(chunk) { @nests(0, chunk, @level_of(block) + 1, block) }
  }

  claim every other in 0..@blocks.size {
    if @has_block(other) { @is_nested_with(block, @level_of(other) + 1, other) }
  } by {
    if @has_block(other) {
      if @level_of(other) < @level_of(block) {
        @nests(@level_of(other) + 1, other, @level_of(block) + 1, block)
      } else {
        @nests(@level_of(block) + 1, block, @level_of(other) + 1, other)
      }
    }
  }
}

proof fn Chunks.finds_the_way_up(self, start: Int) {
  require @is_sound(), @has_block(start), not @block_span(start).is_empty()
  claim @has_one_way_up(start)

  @is_in_its_owner(@level_of(start) + 1, start)
  prove every block in 0..@blocks.size {
    if @is_above(block, start) and @owner_of(1, block) is some(parent) {
      @is_above(parent, start) and @level_of(parent) == @level_of(block) + 1
    }
  } by {
    @is_in_its_owner(@level_of(block) + 1, block)
  }

  prove every a in 0..@blocks.size {
    every b in 0..@blocks.size {
      if a != b and @is_above(a, start) and @is_above(b, start) and @level_of(a) <= @level_of(b) {
        @level_of(a) < @level_of(b) and @owner_of(1, a) is not none
      }
    }
  } by {
    @nests(@level_of(a) + 1, a, @level_of(b) + 1, b)
    @is_below_the_top(@level_of(b) + 1, b)
  }
}

proof fn Chunks.has_tokens(self, level: Int, item: Int) {
  require @is_sound(), @layout.has_no_empty_chunk(), 0 <= level, @is_placed(level, item)
  decreases level
  claim @span_of(level, item).start.tokens < @span_of(level, item).end.tokens

  if level > 0 { @has_tokens(level - 1, @item_at(item, 0)) }
}

proof fn Chunks.is_all_of_its_tour(self, chunk: Int) {
  require @is_sound(), @layout.has(chunk), @owner_of(0, chunk) is none
  claim @layout.is_alone(chunk)
  claim every span in @block_spans { span.tour != @layout.span(chunk).tour }

  prove every block, span in @block_spans { span.tour != @layout.span(chunk).tour } by {
    @is_below_the_top(@level_of(block) + 1, block)
  }
}

proof fn Chunks.all_cover_or_miss(self, chunk: Int) {
  require @is_sound(), @layout.has(chunk)
  claim every block, span in @block_spans {
    span.covers(@layout.span(chunk)) or span.is_apart(@layout.span(chunk))
  } by {
    @nests(0, chunk, @level_of(block) + 1, block)
  }
}

proof fn Chunks.all_have_tokens(self) {
  require @is_sound(), @layout.has_no_empty_chunk()
  claim every block, span in @block_spans {
    if span.tour >= 0 { span.start.tokens < span.end.tokens }
  } by {
    @has_tokens(@level_of(block) + 1, block)
  }
}

internal proof fn Chunks.tiles_its_tours(self) {
  require @is_valid()
  claim @layout.is_tiled()

  prove every chunk, span in @layout.spans {
    if span.tour >= 0 { @layout.whole(span.tour).covers(span) }
  } by {
    @is_below_the_top(0, chunk)
  }

  prove every a, one in @layout.spans {
    every b, other in @layout.spans {
      if a != b and one.tour >= 0 and other.tour >= 0 { one.is_apart(other) }
    }
  } by {
    @nests(0, a, 0, b)
  }
}

// Each way of changing a block's items leaves it tiled.

// Shifting a block and its items alike leaves it tiled, as long as nothing ends inside the span
// that has changed.
proof fn Chunks.stays_tiled(self, before: Chunks<width>, block: Int, span: Span, change: Offset) {
  require before.is_tiled(block), @size_of(block) == before.size_of(block)
  require @block_span(block) == before.block_span(block).shifted(span, change)
  require span.length().tokens + change.tokens >= 0
  require not before.block_span(block).has_edge_in(span)
  require every at in 0..@size_of(block) {
    @span_at(block, at) == before.span_at(block, at).shifted(span, change)
      and not before.span_at(block, at).has_edge_in(span)
  }

  claim @is_tiled(block)
}

// The block has a run of the items that `from` had.
proof fn Chunks.tiles_with_part(self, before: Chunks<width>, block: Int, from: Int, start: Int) {
  require before.is_tiled(from), 0 <= start, start + @size_of(block) <= before.size_of(from)
  require every at in 0..before.size_of(from) { before.span_at(from, at).length().tokens >= 0 }
  require @block_span(block) == before.range_at(from, start, start + @size_of(block))
  require every at in 0..@size_of(block) { @span_at(block, at) == before.span_at(from, start + at) }
  claim @is_tiled(block)
}

// The block `to` has taken the nearest items of its neighbor.
proof fn Chunks.tiles_with_more(
  self,
  before: Chunks<width>,
  from: Int,
  side: Side,
  to: Int,
  count: Int,
) {
  spec left = if side == :before { to } else { from }
  spec right = if side == :before { from } else { to }
  spec start = if side == :before { 0 } else { before.size_of(from) - count }
  spec end = if side == :before { count } else { before.size_of(to) }
  spec kept = before.size_of(left) - start

  require before.is_tiled(from), before.is_tiled(to), 0 <= count <= before.size_of(from)
  require every at in 0..before.size_of(from) { before.span_at(from, at).length().tokens >= 0 }
  require before.block_span(to).length().tokens >= 0, before.size_of(to) > 0
  require before.block_span(left).tour == before.block_span(right).tour
  require before.block_span(left).end == before.block_span(right).start
  require @size_of(to) == before.size_of(to) + count
  require @block_span(to) == Span {
    ..before.block_span(to),
    start: before.edge_at(left, start),
    end: before.edge_at(right, end),
  }

  require every at in 0..@size_of(to) {
    @span_at(to, at)
      == if at < kept { before.span_at(left, start + at) } else { before.span_at(right, at - kept) }
  }

  claim @is_tiled(to)
}

proof fn Chunks.tiles_with_empty_item(self, before: Chunks<width>, block: Int, new: Int) {
  spec edge = before.edge_at(block, new)

  require before.is_tiled(block), @block_span(block) == before.block_span(block)
  require every at in 0..before.size_of(block) { before.span_at(block, at).length().tokens >= 0 }
  require @size_of(block) == before.size_of(block) + 1, 0 <= new < @size_of(block)
  require @span_at(block, new) == Span { ..@block_span(block), start: edge, end: edge }
  require every at in 0..@size_of(block) {
    at == new or @span_at(block, at) == before.span_at(block, if at < new { at } else { at - 1 })
  }

  claim @is_tiled(block)
}

proof fn Chunks.tiles_without_empty_item(self, before: Chunks<width>, block: Int, gone: Int) {
  require before.is_tiled(block), @block_span(block) == before.block_span(block)
  require @size_of(block) == before.size_of(block) - 1, 0 <= gone <= @size_of(block)
  require before.span_at(block, gone).length() == Offset {}
  require every at in 0..@size_of(block) {
    @span_at(block, at) == before.span_at(block, if at < gone { at } else { at + 1 })
  }

  claim @is_tiled(block)
}

// One of the block's items has been divided in two.
proof fn Chunks.tiles_with_halves(
  self,
  before: Chunks<width>,
  block: Int,
  left: Int,
  border: Offset,
) {
  spec whole = before.span_at(block, left)

  require before.is_tiled(block), @block_span(block) == before.block_span(block)
  require @size_of(block) == before.size_of(block) + 1, 0 <= left < before.size_of(block)
  require whole.start.tokens <= border.tokens <= whole.end.tokens
  require @span_at(block, left) == Span { ..whole, end: border }
  require @span_at(block, left + 1) == Span { ..whole, start: border }
  require every at in 0..@size_of(block) {
    left <= at <= left + 1
      or @span_at(block, at) == before.span_at(block, if at < left { at } else { at - 1 })
  }

  claim @is_tiled(block)
}

// Two of the block's items meet at another point.
proof fn Chunks.tiles_with_border(
  self,
  before: Chunks<width>,
  block: Int,
  right: Int,
  border: Offset,
) {
  spec (first, second) = (before.span_at(block, right - 1), before.span_at(block, right))

  require before.is_tiled(block), @block_span(block) == before.block_span(block)
  require @size_of(block) == before.size_of(block), 0 < right < @size_of(block)
  require first.start.tokens <= border.tokens <= second.end.tokens
  require @span_at(block, right - 1) == Span { ..first, end: border }
  require @span_at(block, right) == Span { ..second, start: border }
  require every at in 0..@size_of(block) {
    right - 1 <= at <= right or @span_at(block, at) == before.span_at(block, at)
  }

  claim @is_tiled(block)
}

spec fn Chunks.keeps_tiles(self, before: Chunks<width>, block: Int) -> Bool {
  @block_span(block) == before.block_span(block)
    and @size_of(block) == before.size_of(block)
    and every at in 0..@size_of(block) { @span_at(block, at) == before.span_at(block, at) }
}

proof fn Chunks.tiles_as_before(self, before: Chunks<width>, block: Int) {
  require before.is_tiled(block), @keeps_tiles(before, block)
  claim @is_tiled(block)
}

// All blocks are tiled if the few that have changed are.
proof fn Chunks.all_stay_tiled(self, before: Chunks<width>, changed: [Int]) {
  require before.all_are_tiled(), before.block_spans.size == before.blocks.size
  require every block in changed { @is_tiled(block) }
  require every block in 0..@blocks.size {
    if @has_block(block) and not changed.has(block) { @keeps_tiles(before, block) }
  }

  claim @all_are_tiled()
}

// A parent's item has given its nearest items to its neighbor at one side.
proof fn Chunks.hands_over_soundly(
  self,
  was: Chunks<width>,
  parent: Int,
  position: Int,
  side: Side,
  count: Int,
) {
  spec from = was.item_at(parent, position)
  spec to = was.item_at(parent, if side == :before { position - 1 } else { position + 1 })
  spec right = position + Int(side == :after)
  spec start = if side == :before { 0 } else { was.size_of(from) - count }
  spec at = if side == :before { was.size_of(to) } else { 0 }
  spec border = was.edge_at(from, if side == :before { count } else { start })
  spec moved = was.range_at(from, start, start + count).length()

  require was.is_sound(), was.has_block(parent), was.level_of(parent) > 0
  require 0 < right < was.size_of(parent), 0 <= count <= was.size_of(from)
  require @is_linked(),
    Chunks { ..self, block_spans: was.block_spans }.only_hands_over(was, from, to)
  require @totals_of(1, from) == was.totals_of(1, from).minus(moved)
  require @totals_of(1, to) == was.totals_of(1, to).plus(moved)
  require @size_of(from) == was.size_of(from) - count, @size_of(to) == was.size_of(to) + count
  require was.makes_space(self, from, start, count), @makes_space(was, to, at, count)
  require @has_copied(was, from, start, to, at, count)
  require @block_spans == with_border(
    was.block_spans,
    was.item_at(parent, right - 1),
    was.item_at(parent, right),
    border,
  )

  claim @is_sound_but_for(from) and @is_placed(was.level_of(parent), from)

  prove was.is_tiled(parent) and was.owns_its_items(parent)
  prove was.is_placed(was.level_of(parent), from)
    and was.is_placed(was.level_of(parent), to)
    and from != to
  prove was.fits_its_span(was.level_of(parent), from)
    and was.fits_its_span(was.level_of(parent), to)
  prove was.is_tiled(from) and was.is_tiled(to)
  prove was.block_span(from).start.tokens <= border.tokens <= was.block_span(from).end.tokens
  prove every block: Int {
    @level_of(block) == was.level_of(block)
      and @block_span(block).tour == was.block_span(block).tour
      and (block == from or block == to or @block_span(block) == was.block_span(block))
  }

  prove @is_tiled(from) by {
    @tiles_with_part(was, from, from, if side == :before { count } else { 0 })
  }

  prove @is_tiled(to) by { @tiles_with_more(was, from, side, to, count) }
  prove @keeps_items(was, parent)
  prove @is_tiled(parent) by { @tiles_with_border(was, parent, right, border) }
  prove every block in 0..@blocks.size {
    if @has_block(block) and block != from and block != to and block != parent {
      @keeps_tiles(was, block)
    }
  } by {
    prove was.owns_its_items(block) and @keeps_items(was, block)
  }

  @all_stay_tiled(was, [from, to, parent])
  prove every chunk in 0..@chunks.size {
    if @layout.has(chunk) { @fits_its_span(0, chunk) }
  } by {
    prove was.fits_its_span(0, chunk)
  }

  prove every block in 0..@blocks.size {
    if @has_block(block) { @fits_its_span(@level_of(block) + 1, block) }
  } by {
    prove was.fits_its_span(was.level_of(block) + 1, block)
  }
}

// Layouts, for other modules' proofs

internal proof fn Layout.adds_back(self, chunk: Int, change: Offset) {
  require @is_tiled(), @has(chunk), 0 < change.tokens < @span(chunk).length().tokens
  claim @after_add(chunk, change.negated()).after_add(chunk, change) == self
}

internal proof fn Layout.stays_tiled(self, chunk: Int, change: Offset) {
  spec after = @after_add(chunk, change)

  require @is_tiled(), @has(chunk), not @span(chunk).is_empty()
  require @span(chunk).length().tokens + change.tokens >= 0

  claim after.is_tiled() and after.spans.size == @spans.size and after.next_tour() == @next_tour()
  claim every other, span in @spans {
    after.span(other) == span.shifted(@span(chunk), change)
      and (other == chunk or after.span(other).length() == span.length() or span.is_empty())
      and (other == chunk or after.span(other).is_empty() == span.is_empty())
  }
}

internal proof fn Layout.starts_after_add(
  self,
  chunk: Int,
  change: Offset,
  new: Int,
  length: Offset,
) {
  require @is_tiled(), @has(chunk), not @has(new), 0 <= new <= @spans.size
  claim @after_start(new).after_add(chunk, change).after_add(new, length)
    == @after_add(chunk, change).after_start(new).after_add(new, length)

  prove @after_start(new).after_add(chunk, change) == @after_add(chunk, change).after_start(new)
}
