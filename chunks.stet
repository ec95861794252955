// Keeps the chunks of each tour in order, with running totals of their tokens and handles.
//
// A tour of one chunk needs nothing more. A longer one has a B-tree of blocks above its chunks. A
// block at level 0 lists chunks, and a block above that lists blocks of the level below. Either
// kind of entry is called an item. Nothing is searched for from the top: every item knows which
// block owns it, so each operation starts at a chunk and climbs.
//
// Names here and in tours.stet are `internal`, since a `pub` function's `proved require` would have
// to be proved again by every program that imports the package, which takes a minute.

part proofs/chunk_links, proofs/chunk_spans, proofs/chunk_lemmas, proofs/chunk_cuts

internal type ChunkId = u32

type BlockId = u32

// A ChunkId at level 0, and a BlockId above that.
type Item = u32

internal type Side = before | after

// A place between two items. It's named by an item and not by a position, so that it stays valid
// while blocks are split.
data Gap { side: Side, item: Item }

internal data Totals { tokens: Int = 0, handles: Int = 0 }

// A stretch of a tour. Its tokens are linked to each other, so it only needs to know the first.
// The annex is a hint at where in memory to put its new nodes.
type Chunk { owner: BlockId?, first: u32, annex: u32, tokens: u16, handles: Int }

// The totals cover all the chunks below the block.
type Block { parent: BlockId?, level: u8, size: u8, totals: Totals }

// A level is a u8, so no block is this high.
const above_every_level = 256

// A block has at most `width` items. Between calls, a top block has at least two, and any other has
// at least a quarter of the width. The width must be a multiple of 4, from 8 to 64.
internal type Chunks<width> {
  chunks: List<Chunk> = [],
  blocks: List<Block> = [],
  // These are kept apart from the blocks so that a climb reads as little memory as it can.
  items: List<[Item; width]> = [],
  // The chunks that aren't in use are chained through their `owner` fields.
  spare_chunk: ChunkId? = none,
  // These two are chained through the blocks' `parent` fields. A discarded block still has its
  // items, and is taken apart when a chunk or a block is needed.
  spare_block: BlockId? = none,
  discarded: BlockId? = none,
  // The rest is only for the proofs.
  roles: ProofOnly<Roles> = proof_only(Roles {}),
  pub readonly layout: ProofOnly<Layout> = proof_only(Layout {}),
  block_spans: ProofOnly<List<Span>> = proof_only([]),
  tops: ProofOnly<List<Top>> = proof_only([]),
}

internal fn Chunks.new() -> Chunks<width> {
  claim result.is_valid() == is_usable_width(width) and result.layout == Layout {}

  Chunks {}
}

// Starts a tour with an empty chunk.
internal fn Chunks.start(edit self, first: u32) -> ChunkId {
  proved require @is_valid()
  claim @is_valid() and @keeps_firsts(old self) and @first_of(result) == first
  claim result <= old @layout.spans.size and not (old @layout).has(result)
  claim @layout == (old @layout).after_start(result) and @is_top(result)

  chunk = @new_chunk(first)
  @tops = proof_only(with_entry(@tops, @tops.size, Top { level: 0, item: chunk }))
  @layout = proof_only((old @layout).after_start(chunk))
  chunk
}

// Adds an empty chunk beside another, with the same owner.
internal fn Chunks.insert(edit self, side: Side, neighbor: ChunkId, first: u32) -> ChunkId {
  spec beside = (old @layout).span(neighbor)
  spec span = Span { tour: beside.tour, start: beside.edge(side), end: beside.edge(side) }

  proved require @is_valid() and @layout.has(neighbor)
  claim @is_valid() and @keeps_firsts(old self) and @first_of(result) == first
  claim result <= old @layout.spans.size and not (old @layout).has(result)
  claim @layout == (old @layout).with_span(result, span) and @is_sibling(result, side, neighbor)

  if @is_alone(neighbor) { _ = @add_top(0, neighbor) }
  @make_room(0, neighbor, 1)
  chunk = @new_chunk(first)
  (block, at) = @locate(0, Gap { side, item: neighbor })
  spec was = self
  @put(block, at, chunk)
  @layout = proof_only(@layout.with_span(chunk, span))
  prove @item_at(block, at) == chunk
    and @item_at(block, if side == :before { at + 1 } else { at - 1 }) == neighbor
  proof @tiles_with_empty_item(was, block, at)
  proof @all_stay_tiled(was, [block])
  prove every other in 0..@chunks.size {
    if @layout.has(other) { @fits_its_span(0, other) }
  } by {
    if other != chunk { prove was.fits_its_span(0, other) }
  }

  prove every other in 0..@blocks.size {
    if @has_block(other) { @fits_its_span(@level_of(other) + 1, other) }
  }

  chunk
}

// Removes an empty chunk from a tour that has others.
internal fn Chunks.remove(edit self, chunk: ChunkId) {
  proved require @is_valid() and @layout.has(chunk) and @layout.span(chunk).length() == Offset {}
  claim @is_valid() and @layout == (old @layout).with_span(chunk, Span {})
  claim every other: Int {
    if @layout.has(other) { @first_of(other) == (old self).first_of(other) }
  }

  (_, sibling) = @sibling(chunk)
  @remove_empty(0, chunk)
  @mend(sibling)
}

// Gives the chunks from one to a later one a tour of their own. Neither may be at an end of its
// tour.
internal fn Chunks.cut(edit self, first_chunk: ChunkId, last_chunk: ChunkId) {
  spec range = (old @layout).range(first_chunk, last_chunk)

  proved require @is_valid() and @layout.has_no_empty_chunk()
  proved require @layout.is_before(first_chunk, last_chunk)
  claim @is_valid() and @keeps_firsts(old self) and @layout == (old @layout).after_cut(range)

  var first = Gap { side: :before, item: first_chunk }
  var last = Gap { side: :after, item: last_chunk }

  // Most ranges are short, and lie in one block that can spare them.
  block = @owner(0, first.item)
  if block == @owner(0, last.item) {
    (start, end) = (@locate(0, first).1, @locate(0, last).1)
    if @blocks[block].size - (end - start) >= width / 4 { return @extract(block, start, end) }
  }

  ends = [@chunk_across(first), first.item, last.item, @chunk_across(last)]

  // Split blocks at both ends of the range, until it's a run of items in one block.
  var level: u8 = 0
  while @owner(level, first.item) != @owner(level, last.item) {
    invariant first.side == :before and last.side == :after
    invariant @is_placed(level, first.item) and @is_placed(level, last.item)
    invariant range == Span { ..@span_of(level, first.item), end: @span_of(level, last.item).end }
    invariant @span_of(level, last.item).tour == range.tour

    first = @raise(level, first)
    last = @raise(level, last)
    level += 1
  }

  (common, start) = @locate(level, first)
  @extract(common, start, @locate(level, last).1)
  if @blocks[common].size == 0 { @remove_empty(level + 1, common) }
  for chunk in ends {
    invariant @is_sound() and @keeps_firsts(old self) and @layout == (old @layout).after_cut(range)

    @mend(chunk)
  }
}

// Moves a whole tour of several chunks to just after `host`, which mustn't end its own tour.
internal fn Chunks.splice(edit self, guest: ChunkId, host: ChunkId) {
  spec tour = (old @layout).span(guest).tour
  spec point = (old @layout).span(host).at_end()

  proved require @is_valid() and @layout.has_no_empty_chunk()
  proved require @layout.has(guest) and @layout.has(host) and tour != point.tour
  claim @is_valid() and @keeps_firsts(old self)
  claim @layout == (old @layout).after_splice(tour, point)

  // The top block's items will join a block of the other tour, and making room there can only be
  // sure to free half of one.
  var top = @top(guest) else panic("the tour has several chunks")
  if @blocks[top].size > width / 2 { top = @add_top(@blocks[top].level + 1, top) }
  level = @blocks[top].level

  // At level 0 nothing is split at the gap, so there will be nothing to mend.
  var gap = Gap { side: :after, item: host }
  chunk_across = if level > 0 { some(@chunk_across(gap)) } else { none }
  for below in 0..level {
    invariant @is_sound() and @looks_like(old self)
    invariant @block_span(top).tour == tour
      and @level_of(top) == level
      and @owner_of(1, top) is none
    invariant gap.side == :after and @is_placed(below, gap.item)
    invariant @span_of(below, gap.item).at_end() == point

    gap = @raise(below, gap)
  }

  @make_room(level, gap.item, @blocks[top].size)
  (block, at) = @locate(level, gap)
  @absorb(top, block, at)
  if chunk_across is some(chunk) {
    @mend(host)
    @mend(chunk)
  }
}

// Gives up the whole tour that a chunk is in, without visiting its other chunks.
internal fn Chunks.discard(edit self, chunk: ChunkId) {
  spec tour = (old @layout).span(chunk).tour

  proved require @is_valid() and @layout.has(chunk)
  claim @is_valid() and @keeps_firsts(old self) and @layout == (old @layout).after_discard(tour)

  proof @is_below_the_top(0, chunk)
  if @top(chunk) is some(top) { @discard_block(top) } else { @recycle_chunk(chunk) }
  @layout = proof_only(@layout.after_discard(tour))
  @block_spans = proof_only(without_tour(@block_spans, tour))
}

// Adds to a chunk's totals, and returns the new totals of its tour.
internal inline fn Chunks.add(edit self, chunk: ChunkId, change: Totals) -> Totals {
  spec span = (old @layout).span(chunk)

  proved require @is_valid() and @layout.has(chunk)
  proved require not span.is_empty() or @is_top(chunk)
  claim @is_valid() and @keeps_firsts(old self)
  claim @layout == (old @layout).after_add(chunk, change.offset())
  claim every other: Int { @is_top(other) == (old self).is_top(other) }
  claim result.offset() == @layout.total(span.tour)

  proof {
    @is_in_its_owner(0, chunk)
    @tiles_its_tours()
    if @owner_of(0, chunk) is some(owner) {
      @finds_the_way_up(owner)
      @all_nest_with(owner)
      @all_cover_or_miss(chunk)
      prove every block, other in @block_spans { @is_above(block, owner) == other.covers(span) }
    } else {
      @is_all_of_its_tour(chunk)
    }
  }

  edit changed = @chunks[chunk]
  changed.add(change)
  totals = if changed.owner is some(owner) { @add_upward(owner, change) } else { changed.totals() }
  @layout = proof_only(@layout.after_add(chunk, change.offset()))
  @block_spans = proof_only(@block_spans.map(other => other.shifted(span, change.offset())))
  prove every block in 0..@blocks.size {
    if @has_block(block) {
      @totals_of(1, block) == @block_span(block).length()
        and @block_span(block).start.tokens >= 0
        and @block_span(block).start.tokens <= @block_span(block).end.tokens
    }
  }

  prove every block in 0..@blocks.size {
    if @has_block(block) { @is_tiled(block) }
  } by {
    @stays_tiled(old self, block, span, change.offset())
  }

  totals
}

// Moves totals from a chunk to its neighbor at one side, which must have the same owner.
internal fn Chunks.transfer(edit self, from: ChunkId, side: Side, to: ChunkId, moved: Totals) {
  proved require @is_valid() and @is_sibling(to, side, from)
  claim @is_valid() and @keeps_firsts(old self)
  claim @layout == (old @layout).after_transfer(from, side, to, moved.offset())

  @chunks[from].add(moved.negated())
  @chunks[to].add(moved)
  @layout = proof_only(@layout.after_transfer(from, side, to, moved.offset()))
}

internal fn Chunks.first(self, chunk: ChunkId) -> u32 {
  claim result == @first_of(chunk)

  @chunks[chunk].first
}

internal fn Chunks.set_first(edit self, chunk: ChunkId, first: u32) {
  proved require @is_valid()
  claim @is_valid() and identical(@layout, old @layout)
  claim every other: Int {
    @first_of(other) == if other == chunk { first } else { (old self).first_of(other) }
  }

  @chunks[chunk].first = first
}

internal fn Chunks.annex(self, chunk: ChunkId) -> u32 { @chunks[chunk].annex }

internal fn Chunks.set_annex(edit self, chunk: ChunkId, annex: u32) {
  proved require @is_valid()
  claim @is_valid() and @looks_like(old self)

  @chunks[chunk].annex = annex
}

internal fn Chunks.size(self, chunk: ChunkId) -> Int {
  proved require @is_valid() and @layout.has(chunk)
  claim result == @layout.span(chunk).length().tokens

  @chunks[chunk].tokens
}

internal fn Chunks.is_alone(self, chunk: ChunkId) -> Bool {
  proved require @is_valid() and @layout.has(chunk)
  claim result == @is_top(chunk)
  claim if result { @layout.is_alone(chunk) }

  proof if @owner_of(0, chunk) is none { @is_all_of_its_tour(chunk) }
  @chunks[chunk].owner is none
}

// Returns a neighbor with the same owner, and the side of the chunk that it's on.
internal fn Chunks.sibling(self, chunk: ChunkId) -> (Side, ChunkId) {
  proved require @is_valid() and @layout.has(chunk)
  claim @is_sibling(result.1, result.0, chunk) and @layout.is_beside(result.1, result.0, chunk)

  block = @owner(0, chunk)
  position = @position(block, chunk)
  if @blocks[block].size < 2 { panic("a block has at least two items") }
  if position == 0 { (:after, @items[block][1]) } else { (:before, @items[block][position - 1]) }
}

// Returns the totals of the tour that a chunk is in.
internal fn Chunks.tour_totals(self, chunk: ChunkId) -> Totals {
  proved require @is_valid() and @layout.has(chunk)
  claim result.offset() == @layout.total(@layout.span(chunk).tour)

  if @top(chunk) is some(top) { @blocks[top].totals } else { @chunks[chunk].totals() }
}

// Returns the first token of the tour that a chunk is in.
internal fn Chunks.tour_start(self, chunk: ChunkId) -> u32 {
  spec tour = @layout.span(chunk).tour

  proved require @is_valid() and @layout.has(chunk)
  claim any other, span in @layout.spans {
    span.tour == tour and span.start == Offset {} and result == @first_of(other)
  }

  var block = @top(chunk) else return @first(chunk)
  while @blocks[block].level > 0 {
    invariant @block_span(block).tour == tour and @block_span(block).start == Offset {}

    block = @items[block][0]
  }

  prove @span_at(block, 0).tour == tour and @span_at(block, 0).start == Offset {}
  @first(@items[block][0])
}

// Whether `probe` is in the range from one chunk to a later one. It may be in another tour.
internal fn Chunks.is_within(
  self,
  probe: ChunkId,
  first_chunk: ChunkId,
  last_chunk: ChunkId,
) -> Bool {
  spec range = @layout.range(first_chunk, last_chunk)

  proved require @is_valid() and @layout.has_no_empty_chunk()
  proved require @layout.has(probe) and @layout.is_before(first_chunk, last_chunk)
  claim result == range.covers(@layout.span(probe))

  if @is_alone(probe) { return false }
  var level: u8 = 0, first = first_chunk, last = last_chunk, item = probe
  loop {
    invariant @is_placed(level, first) and @is_placed(level, last) and @is_placed(level, item)
    invariant @span_of(level, first).covers(@layout.span(first_chunk))
    invariant @span_of(level, last).covers(@layout.span(last_chunk))
    invariant @span_of(level, item).covers(@layout.span(probe))
    invariant @span_of(level, first).end.tokens <= @span_of(level, last).start.tokens
    invariant if level == 0 {
      first == first_chunk and last == last_chunk and item == probe
    } else {
      item != first and item != last
    }

    (first_block, last_block, block) =
      (@owner(level, first), @owner(level, last), @owner(level, item))
    proof {
      @is_in_its_owner(level, first)
      @is_in_its_owner(level, last)
      @is_in_its_owner(level, item)
      @nests(level + 1, first_block, level + 1, last_block)
      @nests(level + 1, first_block, level + 1, block)
      @nests(level + 1, last_block, level + 1, block)
      @is_below_the_top(level + 1, first_block)
      @is_below_the_top(level + 1, block)
    }

    if block == first_block and @position(block, item) < @position(block, first) { return false }
    if block == last_block and @position(block, item) > @position(block, last) { return false }
    if block == first_block or block == last_block { return true }
    if first_block == last_block or @blocks[block].parent is none { return false }
    (first, last, item) = (first_block, last_block, block)
    level += 1
  }
}

// Finding items

// Returns the top block of the tour that a chunk is in, or none if the chunk is alone.
fn Chunks.top(self, chunk: ChunkId) -> BlockId? {
  proved require @is_sound() and @layout.has(chunk)
  claim if result is some(top) {
    @block_span(top).tour == @layout.span(chunk).tour and @owner_of(1, top) is none
  } else {
    @owner_of(0, chunk) is none
  }

  var block = try @chunks[chunk].owner
  while @blocks[block].parent is some(parent) {
    invariant @block_span(block).tour == @layout.span(chunk).tour

    block = parent
  }

  block
}

fn Chunks.owner(self, level: u8, item: Item) -> BlockId {
  owner = if level == 0 { @chunks[item].owner } else { @blocks[item].parent }
  owner else panic("the top of a tour isn't an item")
}

// This compares all the items at once, since the end of a search is a branch that's hard to
// predict. Those past the block's size are stale, but the first match comes before them.
simd fn Chunks.position(self, block: BlockId, item: Item) -> Int {
  proved require @size_of(block) <= width
  claim 0 <= result < @size_of(block) and @item_at(block, result) == item

  items = @items[block][..]
  var matches: u64 = 0
  for at in 0..width {
    invariant every bit in 0..64 { has_bit(matches, bit) == (bit < at and items[bit] == item) }

    matches |= if items[at] == item { u64(1) << at } else { 0 }
  }

  position = Int(matches.trailing_zeros())
  if position >= @blocks[block].size { panic("a block lists each item that it owns") }
  position
}

// Returns the block that a gap is in, and how many of its items come before the gap.
fn Chunks.locate(self, level: u8, gap: Gap) -> (BlockId, Int) {
  proved require @is_sound() and @is_placed(level, gap.item)
  claim @owner_of(level, gap.item) == result.0 and @is_placed(level + 1, result.0)
  claim 0 <= result.1 - Int(gap.side == :after) < @size_of(result.0)
  claim @item_at(result.0, result.1 - Int(gap.side == :after)) == gap.item
  claim @edge_at(result.0, result.1) == @span_of(level, gap.item).edge(gap.side)

  block = @owner(level, gap.item)
  (block, @position(block, gap.item) + Int(gap.side == :after))
}

// Returns the chunk on the other side of a gap from the one that names it.
fn Chunks.chunk_across(self, gap: Gap) -> Item {
  proved require @is_sound() and @layout.has(gap.item)
  claim @layout.has(result)

  var level: u8 = 0, item = gap.item
  loop {
    invariant @is_placed(level, item)

    block = @owner(level, item)
    across = @position(block, item) + if gap.side == :before { -1 } else { 1 }
    if 0 <= across < @blocks[block].size {
      prove @span_at(block, across).tour >= 0
      item = @items[block][across]
      break
    }

    item = block
    level += 1
  }

  for done in 0..level {
    invariant @is_placed(level - done, item)

    item = @items[item][if gap.side == :before { @blocks[item].size - 1 } else { 0 }]
  }

  item
}

// Keeping the totals

internal fn Totals.negated(self) -> Totals { Totals { tokens: -@tokens, handles: -@handles } }

fn Totals.add(edit self, change: Totals) {
  @tokens += change.tokens
  @handles += change.handles
}

fn Chunk.totals(self) -> Totals { Totals { tokens: @tokens, handles: @handles } }

fn Chunk.add(edit self, change: Totals) {
  @tokens = u16(Int(@tokens) + change.tokens)
  @handles += change.handles
}

// Adds to the totals of a block and all those above it, and returns the totals at the top.
inline fn Chunks.add_upward(edit self, start: BlockId, change: Totals) -> Totals {
  proved require @has_block(start) and @has_one_way_up(start)
  proved require @block_spans.size == @blocks.size
  claim @adds_above(old self, start, above_every_level, change)
  claim result.offset() == @layout.total(@block_span(start).tour).plus(change.offset())

  var id = start
  loop {
    invariant (old self).is_above(id, start)
    invariant @adds_above(old self, start, (old self).level_of(id), change)

    edit block = @blocks[id]
    block.totals.add(change)
    id = block.parent else return block.totals
  }
}

// Moving items

// Puts an item in a block that has room for it, and leaves the block's totals as they are.
fn Chunks.put(edit self, block: BlockId, at: Int, item: Item) {
  spec level = (old self).level_of(block)

  proved require @is_linked() and @is_block(block) and 0 <= at <= @size_of(block)
  proved require @is_item(level, item) and @owner_of(level, item) is none
  claim @is_linked() and @only_adopts(old self, block, item)
  claim @size_of(block) == (old self).size_of(block) + 1
  claim @item_at(block, at) == item and @makes_space(old self, block, at, 1)

  @open_space(block, at, 1)
  @items[block][at] = item
  _ = @set_owner(@blocks[block].level, item, block)
  prove @makes_space(old self, block, at, 1)
}

fn Chunks.open_space(edit self, block: BlockId, at: Int, count: Int) {
  proved require count >= 0
  claim @only_resizes(old self, block, count) and @makes_space(old self, block, at, count)

  size = Int(@blocks[block].size)
  @items[block].copy_items(at, at + count, size - at)
  @blocks[block].size = u8(size + count)
}

fn Chunks.close_space(edit self, block: BlockId, at: Int, count: Int) {
  proved require count >= 0
  claim @only_resizes(old self, block, -count) and (old self).makes_space(self, block, at, count)

  size = Int(@blocks[block].size)
  @items[block].copy_items(at + count, at, size - at - count)
  @blocks[block].size = u8(size - count)
}

// Moves the items in start..end of one block to a position in another of the same level, and
// returns their totals. If the blocks' parents differ, the caller has to correct those above.
fn Chunks.move_items(
  edit self,
  from: BlockId,
  start: Int,
  end: Int,
  to: BlockId,
  at: Int,
) -> Totals {
  spec was = old self

  proved require @is_sound() and @has_block(from) and @is_block(to) and from != to
  proved require @level_of(from) == @level_of(to)
  proved require 0 <= start <= end <= @size_of(from) and 0 <= at <= @size_of(to)
  claim @is_linked() and @only_hands_over(was, from, to)
  claim result.offset() == was.range_at(from, start, end).length()
  claim @totals_of(1, from) == was.totals_of(1, from).minus(result.offset())
  claim @totals_of(1, to) == was.totals_of(1, to).plus(result.offset())
  claim @size_of(from) == was.size_of(from) - (end - start)
  claim @size_of(to) == was.size_of(to) + (end - start)
  claim was.makes_space(self, from, start, end - start) and @makes_space(was, to, at, end - start)
  claim @has_copied(was, from, start, to, at, end - start)

  @open_space(to, at, end - start)
  level = @blocks[from].level
  var moved = Totals {}
  for offset in 0..end - start {
    invariant @only_hands_over(was, from, to)
    invariant @keeps_items(was, from) and @totals_of(1, from) == was.totals_of(1, from)
    invariant @size_of(to) == was.size_of(to) + (end - start) <= width

    // The space is open, and the items that have been copied into it have their new owner.
    invariant @totals_of(1, to) == was.totals_of(1, to) and @makes_space(was, to, at, end - start)
    invariant @has_copied(was, from, start, to, at, offset)  // They're in their old order.
    invariant every i in 0..was.size_of(from) {
      @owner_of(level, was.item_at(from, i)) == if start <= i < start + offset { to } else { from }
    }

    invariant moved.offset() == was.range_at(from, start, start + offset).length()

    item = @items[from][start + offset]
    prove item == was.item_at(from, start + offset) and was.fits_its_span(level, item)
    @items[to][at + offset] = item
    moved.add(@set_owner(level, item, to))
  }

  @close_space(from, start, end - start)
  @blocks[from].totals.add(moved.negated())
  @blocks[to].totals.add(moved)
  prove @only_hands_over(was, from, to)
  prove was.makes_space(self, from, start, end - start) and @makes_space(was, to, at, end - start)
  prove @has_copied(was, from, start, to, at, end - start)
  prove @owns_its_items(from)
  prove @owns_its_items(to)
  moved
}

// Moves the items in start..end of a block to the top block of a new tour.
fn Chunks.extract(edit self, block: BlockId, start: Int, end: Int) {
  spec range = (old self).range_at(block, start, end)
  spec level = (old self).level_of(block)
  spec tour = (old @layout).next_tour()

  proved require @is_sound() and @layout.has_no_empty_chunk()
  proved require @has_block(block) and 0 <= start < end <= @size_of(block)
  claim @is_sound_but_for(block) and @keeps_firsts(old self)
  claim @layout == (old @layout).after_cut(range)
  claim @is_placed(level + 1, block)
    and @size_of(block) == (old self).size_of(block) - (end - start)

  top = @new_block(@blocks[block].level)
  spec was = self
  proof {
    prove was.range_at(block, start, end) == range
    @is_ready_to_cut(block, start, end)
  }

  moved = @move_items(block, start, end, top, 0)
  if @blocks[block].parent is some(parent) { _ = @add_upward(parent, moved.negated()) }
  prove @is_linked()

  @layout = proof_only(@layout.after_cut(range))
  @block_spans =
    proof_only(with_entry(was.blocks_after_cut(range, level), top, range.moved_to(tour)))
  @tops = proof_only(with_entry(@tops, tour, Top { level: level + 1, item: top }))
  proof @cut_is_spanned(was, block, start, end, top)
}

// Moves all the items of a top block to a position in a block of another tour.
fn Chunks.absorb(edit self, top: BlockId, block: BlockId, at: Int) {
  spec was = old self
  spec guest = was.block_span(top)
  spec point = was.range_at(block, at, at)

  proved require @is_sound() and @layout.has_no_empty_chunk()
  proved require @has_block(top) and @owner_of(1, top) is none and guest.tour != point.tour
  proved require @is_placed(@level_of(top) + 1, block) and 0 < at <= @size_of(block)
  claim @is_sound() and @keeps_firsts(was) and @layout == was.layout.after_splice(guest.tour, point)

  proof @is_ready_to_splice(top, block, at)
  moved = @move_items(top, 0, @blocks[top].size, block, at)
  if @blocks[block].parent is some(parent) { _ = @add_upward(parent, moved) }
  prove @is_linked() and @size_of(top) == 0 and @owner_of(1, top) is none and @is_block(top)
  prove @has_moved(was, top, block, block, guest.end)
  @recycle_top(top)
  prove @has_moved(was, top, block, block, guest.end)

  @layout = proof_only(@layout.after_splice(guest.tour, point))
  @block_spans = proof_only(with_entry(was.blocks_after_splice(top, point), top, Span {}))
  proof @splice_is_spanned(was, top, block, at)
}

// Returns what the item adds to its owner's totals.
fn Chunks.set_owner(edit self, level: u8, item: Item, owner: BlockId) -> Totals {
  if level > 0 {
    @blocks[item].parent = owner
    return @blocks[item].totals
  }

  @chunks[item].owner = owner
  @chunks[item].totals()
}

// Splitting blocks

// Makes sure that an item's owner has room for `count` more items.
fn Chunks.make_room(edit self, level: u8, item: Item, count: Int) {
  require count <= width / 2
  proved require @is_sound() and @is_placed(level, item)
  claim @is_sound() and @keeps_below(old self, (old self).span_of(level, item).tour, level)

  block = @owner(level, item)
  size = Int(@blocks[block].size)

  // allow(may-not-terminate): a split makes room one level up, and a new top block always has some.
  if size + count > width { @split(block, size / 2) }
}

// Returns the same gap as one between the items of the next level up, splitting a block if the gap
// is in the middle of it. That may leave blocks too small, for `mend` to put right.
fn Chunks.raise(edit self, level: u8, gap: Gap) -> Gap {
  spec span = (old self).span_of(level, gap.item)

  proved require @is_sound() and @is_placed(level, gap.item)
  claim @is_sound() and @is_placed(level + 1, result.item) and result.side == gap.side
  claim @block_span(result.item).tour == span.tour
  claim @block_span(result.item).edge(gap.side) == span.edge(gap.side)
  claim (old self).owner_of(level, gap.item) is some(block)
    and @only_split(old self, block)
    and (result.item == block or not (old self).has_block(result.item))

  (block, at) = @locate(level, gap)
  if 0 < at < @blocks[block].size { @split(block, at) }
  Gap { side: gap.side, item: @owner(level, gap.item) }
}

// Divides a block's items at a position, by moving the shorter part to a new block beside it.
fn Chunks.split(edit self, block: BlockId, at: Int) {
  spec was = old self

  proved require @is_sound() and @has_block(block) and 0 < at < @size_of(block)
  claim @is_sound() and @only_split(was, block)
  claim @owner_of(was.level_of(block), was.item_at(block, at - 1)) is some(left)
    and @block_span(left).end == was.edge_at(block, at)
  claim @owner_of(was.level_of(block), was.item_at(block, at)) is some(right)
    and @block_span(right).start == was.edge_at(block, at)

  level = @blocks[block].level
  if @blocks[block].parent is none { _ = @add_top(level + 1, block) }
  @make_room(level + 1, block, 1)
  sibling = @new_block(level)
  prove @keeps_below(was, was.block_span(block).tour, level + 1)
  prove @span_at(block, at) == was.span_at(block, at)
  @divide(block, at, sibling)
}

// The same, once there's an empty block and room for it.
fn Chunks.divide(edit self, block: BlockId, at: Int, sibling: BlockId) {
  spec was = old self

  proved require @is_sound() and @has_block(block) and 0 < at < @size_of(block)
  proved require @is_block(sibling) and not @has_block(sibling)
  proved require @blocks[sibling]
    == Block { parent: none, level: @blocks[block].level, size: 0, totals: Totals {} }
  claim @is_sound() and @only_split(was, block)
  claim @owner_of(was.level_of(block), was.item_at(block, at - 1)) is some(left)
    and @block_span(left).end == was.edge_at(block, at)
  claim @owner_of(was.level_of(block), was.item_at(block, at)) is some(right)
    and @block_span(right).start == was.edge_at(block, at)

  size = Int(@blocks[block].size)
  side: Side = if at < size - at { :before } else { :after }
  (start, end) = if side == :before { (0, at) } else { (at, size) }
  (parent, place) = @locate(@blocks[block].level + 1, Gap { side, item: block })
  _ = @move_items(block, start, end, sibling, 0)
  @put(parent, place, sibling)

  spec kept = if side == :before {
    was.range_at(block, at, size)
  } else {
    was.range_at(block, 0, at)
  }

  @block_spans = proof_only(with_entry(@block_spans, block, kept))
  @block_spans = proof_only(with_entry(@block_spans, sibling, was.range_at(block, start, end)))
  proof {
    prove was.is_tiled(block) and was.is_tiled(parent)
    @tiles_with_part(was, block, block, if side == :before { at } else { 0 })
    @tiles_with_part(was, sibling, block, start)
    @tiles_with_halves(was, parent, place - Int(side == :after), was.edge_at(block, at))
    @all_stay_tiled(was, [block, sibling, parent])
  }
}

// Puts a new block above the top of a tour, with that as its only item.
fn Chunks.add_top(edit self, level: u8, item: Item) -> BlockId {
  spec span = (old self).span_of(level, item)

  proved require @is_sound() and @is_placed(level, item) and @owner_of(level, item) is none
  claim @is_sound() and @keeps_below(old self, span.tour, level)
  claim @is_placed(level + 1, result) and @block_span(result) == span
  claim @owner_of(1, result) is none

  top = @new_block(level)
  @blocks[top].size = 1
  @items[top][0] = item
  @blocks[top].totals = @set_owner(level, item, top)
  @block_spans = proof_only(with_entry(@block_spans, top, span))
  @tops = proof_only(with_entry(@tops, span.tour, Top { level: level + 1, item: top }))
  prove @item_at(top, 0) == item
  prove @is_linked()
  prove @is_spanned()
  top
}

// Merging blocks

// Refills every block above a chunk that has too few items. No other block gets too small by it.
fn Chunks.mend(edit self, chunk: ChunkId) {
  proved require @is_sound() and @layout.has(chunk)
  claim @is_sound() and @looks_like(old self)

  // The highest goes first, so that each block has a sibling by the time that it's refilled.
  while @highest_short_block(chunk) is some(block) {
    if @blocks[block].parent is some(parent) { @refill(block, parent) } else { @remove_top(block) }
  }
}

fn Chunks.highest_short_block(self, chunk: ChunkId) -> BlockId? {
  proved require @is_sound() and @layout.has(chunk)
  claim if result is some(block) {
    @has_block(block)
      and if @owner_of(1, block) is some(parent) {
        @size_of(block) < width / 4 and @size_of(parent) >= 2
      } else {
        @size_of(block) == 1
      }
  }

  var id = try @chunks[chunk].owner, found: BlockId? = none
  while @blocks[id].parent is some(parent) {
    invariant @has_block(id)
    invariant if found is some(block) {
      @has_block(block)
        and @size_of(block) < width / 4
        and @owner_of(1, block) is some(above)
        and (above == id or @size_of(above) >= 2)
    }

    if @blocks[id].size < width / 4 { found = id }
    id = parent
  }

  if @blocks[id].size < 2 { id } else { found }
}

// Merges a block into a sibling, or evens the two out if they don't fit in one.
fn Chunks.refill(edit self, block: BlockId, parent: BlockId) {
  proved require @is_sound() and @has_block(block) and @owner_of(1, block) == parent
  proved require @size_of(block) < width / 4 and @size_of(parent) >= 2
  claim @is_sound() and @looks_like(old self)

  position = @position(parent, block)
  is_first = position == 0
  beside = if is_first { 1 } else { position - 1 }
  size = Int(@blocks[block].size)
  sibling_size = Int(@blocks[@items[parent][beside]].size)
  if size + sibling_size <= width {
    @hand_over(parent, position, if is_first { :after } else { :before }, size)
    @remove_empty(@blocks[block].level + 1, block)
    return
  }

  @hand_over(parent, beside, if is_first { :before } else { :after }, (sibling_size - size) / 2)
}

// Moves the items at one side of a parent's item to its neighbor on that side.
fn Chunks.hand_over(edit self, parent: BlockId, position: Int, side: Side, count: Int) {
  spec was = old self
  spec giver = was.item_at(parent, position)
  spec right = position + Int(side == :after)

  proved require @is_sound() and @has_block(parent) and @level_of(parent) > 0
  proved require 0 < right < @size_of(parent) and 0 <= count <= @size_of(giver)
  claim @is_sound_but_for(giver) and @looks_like(was)
  claim @is_placed(was.level_of(parent), giver) and @size_of(giver) == was.size_of(giver) - count

  beside = if side == :before { position - 1 } else { position + 1 }
  (from, to) = (@items[parent][position], @items[parent][beside])
  prove from == giver and to == @item_at(parent, beside)
  size = Int(@blocks[from].size)
  (start, at) = if side == :before { (0, Int(@blocks[to].size)) } else { (size - count, 0) }
  _ = @move_items(from, start, start + count, to, at)

  spec border = was.edge_at(from, if side == :before { count } else { start })
  @block_spans = proof_only(
    with_border(@block_spans, was.item_at(parent, right - 1), was.item_at(parent, right), border),
  )
  proof @hands_over_soundly(was, parent, position, side, count)
}

// Takes an item that has no tokens out of its block, and keeps it for reuse.
fn Chunks.remove_empty(edit self, level: u8, item: Item) {
  proved require @is_sound_but_for(if level == 0 { -1 } else { item }) and @is_placed(level, item)
  proved require if level == 0 {
    @layout.span(item).length() == Offset {}
  } else {
    @size_of(item) == 0
  }

  claim @is_sound()
  claim @layout == if level == 0 { (old @layout).with_span(item, Span {}) } else { old @layout }
  claim every chunk: Int { @first_of(chunk) == (old self).first_of(chunk) }

  block = @owner(level, item)
  if @blocks[block].size < 2 { panic("a block never loses its last item") }
  at = @position(block, item)
  @close_space(block, at, 1)
  if level == 0 {
    @recycle_chunk(item)
    @layout = proof_only(@layout.with_span(item, Span {}))
  } else {
    @recycle_block(item)
    @block_spans = proof_only(with_entry(@block_spans, item, Span {}))
  }

  proof {
    prove @owns_its_items(block)
    prove @has_sound_chains()
    prove @is_linked()
    @tiles_without_empty_item(old self, block, at)
    @all_stay_tiled(old self, [block])
  }
}

// Removes a top block that has only one item, which becomes the top.
fn Chunks.remove_top(edit self, top: BlockId) {
  spec tour = (old self).block_span(top).tour
  spec level = (old self).level_of(top)

  proved require @is_sound() and @has_block(top)
  proved require @owner_of(1, top) is none and @size_of(top) == 1
  claim @is_sound() and @looks_like(old self)

  item = @items[top][0]
  prove item == @item_at(top, 0)
  if @blocks[top].level == 0 { @chunks[item].owner = none } else { @blocks[item].parent = none }
  @recycle_block(top)
  @block_spans = proof_only(with_entry(@block_spans, top, Span {}))
  @tops = proof_only(with_entry(@tops, tour, Top { level, item }))
  prove @is_linked()
  prove @is_spanned()
}

// Reusing chunks and blocks

fn Chunks.recycle_chunk(edit self, chunk: ChunkId) {
  @chunks[chunk].owner = @spare_chunk
  @spare_chunk = chunk
  @roles = proof_only(@roles.with_spare_chunk(chunk))
}

fn Chunks.recycle_block(edit self, block: BlockId) {
  @blocks[block].parent = @spare_block
  @spare_block = block
  @roles = proof_only(@roles.with_spare_block(block))
}

fn Chunks.recycle_top(edit self, top: BlockId) {
  proved require @is_linked()
    and @is_block(top)
    and @size_of(top) == 0
    and @owner_of(1, top) is none
  claim @is_linked() and not @has_items(top)
  claim identical(self, Chunks { ..old self, blocks: @blocks, spare_block: top, roles: @roles })
  claim identical(@roles.chunks, old @roles.chunks) and @blocks.size == old @blocks.size
  claim every block, was in old @blocks {
    @blocks[block].level == was.level
      and (block == top
        or (@blocks[block] == was and @is_block(block) == (old self).is_block(block)))
  }

  @recycle_block(top)
}

fn Chunks.discard_block(edit self, block: BlockId) {
  @blocks[block].parent = @discarded
  @discarded = block
  @roles = proof_only(@roles.with_discarded(block))
}

// Takes the first discarded block apart.
fn Chunks.take_apart(edit self, block: BlockId) {
  proved require @is_sound() and @discarded == block
  claim @is_sound() and @keeps_tours(old self) and identical(@layout, old @layout)

  @discarded = @blocks[block].parent.take()
  @roles = proof_only(@roles.using_discarded(block))
  while @blocks[block].size > 0 {
    invariant @is_linked() and @is_block(block) and @blocks[block].parent is none
    invariant @is_sound() and not @has_block(block)
    invariant @keeps_tours(old self) and identical(@layout, old @layout)

    @blocks[block].size -= 1
    item = @items[block][@blocks[block].size]
    if @blocks[block].level == 0 { @recycle_chunk(item) } else { @discard_block(item) }
  }

  @recycle_block(block)
}

// Returns an empty chunk, which is in no tour yet.
fn Chunks.new_chunk(edit self, first: u32) -> ChunkId {
  proved require @is_sound()
  claim @is_sound() and @keeps_tours(old self)
  claim result <= old @layout.spans.size and not (old @layout).has(result)
  claim @layout.spans.size == max(old @layout.spans.size, result + 1)
  claim @is_item(0, result) and @owner_of(0, result) is none
  claim @totals_of(0, result) == Offset {} and @first_of(result) == first

  while @spare_chunk is none and @discarded is some(block) {
    invariant @is_sound() and @keeps_tours(old self) and identical(@layout, old @layout)

    @take_apart(block)
  }

  empty = Chunk { owner: none, first, annex: first / 2, tokens: 0, handles: 0 }
  if @spare_chunk is some(id) {
    @spare_chunk = @chunks[id].owner
    @chunks[id] = empty
    @roles = proof_only(@roles.using_chunk(id))
    return id
  }

  id = u32(@chunks.size)
  @chunks.push(empty)
  @roles = proof_only(@roles.using_chunk(id))
  @layout = proof_only(@layout.with_span(id, Span {}))
  id
}

// Returns an empty block, which is in no tour yet.
fn Chunks.new_block(edit self, level: u8) -> BlockId {
  proved require @is_sound()
  claim @is_sound() and @keeps_tours(old self) and identical(@layout, old @layout)
  claim @is_block(result) and not @has_block(result)
  claim @blocks[result] == Block { parent: none, level, size: 0, totals: Totals {} }

  if @spare_block is none and @discarded is some(block) { @take_apart(block) }
  empty = Block { parent: none, level, size: 0, totals: Totals {} }
  if @spare_block is some(id) {
    @spare_block = @blocks[id].parent
    @blocks[id] = empty
    @roles = proof_only(@roles.using_block(id))
    return id
  }

  id = u32(@blocks.size)
  @blocks.push(empty)
  @items.push([0; width])
  @roles = proof_only(@roles.using_block(id))
  @block_spans = proof_only(with_entry(@block_spans, id, Span {}))
  id
}
