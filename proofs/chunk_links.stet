// What's proved of the links between chunks and blocks: each block and its items point to each
// other, and whatever is waiting to be reused is in no block.

part of chunks

// The number is a position in a chain, counted from its far end.
spec type Role = used | spare(Int) | discarded(Int)

// What each chunk and block is doing, and the three chains as lists, with their heads last.
spec data Roles {
  chunks: List<Role> = [],
  blocks: List<Role> = [],
  spare_chunks: List<ChunkId> = [],
  spare_blocks: List<BlockId> = [],
  discarded: List<BlockId> = [],
}

// Replaces an item, or adds one just past the end.
internal spec fn with_entry<T: Exact>(list: [T], at: Int, entry: T) -> [T] {
  opaque

  claim result.size == list.size + Int(at == list.size)
  claim every i in 0..result.size {
    result[i] == if i == at { entry } else { list[i] }
  }

  if at == list.size { return list + [entry] }
  if 0 <= at < list.size { list.with_item_at(at, entry) } else { list }
}

spec fn popped(chain: [u32]) -> [u32] { chain[..max(chain.size - 1, 0)] }

spec fn Roles.with_spare_chunk(self, chunk: ChunkId) -> Roles {
  chunks = with_entry(@chunks, chunk, :spare(@spare_chunks.size))
  Roles { ..self, chunks, spare_chunks: @spare_chunks + [chunk] }
}

spec fn Roles.with_spare_block(self, block: BlockId) -> Roles {
  blocks = with_entry(@blocks, block, :spare(@spare_blocks.size))
  Roles { ..self, blocks, spare_blocks: @spare_blocks + [block] }
}

spec fn Roles.with_discarded(self, block: BlockId) -> Roles {
  blocks = with_entry(@blocks, block, :discarded(@discarded.size))
  Roles { ..self, blocks, discarded: @discarded + [block] }
}

// These three take the head of a chain. If there's none, the id is a new one.

spec fn Roles.using_chunk(self, chunk: Int) -> Roles {
  Roles { ..self, chunks: with_entry(@chunks, chunk, :used), spare_chunks: popped(@spare_chunks) }
}

spec fn Roles.using_block(self, block: Int) -> Roles {
  Roles { ..self, blocks: with_entry(@blocks, block, :used), spare_blocks: popped(@spare_blocks) }
}

spec fn Roles.using_discarded(self, block: Int) -> Roles {
  Roles { ..self, blocks: with_entry(@blocks, block, :used), discarded: popped(@discarded) }
}

internal spec fn is_usable_width(width: Int) -> Bool { 8 <= width <= 64 and width % 4 == 0 }

spec fn Chunks.is_sized(self) -> Bool {
  is_usable_width(width)
    and @roles.chunks.size == @chunks.size <= 1 << 32
    and @roles.blocks.size == @blocks.size <= 1 << 32
    and @items.size == @blocks.size
}

// Whether an item is in use, and belongs in a block of this level.
spec fn Chunks.is_item(self, level: Int, item: Int) -> Bool {
  if level == 0 {
    0 <= item < @chunks.size and @roles.chunks.get(item) == :used
  } else {
    0 <= item < @blocks.size
      and @roles.blocks.get(item) == :used
      and @blocks[item].level == level - 1
  }
}

spec fn Chunks.is_block(self, block: Int) -> Bool {
  0 <= block < @blocks.size and @roles.blocks.get(block) == :used
}

// A discarded block keeps its items.
spec fn Chunks.has_items(self, block: Int) -> Bool {
  0 <= block < @blocks.size and @roles.blocks.get(block) is some(:used | :discarded(_))
}

spec fn Chunks.owner_of(self, level: Int, item: Int) -> BlockId? {
  if level == 0 { (try @chunks.get(item)).owner } else { (try @blocks.get(item)).parent }
}

spec fn Chunks.level_of(self, block: Int) -> Int { @blocks.get(block)?.level else 0 }

spec fn Chunks.size_of(self, block: Int) -> Int { @blocks.get(block)?.size else 0 }

spec fn Chunks.item_at(self, block: Int, at: Int) -> Item {
  if 0 <= block < @items.size and 0 <= at < width { @items[block][at] } else { 0 }
}

spec fn Chunks.is_listed(self, level: Int, item: Int) -> Bool {
  block = @owner_of(level, item) else return true
  @has_items(block)
    and @level_of(block) == level
    and any at in 0..@size_of(block) { @item_at(block, at) == item }
}

spec fn Chunks.owns_its_items(self, block: Int) -> Bool {
  @size_of(block) <= width
    and (every at in 0..@size_of(block) {
      @is_item(@level_of(block), @item_at(block, at))
        and @owner_of(@level_of(block), @item_at(block, at)) == block
    })
    and every at in 0..@size_of(block) {
      every earlier in 0..at { @item_at(block, earlier) != @item_at(block, at) }
    }
}

spec fn Chunks.has_sound_chains(self) -> Bool {
  Roles { chunks, blocks, spare_chunks, spare_blocks, discarded } = @roles
  @spare_chunk == spare_chunks.last()
    and @spare_block == spare_blocks.last()
    and @discarded == discarded.last()
    and (every at, id in spare_chunks {
      chunks.get(id) == :spare(at) and @owner_of(0, id) == spare_chunks.get(at - 1)
    })
    and (every at, id in spare_blocks {
      blocks.get(id) == :spare(at) and @owner_of(1, id) == spare_blocks.get(at - 1)
    })
    and every at, id in discarded {
      blocks.get(id) == :discarded(at) and @owner_of(1, id) == discarded.get(at - 1)
    }
}

spec fn Chunks.is_linked(self) -> Bool {
  @is_sized()
    and @has_sound_chains()
    and (every chunk in 0..@chunks.size {
      if @is_item(0, chunk) { @is_listed(0, chunk) }
    })
    and (every block in 0..@blocks.size {
      if @is_block(block) { @is_listed(@level_of(block) + 1, block) }
    })
    and every block in 0..@blocks.size {
      if @has_items(block) { @owns_its_items(block) }
    }
}

// What the calls that move items do

// Whether the only change to the chunks' and blocks' own fields is that some items of `from` now
// belong to `to`. This leaves out the blocks' sizes and totals.
spec fn Chunks.only_hands_over(self, before: Chunks<width>, from: Int, to: Int) -> Bool {
  level = before.level_of(from)
  @chunks.size == before.chunks.size
    and @blocks.size == before.blocks.size
    and @items.size == before.items.size
    and identical(self, Chunks { ..before, chunks: @chunks, blocks: @blocks, items: @items })
    and (every chunk, was in before.chunks {
      @chunks[chunk] == Chunk { ..was, owner: @chunks[chunk].owner }
        and (@chunks[chunk].owner == was.owner
          or (level == 0
            and before.is_item(0, chunk)
            and was.owner == from
            and @chunks[chunk].owner == to))
    })
    and every block, was in before.blocks {
      @blocks[block].level == was.level
        and (@blocks[block].parent == was.parent
          or (level > 0
            and before.is_item(level, block)
            and was.parent == from
            and @blocks[block].parent == to))
        and (block == from
          or block == to
          or (@blocks[block].totals == was.totals and @keeps_items(before, block)))
    }
}

// Whether the only change is that a block has adopted an item, apart from its list of items.
spec fn Chunks.only_adopts(self, before: Chunks<width>, owner: BlockId, item: Int) -> Bool {
  level = before.level_of(owner)
  @chunks.size == before.chunks.size
    and @blocks.size == before.blocks.size
    and identical(self, Chunks { ..before, chunks: @chunks, blocks: @blocks, items: @items })
    and (every chunk, was in before.chunks {
      @chunks[chunk] == if level == 0 and chunk == item { Chunk { ..was, owner } } else { was }
    })
    and every block, was in before.blocks {
      parent = if level > 0 and block == item { some(owner) } else { was.parent }
      @blocks[block] == Block { ..was, parent, size: @blocks[block].size }
        and (block == owner or @keeps_items(before, block))
    }
}

// Whether the only change is to one block's list of items.
spec fn Chunks.only_resizes(self, before: Chunks<width>, resized: Int, change: Int) -> Bool {
  @blocks.size == before.blocks.size
    and @items.size == before.items.size
    and identical(self, Chunks { ..before, blocks: @blocks, items: @items })
    and @size_of(resized) == before.size_of(resized) + change <= width
    and every block, was in before.blocks {
      @blocks[block] == Block { ..was, size: @blocks[block].size }
        and (block == resized or @keeps_items(before, block))
    }
}

// Whether a block has the items that it has in `other`, with `count` more at a position. It says so
// from both ends, so that a proof can start from either.
spec fn Chunks.makes_space(self, other: Chunks<width>, block: Int, at: Int, count: Int) -> Bool {
  (every i in 0..other.size_of(block) {
    other.item_at(block, i) == @item_at(block, if i < at { i } else { i + count })
  })
    and every i in 0..@size_of(block) {
      at <= i < at + count
        or @item_at(block, i) == other.item_at(block, if i < at { i } else { i - count })
    }
}

spec fn Chunks.has_copied(
  self,
  before: Chunks<width>,
  from: Int,
  start: Int,
  to: Int,
  at: Int,
  count: Int,
) -> Bool {
  (every i in at..at + count { @item_at(to, i) == before.item_at(from, i - at + start) })
    and every i in start..start + count { before.item_at(from, i) == @item_at(to, i - start + at) }
}
