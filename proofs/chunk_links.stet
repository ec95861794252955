// What's proved of the links between chunks and blocks: each block and its items point to each
// other, and whatever is waiting to be reused is in no block.

part of chunks

// The number is a position in a chain, counted from its far end.
spec type Role = used | spare(Int) | discarded(Int)

// What each chunk and block is doing, and the three chains as lists, with their heads last.
spec data Roles {
  chunks: List<Role> = [],
  blocks: List<Role> = [],
  spare_chunks: List<ChunkId> = [],
  spare_blocks: List<BlockId> = [],
  discarded: List<BlockId> = [],
}

// Replaces an item, or adds one just past the end.
pub spec fn with_entry<T: Exact>(list: [T], at: Int, entry: T) -> [T] {
  opaque

  claim result.size == list.size + Int(at == list.size)
  claim every i in 0..result.size {
    result[i] == if i == at { entry } else { list[i] }
  }

  if at == list.size { return list + [entry] }
  if 0 <= at < list.size { list.with_item_at(at, entry) } else { list }
}

spec fn popped(chain: [u32]) -> [u32] { chain[..max(chain.size - 1, 0)] }

spec fn Roles.with_spare_chunk(self, chunk: ChunkId) -> Roles {
  chunks = with_entry(@chunks, chunk, :spare(@spare_chunks.size))
  Roles { ..self, chunks, spare_chunks: @spare_chunks + [chunk] }
}

spec fn Roles.with_spare_block(self, block: BlockId) -> Roles {
  blocks = with_entry(@blocks, block, :spare(@spare_blocks.size))
  Roles { ..self, blocks, spare_blocks: @spare_blocks + [block] }
}

spec fn Roles.with_discarded(self, block: BlockId) -> Roles {
  blocks = with_entry(@blocks, block, :discarded(@discarded.size))
  Roles { ..self, blocks, discarded: @discarded + [block] }
}

// These three take the head of a chain. If there's none, the id is a new one.

spec fn Roles.using_chunk(self, chunk: Int) -> Roles {
  Roles { ..self, chunks: with_entry(@chunks, chunk, :used), spare_chunks: popped(@spare_chunks) }
}

spec fn Roles.using_block(self, block: Int) -> Roles {
  Roles { ..self, blocks: with_entry(@blocks, block, :used), spare_blocks: popped(@spare_blocks) }
}

spec fn Roles.using_discarded(self, block: Int) -> Roles {
  Roles { ..self, blocks: with_entry(@blocks, block, :used), discarded: popped(@discarded) }
}

spec fn Chunks.is_sized(self) -> Bool {
  @roles.chunks.size == @chunks.size <= 1 << 32
    and @roles.blocks.size == @blocks.size <= 1 << 32
    and @items.size == @blocks.size
}

// Whether an item is in use, and belongs in a block of this level.
spec fn Chunks.is_item(self, level: Int, item: Int) -> Bool {
  if level == 0 {
    0 <= item < @chunks.size and @roles.chunks.get(item) == :used
  } else {
    0 <= item < @blocks.size
      and @roles.blocks.get(item) == :used
      and @blocks[item].level == level - 1
  }
}

spec fn Chunks.is_block(self, block: Int) -> Bool {
  0 <= block < @blocks.size and @roles.blocks.get(block) == :used
}

// A discarded block keeps its items.
spec fn Chunks.has_items(self, block: Int) -> Bool {
  0 <= block < @blocks.size and @roles.blocks.get(block) is some(:used | :discarded(_))
}

spec fn Chunks.owner_of(self, level: Int, item: Int) -> BlockId? {
  if level == 0 { (try @chunks.get(item)).owner } else { (try @blocks.get(item)).parent }
}

spec fn Chunks.level_of(self, block: Int) -> Int { @blocks.get(block)?.level else 0 }

spec fn Chunks.size_of(self, block: Int) -> Int { @blocks.get(block)?.size else 0 }

spec fn Chunks.item_at(self, block: Int, at: Int) -> Item {
  if 0 <= block < @items.size and 0 <= at < width { @items[block][at] } else { 0 }
}

spec fn Chunks.is_listed(self, level: Int, item: Int) -> Bool {
  block = @owner_of(level, item) else return true
  @has_items(block)
    and @level_of(block) == level
    and any at in 0..@size_of(block) { @item_at(block, at) == item }
}

spec fn Chunks.owns_its_items(self, block: Int) -> Bool {
  @size_of(block) <= width
    and (every at in 0..@size_of(block) {
      @is_item(@level_of(block), @item_at(block, at))
        and @owner_of(@level_of(block), @item_at(block, at)) == block
    })
    and every at in 0..@size_of(block) {
      every earlier in 0..at { @item_at(block, earlier) != @item_at(block, at) }
    }
}

spec fn Chunks.has_sound_chains(self) -> Bool {
  Roles { chunks, blocks, spare_chunks, spare_blocks, discarded } = @roles
  @spare_chunk == spare_chunks.last()
    and @spare_block == spare_blocks.last()
    and @discarded == discarded.last()
    and (every at, id in spare_chunks {
      chunks.get(id) == :spare(at) and @owner_of(0, id) == spare_chunks.get(at - 1)
    })
    and (every at, id in spare_blocks {
      blocks.get(id) == :spare(at) and @owner_of(1, id) == spare_blocks.get(at - 1)
    })
    and every at, id in discarded {
      blocks.get(id) == :discarded(at) and @owner_of(1, id) == discarded.get(at - 1)
    }
}

spec fn Chunks.is_linked(self) -> Bool {
  @is_sized()
    and @has_sound_chains()
    and (every chunk in 0..@chunks.size {
      if @is_item(0, chunk) { @is_listed(0, chunk) }
    })
    and (every block in 0..@blocks.size {
      if @is_block(block) { @is_listed(@level_of(block) + 1, block) }
    })
    and every block in 0..@blocks.size {
      if @has_items(block) { @owns_its_items(block) }
    }
}
