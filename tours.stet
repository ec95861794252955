// Keeps the Euler tour of every tree in a forest, with running totals of its nodes and handles.
//
// A tree's tour is the order in which a walk around it enters and leaves its nodes. Each node has
// two tokens in the tour, and its branch is everything from the one to the other.
//
// A tour is stored as a B-tree of blocks. A block at level 0 lists tokens, and a block above that
// lists blocks of the level below. Either kind of entry is called an item. Nothing is searched for
// from the top: every item knows which block owns it, so each operation starts at a token and
// climbs.

// Nodes are numbered from 0 by the caller. The limit lets a token fit in a u32.
pub type Index = u32 where it < 1 << 31

type BlockId = u32

// A token at level 0, and a BlockId above that.
type Item = u32

pub fn entry_token(node: Index) -> Item { node * 2 }

pub fn exit_token(node: Index) -> Item { node * 2 + 1 }

pub type Side = before | after

// A place between two items. It's named by an item and not by a position, so that it stays valid
// while blocks are split.
pub data Gap { side: Side, item: Item }

pub data Totals { nodes: Int = 0, handles: Int = 0 }

// The blocks that own a node's entry token and its exit token, and the handles to the node.
type Visit { owners: [BlockId; 2], handles: Int }

// The totals cover all the tokens below the block. A node is counted at its entry token.
type Block { parent: BlockId?, level: u8, size: u8, nodes: u32, handles: Int }

// A block has at most `width` items. The width must be a multiple of 4, from 8 to 252.
pub type Tours<width> {
  visits: List<Visit> = [],
  blocks: List<Block> = [],
  // These are kept apart from the blocks so that a climb reads as little memory as it can.
  items: List<[Item; width]> = [],
}

pub fn Tours.new() -> Tours<width> { Tours {} }

// Starts a tour for a new node, which has no handles yet.
pub fn Tours.plant(edit self, node: Index) { @write_node(node, @new_block(0), 0) }

// Adds a new node, which has no handles yet, at a gap between two tokens.
pub fn Tours.insert(edit self, node: Index, gap: Gap) {
  @make_room(0, gap.item, 2)
  (block, at) = @locate(0, gap)
  @write_node(node, block, at)
}

// Changes the number of handles to a node, and returns the new totals of its tree.
pub fn Tours.add_handles(edit self, node: Index, change: Int) -> Totals {
  edit visit = @visits[node]
  visit.handles += change
  @add_upward(visit.owners[0], Totals { handles: change })
}

// Returns the totals of the tree that a node is in.
pub fn Tours.totals(self, node: Index) -> Totals { @blocks[@top(node)].totals() }

// Returns the root of the tree that a node is in, which is where its tour starts.
pub fn Tours.root(self, node: Index) -> Index {
  var block = @top(node)
  while @blocks[block].level > 0 { block = @items[block][0] }
  @items[block][0] / 2
}

// Finding items

fn Tours.owner(self, level: u8, item: Item) -> BlockId {
  if level == 0 { return @visits[item / 2].owners[item % 2] }
  @blocks[item].parent else panic("a top block isn't an item")
}

fn Tours.position(self, block: BlockId, item: Item) -> Int {
  @items[block][..@blocks[block].size].find(item) else panic("a block lists each item that it owns")
}

// Returns the block that a gap is in, and how many of its items come before the gap.
fn Tours.locate(self, level: u8, gap: Gap) -> (BlockId, Int) {
  block = @owner(level, gap.item)
  (block, @position(block, gap.item) + Int(gap.side == :after))
}

fn Tours.top(self, node: Index) -> BlockId {
  var block = @visits[node].owners[0]
  while @blocks[block].parent is some(parent) { block = parent }
  block
}

// Keeping the totals

fn Block.totals(self) -> Totals { Totals { nodes: @nodes, handles: @handles } }

fn Block.add(edit self, change: Totals) {
  @nodes = u32(Int(@nodes) + change.nodes)
  @handles += change.handles
}

fn Totals.negated(self) -> Totals { Totals { nodes: -@nodes, handles: -@handles } }

// Adds to the totals of a block and all those above it, and returns the totals at the top.
fn Tours.add_upward(edit self, start: BlockId, change: Totals) -> Totals {
  var id = start
  loop {
    edit block = @blocks[id]
    block.add(change)
    id = block.parent else return block.totals()
  }
}

// Moving items

fn Tours.write_node(edit self, node: Index, block: BlockId, at: Int) {
  visit = Visit { owners: [block, block], handles: 0 }
  if node == @visits.size { @visits.push(visit) } else { @visits[node] = visit }
  @open_space(block, at, 2)
  @items[block][at] = entry_token(node)
  @items[block][at + 1] = exit_token(node)
  _ = @add_upward(block, Totals { nodes: 1 })
}

fn Tours.open_space(edit self, block: BlockId, at: Int, count: Int) {
  size = Int(@blocks[block].size)
  @items[block].copy_items(at, at + count, size - at)
  @blocks[block].size = u8(size + count)
}

fn Tours.close_space(edit self, block: BlockId, at: Int, count: Int) {
  size = Int(@blocks[block].size)
  @items[block].copy_items(at + count, at, size - at - count)
  @blocks[block].size = u8(size - count)
}

// Moves the items in start..end of one block to a position in another of the same level, and
// returns their totals. If the blocks' parents differ, the caller has to correct those above.
fn Tours.move_items(
  edit self,
  from: BlockId,
  start: Int,
  end: Int,
  to: BlockId,
  at: Int,
) -> Totals {
  @open_space(to, at, end - start)
  level = @blocks[from].level
  var moved = Totals {}
  for offset in 0..end - start {
    item = @items[from][start + offset]
    @items[to][at + offset] = item
    totals = @set_owner(level, item, to)
    moved.nodes += totals.nodes
    moved.handles += totals.handles
  }

  @close_space(from, start, end - start)
  @blocks[from].add(moved.negated())
  @blocks[to].add(moved)
  moved
}

// Returns what the item adds to its owner's totals.
fn Tours.set_owner(edit self, level: u8, item: Item, owner: BlockId) -> Totals {
  if level > 0 {
    @blocks[item].parent = owner
    return @blocks[item].totals()
  }

  edit visit = @visits[item / 2]
  visit.owners[item % 2] = owner
  entries = Int(1 - item % 2)
  Totals { nodes: entries, handles: entries * visit.handles }
}

// Splitting blocks

// Makes sure that an item's owner has room for `count` more items.
fn Tours.make_room(edit self, level: u8, item: Item, count: Int) {
  require count <= width / 2

  block = @owner(level, item)
  size = Int(@blocks[block].size)
  if size + count > width { @split(block, size / 2) }
}

// Divides a block's items at a position, by moving the shorter part to a new block beside it.
fn Tours.split(edit self, block: BlockId, at: Int) {
  level = @blocks[block].level
  size = Int(@blocks[block].size)
  if @blocks[block].parent is none { _ = @add_top(block) }
  @make_room(level + 1, block, 1)

  sibling = @new_block(level)
  side: Side = if at < size - at { :before } else { :after }
  (start, end) = if side == :before { (0, at) } else { (at, size) }
  _ = @move_items(block, start, end, sibling, 0)

  (parent, position) = @locate(level + 1, Gap { side, item: block })
  @open_space(parent, position, 1)
  @items[parent][position] = sibling
  @blocks[sibling].parent = parent
}

// Puts a new block above a top block, with that as its only item.
fn Tours.add_top(edit self, block: BlockId) -> BlockId {
  top = @new_block(@blocks[block].level + 1)
  @blocks[top].size = 1
  @items[top][0] = block
  @blocks[top].add(@blocks[block].totals())
  @blocks[block].parent = top
  top
}

fn Tours.new_block(edit self, level: u8) -> BlockId {
  id = u32(@blocks.size)
  @blocks.push(Block { parent: none, level, size: 0, nodes: 0, handles: 0 })
  @items.push([0; width])
  id
}
