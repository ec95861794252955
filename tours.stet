// Keeps the Euler tour of every tree in a forest, with running totals of its nodes and handles.
//
// A tree's tour is the order in which a walk around it enters and leaves its nodes. Each node has
// two tokens in the tour, and its branch is everything from the one to the other.
//
// A tour is stored as a B-tree of blocks. A block at level 0 lists tokens, and a block above that
// lists blocks of the level below. Either kind of entry is called an item. Nothing is searched for
// from the top: every item knows which block owns it, so each operation starts at a token and
// climbs.

// Nodes are numbered from 0 by the caller. The limit lets a token fit in a u32.
pub type Index = u32 where it < 1 << 31

pub type BlockId = u32

// A token at level 0, and a BlockId above that.
type Item = u32

pub fn entry_token(node: Index) -> Item { node * 2 }

pub fn exit_token(node: Index) -> Item { node * 2 + 1 }

pub type Side = before | after

// A place between two items. It's named by an item and not by a position, so that it stays valid
// while blocks are split.
pub data Gap { side: Side, item: Item }

pub data Totals { nodes: Int = 0, handles: Int = 0 }

// The blocks that own a node's entry token and its exit token, and the handles to the node.
type Visit { owners: [BlockId; 2], handles: Int }

// The totals cover all the tokens below the block. A node is counted at its entry token.
type Block { parent: BlockId?, level: u8, size: u8, nodes: u32, handles: Int }

// A block has at most `width` items. Between calls, a top block has at least two, and any other has
// at least a quarter of the width. The width must be a multiple of 4, from 8 to 32.
pub type Tours<width> {
  visits: List<Visit> = [],
  blocks: List<Block> = [],
  // These are kept apart from the blocks so that a climb reads as little memory as it can.
  items: List<[Item; width]> = [],
  // The blocks that aren't in use are chained through their `parent` fields. One that still has
  // items is from a discarded tour, and the blocks below it join the chain when it's reused.
  spare: BlockId? = none,
}

pub fn Tours.new() -> Tours<width> { Tours {} }

// Starts a tour for a new node, which has no handles yet.
pub fn Tours.plant(edit self, node: Index) { @write_node(node, @new_block(0), 0) }

// Adds a new node, which has no handles yet, at a gap between two tokens.
pub fn Tours.insert(edit self, node: Index, gap: Gap) {
  @make_room(0, gap.item, 2)
  (block, at) = @locate(0, gap)
  @write_node(node, block, at)
}

// Gives a node's branch a tour of its own. The node must not be a root.
pub fn Tours.cut(edit self, node: Index) {
  var first = Gap { side: :before, item: entry_token(node) }
  var last = Gap { side: :after, item: exit_token(node) }

  // Most branches are small, and lie in one block that can spare them.
  block = @owner(0, first.item)
  if block == @owner(0, last.item) {
    (start, end) = (@locate(0, first).1, @locate(0, last).1)
    if @blocks[block].size - (end - start) >= width / 4 { return @extract(block, start, end) }
  }

  ends = [@token_across(first), first.item, last.item, @token_across(last)]

  // Split blocks at both ends of the branch, until it's a run of items in one block.
  var level: u8 = 0
  while @owner(level, first.item) != @owner(level, last.item) {
    first = @raise(level, first)
    last = @raise(level, last)
    level += 1
  }

  (common, start) = @locate(level, first)
  @extract(common, start, @locate(level, last).1)
  if @blocks[common].size == 0 { @remove_empty(common) }
  for token in ends { @mend(token) }
}

// Moves the whole tour that a node is in to a gap inside another tour.
pub fn Tours.splice(edit self, node: Index, gap: Gap) {
  // The top block's items will join a block of the other tour, and making room there can only be
  // sure to free half of one.
  var top = @top(node)
  if @blocks[top].size > width / 2 { top = @add_top(top) }
  level = @blocks[top].level
  count = Int(@blocks[top].size)

  // At level 0 nothing is split at the gap, so there will be nothing to mend.
  token_across = if level > 0 { some(@token_across(gap)) } else { none }
  var raised = gap
  for below in 0..level { raised = @raise(below, raised) }
  @make_room(level, raised.item, count)
  (block, at) = @locate(level, raised)
  moved = @move_items(top, 0, count, block, at)
  @recycle(top)
  if @blocks[block].parent is some(parent) { _ = @add_upward(parent, moved) }
  if token_across is some(token) {
    @mend(gap.item)
    @mend(token)
  }
}

// Whether `other` is `node` or one of its descendants. They may be in different trees.
pub fn Tours.contains(self, node: Index, other: Index) -> Bool {
  var level: u8 = 0, first = entry_token(node), last = exit_token(node), probe = entry_token(other)
  loop {
    (first_block, last_block, block) =
      (@owner(level, first), @owner(level, last), @owner(level, probe))
    if block == first_block and @position(block, probe) < @position(block, first) { return false }
    if block == last_block and @position(block, probe) > @position(block, last) { return false }
    if block == first_block or block == last_block { return true }
    if first_block == last_block or @blocks[block].parent is none { return false }
    (first, last, probe) = (first_block, last_block, block)
    level += 1
  }
}

// Changes the number of handles to a node, and returns the new totals of its tree.
pub fn Tours.add_handles(edit self, node: Index, change: Int) -> Totals {
  edit visit = @visits[node]
  visit.handles += change
  @add_upward(visit.owners[0], Totals { handles: change })
}

pub fn Tours.is_held(self, node: Index) -> Bool { @visits[node].handles > 0 }

// Returns the totals of the tree that a node is in.
pub fn Tours.totals(self, node: Index) -> Totals { @blocks[@top(node)].totals() }

// Returns the root of the tree that a node is in, which is where its tour starts.
pub fn Tours.root(self, node: Index) -> Index {
  var block = @top(node)
  while @blocks[block].level > 0 { block = @items[block][0] }
  @items[block][0] / 2
}

// Returns the top block of the tour that a node is in.
pub fn Tours.top(self, node: Index) -> BlockId {
  var block = @visits[node].owners[0]
  while @blocks[block].parent is some(parent) { block = parent }
  block
}

// Gives up a whole tour, in constant time. None of its nodes may be asked about afterward.
pub fn Tours.discard(edit self, top: BlockId) { @recycle(top) }

// Finding items

fn Tours.owner(self, level: u8, item: Item) -> BlockId {
  if level == 0 { return @visits[item / 2].owners[item % 2] }
  @blocks[item].parent else panic("a top block isn't an item")
}

// This compares all the items at once, since the end of a search is a branch that's hard to
// predict. Those past the block's size are stale, but the first match comes before them.
simd fn Tours.position(self, block: BlockId, item: Item) -> Int {
  items = @items[block][..]
  var matches: u32 = 0
  for at in 0..width {
    matches |= if items[at] == item { u32(1) << at } else { 0 }
  }

  position = Int(matches.trailing_zeros())
  if position >= @blocks[block].size { panic("a block lists each item that it owns") }
  position
}

// Returns the block that a gap is in, and how many of its items come before the gap.
fn Tours.locate(self, level: u8, gap: Gap) -> (BlockId, Int) {
  block = @owner(level, gap.item)
  (block, @position(block, gap.item) + Int(gap.side == :after))
}

// Returns the token on the other side of a gap from the one that names it.
fn Tours.token_across(self, gap: Gap) -> Item {
  var level: u8 = 0, item = gap.item
  loop {
    block = @owner(level, item)
    across = @position(block, item) + if gap.side == :before { -1 } else { 1 }
    if 0 <= across < @blocks[block].size {
      item = @items[block][across]
      break
    }

    item = block
    level += 1
  }

  for _ in 0..level {
    item = @items[item][if gap.side == :before { @blocks[item].size - 1 } else { 0 }]
  }

  item
}

// Keeping the totals

fn Block.totals(self) -> Totals { Totals { nodes: @nodes, handles: @handles } }

fn Block.add(edit self, change: Totals) {
  @nodes = u32(Int(@nodes) + change.nodes)
  @handles += change.handles
}

fn Totals.negated(self) -> Totals { Totals { nodes: -@nodes, handles: -@handles } }

// Adds to the totals of a block and all those above it, and returns the totals at the top.
fn Tours.add_upward(edit self, start: BlockId, change: Totals) -> Totals {
  var id = start
  loop {
    edit block = @blocks[id]
    block.add(change)
    id = block.parent else return block.totals()
  }
}

// Moving items

fn Tours.write_node(edit self, node: Index, block: BlockId, at: Int) {
  visit = Visit { owners: [block, block], handles: 0 }
  if node == @visits.size { @visits.push(visit) } else { @visits[node] = visit }
  @open_space(block, at, 2)
  @items[block][at] = entry_token(node)
  @items[block][at + 1] = exit_token(node)
  _ = @add_upward(block, Totals { nodes: 1 })
}

fn Tours.open_space(edit self, block: BlockId, at: Int, count: Int) {
  size = Int(@blocks[block].size)
  @items[block].copy_items(at, at + count, size - at)
  @blocks[block].size = u8(size + count)
}

fn Tours.close_space(edit self, block: BlockId, at: Int, count: Int) {
  size = Int(@blocks[block].size)
  @items[block].copy_items(at + count, at, size - at - count)
  @blocks[block].size = u8(size - count)
}

// Moves the items in start..end of one block to a position in another of the same level, and
// returns their totals. If the blocks' parents differ, the caller has to correct those above.
fn Tours.move_items(
  edit self,
  from: BlockId,
  start: Int,
  end: Int,
  to: BlockId,
  at: Int,
) -> Totals {
  @open_space(to, at, end - start)
  level = @blocks[from].level
  var moved = Totals {}
  for offset in 0..end - start {
    item = @items[from][start + offset]
    @items[to][at + offset] = item
    totals = @set_owner(level, item, to)
    moved.nodes += totals.nodes
    moved.handles += totals.handles
  }

  @close_space(from, start, end - start)
  @blocks[from].add(moved.negated())
  @blocks[to].add(moved)
  moved
}

// Moves the items in start..end of a block to the top block of a new tour.
fn Tours.extract(edit self, block: BlockId, start: Int, end: Int) {
  moved = @move_items(block, start, end, @new_block(@blocks[block].level), 0)
  if @blocks[block].parent is some(parent) { _ = @add_upward(parent, moved.negated()) }
}

// Returns what the item adds to its owner's totals.
fn Tours.set_owner(edit self, level: u8, item: Item, owner: BlockId) -> Totals {
  if level > 0 {
    @blocks[item].parent = owner
    return @blocks[item].totals()
  }

  edit visit = @visits[item / 2]
  visit.owners[item % 2] = owner
  entries = Int(1 - item % 2)
  Totals { nodes: entries, handles: entries * visit.handles }
}

// Splitting blocks

// Makes sure that an item's owner has room for `count` more items.
fn Tours.make_room(edit self, level: u8, item: Item, count: Int) {
  require count <= width / 2

  block = @owner(level, item)
  size = Int(@blocks[block].size)

  // allow(may-not-terminate): a split makes room one level up, and a new top block always has some.
  if size + count > width { @split(block, size / 2) }
}

// Returns the same gap as one between the items of the next level up, splitting a block if the gap
// is in the middle of it. That may leave blocks too small, for `mend` to put right.
fn Tours.raise(edit self, level: u8, gap: Gap) -> Gap {
  (block, at) = @locate(level, gap)
  if 0 < at < @blocks[block].size { @split(block, at) }
  Gap { side: gap.side, item: @owner(level, gap.item) }
}

// Divides a block's items at a position, by moving the shorter part to a new block beside it.
fn Tours.split(edit self, block: BlockId, at: Int) {
  level = @blocks[block].level
  size = Int(@blocks[block].size)
  if @blocks[block].parent is none { _ = @add_top(block) }
  @make_room(level + 1, block, 1)

  sibling = @new_block(level)
  side: Side = if at < size - at { :before } else { :after }
  (start, end) = if side == :before { (0, at) } else { (at, size) }
  _ = @move_items(block, start, end, sibling, 0)

  (parent, position) = @locate(level + 1, Gap { side, item: block })
  @open_space(parent, position, 1)
  @items[parent][position] = sibling
  @blocks[sibling].parent = parent
}

// Puts a new block above a top block, with that as its only item.
fn Tours.add_top(edit self, block: BlockId) -> BlockId {
  top = @new_block(@blocks[block].level + 1)
  @blocks[top].size = 1
  @items[top][0] = block
  @blocks[top].add(@blocks[block].totals())
  @blocks[block].parent = top
  top
}

// Merging blocks

// Refills every block above a token that has too few items. No other block gets too small by it.
fn Tours.mend(edit self, token: Item) {
  // The highest goes first, so that each block has a sibling by the time that it's refilled.
  while @highest_short_block(token) is some(block) {
    if @blocks[block].parent is some(parent) { @refill(block, parent) } else { @remove_top(block) }
  }
}

fn Tours.highest_short_block(self, token: Item) -> BlockId? {
  var id = @owner(0, token), found: BlockId? = none
  while @blocks[id].parent is some(parent) {
    if @blocks[id].size < width / 4 { found = id }
    id = parent
  }

  if @blocks[id].size < 2 { id } else { found }
}

// Merges a block into a sibling, or evens the two out if they don't fit in one.
fn Tours.refill(edit self, block: BlockId, parent: BlockId) {
  position = @position(parent, block)
  is_first = position == 0
  sibling = @items[parent][if is_first { 1 } else { position - 1 }]
  size = Int(@blocks[block].size)
  sibling_size = Int(@blocks[sibling].size)
  if size + sibling_size <= width {
    _ = @move_items(block, 0, size, sibling, if is_first { 0 } else { sibling_size })
    @remove_empty(block)
    return
  }

  count = (sibling_size - size) / 2
  if is_first {
    _ = @move_items(sibling, 0, count, block, size)
  } else {
    _ = @move_items(sibling, sibling_size - count, sibling_size, block, 0)
  }
}

fn Tours.remove_empty(edit self, block: BlockId) {
  parent = @owner(@blocks[block].level + 1, block)
  @close_space(parent, @position(parent, block), 1)
  @recycle(block)
}

// Removes a top block that has only one item, which becomes the top.
fn Tours.remove_top(edit self, top: BlockId) {
  @blocks[@items[top][0]].parent = none
  @blocks[top].size = 0
  @recycle(top)
}

// Reusing blocks

fn Tours.recycle(edit self, block: BlockId) {
  @blocks[block].parent = @spare
  @spare = block
}

fn Tours.new_block(edit self, level: u8) -> BlockId {
  empty = Block { parent: none, level, size: 0, nodes: 0, handles: 0 }
  if @spare is some(id) {
    @spare = @blocks[id].parent
    if @blocks[id].level > 0 {
      for at in 0..@blocks[id].size { @recycle(@items[id][at]) }
    }

    @blocks[id] = empty
    return id
  }

  @blocks.push(empty)
  @items.push([0; width])
  u32(@blocks.size - 1)
}
