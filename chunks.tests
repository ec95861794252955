import random

// The narrowest blocks give the most levels, so that short tours reach every case.
type Narrow = Chunks<8>

// Checks the shape and the totals of everything below a block, and adds its chunks to the list.
fn Chunks.check_block(self, id: BlockId, edit found: List<ChunkId>) {
  block = @blocks[id]
  expect block.size >= if block.parent is none { 2 } else { width / 4 }
  start = found.size
  for item in @items[id][..block.size] {
    expect @owner(block.level, item) == id
    if block.level == 0 {
      found.push(item)
    } else {
      expect @blocks[item].level == block.level - 1
      @check_block(item, edit found)
    }
  }

  expect block.totals.tokens == found[start..].sum(chunk => @size(chunk))
  expect block.totals.handles == found[start..].sum(chunk => @chunks[chunk].handles)
}

fn Chunks.height(self, chunk: ChunkId) -> Int {
  @top(chunk).map(top => Int(@blocks[top].level) + 1) else 0
}

// Counts a block and all the chunks and blocks below it.
fn Chunks.count_from(self, id: BlockId) -> Int {
  block = @blocks[id]
  1 + @items[id][..block.size].sum(item => if block.level == 0 { 1 } else { @count_from(item) })
}

// Counts the chunks and blocks that are waiting to be reused.
fn Chunks.count_reusable(self) -> Int {
  var count = 0, chunk = @spare_chunk, block = @spare_block, discarded = @discarded
  while chunk is some(id) {
    count += 1
    chunk = @chunks[id].owner
  }

  while block is some(id) {
    count += 1
    block = @blocks[id].parent
  }

  while discarded is some(id) {
    count += @count_from(id)
    discarded = @blocks[id].parent
  }

  count
}

// The tours beside the same thing as plain lists of chunks.
type Pair<width> { chunks: Chunks<width>, lists: List<List<ChunkId>> = [] }

fn Pair.check(self) {
  for list in @lists {
    chunk = list[list.size / 2]
    var found = List<ChunkId>()
    if @chunks.top(chunk) is some(top) {
      @chunks.check_block(top, edit found)
    } else {
      found.push(chunk)
    }

    expect found == list
    expect @chunks.tour_start(chunk) == @chunks.first(list[0])
    expect @chunks.tour_totals(chunk).tokens == list.sum(id => @chunks.size(id))
  }

  // Nothing is lost: each chunk and block is in a tour, or can be reused.
  in_tours = @lists.sum(list => @chunks.top(list[0]).map(top => @chunks.count_from(top)) else 1)
  expect in_tours + @chunks.count_reusable() == @chunks.chunks.size + @chunks.blocks.size
}

fn Pair.fill(edit self, chunk: ChunkId, edit rng: random.Rng) {
  @chunks.set_first(chunk, chunk)
  totals = @chunks.add(chunk, Totals { tokens: 1 + rng.below(9), handles: rng.below(3) })
  expect totals == @chunks.tour_totals(chunk)
}

fn Pair.insert(edit self, tour: Int, edit rng: random.Rng) {
  at = rng.below(@lists[tour].size)
  side = Side.all[rng.below(2)]
  chunk = @chunks.insert(side, @lists[tour][at], 0)
  @lists[tour].insert(at + Int(side == :after), chunk)
  @fill(chunk, edit rng)
}

fn Pair.grow(edit self, size: Int, edit rng: random.Rng) {
  chunk = @chunks.start(0)
  @lists.push([chunk])
  @fill(chunk, edit rng)
  for _ in 1..size { @insert(@lists.size - 1, edit rng) }
}

fn Pair.remove(edit self, tour: Int, at: Int) {
  chunk = @lists[tour][at]
  (side, sibling) = @chunks.sibling(chunk)
  expect sibling == @lists[tour][if side == :before { at - 1 } else { at + 1 }]
  @chunks.transfer(chunk, side, sibling, @chunks.chunks[chunk].totals())
  @chunks.remove(@lists[tour].remove(at))
}

fn Pair.cut(edit self, tour: Int, first: Int, last: Int) {
  @chunks.cut(@lists[tour][first], @lists[tour][last])
  @lists.push(copy @lists[tour][first..last + 1])
  @lists[tour].remove_range(first, last + 1)
}

fn Pair.splice(edit self, from: Int, to: Int, edit rng: random.Rng) {
  at = 1 + rng.below(@lists[to].size - 1)
  @chunks.splice(@lists[from][0], @lists[to][at - 1])
  @lists[to] = @lists[to][..at] + @lists[from] + @lists[to][at..]
  _ = @lists.swap_remove(from)
}

// Cuts and splices at random. A tour is picked whatever its size, so tall ones go into short ones.
fn Pair.shuffle(edit self, steps: Int, edit rng: random.Rng) {
  for _ in 0..steps {
    (from, to) = (rng.below(@lists.size), rng.below(@lists.size))
    size = @lists[from].size
    if from != to {
      @splice(from, to, edit rng)
    } else if size >= 4 {
      first = rng.between(1, size - 3)
      @cut(from, first, rng.between(first + 1, size - 2))
    }

    @check()
  }
}

fn grown<width>(take chunks: Chunks<width>, size: Int, edit rng: random.Rng) -> Pair<width> {
  var pair = Pair { chunks }
  pair.grow(size, edit rng)
  pair
}

test "a tour keeps its order, its balance and its totals as it grows and shrinks" (seed: u32) {
  var rng = random.new(seed)
  var pair = grown(Narrow.new(), 1, edit rng)
  for _ in 0..150 {
    pair.insert(0, edit rng)
    pair.check()
  }

  expect pair.chunks.height(0) >= 3
  while pair.lists[0].size > 1 {
    pair.remove(0, rng.below(pair.lists[0].size))
    pair.check()
  }

  expect pair.chunks.is_alone(pair.lists[0][0])
}

test "any range of chunks can be cut out of a tour" {
  var rng = random.new(each(1, 2))
  whole = grown(Narrow.new(), 70, edit rng)
  for first in 1..68 {
    for last in first + 1..69 {
      var pair = copy whole
      pair.cut(0, first, last)
      pair.check()
    }
  }
}

test "tours of any heights can be spliced together" (seed: u32) {
  var rng = random.new(seed)
  sizes = [2, 6, 8, 24, 140]
  for host in sizes {
    for guest in sizes {
      var pair = grown(Narrow.new(), host, edit rng)
      pair.grow(guest, edit rng)
      pair.splice(1, 0, edit rng)
      pair.check()
    }
  }
}

test "narrow blocks stay sound through cuts and splices" (seed: u32) {
  var rng = random.new(seed)
  var pair = grown(Narrow.new(), 240, edit rng)
  pair.shuffle(150, edit rng)
}

test "wide blocks stay sound through cuts and splices, and none is lost" {
  var rng = random.new(1)
  var pair = grown(Chunks<64>.new(), 4000, edit rng)
  expect pair.chunks.height(0) == 3
  pair.shuffle(1000, edit rng)

  // Blocks a quarter full would come to 267, and each tour may have a smaller one on top.
  expect pair.chunks.blocks.size < 310
}

test "a range contains just the chunks between its ends" (seed: u32) {
  var rng = random.new(seed)
  var pair = grown(Narrow.new(), 100, edit rng)
  pair.shuffle(10, edit rng)
  pair.grow(1, edit rng)
  for list in pair.lists {
    for first in 0..list.size - 1 {
      last = rng.between(first + 1, list.size - 1)
      for probe in u32(0)..101 {
        is_within = pair.chunks.is_within(probe, list[first], list[last])
        expect is_within == list[first..last + 1].has(probe)
      }
    }
  }
}

test "all the chunks and blocks of a discarded tour are reused" (seed: u32) {
  var rng = random.new(seed), same_rng = random.new(seed)
  var chunks = grown(Narrow.new(), 400, edit rng).chunks
  needed = chunks.blocks.size
  chunks.discard(0)
  again = grown(chunks, 400, edit same_rng)
  again.check()
  expect again.chunks.blocks.size == needed and again.chunks.chunks.size == 400
}

test "no chunk or block is lost as tours of any height come and go" (seed: u32) {
  var rng = random.new(seed), pair = Pair { chunks: Narrow.new() }
  sizes = [1, 1, 2, 9, 70]
  for _ in 0..40 {
    if pair.lists.is_empty() or rng.below(2) == 0 {
      pair.grow(sizes[rng.below(sizes.size)], edit rng)
    } else {
      list = pair.lists.swap_remove(rng.below(pair.lists.size))
      pair.chunks.discard(list[rng.below(list.size)])
    }

    pair.check()
  }
}
