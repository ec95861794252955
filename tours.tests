import random

// Small chunks and narrow blocks let small tours reach every case.
type Narrow = Tours<Bool, 16, 8>

// Checks a tour's links, and that its chunks are where its labels say.
fn Tours.check(self, list: [Token]) {
  var ancestors = List<Index>()
  for at, token in list {
    if token % 2 == 1 { ancestors.pop() }
    expect @parent(token / 2) == ancestors.last()
    if token % 2 == 0 { ancestors.push(token / 2) }
    expect @previous(token) == list[max(at - 1, 0)]
    expect @next(token) == list[min(at + 1, list.size - 1)]
  }

  parts = list.chunks_by(token => @chunk(token))
  for at, part in parts {
    chunk = @chunk(part[0])
    expect @chunks.first(chunk) == part[0] and @chunks.size(chunk) == part.size
    expect part.size <= capacity and (parts.size == 1 or part.size >= capacity / 8)
    expect @chunks.is_alone(chunk) == (parts.size == 1)
    if parts.size > 1 {
      (side, sibling) = @chunks.sibling(chunk)
      expect sibling == @chunk(parts[if side == :before { at - 1 } else { at + 1 }][0])
    }
  }
}

// The tours beside the same thing as plain lists of tokens.
type Pair<capacity, width> {
  tours: Tours<Bool, capacity, width>,
  lists: List<List<Token>> = [],
  handles: List<Int> = [],
}

fn Pair.check(self) {
  for list in @lists {
    node = list[list.size / 2] / 2
    @tours.check(list)
    expect @tours.root(node) == list[0] / 2
    handles = list.sum(token => @handles[token / 2]) / 2
    expect @tours.totals(node) == Totals { tokens: list.size, handles }
  }
}

fn Pair.new_node(edit self) -> Index {
  @handles.push(0)
  if @tours.size() < @handles.size { @tours.grow(true, 0) }
  u32(@handles.size - 1)
}

fn Pair.plant(edit self) {
  node = @new_node()
  @tours.plant(node)
  @lists.push([node * 2, node * 2 + 1])
}

// Picks a gap inside a tour, named from either side, and returns its position too.
fn pick_gap(list: [Token], edit rng: random.Rng) -> (Gap, Int) {
  at = 1 + rng.below(list.size - 1)
  if rng.below(2) == 0 { return (Gap { side: :before, token: list[at] }, at) }
  (Gap { side: :after, token: list[at - 1] }, at)
}

fn Pair.insert(edit self, tour: Int, edit rng: random.Rng) {
  (gap, at) = pick_gap(@lists[tour], edit rng)
  node = @new_node()
  @tours.insert(node, gap)
  @lists[tour].insert(at, node * 2 + 1)
  @lists[tour].insert(at, node * 2)
  handles = if rng.below(10) == 0 { many_handles - 1 + rng.below(3) } else { rng.below(3) }
  @handles[node] = handles
  expect @tours.add_handles(node, handles) == @tours.totals(node)
}

fn Pair.cut(edit self, tour: Int, node: Index) {
  start = @lists[tour].find(node * 2) else panic("the node is in the tour")
  end = 1 + (@lists[tour].find(node * 2 + 1) else panic("the node is in the tour"))
  if start == 0 { return }
  @tours.cut(node)
  @lists.push(copy @lists[tour][start..end])
  @lists[tour].remove_range(start, end)
}

fn Pair.splice(edit self, from: Int, to: Int, edit rng: random.Rng) {
  (gap, at) = pick_gap(@lists[to], edit rng)
  _ = @tours.move(@lists[from][0] / 2, gap)
  @lists[to] = @lists[to][..at] + @lists[from] + @lists[to][at..]
  _ = @lists.swap_remove(from)
}

// Moves a branch that isn't a whole tour in one step.
fn Pair.move(edit self, from: Int, to: Int, edit rng: random.Rng) {
  node = @pick_node(from, edit rng)
  start = @lists[from].find(node * 2) else panic("the node is in the tour")
  end = 1 + (@lists[from].find(node * 2 + 1) else panic("the node is in the tour"))
  if start == 0 { return }
  branch = copy @lists[from][start..end]
  @lists[from].remove_range(start, end)
  (gap, at) = pick_gap(@lists[to], edit rng)
  may_take_handles = @tours.move(node, gap)
  expect may_take_handles or from == to or branch.all(token => @handles[token / 2] == 0)
  @lists[to].replace_range(at, at, branch)
}

fn Pair.pick_node(self, tour: Int, edit rng: random.Rng) -> Index {
  @lists[tour][rng.below(@lists[tour].size)] / 2
}

// Cuts, splices and moves at random. A tour is picked whatever its size, so tall ones go into short
// ones.
fn Pair.shuffle(edit self, steps: Int, edit rng: random.Rng) {
  for _ in 0..steps {
    from = rng.below(@lists.size)
    to = rng.below(@lists.size)
    if from == to { @cut(from, @pick_node(from, edit rng)) } else { @splice(from, to, edit rng) }
    @check()
    @move(rng.below(@lists.size), rng.below(@lists.size), edit rng)
    @check()
  }
}

fn grown<capacity, width>(
  take tours: Tours<Bool, capacity, width>,
  nodes: Int,
  edit rng: random.Rng,
) -> Pair<capacity, width> {
  var pair = Pair { tours }
  pair.plant()
  for _ in 1..nodes { pair.insert(0, edit rng) }
  pair
}

test "a growing tour keeps its order, its balance and its totals" (seed: u32) {
  var rng = random.new(seed)
  var pair = grown(Narrow.new(), 1, edit rng)
  for _ in 0..100 {
    pair.insert(0, edit rng)
    pair.check()
  }
}

test "any branch can be cut out of a tour" (seed: u32) {
  var rng = random.new(seed)
  whole = grown(Narrow.new(), 50, edit rng)
  for node in 1..50 {
    var pair = copy whole
    pair.cut(0, u32(node))
    pair.check()
  }
}

test "a tour can be cut down to single nodes, in any order" (seed: u32) {
  var rng = random.new(seed)
  var pair = grown(Narrow.new(), 60, edit rng)
  var nodes = List.filled_by(60, node => u32(node))
  rng.shuffle(edit nodes)
  for node in nodes {
    pair.cut(pair.lists.find_where(list => list.has(node * 2)) else panic("it's in a tour"), node)
    pair.check()
  }

  expect pair.lists.size == 60
}

test "tours of any heights can be spliced together" (seed: u32) {
  var rng = random.new(seed)
  sizes = [1, 3, 4, 8, 12, 70, 300]
  for host in sizes {
    for guest in sizes {
      var pair = grown(Narrow.new(), host, edit rng)
      pair.plant()
      for _ in 1..guest { pair.insert(1, edit rng) }
      pair.splice(1, 0, edit rng)
      pair.check()
    }
  }
}

test "any two branches that are apart can be swapped, however many chunks they span" {
  var rng = random.new(each(0..4))
  whole = grown(Narrow.new(), 30, edit rng)
  list = whole.lists[0]
  (left, right) = (u32(each(1..30)), u32(each(1..30)))
  [a, b, c, d] = [left * 2, left * 2 + 1, right * 2, right * 2 + 1].filter_map(it => list.find(it))
    else panic("the nodes are in the tour")
  if b > c { return }
  for (first, second) in [(left, right), (right, left)] {
    var pair = copy whole
    pair.tours.swap(first, second)
    pair.lists[0] = list[..a] + list[c..d + 1] + list[b + 1..c] + list[a..b + 1] + list[d + 1..]
    pair.check()
  }
}

test "narrow tours stay sound through cuts and splices" (seed: u32) {
  var rng = random.new(seed)
  var pair = grown(Narrow.new(), 120, edit rng)
  pair.shuffle(150, edit rng)
}

test "wide tours stay sound through cuts and splices" {
  var rng = random.new(1)
  var pair = grown(Tours<Bool, 128, 64>.new(), 1500, edit rng)
  pair.shuffle(1000, edit rng)
}

test "a node contains just the nodes between its two tokens" (seed: u32) {
  var rng = random.new(seed)
  var pair = grown(Narrow.new(), 50, edit rng)
  pair.shuffle(10, edit rng)
  for list in pair.lists {
    for start, token in list {
      if token % 2 == 1 { continue }
      branch = list[start..list.find(token + 1) else panic("an exit follows its entry")]
      for other in 0..50 {
        expect pair.tours.contains(token / 2, u32(other)) == branch.has(u32(other * 2))
      }
    }
  }
}

test "the chunks of a discarded tour are reused" (seed: u32) {
  var rng = random.new(seed), same_rng = random.new(seed)
  var tours = grown(Narrow.new(), 200, edit rng).tours
  highest = tours.highest_chunk()
  for node in u32(0)..200 { _ = tours.add_handles(node, -tours.handles(node)) }
  tours.discard(tours.begin_dismantling(0))
  again = grown(tours, 200, edit same_rng)
  again.check()
  expect again.tours.highest_chunk() == highest
}

fn Tours.highest_chunk(self) -> ChunkId? { @visits.flat_map(visit => visit.chunk.list()).max() }

test "a large count of handles takes no memory once it's small again" (seed: u32) {
  var rng = random.new(seed)
  var pair = grown(Narrow.new(), 4, edit rng)
  for _ in 0..50 {
    (node, count) = (pair.pick_node(0, edit rng), many_handles - 2 + rng.below(4))
    _ = pair.tours.add_handles(node, count - pair.handles[node])
    pair.handles[node] = count
    pair.check()
    expect pair.tours.large_counts.size == pair.handles.count(held => held >= many_handles)
  }
}

test "a tour is dismantled in document order" (seed: u32) {
  var rng = random.new(seed)
  var pair = grown(Narrow.new(), 60, edit rng)
  order = pair.lists[0].filter_map(token => entered(token))
  for at, node in order { expect pair.tours.remove_first(node) == order.get(at + 1) }
}
