// Keeps the Euler tour of every tree in a forest, with running totals of its nodes and handles.
//
// A tree's tour is the order in which a walk around it enters and leaves its nodes. Each node has
// two tokens in the tour, and its branch is everything from the one to the other.
//
// A tour is a doubly linked list of tokens. It's divided into chunks, and each token is labeled
// with its chunk. chunks.stet keeps those in a balanced tree with their totals. So a small branch
// moves by relabeling its tokens, and a large one by moving whole chunks.

part proofs/tour_shapes, proofs/tour_links

import ./chunks { ChunkId, Chunks, Layout, Offset, Side, Span, Totals, with_entry, without_tour }
import ./vacancies { group_size }

// Nodes are numbered from 0 by the caller. The limit lets a token fit in a u32.
pub type Index = u32 where it < 1 << 31

type Token = u32

// A node with this many handles or more has its count in a Map.
const many_handles: u16 = 0xffff

pub fn entry_token(node: Index) -> Token { node * 2 }

pub fn exit_token(node: Index) -> Token { node * 2 + 1 }

// A place between two tokens.
pub data Gap { side: Side, token: Token }

// All that's known about a node is in one record, since a cache miss costs more than any call does.
// Each array has the entry token's part, and then the exit token's. At the two ends of a tour, a
// token is linked to itself, and a root is its own parent.
type Visit<P: Owned> {
  payload: P,
  handles: u16,
  // This is the caller's too, but inside the payload it would need padding.
  generation: u32,
  parent: Index,
  next: [Token; 2],
  previous: [Token; 2],
  chunk: [ChunkId; 2],
}

// Between calls a chunk has at most `capacity` tokens, and at least an eighth of that unless it's a
// whole tour. A node's handles are counted at its entry token.
pub type Tours<P: Owned, capacity, width> {
  visits: List<Visit<P>> = [],
  chunks: Chunks<width> = Chunks.new(),
  large_counts: Map<Index, Int> = Map(),
  // These two are only for the proofs.
  pub readonly shape: ProofOnly<Shape> = proof_only(Shape {}),
  pub readonly ruin: ProofOnly<Ruin> = proof_only(Ruin {}),
}

pub fn Tours.new() -> Tours<P, capacity, width> { Tours {} }

// The number of nodes that there's room for, whether or not they're in a tour.
pub fn Tours.size(self) -> Size { @visits.size }

// Makes room for one more node, which isn't in a tour yet.
pub fn Tours.grow(edit self, take payload: P, generation: u32) {
  @visits.push(Visit {
    payload,
    handles: 0,
    generation,
    parent: 0,
    next: [0, 0],
    previous: [0, 0],
    chunk: [0, 0],
  })
}

// Returns what the caller keeps with a node.
pub fn Tours.payload(self, node: Index) -> edit P { @visits[node].payload }

pub fn Tours.generation(self, node: Index) -> edit u32 { @visits[node].generation }

// Starts a tour for a new node, which has no handles yet.
pub fn Tours.plant(edit self, node: Index) {
  chunk = @chunks.start(entry_token(node))
  @write_node(node, entry_token(node), exit_token(node), chunk)
  @visits[node].parent = node
}

// Adds a new node, which has no handles yet, at a gap inside a tour.
pub fn Tours.insert(edit self, node: Index, gap: Gap) {
  before = @token_before(gap)
  (after, chunk) = (@next(before), @chunk(before))
  @visits[node].parent = @parent_after(before)
  @write_node(node, before, after, chunk)
  @next(before) = entry_token(node)
  @previous(after) = exit_token(node)
  @split_if_long(chunk, proof_only(-1))
}

// Gives a node's branch a tour of its own. The node must not be a root.
pub fn Tours.cut(edit self, node: Index) {
  chunk = @chunk_around(node) else return @cut_chunks(node)
  @unlink_within(node, chunk)
  _ = @move_branch(node, chunk, @chunks.start(entry_token(node)))
  @merge_if_short(chunk)
}

// Moves a node's branch to a gap that's outside it, in any tour. Returns whether that may have
// taken handles from the tour that it was in.
pub fn Tours.move(edit self, node: Index, gap: Gap) -> Bool {
  if @parent(node) is none {
    @splice(node, gap)
    return true
  }

  from = @chunk_around(node) else {
    @cut_chunks(node)
    @splice(node, gap)
    return true
  }

  @unlink_within(node, from)
  before = @token_before(gap)
  to = @chunk(before)
  if to == from {
    @link(node, before)
    return false
  }

  moved = @move_branch(node, from, to)
  @link(node, before)
  @split_if_long(to, proof_only(-1))
  @merge_if_short(from)
  moved.handles > 0
}

// Moves a root's whole tour to a gap inside another.
fn Tours.splice(edit self, root: Index, gap: Gap) {
  before = @token_before(gap)
  (guest, host) = (@chunk_of(root), @chunk(before))
  if not @chunks.is_alone(guest) { return @splice_chunks(root, before) }

  _ = @move_branch(root, guest, host)
  @link(root, before)
  @chunks.discard(guest)
  @split_if_long(host, proof_only(-1))
}

// Whether `other` is `node` or one of its descendants. They may be in different trees.
pub fn Tours.contains(self, node: Index, other: Index) -> Bool {
  (entry, exit, probe) = (entry_token(node), exit_token(node), entry_token(other))
  (first, last, chunk) = (@chunk(entry), @chunk(exit), @chunk(probe))
  if chunk == first {
    var token = entry
    while token != probe and token != exit and @chunk(token) == chunk { token = @next(token) }
    return token == probe
  }

  if chunk == last {
    var token = exit
    while token != probe and @chunk(token) == chunk { token = @previous(token) }
    return token == probe
  }

  first != last and @chunks.is_within(chunk, first, last)
}

// Changes the number of handles to a node, and returns the new totals of its tree.
pub inline fn Tours.add_handles(edit self, node: Index, change: Int) -> Totals {
  edit visit = @visits[node]
  (chunk, count) = (visit.chunk[0], visit.handles + change)
  if visit.handles < many_handles and count < many_handles {
    visit.handles = u16(count)
  } else {
    @add_to_large_count(node, change)
  }

  @chunks.add(chunk, Totals { handles: change })
}

pub fn Tours.is_held(self, node: Index) -> Bool { @visits[node].handles > 0 }

// Returns the totals of the tree that a node is in.
pub fn Tours.totals(self, node: Index) -> Totals { @chunks.tour_totals(@chunk_of(node)) }

// Returns the root of the tree that a node is in, which is where its tour starts.
pub fn Tours.root(self, node: Index) -> Index { @chunks.tour_start(@chunk_of(node)) / 2 }

// Returns the node whose token is just before a gap.
pub fn Tours.node_before(self, gap: Gap) -> Index { @token_before(gap) / 2 }

// Returns a number that the caller keeps with a node's chunk. It starts as that of a nearby node.
pub fn Tours.annex(self, node: Index) -> u32 { @chunks.annex(@chunk_of(node)) }

pub fn Tours.set_annex(edit self, node: Index, annex: u32) {
  @chunks.set_annex(@chunk_of(node), annex)
}

pub fn Tours.chunk_of(self, node: Index) -> ChunkId { @visits[node].chunk[0] }

// Takes the first node off a tour that's being dismantled, and returns the one that follows it in
// document order. The tour's chunks stay as they are, so its other nodes still have their totals.
pub fn Tours.remove_first(edit self, node: Index) -> Index? {
  @prefetch_ahead(node)

  // Its exit token goes too, so that no step has to pass a long run of those.
  @next(@previous(exit_token(node))) = @next(exit_token(node))
  entered(@next(entry_token(node)))
}

// Gives up the whole tour that a chunk is in. None of its nodes may be asked about afterward.
pub fn Tours.discard(edit self, chunk: ChunkId) { @chunks.discard(chunk) }

// A node's links are the tokens beside its own.

pub fn Tours.parent(self, node: Index) -> Index? {
  // A climb up a deep tree goes backward through memory.
  @visits.prefetch(Int(node) - lookahead)
  parent = @visits[node].parent
  if parent == node { none } else { parent }
}

pub inline fn Tours.first_child(self, node: Index) -> Index? {
  @prefetch_ahead(node)
  entered(@visits[node].next[0])
}

pub fn Tours.last_child(self, node: Index) -> Index? { exited(@visits[node].previous[1]) }

pub fn Tours.previous_sibling(self, node: Index) -> Index? { exited(@visits[node].previous[0]) }

pub fn Tours.next_sibling(self, node: Index) -> Index? { entered(@visits[node].next[1]) }

fn entered(token: Token) -> Index? {
  if token % 2 == 0 { token / 2 } else { none }
}

fn exited(token: Token) -> Index? {
  if token % 2 == 1 { token / 2 } else { none }
}

// Prefetching. In a large forest, most of the time goes on waiting for memory.

// How many slots ahead a walk in document order is likely to be by the time that a load arrives.
const lookahead = 32

// The same for a walk within one chunk, which will soon be over.
const short_lookahead = 8

// Starts loading the nodes that a walk in document order is likely to reach after this one.
inline fn Tours.prefetch_ahead(self, node: Index) {
  visit = @visits[node]
  @visits.prefetch(Int(node) + lookahead)
  @visits.prefetch(visit.previous[1] / 2)
  @prefetch_group(visit.next[0] / 2)
  @prefetch_group(visit.next[1] / 2)
}

// It asks for links and not whole records, since values may be large. With small ones, these ten
// nodes are about a cache line apart.
inline fn Tours.prefetch_group(self, node: Index) {
  start = Int(node) / group_size * group_size
  group = @visits.slice(start, start + group_size) else return
  for at in [0, 2, 3, 5, 6, 8, 10, 11, 13, 15] { group[at].next.prefetch(0) }
}

// Handles

fn Tours.handles(self, node: Index) -> Int {
  count = @visits[node].handles
  if count < many_handles { count } else { @large_count(node) }
}

fn Tours.large_count(self, node: Index) -> Int {
  @large_counts.get(node) else panic("a count that doesn't fit is in the Map")
}

fn Tours.add_to_large_count(edit self, node: Index, change: Int) {
  count = @handles(node) + change
  @visits[node].handles = u16(min(count, many_handles))
  if count >= many_handles {
    @large_counts[node] = count
  } else {
    _ = @large_counts.swap_remove(node)
  }
}

// Links

fn Tours.next(self, token: Token) -> edit Token { @visits[token / 2].next[token % 2] }

fn Tours.previous(self, token: Token) -> edit Token { @visits[token / 2].previous[token % 2] }

fn Tours.chunk(self, token: Token) -> edit ChunkId { @visits[token / 2].chunk[token % 2] }

fn Tours.token_before(self, gap: Gap) -> Token {
  if gap.side == :after { gap.token } else { @previous(gap.token) }
}

// Returns the parent of a node that goes just after a token.
fn Tours.parent_after(self, token: Token) -> Index {
  parent = @visits[token / 2].parent
  if token % 2 == 0 { token / 2 } else { parent }
}

fn Tours.write_node(edit self, node: Index, before: Token, after: Token, chunk: ChunkId) {
  edit visit = @visits[node]
  visit.next = [exit_token(node), after]
  visit.previous = [before, entry_token(node)]
  visit.chunk = [chunk, chunk]
  _ = @chunks.add(chunk, Totals { tokens: 2 })
}

fn Tours.join(edit self, left: Token, right: Token) {
  @next(left) = right
  @previous(right) = left
}

fn Tours.link(edit self, root: Index, before: Token) {
  @visits[root].parent = @parent_after(before)
  @join(exit_token(root), @next(before))
  @join(before, entry_token(root))
}

// Takes a branch out of its list. Its tokens keep their labels.
fn Tours.unlink(edit self, node: Index) {
  (entry, exit) = (entry_token(node), exit_token(node))
  (before, after) = (@previous(entry), @next(exit))
  @join(before, after)
  @previous(entry) = entry
  @next(exit) = exit
  @visits[node].parent = node
}

fn Tours.unlink_within(edit self, node: Index, chunk: ChunkId) {
  if @chunks.first(chunk) == entry_token(node) { @chunks.set_first(chunk, @next(exit_token(node))) }
  @unlink(node)
}

// Labels

// Returns the chunk that has a node's whole branch, if one does.
fn Tours.chunk_around(self, node: Index) -> ChunkId? {
  [entry, exit] = @visits[node].chunk
  if entry == exit { entry } else { none }
}

// Labels tokens from `first` on, until `is_last` says so of a token or of their count. Returns
// their totals and the token that follows them. The proof needs to know what `run` they cover.
inline fn Tours.relabel(
  edit self,
  first: Token,
  chunk: ChunkId,
  run: ProofOnly<Span>,
  is_last: fn(Token, Int) -> Bool,
) -> (Totals, Token) {
  spec was = old self

  proved require @is_linked() and run.tour >= 0 and run.start.tokens < run.end.tokens
  proved require @shape.spot(first).tour == run.tour and @shape.spot(first).start == run.start
  proved require every token: Token {
    every count: Int {
      spot = @shape.spot(token)
      if run.covers(spot) and count == spot.end.tokens - run.start.tokens {
        is_last(token, count) == (spot.end.tokens == run.end.tokens)
          and (spot.end.tokens == run.end.tokens or not @shape.is_last(token))
      }
    }
  }

  claim @is_linked() and @only_relabels(was, run, chunk) and identical(@chunks, was.chunks)
  claim result.0.tokens == run.length().tokens
  claim any last, spot in @shape.spots {
    spot.tour == run.tour
      and spot.end == run.start.plus(result.0.offset())
      and result.1 == @next_of(last)
  }

  var token = first, totals = Totals {}
  loop {
    spec spot = was.shape.spot(token)

    invariant run.covers(spot) and spot.start == run.start.plus(totals.offset())
    invariant @only_relabels(was, Span { ..run, end: spot.start }, chunk)
      and identical(@chunks, was.chunks)

    proof was.shape.tells_apart(token)
    prove was.is_linked_at(token) and was.has_right_record(token / 2)
    next = @next(token)
    @visits.prefetch(@visits[token / 2].next[1] / 2)
    @visits.prefetch(Int(token / 2) + short_lookahead)
    @chunk(token) = chunk
    totals.tokens += 1
    totals.handles += Int(1 - token % 2) * @handles(token / 2)
    prove spot.end == run.start.plus(totals.offset())
    prove @only_relabels(was, Span { ..run, end: spot.end }, chunk)
    if is_last(token, totals.tokens) { return (totals, next) }
    token = next
  }
}

// Relabels a branch that lies in one chunk, and moves its totals to the other. Returns them too.
fn Tours.move_branch(edit self, node: Index, from: ChunkId, to: ChunkId) -> Totals {
  (moved, _) = @relabel(
    entry_token(node),
    to,
    proof_only(@shape.branch(node)),
    (token, _) => token == exit_token(node),
  )
  _ = @chunks.add(from, moved.negated())
  _ = @chunks.add(to, moved)
  moved
}

// Moves `count` tokens from `first` on to a new chunk. They must be at that side of their own.
fn Tours.split_off(edit self, side: Side, first: Token, count: Int, empty: ProofOnly<Int>) {
  spec was = old self
  spec start = was.shape.spot(first).start
  spec span = was.span_around(first)

  proved require @is_sound_but_for(empty) and @shape.spot(first).tour >= 0
  proved require 0 < count < span.length().tokens
  proved require start.tokens
    == if side == :before { span.start.tokens } else { span.end.tokens - count }
  claim @is_sound_but_for(empty) and @only_splits(was)
  claim every token, spot in @shape.spots {
    if spot.tour == span.tour
        and spot.end.tokens == start.tokens + (if side == :before { count } else { 0 }) {
      @span_around(token).end == spot.end
    }
  }

  proof @knows_its_chunk(first, empty)
  spec run = Span { tour: span.tour, start, end: start.plus(Offset { tokens: count }) }
  chunk = @chunk(first)
  part = @chunks.insert(side, chunk, first)
  (moved, following) = @relabel(first, part, proof_only(run), (_, done) => done == count)
  @chunks.transfer(chunk, side, part, moved)
  if side == :before { @chunks.set_first(chunk, following) }
  proof @splits_soundly(was, side, first, part, moved.offset(), empty)
}

// Makes a token the last of its chunk. It looks both ways, so as to relabel only the shorter part.
fn Tours.split_after(edit self, token: Token) {
  spec spot = (old self).shape.spot(token)
  spec span = (old self).span_around(token)

  proved require @is_sound() and spot.tour >= 0 and not @shape.is_last(token)
  claim @is_sound() and @only_splits(old self) and @span_around(token).end == spot.end

  proof @knows_its_chunk(token, -1)
  chunk = @chunk(token)
  first = @chunks.first(chunk)
  prove @shape.spot(first).tour == span.tour and @shape.spot(first).start == span.start
  proof @shape.tells_apart(first)
  var left = token, right = @next(token), count = 0
  while @chunk(right) == chunk {
    spec ahead = @shape.spot(right)

    invariant count >= 0 and span.covers(@shape.spot(left))
    invariant @shape.spot(left).end.tokens == spot.end.tokens - count
    invariant ahead.tour == span.tour and spot.end.tokens <= ahead.start.tokens <= span.end.tokens
    invariant ahead.start.tokens == spot.end.tokens + count
      or (@shape.is_last(right) and span.covers(ahead))

    prove @is_linked_at(left) and @is_linked_at(right)
    count += 1
    if left == first { return @split_off(:before, first, count, proof_only(-1)) }
    @visits.prefetch(Int(left / 2) - short_lookahead)
    @visits.prefetch(Int(right / 2) + short_lookahead)
    (left, right) = (@previous(left), @next(right))
  }

  prove spot.end.tokens + count == span.end.tokens
  if count > 0 { @split_off(:after, @next(token), count, proof_only(-1)) }
}

fn Tours.split_if_long(edit self, chunk: ChunkId, empty: ProofOnly<Int>) {
  proved require @is_sound_but_for(empty) and @has_chunk(chunk)
  claim @is_sound_but_for(empty) and @only_splits(old self)

  size = @chunks.size(chunk)
  if size > capacity {
    first = @chunks.first(chunk)
    proof @labels_its_first(chunk, empty)
    @split_off(:before, first, size / 2, empty)
  }
}

fn Tours.is_short(self, chunk: ChunkId) -> Bool {
  proved require @chunks.is_valid() and @has_chunk(chunk)
  claim result or not @chunks.layout.span(chunk).is_empty()

  @chunks.size(chunk) < capacity / 8 and not @chunks.is_alone(chunk)
}

fn Tours.merge_if_short(edit self, chunk: ChunkId) {
  proved require @is_sound_but_for(chunk) and @has_chunk(chunk)
  claim @is_sound() and identical(@shape, old @shape) and @keeps_the_rest(old self)

  if @is_short(chunk) { @merge(chunk) }
}

// Merges a short chunk into a neighbor, and again if that's still short.
fn Tours.merge(edit self, short: ChunkId) {
  proved require @is_sound_but_for(short) and @has_chunk(short)
  claim @is_sound() and identical(@shape, old @shape) and @keeps_the_rest(old self)

  var chunk = short
  while @is_short(chunk) {
    invariant @is_sound_but_for(chunk) and @has_chunk(chunk)
    invariant identical(@shape, old @shape) and @keeps_the_rest(old self)

    chunk = @merge_into_sibling(chunk)
  }

  @split_if_long(chunk, proof_only(-1))
}

fn Tours.merge_into_sibling(edit self, chunk: ChunkId) -> ChunkId {
  spec was = old self
  spec span = was.chunks.layout.span(chunk)

  proved require @is_sound_but_for(chunk) and @has_chunk(chunk)
  claim @is_sound() and @has_chunk(result)
  claim identical(@shape, was.shape) and @keeps_the_rest(was)

  (side, sibling) = @chunks.sibling(chunk)
  (first, size) = (@chunks.first(chunk), @chunks.size(chunk))
  if size > 0 {
    proof @labels_its_first(chunk, chunk)
    proof @knows_its_chunk(first, chunk)
    (moved, _) = @relabel(first, sibling, proof_only(span), (_, done) => done == size)
    prove moved.offset() == span.length()
    @chunks.transfer(chunk, side, sibling, moved)
    if side == :after { @chunks.set_first(sibling, first) }
    proof @merges_soundly(was, chunk, side, sibling)
  }

  prove @is_sound_but_for(chunk) and @keeps_the_rest(was) and @has_chunk(sibling)
  @remove_empty(chunk)
  sibling
}

fn Tours.remove_empty(edit self, chunk: ChunkId) {
  proved require @is_sound_but_for(chunk)
    and @has_chunk(chunk)
    and @chunks.layout.span(chunk).is_empty()
  claim @is_sound() and identical(@shape, old @shape) and @keeps_the_rest(old self)
  claim @chunks.layout == (old @chunks).layout.with_span(chunk, Span {})

  @chunks.remove(chunk)
}

// Large branches

fn Tours.cut_chunks(edit self, node: Index) {
  (entry, exit) = (entry_token(node), exit_token(node))
  (before, after) = (@previous(entry), @next(exit))
  @split_after(before)
  @split_after(exit)
  @unlink(node)
  @chunks.cut(@chunk(entry), @chunk(exit))
  for token in [before, after, entry, exit] { @merge_if_short(@chunk(token)) }
}

fn Tours.splice_chunks(edit self, root: Index, before: Token) {
  after = @next(before)
  @split_after(before)
  @chunks.splice(@chunk_of(root), @chunk(before))
  @link(root, before)
  for token in [before, after] { @merge_if_short(@chunk(token)) }
}
