// Keeps the Euler tour of every tree in a forest, with running totals of its nodes and handles.
//
// A tree's tour is the order in which a walk around it enters and leaves its nodes. Each node has
// two tokens in the tour, and its branch is everything from the one to the other.
//
// A tour is a doubly linked list of tokens. It's divided into chunks, and each token is labeled
// with its chunk. chunks.stet keeps those in a balanced tree with their totals. So a small branch
// moves by relabeling its tokens, and a large one by moving whole chunks.
//
// The claims are in terms of a Shape, which has just each token's position and each node's parent.

part proofs/tour_shapes
part proofs/tour_links
part proofs/tour_moves
part proofs/tour_order
part proofs/tour_ruins
part proofs/tour_swaps
part proofs/tour_totals

import ./chunks {
  ChunkId, Chunks, Layout, Offset, Side, Span, Totals, is_usable_width, with_entry, without_tour,
}
import ./vacancies { group_size }

// Nodes are numbered from 0 by the caller. The limit lets a token fit in a u32.
internal type Index = u32 where it < 1 << 31

type Token = u32

// A node with this many handles or more has its count in a Map.
const many_handles: u16 = 0xffff

// In the middle of a move, the chunk that a branch has left may be empty, and the proofs are told
// which it is. At other times they're given this, which is no chunk's id.
const no_empty_chunk = -1

internal fn entry_token(node: Index) -> Token { node * 2 }

internal fn exit_token(node: Index) -> Token { node * 2 + 1 }

// A place between two tokens.
internal data Gap { side: Side, token: Token }

// All that's known about a node is in one record, since a cache miss costs more than any call does.
// Each array has the entry token's part, and then the exit token's. At the two ends of a tour, a
// token is linked to itself, and a root is its own parent.
type Visit<P: Owned> {
  payload: P,
  handles: u16,
  // This is the caller's too, but inside the payload it would need padding.
  generation: u32,
  parent: Index,
  next: [Token; 2],
  previous: [Token; 2],
  chunk: [ChunkId; 2],
}

// Between calls a chunk has at most `capacity` tokens, and at least an eighth of that unless it's a
// whole tour. A node's handles are counted at its entry token.
internal type Tours<P: Owned, capacity, width> {
  visits: List<Visit<P>> = [],
  chunks: Chunks<width> = Chunks.new(),
  large_counts: Map<Index, Int> = Map(),
  // These two are only for the proofs.
  pub readonly shape: ProofOnly<Shape> = proof_only(Shape {}),
  pub readonly ruin: ProofOnly<Ruin> = proof_only(Ruin {}),
}

internal fn Tours.new() -> Tours<P, capacity, width> {
  proved require are_usable_sizes(capacity, width)
  claim result.is_valid() and result.shape == Shape {} and result.ruin == Ruin {}

  Tours {}
}

// The number of nodes that there's room for, whether or not they're in a tour.
internal fn Tours.size(self) -> Size {
  proved require @is_valid()
  claim result == @shape.size()

  @visits.size
}

// Makes room for one more node, which isn't in a tour yet.
internal fn Tours.grow(edit self, take payload: P, generation: u32) {
  spec size = (old @shape).size()

  proved require @is_valid() and size < 1 << 31
  claim @is_valid() and @shape.size() == size + 1 and @is_free(size) and identical(@ruin, old @ruin)
  claim @shape.looks_like(old @shape)
  claim identical(@payload_of(size), some(payload)) and @generation_of(size) == generation
  claim every node: Int { node == size or @keeps_payload(old self, node) }

  proof @shape.grows_soundly()
  @visits.push(Visit {
    payload,
    handles: 0,
    generation,
    parent: 0,
    next: [0, 0],
    previous: [0, 0],
    chunk: [0, 0],
  })

  @shape = proof_only(@shape.grown())
  prove every token: Int { @shape.spot(token) == (old @shape).spot(token) }
  prove @is_sound()
}

// Returns what the caller keeps with a node.
internal fn Tours.payload(self, node: Index) -> edit P { @visits[node].payload }

internal fn Tours.generation(self, node: Index) -> edit u32 { @visits[node].generation }

// Swaps what the caller keeps with a node, and adds one to its generation.
internal inline fn Tours.replace_payload(edit self, node: Index, take payload: P) -> P {
  proved require @is_valid()
  claim @is_valid() and identical(@shape, old @shape) and identical(@ruin, old @ruin)
  claim identical(some(result), (old self).payload_of(node))
    and identical(@payload_of(node), some(payload))
  claim @generation_of(node) == (old self).generation_of(node) + 1
  claim every other: Int { other == node or @keeps_payload(old self, other) }

  edit visit = @visits[node]
  visit.generation += 1
  replace(edit visit.payload, payload)
}

// Starts a tour for a new node, which has no handles yet.
internal fn Tours.plant(edit self, node: Index) {
  proved require @is_valid() and @is_free(node)
  claim @is_valid() and @keeps_nodes(old self) and @shape.only_changes(old @shape, node)
  claim @shape.is_root(node)
    and @shape.handles(node) == 0
    and (old @shape).is_unused(@shape.tour(node))

  proof @has_unused_tour()
  chunk = @chunks.start(entry_token(node))
  @write_node(node, chunk, proof_only(old @chunks.layout))
  _ = @chunks.add(chunk, Totals { tokens: 2 })
  proof @labels_a_new_tour(old self, (old @chunks).layout, node, chunk)
  proof @stays_valid(old self)
}

// Adds a new node, which has no handles yet, at a gap inside a tour.
internal fn Tours.insert(edit self, node: Index, gap: Gap) {
  spec layout = (old @chunks).layout

  proved require @is_valid() and @is_free(node) and @shape.has_gap(gap)
  claim @is_valid() and @keeps_nodes(old self) and @shape.only_changes(old @shape, node)
  claim @shape.tour(node) == (old @shape).tour(gap.token / 2) and @shape.handles(node) == 0
  claim @shape.parent(node) == (old @shape).parent_at(gap)

  proof @has_unused_tour()
  before = @token_before(gap)
  chunk = @chunk(before)
  proof @knows_its_chunk(before, no_empty_chunk)
  @write_node(node, chunk, proof_only(layout))
  prove @is_loose(node, before, layout)
  prove every other in 0..@shape.size() { @shape.contains(node, other) == (other == node) }
  _ = @chunks.add(chunk, Totals { tokens: 2 })
  prove @keeps_the_rest(old self)
  @link_within(node, before, proof_only(layout), proof_only(no_empty_chunk))
  prove @keeps_the_rest(old self)
  @split_if_long(chunk, proof_only(no_empty_chunk))
  proof @stays_valid(old self)
}

// Gives a node's branch a tour of its own. The node must not be a root.
internal fn Tours.cut(edit self, node: Index) {
  spec layout = (old @chunks).layout

  proved require @is_valid() and @shape.has(node) and not @shape.is_root(node)
  claim @is_valid() and @keeps_nodes(old self) and (old @shape).is_unused(@shape.tour(node))
  claim @shape.has_moved(old @shape, node, @shape.tour(node), node)

  proof @has_unused_tour()
  proof @shape.cuts_soundly(node, layout.next_tour())
  if @chunk_around(node) is some(chunk) { @cut_within(node, chunk) } else { @cut_chunks(node) }
  proof @stays_valid(old self)
}

fn Tours.cut_within(edit self, node: Index, chunk: ChunkId) {
  spec layout = (old @chunks).layout
  spec lighter = layout.after_add(chunk, (old @shape).branch(node).length().negated())

  proved require @is_sound() and @is_within(node, chunk)
  claim @is_sound() and @keeps_the_rest(old self)
  claim @shape == (old @shape).after_cut(node, layout.next_tour())

  proof @has_unused_tour()
  @unlink_within(node, chunk)
  spec was = self
  alone = @chunks.start(entry_token(node))
  _ = @move_branch(node, chunk, alone)
  proof {
    layout.stays_tiled(chunk, (old @shape).branch(node).length().negated())
    layout.starts_after_add(
      chunk,
      (old @shape).branch(node).length().negated(),
      alone,
      @shape.branch(node).length(),
    )
    @shape.splits_no_node(node)
    @labels_a_new_tour(was, lighter, node, alone)
  }

  prove @is_sound_but_for(chunk) and @has_chunk(chunk)
  prove @keeps_the_rest(old self)
  @merge_if_short(chunk)
}

// Moves a node's branch to a gap that's outside it, in any tour. Returns whether that may have
// taken handles from the tour that it was in.
internal fn Tours.move(edit self, node: Index, gap: Gap) -> Bool {
  spec was = old @shape
  spec tour = was.tour(gap.token / 2)

  proved require @is_valid() and @shape.has(node) and @shape.has_gap(gap)
  proved require not @shape.contains(node, gap.token / 2)
  claim @is_valid()
    and @keeps_nodes(old self)
    and @shape.has_moved(was, node, tour, was.parent_at(gap))
  claim result or was.tour(node) == tour or was.is_unheld_below(node)
  claim if gap.side == :after and not was.is_root(node) {
    @shape == was.after_cut(node, (old @chunks).layout.next_tour()).after_link(node, gap.token)
  }

  prove @is_sound() and @has_right_record(node)
  var may_take_handles = true
  if @parent(node) is none {
    @splice(node, gap)
  } else {
    proof @has_unused_tour()
    proof was.cuts_soundly(node, @chunks.layout.next_tour())
    proof was.moves_by_cutting(node, gap, @chunks.layout.next_tour())
    proof @counts_the_handles_below(node)
    if @chunk_around(node) is some(from) {
      may_take_handles = @move_within(node, from, gap)
    } else {
      @cut_chunks(node)
      @splice(node, gap)
    }
  }

  proof @stays_valid(old self)
  may_take_handles
}

// The same, for a branch that lies in one chunk.
fn Tours.move_within(edit self, node: Index, from: ChunkId, gap: Gap) -> Bool {
  spec layout = (old @chunks).layout
  spec length = (old @shape).branch(node).length()
  spec lighter = layout.after_add(from, length.negated())
  spec cut = (old @shape).after_cut(node, layout.next_tour())

  proved require @is_sound() and @is_within(node, from)
  proved require cut.has_gap(gap) and cut.tour(gap.token / 2) != layout.next_tour()
  claim @is_sound() and @keeps_the_rest(old self)
  claim @shape.has_moved(cut, node, cut.tour(gap.token / 2), cut.parent_at(gap))
  claim if gap.side == :after { @shape == cut.after_link(node, gap.token) }
  claim result or (old @shape).tour(node) == cut.tour(gap.token / 2) or length.handles <= 0

  proof @has_unused_tour()
  @unlink_within(node, from)
  before = @token_before(gap)
  to = @chunk(before)
  prove @is_labeled_at(lighter, before)
  if to == from {
    proof layout.adds_back(from, length)
    @link_within(node, before, proof_only(lighter), proof_only(no_empty_chunk))
    return false
  }

  moved = @move_branch(node, from, to)
  prove @is_loose(node, before, lighter)
  @link_within(node, before, proof_only(lighter), proof_only(from))
  prove @has_chunk(from) and @has_chunk(to)
  prove @keeps_the_rest(old self)
  @split_if_long(to, proof_only(from))
  @merge_if_short(from)
  moved.handles > 0
}

// Puts each of two branches in the other's place. Neither may be a whole tour, or in the other.
internal fn Tours.swap(edit self, first: Index, second: Index) {
  spec was = old self

  proved require @is_valid() and @shape.are_apart(first, second)
  claim @is_valid() and @keeps_nodes(was) and @shape.has_swapped(was.shape, first, second)
  claim @shape.has_swapped_order(was.shape, first, second)

  vacated = @token_before_vacated(first, second)
  proof @vacates_a_gap(first, second, vacated)
  _ = @move(first, Gap { side: :after, token: exit_token(second) })
  spec halfway = self
  proof @keeps_other_branch(was, first, second)

  // The vacated gap still has the tour and the parent that `first` had.
  prove @shape.tour(vacated / 2) == was.shape.tour(first)
    and @shape.parent_at(Gap { side: :after, token: vacated }) == was.shape.parent(first)
  _ = @move(second, Gap { side: :after, token: vacated })
  proof {
    // The order after each of the two moves gives the order after the swap.
    was.moves_in_order(halfway.shape, first, exit_token(second))
    halfway.moves_in_order(@shape, second, vacated)
    was.swaps_in_order(halfway.shape, @shape, first, second, vacated)
  }
}

// A swap moves `first` to just after `second`, and then `second` to just after this token, which is
// normally the one that `first` followed. But if `first` followed `second`, its own move changes
// nothing, and `second` has to get past it to take its place.
internal fn Tours.token_before_vacated(self, first: Index, second: Index) -> Token {
  proved require @is_valid() and @shape.are_apart(first, second)
  claim @shape.has(result / 2)

  before = @previous(entry_token(first))
  if before == exit_token(second) { exit_token(first) } else { before }
}

// Moves a root's whole tour to a gap inside another.
fn Tours.splice(edit self, root: Index, gap: Gap) {
  spec was = old @shape
  spec layout = (old @chunks).layout

  proved require @is_sound() and @shape.is_root(root) and @shape.has_gap(gap)
  proved require @shape.tour(gap.token / 2) != @shape.tour(root)
  claim @is_sound() and @keeps_the_rest(old self)
  claim @shape.has_moved(was, root, was.tour(gap.token / 2), was.parent_at(gap))
  claim if gap.side == :after { @shape == was.after_link(root, gap.token) }

  before = @token_before(gap)
  (guest, host) = (@chunk_of(root), @chunk(before))
  proof @knows_its_chunk(2 * root, no_empty_chunk)
  proof @knows_its_chunk(before, no_empty_chunk)
  if not @chunks.is_alone(guest) { return @splice_chunks(root, before) }

  spec lighter = layout.after_add(guest, was.branch(root).length().negated())
  proof @empties_its_chunk(root, guest)
  _ = @move_branch(root, guest, host)
  proof {
    layout.stays_tiled(guest, was.branch(root).length().negated())
    lighter.stays_tiled(host, was.branch(root).length())
    prove @is_loose(root, before, lighter)
    prove @keeps_the_rest(old self) and @chunks.layout.span(guest).tour == was.tour(root)
  }

  @link_within(root, before, proof_only(lighter), proof_only(guest))
  prove @keeps_the_rest(old self)
  @discard_unused(guest)
  prove @keeps_the_rest(old self)
  @split_if_long(host, proof_only(no_empty_chunk))
}

// Gives up the chunks of a tour whose tokens have all left it.
fn Tours.discard_unused(edit self, chunk: ChunkId) {
  spec tour = (old @chunks).layout.span(chunk).tour

  proved require @is_sound_but_for(chunk) and @shape.is_unused(tour) and tour != @ruin.tour
  claim @is_sound() and identical(@shape, old @shape) and @keeps_the_rest(old self)
  claim @chunks.layout == (old @chunks).layout.after_discard(tour)

  @chunks.discard(chunk)
}

// Whether `other` is `node` or one of its descendants. They may be in different trees.
internal fn Tours.contains(self, node: Index, other: Index) -> Bool {
  spec branch = @shape.branch(node)
  spec place = @shape.spot(2 * other).start.tokens

  proved require @is_valid() and @shape.has(node) and @shape.has(other)
  claim result == @shape.contains(node, other)

  (entry, exit, probe) = (entry_token(node), exit_token(node), entry_token(other))
  proof {
    @knows_its_chunk(entry, no_empty_chunk)
    @knows_its_chunk(exit, no_empty_chunk)
    @knows_its_chunk(probe, no_empty_chunk)
    @shape.tells_apart(probe)
    @shape.tells_apart(exit)
    @shape.splits_no_node(node)
  }

  (first, last, chunk) = (@chunk(entry), @chunk(exit), @chunk(probe))
  if chunk == first {
    var token = entry
    while token != probe and token != exit and @chunk(token) == chunk {
      invariant branch.covers(@shape.spot(token))
      invariant not (branch.start.tokens <= place < @shape.spot(token).start.tokens)

      proof @shape.splits_no_node(token / 2)
      prove @is_linked_at(token)
      token = @next(token)
    }

    return token == probe
  }

  if chunk == last {
    var token = exit
    while token != probe and @chunk(token) == chunk {
      invariant branch.covers(@shape.spot(token))
      invariant not (@shape.spot(token).end.tokens <= place < branch.end.tokens)

      prove @is_linked_at(token)
      token = @previous(token)
    }

    return token == probe
  }

  first != last and @chunks.is_within(chunk, first, last)
}

// Changes the number of handles to a node, and returns the new totals of its tree.
internal inline fn Tours.add_handles(edit self, node: Index, change: Int) -> Totals {
  proved require @is_valid() and @shape.has(node)
  claim @is_valid() and @keeps_nodes(old self) and @shape.only_changes(old @shape, node)
  claim @shape.tour(node) == (old @shape).tour(node)
    and @shape.parent(node) == (old @shape).parent(node)
  claim @shape.handles(node) == (old @shape).handles(node) + change
  claim (result.handles > 0) == @shape.is_kept(node)
  claim @shape.keeps_order(old @shape)

  prove @is_sound() and @has_right_record(node)
  edit visit = @visits[node]
  (chunk, count) = (visit.chunk[0], visit.handles + change)
  if visit.handles < many_handles and count < many_handles {
    visit.handles = u16(count)
  } else {
    @add_to_large_count(node, change)
  }

  totals = @chunks.add(chunk, Totals { handles: change })
  @shape = proof_only(@shape.with_handles(node, change))
  proof {
    @holds_soundly(old self, node, change)
    @stays_valid(old self)
    @has_right_totals(node)
  }

  totals
}

internal fn Tours.is_held(self, node: Index) -> Bool {
  proved require @is_valid()
  claim result == (@shape.handles(node) > 0)

  @visits[node].handles > 0
}

// Returns the totals of the tree that a node is in.
internal fn Tours.totals(self, node: Index) -> Totals {
  proved require @is_valid() and (@shape.has(node) or @ruin.has(node))
  claim (result.handles > 0) == @shape.is_kept(node)
  claim if @shape.has(node) {
    result.tokens == 2 * @shape.size_of_tree(node)
      and result.handles == @shape.handles_to_tree(node)
  }

  proof if @shape.has(node) { @has_right_totals(node) } else { @is_ruined(node) }

  @chunks.tour_totals(@chunk_of(node))
}

// Returns the root of the tree that a node is in, which is where its tour starts.
internal fn Tours.root(self, node: Index) -> Index {
  proved require @is_valid() and @shape.has(node)
  claim @shape.is_root(result) and @shape.tour(result) == @shape.tour(node)

  proof @knows_its_chunk(2 * node, no_empty_chunk)
  first = @chunks.tour_start(@chunk_of(node))
  prove @shape.spot(first).tour == @shape.tour(node) and @shape.spot(first).start == Offset {}
  prove @is_linked_at(first)
  first / 2
}

// Returns the node whose token is just before a gap.
internal fn Tours.node_before(self, gap: Gap) -> Index {
  proved require @is_valid() and @shape.has_gap(gap)

  @token_before(gap) / 2
}

// Returns a number that the caller keeps with a node's chunk. It starts as that of a nearby node.
internal fn Tours.annex(self, node: Index) -> u32 { @chunks.annex(@chunk_of(node)) }

internal fn Tours.set_annex(edit self, node: Index, annex: u32) {
  proved require @is_valid()
  claim @is_valid() and @keeps_nodes(old self) and identical(@shape, old @shape)

  @chunks.set_annex(@chunk_of(node), annex)
}

fn Tours.chunk_of(self, node: Index) -> ChunkId { @visits[node].chunk[0] }

// Starts to dismantle a tree that has no handles, and returns the chunk to discard at the end.
internal fn Tours.begin_dismantling(edit self, root: Index) -> ChunkId {
  spec tour = (old @shape).tour(root)

  proved require @is_valid()
    and @shape.is_root(root)
    and not @shape.is_kept(root)
    and @ruin.tour < 0
  claim @is_valid() and @keeps_payloads(old self) and @shape.size() == (old @shape).size()
  claim @ruin.tour >= 0 and @ruin.next == root and @ruin.chunk == result
  claim @shape.keeps_order(old @shape)
  claim every node in 0..@shape.size() {
    is_ruined = (old @shape).tour(node) == tour
    @ruin.has(node) == is_ruined
      and @shape.tour(node) == (if is_ruined { -1 } else { (old @shape).tour(node) })
      and @shape.parent(node) == (old @shape).parent(node)
      and @shape.handles(node) == (old @shape).handles(node)
  }

  chunk = @chunk_of(root)
  @ruin = proof_only(@shape.ruin_of(root, chunk))
  @shape = proof_only(@shape.without(tour))
  proof @ruins_soundly(old self, root)
  chunk
}

// Takes the first node off a tour that's being dismantled, and returns the one that follows it in
// document order. The tour's chunks stay as they are, so its other nodes still have their totals.
internal fn Tours.remove_first(edit self, node: Index) -> Index? {
  proved require @is_valid() and @ruin.next == node
  claim @is_valid() and @keeps_payloads(old self) and identical(@shape, old @shape)
  claim @ruin.tour == old @ruin.tour and @ruin.chunk == old @ruin.chunk and @ruin.next == result
  claim every other: Int {
    @ruin.has(other) == ((old @ruin).has(other) and other != node)
  }

  @prefetch_ahead(node)

  // Its exit token goes too, so that no step has to pass a long run of those.
  @next(@previous(exit_token(node))) = @next(exit_token(node))
  next = entered(@next(entry_token(node)))
  @ruin = proof_only(@ruin.without(node, next))
  proof @removes_soundly(old self, node)
  next
}

// Gives up the whole tour that a chunk is in. None of its nodes may be asked about afterward.
internal fn Tours.discard(edit self, chunk: ChunkId) {
  proved require @is_valid() and @ruin.tour >= 0 and @ruin.chunk == chunk and @ruin.next is none
  claim @is_valid() and @keeps_payloads(old self) and identical(@shape, old @shape)
  claim @ruin == Ruin {}

  prove @is_sound() and @has_sound_ruin()
  @chunks.discard(chunk)
  @ruin = proof_only(Ruin {})
  prove @is_sound()
}

// A node's links are the tokens beside its own.

internal fn Tours.parent(self, node: Index) -> Index? {
  proved require @is_valid() and @shape.has(node)
  claim (result else node) == @shape.parent(node) and result != node

  // A climb up a deep tree goes backward through memory.
  @visits.prefetch(Int(node) - lookahead)
  parent = @visits[node].parent
  if parent == node { none } else { parent }
}

internal inline fn Tours.first_child(self, node: Index) -> Index? {
  proved require @is_valid() and @shape.has(node)
  claim if result is some(child) { @shape.is_child(child, node) }
  claim if result is none { @shape.is_leaf(node) }

  proof @has_one_parent_at(2 * node)
  proof @finds_leaves(node)
  @prefetch_ahead(node)
  entered(@visits[node].next[0])
}

internal fn Tours.last_child(self, node: Index) -> Index? {
  proved require @is_valid() and @shape.has(node)
  claim if result is some(child) { @shape.is_child(child, node) }

  proof @has_one_parent_at(2 * node + 1)
  exited(@visits[node].previous[1])
}

internal fn Tours.previous_sibling(self, node: Index) -> Index? {
  proved require @is_valid() and @shape.has(node)
  claim if result is some(sibling) { @shape.are_siblings(node, sibling) }
  claim every sibling: Index { (result == sibling) == @shape.is_just_after(node, sibling) }

  proof @has_one_parent_at(2 * node)
  proof @knows_its_neighbors(2 * node)
  exited(@visits[node].previous[0])
}

internal fn Tours.next_sibling(self, node: Index) -> Index? {
  proved require @is_valid() and @shape.has(node)
  claim if result is some(sibling) { @shape.are_siblings(node, sibling) }

  proof @has_one_parent_at(2 * node + 1)
  entered(@visits[node].next[1])
}

fn entered(token: Token) -> Index? {
  if token % 2 == 0 { token / 2 } else { none }
}

fn exited(token: Token) -> Index? {
  if token % 2 == 1 { token / 2 } else { none }
}

// Prefetching. In a large forest, most of the time goes on waiting for memory.

// How many slots ahead a walk in document order is likely to be by the time that a load arrives.
const lookahead = 32

// The same for a walk within one chunk, which will soon be over.
const short_lookahead = 8

// Starts loading the nodes that a walk in document order is likely to reach after this one.
inline fn Tours.prefetch_ahead(self, node: Index) {
  visit = @visits[node]
  @visits.prefetch(Int(node) + lookahead)
  @visits.prefetch(visit.previous[1] / 2)
  @prefetch_group(visit.next[0] / 2)
  @prefetch_group(visit.next[1] / 2)
}

// It asks for links and not whole records, since values may be large. With small ones, these ten
// nodes are about a cache line apart.
inline fn Tours.prefetch_group(self, node: Index) {
  start = Int(node) / group_size * group_size
  group = @visits.slice(start, start + group_size) else return
  for at in [0, 2, 3, 5, 6, 8, 10, 11, 13, 15] { group[at].next.prefetch(0) }
}

// Handles

fn Tours.handles(self, node: Index) -> Int {
  count = @visits[node].handles
  if count < many_handles { count } else { @large_count(node) }
}

fn Tours.large_count(self, node: Index) -> Int {
  @large_counts.get(node) else panic("a count that doesn't fit is in the Map")
}

fn Tours.add_to_large_count(edit self, node: Index, change: Int) {
  count = @handles(node) + change
  @visits[node].handles = u16(min(count, many_handles))
  if count >= many_handles {
    @large_counts[node] = count
  } else {
    _ = @large_counts.swap_remove(node)
  }
}

// Links

fn Tours.next(self, token: Token) -> edit Token { @visits[token / 2].next[token % 2] }

fn Tours.previous(self, token: Token) -> edit Token { @visits[token / 2].previous[token % 2] }

fn Tours.chunk(self, token: Token) -> edit ChunkId { @visits[token / 2].chunk[token % 2] }

fn Tours.token_before(self, gap: Gap) -> Token {
  proved require @is_linked() and @shape.has_gap(gap)
  claim @shape.has_gap(Gap { side: :after, token: result })
  claim @shape.spot(result).tour == @shape.tour(gap.token / 2)
  claim @shape.parent_at(Gap { side: :after, token: result }) == @shape.parent_at(gap)

  proof if gap.side == :before { @shape.names_a_gap_twice(@previous_of(gap.token), gap.token) }
  if gap.side == :after { gap.token } else { @previous(gap.token) }
}

// Returns the parent of a node that goes just after a token.
fn Tours.parent_after(self, token: Token) -> Index {
  parent = @visits[token / 2].parent
  if token % 2 == 0 { token / 2 } else { parent }
}

// Makes a node a tour of its own. That isn't counted in any chunk yet.
inline fn Tours.write_node(edit self, node: Index, chunk: ChunkId, layout: ProofOnly<Layout>) {
  spec tour = layout.next_tour()

  proved require @is_linked()
    and not @shape.has(node)
    and node < @visits.size
    and @shape.is_unused(tour)
  claim @is_linked() and @shape == (old @shape).with_root(node, tour)
  claim @shape.only_changes(old @shape, node) and @shape.is_root(node) and @shape.handles(node) == 0
  claim @shape.branch(node) == Span { tour, end: Offset { tokens: 2 } }
  claim @keeps_other_nodes(old self) and identical(@chunks, old @chunks)
  claim every token, spot in @shape.spots {
    if token / 2 == node {
      @label_of(token) == chunk and spot.tour == tour and (old @shape).spot(token).tour < 0
    } else {
      @label_of(token) == (old self).label_of(token)
        and spot == (old @shape).spot(token)
        and @shape.is_last(token) == (old @shape).is_last(token)
    }
  }

  proof @shape.plants_soundly(node, tour)
  edit visit = @visits[node]
  visit.parent = node
  visit.next = [exit_token(node), exit_token(node)]
  visit.previous = [entry_token(node), entry_token(node)]
  visit.chunk = [chunk, chunk]
  @shape = proof_only(@shape.with_root(node, tour))
}

inline fn Tours.join(edit self, left: Token, right: Token) {
  claim @only_joins(old self, left, right)

  @next(left) = right
  @previous(right) = left
}

inline fn Tours.link(edit self, root: Index, before: Token) {
  spec was = old self

  proved require @is_linked() and @shape.may_link(root, before)
  claim @is_linked() and @only_relinks(was) and @shape == was.shape.after_link(root, before)

  prove @has_right_record(before / 2) and @is_linked_at(before)
  @visits[root].parent = @parent_after(before)
  @join(exit_token(root), @next(before))
  @join(before, entry_token(root))
  @shape = proof_only(@shape.after_link(root, before))
  proof @links_soundly(was, root, before)
}

// The same, for a branch that already has the label of its new chunk, and is counted there.
inline fn Tours.link_within(
  edit self,
  root: Index,
  before: Token,
  earlier: ProofOnly<Layout>,
  empty: ProofOnly<Int>,
) {
  spec was = old self
  spec gap = Gap { side: :after, token: before }

  proved require @is_loose(root, before, earlier) and @chunks.is_valid()
  proved require @chunks.layout
    == earlier.after_add(@label_of(before), @shape.branch(root).length())
  proved require earlier.has_no_empty_chunk_but(empty) and @ruin.tour < earlier.next_tour()
  claim @is_sound_but_for(empty) and @only_relinks(was)
  claim @shape == was.shape.after_link(root, before)
  claim @shape.has_moved(was.shape, root, was.shape.spot(before).tour, was.shape.parent_at(gap))
  claim @shape.is_unused(was.shape.tour(root)) and @has_chunk(@label_of(before))
  claim every token: Int {
    (@shape.spot(token).tour < 0) == (was.shape.spot(token).tour < 0)
  }

  proof @shape.links_soundly(root, before)
  @link(root, before)
  proof @labels_follow_link(was, root, before, earlier, empty)
}

// Takes a branch out of its list. Its tokens keep their labels.
fn Tours.unlink(edit self, node: Index) {
  spec was = old self
  spec tour = was.chunks.layout.next_tour()

  proved require @is_linked()
    and @shape.has(node)
    and not @shape.is_root(node)
    and @shape.is_unused(tour)
  claim @is_linked() and @only_relinks(was) and @shape == was.shape.after_cut(node, tour)

  (entry, exit) = (entry_token(node), exit_token(node))
  (before, after) = (@previous(entry), @next(exit))
  prove @is_linked_at(entry) and @is_linked_at(exit)
  @join(before, after)
  @previous(entry) = entry
  @next(exit) = exit
  @visits[node].parent = node
  @shape = proof_only(@shape.after_cut(node, tour))
  proof @unlinks_soundly(was, node, tour)
}

// The same, for a branch that lies in one chunk. It's still counted there.
fn Tours.unlink_within(edit self, node: Index, chunk: ChunkId) {
  spec was = old self
  spec layout = was.chunks.layout
  spec length = was.shape.branch(node).length()
  spec lighter = layout.after_add(chunk, length.negated())

  proved require @is_sound() and @is_within(node, chunk)
  claim @is_linked() and @chunks.is_valid() and identical(@chunks.layout, layout)
  claim @keeps_other_nodes(was) and @shape == was.shape.after_cut(node, layout.next_tour())
  claim @shape.is_root(node)
    and @shape.branch(node) == Span { tour: layout.next_tour(), end: length }
  claim @is_labeled(lighter, layout.next_tour()) and lighter.is_tiled()
  claim lighter.has_no_empty_chunk_but(chunk) and lighter.total(was.shape.tour(node)).tokens > 0
  claim was.has_chunk(chunk)
    and layout.span(chunk).tour == was.shape.tour(node) < layout.next_tour()
  claim 0 < length.tokens <= layout.span(chunk).length().tokens
  claim every token, spot in @shape.spots {
    spot.tour != layout.next_tour() or @label_of(token) == chunk
  }

  proof @has_unused_tour()
  proof @knows_its_chunk(2 * node, no_empty_chunk)
  if @chunks.first(chunk) == entry_token(node) { @chunks.set_first(chunk, @next(exit_token(node))) }
  @unlink(node)
  proof @labels_follow_unlink(was, node, chunk)
}

// Labels

// Returns the chunk that has a node's whole branch, if one does.
fn Tours.chunk_around(self, node: Index) -> ChunkId? {
  [entry, exit] = @visits[node].chunk
  if entry == exit { entry } else { none }
}

// Labels tokens from `first` on, until `is_last` says so of a token or of their count. Returns
// their totals and the token that follows them. The proof needs to know what `run` they cover.
inline fn Tours.relabel(
  edit self,
  first: Token,
  chunk: ChunkId,
  run: ProofOnly<Span>,
  is_last: fn(Token, Int) -> Bool,
) -> (Totals, Token) {
  spec was = old self

  proved require @is_linked() and run.tour >= 0 and run.start.tokens < run.end.tokens
  proved require @shape.spot(first).tour == run.tour and @shape.spot(first).start == run.start
  proved require every token: Token {
    every count: Int {
      spot = @shape.spot(token)
      if run.covers(spot) and count == spot.end.tokens - run.start.tokens {
        is_last(token, count) == (spot.end.tokens == run.end.tokens)
          and (spot.end.tokens == run.end.tokens or not @shape.is_last(token))
      }
    }
  }

  claim @is_linked() and @only_relabels(was, run, chunk) and identical(@chunks, was.chunks)
  claim result.0.tokens == run.length().tokens
  claim any last, spot in @shape.spots {
    spot.tour == run.tour
      and spot.end == run.start.plus(result.0.offset())
      and result.1 == @next_of(last)
  }

  var token = first, totals = Totals {}
  loop {
    spec spot = was.shape.spot(token)

    invariant run.covers(spot) and spot.start == run.start.plus(totals.offset())
    invariant @only_relabels(was, Span { ..run, end: spot.start }, chunk)
      and identical(@chunks, was.chunks)

    proof was.shape.tells_apart(token)
    prove was.is_linked_at(token) and was.has_right_record(token / 2)
    next = @next(token)
    @visits.prefetch(@visits[token / 2].next[1] / 2)
    @visits.prefetch(Int(token / 2) + short_lookahead)
    @chunk(token) = chunk
    totals.tokens += 1
    totals.handles += Int(1 - token % 2) * @handles(token / 2)
    prove spot.end == run.start.plus(totals.offset())
    prove @only_relabels(was, Span { ..run, end: spot.end }, chunk)
    if is_last(token, totals.tokens) { return (totals, next) }
    token = next
  }
}

// Relabels a tour that's counted in one chunk, and moves its totals to another. Returns them too.
fn Tours.move_branch(edit self, node: Index, from: ChunkId, to: ChunkId) -> Totals {
  spec was = old self
  spec branch = was.shape.branch(node)
  spec layout = was.chunks.layout

  proved require @is_linked() and @chunks.is_valid() and @shape.is_root(node)
  proved require layout.has(from) and layout.has(to) and from != to
  proved require branch.length().tokens <= layout.span(from).length().tokens
  proved require @chunks.is_top(to) or not layout.span(to).is_empty()
  claim @is_linked() and @only_relabels(was, branch, to) and result.offset() == branch.length()
  claim @chunks.is_valid() and @chunks.keeps_firsts(was.chunks)
  claim @chunks.layout
    == layout.after_add(from, branch.length().negated()).after_add(to, branch.length())
  claim every spot in @shape.spots { spot.tour != branch.tour or branch.covers(spot) }

  proof {
    @chunks.tiles_its_tours()
    @shape.splits_no_node(node)
  }

  (moved, _) =
    @relabel(entry_token(node), to, proof_only(branch), (token, _) => token == exit_token(node))
  _ = @chunks.add(from, moved.negated())
  _ = @chunks.add(to, moved)
  moved
}

// Moves `count` tokens from `first` on to a new chunk. They must be at that side of their own.
fn Tours.split_off(edit self, side: Side, first: Token, count: Int, empty: ProofOnly<Int>) {
  spec was = old self
  spec start = was.shape.spot(first).start
  spec span = was.span_around(first)

  proved require @is_sound_but_for(empty) and @shape.spot(first).tour >= 0
  proved require 0 < count < span.length().tokens
  proved require start.tokens
    == if side == :before { span.start.tokens } else { span.end.tokens - count }
  claim @is_sound_but_for(empty) and @only_splits(was)
  claim every token, spot in @shape.spots {
    if spot.tour == span.tour
        and spot.end.tokens == start.tokens + (if side == :before { count } else { 0 }) {
      @span_around(token).end == spot.end
    }
  }

  proof @knows_its_chunk(first, empty)
  spec run = Span { tour: span.tour, start, end: start.plus(Offset { tokens: count }) }
  chunk = @chunk(first)
  part = @chunks.insert(side, chunk, first)
  (moved, following) = @relabel(first, part, proof_only(run), (_, done) => done == count)
  @chunks.transfer(chunk, side, part, moved)
  if side == :before { @chunks.set_first(chunk, following) }
  proof @splits_soundly(was, side, first, part, moved.offset(), empty)
}

// Makes a token the last of its chunk. It looks both ways, so as to relabel only the shorter part.
fn Tours.split_after(edit self, token: Token) {
  spec spot = (old self).shape.spot(token)
  spec span = (old self).span_around(token)

  proved require @is_sound() and spot.tour >= 0 and not @shape.is_last(token)
  claim @is_sound() and @only_splits(old self) and @span_around(token).end == spot.end

  proof @knows_its_chunk(token, no_empty_chunk)
  chunk = @chunk(token)
  first = @chunks.first(chunk)
  prove @shape.spot(first).tour == span.tour and @shape.spot(first).start == span.start
  proof @shape.tells_apart(first)
  var left = token, right = @next(token), count = 0
  while @chunk(right) == chunk {
    spec ahead = @shape.spot(right)

    invariant count >= 0 and span.covers(@shape.spot(left))
    invariant @shape.spot(left).end.tokens == spot.end.tokens - count
    invariant ahead.tour == span.tour and spot.end.tokens <= ahead.start.tokens <= span.end.tokens
    invariant ahead.start.tokens == spot.end.tokens + count
      or (@shape.is_last(right) and span.covers(ahead))

    prove @is_linked_at(left) and @is_linked_at(right)
    count += 1
    if left == first {
      return @split_off(:before, first, count, proof_only(no_empty_chunk))
    }

    @visits.prefetch(Int(left / 2) - short_lookahead)
    @visits.prefetch(Int(right / 2) + short_lookahead)
    (left, right) = (@previous(left), @next(right))
  }

  prove spot.end.tokens + count == span.end.tokens
  if count > 0 {
    @split_off(:after, @next(token), count, proof_only(no_empty_chunk))
  }
}

inline fn Tours.split_if_long(edit self, chunk: ChunkId, empty: ProofOnly<Int>) {
  proved require @is_sound_but_for(empty) and @has_chunk(chunk)
  claim @is_sound_but_for(empty) and @only_splits(old self)

  size = @chunks.size(chunk)
  if size > capacity {
    first = @chunks.first(chunk)
    proof @labels_its_first(chunk, empty)
    @split_off(:before, first, size / 2, empty)
  }
}

fn Tours.is_short(self, chunk: ChunkId) -> Bool {
  proved require @is_sound_but_for(chunk) and @has_chunk(chunk)
  claim result or not @chunks.layout.span(chunk).is_empty()

  @chunks.size(chunk) < capacity / 8 and not @chunks.is_alone(chunk)
}

fn Tours.merge_if_short(edit self, chunk: ChunkId) {
  proved require @is_sound_but_for(chunk) and @has_chunk(chunk)
  claim @is_sound() and identical(@shape, old @shape) and @keeps_the_rest(old self)

  if @is_short(chunk) { @merge(chunk) }
}

// Merges a short chunk into a neighbor, and again if that's still short.
fn Tours.merge(edit self, short: ChunkId) {
  proved require @is_sound_but_for(short) and @has_chunk(short)
  claim @is_sound() and identical(@shape, old @shape) and @keeps_the_rest(old self)

  var chunk = short
  while @is_short(chunk) {
    // Only the chunk that's being merged may be empty.
    invariant @is_sound_but_for(chunk) and @has_chunk(chunk)

    chunk = @merge_into_sibling(chunk)
  }

  @split_if_long(chunk, proof_only(no_empty_chunk))
}

fn Tours.merge_into_sibling(edit self, chunk: ChunkId) -> ChunkId {
  spec was = old self
  spec span = was.chunks.layout.span(chunk)

  proved require @is_sound_but_for(chunk) and @has_chunk(chunk)
  claim @is_sound() and @has_chunk(result)
  claim identical(@shape, was.shape) and @keeps_the_rest(was)

  (side, sibling) = @chunks.sibling(chunk)
  (first, size) = (@chunks.first(chunk), @chunks.size(chunk))
  if size > 0 {
    proof @labels_its_first(chunk, chunk)
    proof @knows_its_chunk(first, chunk)
    (moved, _) = @relabel(first, sibling, proof_only(span), (_, done) => done == size)
    prove moved.offset() == span.length()
    @chunks.transfer(chunk, side, sibling, moved)
    if side == :after { @chunks.set_first(sibling, first) }
    proof @merges_soundly(was, chunk, side, sibling)
  }

  prove @is_sound_but_for(chunk) and @keeps_the_rest(was) and @has_chunk(sibling)
  @remove_empty(chunk)
  sibling
}

fn Tours.remove_empty(edit self, chunk: ChunkId) {
  proved require @is_sound_but_for(chunk)
    and @has_chunk(chunk)
    and @chunks.layout.span(chunk).is_empty()
  claim @is_sound() and identical(@shape, old @shape) and @keeps_the_rest(old self)
  claim @chunks.layout == (old @chunks).layout.with_span(chunk, Span {})

  @chunks.remove(chunk)
}

// Large branches

fn Tours.cut_chunks(edit self, node: Index) {
  spec shape = old @shape
  spec tour = (old @chunks).layout.next_tour()

  proved require @is_sound() and @shape.has(node) and not @shape.is_root(node)
  proved require @label_of(2 * node) != @label_of(2 * node + 1)
  claim @is_sound() and @keeps_the_rest(old self) and @shape == shape.after_cut(node, tour)

  (entry, exit) = (entry_token(node), exit_token(node))
  (before, after) = (@previous(entry), @next(exit))
  proof @knows_its_chunk(entry, no_empty_chunk)
  proof @knows_its_chunk(exit, no_empty_chunk)
  proof @meets_at(before)
  @split_after(before)
  @split_after(exit)
  spec was = self
  proof @has_own_chunks(old self, node)
  @unlink(node)
  @chunks.cut(@chunk(entry), @chunk(exit))
  proof @labels_follow_cut(was, node)
  prove @keeps_the_rest(old self)
  for token in [before, after, entry, exit] {
    invariant @is_sound() and @keeps_the_rest(old self) and @shape == shape.after_cut(node, tour)

    prove @shape.spot(token).tour >= 0
    proof @knows_its_chunk(token, no_empty_chunk)
    @merge_if_short(@chunk(token))
  }
}

fn Tours.splice_chunks(edit self, root: Index, before: Token) {
  spec shape = old @shape
  spec gap = Gap { side: :after, token: before }

  proved require @is_sound() and @shape.may_link(root, before)
  claim @is_sound() and @keeps_the_rest(old self) and @shape == shape.after_link(root, before)
  claim @shape.has_moved(shape, root, shape.spot(before).tour, shape.parent_at(gap))

  after = @next(before)
  proof shape.links_soundly(root, before)
  @split_after(before)
  spec was = self
  proof @knows_its_chunk(before, no_empty_chunk)
  proof @knows_its_chunk(2 * root, no_empty_chunk)
  @chunks.splice(@chunk_of(root), @chunk(before))
  @link(root, before)
  proof @labels_follow_splice(was, root, before)
  prove @keeps_the_rest(old self)
  for token in [before, after] {
    prove @shape.spot(token).tour >= 0
    proof @knows_its_chunk(token, no_empty_chunk)
    @merge_if_short(@chunk(token))
  }
}
