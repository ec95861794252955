// A collector for documents whose nodes point to their parents, children and siblings.
//
// A Forest owns the nodes, and counts the handles to each whole tree. A handle to any node keeps
// its entire current tree alive. The call that leaves a tree without one condemns it and reports
// it. Its nodes are then freed in bounded batches, so that no call has to free a huge tree.
//
// history.stet has undo and redo. rules.stet defines the words that the claims use, such as `lives`
// and `is_under`.

pub module

part history
part rules
part proofs/forest_slots
part proofs/forest_swaps
part proofs/history_holds
part proofs/history_steps

import random
import ./chunks { ChunkId }
import ./tours { Gap, Index, Ruin, Shape, Tours, entry_token, exit_token }
import ./vacancies { Vacancies, group_size }

const chunk_capacity = 256
const block_width = 64

// A slot's generation goes up when it's filled and when it's emptied, so an id's is odd and can't
// match an empty slot's. A slot that reaches this one is never used again, since starting over at 0
// would revive its old ids.
const last_generation: u32 = 0xffff_fffe

// Each forest starts its slots at one of this many even generations, picked by its seed, so that
// other seeds' ids are unlikely to match. That leaves a slot at least half of its generations.
const first_generations = 1 << 30

// Names a node without keeping it alive. Once the node is condemned, this finds nothing, even after
// its memory has been reused. Nor, almost surely, in a forest that has another seed.
pub type Node<T> { index: Index, generation: u32 }
  claim @generation % 2 == 1

Node is Equal

// Keeps a node's tree alive. It can't be copied or dropped, so it goes back to `release` exactly
// once, unless its task is stopped, as by a panic or a limit on time or memory, which loses it.
// Releasing it in another forest than it came from is a panic.
pub unique type Handle<T> { pub readonly node: Node<T> } must finish

// Where a node is to go: among a node's children, or beside a sibling.
pub type Place<T> = first_in(Node<T>) | last_in(Node<T>) | before(Node<T>) | after(Node<T>)

// The report of a condemned tree, with its number of nodes.
pub data Abandoned<T> { root: Node<T>, size: Size }

// A live tree, with its number of nodes and the number of handles to any of them.
pub data Tree<T> { root: Node<T>, size: Size, handles: Size }

pub type Refusal = gone | cycle | beside_root

Refusal is Shown {
  fn text(self) -> Text {
    match self {
      :gone => "the node has been condemned"
      :cycle => "a node can't go beneath itself or its own descendant"
      :beside_root => "a root can't have siblings"
    }
  }
}

// A condemned tree that's partly freed. Its tour's chunks are kept to the end, since they're what
// shows that the remaining nodes are condemned.
type Teardown { next: Index, tour: ChunkId }

// It's unique because a copy would count handles that nobody could release.
pub unique type Forest<T: Owned> {
  // A slot has a value from when its node is added until it's freed.
  tours: Tours<T?, chunk_capacity, block_width>,
  vacancies: Vacancies,
  first_generation: u32,
  // The slot of the latest root, which the next one goes near.
  last_planted: Index,
  // The roots of the condemned trees whose teardown hasn't begun, oldest first.
  waiting: Deque<Index>,
  teardown: Teardown?,
  // The most nodes that a call frees without being asked to.
  pub readonly batch: Size,
  // The number of nodes in trees that have a handle.
  pub readonly live_count: Size,
  // The number of nodes that are condemned, and not yet freed.
  pub readonly condemned_count: Size,
}
  // The slots, the queue and the counts always agree with the tours.
  claim @tours.is_valid()
  claim @has_sound_slots() and @has_sound_teardown() and are_waiting(@waiting.items(), @tours.shape)
  claim @live_count == kept_count(@tours.shape)
  claim @live_count + @condemned_count == filled_count(@tours.shape, @tours.ruin)
  claim every pub method except [get] {
    @revives_nothing(old self) and @keeps_values(old self) and @batch == old @batch
  }

// Each call that adds a node or condemns a tree also frees up to `batch` condemned nodes. With a
// batch of 0, only `free` and `free_next` do.
//
// In a test that has parameters, the runner chooses the random numbers, so two forests may well get
// the same ids. Use `seeded` there, with a different seed for each.
pub fn Forest.new(batch: Size = 64) -> Forest<T> uses Random {
  claim result.batch == batch and result.live_count == 0 and result.condemned_count == 0

  Forest.seeded(Random.below(Int.max_value()), batch)
}

// The same, for code that can't use Random. Forests that have the same seed can't tell each other's
// ids and handles from their own.
pub fn Forest.seeded(seed: Int, batch: Size = 64) -> Forest<T> {
  claim result.batch == batch and result.live_count == 0 and result.condemned_count == 0

  var rng = random.new(seed)
  Forest {
    tours: Tours.new(),
    vacancies: Vacancies.new(),
    first_generation: u32(2 * rng.below(first_generations)),
    last_planted: 0,
    waiting: Deque(),
    teardown: none,
    batch,
    live_count: 0,
    condemned_count: 0,
  }
}

// Starts a tree of one node, and returns a handle to it.
pub fn Forest.plant(edit self, take value: T) -> Handle<T> {
  claim @live_count == old @live_count + 1
    and @condemned_count == max(old @condemned_count - @batch, 0)
  claim not (old self).has_used(result.node) and identical(@value_of(result.node), some(value))
  claim @is_root(result.node) and @adds_handles(old self, result.node, 1)
  claim @keeps_lives(old self, result.node) and @keeps_parents(old self, result.node)

  // Freeing comes first, so that the forest doesn't grow while it has condemned nodes to reuse.
  _ = @free(@batch)
  index = @vacancies.take_near(@last_planted) else @roomy_slot()
  spec (shape, ruin) = (@tours.shape, @tours.ruin)
  proof @tours.has_sound_nodes()
  @last_planted = index
  _ = @tours.replace_payload(index, value)
  @tours.plant(index)
  _ = @tours.add_handles(index, 1)
  @live_count += 1
  proof adds_one(shape, @tours.shape, ruin, @waiting.items(), index)
  Handle { node: @node_at(index) }
}

// Adds a node to a live tree. If that's refused, the value is dropped.
pub fn Forest.add(edit self, take value: T, place: Place<T>) -> Node<T> fails Refusal {
  claim if fails { identical(self, old self) }
  claim if succeeds {
    @live_count == old @live_count + 1 and @condemned_count == max(old @condemned_count - @batch, 0)
  }

  claim if (old self).refusal_of(place) is some(refusal) { fails refusal } else { succeeds }
  claim if succeeds {
    not (old self).has_used(result)
      and identical(@value_of(result), some(value))
      and @adds_handles(old self, result, 0)
      and @keeps_lives(old self, result)
      and @keeps_parents(old self, result)
      and every parent: Node<T> {
        @is_parent(parent, result) == (old self).is_parent_at(parent, place)
      }
  }

  @check_place(place)
  _ = @free(@batch)
  gap = place.gap()
  index = @slot_near(@tours.node_before(gap))
  spec (shape, ruin) = (@tours.shape, @tours.ruin)
  proof @tours.has_sound_nodes()
  _ = @tours.replace_payload(index, value)
  @tours.insert(index, gap)
  @live_count += 1
  proof adds_one(shape, @tours.shape, ruin, @waiting.items(), index)
  node = @node_at(index)
  proof @keeps_other_parents(old self, node)
  node
}

// Returns a new handle to a node, or none if the node has been condemned.
pub fn Forest.hold(edit self, node: Node<T>) -> Handle<T>? {
  claim result?.node == if (old self).lives(node) { some(node) } else { none }
  claim @adds_handles(old self, node, Int(result is not none))
  claim @keeps_lives(old self, none) and @keeps_parents(old self, none)
  claim @keeps_counts(old self)

  if not @is_alive(node) { return none }
  _ = @tours.add_handles(node.index, 1)
  proof keeps_all(old @tours.shape, @tours.shape, @tours.ruin, @waiting.items())
  Handle { node }
}

// Gives up a handle. If it was the last one in its tree, that tree is condemned and reported.
pub fn Forest.release(edit self, take handle: Handle<T>) -> Abandoned<T>? {
  spec was = old self

  claim @condemns_and_frees(result, was)
  claim was.handles_to(handle.node) > 0 and @adds_handles(was, handle.node, -1)
  claim @reports(result, was) and @keeps_parents(was, none)

  // A node stays alive just if its tree has some other handle.
  claim every other: Node<T> {
    @lives(other) == any held: Node<T> {
      was.handles_to(held) > Int(held == handle.node) and was.is_one_tree(held, other)
    }
  }

  report = @give_up(handle)
  if report is not none { _ = @free(@batch) }
  report
}

// The same, but it frees nothing, so that one call can give up many handles.
inline fn Forest.give_up(edit self, take handle: Handle<T>) -> Abandoned<T>? {
  spec was = old self

  claim @live_count == old @live_count - (result?.size else 0)
  claim @condemned_count == old @condemned_count + (result?.size else 0)
  claim was.handles_to(handle.node) > 0 and @adds_handles(was, handle.node, -1)
  claim @reports(result, was) and @keeps_parents(was, none)
  claim @tours.shape.keeps_order(was.tours.shape)
  claim every other: Node<T> {
    @lives(other) == any held: Node<T> {
      was.handles_to(held) > Int(held == handle.node) and was.is_one_tree(held, other)
    }
  }

  Handle { node } = take handle
  if not (@has_slot(node) and @tours.is_held(node.index)) {
    panic("a handle was released in a forest that it didn't come from")
  }

  proof @tours.has_sound_nodes()
  if @tours.add_handles(node.index, -1).handles > 0 {
    proof keeps_all(was.tours.shape, @tours.shape, @tours.ruin, @waiting.items())
    proof @releases_rightly(was, @tours.shape, node)
    return none
  }

  report =
    condemn_if_unheld(@tours, node.index, edit @waiting, edit @live_count, edit @condemned_count)
  spec middle = @tours.shape
  proof was.loses_one_tree(middle, @waiting.items(), node.index)
  proof {
    was.tours.has_whole_trees(report?.root.index else 0)
    @reports_its_tree(was, middle, node.index, report)
    @releases_rightly(was, middle, node)
  }

  report
}

// Detaches a node's branch, making it a tree of its own. If either the branch or the part left
// behind has no held node, it's condemned and reported. Cutting a root changes nothing.
pub fn Forest.cut(edit self, node: Node<T>) -> Abandoned<T>? fails Refusal {
  spec was = old self

  claim if fails { identical(self, old self) }
  claim if succeeds { @condemns_and_frees(result, was) }
  claim if was.lives(node) { succeeds } else { fails :gone }
  claim if succeeds { @reports(result, was) and @adds_handles(was, node, 0) }
  claim @keeps_parents(was, node) and @is_root(node) == @lives(node)

  // A node stays alive just if a held node is on its side of the cut.
  claim every other: Node<T> {
    @lives(other) == any held: Node<T> {
      was.handles_to(held) > 0
        and was.is_one_tree(held, other)
        and was.is_under(held, node) == was.is_under(other, node)
    }
  }

  proof @has_ids()
  if not @is_alive(node) { fail :gone }
  proof @tours.has_whole_trees(node.index)
  old_parent = @tours.parent(node.index) else return none
  proof @tours.follows_parents(node.index, node.index)
  @tours.cut(node.index)

  // The tree had a handle, so one of its two parts still does.
  part = if @tours.totals(node.index).handles == 0 { node.index } else { old_parent }
  report = condemn_if_unheld(@tours, part, edit @waiting, edit @live_count, edit @condemned_count)
  spec middle = @tours.shape
  proof was.loses_one_tree(middle, @waiting.items(), part)
  if report is not none { _ = @free(@batch) }
  proof {
    was.tours.has_whole_trees(report?.root.index else 0)
    @reports_its_tree(was, middle, part, report)
    @keeps_other_parents(was, node)
    @cuts_rightly(was, middle, node)
  }

  report
}

// Moves a node's branch to a place in any live tree, including its own. If that takes the last
// handle from another tree, the part left behind is condemned and reported.
pub fn Forest.graft(edit self, node: Node<T>, place: Place<T>) -> Abandoned<T>? fails Refusal {
  spec was = old self

  claim if fails { identical(self, old self) }
  claim if succeeds { @condemns_and_frees(result, was) }
  claim if was.refusal_of_graft(node, place) is some(refusal) { fails refusal } else { succeeds }
  claim if succeeds {
    @reports(result, was)
      and @adds_handles(was, node, 0)
      and @keeps_parents(was, node)
      and every parent: Node<T> { @is_parent(parent, node) == was.is_parent_at(parent, place) }
  }

  // The branch and the tree that it joins stay alive. Any other node does just if a held node is
  // left in its tree.
  claim if succeeds {
    every other: Node<T> {
      @lives(other)
        == (was.is_under(other, node)
          or was.is_one_tree(other, place.anchor())
          or any held: Node<T> {
            was.handles_to(held) > 0
              and was.is_one_tree(held, other)
              and not was.is_under(held, node)
          })
    }
  }

  @check_graft(node, place)
  if place.anchor() == node { return none }

  old_parent = @tours.parent(node.index)
  proof {
    @tours.follows_parents(node.index, node.index)
    @tours.has_sound_nodes()
    @tours.has_whole_trees(node.index)
  }

  // A root leaves nothing behind.
  may_take_handles = @tours.move(node.index, place.gap())
  spec middle = @tours.shape
  part = (if may_take_handles { old_parent } else { none }) else {
    proof {
      keeps_all(was.tours.shape, middle, @tours.ruin, @waiting.items())
      @keeps_other_parents(was, node)
      @grafts_rightly(was, middle, node, place.anchor())
    }

    return none
  }

  report = condemn_if_unheld(@tours, part, edit @waiting, edit @live_count, edit @condemned_count)
  proof was.loses_one_tree(middle, @waiting.items(), part)
  if report is not none { _ = @free(@batch) }
  proof {
    was.tours.has_whole_trees(report?.root.index else 0)
    @reports_its_tree(was, middle, part, report)
    @keeps_other_parents(was, node)
    @grafts_rightly(was, middle, node, place.anchor())
  }

  report
}

// Puts each of two nodes in the other's place, with its branch. If that takes the last handle from
// one of their trees, it's condemned and reported, along with the branch that has just joined it.
pub fn Forest.swap(edit self, first: Node<T>, second: Node<T>) -> Abandoned<T>? fails Refusal {
  spec was = old self

  claim if fails { identical(self, old self) }
  claim if succeeds { @condemns_and_frees(result, was) }
  claim if was.refusal_of_swap(first, second) is some(refusal) { fails refusal } else { succeeds }
  claim if first == second { identical(self, old self) }
  claim @adds_handles(was, first, 0)
  claim if succeeds {
    @swaps_parents(was, first, second) and @swaps_order(was, first, second)
  }

  claim if succeeds { @reports_swap(result, was, first, second) }

  // A node stays alive just if a held node ends up in the same tree.
  claim if succeeds {
    every other: Node<T> {
      @lives(other) == any held: Node<T> {
        was.handles_to(held) > 0 and was.would_be_one_tree(held, other, first, second)
      }
    }
  }

  @check_swap(first, second)
  proof @has_ids()
  if first == second { return none }
  @tours.swap(first.index, second.index)
  spec middle = @tours.shape

  // The handles are still in these nodes' trees, so at most one of those has none.
  part = if @tours.totals(first.index).handles == 0 { first.index } else { second.index }
  report = condemn_if_unheld(@tours, part, edit @waiting, edit @live_count, edit @condemned_count)
  proof was.swaps_handles(middle, first, second, part)
  proof was.loses_one_tree(middle, @waiting.items(), part)
  if report is not none { _ = @free(@batch) }
  proof {
    @swaps_rightly(was, middle, first, second)
    @gives_counterparts_parents(was, middle, first, second)
    @gives_counterparts_siblings(was, middle, first, second)
    @reports_its_swapped_tree(was, middle, first, second, part, report)
  }

  report
}

// Frees up to `limit` condemned nodes, dropping their values, and returns how many it freed.
pub fn Forest.free(edit self, limit: Size) -> Size {
  claim result == min(limit, old @condemned_count)
  claim @condemned_count == old @condemned_count - result and @live_count == old @live_count
  claim @only_frees(old self)
  claim @keeps_lives(old self, none) and @keeps_parents(old self, none)
  claim every node: Node<T> { @handles_to(node) == (old self).handles_to(node) }

  count = min(limit, @condemned_count)
  for done in 0..count {
    invariant @only_frees(old self) and @condemned_count == old @condemned_count - done

    _ = @free_next()
  }

  count
}

// Frees one condemned node, and returns the id that it had and its value. Trees are freed in the
// order that they were condemned, and each one in document order, with parents before children.
// It never sees a value that was replaced or refused, since those are dropped.
pub fn Forest.free_next(edit self) -> (Node<T>, T)? {
  claim (result is none) == (old @condemned_count == 0)
  claim @condemned_count == max(old @condemned_count - 1, 0) and @only_frees(old self)
  claim if result is some((node, value)) {
    identical(some(value), (old self).value_of(node)) and not (old self).lives(node)
  }

  claim every node: Node<T> {
    @stores(node) == ((old self).stores(node) and node != result?.0)
  }

  if @condemned_count == 0 { return none }
  Teardown { next: index, tour } = (@teardown else @begin_teardown())
  spec ruin = @tours.ruin
  proof @tours.has_sound_nodes()
  node = @node_at(index)

  following = @tours.remove_first(index)
  proof @tours.has_sound_nodes()
  @teardown = following.map(next => Teardown { next, tour })
  if following is none { @tours.discard(tour) }

  value = @tours.replace_payload(index, none) else panic("a node is only freed once")
  if @tours.generation(index) < last_generation { @vacancies.add(index) }
  @condemned_count -= 1
  proof frees_one(@tours.shape, ruin, @tours.ruin, index)
  (node, value)
}

// Reading. Each of these finds nothing for a node that has been condemned.

pub inline fn Forest.is_alive(self, node: Node<T>) -> Bool {
  claim result == @lives(node)

  proof if @condemned_count == 0 { all_are_kept(@tours.shape, @tours.ruin) }

  // Unless some nodes are waiting to be freed, every node that has a slot is alive.
  @has_slot(node) and (@condemned_count == 0 or @tours.totals(node.index).handles > 0)
}

// Returns the value itself and not a copy, so "if edit forest.get(node) is some(value)" can change
// it in place.
pub fn Forest.get(self, node: Node<T>) -> edit T? {
  if @is_alive(node) { try @tours.payload(node.index) } else { none }
}

pub fn Forest.parent(self, node: Node<T>) -> Node<T>? {
  claim every parent: Node<T> { (result == parent) == @is_parent(parent, node) }

  proof if @lives(node) { @tours.follows_parents(node.index, node.index) }
  if @is_alive(node) { @node_at(try @tours.parent(node.index)) } else { none }
}

pub inline fn Forest.first_child(self, node: Node<T>) -> Node<T>? {
  claim if result is some(child) { @is_parent(node, child) }
  claim if result is none { @is_childless(node) }

  if @is_alive(node) { @node_at(try @tours.first_child(node.index)) } else { none }
}

pub fn Forest.last_child(self, node: Node<T>) -> Node<T>? {
  claim if result is some(child) { @is_parent(node, child) }

  if @is_alive(node) { @node_at(try @tours.last_child(node.index)) } else { none }
}

pub fn Forest.previous_sibling(self, node: Node<T>) -> Node<T>? {
  claim if result is some(sibling) { @are_siblings(node, sibling) }
  claim every sibling: Node<T> { (result == sibling) == @is_just_after(node, sibling) }

  if @is_alive(node) { @node_at(try @tours.previous_sibling(node.index)) } else { none }
}

pub fn Forest.next_sibling(self, node: Node<T>) -> Node<T>? {
  claim if result is some(sibling) { @are_siblings(node, sibling) }

  if @is_alive(node) { @node_at(try @tours.next_sibling(node.index)) } else { none }
}

// Lists a node's children in order.
pub fn Forest.children(self, node: Node<T>) -> List<Node<T>> {
  claim every child in result { @is_parent(node, child) }

  if not @is_alive(node) { return [] }
  var children = List<Node<T>>(), next = @tours.first_child(node.index)
  while next is some(child) {
    invariant if next is some(index) { @tours.shape.is_child(index, node.index) }

    children.push(@node_at(child))
    next = @tours.next_sibling(child)
  }

  children
}

// Describes the tree that a node is in now.
pub fn Forest.tree_of(self, node: Node<T>) -> Tree<T>? {
  claim (result is not none) == @lives(node)
  claim if result is some(tree) {
    @is_root(tree.root)
      and @is_one_tree(tree.root, node)
      and tree.size == @tours.shape.size_of_tree(node.index)
      and tree.handles == @tours.shape.handles_to_tree(node.index)
  }

  if not @is_alive(node) { return none }
  totals = @tours.totals(node.index)
  Tree { root: @node_at(@tours.root(node.index)), size: totals.tokens / 2, handles: totals.handles }
}

// Whether `other` is `node` or one of its descendants.
pub fn Forest.contains(self, node: Node<T>, other: Node<T>) -> Bool {
  claim result == @is_under(other, node)

  @is_alive(node) and @is_alive(other) and @tours.contains(node.index, other.index)
}

// Places

fn Place.anchor(self) -> Node<T> {
  match self {
    :first_in(node) | :last_in(node) | :before(node) | :after(node) => node
  }
}

fn Place.is_beside(self) -> Bool { self is :before(_) | :after(_) }

fn Place.gap(self) -> Gap {
  match self {
    :first_in(parent) => Gap { side: :after, token: entry_token(parent.index) }
    :last_in(parent) => Gap { side: :before, token: exit_token(parent.index) }
    :before(sibling) => Gap { side: :before, token: entry_token(sibling.index) }
    :after(sibling) => Gap { side: :after, token: exit_token(sibling.index) }
  }
}

fn Forest.check_place(self, place: Place<T>) fails Refusal {
  if not @is_alive(place.anchor()) { fail :gone }
  if place.is_beside() and @tours.parent(place.anchor().index) is none { fail :beside_root }
}

inline fn Forest.check_graft(self, node: Node<T>, place: Place<T>) fails Refusal {
  if not @is_alive(node) { fail :gone }
  @check_place(place)
  proof @finds_cycles(node, place)
  if place.is_beside() and place.anchor() == node { return }
  if @tours.contains(node.index, place.anchor().index) { fail :cycle }
}

fn Forest.check_swap(self, first: Node<T>, second: Node<T>) fails Refusal {
  claim if @refusal_of_swap(first, second) is some(refusal) { fails refusal } else { succeeds }

  if not (@is_alive(first) and @is_alive(second)) { fail :gone }
  if @tours.parent(first.index) is none or @tours.parent(second.index) is none { fail :beside_root }
  if first == second { return }
  if @tours.contains(first.index, second.index) or @tours.contains(second.index, first.index) {
    fail :cycle
  }
}

// The life of a slot

fn Forest.node_at(self, index: Index) -> Node<T> {
  proved require @tours.shape.has(index) or @tours.ruin.has(index)
  claim result.index == index and result.generation == @tours.generation_of(index)

  Node { index, generation: @tours.generation(index) }
}

// Whether a node is still in its slot, alive or condemned.
fn Forest.has_slot(self, node: Node<T>) -> Bool {
  claim result == @stores(node)
  claim if result { @tours.shape.has(node.index) or @tours.ruin.has(node.index) }

  node.index < @tours.size() and @tours.generation(node.index) == node.generation
}

// Takes a slot in a neighbor's group. If that's full, the nodes that are added to one stretch of a
// tour share another group, called its annex.
fn Forest.slot_near(edit self, neighbor: Index) -> Index {
  claim @only_takes(old self, result)

  if @vacancies.take_near(neighbor) is some(index) { return index }
  index = @vacancies.take_near(@tours.annex(neighbor)) else @roomy_slot()
  @tours.set_annex(neighbor, index)
  index
}

fn Forest.roomy_slot(edit self) -> Index {
  spec was = old @tours

  claim @only_takes(old self, result)

  if @vacancies.take_roomy() is some(index) { return index }
  index = Index.of(@tours.size()) else panic("a forest has room for 2^31 nodes")
  proof @tours.has_sound_nodes()
  for added in 0..group_size {
    invariant @tours.is_valid() and @tours.shape.size() == index + added
    invariant @tours.shape.looks_like(was.shape) and identical(@tours.ruin, was.ruin)
    invariant every slot in 0..index { @tours.keeps_payload(was, slot) }
    invariant every slot in index..index + added {
      @tours.payload_of(slot) is some(none) and @tours.generation_of(slot) == @first_generation
    }

    @tours.grow(none, @first_generation)
  }

  @vacancies.grow()
  proof keeps_all(was.shape, @tours.shape, @tours.ruin, @waiting.items())
  index
}

// Condemns the tree that a node is in, if it has no handles. It takes a forest's fields, since
// until it's done they don't keep the Forest's claims.
fn condemn_if_unheld<T: Owned>(
  tours: Tours<T?, chunk_capacity, block_width>,
  index: Index,
  edit waiting: Deque<Index>,
  edit live_count: Size,
  edit condemned_count: Size,
) -> Abandoned<T>? {
  spec shape = tours.shape

  proved require tours.is_valid() and shape.has(index)
  proved require every slot in 0..shape.size() {
    not shape.has(slot) or tours.generation_of(slot) % 2 == 1
  }

  claim (result is none) == shape.is_kept(index) and shape.has_one_root_with(index)
  claim live_count == old live_count - (result?.size else 0)
  claim condemned_count == old condemned_count + (result?.size else 0)
  claim if result is some(tree) {
    tree.size == shape.size_of_tree(index)
      and shape.is_root(tree.root.index)
      and shape.tour(tree.root.index) == shape.tour(index)
      and tree.root.generation == tours.generation_of(tree.root.index)
      and waiting.items() == old waiting.items() + [tree.root.index]
  } else {
    identical(waiting, old waiting)
  }

  proof tours.has_whole_trees(index)
  totals = tours.totals(index)
  if totals.handles > 0 { return none }
  (root, size) = (tours.root(index), totals.tokens / 2)
  live_count -= size
  condemned_count += size
  waiting.push_back(root)
  Abandoned { root: Node { index: root, generation: tours.generation(root) }, size }
}

fn Forest.begin_teardown(edit self) -> Teardown {
  proved require @teardown is none
  claim @teardown == result and @only_frees(old self) and @condemned_count == old @condemned_count
  claim @tours.keeps_payloads(old @tours)

  proof @tours.has_sound_nodes()
  root = @waiting.pop_front() else panic("each condemned node is in a waiting tree")
  proof @tours.has_whole_trees(root)
  teardown = Teardown { next: root, tour: @tours.begin_dismantling(root) }
  @teardown = teardown
  proof begins_a_ruin(
    old @tours.shape,
    old @tours.ruin,
    @tours.shape,
    @tours.ruin,
    old @waiting.items(),
    @waiting.items(),
  )
  teardown
}
