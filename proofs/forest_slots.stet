// What always holds of a forest's slots, its counts and its queue, and why each change keeps it.

part of treecount

spec fn is_filled(shape: Shape, ruin: Ruin, slot: Int) -> Bool { shape.has(slot) or ruin.has(slot) }

// A slot has a value, and an odd generation, just while it has a node.
spec fn Forest.has_sound_slots(self) -> Bool {
  @vacancies.size() == @tours.shape.size()
    and @first_generation % 2 == 0
    and every slot in 0..@tours.shape.size() {
      is_used = is_filled(@tours.shape, @tours.ruin, slot)
      (@tours.payload_of(slot) is some(some(_))) == is_used
        and (@tours.generation_of(slot) % 2 == 1) == is_used
        and not (is_used and @vacancies.has(slot))
    }
}

spec fn Forest.has_sound_teardown(self) -> Bool {
  teardown = @teardown else return @tours.ruin.tour < 0
  @tours.ruin.next == teardown.next and @tours.ruin.chunk == teardown.tour
}

spec fn is_abandoned(shape: Shape, root: Int) -> Bool {
  root < shape.size() and shape.is_root(root) and not shape.is_kept(root)
}

// Whether the queue has the root of each tree that has no held node, once, and nothing else.
spec fn are_waiting(roots: [Index], shape: Shape) -> Bool {
  opaque

  (every root in roots { is_abandoned(shape, root) })
    and (every at in 0..roots.size {
      every earlier in 0..at { roots[earlier] != roots[at] }
    })
    and every root in 0..shape.size() {
      not is_abandoned(shape, root) or any waiting in roots { waiting == root }
    }
}

spec fn kept_count(shape: Shape) -> Int {
  range_list(0, shape.size()).count(slot => shape.is_kept(slot))
}

spec fn filled_count(shape: Shape, ruin: Ruin) -> Int {
  range_list(0, shape.size()).count(slot => is_filled(shape, ruin, slot))
}

// What a call leaves alone

// Whether the live nodes and their handles are as they were.
spec fn Forest.keeps_the_living(self, before: Forest<T>) -> Bool {
  (shape, earlier) = (@tours.shape, before.tours.shape)
  @batch == before.batch and @live_count == before.live_count and every slot: Int {
    shape.is_kept(slot) == earlier.is_kept(slot)
      and shape.handles(slot) == earlier.handles(slot)
      and (not shape.is_kept(slot)
        or (shape.tour(slot) == earlier.tour(slot) and shape.parent(slot) == earlier.parent(slot)))
  }
}

// Whether the only change is that some condemned nodes have been freed.
spec fn Forest.only_frees(self, before: Forest<T>) -> Bool {
  @keeps_the_living(before)
    and @tours.shape.keeps_order(before.tours.shape)
    and @tours.shape.size() == before.tours.shape.size()
    and every slot in 0..@tours.shape.size() {
      @tours.keeps_payload(before.tours, slot)
        or (@tours.generation_of(slot) == before.tours.generation_of(slot) + 1
          and @tours.generation_of(slot) % 2 == 0)
    }
}

// Whether the only change is that an empty slot has been set aside, which may be in a new group.
spec fn Forest.only_takes(self, before: Forest<T>, slot: Index) -> Bool {
  @keeps_the_living(before)
    and @condemned_count == before.condemned_count
    and @tours.is_free(slot)
    and not @vacancies.has(slot)
    and @tours.shape.size() >= before.tours.shape.size()
    and (every other in 0..before.tours.shape.size() { @tours.keeps_payload(before.tours, other) })
    and every other in before.tours.shape.size()..@tours.shape.size() { @tours.is_free(other) }
}

// Lemmas

// The id of the node in a slot, if there is one.
spec fn Forest.id_at(self, slot: Int) -> Node<T>? {
  generation = @tours.generation_of(slot)
  if not (0 <= slot < 1 << 31 and generation % 2 == 1) { return none }
  Node { index: u32(slot), generation: u32(generation) }
}

proof fn Forest.has_ids(self) {
  claim every slot in 0..@tours.shape.size() {
    not @tours.shape.has(slot)
      or (@id_at(slot) is some(node) and node.index == slot and @stores(node))
  }
}

proof fn all_are_kept(shape: Shape, ruin: Ruin) {
  require kept_count(shape) == filled_count(shape, ruin)
  claim every slot in 0..shape.size() { is_filled(shape, ruin, slot) == shape.is_kept(slot) }
}

// No node has been added or condemned, though there may be more empty slots.
proof fn keeps_all(before: Shape, after: Shape, ruin: Ruin, roots: [Index]) {
  require are_waiting(roots, before), before.size() <= after.size()
  require every slot in before.size()..after.size() { not is_filled(after, ruin, slot) }
  require every slot in 0..before.size() {
    after.has(slot) == before.has(slot)
      and after.is_kept(slot) == before.is_kept(slot)
      and is_abandoned(after, slot) == is_abandoned(before, slot)
  }

  claim are_waiting(roots, after)
  claim kept_count(after) == kept_count(before)
    and filled_count(after, ruin) == filled_count(before, ruin)

  unfold are_waiting(roots, before)
  unfold are_waiting(roots, after)
  prove every size in 0..after.size() + 1 {
    (slots, earlier) = (range_list(0, size), range_list(0, min(size, before.size())))
    slots.count(slot => after.is_kept(slot)) == earlier.count(slot => before.is_kept(slot))
      and slots.count(slot => is_filled(after, ruin, slot))
        == earlier.count(slot => is_filled(before, ruin, slot))
  }
}

proof fn adds_one(before: Shape, after: Shape, ruin: Ruin, roots: [Index], new: Index) {
  require are_waiting(roots, before), after.only_changes(before, new), new < before.size()
  require not is_filled(before, ruin, new), after.is_kept(new)
  require before.is_unused(after.tour(new)) or after.handles(new) == 0
  claim are_waiting(roots, after)
  claim kept_count(after) == kept_count(before) + 1
  claim filled_count(after, ruin) == filled_count(before, ruin) + 1
  claim every slot in 0..after.size() { slot == new or after.is_kept(slot) == before.is_kept(slot) }

  prove every slot in 0..after.size() { slot == new or after.is_kept(slot) == before.is_kept(slot) }

  slots = range_list(0, after.size())
  count_differs_at(
    slots,
    new,
    slot => is_filled(before, ruin, slot),
    slot => is_filled(after, ruin, slot),
  )
}

// The tree of `part` may have lost its last handle, and if so it has joined the queue.
proof fn Forest.loses_one_tree(self, after: Shape, queue: [Index], part: Index) {
  spec (before, ruin, roots) = (@tours.shape, @tours.ruin, @waiting.items())
  spec is_lost = not after.is_kept(part)

  require after.size() == before.size()
  require every slot in 0..after.size() {
    is_in_part = after.tour(slot) == after.tour(part)
    after.has(slot) == before.has(slot)
      and (if is_in_part {
        before.is_kept(slot)
      } else {
        after.is_kept(slot) == before.is_kept(slot)
      })
      and (before.is_kept(slot) or after.is_root(slot) == before.is_root(slot))
  }

  require after.has(part), after.has_one_root_with(part)
  require if is_lost {
    queue.last() is some(root)
      and queue == roots + [root]
      and root < after.size()
      and after.is_root(root)
      and after.tour(root) == after.tour(part)
  } else {
    queue == roots
  }

  claim are_waiting(queue, after) and filled_count(after, ruin) == filled_count(before, ruin)
  claim every slot in 0..after.size() {
    after.is_kept(slot)
      == (before.is_kept(slot) and (not is_lost or after.tour(slot) != after.tour(part)))
  }

  claim kept_count(after) == kept_count(before) - if is_lost { after.size_of_tree(part) } else { 0 }

  prove every slot in 0..after.size() {
    after.tour(slot) != after.tour(part) or after.is_kept(slot) != is_lost
  }

  unfold are_waiting(queue, after)
}

// The first tree in the queue has left the shape to be dismantled.
proof fn begins_a_ruin(
  before: Shape,
  earlier: Ruin,
  after: Shape,
  ruin: Ruin,
  roots: [Index],
  queue: [Index],
) {
  require are_waiting(roots, before),
    roots.size > 0,
    queue == roots[1..],
    after.size() == before.size()
  require before.has_one_root_with(roots[0])
  require every slot in 0..after.size() {
    is_ruined = before.tour(slot) == before.tour(roots[0])
    not earlier.has(slot)
      and ruin.has(slot) == is_ruined
      and after.tour(slot) == (if is_ruined { -1 } else { before.tour(slot) })
      and after.parent(slot) == before.parent(slot)
      and after.handles(slot) == before.handles(slot)
  }

  claim are_waiting(queue, after)
  claim kept_count(after) == kept_count(before)
    and filled_count(after, ruin) == filled_count(before, earlier)
  claim every slot in 0..after.size() { after.is_kept(slot) == before.is_kept(slot) }

  prove every slot in 0..after.size() { after.is_kept(slot) == before.is_kept(slot) }
}

proof fn frees_one(shape: Shape, before: Ruin, after: Ruin, freed: Index) {
  require freed < shape.size(), before.has(freed), not shape.has(freed)
  require every slot in 0..shape.size() { after.has(slot) == (before.has(slot) and slot != freed) }
  claim filled_count(shape, after) == filled_count(shape, before) - 1

  slots = range_list(0, shape.size())
  count_differs_at(
    slots,
    freed,
    slot => is_filled(shape, before, slot),
    slot => is_filled(shape, after, slot),
  )
}

// From slots to ids

// Whether each live node but one was alive before, in the same slot and under the same parent.
spec fn Forest.keeps_slots(self, before: Forest<T>, moved: Int) -> Bool {
  (shape, earlier) = (@tours.shape, before.tours.shape)
  every slot in 0..shape.size() {
    if shape.is_kept(slot) and earlier.is_kept(slot) {
      @tours.generation_of(slot) == before.tours.generation_of(slot)
        and (slot == moved or shape.parent(slot) == earlier.parent(slot))
    } else {
      slot == moved or not shape.is_kept(slot)
    }
  }
}

proof fn Forest.keeps_parent(
  self,
  was: Forest<T>,
  moved: Node<T>?,
  node: Node<T>,
  parent: Node<T>,
) {
  require @keeps_slots(was, moved?.index else -1), @lives(node), node.index != moved?.index
  claim @is_parent(parent, node) == was.is_parent(parent, node)

  @tours.has_sound_nodes()
  was.tours.has_sound_nodes()
  @tours.follows_parents(node.index, node.index)
  was.tours.follows_parents(node.index, node.index)
}

proof fn Forest.keeps_other_parents(self, was: Forest<T>, moved: Node<T>?) {
  require @keeps_slots(was, moved?.index else -1)
  require if moved is some(node) { @stores(node) or not @tours.shape.is_kept(node.index) }
  claim @keeps_parents(was, moved)

  prove every node: Node<T> {
    every parent: Node<T> {
      node == moved or not @lives(node) or @is_parent(parent, node) == was.is_parent(parent, node)
    }
  } by {
    @keeps_parent(was, moved, node, parent)
  }
}

// The nodes that a call has condemned were the tree of `part` in `middle`, before any were freed.
proof fn Forest.reports_its_tree(
  self,
  was: Forest<T>,
  middle: Shape,
  part: Index,
  report: Abandoned<T>?,
) {
  spec (shape, earlier) = (@tours.shape, was.tours.shape)

  require shape.size() == earlier.size()
  require every slot in 0..shape.size() {
    shape.is_kept(slot)
        == (earlier.is_kept(slot) and (report is none or middle.tour(slot) != middle.tour(part)))
      and (not shape.is_kept(slot) or @tours.generation_of(slot) == was.tours.generation_of(slot))
  }

  require if report is some(tree) {
    was.lives(tree.root)
      and middle.tour(tree.root.index) == middle.tour(part)
      and every slot in 0..shape.size() {
        middle.tour(slot) != middle.tour(part) or earlier.contains(tree.root.index, slot)
      }
  }

  claim @reports(report, was)
}

// Whether the live nodes are those whose trees in `middle` have a held node, with the same ids.
spec fn Forest.follows(self, was: Forest<T>, middle: Shape) -> Bool {
  @tours.shape.size() == middle.size() == was.tours.shape.size()
    and every slot in 0..middle.size() {
      @tours.shape.is_kept(slot) == middle.is_kept(slot)
        and (not middle.is_kept(slot)
          or @tours.generation_of(slot) == was.tours.generation_of(slot))
    }
}

proof fn Forest.releases_rightly(self, was: Forest<T>, middle: Shape, node: Node<T>) {
  spec earlier = was.tours.shape

  require @follows(was, middle), was.handles_to(node) > 0, middle.only_changes(earlier, node.index)
  require middle.tour(node.index) == earlier.tour(node.index)
  require middle.handles(node.index) == earlier.handles(node.index) - 1

  claim every other: Node<T> {
    @lives(other) == any held: Node<T> {
      was.handles_to(held) > Int(held == node) and was.is_one_tree(held, other)
    }
  }

  was.has_ids()
}

proof fn Forest.cuts_rightly(self, was: Forest<T>, middle: Shape, node: Node<T>) {
  spec (earlier, tour) = (was.tours.shape, middle.tour(node.index))

  require @follows(was, middle), was.lives(node)
  require earlier.is_unused(tour), middle.has_moved(earlier, node.index, tour, node.index)

  claim every other: Node<T> {
    @lives(other) == any held: Node<T> {
      was.handles_to(held) > 0
        and was.is_one_tree(held, other)
        and was.is_under(held, node) == was.is_under(other, node)
    }
  }

  was.has_ids()
}

proof fn Forest.grafts_rightly(
  self,
  was: Forest<T>,
  middle: Shape,
  node: Node<T>,
  anchor: Node<T>,
) {
  spec earlier = was.tours.shape

  require @follows(was, middle), was.lives(node), was.lives(anchor)
  require middle.has_moved(
    earlier,
    node.index,
    earlier.tour(anchor.index),
    middle.parent(node.index),
  )

  claim every other: Node<T> {
    @lives(other)
      == (was.is_under(other, node) or was.is_one_tree(other, anchor) or any held: Node<T> {
        was.handles_to(held) > 0 and was.is_one_tree(held, other) and not was.is_under(held, node)
      })
  }

  was.has_ids()
  prove every slot in 0..middle.size() {
    if middle.is_kept(slot) and middle.tour(slot) != earlier.tour(anchor.index) {
      earlier.is_kept(slot) and any held in 0..middle.size() {
        was.id_at(held) is some(id)
          and was.handles_to(id) > 0
          and was.lives(id)
          and earlier.tour(id.index) == earlier.tour(slot)
          and not earlier.contains(node.index, id.index)
      }
    }
  }
}

// Beside itself is the one place whose anchor is in a node's branch, though its parent isn't.
proof fn Forest.finds_cycles(self, node: Node<T>, place: Place<T>) {
  spec anchor = place.anchor()

  require @lives(node), @refusal_of(place) is none

  claim (any parent: Node<T> { @is_parent_at(parent, place) and @is_under(parent, node) })
    == (@is_under(anchor, node) and not (place.is_beside() and anchor == node))

  @has_ids()
  @tours.follows_parents(node.index, anchor.index)
  prove @id_at(@tours.shape.parent(anchor.index)) is some(parent)
    and @lives(parent)
    and @is_parent_at(if place.is_beside() { parent } else { anchor }, place)
}
