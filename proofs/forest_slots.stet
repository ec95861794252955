// What always holds of a forest's slots, its counts and its queue, and why each change keeps it.

part of treecount

// Whether a node is still in its slot, alive or condemned.
spec fn Forest.stores(self, node: Node<T>) -> Bool {
  node.index < @tours.shape.size() and @tours.generation_of(node.index) == node.generation
}

spec fn Forest.lives(self, node: Node<T>) -> Bool {
  @stores(node) and @tours.shape.is_kept(node.index)
}

spec fn is_filled(shape: Shape, ruin: Ruin, slot: Int) -> Bool { shape.has(slot) or ruin.has(slot) }

// A slot has a value, and an odd generation, just while it has a node.
spec fn Forest.has_sound_slots(self) -> Bool {
  @vacancies.size() == @tours.shape.size()
    and @first_generation % 2 == 0
    and every slot in 0..@tours.shape.size() {
      is_used = is_filled(@tours.shape, @tours.ruin, slot)
      (@tours.payload_of(slot) is some(some(_))) == is_used
        and (@tours.generation_of(slot) % 2 == 1) == is_used
        and not (is_used and @vacancies.has(slot))
    }
}

spec fn Forest.has_sound_teardown(self) -> Bool {
  teardown = @teardown else return @tours.ruin.tour < 0
  @tours.ruin.next == teardown.next and @tours.ruin.chunk == teardown.tour
}

spec fn is_abandoned(shape: Shape, root: Int) -> Bool {
  root < shape.size() and shape.is_root(root) and not shape.is_kept(root)
}

// Whether the queue has the root of each tree that has no held node, once, and nothing else.
spec fn are_waiting(roots: [Index], shape: Shape) -> Bool {
  opaque

  (every root in roots { is_abandoned(shape, root) })
    and (every at in 0..roots.size {
      every earlier in 0..at { roots[earlier] != roots[at] }
    })
    and every root in 0..shape.size() {
      not is_abandoned(shape, root) or any waiting in roots { waiting == root }
    }
}

spec fn kept_count(shape: Shape) -> Int {
  range_list(0, shape.size()).count(slot => shape.is_kept(slot))
}

spec fn filled_count(shape: Shape, ruin: Ruin) -> Int {
  range_list(0, shape.size()).count(slot => is_filled(shape, ruin, slot))
}

// What a call leaves alone

// Whether the live nodes and their handles are as they were.
spec fn Forest.keeps_the_living(self, before: Forest<T>) -> Bool {
  (shape, earlier) = (@tours.shape, before.tours.shape)
  @batch == before.batch and @live_count == before.live_count and every slot: Int {
    shape.is_kept(slot) == earlier.is_kept(slot)
      and shape.handles(slot) == earlier.handles(slot)
      and (not shape.is_kept(slot)
        or (shape.tour(slot) == earlier.tour(slot) and shape.parent(slot) == earlier.parent(slot)))
  }
}

// Whether the only change is that some condemned nodes have been freed.
spec fn Forest.only_frees(self, before: Forest<T>) -> Bool {
  @keeps_the_living(before)
    and @tours.shape.size() == before.tours.shape.size()
    and every slot in 0..@tours.shape.size() {
      @tours.keeps_payload(before.tours, slot)
        or (@tours.generation_of(slot) == before.tours.generation_of(slot) + 1
          and @tours.generation_of(slot) % 2 == 0)
    }
}

// Whether the only change is that an empty slot has been set aside, which may be in a new group.
spec fn Forest.only_takes(self, before: Forest<T>, slot: Index) -> Bool {
  @keeps_the_living(before)
    and @condemned_count == before.condemned_count
    and @tours.is_free(slot)
    and not @vacancies.has(slot)
    and @tours.shape.size() >= before.tours.shape.size()
    and (every other in 0..before.tours.shape.size() { @tours.keeps_payload(before.tours, other) })
    and every other in before.tours.shape.size()..@tours.shape.size() { @tours.is_free(other) }
}

// Lemmas

proof fn all_are_kept(shape: Shape, ruin: Ruin) {
  require kept_count(shape) == filled_count(shape, ruin)
  claim every slot in 0..shape.size() { is_filled(shape, ruin, slot) == shape.is_kept(slot) }

  prove every size in 0..shape.size() + 1 {
    kept = range_list(0, size).count(slot => shape.is_kept(slot))
    filled = range_list(0, size).count(slot => is_filled(shape, ruin, slot))
    kept <= filled
      and (kept < filled
        or every slot in 0..size { is_filled(shape, ruin, slot) == shape.is_kept(slot) })
  }
}

// No node has been added or condemned, though there may be more empty slots.
proof fn keeps_all(before: Shape, after: Shape, ruin: Ruin, roots: [Index]) {
  require are_waiting(roots, before), before.size() <= after.size()
  require every slot in before.size()..after.size() { not is_filled(after, ruin, slot) }
  require every slot in 0..before.size() {
    after.has(slot) == before.has(slot)
      and after.is_kept(slot) == before.is_kept(slot)
      and is_abandoned(after, slot) == is_abandoned(before, slot)
  }

  claim are_waiting(roots, after)
  claim kept_count(after) == kept_count(before)
    and filled_count(after, ruin) == filled_count(before, ruin)

  unfold are_waiting(roots, before)
  unfold are_waiting(roots, after)
  prove every size in 0..after.size() + 1 {
    (slots, earlier) = (range_list(0, size), range_list(0, min(size, before.size())))
    slots.count(slot => after.is_kept(slot)) == earlier.count(slot => before.is_kept(slot))
      and slots.count(slot => is_filled(after, ruin, slot))
        == earlier.count(slot => is_filled(before, ruin, slot))
  }
}

proof fn adds_one(before: Shape, after: Shape, ruin: Ruin, roots: [Index], new: Index) {
  require are_waiting(roots, before), after.only_changes(before, new), new < before.size()
  require not is_filled(before, ruin, new), after.is_kept(new)
  require before.is_unused(after.tour(new)) or after.handles(new) == 0
  claim are_waiting(roots, after)
  claim kept_count(after) == kept_count(before) + 1
  claim filled_count(after, ruin) == filled_count(before, ruin) + 1
  claim every slot in 0..after.size() { slot == new or after.is_kept(slot) == before.is_kept(slot) }

  prove every slot in 0..after.size() { slot == new or after.is_kept(slot) == before.is_kept(slot) }

  unfold are_waiting(roots, before)
  unfold are_waiting(roots, after)
  slots = range_list(0, after.size())
  count_differs_at(slots, new, slot => before.is_kept(slot), slot => after.is_kept(slot))
  count_differs_at(
    slots,
    new,
    slot => is_filled(before, ruin, slot),
    slot => is_filled(after, ruin, slot),
  )
}

// The tree of `part` may have lost its last handle, and if so it has joined the queue.
proof fn loses_one_tree(
  before: Shape,
  after: Shape,
  ruin: Ruin,
  roots: [Index],
  queue: [Index],
  part: Index,
) {
  spec is_lost = not after.is_kept(part)

  require are_waiting(roots, before), after.size() == before.size()
  require every slot in 0..after.size() {
    is_in_part = after.tour(slot) == after.tour(part)
    after.has(slot) == before.has(slot)
      and (if is_in_part {
        before.is_kept(slot)
      } else {
        after.is_kept(slot) == before.is_kept(slot)
      })
      and (before.is_kept(slot) or after.is_root(slot) == before.is_root(slot))
  }

  require after.has(part), after.has_one_root_with(part)
  require if is_lost {
    queue.last() is some(root)
      and queue == roots + [root]
      and root < after.size()
      and after.is_root(root)
      and after.tour(root) == after.tour(part)
  } else {
    queue == roots
  }

  claim are_waiting(queue, after) and filled_count(after, ruin) == filled_count(before, ruin)
  claim kept_count(after) == kept_count(before) - if is_lost { after.size_of_tree(part) } else { 0 }

  prove every slot in 0..after.size() {
    after.tour(slot) != after.tour(part) or after.is_kept(slot) != is_lost
  }

  unfold are_waiting(roots, before)
  unfold are_waiting(queue, after)
  count_same(
    range_list(0, after.size()),
    slot => is_filled(before, ruin, slot),
    slot => is_filled(after, ruin, slot),
  )
  prove every size in 0..after.size() + 1 {
    slots = range_list(0, size)
    slots.count(slot => after.is_kept(slot))
      == slots.count(slot => before.is_kept(slot))
        - if is_lost { slots.count(other => after.tour(other) == after.tour(part)) } else { 0 }
  }
}

// The first tree in the queue has left the shape to be dismantled.
proof fn begins_a_ruin(
  before: Shape,
  earlier: Ruin,
  after: Shape,
  ruin: Ruin,
  roots: [Index],
  queue: [Index],
) {
  require are_waiting(roots, before),
    roots.size > 0,
    queue == roots[1..],
    after.size() == before.size()
  require before.has_one_root_with(roots[0])
  require every slot in 0..after.size() {
    is_ruined = before.tour(slot) == before.tour(roots[0])
    not earlier.has(slot)
      and ruin.has(slot) == is_ruined
      and after.tour(slot) == (if is_ruined { -1 } else { before.tour(slot) })
      and after.parent(slot) == before.parent(slot)
      and after.handles(slot) == before.handles(slot)
  }

  claim are_waiting(queue, after)
  claim kept_count(after) == kept_count(before)
    and filled_count(after, ruin) == filled_count(before, earlier)
  claim every slot in 0..after.size() { after.is_kept(slot) == before.is_kept(slot) }

  unfold are_waiting(roots, before)
  prove is_abandoned(before, roots[0])
  prove every slot in 0..after.size() { after.is_kept(slot) == before.is_kept(slot) }
  unfold are_waiting(queue, after)
  slots = range_list(0, after.size())
  count_same(slots, slot => before.is_kept(slot), slot => after.is_kept(slot))
  count_same(slots, slot => is_filled(before, earlier, slot), slot => is_filled(after, ruin, slot))
}

proof fn frees_one(shape: Shape, before: Ruin, after: Ruin, freed: Index) {
  require freed < shape.size(), before.has(freed), not shape.has(freed)
  require every slot in 0..shape.size() { after.has(slot) == (before.has(slot) and slot != freed) }
  claim filled_count(shape, after) == filled_count(shape, before) - 1

  slots = range_list(0, shape.size())
  count_differs_at(
    slots,
    freed,
    slot => is_filled(shape, before, slot),
    slot => is_filled(shape, after, slot),
  )
}
