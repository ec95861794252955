// Why a step is reversed whole, or not at all.

part of treecount

spec fn Forest.holds_all_of(self, made: Edit<T>) -> Bool {
  every node: Node<T> { @handles_to(node) >= made.holds(node) }
}

// Whether a moved node still has the parent, or lack of one, that its edit gave it.
spec fn Forest.is_up_to_date(self, made: Edit<T>) -> Bool {
  :moved(move) = made.change else return true
  every parent: Node<T> {
    @is_parent(parent, made.handle.node) == (move.to.parent?.node == parent)
  }
}

spec fn Edit.holds_like(self, other: Edit<T>) -> Bool {
  @handle.node == other.handle.node and every node: Node<T> { @holds(node) == other.holds(node) }
}

// Whether two edits would do the same if they were reversed.
spec fn Edit.is_like(self, other: Edit<T>) -> Bool {
  @handle.node == other.handle.node and match @change {
    :moved(move) => other.change is :moved(same)
      and identical(move.from, same.from)
      and move.to.parent?.node == same.to.parent?.node
      and move.kind == same.kind
    :replaced(value) => other.change is :replaced(same) and identical(value, same)
  }
}

// Whether a move starts just where another ends, with the same sibling noted.
spec fn Edit.starts_at_end_of(self, other: Edit<T>) -> Bool {
  :moved(move) = other.change else return true
  @change is :moved(next) and identical(next.from, move.to)
}

// Whether a move goes back the way that another came, with an add and its undoing exchanged.
spec fn Move.is_opposite_of(self, other: Move<T>) -> Bool {
  identical(@to, other.from)
    and @from.parent?.node == other.to.parent?.node
    and (@kind == :add) == (other.kind == :undone_add)
    and (@kind == :undone_add) == (other.kind == :add)
}

// Whether one edit has been reversed, and has become its opposite.
spec fn Forest.has_turned(self, made: Edit<T>, opposite: Edit<T>, before: Forest<T>) -> Bool {
  node = made.handle.node
  @condemns_nothing(before)
    and @keeps_parents(before, node)
    and @is_up_to_date(opposite)
    and before.is_up_to_date(made)
    and (every other: Node<T> {
      other == node or not @lives(other) or identical(@value_of(other), before.value_of(other))
    })
    and match made.change {
      :moved(move) => opposite.change is :moved(back)
        and back.is_opposite_of(move)
        and identical(@value_of(node), before.value_of(node))
      :replaced(value) => opposite.change is :replaced(kept)
        and identical(@value_of(node), some(value))
        and identical(some(kept), before.value_of(node))
        and @keeps_parents(before, none)
    }
}

// Whether this is the opposite that an edit of a step became, when its turn came in this forest.
spec fn Forest.has_opposite(self, step: [Edit<T>], at: Int, opposite: Edit<T>) -> Bool {
  node = step[at].handle.node
  match step[at].change {
    :moved(move) => opposite.change is :moved(back)
      and back.is_opposite_of(move)
      and every parent: Node<T> {
        (back.from.parent?.node == parent) == @would_be_parent(step, at + 1, parent, node)
      }
    :replaced(_) => opposite.change is :replaced(kept)
      and identical(some(kept), @would_be_value(step, at + 1, node))
  }
}

// What holds while a step is being reversed or put back, when its edits from `first` on are
// reversed.
spec fn Forest.is_partway(
  self,
  step: [Edit<T>],
  first: Int,
  original: [Edit<T>],
  before: Forest<T>,
) -> Bool {
  step.size == original.size
    and (every node: Node<T> { @handles_to(node) == before.handles_to(node) })
    and (every at in 0..step.size { step[at].holds_like(original[at]) })
    and if every made in original { before.holds_all_of(made) } {
      @has_reversed(original, first, before) and every at in 0..step.size {
        if at < first {
          step[at].is_like(original[at])
        } else {
          before.has_opposite(original, at, step[at])
        }
      }
    } else {
      true
    }
}

// Reversing the next edit gets one further, and leaves its opposite.
proof fn Forest.turns_forward(
  self,
  middle: Forest<T>,
  before: Forest<T>,
  original: [Edit<T>],
  at: Int,
  made: Edit<T>,
  opposite: Edit<T>,
) {
  require 0 <= at < original.size, before.holds_all_of(original[at])
  require made.is_like(original[at]), opposite.handle.node == made.handle.node
  require middle.has_reversed(original, at + 1, before), @has_turned(made, opposite, middle)
  claim @has_reversed(original, at, before) and before.has_opposite(original, at, opposite)

  prove before.handles_to(made.handle.node) >= original[at].holds(made.handle.node) > 0

  before.keeps_held_trees(made.handle.node)
}

// Reversing an edit's opposite puts both the forest and the edit back.
proof fn Forest.turns_back(
  self,
  middle: Forest<T>,
  before: Forest<T>,
  original: [Edit<T>],
  at: Int,
  opposite: Edit<T>,
  made: Edit<T>,
) {
  require 0 <= at < original.size, before.holds_all_of(original[at])
  require original[at].handle.node == made.handle.node == opposite.handle.node
  require middle.has_reversed(original, at, before), before.has_opposite(original, at, opposite)
  require @has_turned(opposite, made, middle), made.starts_at_end_of(opposite)
  claim @has_reversed(original, at + 1, before) and made.is_like(original[at])

  prove before.handles_to(made.handle.node) >= original[at].holds(made.handle.node) > 0

  before.keeps_held_trees(made.handle.node)
}
