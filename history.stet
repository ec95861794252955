// An edit history, for undo and redo.
//
// A remembered edit has handles to all that it needs, so making it, undoing it and redoing it
// condemn nothing. Only forgetting it can.

part of treecount

// Remembers steps of edits to one forest. It can't be copied or dropped, so it has to be closed.
// A task that's stopped loses it, along with its handles.
pub unique type History<T: Owned> {
  // The most steps that it remembers.
  pub readonly limit: Int,
  // The next step to undo or to redo is the last of its list.
  done: Deque<Step<T>>,
  undone: List<Step<T>>,
  // Whether the next edit joins the latest step.
  is_in_step: Bool,
  // The first generation of its forest, which tells that from any other.
  forest_mark: u32,
} must finish
  claim @limit >= 1 and @done.size + @undone.size <= @limit
  claim not @is_in_step or (@done.size > 0 and @undone.size == 0)
  claim (every step in @done.items() { step.size > 0 }) and every step in @undone { step.size > 0 }

// The edit to reverse first is the last one.
type Step<T: Owned> = List<Edit<T>>

// Reversing an edit turns it into its opposite, so undo and redo are the same job.
type Edit<T: Owned> { handle: Handle<T>, change: Change<T> }

// A replacement keeps the value that its node doesn't have now.
type Change<T: Owned> = moved(Move<T>) | replaced(T)

// An add is a move from being a root.
type Move<T> { kind: MoveKind, from: Position<T>, to: Position<T> }

// Undo treats an add differently from a root's graft, so a move keeps track of which it is.
type MoveKind = add | undone_add | cut_or_graft

table opposite_kind(kind: MoveKind) -> MoveKind {
  :add          => :undone_add
  :undone_add   => :add
  :cut_or_graft => :cut_or_graft
}

// Where a node is among its parent's children. A root has neither, and the sibling isn't held.
type Position<T> { parent: Handle<T>? = none, follows: Node<T>? = none }

// Other edits have moved a step's nodes, so that it can't be undone or redone for now. It names the
// node of the first edit whose turn failed.
pub data OutOfDate<T> { node: Node<T> }

OutOfDate<T> is Shown {
  fn text(self) -> Text { "the step is out of date" }
}

// Starts a history that remembers up to `limit` steps. Using it with another forest is a panic.
pub fn History.new(forest: Forest<T>, limit: Int) -> History<T> {
  require limit >= 1
  claim result.limit == limit and result.done.size == 0 and result.undone.size == 0

  History {
    limit,
    done: Deque(),
    undone: [],
    is_in_step: false,
    forest_mark: forest.first_generation,
  }
}

// The number of steps to undo, including one that hasn't been ended.
pub fn History.undo_count(self) -> Size { @done.size }

pub fn History.redo_count(self) -> Size { @undone.size }

// Makes the next edit start a new step.
pub fn History.end_step(edit self) { @is_in_step = false }

// Edits. Each returns the trees that its forgetting condemned, in the order that they'll be freed.
//
// Each has four claims, in the same order: when it's refused, when it's recorded, that it keeps the
// history's accounts, and what becomes of the values.

// Like `Forest.add`, and returns the new node too. Undoing it leaves that a root.
pub fn History.add(
  edit self,
  edit forest: Forest<T>,
  take value: T,
  place: Place<T>,
) -> (Node<T>, List<Abandoned<T>>) fails Refusal {
  claim if (old forest).refusal_of(place) is some(refusal) { fails refusal } else { succeeds }
  claim if fails { @changes_nothing(old self, forest, old forest) } else { @has_recorded(old self) }
  claim if succeeds {
    @keeps_accounts(old self, forest, old forest, result.1, new: result.0)
  }

  claim forest.keeps_values(old forest)

  @check_forest(forest)
  waiting = forest.condemned_count
  node = forest.add(value, place)
  freed = waiting - forest.condemned_count
  handle = forest.hold_live(node)
  move = Move { kind: :add, from: Position {}, to: forest.hold_position(node) }
  (node, @record(edit forest, Edit { handle, change: :moved(move) }, freed))
}

// Like `Forest.cut`. Cutting a root records nothing.
pub fn History.cut(edit self, edit forest: Forest<T>, node: Node<T>) -> List<Abandoned<T>>
    fails Refusal {
  claim if (old forest).lives(node) { succeeds } else { fails :gone }
  claim if fails or (old forest).is_root(node) {
    @changes_nothing(old self, forest, old forest)
  } else {
    @has_recorded(old self)
  }

  claim if succeeds {
    @keeps_accounts(old self, forest, old forest, result, new: none)
  }

  claim forest.keeps_values(old forest)

  @check_forest(forest)
  if not forest.is_alive(node) { fail :gone }
  if forest.parent(node) is none { return [] }
  cut = forest.move_and_hold(node, none)
  @record(edit forest, cut)
}

// Like `Forest.graft`. A graft that leaves its node where it was records nothing.
pub fn History.graft(
  edit self,
  edit forest: Forest<T>,
  node: Node<T>,
  place: Place<T>,
) -> List<Abandoned<T>> fails Refusal {
  claim if (old forest).refusal_of_graft(node, place) is some(refusal) {
    fails refusal
  } else {
    succeeds
  }

  claim @changes_nothing(old self, forest, old forest) or (succeeds and @has_recorded(old self))
  claim if succeeds {
    @keeps_accounts(old self, forest, old forest, result, new: none)
  }

  claim forest.keeps_values(old forest)

  @check_forest(forest)
  forest.check_graft(node, place)
  if forest.is_at(node, place) { return [] }
  graft = forest.move_and_hold(node, place)
  @record(edit forest, graft)
}

// Like `Forest.swap`, and remembered as a graft of `first` and then one of `second`. Swapping a
// child with itself records nothing.
pub fn History.swap(
  edit self,
  edit forest: Forest<T>,
  first: Node<T>,
  second: Node<T>,
) -> List<Abandoned<T>> fails Refusal {
  claim if (old forest).refusal_of_swap(first, second) is some(refusal) {
    fails refusal
  } else {
    succeeds
  }

  claim if fails or first == second {
    @changes_nothing(old self, forest, old forest)
  } else {
    @has_recorded(old self)
  }

  claim if succeeds {
    @keeps_accounts(old self, forest, old forest, result, new: none)
  }

  claim forest.keeps_values(old forest)

  @check_forest(forest)
  forest.check_swap(first, second)
  if first == second { return [] }

  vacated = forest.place_left_by(first, second)
  first_graft = forest.move_and_hold(first, :after(second))
  second_graft = forest.move_and_hold(second, vacated)
  reports = @record(edit forest, first_graft)
  @join_step(second_graft)
  reports
}

// Gives a node a new value, and keeps its old one. If that's refused, the new one is dropped. So is
// whichever one is being kept when the edit is forgotten.
pub fn History.replace(
  edit self,
  edit forest: Forest<T>,
  node: Node<T>,
  take value: T,
) -> List<Abandoned<T>> fails Refusal {
  claim if (old forest).lives(node) { succeeds } else { fails :gone }
  claim if fails { @changes_nothing(old self, forest, old forest) } else { @has_recorded(old self) }
  claim if succeeds {
    @keeps_accounts(old self, forest, old forest, result, new: none)
  }

  claim every other: Node<T> {
    not forest.lives(other)
      or identical(
        forest.value_of(other),
        if other == node { some(old value) } else { (old forest).value_of(other) },
      )
  }

  @check_forest(forest)
  if not forest.is_alive(node) { fail :gone }
  forest.swap_value(node, edit value)
  handle = forest.hold_live(node)
  @record(edit forest, Edit { handle, change: :replaced(value) })
}

// Takes back the latest step, and returns its edits' nodes, last edit first. Returns none if
// there's no step. An add is out of date if its node has a child when its turn comes.
pub fn History.undo(edit self, edit forest: Forest<T>) -> List<Node<T>>? fails OutOfDate<T> {
  claim @matches_handles(old self, forest, old forest)
  claim if (old @done).items().last() is some(step) {
    if succeeds {
      result == step.map(made => made.handle.node).reversed()
        and @done.size == old @done.size - 1
        and @undone.size == old @undone.size + 1
        and not @is_in_step
    } else {
      @done.size == old @done.size
        and @undone.size == old @undone.size
        and @is_in_step == old @is_in_step
    }
  } else {
    succeeds and result is none and @changes_nothing(old self, forest, old forest)
  }

  claim if (old self).is_counted_in(old forest) and (old @done).items().last() is some(step) {
    forest.is_all_or_nothing(step, succeeds, old forest)
      and (fails or (old forest).takes_adds_out_alone(step, 0))
  }

  @check_forest(forest)
  edit step = @done.last() else return none
  nodes = forest.reverse_step(edit step)
  @undone.push(@done.pop_back() else panic("the step is still there"))
  @is_in_step = false
  nodes
}

// Repeats the step last undone, and returns its edits' nodes, first edit first. Returns none if
// there's no step.
pub fn History.redo(edit self, edit forest: Forest<T>) -> List<Node<T>>? fails OutOfDate<T> {
  claim @matches_handles(old self, forest, old forest) and @is_in_step == old @is_in_step
  claim if (old @undone).last() is some(step) {
    if succeeds {
      result == step.map(made => made.handle.node).reversed()
        and @done.size == old @done.size + 1
        and @undone.size == old @undone.size - 1
    } else {
      @done.size == old @done.size and @undone.size == old @undone.size
    }
  } else {
    succeeds and result is none and @changes_nothing(old self, forest, old forest)
  }

  claim if (old self).is_counted_in(old forest) and (old @undone).last() is some(step) {
    forest.is_all_or_nothing(step, succeeds, old forest)
  }

  @check_forest(forest)
  edit step = @undone.last() else return none
  nodes = forest.reverse_step(edit step)
  @done.push_back(@undone.pop() else panic("the step is still there"))
  nodes
}

// Forgets the step that undo would take next, and leaves its edits in place. Returns the trees that
// it condemned, in the order that they'll be freed.
pub fn History.skip(edit self, edit forest: Forest<T>) -> List<Abandoned<T>> {
  claim if old @done.size == 0 {
    result.is_empty() and @changes_nothing(old self, forest, old forest)
  } else {
    identical(@done.items(), (old @done).items()[..old @done.size - 1])
  }

  claim identical(@undone, old @undone) and not @is_in_step and @limit == old @limit
  claim @keeps_accounts(old self, forest, old forest, result, new: none)
  claim forest.keeps_values(old forest) and forest.keeps_places(old forest)

  @check_forest(forest)
  step = @done.pop_back() else return []
  @is_in_step = false

  var reports = List<Abandoned<T>>()
  forest.let_go_of_step(step, edit reports)
  forest.finish_batch(reports)
  reports
}

// Forgets every step, and returns the trees that it condemned, in the order that they'll be freed.
pub fn History.clear(edit self, edit forest: Forest<T>) -> List<Abandoned<T>> {
  claim @done.size == 0 and @undone.size == 0
  claim @keeps_accounts(old self, forest, old forest, result, new: none)
  claim forest.keeps_values(old forest)

  @check_forest(forest)
  @is_in_step = false
  reports = @forget(edit forest, 0)
  forest.finish_batch(reports)
  reports
}

// The same, and ends the history.
pub fn History.close(take self, edit forest: Forest<T>) -> List<Abandoned<T>> {
  claim every node: Node<T> {
    forest.handles_to(node) == (old forest).handles_to(node) - (old self).holds(node)
  }

  claim forest.forgets_and_frees(result, old forest, new: none)
  claim forest.keeps_values(old forest)

  reports = @clear(edit forest)
  History { done, undone, .. } = take self
  done.into_list().drop_empty()
  undone.drop_empty()
  reports
}

fn History.check_forest(self, forest: Forest<T>) {
  if @forest_mark != forest.first_generation {
    panic("a history was used with a forest that it wasn't started for")
  }
}

// Recording and forgetting

// Remembers an edit that has just been made, and finishes the call's batch. The edit already has
// its handles, so nothing that it needs can be condemned by the forgetting.
inline fn History.record(
  edit self,
  edit forest: Forest<T>,
  take made: Edit<T>,
  already_freed: Size = 0,
) -> List<Abandoned<T>> {
  claim @has_recorded(old self) and @limit == old @limit
  claim if old @is_in_step { identical(forest, old forest) }
  claim forest.carries_on(old forest) and forest.reports_once(result, old forest, new: none)
  claim forest.changes_counts(
    old forest,
    added: 0,
    condemned: total_size(result),
    batch: if result.is_empty() { 0 } else { forest.batch - already_freed },
  )
  claim every node: Node<T> {
    forest.handles_to(node) - (old forest).handles_to(node) + (old made).holds(node)
      == @holds(node) - (old self).holds(node)
  }

  if @is_in_step {
    @join_step(made)
    return []
  }

  reports = @forget(edit forest, @limit - 1)
  forest.finish_batch(reports, already_freed)
  @done.push_back([made])
  @is_in_step = true
  reports
}

// Only a step's first edit forgets anything, so the others are just added to it.
fn History.join_step(edit self, take made: Edit<T>) {
  proved require @is_in_step
  claim @has_recorded(old self) and @limit == old @limit
  claim every node: Node<T> {
    @holds(node) == (old self).holds(node) + (old made).holds(node)
  }

  @done[@done.size - 1].push(made)
}

// Forgets the steps to redo, and all but the latest `kept` to undo. It frees nothing.
fn History.forget(edit self, edit forest: Forest<T>, kept: Int) -> List<Abandoned<T>> {
  proved require not @is_in_step and kept >= 0
  claim @undone.size == 0 and @done.size == min(old @done.size, kept)
  claim @limit == old @limit and not @is_in_step
  claim @matches_handles(old self, forest, old forest)
  claim forest.forgets_without_freeing(result, old forest)

  var reports = List<Abandoned<T>>()
  while @undone.pop() is some(step) {
    invariant @matches_handles(old self, forest, old forest)
    invariant forest.forgets_without_freeing(reports, old forest)

    forest.let_go_of_step(step, edit reports)
  }

  while @done.size > kept and @done.pop_front() is some(step) {
    invariant forest.forgets_without_freeing(reports, old forest)

    forest.let_go_of_step(step, edit reports)
  }

  reports
}

// A call frees one batch, however many trees its forgetting has condemned. An add has started on
// that already, since it frees before it takes a slot.
inline fn Forest.finish_batch(edit self, reports: [Abandoned<T>], already_freed: Size = 0) {
  claim @keeps_places(old self)

  if not reports.is_empty() { _ = @free(@batch - already_freed) }
  proof @moves_nothing(old self)
}

// Holding and letting go

fn Forest.hold_live(edit self, node: Node<T>) -> Handle<T> {
  claim result.node == node and (old self).lives(node) and @adds_handles(old self, node, 1)
  claim @keeps_trees(old self)

  @hold(node) else panic("the node is alive")
}

fn Forest.hold_position(edit self, node: Node<T>) -> Position<T> {
  claim every parent: Node<T> {
    (result.parent?.node == parent) == (old self).is_parent(parent, node)
  }

  claim every other: Node<T> {
    @handles_to(other) == (old self).handles_to(other) + result.holds(other)
  }

  claim @keeps_trees(old self)

  parent = @parent(node) else return Position {}
  Position { parent: @hold_live(parent), follows: @previous_sibling(node) }
}

fn Forest.let_go_of_step(edit self, take step: Step<T>, edit reports: List<Abandoned<T>>) {
  claim @reports_more(reports, old reports, old self) and @keeps_places(old self)
  claim every node: Node<T> {
    @handles_to(node) == (old self).handles_to(node) - step_holds(old step, node)
  }

  for at, forgotten in take step {
    invariant @keeps_places(old self)
    invariant every node: Node<T> {
      @handles_to(node) == (old self).handles_to(node) - step_holds((old step)[..at], node)
    }

    Edit { handle, change } = take forgotten
    @let_go(handle, edit reports)
    if take change is :moved(Move { kind: _, from, to }) {
      @let_go(take from.parent, edit reports)
      @let_go(take to.parent, edit reports)
    }
  }
}

fn Forest.let_go(edit self, take held: Handle<T>?, edit reports: List<Abandoned<T>>) {
  claim @reports_more(reports, old reports, old self) and @keeps_places(old self)
  claim every node: Node<T> {
    @handles_to(node) == (old self).handles_to(node) - Int((old held)?.node == node)
  }

  if take held is some(handle) and @give_up(handle) is some(tree) { reports.push(tree) }
  proof @moves_nothing(old self)
}

// Moving

// Whether a child is already in a place.
fn Forest.is_at(self, node: Node<T>, place: Place<T>) -> Bool {
  match place {
    :first_in(parent) => @first_child(parent) == node
    :last_in(parent) => @last_child(parent) == node
    :before(sibling) => sibling == node or @previous_sibling(sibling) == node
    :after(sibling) => sibling == node or @next_sibling(sibling) == node
  }
}

// Where a swap puts `second`, once `first` has moved to just after it.
fn Forest.place_left_by(self, first: Node<T>, second: Node<T>) -> Place<T> {
  proved require first != second and @refusal_of_swap(first, second) is none

  token = @tours.token_before_vacated(first.index, second.index)
  node = @node_at(token / 2)
  if token == entry_token(node.index) { :first_in(node) } else { :after(node) }
}

// Makes a cut or a graft that won't be refused, and returns it as an edit.
fn Forest.move_and_hold(edit self, node: Node<T>, place: Place<T>?) -> Edit<T> {
  claim every other: Node<T> {
    @handles_to(other) == (old self).handles_to(other) + result.holds(other)
  }

  claim @condemns_nothing(old self) and @keeps_values(old self)

  handle = @hold_live(node)
  from = @hold_position(node)
  prove @holds_both_parts(node)
  @move(node, place) catch e { panic("{e}") }
  Edit { handle, change: :moved(Move { kind: :cut_or_graft, from, to: @hold_position(node) }) }
}

// Moves a node to a place, or with none, cuts it. It must be held, and so must any parent of it.
fn Forest.move(edit self, node: Node<T>, place: Place<T>?) fails Refusal {
  claim if fails { identical(self, old self) }
  claim @adds_handles(old self, node, 0)
    and @carries_on(old self)
    and @keeps_parents(old self, node)
  claim if (old self).holds_both_parts(node) { @condemns_nothing(old self) }
  claim if succeeds {
    every parent: Node<T> {
      @is_parent(parent, node)
        == (place is some(somewhere) and (old self).is_parent_at(parent, somewhere))
    }
  }

  proof if @holds_both_parts(node) { @holds_every_part(node) }
  _ = if place is some(somewhere) { @graft(node, somewhere) } else { @cut(node) }
}

// A node goes back after the sibling that it followed if that's still there, and otherwise first.
fn Forest.place_for(self, position: Position<T>) -> Place<T>? {
  parent = try position.parent?.node
  if position.follows is some(sibling) and @parent(sibling) == parent {
    :after(sibling)
  } else {
    :first_in(parent)
  }
}

// Reversing

// Reverses all of a step's edits or none, and returns their nodes in the order of their turns.
fn Forest.reverse_step(edit self, edit step: Step<T>) -> List<Node<T>> fails OutOfDate<T> {
  claim step.size == old step.size
  claim if succeeds {
    result == (old step).map(made => made.handle.node).reversed()
  }

  claim every node: Node<T> {
    @handles_to(node) == (old self).handles_to(node)
      and step_holds(step, node) == step_holds(old step, node)
  }

  claim if every node: Node<T> { (old self).handles_to(node) >= step_holds(old step, node) } {
    @is_all_or_nothing(old step, succeeds, old self)
      and (fails or (old self).takes_adds_out_alone(old step, 0))
  }

  spec is_held = every made in old step { (old self).holds_all_of(made) }
  var nodes = List<Node<T>>()
  for at in reverse 0..step.size {
    invariant @is_partway(step, at, old step, old self)

    // No add that has had its turn took another node along.
    invariant if is_held { (old self).takes_adds_out_alone(old step, at) }

    spec (before_turn, turning) = (self, step[at])
    @take_turn(edit step[at]) catch e {
      @put_back(edit step, at + 1, proof_only((old step)[..]), proof_only(old self))
      fail e
    }

    proof if is_held {
      @turns_forward(before_turn, old self, old step, at, turning, step[at])
    }

    nodes.push(step[at].handle.node)
  }

  step.reverse()
  nodes
}

// Gives an edit its turn in an undo or a redo, which is refused if the edit is out of date.
inline fn Forest.take_turn(edit self, edit made: Edit<T>) fails OutOfDate<T> {
  claim @adds_handles(old self, made.handle.node, 0) and made.holds_like(old made)
  claim if fails { identical(self, old self) and made.is_like(old made) }
  claim if succeeds and (old self).holds_all_of(old made) { @has_turned(old made, made, old self) }
  claim if succeeds and (old made).is_add() { (old self).is_childless(made.handle.node) }

  node = made.handle.node
  if edit made.change is :moved(move) {
    if not @is_as_left_by(move, node) { fail OutOfDate { node } }
    move.to.follows = @previous_sibling(node)  // This is for the way back.
  }

  @reverse_edit(edit made)
}

// Whether a node still has the parent that a move gave it. An add also left it with no children,
// and any that it has now would be lost along with it.
fn Forest.is_as_left_by(self, move: Move<T>, node: Node<T>) -> Bool {
  @parent(node) == move.to.parent?.node and (move.kind != :add or @first_child(node) is none)
}

// Puts back the edits of a refused step that have had their turns, which are those from `first` on.
// This isn't another turn, so they keep the siblings that they had noted.
inline fn Forest.put_back(
  edit self,
  edit step: Step<T>,
  first: Int,
  original: ProofOnly<[Edit<T>]>,
  before: ProofOnly<Forest<T>>,
) {
  spec is_held = every made in original { before.holds_all_of(made) }

  proved require 0 <= first <= step.size and @is_partway(step, first, original, before)
  claim @is_partway(step, step.size, original, before)

  for at in first..step.size {
    invariant @is_partway(step, at, original, before)

    spec (middle, opposite) = (self, step[at])
    prove if is_held { @holds_all_of(opposite) and @is_up_to_date(opposite) }
    @reverse_edit(edit step[at]) catch _ { panic("a node can go back to where it has just been") }
    proof if is_held {
      @turns_back(middle, before, original, at, opposite, step[at])
    }
  }
}

// Reverses an edit, and turns it into its opposite. It only fails if that would make a cycle.
fn Forest.reverse_edit(edit self, edit made: Edit<T>) fails OutOfDate<T> {
  claim @adds_handles(old self, made.handle.node, 0) and made.holds_like(old made)
  claim if fails { identical(self, old self) and identical(made, old made) }
  claim if succeeds { made.starts_at_end_of(old made) }
  claim if succeeds and (old self).holds_all_of(old made) and (old self).is_up_to_date(old made) {
    @has_turned(old made, made, old self)
  }

  node = made.handle.node
  match edit made.change {
    :replaced(value) => @swap_value(node, edit value)
    :moved(move) => {
      @move(node, @place_for(move.from)) catch e {
        if e != :cycle { panic("{e}") }
        fail OutOfDate { node }
      }

      swap(edit move.from, edit move.to)
      move.kind = opposite_kind(move.kind)
    }
  }
}

fn Forest.swap_value(edit self, node: Node<T>, edit value: T) {
  claim @condemns_nothing(old self) and @keeps_parents(old self, none)
  claim @adds_handles(old self, node, 0)
  claim identical(@value_of(node), some(old value))
  claim identical(some(value), (old self).value_of(node))
  claim every other: Node<T> {
    other == node or identical(@value_of(other), (old self).value_of(other))
  }

  edit current = @get(node) else panic("the node is alive")
  swap(edit current, edit value)
}
