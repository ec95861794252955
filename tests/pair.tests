// A Forest and the plain model side by side. A Pair makes the same calls on both, and compares all
// that a user can see.

import random
import treecount { Abandoned, Forest, Handle, History, Node, OutOfDate, Place, Refusal, Tree }
import ./model { Model, ModelHistory, Objection, Where }

// A call's numbers pick among all the nodes that were ever made, or among the handles.
pub type ForestCall =
  | plant
  | add(Where, u16)
  | hold(u16)
  | release(u16)
  | cut(u16)
  | graft(u16, Where, u16)
  | swap(u16, u16)
  | free(Few)
  | free_next

pub type HistoryCall =
  | add(Where, u16)
  | cut(u16)
  | graft(u16, Where, u16)
  | swap(u16, u16)
  | replace(u16, Int)
  | end_step
  | undo
  | redo
  | skip
  | clear

// A call of the forest itself, or of one of its two histories.
pub type Call = direct(ForestCall) | first(HistoryCall) | second(HistoryCall)

pub type Few = Int where 0 <= it <= 3

// A node's first value is its number in the model.
pub data Pair {
  forest: Forest<Int>,
  model: Model,
  nodes: List<Node<Int>> = [],
  handles: List<Handle<Int>> = [],
  histories: List<History<Int>> = [],
}

pub fn Pair.new(batch: Size) -> Pair {
  var pair = Pair { forest: Forest.new(batch), model: Model { batch } }
  pair.call_directly(:plant)
  pair
}

// Builds two trees, and holds just one node of each. Every way that two nodes can lie is here.
pub fn Pair.with_two_trees(batch: Size, first_held: u16, second_held: u16) -> Pair {
  var pair = Pair.new(batch)
  for parent in [0, 0, 0, 0, 2, 2, 5] { _ = pair.append(parent) }
  pair.call_directly(:plant)
  for parent in [8, 8, 10] { _ = pair.append(parent) }
  for call in [ForestCall.hold(first_held), :hold(second_held), :release(1), :release(0)] {
    pair.call_directly(call)
  }

  pair
}

// Adds a node as the last child of another, and returns its number.
pub fn Pair.append(edit self, parent: Int) -> Int {
  @call_directly(:add(:last_in, u16(parent)))
  @nodes.size - 1
}

pub fn Pair.start_history(edit self, limit: Int) {
  @histories.push(History.new(@forest, limit))
  @model.histories.push(ModelHistory { limit })
}

// Releases every handle and closes every history, after which nothing may be left.
pub fn Pair.finish(take self) {
  while not @handles.is_empty() { @call_directly(:release(0)) }
  while @histories.pop() is some(history) {
    _ = @model.histories.pop()
    @end_call(history.close(edit @forest))
  }

  @check()
  while not @model.unfreed.is_empty() { @call_directly(:free_next) }
  expect @forest.live_count == 0 and @forest.free_next() is none
  Pair { handles, histories, .. } = take self
  handles.drop_empty()
  histories.drop_empty()
}

// Making calls

// Makes a call on both sides, and compares its refusal, its reports and the counts that it leaves.
// `check` compares the trees, which takes much longer.
pub fn Pair.call(edit self, call: Call) {
  var objection: Objection? = none, refusal: Objection? = none
  reports = match call {
    :direct(made) => if @run_directly(made, edit objection) is some(tree) { [tree] } else { [] }
    :first(made) => @run_in_history(0, made, edit objection)
    :second(made) => @run_in_history(1, made, edit objection)
  } catch e {
    refusal = match e {
      Refusal(reason) => as_objection(reason)
      OutOfDate { node } => :out_of_date(@nodes.find(node) else panic("the named node is unknown"))
    }

    []
  }

  expect refusal == objection
  @end_call(reports)
  for which, history in @histories {
    expect history.undo_count() == @model.histories[which].done.size
    expect history.redo_count() == @model.histories[which].undone.size
  }
}

pub fn Pair.call_and_check(edit self, call: Call) {
  @call(call)
  @check()
}

pub fn Pair.call_directly(edit self, call: ForestCall) { @call(:direct(call)) }

fn Pair.run_directly(edit self, call: ForestCall, edit objection: Objection?) -> Abandoned<Int>? {
  match call {
    :plant => {
      @model.plant()
      handle = @forest.plant(@nodes.size)
      @nodes.push(handle.node)
      @handles.push(handle)
    }
    :add(how, anchor) => {
      objection = @model.add(how, @pick(anchor))
      @nodes.push(@forest.add(@nodes.size, @place(how, @pick(anchor))))
    }
    :hold(node) => {
      if @model.nodes[@pick(node)].is_alive { @model.held.push(@pick(node)) }
      if take @forest.hold(@nodes[@pick(node)]) is some(handle) { @handles.push(handle) }
      expect @handles.size == @model.held.size
    }
    :release(handle) => if not @handles.is_empty() {
      at = Int(handle) % @handles.size
      _ = @model.held.swap_remove(at)
      return @forest.release(@handles.swap_remove(at))
    }
    :cut(node) => {
      objection = @model.cut(@pick(node))
      return @forest.cut(@nodes[@pick(node)])
    }
    :graft(node, how, anchor) => {
      objection = @model.graft(@pick(node), how, @pick(anchor))
      return @forest.graft(@nodes[@pick(node)], @place(how, @pick(anchor)))
    }
    :swap(first, second) => {
      objection = @model.swap(@pick(first), @pick(second))
      return @forest.swap(@nodes[@pick(first)], @nodes[@pick(second)])
    }
    :free(limit) => { expect @forest.free(limit) == @model.free(limit).size }
    :free_next => {
      expect @forest.free_next()
        == @model.free(1).first().map(id => (@nodes[id], @model.nodes[id].value))
    }
  }

  none
}

fn Pair.run_in_history(
  edit self,
  which: Int,
  call: HistoryCall,
  edit objection: Objection?,
) -> List<Abandoned<Int>> {
  match call {
    :add(how, anchor) => {
      objection = @model.add(how, @pick(anchor))
      if objection is none { @model.record_add(which) }
      place = @place(how, @pick(anchor))
      (node, reports) = @histories[which].add(edit @forest, @nodes.size, place)
      @nodes.push(node)
      return reports
    }
    :cut(number) => {
      node = @pick(number)
      before = @model.spot(node)
      objection = @model.cut(node)
      @model.record_move(which, node, before)
      return @histories[which].cut(edit @forest, @nodes[node])
    }
    :graft(number, how, anchor) => {
      (node, place) = (@pick(number), @place(how, @pick(anchor)))
      before = @model.spot(node)
      objection = @model.graft(node, how, @pick(anchor))
      @model.record_move(which, node, before)
      return @histories[which].graft(edit @forest, @nodes[node], place)
    }
    :swap(first_number, second_number) => {
      (first, second) = (@pick(first_number), @pick(second_number))
      objection = @model.swap_and_record(which, first, second)
      return @histories[which].swap(edit @forest, @nodes[first], @nodes[second])
    }
    :replace(number, value) => {
      node = @pick(number)
      objection = @model.replace(which, node, value)
      return @histories[which].replace(edit @forest, @nodes[node], value)
    }
    :end_step => {
      @model.histories[which].is_in_step = false
      @histories[which].end_step()
    }
    :undo | :redo => {
      ids = (if call == :undo { @model.undo(which) } else { @model.redo(which) }) catch e {
        objection = e
        none
      }

      edit history = @histories[which]
      nodes = if call == :undo { history.undo(edit @forest) } else { history.redo(edit @forest) }
      expect nodes == ids.map(step => step.map(id => @nodes[id]))
    }
    :skip => {
      @model.histories[which].skip()
      return @histories[which].skip(edit @forest)
    }
    :clear => {
      @model.histories[which] = ModelHistory { limit: @model.histories[which].limit }
      return @histories[which].clear(edit @forest)
    }
  }

  []
}

// The model takes the order of the reports from the forest, which then has to free them in it.
fn Pair.end_call(edit self, reports: List<Abandoned<Int>>) {
  roots = reports.map(tree => @nodes.find(tree.root) else panic("a report has an unknown root"))
  expect roots.sorted() == @model.abandoned()
  expect reports.map(tree => tree.size) == roots.map(root => @model.branch(root).size)
  @model.end_call(roots)
  expect @forest.condemned_count == @model.unfreed.size
  for handle in @handles {
    // Callers may write this pattern, so a Handle can't be given another field.
    Handle { node } = handle
    @check_path_to_root(node)
  }
}

fn Pair.pick(self, number: u16) -> Int { Int(number) % @nodes.size }

fn Pair.place(self, how: Where, anchor: Int) -> Place<Int> {
  match how {
    :first_in => :first_in(@nodes[anchor])
    :last_in => :last_in(@nodes[anchor])
    :before => :before(@nodes[anchor])
    :after => :after(@nodes[anchor])
  }
}

table as_objection(refusal: Refusal) -> Objection {
  :gone        => :gone
  :cycle       => :cycle
  :beside_root => :beside_root
}

// Comparing the trees

pub fn Pair.check(self) {
  expect @forest.live_count == @model.nodes.count(node => node.is_alive)
  for id, expected in @model.nodes {
    node = @nodes[id]
    expect @forest.is_alive(node) == expected.is_alive
    if not expected.is_alive {
      expect @forest.get(node) is none and @forest.tree_of(node) is none
      expect @forest.parent(node) is none and @forest.children(node).is_empty()
      expect @forest.first_child(node) is none and @forest.last_child(node) is none
      expect @forest.previous_sibling(node) is none and @forest.next_sibling(node) is none
      expect not @forest.contains(node, node)
      continue
    }

    children = expected.children.map(child => @nodes[child])
    expect @forest.get(node) == expected.value and @forest.children(node) == children
    expect @forest.parent(node) == expected.parent.map(parent => @nodes[parent])
    expect @forest.first_child(node) == children.first()
      and @forest.last_child(node) == children.last()
    for at, child in children {
      expect @forest.previous_sibling(child) == children.get(at - 1)
      expect @forest.next_sibling(child) == children.get(at + 1)
    }

    if expected.parent is none { @check_tree(id) }
  }
}

fn Pair.check_tree(self, id: Int) {
  root = @nodes[id]
  members = @model.branch(id)
  tree = Tree { root, size: members.size, handles: @model.holds().count(node => members.has(node)) }
  expect @forest.previous_sibling(root) is none and @forest.next_sibling(root) is none
  for member in members {
    expect @forest.tree_of(@nodes[member]) == tree and @forest.contains(root, @nodes[member])
    expect @forest.contains(@nodes[member], root) == (member == id)
  }
}

// Whatever the model says, the way up from a held node must end, and pass only nodes with values.
fn Pair.check_path_to_root(self, held: Node<Int>) {
  var node = held
  for _ in @nodes {
    expect @forest.get(node) is not none
    node = @forest.parent(node) else return
  }

  panic("a node is its own ancestor")
}

// Random calls

// Picks a node that's usually alive, so that a long run doesn't turn into refusals.
pub fn Pair.random_node(self, edit rng: random.Rng) -> u16 {
  var node = rng.below(@nodes.size)
  for _ in 0..4 {
    if not @model.nodes[node].is_alive { node = rng.below(@nodes.size) }
  }

  u16(node)
}

pub fn Pair.random_forest_call(self, edit rng: random.Rng) -> ForestCall {
  (node, anchor) = (@random_node(edit rng), @random_node(edit rng))
  how = Where.all[rng.below(4)]
  match rng.below(25) {
    0 => :plant
    1 => :hold(node)
    2 | 3 => :release(node)
    4 | 5 => :cut(node)
    6..=13 => :graft(node, how, anchor)
    14 => :free(rng.below(4))
    15 => :free_next
    16..=18 => :swap(node, anchor)
    else => :add(how, anchor)
  }
}

pub fn Pair.random_history_call(self, edit rng: random.Rng) -> HistoryCall {
  (node, anchor) = (@random_node(edit rng), @random_node(edit rng))
  how = Where.all[rng.below(4)]
  match rng.below(74) {
    0..=4 => :add(how, anchor)
    5..=8 => :cut(node)
    9..=22 => :graft(node, how, anchor)
    23..=26 => :replace(node, rng.below(1000))
    27..=33 => :end_step
    34..=46 => :undo
    47..=58 => :redo
    59..=68 => :swap(node, anchor)
    69..=72 => :skip
    else => :clear
  }
}
