// A plain collector, written from the spec. It counts nothing, and finds what's alive by walking
// every tree from its held nodes. Its nodes are numbered in the order that they were made.

pub type Where = first_in | last_in | before | after
pub type Objection = gone | cycle | beside_root | out_of_date(Int)

pub data ModelNode {
  value: Int,
  parent: Int? = none,
  children: List<Int> = [],
  is_alive: Bool = true,
}

// `held` has an entry for each handle, and `unfreed` has the condemned nodes that are still to go.
pub data Model {
  batch: Size,
  nodes: List<ModelNode> = [],
  held: List<Int> = [],
  unfreed: List<Int> = [],
  // Whether the current call has added a node or condemned a tree.
  owes_batch: Bool = false,
  histories: List<ModelHistory> = [],
}

pub fn Model.root(self, node: Int) -> Int {
  var root = node
  while @nodes[root].parent is some(parent) { root = parent }
  root
}

// Lists a node and its descendants in document order.
pub fn Model.branch(self, node: Int) -> List<Int> {
  var found = List<Int>(), stack: List<Int> = [node]
  while stack.pop() is some(next) {
    found.push(next)
    for child in reverse @nodes[next].children { stack.push(child) }
  }

  found
}

pub fn Model.free(edit self, limit: Size) -> List<Int> {
  freed = copy @unfreed.first_items(limit)
  @unfreed.remove_range(0, freed.size)
  freed
}

// Lists a node once for each handle to it, and for each reason that a history has to hold it.
pub fn Model.holds(self) -> List<Int> {
  var holds = copy @held
  for history in @histories {
    for made in (history.done + history.undone).flat_map(step => step) {
      holds.push(made.node)
      for parent in [made.before.parent, made.after.parent] {
        if parent is some(node) { holds.push(node) }
      }
    }
  }

  holds
}

// The roots of the live trees that have no held node.
pub fn Model.abandoned(self) -> List<Int> {
  kept = Set.of(@holds().map(node => @root(node)))
  var roots = List<Int>()
  for id, node in @nodes {
    if node.is_alive and node.parent is none and not kept.has(id) { roots.push(id) }
  }

  roots
}

// Condemns some trees, in this order, and frees the call's one batch if it owes one.
pub fn Model.end_call(edit self, roots: [Int]) {
  for root in roots {
    for node in @branch(root) { @nodes[node].is_alive = false }
    @unfreed.append(@branch(root))
  }

  if @owes_batch or roots.size > 0 { _ = @free(@batch) }
  @owes_batch = false
}

pub fn Model.plant(edit self) {
  @held.push(@nodes.size)
  @nodes.push(ModelNode { value: @nodes.size })
  @owes_batch = true
}

pub fn Model.add(edit self, how: Where, anchor: Int) -> Objection? {
  if @objection_to_place(how, anchor) is some(objection) { return objection }
  @nodes.push(ModelNode { value: @nodes.size })
  @owes_batch = true
  @put(@nodes.size - 1, how, anchor)
  none
}

pub fn Model.cut(edit self, node: Int) -> Objection? {
  if not @nodes[node].is_alive { return :gone }
  if @nodes[node].parent is some(parent) { @nodes[parent].children.retain(child => child != node) }
  @nodes[node].parent = none
  none
}

pub fn Model.graft(edit self, node: Int, how: Where, anchor: Int) -> Objection? {
  if not @nodes[node].is_alive { return :gone }
  if @objection_to_place(how, anchor) is some(objection) { return objection }
  if @branch(node).has(@parent_at(how, anchor)) { return :cycle }
  if anchor == node { return none }
  _ = @cut(node)
  @put(node, how, anchor)
  none
}

// It exchanges two entries in the lists of children, so neighbors are no special case.
pub fn Model.swap(edit self, first: Int, second: Int) -> Objection? {
  if not (@nodes[first].is_alive and @nodes[second].is_alive) { return :gone }
  first_parent = @nodes[first].parent else return :beside_root
  second_parent = @nodes[second].parent else return :beside_root
  if @branch(first).has(second_parent) or @branch(second).has(first_parent) { return :cycle }
  first_at = @nodes[first_parent].children.find(first) else panic("a parent lists its child")
  second_at = @nodes[second_parent].children.find(second) else panic("a parent lists its child")
  @nodes[first_parent].children[first_at] = second
  @nodes[second_parent].children[second_at] = first
  @nodes[first].parent = second_parent
  @nodes[second].parent = first_parent
  none
}

fn Model.objection_to_place(self, how: Where, anchor: Int) -> Objection? {
  if not @nodes[anchor].is_alive { return :gone }
  if how is :before | :after and @nodes[anchor].parent is none { return :beside_root }
  none
}

fn Model.parent_at(self, how: Where, anchor: Int) -> Int {
  if how is :first_in | :last_in { return anchor }
  @nodes[anchor].parent else panic("the place was checked")
}

fn Model.put(edit self, node: Int, how: Where, anchor: Int) {
  parent = @parent_at(how, anchor)
  @nodes[node].parent = parent
  edit children = @nodes[parent].children
  at = match how {
    :first_in => 0
    :last_in => children.size
    :before => children.find(anchor) else panic("a parent lists its child")
    :after => 1 + (children.find(anchor) else panic("a parent lists its child"))
  }

  children.insert(at, node)
}

// Histories, as README.md describes them. An undo or a redo is tried on a copy of the model, which
// is thrown away if it's refused.

pub data Spot { parent: Int? = none, follows: Int? = none }

// Only a replacement has a value, and it has no parents.
pub data ModelEdit {
  node: Int,
  before: Spot = Spot {},
  after: Spot = Spot {},
  value: Int? = none,
  is_add: Bool = false,
}

// Each step has its edits in the order that they were made.
pub data ModelHistory {
  limit: Int,
  done: List<List<ModelEdit>> = [],
  undone: List<List<ModelEdit>> = [],
  is_in_step: Bool = false,
}

pub fn Model.spot(self, node: Int) -> Spot {
  parent = @nodes[node].parent else return Spot {}
  children = @nodes[parent].children
  at = children.find(node) else panic("a parent lists its child")
  Spot { parent, follows: children.get(at - 1) }
}

// Records the add of the newest node.
pub fn Model.record_add(edit self, history: Int) {
  node = @nodes.size - 1
  @histories[history].record(ModelEdit { node, after: @spot(node), is_add: true })
}

// Records a cut or a graft that has just been tried, if it moved its node.
pub fn Model.record_move(edit self, history: Int, node: Int, before: Spot) {
  after = @spot(node)
  if after != before {
    @histories[history].record(ModelEdit { node, before, after })
  }
}

// A swap is a graft of each node. The first has already left by the time that the second does.
pub fn Model.swap_and_record(edit self, history: Int, first: Int, second: Int) -> Objection? {
  var without_first = copy self
  _ = without_first.cut(first)
  departures = [(first, @spot(first)), (second, without_first.spot(second))]
  if @swap(first, second) is some(objection) { return objection }
  if first == second { return none }
  for (node, before) in departures {
    @histories[history].record(ModelEdit { node, before, after: @spot(node) })
  }

  none
}

pub fn Model.replace(edit self, history: Int, node: Int, value: Int) -> Objection? {
  if not @nodes[node].is_alive { return :gone }
  @histories[history].record(ModelEdit { node, value: @nodes[node].value })
  @nodes[node].value = value
  none
}

fn ModelHistory.record(edit self, made: ModelEdit) {
  if not @is_in_step {
    @undone = []
    @done.push([])
    if @done.size > @limit { _ = @done.remove(0) }
  }

  @is_in_step = true
  @done[@done.size - 1].push(made)
}

pub fn ModelHistory.skip(edit self) {
  _ = @done.pop()
  @is_in_step = false
}

// These two return the step's nodes, or none if there's no step.
pub fn Model.undo(edit self, history: Int) -> List<Int>? fails Objection {
  var trial = copy self
  var step = try trial.histories[history].done.pop()
  for at in reverse 0..step.size {
    edit made = step[at]
    if made.is_add and not trial.nodes[made.node].children.is_empty() {
      fail :out_of_date(made.node)
    }

    trial.take_turn(made.node, edit made.value, edit made.after, made.before)
  }

  trial.histories[history].undone.push(step)
  trial.histories[history].is_in_step = false
  self = trial
  step.map(made => made.node).reversed()
}

pub fn Model.redo(edit self, history: Int) -> List<Int>? fails Objection {
  var trial = copy self
  var step = try trial.histories[history].undone.pop()
  for edit made in step {
    trial.take_turn(made.node, edit made.value, edit made.before, made.after)
  }

  trial.histories[history].done.push(step)
  self = trial
  step.map(made => made.node)
}

fn Model.take_turn(edit self, node: Int, edit kept: Int?, edit from: Spot, to: Spot)
    fails Objection {
  if edit kept is some(value) { return swap(edit value, edit @nodes[node].value) }
  if @nodes[node].parent != from.parent { fail :out_of_date(node) }
  if to.parent is some(parent) and @branch(node).has(parent) { fail :out_of_date(node) }
  from = @spot(node)
  _ = @cut(node)
  parent = to.parent else return
  if to.follows is some(sibling) and @nodes[parent].children.has(sibling) {
    @put(node, :after, sibling)
  } else {
    @put(node, :first_in, parent)
  }
}
