// A plain collector, written from the spec. It counts nothing, and finds what's alive by walking
// every tree from its held nodes. Its nodes are numbered in the order that they were made.

pub type Where = first_in | last_in | before | after
pub type Objection = gone | cycle | beside_root

pub data ModelNode { parent: Int? = none, children: List<Int> = [], is_alive: Bool = true }

// `held` has an entry for each handle, and `unfreed` has the condemned nodes that are still to go.
pub data Model {
  batch: Size,
  nodes: List<ModelNode> = [],
  held: List<Int> = [],
  unfreed: List<Int> = [],
}

pub fn Model.root(self, node: Int) -> Int {
  var root = node
  while @nodes[root].parent is some(parent) { root = parent }
  root
}

// Lists a node and its descendants in document order.
pub fn Model.branch(self, node: Int) -> List<Int> {
  var found = List<Int>(), stack: List<Int> = [node]
  while stack.pop() is some(next) {
    found.push(next)
    for child in reverse @nodes[next].children { stack.push(child) }
  }

  found
}

pub fn Model.free(edit self, limit: Size) -> List<Int> {
  freed = copy @unfreed.first_items(limit)
  @unfreed.remove_range(0, freed.size)
  freed
}

// Condemns each live tree that has no held node, and returns their roots.
pub fn Model.sweep(edit self) -> List<Int> {
  kept = Set.of(@held.map(node => @root(node)))
  var roots = List<Int>()
  for id, node in @nodes {
    if node.is_alive and node.parent is none and not kept.has(id) { roots.push(id) }
  }

  for root in roots {
    for node in @branch(root) { @nodes[node].is_alive = false }
    @unfreed.append(@branch(root))
    _ = @free(@batch)
  }

  roots
}

pub fn Model.plant(edit self) {
  @held.push(@nodes.size)
  @nodes.push(ModelNode {})
  _ = @free(@batch)
}

pub fn Model.add(edit self, how: Where, anchor: Int) -> Objection? {
  if @objection_to_place(how, anchor) is some(objection) { return objection }
  @nodes.push(ModelNode {})
  _ = @free(@batch)
  @put(@nodes.size - 1, how, anchor)
  none
}

pub fn Model.cut(edit self, node: Int) -> Objection? {
  if not @nodes[node].is_alive { return :gone }
  if @nodes[node].parent is some(parent) { @nodes[parent].children.retain(child => child != node) }
  @nodes[node].parent = none
  none
}

pub fn Model.graft(edit self, node: Int, how: Where, anchor: Int) -> Objection? {
  if not @nodes[node].is_alive { return :gone }
  if @objection_to_place(how, anchor) is some(objection) { return objection }
  if @branch(node).has(@parent_at(how, anchor)) { return :cycle }
  if anchor == node { return none }
  _ = @cut(node)
  @put(node, how, anchor)
  none
}

fn Model.objection_to_place(self, how: Where, anchor: Int) -> Objection? {
  if not @nodes[anchor].is_alive { return :gone }
  if how is :before | :after and @nodes[anchor].parent is none { return :beside_root }
  none
}

fn Model.parent_at(self, how: Where, anchor: Int) -> Int {
  if how is :first_in | :last_in { return anchor }
  @nodes[anchor].parent else panic("the place was checked")
}

fn Model.put(edit self, node: Int, how: Where, anchor: Int) {
  parent = @parent_at(how, anchor)
  @nodes[node].parent = parent
  edit children = @nodes[parent].children
  at = match how {
    :first_in => 0
    :last_in => children.size
    :before => children.find(anchor) else panic("a parent lists its child")
    :after => 1 + (children.find(anchor) else panic("a parent lists its child"))
  }

  children.insert(at, node)
}
