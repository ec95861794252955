// Runs a diagram editor's working day in one forest, and prints how long each part takes. An
// argument gives the number of days.
//
// Every answer goes into a checksum. The first day's has to be the recorded one, so that a change
// for speed can't alter an answer unnoticed.

import random
import treecount { Abandoned, Forest, Handle, Node, Place }

const first_checksum: u64 = 6_653_076_247_329_664_691

const district_count = 10
const district_size = 100_000
const drawing_count = 1000
const selection_count = 10_000
const clipboard_size = 50
const edit_count = 5_000_000
const edits_per_redraw = 100
const nodes_per_redraw = 500

// Parts are the small things that most edits are about, and the rest is the trunk that they're on.
type Kind = document | district | layer | station | pipe | part

data Shape { kind: Kind, label: u32 }

type Id = Node<Shape>

// A branch that was cut and held, and the parent that it will go back to.
type Clipping { handle: Handle<Shape>, parent: Id }

type Editor {
  forest: Forest<Shape>,
  rng: random.Rng,
  documents: List<Handle<Shape>> = [],
  selections: List<Handle<Shape>> = [],
  clipboard: List<Clipping> = [],
  districts: List<Id> = [],
  // Every node that may be alive. One that isn't is removed when it's picked.
  known: List<Id> = [],
  next_label: u32 = 0,
  checksum: u64 = 0,
  cycles: Int = 0,
  drawn: Int = 0,
  drawn_while_waiting: Int = 0,
}

fn Editor.note(edit self, answer: Int) { @checksum = @checksum *% 31 +% u64(answer) }

fn Editor.note_report(edit self, report: Abandoned<Shape>?) { @note(report?.size else 0) }

fn Editor.new_shape(edit self, kind: Kind) -> Shape {
  @next_label += 1
  Shape { kind, label: @next_label }
}

fn Editor.add(edit self, kind: Kind, place: Place<Shape>) -> Id {
  node = @forest.add(@new_shape(kind), place) catch e { panic("{e}") }
  @known.push(node)
  node
}

fn Editor.hold(edit self, node: Id) -> Handle<Shape> {
  @forest.hold(node) else panic("the node was just seen to be alive")
}

fn Editor.release(edit self, take handle: Handle<Shape>) { @note_report(@forest.release(handle)) }

// Opening and closing

fn Editor.open_document(edit self) -> Id {
  handle = @forest.plant(@new_shape(:document))
  root = handle.node
  @documents.push(handle)
  @known.push(root)
  root
}

// Adds `count` parts below a node, in bushy branches.
fn Editor.open_parts(edit self, parent: Id, count: Int) {
  var left = count
  while left > 0 {
    size = 1 + @rng.below(min(left, 1 + count / 3))

    // allow(may-not-terminate): each branch is at most a third of its parent's.
    @open_parts(@add(:part, :last_in(parent)), size - 1)
    left -= size
  }
}

// Adds a run of pipe, in which every fourth length has a fitting.
fn Editor.open_run(edit self, district: Id, size: Int) {
  end = @known.size + size
  var pipe = district
  while @known.size < end {
    pipe = @add(:pipe, :last_in(pipe))
    if @known.size < end and @rng.below(4) == 0 { _ = @add(:part, :last_in(pipe)) }
  }
}

fn Editor.open_district(edit self, network: Id, has_layer: Bool) {
  end = @known.size + district_size
  district = @add(:district, :last_in(network))
  @districts.push(district)
  if has_layer {
    layer = @add(:layer, :last_in(district))
    for _ in 0..@rng.between(20_000, 50_000) { _ = @add(:part, :last_in(layer)) }
  }

  while @known.size < end {
    left = end - @known.size
    if @rng.below(20) == 0 {
      @open_run(district, min(left, @rng.between(2000, 8000)))
    } else {
      @open_parts(@add(:station, :last_in(district)), min(left - 1, @rng.between(50, 600)))
    }
  }
}

fn Editor.open(edit self) {
  network = @open_document()
  for number in 0..district_count { @open_district(network, number % 3 == 0) }
  for _ in 0..drawing_count { @open_parts(@open_document(), @rng.between(9, 999)) }
  for _ in 0..selection_count { @selections.push(@hold(@anywhere())) }
}

fn Editor.close(edit self) {
  while @clipboard.pop() is some(clipping) { @paste(clipping) }
  while @selections.pop() is some(handle) { @release(handle) }
  while @documents.pop() is some(handle) { @release(handle) }
  @note(@forest.free(@forest.condemned_count))
  if @forest.live_count + @forest.condemned_count > 0 { panic("nodes were left over") }
  @districts.clear()
  @known.clear()
}

// Choosing nodes

fn Editor.anywhere(edit self) -> Id {
  loop {
    at = @rng.below(@known.size)
    if @forest.is_alive(@known[at]) { return @known[at] }
    _ = @known.swap_remove(at)
  }
}

fn Editor.neighbor(edit self, node: Id) -> Id {
  found = match @rng.below(4) {
    0 => @forest.parent(node)
    1 => @forest.first_child(node)
    2 => @forest.previous_sibling(node)
    else => @forest.next_sibling(node)
  }

  found else @forest.parent(node) else node
}

// Picks where the next edit goes, given the last one.
fn Editor.next_node(edit self, last: Id) -> Id {
  if @rng.below(10) == 0 or not @forest.is_alive(last) { @anywhere() } else { @neighbor(last) }
}

fn Editor.kind(self, node: Id) -> Kind? { @forest.get(node)?.kind }

// Looks a little way down from the trunk for a part, whose branch is likely to be small.
fn Editor.part_below(self, start: Id) -> Id? {
  var node = start
  for _ in 0..16 {
    if @kind(node) == :part { return node }
    child = try @forest.first_child(node)
    last = try @forest.last_child(node)
    node = if child != last and @kind(last) == :part { last } else { child }
  }

  none
}

fn Editor.place_at(edit self, node: Id) -> Place<Shape> {
  match @rng.below(4) {
    0 => :first_in(node)
    1 if @forest.parent(node) is not none => :before(node)
    2 if @forest.parent(node) is not none => :after(node)
    else => :last_in(node)
  }
}

// Editing. Each of these returns the node that the editor is at afterward.

fn Editor.select(edit self, node: Id) -> Id {
  handle = @hold(node)
  @release(replace(edit @selections[@rng.below(selection_count)], handle))
  node
}

fn Editor.graft(edit self, node: Id, place: Place<Shape>) {
  report = @forest.graft(node, place) catch e {
    @cycles += Int(e == :cycle)
    return @note(1 + Int(e))
  }

  @note_report(report)
}

fn Editor.move(edit self, node: Id) -> Id {
  if @rng.below(5000) == 0 {
    district = @districts[@rng.below(@districts.size)]
    @graft(district, :last_in(@documents[@rng.below(2)].node))
    return node
  }

  part = @part_below(node) else return node
  target = @next_node(@neighbor(@forest.parent(part) else part))
  @graft(part, @place_at(target))
  part
}

fn Editor.cut(edit self, node: Id) {
  @note_report(@forest.cut(node) catch e { panic("{e}") })
}

// Now and then a whole district is deleted, along with the selections in it.
fn Editor.delete_district(edit self) {
  district = @districts.swap_remove(@rng.below(@districts.size))
  for at in 0..selection_count {
    if @forest.contains(district, @selections[at].node) {
      handle = @hold(@documents[0].node)
      @release(replace(edit @selections[at], handle))
    }
  }

  while @clipboard.pop() is some(clipping) { @paste(clipping) }
  if @forest.is_alive(district) { @cut(district) }
}

fn Editor.delete(edit self, node: Id) -> Id {
  if @rng.below(125_000) == 0 and @districts.size > district_count / 2 {
    @delete_district()
    return node
  }

  part = @part_below(node) else return node
  parent = @forest.parent(part) else return node
  rest = @forest.next_sibling(part) else parent
  @cut(part)
  rest
}

fn Editor.clip(edit self, node: Id) -> Id {
  branch = match @rng.below(5000) {
    0 => @districts[@rng.below(@districts.size)]
    1..=250 => node
    else => @part_below(node) else return node
  }

  parent = @forest.parent(branch) else return node
  rest = @forest.next_sibling(branch) else parent
  clipping = Clipping { handle: @hold(branch), parent }
  @cut(branch)
  if @clipboard.size < clipboard_size {
    @clipboard.push(clipping)
  } else {
    @paste(replace(edit @clipboard[@rng.below(clipboard_size)], clipping))
  }

  rest
}

// If the old parent is gone, the branch goes at the end of the network.
fn Editor.paste(edit self, take clipping: Clipping) {
  Clipping { handle, parent } = take clipping
  @graft(handle.node, :last_in(if @forest.is_alive(parent) { parent } else { @documents[0].node }))
  @release(handle)
}

// Reads the nodes that follow a node's parent in document order, and the ancestors on the way.
fn Editor.redraw(edit self, cursor: Id) {
  var node = @forest.parent(cursor) else cursor
  var sum = 0, count = 0, depth = 0, is_new = true
  while count < nodes_per_redraw {
    if is_new or depth < 0 {
      sum += @forest.get(node)?.label else 0
      count += 1
      depth = max(depth, 0)
    }

    if is_new and @forest.first_child(node) is some(child) {
      (node, depth) = (child, depth + 1)
    } else if @forest.next_sibling(node) is some(sibling) {
      (node, is_new) = (sibling, true)
    } else {
      node = @forest.parent(node) else break
      (depth, is_new) = (depth - 1, false)
    }
  }

  @note(sum)
  @drawn += count
  if @forest.condemned_count > 0 { @drawn_while_waiting += count }
}

// Returns how much of the time went on redrawing.
fn Editor.work(edit self) -> Duration {
  var cursor = @anywhere(), redrawing = 0s
  for _ in 0..edit_count / edits_per_redraw {
    for _ in 0..edits_per_redraw {
      node = @next_node(cursor)
      cursor = match @rng.below(200) {
        0..=79 => @select(node)
        80..=129 => @add(:part, @place_at(node))
        130..=169 => @move(node)
        170..=184 => @delete(node)
        else => @clip(node)
      }
    }

    start = Clock.monotonic()
    @redraw(cursor)
    redrawing += Clock.monotonic() - start
  }

  @note(@forest.live_count)
  redrawing
}

fn Editor.run_day(edit self) {
  start = Clock.monotonic()
  @open()
  opened = Clock.monotonic()
  redrawing = @work()
  worked = Clock.monotonic()
  live = @forest.live_count
  @close()
  closed = Clock.monotonic()

  times = [opened - start, worked - opened - redrawing, redrawing, closed - worked, closed - start]
  [open, edits, redraws, close, all] = times.map(time => time.ms()) else panic("there are five")
  Log.line("open {open}, edit {edits}, redraw {redraws}, close {close}: {all} ms")
  Console.print("{live} nodes at the end, checksum {@checksum}")
}

fn main() -> u8 {
  days = if Env.args().first() is some(arg) { arg.to_int() else 0 } else { 1 }
  if days < 1 {
    Log.line("the number of days must be at least 1")
    return 2
  }

  var editor = Editor { forest: Forest.new(), rng: random.new(1) }
  for day in 0..days {
    editor.run_day()
    if day == 0 and editor.checksum != first_checksum { panic("the answers have changed") }
  }

  Console.print("{editor.cycles} grafts were cycles")
  Console.print("{editor.drawn} nodes were drawn, {editor.drawn_while_waiting} while some waited")
  Editor { documents, selections, clipboard, .. } = take editor
  documents.drop_empty()
  selections.drop_empty()
  clipboard.drop_empty()
  0
}
