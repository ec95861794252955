// Compares a forest's own calls with the plain model.

import random
import ./model { Where }
import ./pair { Few, ForestCall, Pair }

test "a forest agrees with the plain collector" (batch: Few, calls: List<ForestCall>) {
  var pair = Pair.new(batch)
  for call in calls {
    pair.call_directly(call)
    pair.check()
  }

  pair.finish()
}

test "a forest and the model agree on trees that span many chunks" {
  var rng = random.new(each(0..6)), pair = Pair.new(each(0, 1, 64))
  for n in 0..900 {
    // Recent nodes are picked as anchors, which makes the tree deep and its branches large.
    pair.call_directly(
      :add(Where.all[rng.below(4)], u16(max(pair.nodes.size - 1 - rng.below(12), 0)))
    )
    if n % 60 == 0 { pair.call_directly(:hold(pair.random_node(edit rng))) }
  }

  for n in 0..600 {
    pair.call_directly(pair.random_forest_call(edit rng))
    if n % 20 == 0 { pair.check() }
  }

  pair.finish()
}

test "a forest and the model agree on an editor's day, with a run of pipe, a layer and stations" {
  var rng = random.new(each(0..3)), pair = Pair.new(64)
  var pipe = 0
  for _ in 0..300 { pipe = pair.append(pipe) }
  layer = pair.append(0)
  for _ in 0..300 { _ = pair.append(layer) }
  for _ in 0..10 {
    station = pair.append(0)
    for size in 1..30 { _ = pair.append(station + rng.below(size)) }
  }

  var cursor = 0
  for n in 0..1500 {
    cursor = if rng.below(10) == 0 {
      pair.random_node(edit rng)
    } else {
      (cursor + rng.between(-3, 3)).clamp(0, pair.nodes.size - 1)
    }

    (node, how) = (u16(cursor), Where.all[rng.below(4)])
    pair.call_directly(match rng.below(20) {
      0..=3 => :hold(node)
      4..=6 if pair.handles.size > 1 => :release(u16(1 + rng.below(pair.handles.size - 1)))
      7..=11 => :add(how, node)
      12..=16 => :graft(node, how, u16(max(cursor + rng.between(-40, 40), 0)))
      else => :cut(node)
    })

    if n % 100 == 0 { pair.check() }
  }

  pair.finish()
}

test "a forest and the model agree on every swap in two trees, wherever the handles are" {
  var pair = Pair.with_two_trees(each(0, 2), each(0, 7), each(8, 11))
  pair.call_directly(:swap(u16(each(0..12)), u16(each(0..12))))
  pair.check()
  pair.finish()
}
