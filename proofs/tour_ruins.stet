// The tour that's being dismantled. It has left the shape, and keeps only what `remove_first`
// needs.

part of tours

// `places` has the position of each token that remains, or -1. `next` is the first of their nodes,
// and `chunk` is one of the tour's chunks.
internal spec data Ruin {
  tour: Int = -1,
  chunk: Int = 0,
  next: Index? = none,
  places: List<Int> = [],
}

spec fn Ruin.place(self, token: Int) -> Int { @places.get(token) else -1 }

internal spec fn Ruin.has(self, node: Int) -> Bool { @place(2 * node) >= 0 }

spec fn Shape.ruin_of(self, root: Index, chunk: Int) -> Ruin {
  places = @spots.map(spot => if spot.tour == @tour(root) { spot.start.tokens } else { -1 })
  Ruin { tour: @tour(root), chunk, next: root, places }
}

spec fn Ruin.without(self, node: Int, next: Index?) -> Ruin {
  Ruin { ..self, next, places: with_entry(with_entry(@places, 2 * node, -1), 2 * node + 1, -1) }
}

spec fn Ruin.is_sound(self) -> Bool {
  (if @next is some(first) { @has(first) } else { true })
    and @is_in_order()
    and every token, place in @places { place < 0 or @has_whole(token / 2) }
}

// Whether both of a node's tokens remain, and it's not before the first.
spec fn Ruin.has_whole(self, node: Int) -> Bool {
  first = @next else return false
  @tour >= 0 and 0 <= @place(2 * first) <= @place(2 * node) < @place(2 * node + 1)
}

spec fn Ruin.is_in_order(self) -> Bool {
  opaque

  every a, one in @places {
    every b, other in @places { a == b or one < 0 or one != other }
  }
}

// Whether `next` is the token that remains after a place, or some exit token if none does.
spec fn Ruin.leads_to(self, place: Int, next: Token) -> Bool {
  opaque

  (next % 2 == 1 or @place(next) > place)
    and every later in @places { later <= place or place < @place(next) <= later }
}

// An exit token's `previous` is still right, since a node is removed before its descendants.
spec fn Tours.remains_at(self, token: Int) -> Bool {
  (place, previous) = (@ruin.place(token), @previous_of(token))
  token < 2 * @visits.size
    and @shape.spot(token).tour < 0
    and @span_around(token).tour == @ruin.tour
    and @ruin.leads_to(place, @next_of(token))
    and (token % 2 == 0
      or (@ruin.place(previous) == place - 1
        and @ruin.place(2 * (previous / 2)) >= @ruin.place(token - 1)))
}

// Once the first node is gone, a token leads where it did, or else past that node's exit token.
proof fn Tours.leads_on(self, ruin: Ruin, first: Index, token: Int) {
  spec exit = 2 * first + 1
  spec before = @previous_of(exit)

  require @has_sound_ruin(), @ruin.next == first, @ruin.place(token) >= 0, token != exit
  require ruin.places == @ruin.without(first, none).places

  claim ruin.leads_to(@ruin.place(token), @next_of(if token == before { exit } else { token }))

  unfold @has_sound_ruin()
}

proof fn Ruin.stays_sound(self, first: Index, next: Token) {
  spec after = @without(first, entered(next))

  require @is_sound(), @next == first, after.leads_to(@place(2 * first), next)

  claim after.is_sound()

  prove @has_whole(first)
}

spec fn Tours.has_sound_ruin(self) -> Bool {
  opaque

  @ruin.is_sound()
    and @chunks.layout.total(@ruin.tour).handles == 0
    and (@ruin.tour < 0 or @chunks.layout.span(@ruin.chunk).tour == @ruin.tour)
    and every token, place in @ruin.places { place < 0 or @remains_at(token) }
}

proof fn Tours.stays_valid(self, before: Tours<P, capacity, width>) {
  require before.is_valid(), @is_sound(), @keeps_the_rest(before)
  require every node in 0..@visits.size {
    not @shape.has(node) or not @ruin.has(node) or before.shape.has(node)
  }

  claim @is_valid()

  prove every token, place in @ruin.places { place < 0 or @remains_at(token) }
}

proof fn Tours.is_ruined(self, node: Int) {
  require @is_valid(), @ruin.has(node)
  claim @ruin.tour >= 0 and @span_around(2 * node).tour == @ruin.tour and not @shape.has(node)
  claim @chunks.layout.total(@ruin.tour).handles == 0
  claim @ruin.next is not none and 0 <= node < @shape.size()
}

proof fn Tours.ruins_soundly(self, was: Tours<P, capacity, width>, root: Index) {
  spec tour = was.shape.tour(root)

  require was.is_valid(), was.shape.is_root(root), not was.shape.is_kept(root), was.ruin.tour < 0
  require identical(self, Tours { ..was, shape: @shape, ruin: @ruin })
  require @shape == was.shape.without(tour),
    @ruin == was.shape.ruin_of(root, was.label_of(2 * root))

  claim @is_valid()
  claim every node in 0..@shape.size() { @shape.handles(node) == was.shape.handles(node) }

  was.has_right_totals(root)
  was.knows_its_chunk(2 * root, no_empty_chunk)
  was.shape.shrinks_soundly(tour)
  was.shape.splits_no_node(root)
  prove every node in 0..@visits.size { @has_right_record(node) }

  prove every token, spot in @shape.spots { spot.tour < 0 or @is_linked_at(token) } by {
    prove was.is_linked_at(token)
  }

  prove @is_labeled(@chunks.layout, -1)
  prove @ruin.is_in_order()

  prove @ruin.is_sound()
  prove every token, place in @ruin.places { place < 0 or @remains_at(token) } by {
    prove was.is_linked_at(token) and was.is_labeled_at(@chunks.layout, token)
    was.shape.splits_no_node(token / 2)
    prove @ruin.leads_to(place, @next_of(token))

    if token % 2 == 1 {
      previous = was.previous_of(token)
      prove was.shape.branch(token / 2).covers(was.shape.spot(previous))
      prove was.shape.contains(token / 2, previous / 2)
    }
  }
}

proof fn Tours.removes_soundly(self, was: Tours<P, capacity, width>, first: Index) {
  spec before = was.previous_of(2 * first + 1)

  require was.is_valid(), was.ruin.next == first
  require identical(self, Tours { ..was, visits: @visits, ruin: @ruin })
  require @visits.size == was.visits.size, @keeps_labels(was)
  require @ruin == was.ruin.without(first, entered(@next_of(2 * first)))
  require every node in 0..@visits.size {
    @visits[node].handles == was.visits[node].handles
      and @visits[node].parent == was.visits[node].parent
  }

  require every token in 0..2 * @visits.size {
    @next_of(token) == was.next_of(if token == before { 2 * first + 1 } else { token })
      and @previous_of(token) == was.previous_of(token)
  }

  claim @is_valid()
  claim every node: Int { @ruin.has(node) == (was.ruin.has(node) and node != first) }

  prove was.is_sound() and was.has_sound_ruin()
  prove was.ruin.has_whole(first)
  prove every token: Int {
    @ruin.place(token) == if token / 2 == first and token >= 0 { -1 } else { was.ruin.place(token) }
  }

  prove every token, spot in @shape.spots { spot.tour < 0 or @is_linked_at(token) } by {
    prove was.is_linked_at(token)
  }

  prove @is_sound()
  was.leads_on(@ruin, first, 2 * first)
  was.ruin.stays_sound(first, @next_of(2 * first))
  prove every token, place in @ruin.places { place < 0 or @remains_at(token) } by {
    was.leads_on(@ruin, first, token)
  }
}
