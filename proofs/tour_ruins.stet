// The tour that's being dismantled. It has left the shape, and keeps only what `remove_first`
// needs.

part of tours

// `places` has the position of each token that remains, or -1. `next` is the first of their nodes,
// and `chunk` is one of the tour's chunks.
pub spec data Ruin { tour: Int = -1, chunk: Int = 0, next: Index? = none, places: List<Int> = [] }

spec fn Ruin.place(self, token: Int) -> Int { @places.get(token) else -1 }

pub spec fn Ruin.has(self, node: Int) -> Bool { @place(2 * node) >= 0 }

spec fn Ruin.is_sound(self) -> Bool {
  (every token, place in @places {
    place < 0
      or (@tour >= 0
        and 0 <= @place(token - token % 2) < @place(token - token % 2 + 1)
        and @next is some(first)
        and @place(2 * first) <= place)
  })
    and (if @next is some(first) { @has(first) } else { true })
    and every a, one in @places {
      every b, other in @places { a == b or one < 0 or one != other }
    }
}

// A remaining token leads to the next one that remains, or to some exit token if it's the last. An
// exit token still has the one before it.
spec fn Tours.remains_at(self, token: Int) -> Bool {
  (place, next, previous) = (@ruin.place(token), @next_of(token), @previous_of(token))
  token < 2 * @visits.size
    and @shape.spot(token).tour < 0
    and @span_around(token).tour == @ruin.tour
    and (next % 2 == 1 or @ruin.place(next) > place)
    and (token % 2 == 0
      or (@ruin.place(previous) == place - 1
        and @ruin.place(previous - previous % 2) >= @ruin.place(token - 1)))
    and every later in @ruin.places { later <= place or place < @ruin.place(next) <= later }
}

spec fn Tours.has_sound_ruin(self) -> Bool {
  opaque

  @ruin.is_sound()
    and @chunks.layout.total(@ruin.tour).handles == 0
    and (@ruin.tour < 0 or @chunks.layout.span(@ruin.chunk).tour == @ruin.tour)
    and every token, place in @ruin.places { place < 0 or @remains_at(token) }
}

proof fn Tours.stays_valid(self, before: Tours<P, capacity, width>) {
  require before.is_valid(), @is_sound(), @keeps_the_rest(before)
  require every node in 0..@visits.size {
    not @shape.has(node) or not @ruin.has(node) or before.shape.has(node)
  }

  claim @is_valid()

  prove before.has_sound_ruin() and before.is_sound()

  unfold before.has_sound_ruin()
  prove every token, place in @ruin.places { place < 0 or @remains_at(token) } by {
    prove before.remains_at(token) and before.remains_at(token - token % 2)
  }

  unfold @has_sound_ruin()
}
