// Keeps track of the empty slots, so that a new node can be put near its neighbors in memory.
//
// Slots come in groups. A node goes in a group that its neighbors already use if it can, and
// otherwise in a roomy one, which leaves space for the nodes that will be added beside it.

import bitset { BitSet }

pub const group_size = 16

// A group is roomy if it has at least this many vacancies.
const roomy_vacancies = 8

// New groups are preferred until more than one in this many is roomy. Otherwise each roomy group
// would be handed out again before the place that it was given to had used it.
const roomy_share = 32

pub type Vacancies {
  // Each group has a bit for each of its slots.
  groups: List<u16> = [],
  roomy: BitSet = BitSet.new(),
  roomy_count: Int = 0,
  // Roomy groups are handed out in turn, so that a document that's opened lies in order in memory.
  next_group: Int = 0,
}
  claim every number: Int {
    @roomy.has(number) == (@groups.get(number) is some(group) and is_roomy(group))
  }
  claim @roomy_count == @groups.count(group => is_roomy(group))

spec fn is_roomy(group: u16) -> Bool { group.count_ones() >= roomy_vacancies }

// The number of slots, whether or not they're empty.
pub spec fn Vacancies.size(self) -> Int { @groups.size * group_size }

// Whether a slot is empty.
pub spec fn Vacancies.has(self, slot: Int) -> Bool {
  opaque

  claim if result { 0 <= slot < @size() }

  0 <= slot < @size() and (@groups[slot / group_size] >> (slot % group_size)) & 1 == 1
}

// Whether just this slot was taken from `before`, where it was empty, or else none was.
pub spec fn Vacancies.took(self, slot: u32?, before: Vacancies) -> Bool {
  @size() == before.size()
    and (if slot is some(taken) { before.has(taken) } else { true })
    and every other: u32 { @has(other) == (before.has(other) and other != slot) }
}

pub fn Vacancies.new() -> Vacancies {
  claim result.size() == 0

  Vacancies {}
}

// Adds a group of slots at the end, and takes the first of them.
pub fn Vacancies.grow(edit self) {
  spec first = (old self).size()

  claim @size() == first + group_size
  claim every slot: u32 {
    @has(slot) == ((old self).has(slot) or first < slot < @size())
  }

  @roomy.add(@groups.size)
  @roomy_count += 1
  @groups.push(0xfffe)  // Every slot's bit is set but the first's, since that one is taken.
}

pub fn Vacancies.add(edit self, slot: u32) {
  claim @size() == (old self).size()
  claim every other: u32 { @has(other) == ((old self).has(other) or other == slot) }

  edit group = @groups[slot / group_size]
  bit = u16(1) << (slot % group_size)
  if group & bit != 0 { panic("a slot is only emptied once") }
  group |= bit
  if group.count_ones() == roomy_vacancies {
    @roomy.add(slot / group_size)
    @roomy_count += 1
  }
}

// Takes a vacancy in the same group as a slot.
pub fn Vacancies.take_near(edit self, slot: u32) -> u32? {
  claim @took(result, old self)
  claim if result is some(taken) { taken / group_size == slot / group_size }
  claim every other: u32 {
    if (old self).has(other) and other / group_size == slot / group_size { result is not none }
  }

  number = slot / group_size
  group = try @groups.get(number)
  if group == 0 { return none }
  @groups[number] = group & (group - 1)
  if group.count_ones() == roomy_vacancies {
    @roomy.remove(number)
    @roomy_count -= 1
  }

  number * group_size + u32(group.trailing_zeros())
}

// Takes a vacancy in a roomy group, or returns none if it's time to grow.
pub fn Vacancies.take_roomy(edit self) -> u32? {
  claim @took(result, old self)
  claim (result is none)
    == (old @groups.count(group => is_roomy(group)) <= @groups.size / roomy_share)

  if @roomy_count <= @groups.size / roomy_share { return none }
  group = @roomy.first_from(@next_group) else try @roomy.first_from(0)
  @next_group = group + 1
  @take_near(u32(group * group_size))
}
