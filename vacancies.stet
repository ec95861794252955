// Keeps track of the empty slots, so that a new node can be put near its neighbors in memory.
//
// Slots come in groups. A node goes in a group that its neighbors already use if it can, and
// otherwise in a roomy one, which leaves space for the nodes that will be added beside it.

import bitset { BitSet }

pub const group_size = 16

// A group is roomy if it has at least this many vacancies.
const roomy_vacancies = 8

// New groups are preferred until more than one in this many is roomy. Otherwise each roomy group
// would be handed out again before the place that it was given to had used it.
const roomy_share = 32

pub type Vacancies {
  // Each group has a bit for each of its slots.
  groups: List<u16> = [],
  roomy: BitSet = BitSet.new(),
  roomy_count: Int = 0,
  // Roomy groups are handed out in turn, so that a document that's opened lies in order in memory.
  next_group: Int = 0,
}

pub fn Vacancies.new() -> Vacancies { Vacancies {} }

// Adds a group of slots at the end, and takes the first of them.
pub fn Vacancies.grow(edit self) {
  @mark_roomy(@groups.size)
  @groups.push(0xfffe)
}

pub fn Vacancies.add(edit self, slot: u32) {
  edit group = @groups[slot / group_size]
  group |= u16(1) << (slot % group_size)
  if group.count_ones() == roomy_vacancies { @mark_roomy(slot / group_size) }
}

// Takes a vacancy in the same group as a slot.
pub fn Vacancies.take_near(edit self, slot: u32) -> u32? {
  number = slot / group_size
  group = try @groups.get(number)
  if group == 0 { return none }
  @groups[number] = group & (group - 1)
  if group.count_ones() == roomy_vacancies {
    @roomy.remove(number)
    @roomy_count -= 1
  }

  number * group_size + u32(group.trailing_zeros())
}

// Takes a vacancy in a roomy group, or returns none if it's time to grow.
pub fn Vacancies.take_roomy(edit self) -> u32? {
  if @roomy_count <= @groups.size / roomy_share { return none }
  group = @roomy.first_from(@next_group) else try @roomy.first_from(0)
  @next_group = group + 1
  @take_near(u32(group * group_size))
}

fn Vacancies.mark_roomy(edit self, group: Size) {
  @roomy.add(group)
  @roomy_count += 1
}
