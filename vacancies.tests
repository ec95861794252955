import random

// The vacancies beside a plain list of which slots are empty.
type Pair { vacancies: Vacancies = Vacancies.new(), is_vacant: List<Bool> = [] }

fn Pair.vacant_in(self, group: Int) -> Int {
  @is_vacant.chunk(group, group_size).count(is_vacant => is_vacant)
}

fn Pair.take(edit self, neighbor: u32) {
  group = Int(neighbor) / group_size
  if @vacancies.take_near(neighbor) is some(slot) {
    expect slot / group_size == group and replace(edit @is_vacant[slot], false)
    return
  }

  expect @is_vacant.is_empty() or @vacant_in(group) == 0
  if @vacancies.take_roomy() is some(slot) {
    expect @vacant_in(slot / group_size) >= roomy_vacancies
    expect replace(edit @is_vacant[slot], false)
    return
  }

  groups = @is_vacant.size / group_size
  roomy = List.filled_by(groups, at => @vacant_in(at)).count(count => count >= roomy_vacancies)
  expect roomy <= groups / roomy_share
  @vacancies.grow()
  @is_vacant.push(false)
  @is_vacant.grow_by(group_size - 1, true)
}

test "only empty slots are handed out, and none are added while many groups are roomy" {
  var rng = random.new(each(0..4)), pair = Pair {}
  for round in 0..6000 {
    slot = rng.below(max(pair.is_vacant.size, 1))
    if rng.below(10) < (if round / 1500 % 2 == 0 { 9 } else { 1 }) {
      pair.take(u32(slot))
    } else if pair.is_vacant.get(slot) == false {
      pair.is_vacant[slot] = true
      pair.vacancies.add(u32(slot))
    }
  }
}

test "slots are handed out in order, whatever order they were freed in" (seed: u32) {
  var rng = random.new(seed), pair = Pair {}
  for slot in 0..160 { pair.take(u32(max(slot - 1, 0))) }
  var slots = List.filled_by(160, slot => u32(slot))
  rng.shuffle(edit slots)
  for slot in slots { pair.vacancies.add(slot) }

  expect pair.vacancies.take_roomy() == 0
  for slot in u32(1)..160 {
    expect (pair.vacancies.take_near(slot - 1) else pair.vacancies.take_roomy()) == slot
  }
}
