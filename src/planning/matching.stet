// Gives slots to people who each have limited room. A slot that's filled stays filled, though it
// may pass to another of its candidates to make room for a later one. So if slots are added most
// urgent first, one is refused only when it can't be filled along with those before it.

pub type Person = Int

// Nobody holds two slots of one group.
pub type Group = Int

type Slot {
  group: Group,
  candidates: List<Person>,
  holder: Person? = none,
  // A search that failed went through this slot. Room never grows, so no later one need try it.
  is_stuck: Bool = false,
}

pub type Matching {
  room: List<Int>,
  slots: List<Slot> = [],
  held: List<Map<Group, Int>>,  // Each person's slots.
}

pub fn Matching.new(room: [Int]) -> Matching {
  Matching { room: copy room, held: room.map(_ => Map<Group, Int>()) }
}

pub fn Matching.holder(self, slot: Int) -> Person {
  @slots[slot].holder else panic("only a slot that was filled is kept")
}

// Adds a slot and returns its number, or returns none if it can't be filled. Earlier candidates are
// preferred.
pub fn Matching.fill(edit self, group: Group, candidates: [Person]) -> Int? {
  new = @slots.size
  @slots.push(Slot { group, candidates: copy candidates })

  // A breadth-first search for someone with room. Each slot that it reaches maps to the one that
  // wants its holder.
  var wanted_by = Map.of_pairs([(new, new)]), is_searched = List.filled(@room.size, false), next = 0
  while next < wanted_by.size {
    slot = wanted_by.key_at(next)
    next += 1
    for person in @slots[slot].candidates {
      if @held[person].get(@slots[slot].group) is some(rival) {
        if not @slots[rival].is_stuck { _ = wanted_by.get_or_insert(rival, slot) }
      } else if @held[person].size < @room[person] {
        @pass_back(person, slot, wanted_by)
        return new
      } else if not is_searched[person] {
        is_searched[person] = true
        for _, other in @held[person] {
          if not @slots[other].is_stuck { _ = wanted_by.get_or_insert(other, slot) }
        }
      }
    }
  }

  for slot, _ in wanted_by { @slots[slot].is_stuck = true }
  @slots.truncate(new)
  none
}

// From now on, each slot that's been filled passes only as `may_pass(holder, candidate)` allows.
pub fn Matching.restrict(edit self, may_pass: fn(Person, Person) -> Bool) {
  for slot in 0..@slots.size {
    holder = @holder(slot)
    @slots[slot].candidates.retain(candidate => candidate == holder or may_pass(holder, candidate))
  }
}

// Gives the slot to the person, and its old holder to the slot that wanted them, back to the new
// one.
fn Matching.pass_back(edit self, first_person: Person, first_slot: Int, wanted_by: Map<Int, Int>) {
  var person = first_person, slot = first_slot
  loop {
    group = @slots[slot].group
    @held[person][group] = slot
    person = replace(edit @slots[slot].holder, person) else return
    @held[person].swap_remove(group)
    slot = wanted_by[slot]
  }
}
