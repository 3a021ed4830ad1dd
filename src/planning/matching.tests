test "a slot passes to its second choice, so that a later one can be filled" {
  var matching = Matching([1, 1])
  expect matching.fill(0, [0, 1]) == 0 and matching.holder(0) == 0
  expect matching.fill(1, [0]) == 1 and matching.holder(0) == 1 and matching.holder(1) == 0
  expect matching.fill(2, [0, 1]) is none
}

test "a restricted slot passes only to someone who is allowed" {
  var matching = Matching([1, 1, 1])
  expect matching.fill(0, [0, 1, 2]) == 0
  matching.restrict((holder, candidate) => candidate == holder + 2)
  expect matching.fill(1, [0]) == 1 and matching.holder(0) == 2
  expect matching.fill(2, [2]) is none
}

test "nobody holds two slots of a group, however much room they have" {
  var matching = Matching([5, 5])
  expect matching.fill(0, [0, 1]) == 0 and matching.fill(0, [0]) == 1
  expect matching.holder(0) == 1 and matching.fill(0, [0, 1]) is none
}

type Few = Int where 0 <= it <= 3
data Wanted { group: Few, candidates: List<Few> }

fn is_allowed(room: [Int], slots: [Wanted], holders: [Int]) -> Bool {
  for i, person in holders {
    if not slots[i].candidates.any(candidate => candidate == person) { return false }
    if holders.count(other => other == person) > room[person] { return false }
    for j in 0..i {
      if holders[j] == person and slots[j].group == slots[i].group { return false }
    }
  }

  true
}

// Tries every way to fill the slots after those that have `holders`.
fn can_fill(room: [Int], slots: [Wanted], holders: [Int]) -> Bool {
  if not is_allowed(room, slots, holders) { return false }
  holders.size == slots.size
    or [0, 1, 2, 3].any(person => can_fill(room, slots, holders + [person]))
}

test "a slot is refused only if no way of sharing them out fills it" (
  rooms: [Few; 4],
  slots: List<Wanted>,
) {
  room = rooms.map(n => Int(n))
  var matching = Matching(room), filled = List<Wanted>()
  for slot in slots.first_items(12) {
    is_filled = matching.fill(slot.group, slot.candidates.map(n => Int(n))) is not none
    expect is_filled == can_fill(room, filled + [slot], [])
    if is_filled { filled.push(slot) }
    expect is_allowed(room, filled, List.filled_by(filled.size, i => matching.holder(i)))
  }
}
