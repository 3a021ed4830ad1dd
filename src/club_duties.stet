// Listing systems and duties, and assigning them.
part of club

const max_systems = 100
const max_duties = 500

pub fn Club.add_system(edit self, id: Str, system: System) {
  require not @systems.has(id)

  if @systems.size >= max_systems { fail full(max_systems, "systems") }
  @systems[id] = system
}

pub fn Club.edit_system(edit self, id: Str, system: System) {
  if not @systems.has(id) { fail no_such("system") }
  @systems[id] = system
}

pub fn Club.remove_system(edit self, id: Str) {
  if not @systems.has(id) { fail no_such("system") }
  if @duties.any((_, duty) => duty.system_id == id) {
    fail error.conflict("move or remove its duties first", code: "has_duties")
  }

  @systems.swap_remove(id)
}

// This is the only time that an officer's word qualifies anyone.
pub fn Club.add_duty(edit self, id: Str, duty: Duty, qualified: [MemberId]) {
  require not @duties.has(id)

  if not @systems.has(duty.system_id) { fail no_such("system") }
  if not qualified.all(member_id => @members.has(member_id)) { fail no_such("member") }
  if @duties.size >= max_duties { fail full(max_duties, "duties") }

  @duties[id] = duty
  for member_id in qualified {
    invariant every other, member in @members {
      (old @members).get(other) is some(was)
        and identical(member.profile, was.profile)
        and identical(member.handovers, was.handovers)
        and (every duty_id in member.knew { duty_id == id or was.knew.has(duty_id) })
        and every duty_id in was.knew { member.knew.has(duty_id) }
    }

    @members[member_id].add_known_duty(id)
  }

  proof booking.stay_possible(old self, @members, @duties)
}

pub fn Club.edit_duty(edit self, id: Str, duty: Duty) {
  if not @duties.has(id) { fail no_such("duty") }
  if not @systems.has(duty.system_id) { fail no_such("system") }
  @duties[id] = duty
  booking.review(edit @bookings, @members, @duties)
}

pub fn Club.remove_duty(edit self, id: Str) {
  claim every other, _ in old @duties { @duties.has(other) == (fails or other != id) }

  if not @duties.has(id) { fail no_such("duty") }
  for _, edit member in @members { member.forget_duty(id) }
  @duties.swap_remove(id)
  booking.review(edit @bookings, @members, @duties)
}

pub fn Club.assign(edit self, duty_id: Str, member_id: Str, today: Date) {
  claim succeeds
    == ((old @duties).has(duty_id)
      and (old @members).get(member_id) is some(was)
      and was.is_capable(duty_id, today)
      and was.has_room_for(duty_id))
  claim if succeeds { @members.get(member_id)?.assigned.has(duty_id) == true }

  if not @duties.has(duty_id) { fail no_such("duty") }
  edit member = @members.get(member_id) else fail no_such("member")
  if not member.is_capable(duty_id, today) {
    fail error.conflict("they aren't qualified for it, or have left", code: "not_capable")
  }

  member.assign(duty_id)
  proof booking.stay_possible(old self, @members, @duties)
}

// The member stays qualified.
pub fn Club.release(edit self, duty_id: Str, member_id: Str) {
  claim if succeeds { roles.is_open_to(old self, self, member_id) }
  claim if succeeds { @members.get(member_id)?.assigned.has(duty_id) == false }

  edit member = @members.get(member_id) else fail no_such("member")
  if not member.assigned.has(duty_id) { fail no_such("assignment") }
  member.release(duty_id)
  booking.review(edit @bookings, @members, @duties)
}
