// Agreeing handovers, confirming their practice and calling them off.
part of club

const max_handovers = 2_000

// Everything that an agreement needs, apart from the successor's skills and the limits.
spec fn Club.may_agree(
  self,
  duty_id: Str,
  successor_id: Str,
  replaces: MemberId?,
  today: Date,
) -> Bool {
  duty = @duties.get(duty_id) else return false
  successor = @members.get(successor_id) else return false
  has_a_place = if replaces is some(id) {
    @members.get(id) is some(replaced)
      and replaced.is_qualified(duty_id)
      and successor.profile.leaves_on > replaced.profile.leaves_on
  } else {
    @members.values().count(member => member.is_capable(duty_id, today)) < duty.people_needed
  }

  has_a_place and not successor.is_qualified(duty_id) and today <= successor.profile.leaves_on
}

spec fn Club.has_room_for(self, duty_id: Str, successor_id: Str) -> Bool {
  @members.get(successor_id) is some(successor)
    and successor.has_room_for(duty_id)
    and (successor.handovers.has(duty_id)
      or @members.values().sum(member => member.handovers.size) < 2_000)
}

// With `replaces` as none, the successor fills an empty place in a duty that's short today.
pub fn Club.agree_handover(
  edit self,
  duty_id: Str,
  successor_id: Str,
  replaces: MemberId?,
  today: Date,
) {
  claim succeeds
    == ((old self).may_agree(duty_id, successor_id, replaces, today)
      and (old @members)[successor_id].profile.has_skills((old @duties)[duty_id].skills)
      and (old self).has_room_for(duty_id, successor_id))
  claim if succeeds {
    @members.get(successor_id)?.handovers.get(duty_id) is some(agreed)
      and agreed.is_open()
      and agreed.replaces == replaces
  }

  @check_agreement(duty_id, successor_id, replaces, today)
  if not @members[successor_id].handovers.has(duty_id) and @handover_count() >= max_handovers {
    fail full(max_handovers, "handovers")
  }

  @members[successor_id].start_learning(duty_id, @duties[duty_id].practice, replaces)
  proof booking.stay_possible(old self, @members, @duties)
}

pub fn Club.check_agreement(
  self,
  duty_id: Str,
  successor_id: Str,
  replaces: MemberId?,
  today: Date,
) {
  claim succeeds
    == (@may_agree(duty_id, successor_id, replaces, today)
      and @members[successor_id].profile.has_skills(@duties[duty_id].skills))

  duty = @duties.get(duty_id) else fail no_such("duty")
  successor = @members.get(successor_id) else fail no_such("member")
  if successor.is_qualified(duty_id) {
    fail error.conflict("the successor is already qualified", code: "already_qualified")
  }

  if not successor.profile.is_here(today) {
    fail error.conflict("the successor has left", code: "has_left")
  }

  if not successor.profile.has_skills(duty.skills) {
    fail error.conflict("the successor lacks a skill that the duty needs", code: "lacks_skills")
  }

  if replaces is some(replaced_id) {
    replaced = @members.get(replaced_id) else fail no_such("member")
    if not replaced.is_qualified(duty_id) {
      fail error.conflict("the person being replaced isn't qualified", code: "not_qualified")
    }

    if not successor.profile.outstays(replaced.profile) {
      fail error.conflict("the successor must be staying longer", code: "not_staying_longer")
    }
  } else if @capable_count(duty_id, today) >= duty.people_needed {
    fail error.conflict(
      "the duty isn't short, so say who is being replaced",
      code: "no_empty_place",
    )
  }
}

fn Club.handover_count(self) -> Int {
  claim result == @members.values().sum(member => member.handovers.size)

  @members.map((_, member) => member.handovers.size).sum()
}

fn Club.capable_count(self, duty_id: Str, day: Date) -> Int {
  claim result == @members.values().count(member => member.is_capable(duty_id, day))

  @members.count((_, member) => member.is_capable(duty_id, day))
}

pub fn Club.call_off_handover(edit self, duty_id: Str, successor_id: Str) {
  claim if succeeds { roles.is_open_to(old self, self, successor_id) }
  claim if succeeds { @members.get(successor_id)?.assigned.has(duty_id) == false }

  edit successor = @members.get(successor_id) else fail no_such("member")
  handover = successor.handovers.get(duty_id) else fail no_such("handover")
  if not handover.is_open() { fail not_open() }
  successor.release(duty_id)
  booking.review(edit @bookings, @members, @duties)
}

// It's the next step of an open handover, and its confirmer was qualified when its day began. That
// day has come, both people were here then, and it's in an occurrence that began after the last
// practice.
pub fn Club.is_valid_practice(
  self,
  duty_id: Str,
  successor_id: Str,
  practice: Practice,
  today: Date,
) -> Bool {
  duty = @duties.get(duty_id) else return false
  successor = @members.get(successor_id) else return false
  teacher = @members.get(practice.confirmed_by) else return false
  handover = successor.handovers.get(duty_id) else return false
  occurrence = duty.schedule.occurrence_on(practice.on) else return false
  if handover.practice.last() is some(last) and occurrence < duty.schedule.first_after(last.on) {
    return false
  }

  not handover.is_called_off
    and not handover.is_done()
    and (practice.step is :watch) == (handover.practice.size < handover.required.watches)
    and teacher.is_qualified_on(duty_id, practice.on)
    and practice.on <= today
    and practice.on <= teacher.profile.leaves_on
    and practice.on <= successor.profile.leaves_on
}

// The last practice makes the successor qualified, and releases the person they replace.
pub fn Club.confirm_practice(
  edit self,
  duty_id: Str,
  successor_id: Str,
  practice: Practice,
  today: Date,
) {
  claim succeeds == (old self).is_valid_practice(duty_id, successor_id, practice, today)
  claim history.is_own_word(old self, self, practice.confirmed_by, today)
  claim if succeeds { roles.is_open_to(old self, self, practice.confirmed_by) }
  claim if succeeds {
    (old @members).get(successor_id)?.handovers.get(duty_id) is some(was)
      and @members.get(successor_id)?.handovers.get(duty_id) is some(now)
      and now.practice == was.practice + [practice]
  }

  @check_practice(duty_id, successor_id, practice, today)
  @members[successor_id].add_practice(duty_id, practice)
  updated = @members[successor_id].handovers[duty_id]
  if updated.is_done() and updated.replaces is some(replaced_id) {
    @members[replaced_id].release(duty_id)
  }

  booking.use_up_session(edit @bookings, HandoverId { duty_id, successor_id })
  spec used_up = @bookings
  booking.review(edit @bookings, @members, @duties)
  proof booking.left_after_two_changes(@bookings, used_up, old @bookings, @members)
  proof roles.confirming_needs_no_officer(
    old self,
    self,
    practice.confirmed_by,
    duty_id,
    successor_id,
  )
  proof history.valid_practice_keeps_the_rules(
    old self,
    self,
    duty_id,
    successor_id,
    practice,
    today,
  )
}

fn Club.check_practice(self, duty_id: Str, successor_id: Str, practice: Practice, today: Date) {
  claim succeeds == @is_valid_practice(duty_id, successor_id, practice, today)

  duty = @duties.get(duty_id) else fail no_such("duty")
  successor = @members.get(successor_id) else fail no_such("member")
  handover = successor.handovers.get(duty_id) else fail no_such("handover")
  teacher = @members.get(practice.confirmed_by) else fail no_such("member")
  if not (teacher.is_qualified_on(duty_id, practice.on) and teacher.profile.is_here(practice.on)) {
    fail error.forbidden(
      "only someone who was already qualified, and here, that day may confirm it",
      code: "not_capable",
    )
  }

  if not handover.is_open() { fail not_open() }
  if practice.on > today {
    fail error.conflict("that day hasn't come yet", code: "in_the_future")
  }

  if not successor.profile.is_here(practice.on) {
    fail error.conflict("the successor had left by then", code: "has_left")
  }

  occurrence = duty.schedule.occurrence_on(practice.on)
    else fail error.conflict("the duty doesn't happen on that day", code: "not_a_duty_day")
  if occurrence < handover.next_occurrence(duty.schedule) {
    fail error.conflict("it has to be a later occurrence than the last practice", code: "too_soon")
  }

  next = handover.step_at(handover.practice.size)
  if practice.step != next {
    fail error.conflict("the next step is to {next}", code: "wrong_step")
  }
}
