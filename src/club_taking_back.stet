// Taking back a mistaken confirmation, which is the one way to undo practice. member.stet has what
// that does to the successor, and history.stet what it may change in the club's records.
part of club

// Undoes the handover's latest confirmation, which has to be for the day `on`. If that one finished
// it, the person it replaces gets the duty, as long as they're here and their limit allows.
pub fn Club.take_back_practice(edit self, duty_id: Str, successor_id: Str, on: Date, today: Date) {
  claim succeeds
    == ((old self).is_latest(duty_id, successor_id, on)
      and not (old self).is_relied_on(duty_id, successor_id))

  // A chain can always be undone from its end.
  claim if (old self).is_latest(duty_id, successor_id, on)
      and (old self).has_no_practice_after(duty_id, on) {
    succeeds
  }

  claim if fails { identical(self, old self) }
  claim if succeeds {
    history.takes_back_from_this_handover(old self, self, duty_id, successor_id)
      and history.keeps_records_apart_from_taking_back(old self, self)
  }

  claim if succeeds { @hands_back(old self, duty_id, successor_id, today) }
  claim if succeeds { @booking(duty_id, successor_id) is none }

  @check_latest(duty_id, successor_id, on)
  @check_not_relied_on(duty_id, successor_id, on)
  handover = @members[successor_id].handovers[duty_id]
  is_staying_longer = @outstays_leaver_if_any(successor_id, handover.replaces)
  if handover.is_done() and handover.replaces is some(id) {
    @members[id].assign_if_able(duty_id, today)
  }

  @members[successor_id].take_back_practice(duty_id, is_staying_longer)
  booking.remove(edit @bookings, HandoverId { duty_id, successor_id })
  booking.review(edit @bookings, @members, @duties)
  prove @hands_back(old self, duty_id, successor_id, today)
  proof history.taking_back_keeps_the_rules(old self, self, duty_id, successor_id)
}

fn Club.check_latest(self, duty_id: Str, successor_id: Str, on: Date) {
  claim succeeds == @is_latest(duty_id, successor_id, on)

  successor = @members.get(successor_id) else fail no_such("member")
  handover = successor.handovers.get(duty_id) else fail no_such("handover")
  if handover.practice.last()?.on == on { return }
  if not handover.practice.any(practice => practice.on == on) { fail no_such("practice") }
  fail error.conflict("take back its later practice first", code: "not_latest")
}

spec fn Club.is_latest(self, duty_id: Str, successor_id: Str, on: Date) -> Bool {
  @members.get(successor_id)?.handovers.get(duty_id)?.practice.last()?.on == on
}

spec fn Club.has_no_practice_after(self, duty_id: Str, day: Date) -> Bool {
  every _, member in @members {
    if member.handovers.get(duty_id) is some(handover) {
      every practice in handover.practice { practice.on <= day }
    }
  }
}

fn Club.check_not_relied_on(self, duty_id: Str, successor_id: Str, on: Date) {
  proved require @is_latest(duty_id, successor_id, on)
  claim fails == @is_relied_on(duty_id, successor_id)

  if not @members[successor_id].handovers[duty_id].is_done() { return }
  for _, learner in @members {
    handover = learner.handovers.get(duty_id) else continue
    if handover.practice.any(it => it.confirmed_by == successor_id and it.on > on) {
      fail error.with_sentence(
        error.conflict("later practice rests on this", code: "relied_on"),
        `this successor confirmed later practice, so take back that of {learner} first`,
        [("learner", learner.name)],
      )
    }
  }
}

// Their handover is done, and they've confirmed practice of that duty from after its last day.
pub spec fn Club.is_relied_on(self, duty_id: Str, successor_id: Str) -> Bool {
  own = @members.get(successor_id)?.handovers.get(duty_id) else return false
  own.is_done() and own.practice.last() is some(last) and any _, learner in @members {
    learner.handovers.get(duty_id) is some(handover) and any practice in handover.practice {
      practice.confirmed_by == successor_id and practice.on > last.on
    }
  }
}

// A successor who replaces nobody has nobody to outstay, so this is true of them.
fn Club.outstays_leaver_if_any(self, successor_id: Str, replaces: MemberId?) -> Bool {
  @last_day(successor_id) > @last_day(replaces else return true)
}

// The successor resumes learning if they may. Nobody else changes, except that the leaver of a
// handover that was done has the duty if they're here and have room.
spec fn Club.hands_back(self, before: Club, duty_id: Str, successor_id: Str, today: Date) -> Bool {
  successor = before.members.get(successor_id) else return false
  handover = successor.handovers.get(duty_id) else return false
  is_staying_longer = if handover.replaces is some(id) {
    before.members.get(id) is some(leaver)
      and successor.profile.leaves_on > leaver.profile.leaves_on
  } else {
    true
  }

  every id, member in @members {
    before.members.get(id) is some(was)
      and if id == successor_id {
        member.resumes(was, duty_id, is_staying_longer)
      } else if handover.is_done()
          and handover.replaces == id
          and today <= was.profile.leaves_on
          and was.has_room_for(duty_id) {
            member.assigned.has(duty_id)
          } else {
            identical(member, was)
          }
  }
}
