// What a member may change without being an officer, judged from the club before and after. Routes
// refuse through access.stet, and `State.rules` holds them to this.
import time { Date }
import ./booking
import ./club { Club }
import ./member { Member }

// They may leave, drop their own duties, book their own practice, and state or confirm whatever
// history.stet lets them.
pub fn needs_no_officer(before: Club, after: Club, user_id: Str) -> Bool {
  after.name == before.name
    and after.systems == before.systems
    and after.duties == before.duties
    and respects_others_bookings(before, after, user_id)
    and before.members.all((id, _) => id == user_id or after.members.has(id))
    and after.members.all((id, member) => {
      was = before.members.get(id) else return false
      member.role == was.role
        and takes_on_nothing(was, member, user_id)
        and was.assigned.all(duty_id => {
          member.assigned.has(duty_id) or may_relieve(before, after, user_id, id, duty_id)
        })
    })
}

// The same rule, kept opaque so that a route's proof only has to match it with a method's claim.
pub spec fn is_open_to(before: Club, after: Club, user_id: Str) -> Bool {
  opaque
  needs_no_officer(before, after, user_id)
}

// They book nothing for another successor, whose booking goes only with its handover, unless they
// teach in it.
pub fn respects_others_bookings(before: Club, after: Club, user_id: Str) -> Bool {
  claim if booking.are_left_of(after.bookings, before.bookings, after.members) { result }

  after.bookings.all((id, now) => {
    id.successor_id == user_id or (before.bookings.get(id) is some(was) and now.is_left_of(was))
  })
    and before.bookings.all((id, was) => {
      id.successor_id == user_id
        or after.bookings.has(id)
        or not id.is_open(after.members)
        or was.has_teacher(user_id)
    })
}

// The member has no new duty or agreement, and a handover is called off only by dropping its duty.
// They may have stopped replacing `leaver_id`.
pub fn takes_on_nothing(was: Member, member: Member, leaver_id: Str) -> Bool {
  member.assigned.all(duty_id => was.assigned.has(duty_id))
    and member.handovers.all((duty_id, handover) => {
      earlier = was.handovers.get(duty_id) else return false
      (handover.is_called_off == earlier.is_called_off
          or (handover.is_called_off and not member.assigned.has(duty_id)))
        and (handover.replaces == earlier.replaces
          or (earlier.replaces == leaver_id and handover.replaces is none))
    })
}

// A member takes a duty from someone else only by a leaving date that their successor doesn't
// outstay, or by confirming the last practice of that person's successor.
fn may_relieve(before: Club, after: Club, user_id: Str, id: Str, duty_id: Str) -> Bool {
  id == user_id
    or no_longer_outstays(before, after, id, duty_id, user_id)
    or has_just_handed_over(before, after, id, duty_id)
}

fn no_longer_outstays(before: Club, after: Club, id: Str, duty_id: Str, replaced_id: Str) -> Bool {
  successor = after.members.get(id) else return false
  replaced = after.members.get(replaced_id) else return false
  before.members.get(id)?.handovers.get(duty_id)?.replaces == replaced_id
    and successor.profile.leaves_on <= replaced.profile.leaves_on
}

fn has_just_handed_over(before: Club, after: Club, id: Str, duty_id: Str) -> Bool {
  after.members.any((successor_id, successor) => {
    handover = successor.handovers.get(duty_id) else return false
    handover.replaces == id
      and handover.is_done()
      and before.members.get(successor_id)?.handovers.get(duty_id)?.is_open() == true
  })
}

// The club's name, systems, duties, members and roles are as they were, and nobody has more to do.
spec fn only_lightens(before: Club, after: Club) -> Bool {
  after.name == before.name
    and identical(after.systems, before.systems)
    and identical(after.duties, before.duties)
    and booking.are_left_of(after.bookings, before.bookings, after.members)
    and (every id, _ in before.members { after.members.has(id) })
    and every id, member in after.members {
      before.members.get(id) is some(was)
        and member.role == was.role
        and member.is_no_busier_than(was)
    }
}

pub proof fn new_dates_need_no_officer(
  before: Club,
  after: Club,
  user_id: Str,
  last_days: Map<Text, Date>,
) {
  require only_lightens(before, after)
  require every id, member in after.members {
    before.members.get(id) is some(was)
      and (id == user_id or member.profile.leaves_on == was.profile.leaves_on)
      and last_days.get(id) is some(last_day)
      and last_day == member.profile.leaves_on
      and member.drops_only_outstayed(was, last_day, last_days)
  }

  claim is_open_to(before, after, user_id)

  // A handover between two other people was in order before, so these dates can't call it off.
  prove every id, member in after.members {
    every duty_id in before.members[id].assigned {
      if not member.assigned.has(duty_id) and id != user_id {
        no_longer_outstays(before, after, id, duty_id, user_id)
      }
    }
  } by {
    was = before.members[id]
    prove was.handovers.get(duty_id) is some(agreed)
      and agreed.is_open()
      and agreed.replaces is not none
    if was.handovers[duty_id].replaces is some(replaced_id) {
      prove before.members.get(replaced_id) is some(replaced)
        and was.profile.leaves_on > replaced.profile.leaves_on
      prove after.members.get(replaced_id) is some(replaced)
        and member.profile.leaves_on <= replaced.profile.leaves_on

      // The order of their dates has changed, and only one person's date did.
      prove replaced_id == user_id
    }
  }

  prove every id, member in after.members { takes_on_nothing(before.members[id], member, user_id) }
}

pub proof fn confirming_needs_no_officer(
  before: Club,
  after: Club,
  user_id: Str,
  duty_id: Str,
  successor_id: Str,
) {
  require only_lightens(before, after)
  require before.members.get(successor_id)?.handovers.get(duty_id)?.is_open() == true
  require after.members.get(successor_id)?.handovers.get(duty_id) is some(handover)
    and every id, member in after.members {
      before.members.get(id) is some(was) and every held in was.assigned {
        member.assigned.has(held)
          or (held == duty_id and handover.is_done() and handover.replaces == id)
      }
    }

  claim is_open_to(before, after, user_id)

  confirmed = after.members[successor_id].handovers[duty_id]
  prove if confirmed.is_done() and confirmed.replaces is some(id) {
    has_just_handed_over(before, after, id, duty_id)
  }
}
