// How a club's records may change. These rules are claimed of each of its methods, and
// `State.rules` asks them of whatever a request saves.
import time { Date }
import ./club { Club }
import ./handover { Practice }

// A change adds at most one practice to a handover, confirmed by someone who was qualified before
// that change. It never alters earlier practice, or how much is required, which starts as what the
// duty asks for.
pub fn only_teachers_add_practice(before: Club, after: Club) -> Bool {
  after.members.all((id, member) => member.handovers.all((duty_id, handover) => {
    if before.members.get(id)?.handovers.get(duty_id) is some(was) {
      handover.required == was.required
        and (handover.practice == was.practice
          or (handover.practice.last() is some(added)
            and handover.practice[..handover.practice.size - 1] == was.practice
            and before.members.get(added.confirmed_by)?.is_qualified(duty_id) == true))
    } else {
      handover.practice.is_empty() and before.duties.get(duty_id)?.practice == handover.required
    }
  }))
}

// Once a duty has been listed, nobody else is qualified for it without a handover.
pub fn only_new_duties_are_known(before: Club, after: Club) -> Bool {
  after.members.all((id, member) => member.knew.all(duty_id => {
    before.members.get(id)?.knew.has(duty_id) == true or not before.duties.has(duty_id)
  }))
}

// While a member and a duty are both in the club, the member keeps their qualification for it, and
// their handover with its practice.
pub fn nothing_is_forgotten(before: Club, after: Club) -> Bool {
  after.members.all((id, member) => {
    was = before.members.get(id) else return true
    was.knew.all(duty_id => member.knew.has(duty_id) or not after.duties.has(duty_id))
      and was.handovers.all((duty_id, _) => {
        member.handovers.has(duty_id) or not after.duties.has(duty_id)
      })
  })
}

pub fn only_own_profile(before: Club, after: Club, user_id: Str) -> Bool {
  after.members.all((id, member) => {
    was = before.members.get(id) else return true
    id == user_id or member.profile == was.profile
  })
}

// Only each handover's last practice can be new, as `only_teachers_add_practice` sees to.
pub fn only_own_valid_practice(before: Club, after: Club, user_id: Str, today: Date) -> Bool {
  after.members.all((id, member) => member.handovers.all((duty_id, handover) => {
    last = handover.practice.last() else return true
    handover.practice.size <= (before.members.get(id)?.handovers.get(duty_id)?.practice.size else 0)
      or (last.confirmed_by == user_id and before.is_valid_practice(duty_id, id, last, today))
  }))
}

// These name the rules for proofs. They're opaque, so that a route's proof only has to match them
// with what the club's methods claim.
pub spec fn keeps_records(before: Club, after: Club) -> Bool {
  opaque
  only_teachers_add_practice(before, after)
    and only_new_duties_are_known(before, after)
    and nothing_is_forgotten(before, after)
}

pub spec fn is_own_word(before: Club, after: Club, user_id: Str, today: Date) -> Bool {
  opaque
  only_own_profile(before, after, user_id)
    and only_own_valid_practice(before, after, user_id, today)
}

pub spec fn admits_nobody(before: Club, after: Club) -> Bool {
  opaque
  every id, _ in after.members { before.members.has(id) }
}

pub proof fn same_records_keep_the_rules(before: Club, after: Club) {
  require every id, member in after.members {
    before.members.get(id) is some(was) and member.has_same_records_as(was)
  }

  claim keeps_records(before, after)
  claim every user_id: Text {
    every today: Date {
      is_own_word(before, after, user_id, today) == only_own_profile(before, after, user_id)
    }
  }
}

pub proof fn valid_practice_keeps_the_rules(
  before: Club,
  after: Club,
  duty_id: Str,
  successor_id: Str,
  practice: Practice,
  today: Date,
) {
  require before.is_valid_practice(duty_id, successor_id, practice, today)
  require every id, member in after.members {
    before.members.get(id) is some(was)
      and if id == successor_id {
        member.only_adds(was, duty_id, practice)
      } else {
        member.has_same_facts_as(was)
      }
  }

  claim keeps_records(before, after) and is_own_word(before, after, practice.confirmed_by, today)

  prove only_teachers_add_practice(before, after)
  prove only_new_duties_are_known(before, after)
  prove nothing_is_forgotten(before, after)
  prove only_own_profile(before, after, practice.confirmed_by)
  prove only_own_valid_practice(before, after, practice.confirmed_by, today)
}

// The rest is about taking back, the one change that `keeps_records` doesn't hold of.

// This handover loses its latest practice. All other practice, and how much is required, is as it
// was.
pub fn takes_back_from_this_handover(
  before: Club,
  after: Club,
  duty_id: Str,
  successor_id: Str,
) -> Bool {
  after.members.all((id, member) => member.handovers.all((learned_id, handover) => {
    was = before.members.get(id)?.handovers.get(learned_id) else return false
    handover.required == was.required
      and if id == successor_id and learned_id == duty_id {
        not was.practice.is_empty() and handover.practice == was.practice[..was.practice.size - 1]
      } else {
        handover.practice == was.practice
      }
  }))
}

// `State.rules` isn't told which handover a request named, so it asks this.
pub fn takes_back_from_some_handover(before: Club, after: Club) -> Bool {
  after.members.any((id, member) => member.handovers.any((duty_id, handover) => {
    before.members.get(id)?.handovers.get(duty_id) is some(was)
      and handover.practice.size < was.practice.size
      and takes_back_from_this_handover(before, after, duty_id, id)
  }))
}

// No practice is left resting on the word of a member who is no longer qualified to give it.
pub fn confirmers_stay_qualified(before: Club, after: Club) -> Bool {
  after.members.all((_, member) => member.handovers.all((duty_id, handover) => {
    handover.practice.all(it => {
      before.members.get(it.confirmed_by)?.is_qualified_on(duty_id, it.on) != true
        or after.members.get(it.confirmed_by)?.is_qualified_on(duty_id, it.on) != false
    })
  }))
}

// What `State.rules` asks of an officer's change in place of `keeps_records`.
pub spec fn keeps_records_apart_from_taking_back(before: Club, after: Club) -> Bool {
  opaque
  takes_back_from_some_handover(before, after)
    and confirmers_stay_qualified(before, after)
    and only_new_duties_are_known(before, after)
    and nothing_is_forgotten(before, after)
}

pub proof fn taking_back_keeps_the_rules(
  before: Club,
  after: Club,
  duty_id: Str,
  successor_id: Str,
) {
  require after.members.get(successor_id)?.handovers.has(duty_id) == true
  require every id, member in after.members {
    before.members.get(id) is some(was)
      and if id == successor_id {
        member.differs_only_by_losing_last_practice(was, duty_id)
      } else {
        member.has_same_facts_as(was)
      }
  }

  require not before.is_relied_on(duty_id, successor_id)
  claim takes_back_from_this_handover(before, after, duty_id, successor_id)
    and keeps_records_apart_from_taking_back(before, after)
  claim every user_id: Text {
    every today: Date { is_own_word(before, after, user_id, today) }
  }
}
